import icons { Icon }
import widgets/toasts
import widgets/tooltips
import ./state
import ./views/generator_step { GeneratorStep }
import ./views/notices_step { NoticesStep }
import ./views/results { Results, WhatsMissing }
import ./views/table_step { TableStep }

view Page() {
  <header class="masthead">
    <h1><Icon name={icons.zap_off}/>"Blackout Run Sheet"</h1>
    <p>"From load-shedding notices to generator runs and diesel."</p>
  </header>
  <div class="workspace">
    <aside aria-label="Inputs">
      <TableStep/>
      <NoticesStep/>
      <GeneratorStep/>
    </aside>
    <main>
      if state.run_sheet is some(sheet) { <Results sheet={sheet}/> } else { <WhatsMissing/> }
    </main>
  </div>
  <toasts.ToastList/>
  <tooltips.Tooltips/>
}
