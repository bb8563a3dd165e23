import icons { Icon }
import widgets/dialog
import widgets/toasts
import widgets/tooltips
import ./state
import ./views/diesel_step { DieselStep }
import ./views/generator_step { GeneratorStep }
import ./views/notices_step { NoticesStep }
import ./views/results { Results, WhatsMissing }
import ./views/table_step { TableStep }

view Page() {
  <header class="masthead">
    <h1><Icon name={icons.zap_off}/>"Blackout Run Sheet"</h1>
    <p>"From load-shedding notices to generator runs and diesel."</p>
    <button class="small" on.click={state.start_over()}>"Start over"</button>
  </header>
  if state.example_warning != "" { <ExampleStrip/> }
  <div class="workspace">
    <aside id="inputs" aria-label="Inputs">
      <TableStep/>
      <NoticesStep/>
      <GeneratorStep/>
      <DieselStep/>
    </aside>
    <main>
      if state.run_sheet is some(sheet) { <Results sheet={sheet}/> } else { <WhatsMissing/> }
    </main>
  </div>
  <dialog.ConfirmDialog/>
  <toasts.ToastList/>
  <tooltips.Tooltips/>
}

view ExampleStrip() {
  <div class="example-strip">
    <p>
      if state.is_save_unreadable { "What this browser had saved couldn't be read. " }
      <b>{state.example_warning}</b>
    </p>
    <button class="small" on.click={state.remove_example()}>"Clear the example"</button>
  </div>
}
