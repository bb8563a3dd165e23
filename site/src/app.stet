import icons { Icon }
import ./state
import ./views/run_table { RunTable }
import ./views/totals { Totals }

view Page() {
  <header class="masthead">
    <h1><Icon name={icons.zap_off}/>"Blackout Run Sheet"</h1>
    <p>"From load-shedding notices to generator runs and diesel."</p>
  </header>
  <div class="workspace">
    <main>
      if state.run_sheet is some(sheet) {
        <Totals sheet={sheet}/>
        <RunTable sheet={sheet}/>
      }
    </main>
  </div>
}
