import icons { Icon }
import widgets/tooltips
import ./state
import ./views/now_banner { NowBanner }
import ./views/week_chart { WeekChart }
import ./views/run_table { RunTable }
import ./views/totals { Totals }

view Page() {
  <header class="masthead">
    <h1><Icon name={icons.zap_off}/>"Blackout Run Sheet"</h1>
    <p>"From load-shedding notices to generator runs and diesel."</p>
  </header>
  <div class="workspace">
    <main>
      if state.run_sheet is some(sheet) {
        <NowBanner sheet={sheet} now={state.now}/>
        <section class="panel" aria-label="Overview">
          <Totals sheet={sheet}/>
          <WeekChart sheet={sheet} now={state.now}/>
        </section>
        <section class="panel" aria-label="Runs">
          <RunTable sheet={sheet}/>
        </section>
      }
    </main>
  </div>
  <tooltips.Tooltips/>
}
