// The sheet's days and totals, with a choice of charts.
import widgets/tabs
import ../rules/sheet { Sheet }
import ../state
import ./period_header { PeriodHeader }
import ./tank_chart { TankChart }
import ./totals { Totals }
import ./week_chart { WeekChart }
import ./working { Working }

table Chart | label: Str {
  days      | "Day by day"
  tank      | "Tank level"
  working   | "Step by step"
}

pub view Overview(sheet: Sheet) {
  var chart = Chart.days

  <section class="panel" aria-label="Overview">
    <PeriodHeader setup={sheet.setup}/>
    <Totals sheet={sheet}/>
    <tabs.Tabs
      id="charts"
      aria-label="Charts"
      items={Chart.all}
      selected={@chart}
      on.select={@chart = value}
    >
      view label(tab) { "{tab.label}" }
    </tabs.Tabs>
    <tabs.Panel id="charts" class="chart-panel">
      match @chart {
        :days => <WeekChart sheet={sheet} changes={state.run_changes} now={state.now}/>
        :tank => <TankChart sheet={sheet}/>
        :working => <Working sheet={sheet} notices={state.notices}/>
      }
    </tabs.Panel>
  </section>
}
