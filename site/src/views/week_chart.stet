// The whole period at a glance, with a row for each day.
import icons { Icon }
import ../rows { Row, litres_text }
import ../rules/changes { Change }
import ../rules/clock
import ../rules/sheet { Sheet }
import ../rules/spans { Span }
import ./lanes { Bar, HourAxis, RunBars, StageLane, percent_of_day }

pub view WeekChart(sheet: Sheet, changes: [Change], now: Int) {
  dropped = changes.filter(it => it.verdict == :dropped).map(it => it.run)
  refuels = rows.list(sheet).filter(row => row.kind is :refuel | :top_up | :order | :delivery)

  <div
    class="chart week"
    role="img"
    aria-label="Stages and generator runs by day, as in the run sheet"
  >
    <div class="chart-row"><span></span><HourAxis/></div>
    for day in sheet.setup.days() {
      <DayRow sheet={sheet} dropped={dropped} refuels={refuels} day={day} now={now}/>
    }
  </div>
  <ul class="legend">
    <li><i class="outage"></i>"Grid off"</li>
    <li><i class="running"></i>"Warm-up, cool-down, or a joined gap"</li>
    <li><i class="shade shade--1"></i>"Unknown"</li>
    if not dropped.is_empty() {
      <li><i class="ghost-run"></i>"Dropped by the newest notice"</li>
    }
    <li class="diesel">
      <Icon name={icons.fuel}/>
      if sheet.plan() is none { "Refuel by then" } else { "Fill or delivery" }
    </li>
  </ul>
}

view DayRow(sheet: Sheet, dropped: [Span], refuels: [Row], day: Int, now: Int) {
  is_today = clock.day_of(now) == day

  <div class="chart-row day" class.today={is_today}>
    <span><b>{clock.weekday_text(day)}</b>" " <small>{clock.date_text(day)}</small></span>
    <div class="lanes">
      <StageLane stretches={sheet.stretches} day={day}/>
      <div class="lane runs">
        for span in sheet.unknown key span.from { <Bar span={span} day={day} class="blind"/> }
        for span in sheet.unlisted key span.from {
          <Bar span={span} day={day} class="blind"><span>"Not in the table"</span></Bar>
        }
        for run in dropped key run.from {
          <Bar span={run} day={day} class="ghost-run" data-tip="Dropped: {clock.span_text(run)}"/>
        }
        <RunBars sheet={sheet} day={day}/>
        <RefuelMarks refuels={refuels} day={day}/>
      </div>
      if is_today {
        <div class="now" style.left="{percent_of_day(clock.minute_of_day(now))}%"></div>
      }
    </div>
  </div>
}

view RefuelMarks(refuels: [Row], day: Int) {
  for row in refuels key row.id() {
    if clock.day_of(row.from) != day { continue }
    <span
      class="refuel-mark"
      style.left="{percent_of_day(clock.minute_of_day(row.from))}%"
      data-tip={tip_for(row)}
    >
      <Icon name={icons.fuel}/>
    </span>
  }
}

fn tip_for(row: Row) -> Text {
  if row.kind is :order | :delivery { return "{row.title()}: {row.note}" }
  "Add {litres_text(row.litres)} by {clock.time_text(row.from)}"
}
