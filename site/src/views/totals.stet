// The sheet's four headline figures.
import ../handout { fuel_verb }
import ../rows { litres_text }
import ../rules/clock { duration_text }
import ../rules/sheet { Sheet }
import ../rules/spans { total_minutes }

pub view Totals(sheet: Sheet) {
  outage_count = sheet.runs.sum(run => sheet.outages_in(run).size)
  unknown = total_minutes(sheet.unknown)
  to_add = sheet.litres_added()

  <dl class="stats totals">
    <Total title="Grid off" figure={duration_text(sheet.outage_minutes())}>
      "in {outage_count.with_noun("outage", "outages")}"
    </Total>
    <Total title="Generator" figure={duration_text(total_minutes(sheet.runs))}>
      "in {sheet.runs.size.with_noun("run", "runs")}"
    </Total>
    <Total title="Fuel burned" figure={litres_text(sheet.litres_burned())}>
      if sheet.needs_new_reading() {
        "orders need a new reading"
      } else if to_add > 0 {
        "{litres_text(to_add)} to {fuel_verb(sheet)}"
      } else {
        "none to {fuel_verb(sheet)}"
      }
    </Total>
    <Total title="Stage unknown" figure={duration_text(unknown)}>
      if unknown > 0 { "may hold more outages" } else { "every hour is announced" }
    </Total>
  </dl>
}

view Total(title: Str, figure: Str, children: view()) {
  <div><dt>{title}</dt><dd>{figure}</dd><dd>children()</dd></div>
}
