// The supplier's terms limit one another, so they're entered together.
import time { TimeOfDay }
import widgets/dialog
import ../rules/clock { Weekday }
import ../rules/supplier { FillMinutes, LeadHours, Supplier }
import ../state
import ./step { Warning }

type Entry = valid(Supplier) | invalid(Text)

fn check(
  is_open: [Bool],
  from: TimeOfDay?,
  to: TimeOfDay?,
  lead: LeadHours?,
  fill: FillMinutes?,
) -> Entry {
  var weekdays = List<Weekday>()
  for weekday in 1..=7 {
    if is_open[weekday - 1] { weekdays.push(weekday) }
  }

  if weekdays.is_empty() { return :invalid("Choose at least one weekday.") }
  (some(opens), some(closes)) = (from.map(clock.from_time_of_day), to.map(clock.from_time_of_day))
    else return :invalid("Enter the times that the supplier opens and closes.")
  lead_hours = lead else return :invalid("The lead time has to be 1 to 72 hours.")
  fill_minutes = fill else return :invalid("A fill has to take 5 to 240 minutes.")
  if opens + fill_minutes > closes {
    return :invalid("These hours leave no room for a fill within one day.")
  }

  :valid(Supplier { weekdays, opens, closes, lead_hours, fill_minutes })
}

pub view SupplierDialog(on.close) {
  var is_open = List.filled_by(7, i => state.entered.supplier.weekdays.has(i + 1))
  var opens: TimeOfDay? = clock.time_of_day(state.entered.supplier.opens)
  var closes: TimeOfDay? = clock.time_of_day(state.entered.supplier.closes)
  var lead_hours: LeadHours? = state.entered.supplier.lead_hours
  var fill_minutes: FillMinutes? = state.entered.supplier.fill_minutes
  live entry = check(@is_open, @opens, @closes, @lead_hours, @fill_minutes)

  fn save() {
    :valid(terms) = @entry else return
    state.set_supplier(terms)
    on.close()
  }

  <dialog.AlertDialog aria-label="Supplier editor" on.close={on.close()}>
    <form on.submit={save()}>
      <h2>"Supplier"</h2>
      <fieldset class="weekdays">
        <legend>"Weekdays"</legend>
        for i, name in clock.weekday_names key i {
          <label><input type="checkbox" checked={edit @is_open[i]}/>{name}</label>
        }
      </fieldset>
      <div class="field-pair">
        <label>"Opens" <input type="time" required value={edit @opens}/></label>
        <label>"Closes" <input type="time" required value={edit @closes}/></label>
        <label>"Lead time, hours" <input inputmode="numeric" value={edit @lead_hours}/></label>
        <label>"Minutes for a fill" <input inputmode="numeric" value={edit @fill_minutes}/></label>
        <small>"The supplier takes orders, and fills the tank, only within these hours."</small>
      </div>
      <div role="status">
        if @entry is :invalid(why) { <Warning>{why}</Warning> }
      </div>
      <footer>
        <button type="button" on.click={on.close()}>"Cancel"</button>
        <button class="primary" disabled={@entry is :invalid(_)}>"Save supplier"</button>
      </footer>
    </form>
  </dialog.AlertDialog>
}
