// Where a reading or a delivery is entered or corrected.
import time { TimeOfDay }
import widgets/dialog
import ../rows { litres_text }
import ../rules/clock { NearDate, Time }
import ../rules/fuel { Litres }
import ../state
import ./step { Warning }

pub table Subject | title: Str {
  reading         | "Tank reading"
  delivery        | "Delivery"
}

// Says why a reading can't be saved, if it can't.
fn refusal(at: Int, litres: Int, capacity: Int, now: Int) -> Text? {
  if at > now { return "A reading can't be in the future." }
  if litres <= capacity { return none }
  "A reading can't be above the tank's size, which is {litres_text(capacity)}."
}

pub view LitresDialog(
  subject: Subject,
  first_time: Int,
  first_litres: Litres?,
  on.save: (Time, Litres),
  on.close,
) {
  var litres: Litres? = first_litres
  var date = NearDate.of(clock.date_of(clock.day_of(first_time)))
  var clock_time: TimeOfDay? = clock.time_of_day(first_time)

  live at = clock.combine(@date, @clock_time)
  live refused: Text? = if subject == :reading and @at is some(when) {
    refusal(when, @litres else 0, state.entered.generator.tank.capacity, state.now)
  } else {
    none
  }

  fn save() {
    (some(when), some(amount), none) = (@at, @litres, @refused) else return
    on.save((when, amount))
    on.close()
  }

  <dialog.AlertDialog aria-label="{subject.title} editor" on.close={on.close()}>
    <form on.submit={save()}>
      <h2>{subject.title}</h2>
      <label>"Litres" <input inputmode="numeric" autofocus value={edit @litres}/></label>
      <div class="field-pair">
        <label>"Date" <input type="date" required value={edit @date}/></label>
        <label>"Time" <input type="time" required value={edit @clock_time}/></label>
      </div>
      <div role="status">
        if @refused is some(why) {
          <Warning>{why}</Warning>
        } else if @at is none or @litres is none {
          <p class="muted">"Enter a whole number of litres, with the date and the time."</p>
        }
      </div>
      <footer>
        <button type="button" on.click={on.close()}>"Cancel"</button>
        <button class="primary" disabled={@at is none or @litres is none or @refused is not none}>
          "Save {subject.name}"
        </button>
      </footer>
    </form>
  </dialog.AlertDialog>
}
