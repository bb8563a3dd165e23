// The tank's figures limit one another, so they're entered together.
import widgets/dialog
import ../rows { litres_text }
import ../rules/fuel { Litres, LitresAnHour, Tank }
import ../state
import ./step { Warning }

type Entry = valid(LitresAnHour, Tank) | invalid(Text)

fn check(
  rate: LitresAnHour?,
  capacity: Litres?,
  reserve: Litres?,
  level: Litres?,
  reading: Litres?,
) -> Entry {
  burns = rate else return :invalid("Enter the litres an hour, such as 85 or 12.5.")
  (some(full), some(least), some(held)) = (capacity, reserve, level)
    else return :invalid("Enter a whole number of litres in each of the tank's fields.")
  if least >= full {
    return :invalid("The reserve has to be less than the tank's size.")
  }

  if reading is some(litres) and litres > full {
    return :invalid("The tank can't be smaller than the reading of {litres_text(litres)}.")
  }

  // A reading replaces the level, whose field is then hidden, so the level gives way to the size.
  if held > full and reading is none {
    return :invalid("The tank can't start with more than its size.")
  }

  :valid(burns, Tank { capacity: full, reserve: least, level: min(held, full) })
}

pub view FuelDialog(on.close) {
  var rate: LitresAnHour? = state.entered.generator.rate
  var capacity: Litres? = state.entered.generator.tank.capacity
  var reserve: Litres? = state.entered.generator.tank.reserve
  var level: Litres? = state.entered.generator.tank.level
  live reading = state.entered.reading?.litres
  live entry = check(@rate, @capacity, @reserve, @level, @reading)

  fn save() {
    :valid(burns, tank) = @entry else return
    state.set_fuel(burns, tank)
    on.close()
  }

  <dialog.AlertDialog aria-label="Fuel editor" on.close={on.close()}>
    <form on.submit={save()}>
      <h2>"Fuel"</h2>
      <div class="field-pair">
        <label>"Litres an hour" <input inputmode="decimal" value={edit @rate}/></label>
        <label>"Tank size, litres" <input inputmode="numeric" value={edit @capacity}/></label>
        if @reading is none {
          <label>"Litres before run 1" <input inputmode="numeric" value={edit @level}/></label>
        }
        <label>"Reserve, litres" <input inputmode="numeric" value={edit @reserve}/></label>
        <small>
          "Give the rate under your usual load. "
          if @reading is none {
            "The plan refuels before it would burn the reserve."
          } else {
            "The plan orders fuel to keep the reserve whole, and warns where it can't."
          }
        </small>
      </div>
      <div role="status">
        if @entry is :invalid(why) { <Warning>{why}</Warning> }
      </div>
      <footer>
        <button type="button" on.click={on.close()}>"Cancel"</button>
        <button class="primary" disabled={@entry is :invalid(_)}>"Save fuel"</button>
      </footer>
    </form>
  </dialog.AlertDialog>
}
