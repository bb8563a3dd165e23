// Names the area and the days that the sheet is for, and lets the days be changed.
import widgets/toasts
import ../handout
import ../rows { litres_text }
import ../rules/clock { NearDate }
import ../rules/setup { Setup }
import ../state

const day_counts = [1, 2, 3, 7, 14, 31]

// Without a reading, nothing here knows what was really burned or delivered, so the tank's level
// has to be checked.
fn move_to(day: Int) {
  state.set_first_day(day)
  if state.entered.reading is not none { return }
  level = litres_text(state.entered.generator.tank.level)
  toasts.show(
    "The sheet still starts with {level} in the tank. Check that under Generator.",
    duration: 10s,
  )
}

pub view PeriodHeader(setup: Setup) {
  live today = clock.day_of(state.now)

  <header>
    <h2 class="sheet-title">{handout.title(setup)}</h2>
    <div class="row period">
      if setup.first_day != @today {
        <button class="small" on.click={move_to(@today)}>"Start from today"</button>
      }
      <FirstDayForm key={setup.first_day} first_day={setup.first_day}/>
      <select aria-label="Days" value={setup.day_count} on.change={state.set_day_count(value)}>
        for count in day_counts {
          <option value={count}>{count.with_noun("day", "days")}</option>
        }
      </select>
    </div>
  </header>
}

// A date that's being typed passes through other dates, so the sheet waits for "Go".
view FirstDayForm(first_day: Int) {
  var date = NearDate.of(clock.date_of(first_day))
  live day = @date.map(it => it.day_number())

  <form on.submit={if @day is some(chosen) { move_to(chosen) }}>
    <input type="date" aria-label="First day" value={edit @date}/>
    if @day != first_day {
      <button class="primary" disabled={@day is none}>"Go"</button>
    }
  </form>
}
