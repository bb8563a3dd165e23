// How the generator is run, what it burns, and what its tank holds.
import ../example
import ../rows { litres_text }
import ../rules/clock { duration_text }
import ../state
import ./fuel_dialog { FuelDialog }
import ./step { Step }

pub view GeneratorStep() {
  var is_editing = false
  live generator = state.entered.generator
  live is_example = example.has_its_fuel(@generator)

  <Step number={3} title="Generator" is_done={not @is_example}>
    view button() {
      <button class="small" on.click={@is_editing = true}>"Edit fuel"</button>
    }
    <dl class="fuel-facts">
      <div><dt>"Burns"</dt><dd>"{@generator.rate} L/h"</dd></div>
      <div><dt>"Tank"</dt><dd>{litres_text(@generator.tank.capacity)}</dd></div>
      if state.entered.reading is none {
        <div><dt>"Starts at"</dt><dd>{litres_text(@generator.tank.level)}</dd></div>
      }
      <div><dt>"Reserve"</dt><dd>{litres_text(@generator.tank.reserve)}</dd></div>
    </dl>
    if @is_example {
      <small class="muted">"These are the example's figures. Enter your own."</small>
    }
    <label class="slider">
      <span>"Warm up for " <b>"{@generator.warm_up} min"</b></span>
      <input
        type="range"
        aria-label="Warm-up minutes"
        min="0"
        max="60"
        value={@generator.warm_up}
        on.input={state.set_warm_up(value)}
      />
    </label>
    <label class="slider">
      <span>"Cool down for " <b>"{@generator.cool_down} min"</b></span>
      <input
        type="range"
        aria-label="Cool-down minutes"
        min="0"
        max="60"
        value={@generator.cool_down}
        on.input={state.set_cool_down(value)}
      />
    </label>
    <label class="slider">
      <span>"Keep running through gaps up to " <b>{duration_text(@generator.join)}</b></span>
      <input
        type="range"
        aria-label="Longest gap to join"
        min="0"
        max="360"
        step="5"
        value={@generator.join}
        on.input={state.set_join(value)}
      />
    </label>
  </Step>
  if @is_editing { <FuelDialog on.close={@is_editing = false}/> }
}
