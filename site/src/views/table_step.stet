// The rotation table, the site's area, and whether higher stages include lower ones.
import ../state
import ../table_facts
import ./step { Step, Warning }
import ./table_dialog { TableDialog }

pub view TableStep() {
  var is_editing = false
  live has_table = state.entered.table != ""
  live is_read = not state.rotation.slots.is_empty()
  live short_stage = table_facts.short_stage(state.rotation)

  <Step number={1} title="Rotation table" is_done={state.run_sheet is not none}>
    view button() {
      <button class="small" class.primary={not @is_read} on.click={@is_editing = true}>
        if @has_table { "Edit table" } else { "Paste table" }
      </button>
    }
    if @is_read {
      <p class="muted table-summary">{table_facts.summary(state.rotation)}</p>
      for warning in state.hour_warnings { <Warning>{warning}</Warning> }
      if @short_stage is some(stage) {
        <Warning>"Stage {stage} has fewer rows than the others. Was the paste cut short?"</Warning>
      }
      <AreaField/>
      <LowerStagesField/>
    } else if not @has_table {
      <p class="muted">"Copy the schedule from your municipality's page or spreadsheet."</p>
    }
  </Step>
  if @is_editing { <TableDialog on.close={@is_editing = false}/> }
}

view AreaField() {
  <label>
    "Your area"
    <select value={state.area} on.change={state.set_area(value)}>
      <option value="" disabled>"Choose…"</option>
      for area in state.rotation.areas() { <option value={area}>"Area {area}"</option> }
    </select>
  </label>
}

view LowerStagesField() {
  live is_repeated = table_facts.repeats_lower_stages(state.rotation)

  <fieldset class="choices">
    <legend>"Do higher stages include the lower ones?"</legend>
    <Answer includes_lower={true}>"Yes, Stage 3 also sheds 1 and 2"</Answer>
    <Answer includes_lower={false}>"No, each stage's list is complete"</Answer>
    <small>
      if @is_repeated {
        "This table repeats the lower stages' areas, so both answers give the same runs."
      } else {
        "This table doesn't repeat the lower stages' areas, which usually means yes."
      }
    </small>
  </fieldset>
}

view Answer(includes_lower: Bool, children: view()) {
  <label>
    <input
      type="radio"
      name="includes-lower"
      checked={state.entered.includes_lower == includes_lower}
      on.change={state.confirm_lower_stages(includes_lower)}
    />
    children()
  </label>
}
