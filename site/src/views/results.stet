// All that's worked out from the inputs.
import icons { Icon }
import ../rules/sheet { Sheet }
import ../state
import ./changes_panel { ChangesPanel }
import ./now_banner { NowBanner }
import ./overview { Overview }
import ./sheet_panel { SheetPanel }
import ./step { Warning }

pub view Results(sheet: Sheet) {
  <NowBanner sheet={sheet} now={state.now}/>
  <button class="to-inputs" on.click={Window.scroll_to("inputs")}>
    <Icon name={icons.arrow_down}/>"Table, notices and generator"
  </button>
  for warning in state.sheet_warnings { <Warning>{warning}</Warning> }
  <Overview sheet={sheet}/>
  if state.last_change is some(comparison) {
    <ChangesPanel comparison={comparison} notice_count={state.notices.size}/>
  }
  <SheetPanel sheet={sheet}/>
}

// Stands in for the sheet, and names the next thing that it needs.
pub view WhatsMissing() {
  <section class="panel missing">
    <Icon name={icons.clipboard_list}/>
    <h2>"No run sheet yet"</h2>
    <p>
      if state.entered.table == "" {
        "Paste your rotation table to begin."
      } else if state.rotation.slots.is_empty() {
        "Your table has rows that can't be read. Press Edit table to mend them."
      } else if state.area is none {
        "Choose your area from the table."
      } else {
        "Confirm whether higher stages include the lower ones."
      }
    </p>
  </section>
}
