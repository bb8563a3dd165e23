// All that's worked out from the inputs.
import icons { Icon }
import ../rules/sheet { Sheet }
import ../state
import ./changes_panel { ChangesPanel }
import ./now_banner { NowBanner }
import ./overview { Overview }
import ./run_table { RunTable }
import ./step { Warning }

pub view Results(sheet: Sheet) {
  <NowBanner sheet={sheet} now={state.now}/>
  if state.unread_count > 0 {
    <Warning>
      "This sheet leaves out {state.unread_count.with_noun("sentence", "sentences")} that couldn't be read. "
      "Look for “Not read” in your notices."
    </Warning>
  }
  <Overview sheet={sheet}/>
  if state.last_change is some(comparison) {
    <ChangesPanel comparison={comparison} notice_count={state.notices.size}/>
  }
  <section class="panel" aria-label="Runs">
    <RunTable sheet={sheet}/>
  </section>
}

// Stands in for the sheet, and names the next thing that it needs.
pub view WhatsMissing() {
  <section class="panel missing">
    <Icon name={icons.clipboard_list}/>
    <h2>"No run sheet yet"</h2>
    <p>
      if state.rotation.slots.is_empty() {
        "Paste your rotation table to begin."
      } else if state.area is none {
        "Choose your area from the table."
      } else {
        "Confirm whether higher stages include the lower ones."
      }
    </p>
  </section>
}
