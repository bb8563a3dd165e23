// Where a notice is pasted or corrected. `original` is none for a new one.
import time { TimeOfDay }
import widgets/dialog
import ../desk { Notice }
import ../reading/notice
import ../rules/clock { NearDate }
import ../state
import ./notice_reading { NoticeReading }
import ./step { Warning }

const wording_hint =
  "Stage 4 from 16:00 today until 05:00 on Monday. Thereafter, Stage 2 until further notice."

pub view NoticeDialog(original: Notice?, on.close) {
  var text = original?.text else ""
  var date = NearDate.of(clock.date_of(clock.day_of(original?.issued else state.now)))
  var time_issued: TimeOfDay? = clock.time_of_day(original?.issued else state.now)

  live issued = clock.combine(@date, @time_issued)
  live reading = @issued.map(issued => notice.read(@text, issued)) else notice.Reading {}
  live is_repeat = state.notices.any(
    it => it.id != original?.id and it.text == @text.trim() and it.issued == @issued
  )
  live can_save = not @reading.statements.is_empty() and not @is_repeat

  fn save() {
    when = @issued else return
    if not @can_save { return }
    match original {
      some(before) => state.put_notice(before.corrected(when, @text.trim()))
      none => state.add_notice(when, @text.trim())
    }

    on.close()
  }

  <dialog.AlertDialog aria-label="Notice editor" class="editor" on.close={on.close()}>
    <form on.submit={save()}>
      <h2>
        if original is none { "New notice" } else { "Edit notice" }
      </h2>
      <label>
        "Notice"
        <textarea
          class="notice-text"
          autofocus
          placeholder={wording_hint}
          value={edit @text}
        ></textarea>
      </label>
      <div class="field-pair">
        <label>"Issued on" <input type="date" required value={edit @date}/></label>
        <label>"Issued at" <input type="time" required value={edit @time_issued}/></label>
        <small>"This decides which notice is newer, and what “today” and “Monday” mean."</small>
      </div>
      <div class="read-as" role="status">
        <h3>"Read as"</h3>
        <NoticeReading reading={@reading}/>
        if @issued is none {
          <p class="muted">"Enter the date and the time that it was issued."</p>
        } else if @reading.statements.is_empty() {
          <p class="muted">
            "No stage yet. Try wording such as “Stage 4 from 16:00 until 05:00 on Monday”."
          </p>
        } else if @is_repeat {
          <Warning>"You already have this notice."</Warning>
        } else if state.notices.any(it => it.id != original?.id and it.issued > (@issued else 0)) {
          <p class="muted">"You have a newer notice, which wins wherever the two overlap."</p>
        }
      </div>
      <footer>
        <button type="button" on.click={on.close()}>"Cancel"</button>
        <button class="primary" disabled={not @can_save}>"Save notice"</button>
      </footer>
    </form>
  </dialog.AlertDialog>
}
