// The run sheet, with the ways to hand it on.
import browser
import icons { Icon }
import widgets/toasts
import ../handout
import ../rules/clock
import ../rules/sheet { Sheet }
import ../state
import ./run_table { RunTable }

pub view SheetPanel(sheet: Sheet) {
  live basis = handout.basis(sheet, state.notices.last()?.issued)
  live notes: List<Text> =
    [@basis, state.example_warning].filter(it => it != "") + state.sheet_warnings

  action copy_text() {
    skip if running

    if await Clipboard.write(handout.as_text(sheet, @notes, state.last_change)) {
      toasts.show("The run sheet was copied.", kind: :success)
    } else {
      toasts.show("This browser wouldn't copy it.", kind: :error)
    }
  }

  fn download() {
    name = "run-sheet-{clock.date_of(sheet.setup.first_day)}.csv"

    // The byte-order mark tells Excel that the file is UTF-8.
    Files.download(File(["\u{feff}", handout.as_csv(sheet, @notes, state.last_change)], name))
  }

  <section class="panel" aria-label="Runs">
    <header>
      <h2>"Run sheet"</h2>
      <button class="ghost small" on.click={copy_text()}>
        <Icon name={icons.clipboard}/>"Copy"
      </button>
      <button class="ghost small" on.click={download()}><Icon name={icons.download}/>"CSV"</button>
      <button class="ghost small" on.click={Window.print()}>
        <Icon name={icons.printer}/>"Print"
      </button>
    </header>
    <RunTable sheet={sheet}/>
    <p class="muted basis">{@basis}</p>
  </section>
}
