// Where a table is pasted. It's read as it changes, and can't be used until every row reads.
import uploads
import extra/code_view { Mark }
import widgets/dialog
import ../reading/table { Problem }
import ../state
import ../table_facts
import ./step { Warning }

const max_problems_shown = 4

const layout_hint =
  "Day          1   2   3  …\nStage 1\n00:00-02:30  1  13   9  …\n22:00-00:30 12   8   4  …"

pub view TableDialog(on.close) {
  var text = state.entered.table
  var is_file_unreadable = false
  live reading = table.read(@text)

  action open_file(file: File) {
    restart if running

    contents = await Files.read_text(file)
    @is_file_unreadable = contents is none
    if contents is some(read) { @text = read }
  }

  fn use_table() {
    if not @reading.problems.is_empty() { return }
    state.set_table(@text)
    on.close()
  }

  <dialog.AlertDialog
    aria-label="Paste the rotation table"
    class="editor wide"
    on.close={on.close()}
  >
    <form on.submit={use_table()}>
      <h2>"Rotation table"</h2>
      <p class="muted">
        "Days of the month go across, and time slots go down, with area numbers in the cells. "
        "Name each stage above its rows or on them. Tabs, commas or spaces can divide the cells."
      </p>
      // In this field, Escape frees the Tab key, so it mustn't also close the dialog.
      <code_view.CodeField
        on.keydown.escape={event.prevent_default()}
        aria-label="Table"
        autofocus
        placeholder={layout_hint}
        marks={marks_for(@text, @reading.problems)}
        value={edit @text}
      />
      <div role="status" class="stack">
        if @is_file_unreadable {
          <Warning>"That file isn't text. Save it as CSV, or paste its cells."</Warning>
        }
        if @reading.problems.is_empty() {
          <p class="success">"Every row was read. {table_facts.summary(@reading.rotation)}"</p>
        } else if not @text.is_blank() {
          <Problems problems={@reading.problems}/>
        }
      </div>
      <footer>
        <uploads.FileButton
          accept=".csv,.tsv,.txt"
          multiple={false}
          class="ghost"
          on.files={for file in value { open_file(file) }}
        >
          "Open a file"
        </uploads.FileButton>
        <button type="button" on.click={on.close()}>"Cancel"</button>
        <button class="primary" disabled={not @reading.problems.is_empty()}>
          "Use this table"
        </button>
      </footer>
    </form>
  </dialog.AlertDialog>
}

fn marks_for(text: Str, problems: [Problem]) -> List<Mark> {
  lines = text.lines()
  problems.filter_map(it => it.line).map(line => Mark { line, start: 0, end: lines[line - 1].size })
}

view Problems(problems: [Problem]) {
  shown = min(problems.size, max_problems_shown)

  <Warning>
    for i, problem in problems[..shown] key i {
      <p>
        if problem.line is some(line) { <b>"Line {line}: "</b> } {problem.message}
      </p>
    }
    if problems.size > shown { <p>"And {problems.size - shown} more."</p> }
  </Warning>
}
