// The run sheet itself.
import icons { Icon }
import extra/data_table { Query }
import widgets/toasts
import ../rows { Row, litres_text }
import ../rules/clock
import ../rules/sheet { Sheet }
import ../state
import ./changes_panel { VerdictBadge }

fn column(field: Str, label: Str, numeric: Bool = false) -> data_table.Column {
  data_table.column(field, label, numeric: numeric, has_data: false)
}

pub view RunTable(sheet: Sheet) {
  live lines = rows.list(sheet)
  live columns = [
    column("run", "Run"),
    column("start", "Start"),
    column("stop", "Stop"),
    column("off", "Grid off"),
    column("length", "Running", numeric: true),
    column("fuel", "Fuel", numeric: true),
    column("left", "Tank after", numeric: true),
  ]

  // It's read from top to bottom, and printed, so it's all on one page.
  live query = Query { page_size: max(@lines.size, 1) }
  live table = data_table.table(@lines, row => row.id(), @columns, @query)

  <data_table.Table
    table={@table}
    label="Run sheet"
    class="run-table"
    empty="No outages fall on these days."
  >
    view row(index, row) {
      if row.record.kind == :run {
        <data_table.TableRow table={@table} index={index} row={row} cell={RunCell} class="run"/>
      } else {
        <NoteRow row={row.record} width={@columns.size}/>
      }
    }
  </data_table.Table>
}

view RunCell(row: Row, field: Text) {
  match field {
    "run" => <span>
      "{row.title()} "
      if state.run_changes.first_where(it => it.run.from == row.from) is some(change) {
        <VerdictBadge verdict={change.verdict}/>
      }
    </span>
    "start" => <span>
      "{clock.day_text(clock.day_of(row.from))} " <b>{clock.time_text(row.from)}</b>
    </span>
    "stop" => <b>{clock.later_text(row.to, row.from)}</b>
    "off" => <span class="outages">
      for i, times in row.outages key i {
        if i > 0 { ", " } <span>{times}</span>
      }
    </span>
    "length" => "{clock.duration_text(row.to - row.from)}"
    "fuel" => "{litres_text(row.litres)}"
    else => "{row.left.map(litres_text) else ""}"
  }
}

fn book(order: Row) {
  state.add_delivery(order.from, order.litres)
  toasts.show(
    "{litres_text(order.litres)} is booked for {clock.moment_text(order.from)}.",
    kind: :success,
  )
}

view NoteRow(row: Row, width: Int) {
  icon = match row.kind {
    :unknown | :unlisted => icons.circle_question_mark
    :short => icons.triangle_alert
    :delivery => icons.truck
    else => icons.fuel
  }

  <tr class="note-row kind-{row.kind.name}">
    <td colspan={width}>
      <p>
        <Icon name={icon}/>
        <span><b>"{row.title()}. "</b> {row.note}</span>
        if row.kind == :order {
          <button
            class="small"
            aria-label="Book {clock.moment_text(row.from)}"
            on.click={book(row)}
          >
            "Book"
          </button>
        }
      </p>
    </td>
  </tr>
}
