// The tank's level through the period, as the plan has it.
import ../rows { litres_text }
import ../rules/clock
import ../rules/fills { Track }
import ../rules/fuel { Fueling }
import ../rules/sheet { Sheet }
import ../rules/spans { Span }

const max_day_labels = 7

// The period, with the whole of any run that crosses its ends. With a reading, it goes on as far as
// the sheet looks.
fn extent(sheet: Sheet) -> Span {
  period = sheet.setup.period()
  Span {
    from: min(period.from, sheet.runs.first()?.from else period.from),
    to: sheet.plan()?.until else max(period.to, sheet.runs.last()?.to else period.to),
  }
}

fn hatched(sheet: Sheet) -> List<Span> { sheet.forecast()?.blind else sheet.blind() }

// Returns each corner of the line, as a minute and the litres in the tank.
fn corners(sheet: Sheet) -> List<(Int, Int)> {
  match sheet.fuel {
    :refuelled(steps) => refuelled_corners(sheet, steps)
    :ordered(forecast) => tracked_corners(forecast.plan.track, extent(sheet))
  }
}

fn refuelled_corners(sheet: Sheet, steps: [Fueling]) -> List<(Int, Int)> {
  var level: Int = sheet.setup.generator.tank.level
  var found: List<(Int, Int)> = [(extent(sheet).from, level)]
  for index, run in sheet.runs {
    step = steps[index]
    found.push((run.from, level))
    if step.added_before > 0 { found.push((run.from, step.at_start)) }
    if step.top_up_by is some(due) { found.push((due, step.left)) }
    level = step.left
    found.push((run.to, level))
  }

  found.push((extent(sheet).to, level))
  found
}

// The line turns where a run starts or stops, where fuel comes, and where the tank empties. It has
// nothing from before the reading, and needs a forecast that has levels.
fn tracked_corners(track: Track, span: Span) -> List<(Int, Int)> {
  course = track.course
  (first, end) =
    (max(course.index_of(span.from), 0), min(course.index_of(span.to), track.levels.size))
  var found: List<(Int, Int)> = [(course.time_of(first), max(track.levels[first].litres, 0))]
  for index in first + 1..end {
    (before, level) = (max(track.after(index - 1), 0), max(track.levels[index].litres, 0))
    has_emptied = before == 0 and track.levels[index - 1].litres > 0
    has_turned = course.minutes[index].is_running != course.minutes[index - 1].is_running
    if has_emptied or has_turned or level != before { found.push((course.time_of(index), before)) }
    if level != before { found.push((course.time_of(index), level)) }
  }

  found.push((course.time_of(end), max(track.after(end - 1), 0)))
  found
}

fn percent(part: Int, whole: Int) -> F64 { F64(part) * 100.0 / F64(whole) }

pub view TankChart(sheet: Sheet) {
  if sheet.forecast() is some(forecast) and not forecast.has_levels() {
    <p class="muted tank-note">"The reading gives no levels for these days."</p>
    return
  }

  (span, tank) = (extent(sheet), sheet.setup.generator.tank)
  points = corners(sheet)

  // With a reading, the chart goes on past the sheet's days.
  first_day = sheet.setup.first_day
  day_count = if sheet.plan() is none {
    sheet.setup.day_count
  } else {
    clock.day_of(span.to - 1) + 1 - first_day
  }

  // The drawing's units are minutes across and litres down.
  line = points.map(((minute, litres)) => "{minute - span.from},{tank.capacity - litres}").join(" ")
  lowest = points.map(point => point.1).min() else tank.level

  <div class="tank">
    <span class="level" style.top="0%">"Full" <small>{litres_text(tank.capacity)}</small></span>
    <span class="level" style.top="{percent(tank.capacity - tank.reserve, tank.capacity)}%">
      "Reserve" <small>{litres_text(tank.reserve)}</small>
    </span>
    for blind in hatched(sheet) key blind.from {
      <div
        class="bar blind"
        style.left="{percent(blind.from - span.from, span.minutes())}%"
        style.width="{percent(blind.minutes(), span.minutes())}%"
      ></div>
    }
    for day in first_day..first_day + day_count key day {
      if (day - first_day) % day_count.ceil_div(max_day_labels) == 0 {
        <span class="day" style.left="{percent(clock.midnight(day) - span.from, span.minutes())}%">
          <small>{clock.date_text(day)}</small>
        </span>
      }
    }
    <svg
      viewBox="0 0 {span.minutes()} {tank.capacity}"
      preserveAspectRatio="none"
      role="img"
      aria-label="The tank's level"
    >
      <polygon points="{points[0].0 - span.from},{tank.capacity} {line} {span.minutes()},{tank.capacity}"/>
      <line
        x1="0"
        x2={span.minutes()}
        y1={tank.capacity - tank.reserve}
        y2={tank.capacity - tank.reserve}
      />
      <polyline points={line}/>
    </svg>
  </div>
  <p class="muted tank-note">
    "The lowest level is {litres_text(lowest)}. Hatched times may have outages that aren't counted."
  </p>
}
