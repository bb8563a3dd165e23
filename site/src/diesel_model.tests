// The diesel beside a plain model of README.md's rules for it, which follows the whole tank again
// for each fill that it considers. Its runs are those of one long sheet, which model.tests checks.
import random { Rng }
import ./rows { Kind }
import ./rules/clock
import ./rules/diesel { Delivery, Diesel, TankReading }
import ./rules/fuel { LitresAnHour, Tank }
import ./rules/helpers { march, one_of }
import ./rules/rotation { Rotation, Slot }
import ./rules/setup { Generator, Setup }
import ./rules/sheet { Sheet }
import ./rules/spans { Span }
import ./rules/supplier { Supplier }
import ./rules/timeline { Announcement }
import ./warnings

data Site {
  rotation: Rotation,
  notices: List<Announcement>,
  setup: Setup,
  diesel: Diesel,
  now: Int,
}

// Most times are on the hour, so that they often just meet.
fn draw_time(edit rng: Rng, from: Str, hours: Int) -> Int {
  march(from) + rng.below(hours) * 60 + one_of(edit rng, [0, 0, 0, 0, 1, 59])
}

fn draw_supplier(edit rng: Rng) -> Supplier {
  (opens, fill_minutes) = (one_of(edit rng, [0, 480, 780]), one_of(edit rng, [5, 60, 240]))
  Supplier {
    weekdays: List.filled_by(one_of(edit rng, [1, 4, 20]), _ => 1 + rng.below(7)),
    opens,
    closes: one_of(edit rng, [opens + fill_minutes, 1020, 1439]),
    lead_hours: one_of(edit rng, [1, 24, 72]),
    fill_minutes,
  }
}

// The sheet starts on 6 March.
fn draw_site(seed: u64) -> Site {
  var rng = random.new(seed)
  slots = List.filled_by(one_of(edit rng, [15, 60, 120]), _ => Slot {
    stage: 1,
    day_of_month: 1 + rng.below(31),
    starts: rng.below(24) * 60,
    minutes: one_of(edit rng, [60, 60, 120, 180, 600]),
    areas: [7],
  })

  capacity = one_of(edit rng, [120, 300, 600])
  generator = Generator {
    rate: LitresAnHour.units(one_of(edit rng, [125, 600, 600, 853])),
    tank: Tank { capacity, reserve: one_of(edit rng, [0, 60, 119]), level: 0 },
    join: one_of(edit rng, [0, 120]),
    warm_up: one_of(edit rng, [0, 0, 10]),
    cool_down: one_of(edit rng, [0, 0, 15, 60]),
  }

  reading = TankReading {
    at: draw_time(edit rng, "3 00:00", 120),
    litres: one_of(edit rng, [0, 60, capacity, rng.below(capacity)]),
  }

  deliveries = List.filled_by(one_of(edit rng, [0, 3, 20]), id => Delivery {
    id,
    at: draw_time(edit rng, "4 00:00", 200),
    litres: one_of(edit rng, [0, 10, 60, 200, 700]),
  })

  announced = Span {
    from: draw_time(edit rng, "1 00:00", 100),
    to: draw_time(edit rng, "7 00:00", 600),
  }

  first_day = clock.day_of(march("6 00:00"))
  Site {
    rotation: Rotation { slots },
    notices: [Announcement { span: announced, stage: 1, issued: 0 }],
    setup: Setup {
      area: 7,
      includes_lower: true,
      generator,
      first_day,
      day_count: 1 + rng.below(5),
    },
    diesel: Diesel { reading, deliveries, supplier: draw_supplier(edit rng) },
    now: reading.at + one_of(edit rng, [0, 60, 1440, 4000]),
  }
}

fn Site.plain_sheet(self) -> Sheet { sheet.make(@rotation, @notices, @setup) }

fn Site.sheet(self) -> Sheet {
  @plain_sheet().with_diesel(@rotation, @notices, @diesel, @now)
}

fn Site.long_sheet(self) -> Sheet {
  sheet.make(@rotation, @notices, Setup {
    ..@setup,
    first_day: @setup.first_day - 5,
    day_count: 31,
  })
}

fn Site.sheet_ends(self) -> Int { (@setup.first_day + @setup.day_count) * 1440 }

fn Site.end(self) -> Int { @sheet_ends() + 14 * 1440 }

fn Site.is_open(self, time: Int) -> Bool {
  supplier = @diesel.supplier
  supplier.opens <= time % 1440 <= supplier.closes
    and supplier.weekdays.has(clock.date_of(time / 1440).weekday())
}

fn Site.deadline(self, start: Int) -> Int {
  var time = start - @diesel.supplier.lead_hours * 60
  while not @is_open(time) { time -= 1 }
  time
}

fn Site.possible_fills(self, runs: [Span]) -> List<Int> {
  var found = List<Int>()
  for start in @now..@end() {
    stop = start + @diesel.supplier.fill_minutes
    if not @is_open(start) or not @is_open(stop) or stop / 1440 != start / 1440 { continue }
    if runs.any(run => run.from < stop and start < run.to) { continue }
    if not found.is_empty() or @deadline(start) >= @now { found.push(start) }
  }

  found
}

// One minute of the tank. It's low if it's below the reserve, or has run dry since fuel last came.
data State { arrived: Int, unfilled: Int, level: Int, is_low: Bool, ends_low: Bool, runs_out: Bool }

fn Site.follow(self, runs: [Span], fills: [Int]) -> List<State> {
  (reading, tank) = (@diesel.reading, @setup.generator.tank)
  filled = Set.of(fills)
  var states = List<State>(), level: Int = reading.litres, is_dry = false, next_run = 0, owed = 0
  for time in reading.at..@end() {
    arrived = level
    for delivery in @diesel.deliveries {
      if delivery.at == time and time > reading.at {
        level = min(level + delivery.litres, tank.capacity)
      }
    }

    unfilled = level
    if filled.has(time) { level = tank.capacity }
    if level > 0 { is_dry = false }
    (at_start, is_low) = (level, level < tank.reserve or is_dry)

    // `owed` is in 600ths of a litre, and a whole litre is taken as soon as any of it is needed.
    while next_run < runs.size and runs[next_run].to <= time {
      (next_run, owed) = (next_run + 1, 0)
    }

    if next_run < runs.size and runs[next_run].from <= time { owed += @setup.generator.rate.units }
    while owed > 0 { (level, owed) = (level - 1, owed - 600) }
    runs_out = level < 0
    if runs_out { (level, is_dry) = (0, true) }
    ends_low = level < tank.reserve or is_dry
    states.push(State { arrived, unfilled, level: at_start, is_low, ends_low, runs_out })
  }

  states
}

fn Site.is_short_in(self, run: Span, states: [State]) -> Bool {
  from = @diesel.reading.at
  states[max(run.from - from, 0)..min(run.to, @end()) - from].any(it => it.ends_low)
}

fn Site.planned_fills(self, runs: [Span]) -> List<Int> {
  (from, possible) = (@diesel.reading.at, @possible_fills(runs))
  is_possible = Set.of(possible)
  var fills = List<Int>(), states = @follow(runs, []), next_run = 0
  for time in from..@end() {
    while next_run < runs.size and runs[next_run].from < time { next_run += 1 }
    next_start = min(runs.get(next_run)?.from else @end(), @end())
    if next_start == time and @is_short_in(runs[next_run], states) {
      last = possible.last_where(it => it < time) else continue
      tried = @follow(runs, fills + [last])
      if tried[time - from].level > states[time - from].level {
        (fills, states) = (fills + [last], tried)
      }
    } else if states[time - from].is_low and is_possible.has(time) {
      if @diesel.deliveries.any(it => time < it.at <= next_start) { continue }
      fills.push(time)
      states = @follow(runs, fills)
    }
  }

  fills
}

// Returns each stretch below the reserve, as when it starts, when it ends and when the fuel does.
fn Site.shorts(self, states: [State]) -> List<(Int, Int, Int?)> {
  var found = List<(Int, Int, Int?)>(), index = 0
  while index < states.size {
    start = index
    index += 1
    if not states[start].ends_low { continue }
    while index < states.size and states[index].is_low { index += 1 }
    from = @diesel.reading.at + start
    found.push(
      (
        from,
        from + index - start,
        states[start..index].find_where(it => it.runs_out).map(it => from + it),
      )
    )
  }

  found
}

fn rows_of(made: Sheet, kind: Kind) -> List<(Int, Int, Int)> {
  rows.list(made).filter(row => row.kind == kind).map(row => (row.from, row.to, row.litres))
}

// The first start of a fill whose deadline isn't before the sheet ends, or the last run's end.
fn Site.looks_until(self) -> Int {
  first_fill = Site { ..self, now: @sheet_ends() }.possible_fills([])[0]
  max(first_fill, @plain_sheet().runs.last()?.to else 0)
}

fn levels_of(made: Sheet) -> List<Int?> {
  rows.list(made).filter(row => row.kind == :run).map(row => row.left)
}

test "the orders, the levels, the deliveries and the Shorts are the model's" (seed: u64) {
  set_time_limit(120s)
  site = draw_site(seed)
  (made, runs, from) = (site.sheet(), site.long_sheet().runs, site.diesel.reading.at)
  plan = made.plan() else panic("it has a reading")
  fills = site.planned_fills(runs)
  listed = fills.filter(it => site.deadline(it) < site.sheet_ends())
  (tank, length) = (site.setup.generator.tank, site.diesel.supplier.fill_minutes)

  // These levels count no fill that isn't listed.
  states = site.follow(runs, listed)
  orders = listed.map(it => (it, it + length, tank.capacity - states[it - from].unfilled))
  expect rows_of(made, :order) == orders and made.litres_added() == orders.sum(it => it.2)
  expect plan.orders.map(it => it.deadline) == listed.map(it => site.deadline(it))
  expect levels_of(made)
    == made.runs.map(run => if run.to > from { some(states[run.to - from].arrived) } else { none })
  expect rows_of(made, :refuel) == [] and rows_of(made, :top_up) == []

  until = site.looks_until()
  due = site.diesel.deliveries.map(it => it.at).filter(it => from < it < until).sorted()
  delivered = rows_of(made, :delivery)
  expect delivered.map(it => it.0) == due
  for time in due {
    expect delivered.filter(it => it.0 == time).sum(it => it.2)
      == states[time - from].unfilled - states[time - from].arrived
  }

  shorts = site.shorts(site.follow(runs, fills)).filter(it => it.0 < until)
  expect plan.shorts.map(it => (it.span.from, it.span.to, it.empty_at)) == shorts
  expect rows_of(made, :short) == shorts.map(it => (it.0, it.1, 0))
}

test "a run has a Short just when it would be short with every possible fill" (seed: u64) {
  set_time_limit(120s)
  site = draw_site(seed)
  (made, runs) = (site.sheet(), site.long_sheet().runs)
  best = site.follow(runs, site.possible_fills(runs))
  for run in made.runs.filter(it => it.to > site.diesel.reading.at) {
    expect rows_of(made, :short).any(it => it.0 < run.to and run.from < it.1)
      == site.is_short_in(run, best)
  }

  expect rows_of(made, :run) == rows_of(site.plain_sheet(), :run)
}

// The level at every minute, what's said of each Short, and the warnings.
fn outlook(made: Sheet) -> (List<Int>, List<Text>, List<Text>) {
  plan = made.plan() else panic("it has a reading")
  shorts = rows.list(made).filter(row => row.kind == :short).map(row => row.note)
  (plan.track.levels.map(it => it.litres), shorts, warnings.about_diesel(made))
}

test "booking the orders, in any order, changes no level, no other order and no Short" (seed: u64) {
  set_time_limit(120s)
  var site = draw_site(seed), rng = random.new(seed)
  made = site.sheet()
  var orders = rows_of(made, :order), delivered = rows_of(made, :delivery)
  while not orders.is_empty() {
    (at, _, litres) = orders.remove(rng.below(orders.size))
    site.diesel.deliveries.push(Delivery { id: site.diesel.deliveries.size, at, litres })
    delivered.push((at, at, litres))
    after = site.sheet()
    expect outlook(after) == outlook(made) and levels_of(after) == levels_of(made)
    expect rows_of(after, :order) == orders
    expect rows_of(after, :delivery) == delivered.sorted_by(it => it.0)
  }
}

test "as the clock goes on, a run that the sheet showed to be short still is" (seed: u64) {
  set_time_limit(120s)
  site = draw_site(seed)
  (made, runs) = (site.sheet(), site.long_sheet().runs)
  later = Site { ..site, now: site.now + 1 + Int(seed % 5000) }.sheet()
  for (from, _, _) in rows_of(made, :short).filter(short => runs.any(it => it.has(short.0))) {
    expect rows_of(later, :short).any(it => it.0 <= from < it.1)
  }
}

test "the history is partly blind just when some time before the first day is" (seed: u64) {
  site = draw_site(seed)
  (long, from) = (site.long_sheet(), site.diesel.reading.at)
  is_any_blind =
    (long.unknown + long.unlisted).any(it => max(it.from, from) < min(it.to, march("6 00:00")))
  expect (site.sheet().forecast()?.history == :partly_blind) == is_any_blind
}

test "the blind times are a longer sheet's, as far as this one looks" (seed: u64) {
  site = draw_site(seed)
  (long, seen) = (site.long_sheet(), Span { from: march("6 00:00"), to: site.looks_until() })
  expect site.sheet().forecast()?.blind
    == (long.unknown + long.unlisted).filter_map(it => it.within(seen))
}

test "the first blind time past the sheet is warned of, unless it ends in one" (seed: u64) {
  site = draw_site(seed)
  long = site.long_sheet()
  (blind, until) = (long.unknown + long.unlisted, site.looks_until())
  var first = site.sheet_ends() - 1
  while first < until and not blind.any(it => it.has(first)) { first += 1 }
  is_warned = site.sheet_ends() <= first < until and site.diesel.reading.at < until
  warning = "The diesel may not last: outages are unknown from {clock.moment_text(first)}."
  expect warnings.about_diesel(site.sheet()).filter(it => it.contains("may not last"))
    == if is_warned { [warning] } else { [] }
}
