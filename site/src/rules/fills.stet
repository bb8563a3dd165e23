// Follows the tank's level along a course, and plans the fills.
import ./course { Course, Minute }
import ./fuel { Tank }

// The level of a tank that has run dry. It's shown as 0, but it's below even a reserve of 0.
pub const dry = -1

// What the tank holds as a minute starts, after any delivery and fill.
pub data Level { litres: Int, is_filled: Bool }

// What a minute starts with if there's no fill, given the level that the one before it started
// with.
spec fn carried(course: Course, tank: Tank, index: Int, previous: Int) -> Int {
  spec left = if index == 0 {
    course.diesel.reading.litres
  } else {
    max(previous - course.minutes[index - 1].burned, -1)
  }

  spec delivered = course.minutes[index].delivered
  if delivered > 0 { min(max(left, 0) + delivered, tank.capacity) } else { left }
}

// These levels count no fuel but the reading, the deliveries and fills that are possible.
pub spec fn follows(levels: [Level], course: Course, tank: Tank) -> Bool {
  levels.size <= course.minutes.size and every i, level in levels {
    if level.is_filled {
      course.minutes[i].can_fill and level.litres == tank.capacity
    } else {
      level.litres == carried(course, tank, i, if i == 0 { 0 } else { levels[i - 1].litres })
    }
  }
}

// The level if every possible fill is made.
spec fn most_at(course: Course, tank: Tank, index: Int) -> Int {
  if index < 0 or index >= course.minutes.size { return 0 }
  if course.minutes[index].can_fill { return tank.capacity }
  carried(course, tank, index, most_at(course, tank, index - 1))
}

// The generator is running, and the tank doesn't last the minute with its reserve whole.
pub spec fn runs_short(level: Level, minute: Minute, tank: Tank) -> Bool {
  minute.is_running and level.litres - minute.burned < tank.reserve
}

// It has a level for each minute of its course.
pub type Track {
  pub readonly course: Course,
  pub readonly tank: Tank,
  pub readonly levels: List<Level>,
}
  claim @course.diesel.reading.litres <= @tank.capacity
  claim @levels.size == @course.minutes.size and follows(@levels, @course, @tank)
  claim every i, level in @levels {
    if runs_short(level, @course.minutes[i], @tank) { level.litres == most_at(@course, @tank, i) }
  }

// A run is short only if no possible fills would have prevented it, even for that one minute.
pub proof fn no_fills_do_better(track: Track, other: [Level]) {
  require other.size == track.levels.size and follows(other, track.course, track.tank)
  claim every i, minute in track.course.minutes {
    if runs_short(track.levels[i], minute, track.tank) { runs_short(other[i], minute, track.tank) }
  }

  prove every i in 0..other.size {
    other[i].litres <= most_at(track.course, track.tank, i) <= track.tank.capacity
  }
}

fn after_burning(level: Level, minute: Minute) -> Int { max(level.litres - minute.burned, dry) }

fn after_delivery(litres: Int, delivered: Int, tank: Tank) -> Int {
  if delivered == 0 { litres } else { min(max(litres, 0) + delivered, tank.capacity) }
}

// What's in the tank as a minute comes, before anything is added.
fn arriving(levels: [Level], index: Size, course: Course) -> Int {
  if index == 0 { return course.diesel.reading.litres }
  after_burning(levels[index - 1], course.minutes[index - 1])
}

fn unfilled(levels: [Level], index: Size, course: Course, tank: Tank) -> Int {
  after_delivery(arriving(levels, index, course), course.minutes[index].delivered, tank)
}

fn level_from(litres: Int, is_filled: Bool, tank: Tank) -> Level {
  Level { litres: if is_filled { tank.capacity } else { litres }, is_filled }
}

// Returns the levels if every possible fill were made, which no plan can better.
fn best_levels(course: Course, tank: Tank) -> List<Level> {
  claim result.size == course.minutes.size and follows(result, course, tank)
  claim every i, level in result { level.litres == most_at(course, tank, i) }
  claim every i, level in result { level.is_filled == course.minutes[i].can_fill }

  var levels = List<Level>()
  for index, minute in course.minutes {
    levels.push(level_from(unfilled(levels, index, course, tank), minute.can_fill, tank))
  }

  levels
}

pub fn plan(take course: Course, tank: Tank) -> Track {
  require course.diesel.reading.litres <= tank.capacity
  claim result.course == old course and result.tank == tank

  best = best_levels(course, tank)
  var levels = List<Level>(), last_possible = 0, would_raise = false
  for index, minute in course.minutes {
    invariant levels.size == index and follows(levels, course, tank)
    invariant 0 <= last_possible <= index
      and (last_possible == 0 or course.minutes[last_possible].can_fill)
    invariant every i, level in levels { level.litres <= best[i].litres <= tank.capacity }

    // Wherever a run has been short, every possible fill would have left it at the same level.
    invariant every i, level in levels {
      if runs_short(level, course.minutes[i], tank) { level.litres == best[i].litres }
    }

    invariant if index > 0 and not would_raise and course.minutes[index - 1].is_running {
      levels[index - 1].litres == best[index - 1].litres
    }

    if minute.can_fill { last_possible = index }

    // A tank that's below the reserve is filled as soon as it can be.
    litres = unfilled(levels, index, course, tank)
    is_filled = minute.can_fill and litres < tank.reserve and not course.awaits_delivery(index)
    levels.push(level_from(litres, is_filled, tank))

    // What the last possible fill would do is judged at the run's start.
    is_under_way = index > 0 and course.minutes[index - 1].is_running
    if not is_under_way { would_raise = levels[index].litres < best[index].litres }

    // With that fill, the levels since then are the best ones.
    if minute.is_running and would_raise and after_burning(levels[index], minute) < tank.reserve {
      levels.truncate(last_possible)
      levels.extend(best[last_possible..=index])
      would_raise = false
    }
  }

  Track { course, tank, levels }
}

// What's in the tank as a time comes, before anything is added. It's none unless that's after the
// reading, and on the course.
pub fn Track.level_at(self, time: Int) -> Int? {
  spec last = time - 1 - @course.diesel.reading.at
  claim (result is not none) == (0 <= last < @levels.size)
  claim result is none or result == max(@levels[last].litres - @course.minutes[last].burned, 0)

  index = @course.index_of(time)
  if 0 < index <= @levels.size { max(@after(index - 1), 0) } else { none }
}

// What it takes to fill the tank at that minute, after any delivery.
pub fn Track.room_at(self, index: Size) -> Int {
  spec previous = if index == 0 { 0 } else { @levels[index - 1].litres }
  claim max(carried(@course, @tank, index, previous), 0) + result == @tank.capacity

  @tank.capacity - max(unfilled(@levels, index, @course, @tank), 0)
}

// The level as a minute ends, which may be `dry`.
pub fn Track.after(self, index: Size) -> Int {
  claim (result < @tank.reserve)
    == (@levels[index].litres - @course.minutes[index].burned < @tank.reserve)

  after_burning(@levels[index], @course.minutes[index])
}
