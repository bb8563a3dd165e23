// Follows the tank's level along a course, and plans the fills.
import ./course { Course, Minute }
import ./fuel { Tank }

// The level of a tank that has run dry. It's shown as 0, but it's below even a reserve of 0.
pub const dry = -1

// What the tank holds as a minute starts, after any delivery and fill.
pub data Level { litres: Int, is_filled: Bool }

// It has a level for each minute of its course.
pub type Track {
  pub readonly course: Course,
  pub readonly tank: Tank,
  pub readonly levels: List<Level>,
}

fn after_burning(level: Level, minute: Minute) -> Int { max(level.litres - minute.burned, dry) }

fn after_delivery(litres: Int, delivered: Int, tank: Tank) -> Int {
  if delivered == 0 { litres } else { min(max(litres, 0) + delivered, tank.capacity) }
}

// What's in the tank as a minute comes, before anything is added.
fn arriving(levels: [Level], index: Size, course: Course) -> Int {
  if index == 0 { return course.diesel.reading.litres }
  after_burning(levels[index - 1], course.minutes[index - 1])
}

fn unfilled(levels: [Level], index: Size, course: Course, tank: Tank) -> Int {
  after_delivery(arriving(levels, index, course), course.minutes[index].delivered, tank)
}

fn level_from(litres: Int, is_filled: Bool, tank: Tank) -> Level {
  Level { litres: if is_filled { tank.capacity } else { litres }, is_filled }
}

// Returns the levels if every possible fill were made, which no plan can better.
fn best_levels(course: Course, tank: Tank) -> List<Level> {
  var levels = List<Level>()
  for index, minute in course.minutes {
    levels.push(level_from(unfilled(levels, index, course, tank), minute.can_fill, tank))
  }

  levels
}

pub fn plan(take course: Course, tank: Tank) -> Track {
  best = best_levels(course, tank)
  var levels = List<Level>(), last_possible = 0, would_raise = false
  for index, minute in course.minutes {
    if minute.can_fill { last_possible = index }

    // A tank that's below the reserve is filled as soon as it can be.
    litres = unfilled(levels, index, course, tank)
    is_filled = minute.can_fill and litres < tank.reserve and not course.awaits_delivery(index)
    levels.push(level_from(litres, is_filled, tank))

    // What the last possible fill would do is judged at the run's start.
    is_under_way = index > 0 and course.minutes[index - 1].is_running
    if not is_under_way { would_raise = levels[index].litres < best[index].litres }

    // With that fill, the levels since then are the best ones.
    if minute.is_running and would_raise and after_burning(levels[index], minute) < tank.reserve {
      for since in last_possible..index + 1 { levels[since] = best[since] }
      would_raise = false
    }
  }

  Track { course, tank, levels }
}

// What's in the tank as a time comes, before anything is added. It's none unless that's after the
// reading, and on the course.
pub fn Track.level_at(self, time: Int) -> Int? {
  index = @course.index_of(time)
  if 0 < index <= @levels.size { max(@after(index - 1), 0) } else { none }
}

// What it takes to fill the tank at that minute, after any delivery.
pub fn Track.room_at(self, index: Size) -> Int {
  @tank.capacity - max(unfilled(@levels, index, @course, @tank), 0)
}

// The level as a minute ends, which may be `dry`.
pub fn Track.after(self, index: Size) -> Int {
  after_burning(@levels[index], @course.minutes[index])
}
