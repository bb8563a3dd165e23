// Lays out the time from the reading a minute at a time: what's burned, what's delivered, and
// whether a fill is possible. None of that depends on the tank's level.
import ./clock { Time }
import ./diesel { Diesel }
import ./fuel { LitresAnHour, litres_for }
import ./spans { Span, are_apart, covers }

// A delivery or a fill comes at the start of its minute, and the fuel is burned after that.
pub data Minute { delivered: Int, can_fill: Bool, is_running: Bool, burned: Int }
  where delivered >= 0 and burned >= 0 and not (can_fill and is_running)

spec fn litres_at(diesel: Diesel, time: Int) -> Int {
  diesel.deliveries.sum(it => if it.at == time and time > diesel.reading.at {
    it.litres
  } else {
    0
  })
}

// The first of its `minutes` is the reading's.
pub type Course {
  pub readonly diesel: Diesel,
  pub readonly runs: List<Span>,
  pub readonly now: Int,
  pub readonly minutes: List<Minute>,
}

// Follows the runs from the reading until `end`. It has no minutes if the reading is later.
pub fn Course.new(diesel: Diesel, runs: [Span], rate: LitresAnHour, now: Int, end: Int) -> Course {
  proved require are_apart(runs, 0)
  claim result.diesel == diesel and result.runs == runs and result.now == now
  claim result.end() == max(end, diesel.reading.at)
  claim every i, minute in result.minutes {
    spec time = diesel.reading.at + i
    minute.delivered == litres_at(diesel, time)
      and minute.is_running == covers(runs, time)
      and (minute.is_running or minute.burned == 0)
  }

  // In a run, each minute burns what it adds to the fuel so far, which is rounded up.
  claim every run in runs {
    spec start = max(run.from, diesel.reading.at)
    every time in start..min(run.to, end) {
      result.minutes[time - diesel.reading.at].burned
        == ((time + 1 - start) * rate.units).ceil_div(600)
          - ((time - start) * rate.units).ceil_div(600)
    }
  }

  claim every i, minute in result.minutes {
    spec time = diesel.reading.at + i
    minute.can_fill
      == (diesel.supplier.allows(time, now)
        and time + diesel.supplier.fill_minutes <= end
        and every during in time..time + diesel.supplier.fill_minutes { not covers(runs, during) })
  }

  (from, supplier) = (diesel.reading.at, diesel.supplier)
  size = max(end - from, 0)
  (ages, delivered) = (run_ages(runs, from, size), litres_delivered(diesel, size))
  minutes = List.filled_by(size, i => Minute {
    delivered: delivered[i],
    can_fill: supplier.can_come(from + i, now) and is_idle(ages, i, supplier.fill_minutes),
    is_running: ages[i] is not none,
    burned: ages[i].map(age => litres_for(age + 1, rate) - litres_for(age, rate)) else 0,
  })

  Course { diesel, runs, now, minutes }
}

// Returns how long the generator has been running at each minute, counting none before `from`.
fn run_ages(runs: [Span], from: Time, size: Size) -> List<Int?> {
  proved require are_apart(runs, 0)
  claim result.size == size
  claim every i, age in result { (age is not none) == covers(runs, from + i) }
  claim every run in runs {
    every i, age in result {
      if run.has(from + i) { age == from + i - max(run.from, from) }
    }
  }

  var ages: List<Int?> = List.filled(size, none)
  for run in runs {
    first = max(run.from - from, 0)
    for i in first..min(run.to - from, size) { ages[i] = i - first }
  }

  ages
}

fn is_idle(ages: [Int?], start: Size, length: Size) -> Bool {
  start + length <= ages.size and ages[start..start + length].all(age => age is none)
}

fn litres_delivered(diesel: Diesel, size: Size) -> List<Int> {
  claim result.size == size
  claim every i, litres in result { litres == litres_at(diesel, diesel.reading.at + i) }

  var litres = List.filled(size, 0)
  for delivery in diesel.deliveries {
    i = delivery.at - diesel.reading.at
    if not diesel.reading.takes_in(delivery) and i < size { litres[i] += delivery.litres }
  }

  litres
}

pub fn Course.time_of(self, index: Int) -> Int { @diesel.reading.at + index }

pub fn Course.index_of(self, time: Int) -> Int { time - @diesel.reading.at }

pub fn Course.end(self) -> Int { @time_of(@minutes.size) }

// Whether a delivery is due after this minute and by the next run's start. With no run to come,
// that's by the end of the course.
pub fn Course.awaits_delivery(self, index: Int) -> Bool {
  (time, end) = (@time_of(index), @end())
  next_start = @runs.first_where(run => time < run.from < end)?.from else end
  @diesel.deliveries.any(delivery => time < delivery.at <= next_start)
}
