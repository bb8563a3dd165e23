import random { Rng }
import time { Date }
import ./clock
import ./course { Course }
import ./diesel { Delivery, Diesel, TankReading }
import ./fuel { LitresAnHour }
import ./spans { Span }
import ./supplier { Supplier }

// Reads "2027-01-08 16:00", or "8 16:00" for a time in January 2027. The 8th is a Friday.
pub fn at(text: Str) -> Int {
  (day, some(time_of_day)) = text.cut(' ') else panic("a time has a space")
  date = Date.parse(if day.size > 2 { "{day}" } else { "2027-01-{day.pad_start(2, fill: '0')}" })
    else panic("that isn't a date")
  clock.midnight(date.day_number()) + (clock.read_time(time_of_day) else panic("that isn't a time"))
}

// Reads "1 16:00" as a time in March 2027.
pub fn march(time: Str) -> Int { at("2027-03-{time.pad_start(8, fill: '0')}") }

pub fn during(from: Str, to: Str) -> Span { Span { from: at(from), to: at(to) } }

pub fn one_of<T: Copy>(edit rng: Rng, choices: [T]) -> T { choices[rng.below(choices.size)] }

// A course from 08:00 on Monday the 4th until Saturday, planned at 11:00, with the usual supplier.
// Each run and each delivery is given by its times, and the generator burns a litre a minute.
pub fn course_from(
  litres: Int,
  runs: [(Str, Str)],
  deliveries: [(Str, Int)] = [],
  rate: LitresAnHour = 60,
) -> Course {
  diesel = Diesel {
    reading: TankReading { at: at("4 08:00"), litres },
    deliveries: deliveries.map(it => Delivery { id: 0, at: at(it.0), litres: it.1 }),
    supplier: Supplier {},
  }

  Course(diesel, runs.map(it => during(it.0, it.1)), rate, at("4 11:00"), at("9 00:00"))
}
