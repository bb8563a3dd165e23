// The ways that a notice writes a count or a time of day.
import ../../rules/clock

const number_words: List<Text> = ["one", "two", "three", "four", "five", "six", "seven", "eight"]

pub fn read_count(word: Str) -> Int? {
  word.parse_digits(10) else return try number_words.find_where(name => name == word) + 1
}

// Also reads "4pm", "4:30pm", "noon", and "midnight", which is the one that ends a day.
pub fn read_time(word: Str) -> Int? {
  if word is "noon" | "midday" { return 12 * 60 }
  if word == "midnight" { return clock.minutes_a_day }
  if not (word.ends_with("am") or word.ends_with("pm")) { return clock.read_time(word) }

  digits = word.first_bytes(word.size - 2)
  time = try clock.read_time(if digits.has(':') { "{digits}" } else { "{digits}:00" })
  if not (60 <= time < 13 * 60) { return none }
  time % (12 * 60) + if word.ends_with("pm") { 12 * 60 } else { 0 }
}
