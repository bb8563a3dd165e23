// Ordinary words that help to tell what a line is for when it names no stage.

pub type Hint =
  | topic  // It's about load shedding.
  | lead_in  // It points at what's below.
  | news  // It's about the power stations, or about Eskom's own affairs.
  | past  // It tells what has already happened.
  | verb  // It's a sentence, and not a title.
  | likewise  // It adds to what was said before.
  | some_days  // It covers days that it doesn't name one by one.

pub fn of(word: Str) -> List<Hint> {
  match word {
    "loadshedding" | "shedding" | "stage" | "outage" | "outages" | "cuts" | "blackouts" => [:topic]
    "schedule" | "schedules" | "outlook" | "forecast" | "times" | "slots" | "expect" => [:topic]
    "apply" | "applies" => [:topic, :verb]
    "below" | "here" | "here's" => [:lead_in]
    "unit" | "units" | "breakdown" | "breakdowns" | "repairs" | "maintenance" => [:news]
    "reserves" | "update" | "updates" | "statement" | "briefing" | "media" => [:news]
    "was" | "were" | "had" | "broke" | "failed" | "tripped" | "lost" | "returned" => [:past]
    "is" | "are" | "will" | "has" | "have" => [:verb]
    "same" | "again" | "also" | "too" | "likewise" | "above" => [:likewise]
    "week" | "weekend" | "weekends" | "weekday" | "weekdays" | "month" => [:some_days]
    "days" | "nights" | "evenings" | "mornings" | "onwards" | "onward" => [:some_days]
    else => []
  }
}
