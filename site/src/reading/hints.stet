// Ordinary words that help to tell what a line is for when it names no stage.

pub type Hint =
  | topic      // It's about load shedding.
  | refers     // It opens with "this", which may be the stages above.
  | applies    // It says that something holds, even if it has news in it too.
  | repeats    // It says that something happens again.
  | lead_in    // It points at what's below.
  | news       // It's about the power stations, or about Eskom's own affairs.
  | past       // It tells what has already happened.
  | event      // What happened isn't a stage.
  | verb       // It's a sentence, and not a title.
  | likewise   // It adds to what was said before.
  | some_days  // It covers days that it doesn't name one by one.
  | week       // Those days are a week.
  | onwards    // It has no end.

pub fn of(word: Str) -> List<Hint> {
  match word {
    "loadshedding" | "shedding" | "stage" | "outage" | "outages" | "cuts" | "blackouts" => [:topic]
    "suspension" | "effective" => [:topic]
    "schedule" | "schedules" | "outlook" | "forecast" | "times" | "slots" | "expect" => [:topic]
    "apply" | "applies" => [:topic, :verb, :applies]
    "pattern" => [:topic, :applies]
    "repeat" | "repeats" | "repeated" | "repeating" | "recur" | "recurs" | "recurring" => [:repeats]
    "below" | "here" | "here's" => [:lead_in]
    "unit" | "units" | "breakdown" | "breakdowns" | "repairs" | "maintenance" => [:news]
    "failures" | "faults" | "trips" | "generation" | "communicate" => [:news]
    "reserves" | "update" | "updates" | "statement" | "briefing" | "media" => [:news]
    "was" | "were" | "had" | "began" | "started" => [:past]
    "broke" | "failed" | "tripped" | "lost" | "returned" => [:event, :past]
    "is" | "are" | "will" | "has" | "have" => [:verb]
    "same" | "likewise" | "ditto" => [:likewise, :applies]
    "again" | "also" | "too" | "above" | "similar" | "unchanged" => [:likewise]
    "week" | "week's" => [:some_days, :week]
    "weekend" | "weekend's" | "weekends" | "weekday" | "weekdays" | "month" => [:some_days]
    "days" | "nights" | "evenings" | "mornings" | "weekly" => [:some_days]
    "onwards" | "onward" | "indefinitely" | "foreseeable" => [:onwards]
    else => []
  }
}
