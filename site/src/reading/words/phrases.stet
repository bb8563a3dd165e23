// The phrases that mean something other than their words do. One that only has to be understood,
// such as "in effect", is a stock phrase in the dictionary.
import ../dates
import ./dictionary { look_up }
import ./kinds { Lead, Token }
import ./numbers { read_count, read_time }

// Reads what may take several words, and returns its tokens with the number of words taken.
pub fn read(words: [Text], lead: Lead) -> (List<Token>, Size)? {
  if dates.read(words) is some((day, used)) { return ([:day(day, lead)], used) }
  match words {
    // "Stages 2 and 3" counts as naming a stage, so that it's reported.
    ["stage", "s", number, ..] if read_count(number) is not none =>
      ([:stage(0), :doubt("stages")], 3)
    ["stage", number, ..] => ([:stage(try read_count(number))], 2)
    ["no", ..] if starts_with_loadshedding(words[1..]) => ([:stage(0)], 2)
    ["no" | "suspend" | "suspends" | "suspending", "stage", ..] => ([:doubt(words[0])], 1)
    ["suspension", "of", "stage", ..] | ["provided", "that", ..] => ([:doubt(words[0])], 2)
    ["during", "the", "day", ..] | ["off", "-", "peak", ..] => ([:part_of_day], 3)
    ["peak", "hours" | "times" | "periods", ..] => ([:part_of_day], 2)
    ["as", "a", "result", "of", ..] => ([:reason], 4)
    ["the", "following", ..] | ["as", "follows", ..] => ([:hint(:lead_in)], 2)
    ["announced" | "communicated" | "said", "on" | "at", ..] => ([:hint(:event)], 1)
    ["further", "notice", ..] => ([:further_notice], 2)
    ["to", "be" | "stay" | "remain", "suspended", ..] => ([], 1)
    ["under", "way", ..] => ([:at_once], 2)
    ["after", "which" | "that", ..] => ([:thereafter], 2)
    ["every" | "each", "day" | "night", ..] => ([:daily], 2)
    ["every" | "each", "morning" | "afternoon" | "evening" | "other" | "second", ..] =>
      ([:doubt(words[0]), :hint(:some_days)], 2)
    ["for" | "next" | "every" | "another", count, "hours" | "days" | "nights", ..]
      if read_count(count) is not none => ([:number(count), :hint(:some_days)], 3)
    ["rest" | "remainder" | "end", "of", month, ..] if dates.read_month(month) is not none =>
      ([:doubt(month), :hint(:some_days)], 3)
    ["like", ..] if dates.read(words[1..]) is not none => ([:hint(:likewise)], 1)
    ["repeated", noun, ..] if look_up(noun).hints.has(:news) => ([:other], 1)
    ["this", "morning" | "afternoon" | "evening", ..] =>
      ([:day(:after_issue(0), lead), :part_of_day], 2)
    ["between", first, "and", ..] => ([:from, :time(try read_time(first)), :until], 3)
    [hour, "am" | "pm", ..] => ([:time(try read_time(hour + words[1]))], 2)
    else => none
  }
}

pub fn starts_with_loadshedding(words: [Text]) -> Bool {
  words is ["loadshedding", ..] | ["load", "shedding", ..] | ["load", "-", "shedding", ..]
}

// Returns how many of the words open a reason, if they may. `last` is the word before them.
pub fn reason_opener(last: Str?, words: [Text]) -> Size? {
  match words {
    // "Is due to start" and "due to return on Tuesday" say when.
    ["due", ..] if last is some("is" | "are" | "was") => none
    ["due", "to", verb, next, ..] if is_timing_verb(verb) and next != "of" => none
    ["due" | "owing" | "thanks", "to", ..] => 2
    ["in", "order", "to", ..] | ["in", "light" | "view", "of", ..] | ["on", "account", "of", ..] =>
      3
    ["to", verb, ..] if look_up(verb).has(:purpose) => 2
    ["to", "further", verb, ..] if look_up(verb).has(:purpose) => 3
    ["with", ..] if last is none => 1
    ["because" | "as a result of" | "given" | "following" | "after" | "as" | "while", ..] => 1
    else => none
  }
}

fn is_timing_verb(verb: Str) -> Bool { look_up(verb).kind == :starts or look_up(verb).has(:timing) }

// Whether "only" says whom or where it's for, with this word after it. It does in "for hospitals
// only" and "only for hospitals", and not in "only two units".
pub fn does_only_limit(next: Str?) -> Bool {
  next is none | some("," | "for" | "in" | "at" | "on" | "to")
}

// Whether the words end in one that leads to another stage, which has to follow.
pub fn ends_leading_on(words: [Text]) -> Bool {
  words is [.., "thereafter" | "then"] | ["followed", "by"]
}
