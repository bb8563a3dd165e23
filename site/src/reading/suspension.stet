// A suspension takes runs away, so "suspended" has to be said plainly of loadshedding, or stand by
// itself. This finds what it's said of.
import ./dates
import ./tokens { is_filler, read_word }
import ./words/dictionary { look_up }
import ./words/numbers
import ./words/phrases

// Returns the word that's in the way, such as "maintenance" or "partly".
pub fn doubt(words: [Text], at: Size) -> Text? {
  if words[at] != "suspended" or phrases.starts_with_loadshedding(words[at + 1..]) { return none }
  before = words[..at]
  verb = before[without_last(before, word => look_up(word).has(:helps_suspended)).size..]
  has_verb = verb.any(word => look_up(word).hints.has(:verb))
  subject = without_when(before[..before.size - verb.size], verb, has_verb)

  // "Stage 4 outages" and "water cuts" are told apart by the word before the general one.
  owner = without_last(subject, word => is_general(word) or is_in_day_or_time(word))
  if owner.last() is some(word) and is_loadshedding(word) { return none }

  // One outage is some other event, which may be a mere reason in "Stage 4 …, then suspended".
  follows_stage = not has_verb and before.any(is_loadshedding)
  if before.last_where(is_topic) == "outage" and not follows_stage { return "outage" }

  last = try owner.last()
  is_general_subject = owner.size < subject.size
  if last == "it" or (is_general_subject and look_up(last).has(:reports)) { return none }
  if not is_break(last) { return last }

  // In "The strike, as planned, is suspended", the subject is further back.
  if not has_verb or is_general_subject or owner.any(is_loadshedding) { return none }
  owner.last_where(word => not is_break(word) and not is_in_day_or_time(word))
}

// Takes the days and times off the end of a subject, as in "The strike on Tuesday, 2 March".
fn without_when(subject: [Text], verb: [Text], has_verb: Bool) -> [Text] {
  said = if has_verb { without_last(subject, word => word == ",") } else { subject }
  if not (said.last() is some(last) and is_in_day_or_time(last)) { return subject }

  // In "until 16:00 then suspended", the time belongs to the stage before.
  if verb.first() == "then" and not has_verb { return subject[..0] }
  without_last(said, word => {
    if is_break(word) { return has_verb and word is "," | "-" }
    is_in_day_or_time(word) or look_up(word).marks.any(it => it is :ties_day | :helps_suspended)
  })
}

fn without_last(words: [Text], is_dropped: fn(Text) -> Bool) -> [Text] {
  words[..words.find_last_where(word => not is_dropped(word)).map(at => at + 1) else 0]
}

fn is_loadshedding(word: Str) -> Bool { look_up(word).has(:loadshedding) }

fn is_topic(word: Str) -> Bool { look_up(word).hints.has(:topic) }

fn is_general(word: Str) -> Bool {
  (is_topic(word) and not is_loadshedding(word)) or look_up(word).has(:general)
}

fn is_break(word: Str) -> Bool {
  look_up(word).has(:bounds_subject) or not word.bytes.any(byte => byte is 'a'..='z' | '0'..='9')
}

// Whether the word can be part of a day or a time, as each in "from 4 March" is.
fn is_in_day_or_time(word: Str) -> Bool {
  not is_break(word)
    and (not read_word(word).any(is_filler)
      or numbers.read_count(word) is not none
      or dates.read([word]) is not none
      or dates.read_month(word) is not none)
}
