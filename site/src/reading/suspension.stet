// A suspension takes runs away, so "suspended" has to be said plainly of loadshedding, or stand by
// itself. This finds what it's said of.
import ./dates
import ./tokens { is_filler, read_word }
import ./words/dictionary { look_up }

// The words that may stand between "loadshedding" and "suspended".
const helping_words: List<Text> = [
  "is", "are", "was", "were", "be", "been", "being", "has", "have", "will", "remain", "remains",
  "stay", "stays", "continue", "continues", "expected", "to", "now", "then", "still", "again",
  "also", "currently", "temporarily", "therefore",
]

// These may tie a day to the subject, as in "Loadshedding planned for Tuesday".
const tying_words: List<Text> = [
  "for", "in", "of", "this", "all", "day", "between", "am", "pm", "planned", "scheduled", "set",
  "announced", "update",
]

// Returns the word that's in the way, such as "maintenance" or "partly".
pub fn doubt(words: [Text], at: Size) -> Text? {
  if words[at] != "suspended" or tokens.starts_with_loadshedding(words[at + 1..]) { return none }
  before = words[..at]
  verb = before[without_last(before, word => helping_words.has(word)).size..]
  has_verb = verb.any(word => look_up(word).hints.has(:verb))
  subject = without_when(before[..before.size - verb.size], verb, has_verb)

  // "Stage 4 outages" and "water cuts" are told apart by the word before the general one.
  owner = without_last(subject, word => is_general(word) or says_when(word))
  if owner.last() is some(word) and is_loadshedding(word) { return none }

  // One outage is some other event, which may be a mere reason in "Stage 4 …, then suspended".
  follows_stage = not has_verb and before.any(is_loadshedding)
  if before.last_where(is_topic) == "outage" and not follows_stage { return "outage" }

  last = try owner.last()
  is_general_subject = owner.size < subject.size
  if last == "it" or (is_general_subject and last is "says" | "that") { return none }
  if not is_break(last) { return last }

  // In "The strike, as planned, is suspended", the subject is further back.
  if not has_verb or is_general_subject or owner.any(is_loadshedding) { return none }
  owner.last_where(word => not is_break(word) and not says_when(word))
}

// Takes the days and times off the end of a subject, as in "The strike on Tuesday, 2 March".
fn without_when(subject: [Text], verb: [Text], has_verb: Bool) -> [Text] {
  said = if has_verb { without_last(subject, word => word == ",") } else { subject }
  if not (said.last() is some(last) and says_when(last)) { return subject }

  // In "until 16:00 then suspended", the time belongs to the stage before.
  if verb.first() == "then" and not has_verb { return subject[..0] }
  without_last(said, word => {
    if is_break(word) { return has_verb and word is "," | "-" }
    says_when(word) or tying_words.has(word) or helping_words.has(word)
  })
}

fn without_last(words: [Text], is_dropped: fn(Text) -> Bool) -> [Text] {
  words[..words.find_last_where(word => not is_dropped(word)).map(at => at + 1) else 0]
}

fn is_loadshedding(word: Str) -> Bool { word is "loadshedding" | "shedding" | "stage" }

fn is_topic(word: Str) -> Bool { look_up(word).hints.has(:topic) }

fn is_general(word: Str) -> Bool {
  (is_topic(word) and not is_loadshedding(word)) or word is "power" | "rolling" | "all" | "eskom's"
}

fn is_break(word: Str) -> Bool {
  word is "and" | "while" | "then" | "thereafter" | "suspended"
    or not word.bytes.any(byte => byte is 'a'..='z' | '0'..='9')
}

// Whether the word can be part of a day or a time, as each in "from 4 March" is.
fn says_when(word: Str) -> Bool {
  not is_break(word)
    and (not read_word(word).any(is_filler)
      or tokens.read_count(word) is not none
      or dates.read([word]) is not none
      or dates.read_month(word) is not none)
}
