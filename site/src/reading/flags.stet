// The flags that are about a whole sentence or heading. Those about a clause or a period are raised
// where that's read or placed.
import ../rules/clock
import ./clause { Unclear }
import ./context { Context }
import ./heading
import ./sections { Section }
import ./statement { Statement }
import ./tokens { is_stage, is_time }
import ./words/kinds { Token }

pub data Unread { sentence: Text, reason: Text }

// Fails if a sentence that names no stage may still say when one applies.
pub fn check_stageless(sentence: [Token]) {
  is_pattern = sentence.has(:daily) and not sentence.any(is_time)
  if sentence.any(is_stage) or is_pattern { return }
  if clause.sets_a_time(sentence) {
    fail Unclear { reason: "It has a time, but names no stage." }
  }

  if heading.may_time_a_stage(sentence) {
    fail Unclear { reason: "It may say when a stage applies or repeats, but names none." }
  }
}

// Puts the words that aren't understood before a sentence's other flag, unless that names them.
pub fn with_unknown_words(flaw: Text?, words: [Text]) -> Text? {
  unknown = words.filter(word => not (flaw else "").contains("“{word}”"))
  if unknown.is_empty() { flaw } else { "{not_understood(unknown)} {flaw else ""}".trim() }
}

fn not_understood(words: [Text]) -> Text {
  quoted = words.map(word => "“{word}”")
  if quoted is [only] { return "The word {only} isn't understood here." }
  last = quoted.size - 1
  "The words {quoted[..last].join(", ")} and {quoted[last]} aren't understood here."
}

// Says why a heading that wasn't followed has to be flagged, if it isn't already. The notice's date
// needs no stage below it, and nor does a title over the next heading.
pub fn on_heading(context: Context, section: Section, unread: [Unread], later: [Section]) -> Text? {
  heading = try section.heading
  if unread.first() is some(first) {
    is_flagged = first.sentence == section.sentences[0].text
    return if context.heading_day is none and not is_flagged {
      "It may be a heading, but it leaves the day of the lines below in doubt. "
        + "Put one day alone on this line, or remove the line if it's no heading."
    } else {
      none
    }
  }

  if heading.is_news or heading.is_guess { return none }
  if section.sentences.any(it => it.tokens.any(is_stage)) { return none }
  today = context.issue_day()
  next_days = later.first()?.heading?.days else []
  is_title = match context.heading_day {
    some(day) => day <= today or next_days.any(name => name.resolve(today, day) == day)
    none => not later.is_empty() and section.sentences.size == 1
  }

  if is_title { none } else { "It names a day, but no stage follows." }
}

// A sentence has one flag for all of its periods that are wiped out.
pub fn add_wiped_out(edit unread: List<Unread>, period: Statement) {
  reason = "The rest of the notice overrides all of {clock.span_text(period.span)}."
  if edit unread.last() is some(last) and last.sentence == period.sentence {
    last.reason.add(" {reason}")
  } else {
    unread.push(Unread { sentence: period.sentence, reason })
  }
}
