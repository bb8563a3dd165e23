// Wordings that leave a whole sentence in doubt, whatever its stages and headings are.
import ../rules/clock
import ./tokens { Parsed }
import ./words/kinds { Token }
import ./words/numbers

// Says why the sentence has to be flagged, if it does. Its first `headed` tokens are a heading's.
pub fn flaw(words: [Text], parsed: Parsed, headed: Size) -> Text? {
  if has_level(words, parsed.tokens) {
    return "It has “Level” and a number. If that's a stage, write “Stage”."
  }

  for it in parsed.terms {
    if it.says_until() and (it.at < headed or not tokens.is_an_end(parsed.tokens, it.at)) {
      return "“Until” gives no end here. Put a time or a day right after it, beside the stage."
    }
  }

  time = try time_without_half(words)
  "“{time}” could be am or pm. Write the times on the 24-hour clock."
}

// The number may be anywhere, as in "the level goes up to 6", unless it's a stage, a time or a
// date. "Levels" are mostly of diesel or water, so they need theirs right after.
fn has_level(words: [Text], found: [Token]) -> Bool {
  for at, word in words {
    (before, some(ending)) = word.cut_text("level") else continue
    if before.bytes.any(byte => byte is 'a'..='z') { continue }
    is_count_next = words.get(at + 1) is some(next) and numbers.read_count(next) is not none
    if ending is "" | "s" and is_count_next { return true }
    if ending.bytes.any(byte => byte.is_digit()) { return true }
    if ending == "" and found.any(it => it is :number(_)) { return true }
  }

  false
}

// Finds the "4:00" in "from 4:00 to 10:00 pm". With no am or pm about, it's on the 24-hour clock.
fn time_without_half(words: [Text]) -> Text? {
  if not has_am_or_pm(words) { return none }
  for at, word in words {
    time = clock.read_time(word) else continue
    after = words[at + 1..]

    // "A.m." and "p.m." aren't read, which leaves only a morning's time as it's meant.
    is_settled = after is ["am" | "pm", ..] or (after is ["a", "m", ..] and time < 12 * 60)
    if 60 <= time < 13 * 60 and not word.starts_with("0") and not is_settled { return word }
  }

  none
}

fn has_am_or_pm(words: [Text]) -> Bool {
  for at, word in words {
    if word == "pm" or words[at..] is ["a" | "p", "m", ..] { return true }
    if word == "am" and words[..at].last() != "i" { return true }
    if word[0].is_digit() and (word.ends_with("am") or word.ends_with("pm")) { return true }
  }

  false
}
