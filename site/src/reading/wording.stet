// Wordings that leave a whole sentence in doubt, whatever its stages and headings are.
import ../rules/clock
import ./tokens

// Says why the sentence has to be flagged, if it does.
pub fn flaw(sentence: Str) -> Text? {
  words = tokens.words_of(sentence)
  time = try time_without_half(words)
  "“{time}” could be am or pm. Write the times on the 24-hour clock."
}

// Finds the "4:00" in "from 4:00 to 10:00 pm". With no am or pm about, it's on the 24-hour clock.
fn time_without_half(words: [Text]) -> Text? {
  if not has_am_or_pm(words) { return none }
  for at, word in words {
    time = clock.read_time(word) else continue
    after = words[at + 1..]

    // "A.m." and "p.m." aren't read, which leaves only a morning's time as it's meant.
    is_settled = after is ["am" | "pm", ..] or (after is ["a", "m", ..] and time < 12 * 60)
    if 60 <= time < 13 * 60 and not word.starts_with("0") and not is_settled { return word }
  }

  none
}

fn has_am_or_pm(words: [Text]) -> Bool {
  for at, word in words {
    if word == "pm" or words[at..] is ["a" | "p", "m", ..] { return true }
    if word == "am" and words[..at].last() != "i" { return true }
    if word[0].is_digit() and (word.ends_with("am") or word.ends_with("pm")) { return true }
  }

  false
}
