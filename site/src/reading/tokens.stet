// Splits a sentence into the few kinds of word that matter.
import ../rules/clock
import ./clause
import ./dates
import ./lead { lead_after }
import ./plain_text { pieces }
import ./suspension
import ./words/dictionary { look_up }
import ./words/kinds { Lead, Token }

pub fn is_filler(token: Token) -> Bool { token is :hint(_) | :other }

const number_words: List<Text> = ["one", "two", "three", "four", "five", "six", "seven", "eight"]

// A word or a phrase, with what it means. That's `other` if it has only hints, or no token at all.
// `at` is its place among the sentence's tokens.
pub data Term { text: Text, token: Token, at: Size }

pub data Parsed { tokens: List<Token>, terms: List<Term> }

pub fn read(words: [Text]) -> Parsed {
  var tokens = List<Token>(), terms = List<Term>(), at = 0, lead = Lead.opening
  while at < words.size {
    first_new = tokens.size
    if words[at] == "-" and ends_in_a_start(tokens) { tokens.push(:until) }
    if suspension.doubt(words, at) is some(word) { tokens.push(:doubt(word)) }
    if words[at] == "when" and ends_a_period(tokens) { tokens.push(:thereafter) }
    (found, used) = read_phrase(words[at..], lead) else (read_word(words[at], lead), 1)
    lead = lead_after(lead, words[at..], found)
    tokens.extend(found)
    terms.extend(terms_for(words[at..at + used].join(" "), tokens, first_new))
    at += used
  }

  refers = (words.first() is some(first) and look_up(first).has(:refers))
    or (words.first() == "it" and tokens.any(token => token is :continues | :daily))
  if refers and tokens.first() == :other { tokens[0] = :hint(:refers) }

  Parsed { tokens, terms }
}

// A phrase has a term for each thing that it means, as "tonight" has for its day and its night.
fn terms_for(text: Str, tokens: [Token], first: Size) -> List<Term> {
  var terms = List<Term>()
  for at in first..tokens.size {
    if not is_filler(tokens[at]) { terms.push(Term { text, token: tokens[at], at }) }
  }

  if terms.is_empty() { [Term { text, token: :other, at: first }] } else { terms }
}

pub fn Term.is_small(self) -> Bool { @token == :other and look_up(@text).has(:small) }

pub fn starts_with_a_when(terms: [Term]) -> Bool {
  terms.first_where(it => not it.is_small()) is some(first) and clause.is_a_when(first.token)
}

pub fn Term.says_until(self) -> Bool { look_up(@text).kind == :link(:until) }

pub fn starts_with_loadshedding(words: [Text]) -> Bool {
  words is ["loadshedding", ..] | ["load", "shedding", ..] | ["load", "-", "shedding", ..]
}

// A dash means "until" in "16:00 - 22:00", but not in "Stage 4 - 16:00" or "until 22:00 - Monday".
fn ends_in_a_start(tokens: [Token]) -> Bool {
  before = tokens.find_last_where(it => it is not :time(_) | :day(_, _) | :now | :at_once)
  not tokens.is_empty() and before != tokens.size - 1 and before.map(at => tokens[at]) != :until
}

// "When" means "thereafter" in "Stage 4 until 16:00, when Stage 2 will resume".
fn ends_a_period(tokens: [Token]) -> Bool {
  at = tokens.find_last_where(
    it => it is not :time(_) | :day(_, _) | :part_of_day | :night | :pause
  ) else return false
  tokens[at] == :until and tokens[at..].any(clause.is_time) and tokens.any(clause.is_stage)
}

// Commas, dashes and colons become words of their own, except inside a date or a time.
pub fn words_of(sentence: Str) -> List<Text> {
  plain = plain_text.simplify(sentence).replace("stage", " stage ").replace(";", ",")
  var words = List<Text>()
  for piece in pieces(plain.replace(",", " , "), ".!?()[]*_#•\"“”") {
    word = piece.strip_suffix(":") else piece
    is_date = word.split('-').list() is [year, _, _] and year.size == 4
    words.extend(pieces(word.replace("-", if is_date { "/" } else { " - " }), ""))
    if piece.ends_with(":") { words.push(":") }
  }

  words
}

// Reads what may take several words, and returns its tokens with the number of words taken.
fn read_phrase(words: [Text], lead: Lead) -> (List<Token>, Size)? {
  if dates.read(words) is some((day, used)) { return ([:day(day, lead)], used) }
  match words {
    // "Stages 2 and 3" counts as naming a stage, so that it's reported.
    ["stage", "s", number, ..] if read_count(number) is not none =>
      ([:stage(0), :doubt("stages")], 3)
    ["stage", number, ..] => ([:stage(try read_count(number))], 2)
    ["no", ..] if starts_with_loadshedding(words[1..]) => ([:stage(0)], 2)
    ["no" | "suspend" | "suspends" | "suspending", "stage", ..] => ([:doubt(words[0])], 1)
    ["suspension", "of", "stage", ..] | ["provided", "that", ..] => ([:doubt(words[0])], 2)
    ["during", "the", "day", ..] | ["off", "-", "peak", ..] => ([:part_of_day], 3)
    ["peak", "hours" | "times" | "periods", ..] => ([:part_of_day], 2)
    ["as", "a", "result", "of", ..] => ([:reason], 4)
    ["the", "following", ..] | ["as", "follows", ..] => ([:hint(:lead_in)], 2)
    ["announced" | "communicated" | "said", "on" | "at", ..] => ([:hint(:event)], 1)
    ["further", "notice", ..] => ([:further_notice], 2)
    ["to", "be" | "stay" | "remain", "suspended", ..] => ([], 1)
    ["under", "way", ..] => ([:at_once], 2)
    ["after", "which" | "that", ..] => ([:thereafter], 2)
    ["every" | "each", "day" | "night", ..] => ([:daily], 2)
    ["every" | "each", "morning" | "afternoon" | "evening" | "other" | "second", ..] =>
      ([:doubt(words[0]), :hint(:some_days)], 2)
    ["for" | "next" | "every" | "another", count, "hours" | "days" | "nights", ..]
      if read_count(count) is not none => ([:number(count), :hint(:some_days)], 3)
    ["rest" | "remainder" | "end", "of", month, ..] if dates.read_month(month) is not none =>
      ([:doubt(month), :hint(:some_days)], 3)
    ["like", ..] if dates.read(words[1..]) is not none => ([:hint(:likewise)], 1)
    ["repeated", noun, ..] if look_up(noun).hints.has(:news) => ([:other], 1)
    ["this", "morning" | "afternoon" | "evening", ..] =>
      ([:day(:after_issue(0), lead), :part_of_day], 2)
    ["between", first, "and", ..] => ([:from, :time(try read_time(first)), :until], 3)
    [hour, "am" | "pm", ..] => ([:time(try read_time(hour + words[1]))], 2)
    else => none
  }
}

pub fn read_word(word: Str, lead: Lead = :opening) -> List<Token> {
  if read_time(word) is some(time) { return [:time(time)] }
  if word.bytes.any(byte => byte.is_digit()) { return [:number(word)] }
  entry = look_up(word)
  if entry.has(:small) { return [] }
  if word.ends_with("n't") { return [:doubt(word)] }
  if word == "tonight" { return [:day(:after_issue(0), lead), :night] }
  if word.strip_suffix("'s") is some(owner) and dates.read(["{owner}"]) is some((day, _)) {
    return [:of_day(day, lead)]
  }

  if read_hidden_days(word, lead) is some(found) { return found }
  hinted = entry.hints.map(hint => Token.hint(hint))
  if entry.means == :other and not hinted.is_empty() { hinted } else { [entry.means] + hinted }
}

// "•Monday" is a day. "Mondays" and "Sat/Sun" name days too, but not in a way that's read.
fn read_hidden_days(word: Str, lead: Lead) -> List<Token>? {
  plain = if word.ends_with("days") { word.first_bytes(word.size - 1) } else { word }
  runs = plain.bytes.split_where(byte => byte is not 'a'..='z').filter(run => not run.is_empty())
  (day, _) = try runs.filter_map(run => dates.read([run.utf8_lossy()])).first()
  if runs.size == 1 and plain == word {
    [:day(day, lead)]
  } else {
    [:doubt(word), :hint(:some_days)]
  }
}

pub fn read_count(word: Str) -> Int? {
  word.parse_digits(10) else return try number_words.find_where(name => name == word) + 1
}

// Also reads "4pm", "4:30pm", "noon", and "midnight", which is the one that ends a day.
fn read_time(word: Str) -> Int? {
  if word is "noon" | "midday" { return 12 * 60 }
  if word == "midnight" { return clock.minutes_a_day }
  if not (word.ends_with("am") or word.ends_with("pm")) { return clock.read_time(word) }

  digits = word.first_bytes(word.size - 2)
  time = try clock.read_time(if digits.has(':') { "{digits}" } else { "{digits}:00" })
  if not (60 <= time < 13 * 60) { return none }
  time % (12 * 60) + if word.ends_with("pm") { 12 * 60 } else { 0 }
}
