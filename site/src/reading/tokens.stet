// Splits a sentence into the few kinds of word that matter.
import ./dates
import ./lead { lead_after }
import ./plain_text { pieces }
import ./suspension
import ./words/dictionary { look_up }
import ./words/kinds { Lead, Token }
import ./words/numbers { read_time }
import ./words/phrases

pub fn is_filler(token: Token) -> Bool { token is :hint(_) | :other }

pub fn is_stage(token: Token) -> Bool { token is :stage(_) }

pub fn is_time(token: Token) -> Bool { token is :time(_) }

// "To" only means "until" when one of these comes next.
pub fn is_a_when(token: Token) -> Bool { token is :time(_) | :day(_, _) | :further_notice }

pub fn is_an_end(tokens: [Token], at: Size) -> Bool {
  tokens[at..] is [:until, next, ..] and is_a_when(next)
}

// Whether a "from" with these after it gives a start, unlike that in "due to power from Koeberg".
pub fn leads_to_a_start(after: [Token]) -> Bool {
  after.first_where(it => is_a_when(it) or it is :now | :at_once | :thereafter | :pause) is some(it)
    and it != :pause
}

// A word or a phrase, with what it means. That's `other` if it has only hints, or no token at all.
// `at` is its place among the sentence's tokens.
pub data Term { text: Text, token: Token, at: Size }

pub data Parsed { tokens: List<Token>, terms: List<Term> }

pub fn read(words: [Text]) -> Parsed {
  var tokens = List<Token>(), terms = List<Term>(), at = 0, lead = Lead.opening
  while at < words.size {
    first_new = tokens.size
    if words[at] == "-" and ends_in_a_start(tokens) { tokens.push(:until) }
    if suspension.doubt(words, at) is some(word) { tokens.push(:doubt(word)) }
    if words[at] == "when" and ends_a_period(tokens) { tokens.push(:thereafter) }
    (found, used) = phrases.read(words[at..], lead) else (read_word(words[at], lead), 1)
    lead = lead_after(lead, words[at..], found)
    tokens.extend(found)
    terms.extend(terms_for(words[at..at + used].join(" "), tokens, first_new))
    at += used
  }

  refers = (words.first() is some(first) and look_up(first).has(:refers))
    or (words.first() == "it" and tokens.any(token => token is :continues | :daily))
  if refers and tokens.first() == :other { tokens[0] = :hint(:refers) }

  Parsed { tokens, terms }
}

// A phrase has a term for each thing that it means, as "tonight" has for its day and its night.
fn terms_for(text: Str, tokens: [Token], first: Size) -> List<Term> {
  var terms = List<Term>()
  for at in first..tokens.size {
    if not is_filler(tokens[at]) { terms.push(Term { text, token: tokens[at], at }) }
  }

  if terms.is_empty() { [Term { text, token: :other, at: first }] } else { terms }
}

pub fn Term.is_small(self) -> Bool { @token == :other and look_up(@text).has(:small) }

pub fn starts_with_a_when(terms: [Term]) -> Bool {
  terms.first_where(it => not it.is_small()) is some(first) and is_a_when(first.token)
}

pub fn Term.says_until(self) -> Bool { look_up(@text).kind == :link(:until) }

// A dash means "until" in "16:00 - 22:00", but not in "Stage 4 - 16:00" or "until 22:00 - Monday".
fn ends_in_a_start(tokens: [Token]) -> Bool {
  before = tokens.find_last_where(it => it is not :time(_) | :day(_, _) | :now | :at_once)
  not tokens.is_empty() and before != tokens.size - 1 and before.map(at => tokens[at]) != :until
}

// "When" means "thereafter" in "Stage 4 until 16:00, when Stage 2 will resume".
fn ends_a_period(tokens: [Token]) -> Bool {
  at = tokens.find_last_where(
    it => it is not :time(_) | :day(_, _) | :part_of_day | :night | :pause
  ) else return false
  tokens[at] == :until and tokens[at..].any(is_time) and tokens.any(is_stage)
}

// Commas, dashes and colons become words of their own, except inside a date or a time.
pub fn words_of(sentence: Str) -> List<Text> {
  plain = plain_text.simplify(sentence).replace("stage", " stage ").replace(";", ",")
  var words = List<Text>()
  for piece in pieces(plain.replace(",", " , "), ".!?()[]*_#•\"“”") {
    word = piece.strip_suffix(":") else piece
    is_date = word.split('-').list() is [year, _, _] and year.size == 4
    words.extend(pieces(word.replace("-", if is_date { "/" } else { " - " }), ""))
    if piece.ends_with(":") { words.push(":") }
  }

  words
}

pub fn read_word(word: Str, lead: Lead = :opening) -> List<Token> {
  if read_time(word) is some(time) { return [:time(time)] }
  if word.bytes.any(byte => byte.is_digit()) { return [:number(word)] }
  entry = look_up(word)
  if entry.has(:small) { return [] }
  if word.ends_with("n't") { return [:doubt(word)] }
  if word == "tonight" { return [:day(:after_issue(0), lead), :night] }
  if word.strip_suffix("'s") is some(owner) and dates.read(["{owner}"]) is some((day, _)) {
    return [:of_day(day, lead)]
  }

  if read_hidden_days(word, lead) is some(found) { return found }
  hinted = entry.hints.map(hint => Token.hint(hint))
  if entry.means == :other and not hinted.is_empty() { hinted } else { [entry.means] + hinted }
}

// "•Monday" is a day. "Mondays" and "Sat/Sun" name days too, but not in a way that's read.
fn read_hidden_days(word: Str, lead: Lead) -> List<Token>? {
  plain = if word.ends_with("days") { word.first_bytes(word.size - 1) } else { word }
  runs = plain.bytes.split_where(byte => byte is not 'a'..='z').filter(run => not run.is_empty())
  (day, _) = try runs.filter_map(run => dates.read([run.utf8_lossy()])).first()
  if runs.size == 1 and plain == word {
    [:day(day, lead)]
  } else {
    [:doubt(word), :hint(:some_days)]
  }
}
