// Finds the words of a stage's sentence that the page doesn't understand. A word is understood only
// if the page acts on it, or if, just where it stands, it can't change the stage, its times or whom
// it's for.
import unicode
import ./clause { Bounds }
import ./reasons
import ./tokens { Parsed, Term, is_a_when, is_stage, is_time }
import ./words/dictionary { look_up, max_phrase_words }
import ./words/kinds { Kind, Link, Token }

// A term, or a stock phrase of several. It's headed if it's in a heading that opens the sentence.
data Word { text: Text, token: Token, kind: Kind, is_headed: Bool }

// The words that go with one stage. There's none in "This pattern will be repeated daily".
data Part { words: List<Word>, stage_at: Size?, is_daily: Bool }

// Returns each such word once. The first `headed` of the sentence's tokens are a heading's.
pub fn unknown_words(sentence: Parsed, headed: Size) -> List<Text> {
  terms = sentence.terms
  (is_daily, has_stage) = (terms.any(it => it.token == :daily), terms.any(it => is_stage(it.token)))
  if not has_stage and not is_daily { return [] }

  // In a sentence that suspends nothing, the words before the first stage may say anything.
  var is_counting = not has_stage or terms.any(it => it.token == :stage(0)), unknown = Set<Text>()
  for words in clauses(sentence, headed) {
    part = Part { stage_at: words.find_where(it => is_stage(it.token)), words, is_daily }
    for at, word in part.words {
      if is_stage(word.token) { is_counting = true }
      if is_counting and not part.understands(at) { unknown.add(word.text) }
    }
  }

  unknown.keys()
}

// Returns the words of each stage's clause, without the likes of "on" and "the".
fn clauses(sentence: Parsed, headed: Size) -> List<List<Word>> {
  terms = sentence.terms
  (meanings, is_in_reason) = (meanings_of(terms), reasons.free_words(sentence))
  var found = List<List<Word>>(), at = 0
  while at < terms.size {
    end = at + size_of_clause(meanings[at..])
    var words = List<Word>()
    while at < end {
      (term, token, is_headed) = (terms[at], meanings[at], terms[at].at < headed)
      if is_in_reason[at] {
        words.push(Word { text: "", token: :other, kind: :harmless, is_headed })
      } else if stock_phrase(terms[at..end]) is some((text, kind, size)) {
        words.push(Word { text, token: :other, kind, is_headed })
        at += size - 1
      } else if not term.is_small() or (term.text == "at" and meanings.get(at + 1) == :night) {
        kind = if term.token is :stage(1..=16) { :name } else { look_up(term.text).kind }
        words.push(Word { text: term.text, token, kind, is_headed })
      }

      at += 1
    }

    found.push(words)
  }

  found
}

// Leaves no meaning to a stage that's only what is suspended, or to a "to" that gives no end.
fn meanings_of(terms: [Term]) -> List<Token> {
  List.filled_by(terms.size, at => {
    (token, after) = (terms[at].token, terms[at + 1..])
    is_idle = match token {
      :stage(_) => terms[at].text != "suspended"
        and after.first_where(it => it.token is not :other | :continues | :now)?.token == :stage(0)
      :until => not tokens.starts_with_a_when(after)
      else => false
    }

    if is_idle { :other } else { token }
  })
}

// With no pause between two stages, the words after the first one's times lead up to the second.
fn size_of_clause(meanings: [Token]) -> Size {
  stage_at = meanings.find_where(is_stage) else return meanings.size
  cut = clause.end_of_clause(meanings, stage_at)
  if not (meanings.get(cut) is some(next) and is_stage(next)) { return cut }
  (meanings[..cut].find_last_where(is_fact) else stage_at) + 1
}

// Returns the longest stock phrase that the terms start with, and how many of them it has.
fn stock_phrase(terms: [Term]) -> (Text, Kind, Size)? {
  var text = terms[0].text, found: (Text, Kind, Size)? = none
  for at, term in terms.first_items(max_phrase_words)[1..] {
    text.add(" {term.text}")
    kind = look_up(text).kind
    if kind != :other { found = (text, kind, at + 2) }
  }

  found
}

fn is_fact(token: Token) -> Bool {
  is_stage(token) or is_a_when(token) or token is :of_day(_, _) | :part_of_day | :night
}

fn Part.understands(self, at: Size) -> Bool {
  (word, next) = (@words[at], @words.get(at + 1)?.token else :other)
  is_before_day = next is :day(_, _) | :of_day(_, _)
  if word.is_headed {
    is_label = word.token is :day(_, _) | :of_day(_, _) | :number(_) | :pause | :ampersand
    if is_label or word.kind is :applies | :helper or (word.text == "for" and is_before_day) {
      return true
    }
  }

  match word.token {
    :stage(_) | :time(_) | :day(_, _) | :further_notice | :until | :daily | :colon => true
    :now | :at_once => true
    :from => next is :stage(_) | :number(_)
      or tokens.leads_to_a_start(@words[at + 1..].map(it => it.token))
    :pause | :ampersand | :thereafter => word.text == "," or not @suspends() or not @parts_facts(at)
    :continues => @understands_verb(at)
    :of_day(_, _) => @is_whose_day(at)
    :part_of_day | :night => @fits_times(at)
    :after => is_time(next) and not @is_at_end(at)
    :resumes | :other => @understands_other(at)
    // Outside a heading, a doubt has its own flag.
    :doubt(_) => not word.is_headed
    :reason | :number(_) | :hint(_) => false
  }
}

fn Part.understands_other(self, at: Size) -> Bool {
  (word, after) = (@words[at], @words[at + 1..])
  is_before_stage = at < (@stage_at else @words.size)
  match word.kind {
    :harmless => true
    :name => is_before_stage
      or not @suspends()
      or @between(at).all(it => it.kind == :name or it.text == "all")
    :pronoun => is_before_stage or not @suspends()
    :helper => @understands_verb(at)
    :applies => not @suspends() or (not is_before_stage and @understands_verb(at))
    :starts => not @suspends() and @can_start(at)
    :onset => @can_start(at)
    :changes =>
      is_before_stage and not @suspends() and @between(at).any(it => it.text is "to" | "from")
    :lead_in => is_before_stage
    // In "The forecast is suspended", it's not loadshedding that is.
    :title => is_before_stage and after.first_where(it => it.kind != :helper)?.text != "suspended"
    :confines => @understands_limit(at)
    :repeats => @understands_repeat(at)
    :link(link) => @understands_link(link, at)
    // A bullet or a picture says nothing, but an arrow before a time may.
    :other => (at == 0 or not is_a_when(after.first()?.token else :other))
      and not word.text.chars.any(unicode.is_letter)
  }
}

fn Part.understands_link(self, link: Link, at: Size) -> Bool {
  (before, after) = (@words[..at], @words[at + 1..])
  (last, next) = (before.last()?.token else :other, after.first()?.token else :other)
  match link {
    :brings_in => next == :at_once or is_stage(next) or after.first()?.text == "loadshedding"
    :until => true
    :leads_to => next is :stage(_) | :number(_) | :continues
      or after.first()?.kind is some(:helper | :applies | :starts | :lead_in)
    :before_from => next == :from
    :before_until => next == :until
    :after_part_of_day => last == :part_of_day and @has_both_times()
    :after_at_once => last == :at_once
    :after_thereafter => last == :thereafter
    :contrast => not @parts_facts(at)
    :was => is_stage(next) or after.first()?.kind is some(:applies | :changes)
    :endless => @is_open()
    :within => is_time(last) and next == :part_of_day
    :at => is_time(last) or @has_both_times()
    :after_time => is_time(last)
    :am => last is :time(minute) and minute < 12 * 60
    :pm => last is :time(minute) and minute >= 12 * 60
    :after_a_or_p => before.last()?.text is some("a" | "p")
  }
}

// Any other verb near a suspension may be loadshedding's, as in "and will continue at 16:00".
fn Part.understands_verb(self, at: Size) -> Bool {
  if not @suspends() { return true }
  stage_at = @stage_at else return true
  between = @between(at).filter(it => not it.is_headed)
  if at > stage_at {
    is_adverb = look_up(@words[at].text).has(:adverb)
    return (is_adverb or @words[stage_at].text != "suspended")
      and not between.any(it => is_fact(it.token) or it.token is :pause | :colon)
  }

  // "Loadshedding planned for Sunday is suspended" is plain, and "Is it suspended?" is a question.
  is_tie = look_up(@words[at].text).has(:ties_day) and @words[at + 1].text == "for"
  is_question =
    at == 0 and look_up(@words[at].text).hints.has(:verb) and @words[at + 1].kind == :name
  is_speakers = @words[at..].first_where(it => it.kind != :helper)?.kind == :lead_in
  is_tie or is_speakers or not (is_question or between.any(it => is_fact(it.token)))
}

// "For the rest of Tuesday" or "only" would be passed over in a period that's read as having no
// end.
fn Part.understands_limit(self, at: Size) -> Bool {
  (word, after) = (@words[at], @words[at + 1..])
  if word.text is "all" | "of" and after.first()?.kind == :name { return true }
  if @is_open() { return false }
  if word.text == "temporarily" { return true }
  if word.text == "only" {
    beside = @words[max(at - 1, 0)..].first_items(3)
    return beside.any(it => is_fact(it.token) or it.token is :from | :until)
  }

  if word.text == "day" { return @words[..at].last()?.kind == :confines }
  said =
    after.first_where(it => it.text == "day" or not (it.kind == :confines or it.text == "this"))
  is_part_of_day = said?.token is some(:part_of_day | :night) and @has_both_times()
  said?.text == "day" or said?.token is some(:day(_, _)) or is_part_of_day
}

fn Part.understands_repeat(self, at: Size) -> Bool {
  word = @words[at]
  if word.text == "this" and @words.get(at + 1)?.token is some(:day(_, _)) {
    last = @words[..at].last() else return true
    return last.text != "-" and last.kind is not :link(:leads_to | :until)
  }

  @is_daily or (look_up(word.text).hints.has(:repeats) and not @suspends())
}

// The day in "Tuesday's loadshedding" is used if it's the only one, and it's for that day alone.
fn Part.is_whose_day(self, at: Size) -> Bool {
  @words.get(at + 1) is some(next)
    and look_up(next.text).hints.has(:topic)
    and not @is_open()
    and not @words.any(it => it.token is :day(_, _) or look_up(it.text).hints.has(:past))
}

// A part of the day is passed over once there's a time, so that has to agree with it.
fn Part.fits_times(self, at: Size) -> Bool {
  from = @words[..at].find_last_where(it => it.token == :until) else 0
  to = at + (@words[at..].find_where(it => it.token == :until) else @words.size - at)
  times = @words[from..to].filter_map(it => if it.token is :time(minute) { minute } else { none })

  // A clause that has no time for it, or a night with a morning's time, has its own flag.
  if (times.is_empty() or @words[at].token == :night) and not @words[at].is_headed { return true }
  if times.is_empty() { return false }
  part = look_up(@words[at].text.strip_prefix("this ") else @words[at].text)
  if part.has(:before_noon) { return times.all(it => it <= 12 * 60) }
  if part.has(:after_noon) { return times.all(it => it >= 12 * 60) }
  part.has(:needs_hours) and @has_both_times()
}

// A lone day is read as that day alone, and a time after "until" as the end.
fn Part.can_start(self, at: Size) -> Bool {
  is_before_from = @words.get(at + 1)?.token == :from
  (@is_open() or @has(:until)) and (is_before_from or not @is_at_end(at))
}

fn Part.suspends(self) -> Bool { @stage_at is some(at) and @words[at].token == :stage(0) }

// Returns the words between this one and the stage.
fn Part.between(self, at: Size) -> [Word] {
  stage_at = @stage_at else @words.size
  @words[min(at, stage_at) + 1..max(at, stage_at)]
}

// Whether it has the stage, a time or a day on both sides, which may then not belong together.
fn Part.parts_facts(self, at: Size) -> Bool {
  @words[..at].any(it => is_fact(it.token) and not it.is_headed)
    and @words[at + 1..].any(it => is_fact(it.token))
}

fn Part.is_at_end(self, at: Size) -> Bool {
  @words[..at].last_where(it => it.token is :from | :until)?.token == :until
}

fn Part.has(self, token: Token) -> Bool { @words.any(it => it.token == token) }

// Whether it's read as having a start and no end. This goes by its words alone, as they come before
// it's read, while `placing.is_open` also knows its dates and a heading on an earlier line.
fn Part.is_open(self) -> Bool {
  has_day = @words.any(it => it.token is :day(_, _) | :of_day(_, _))
  Bounds {
    has_time: @words.any(it => is_time(it.token)),
    says_from: @has(:from),
    starts_now: @has(:at_once) or (@has(:now) and not has_day),
    follows_on: @has(:thereafter),
    has_end: @has(:until),
  }.is_open()
}

// Whether it gives its hours, and no more than one day.
fn Part.has_both_times(self) -> Bool {
  @words.count(it => is_time(it.token)) == 2 and @words.count(it => it.token is :day(_, _)) <= 1
}
