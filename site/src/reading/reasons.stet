// Finds a sentence's reasons, such as "due to breakdowns on Sunday". How far one goes depends on
// what would be passed over in it, so there are five searches. `opens` and `ends` have what they
// share and how they differ, and reasons.tests has a notice for each difference.
import ./tokens { Parsed, Term, is_a_when, is_an_end, is_stage, is_time, leads_to_a_start }
import ./words/dictionary { look_up }
import ./words/kinds { Token }
import ./words/phrases

pub type Search =
  | own_times   // For a clause's start and end. A day or a number in a reason isn't the stage's.
  | own_hints   // For its signs of other days. "Repeated" or "was" in a reason isn't the stage's.
  | other_news  // For a day or a time that's in a reason, and has the sentence flagged.
  | heading     // For a heading's day, which isn't one in a reason.
  | free_words  // For the words that may say anything, and needn't be understood.

// What a token is where it stands, as far as reasons go.
type Cue =
  | due_to      // It can only open a reason.
  | after       // "after the storm"
  | after_when  // "after 16:00"
  | news        // "two units tripped"
  | title       // "Loadshedding update - Stage 4"
  | pause
  | colon
  | stage
  | time
  | start       // "from 16:00"
  | other_from  // "power from Koeberg"
  | end         // "until 16:00"
  | sequel      // "then", "daily"
  | topic       // "outlook"
  | nothing

// `free_words` has its own openers, which are phrases.
table opens(cue: Cue, search: Search) -> Bool {
  :due_to               | _                         => true
  // Only "due to" hides a day or a number for sure. After any other opener, it's read or flagged.
  _                     | :own_times                => false
  // A start and a title have the stage's own day, so they mustn't be flagged as news.
  :after_when or :title | :other_news               => false
  :after or :after_when | _                         => true
  // A heading's own words may be news, as in "Update for Tuesday".
  :news or :title       | :own_hints or :other_news => true
  _                     | _                         => false
}

table ends(cue: Cue, search: Search) -> Bool {
  // A heading has no stage or times to come back to. Its reason lasts until a word like "outlook",
  // or to the end of its part, which takes in a whole list of days.
  :topic                     | :heading                  => true
  _                          | :heading                  => false
  :pause or :stage or :start | _                         => true
  // The time in "due to a fault at 14:00" is what `other_news` is looking for.
  :time                      | :other_news               => false
  // In "because repairs until Friday were needed", the "were" is still the repairs'.
  :end                       | :own_hints                => false
  :time or :end              | _                         => true
  // "Due to power from 2 units" is all one reason. But the searches for hints and for news stop at
  // any "from", so what comes after one may have the sentence flagged.
  :other_from                | :own_hints or :other_news => true
  // No word in a reason is checked, so it stops at anything else that the page acts on.
  :colon or :sequel          | :free_words               => true
  _                          | _                         => false
}

fn cue_at(tokens: [Token], at: Size) -> Cue {
  match tokens[at] {
    :reason => :due_to
    :after => if tokens.get(at + 1) is some(next) and is_a_when(next) {
      :after_when
    } else {
      :after
    }
    :hint(:news) if tokens[..at].last() == :hint(:topic) and tokens[at..].any(is_stage) => :title
    :hint(:news | :event) => :news
    :hint(:topic) => :topic
    :pause => :pause
    :colon => :colon
    :stage(_) => :stage
    :time(_) => :time
    :from => if leads_to_a_start(tokens[at + 1..]) { :start } else { :other_from }
    :until if is_an_end(tokens, at) => :end
    :thereafter | :daily => :sequel
    else => :nothing
  }
}

// Returns for each token the opener of the reason that it's in, if it's in one. "Due to" takes over
// from any other opener.
pub fn openers(tokens: [Token], search: Search) -> List<Token?> {
  require search != :free_words

  var found = List<Token?>(), opener: Token? = none
  for at, token in tokens {
    cue = cue_at(tokens, at)
    if ends(cue, search) { opener = none }
    if opens(cue, search) and (opener is none or cue == :due_to) { opener = token }
    found.push(opener)
  }

  found
}

pub fn without_reasons(tokens: [Token], search: Search) -> List<Token> {
  var kept = List<Token>()
  for at, opener in openers(tokens, search) {
    if opener is none { kept.push(tokens[at]) }
  }

  kept
}

// Whether a day or a time may not be the stage's, as in "after two units tripped on Thursday".
// No reason here goes past a colon either, since what's before one may be a title.
pub fn dates_other_news(clause: [Token]) -> Bool {
  for part in clause.split_where(it => it is :pause | :colon) {
    before_stage = part[..part.find_where(is_stage) else part.size]
    for at, opener in openers(part, :other_news) {
      if opener is none { continue }
      if is_time(part[at]) { return true }

      // A day after "due to" is passed over. Other news that comes before any stage is news
      // throughout.
      is_dated = part[at] is :day(_, _) or (at < before_stage.size and before_stage.any(is_a_when))
      if opener != :reason and is_dated { return true }
    }
  }

  false
}

// Says of each term whether it's in a reason, and so may say anything. This search goes by the
// words themselves. It knows more openers, such as "to replenish", since it passes over no day
// after them, and it goes on through a list. Where it isn't clear that a reason goes on, it has
// ended.
pub fn free_words(sentence: Parsed) -> List<Bool> {
  var marks = List.filled(sentence.terms.size, false), at = 0
  while at < marks.size {
    end = at + size_at(sentence, at)
    marks[at..end].fill(true)
    at = max(end, at + 1)
  }

  marks
}

// Returns how many terms the reason that opens here has, which is 0 if none does.
fn size_at(sentence: Parsed, at: Size) -> Size {
  (before, rest) = (sentence.terms[..at], sentence.terms[at..])
  opener =
    phrases.reason_opener(before.last()?.text, rest.first_items(4).map(it => it.text)) else return 0
  stage = before.last_where(it => is_stage(it.token))?.token

  // A day after "due to" is passed over, but in any other reason it may be taken for the stage's.
  first = opener + part_size(rest[opener..], sentence.tokens, stage, rest[0].token == :reason)
  if not gives_a_reason(before, rest[..first]) { return 0 }

  // With no comma before the stage, any of these words may be about the stage instead.
  next = rest.get(first)?.token else :pause
  is_open = is_stage(next) or (stage is none and next is not :pause | :colon)
  sure = if is_open { opener } else { first + list_size(rest[first..], sentence.tokens, stage) }
  sure + size_about_supply(rest[sure..])
}

// Some openers can also say when, or for whom: "after hours", "as far as hospitals are concerned".
fn gives_a_reason(before: [Term], part: [Term]) -> Bool {
  said = part[1..].filter(it => it.text != "the")
  hinted = said.flat_map(it => look_up(it.text).hints)
  first = said.first() else return part[0].text == "as a result of"
  is_about_time =
    first.token is :part_of_day | :night | :day(_, _) or look_up(first.text).has(:hours)
  match part[0].text {
    "following" => not is_about_time
    "with" => look_up(first.text).has(:supply)
    "after" => not is_about_time and hinted.any(it => it is :news | :event | :topic)
    "while" => hinted.has(:news) and not before.any(it => it.token == :stage(0))
    "as" => not said.any(it => it.text == "as")
      and (hinted.any(it => it is :verb | :past) or said.any(it => it.token == :continues))
    else => true
  }
}

// A part runs to the next pause, or to the next thing that the page acts on. `stage` is the one
// that came before it.
fn part_size(terms: [Term], tokens: [Token], stage: Token?, takes_days: Bool) -> Size {
  for at, term in terms {
    is_over = match term.token {
      :day(_, _) | :of_day(_, _) => not takes_days
      else => (term.token != :other and ends(cue_at(tokens, term.at), :free_words))
        or (stage is not none and turns_away(terms[at..]))
        or (stage == :stage(0) and says_how_long(terms[at..]))
    }

    if is_over { return at }
  }

  terms.size
}

fn turns_away(terms: [Term]) -> Bool {
  if terms[0].text != "only" { return look_up(terms[0].text).has(:turns_away) }
  phrases.does_only_limit(terms.get(1)?.text)
}

// "Due to low demand for the rest of the day" may be all that ends a suspension.
fn says_how_long(terms: [Term]) -> Bool {
  is_for = terms[0].text == "for" or terms[0].text.starts_with("for ")
  is_for and terms.first_items(4).any(it => {
    it.token is :number(_) | :day(_, _) | :part_of_day | :night or look_up(it.text).has(:length)
  })
}

// Returns how far a reason goes on as a list, as in ", wind and hail", or with ", which …".
fn list_size(terms: [Term], tokens: [Token], stage: Token?) -> Size {
  var size = 0, at = 0
  while terms.get(at)?.text is some("," | "and") {
    // Except in a list of three or more, ", and" may open a new clause.
    is_after_comma = terms.get(at + 1)?.text == "and"
    may_be_clause = is_after_comma and at == size
    if is_after_comma { at += 1 }
    item = terms[at + 1..][..part_size(terms[at + 1..], tokens, stage, false)]
    first = item.first() else break
    is_last = terms[at].text == "and" or first.text == "which"
    at += 1 + item.size
    is_closed = terms.get(at)?.token is none | some(:pause | :colon | :thereafter)

    // After its stage, "and covers hospitals" is as likely as "and strikes at mines".
    has_verb = item.any(it => look_up(it.text).hints.has(:verb))
      or (item.size > 1 and first.text.ends_with("s"))
    is_doubtful = (may_be_clause or (stage is not none and has_verb))
      and not item.any(it => look_up(it.text).has(:supply))
    is_new_point = look_up(first.text).marks.any(it => it is :new_point | :turns_away)
    if not is_closed or is_doubtful or is_new_point { break }
    if is_last { size = at }
  }

  size
}

fn size_about_supply(terms: [Term]) -> Size {
  var size = 0
  for at, term in terms {
    if look_up(term.text).has(:supply) {
      size = at + 1
    } else if not look_up(term.text).has(:amid_supply) {
      break
    }
  }

  size
}
