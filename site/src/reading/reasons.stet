// Finds a sentence's reasons, such as "due to breakdowns", which may say anything. So where it
// isn't clear that a reason goes on, it's taken to have ended.
import ./tokens { Term, is_stage }
import ./words/dictionary { look_up }
import ./words/kinds { Token }
import ./words/phrases

// Says of each term whether it's in a reason.
pub fn mark(terms: [Term]) -> List<Bool> {
  var marks = List.filled(terms.size, false), at = 0
  while at < terms.size {
    end = at + size_at(terms, at)
    marks[at..end].fill(true)
    at = max(end, at + 1)
  }

  marks
}

// Returns how many terms the reason that opens here has, which is 0 if none does.
fn size_at(terms: [Term], at: Size) -> Size {
  (before, rest) = (terms[..at], terms[at..])
  opener =
    phrases.reason_opener(before.last()?.text, rest.first_items(4).map(it => it.text)) else return 0
  stage = before.last_where(it => is_stage(it.token))?.token

  // A day after "due to" is passed over, but in any other reason it may be taken for the stage's.
  first = opener + part_size(rest[opener..], stage, rest[0].token == :reason)
  if not gives_a_reason(before, rest[..first]) { return 0 }

  // With no comma before the stage, any of these words may be about the stage instead.
  next = rest.get(first)?.token else :pause
  is_open = is_stage(next) or (stage is none and next is not :pause | :colon)
  sure = if is_open { opener } else { first + list_size(rest[first..], stage) }
  sure + size_about_supply(rest[sure..])
}

// Some openers can also say when, or for whom: "after hours", "as far as hospitals are concerned".
fn gives_a_reason(before: [Term], part: [Term]) -> Bool {
  said = part[1..].filter(it => it.text != "the")
  hinted = said.flat_map(it => look_up(it.text).hints)
  first = said.first() else return part[0].text == "as a result of"
  is_about_time =
    first.token is :part_of_day | :night | :day(_, _) or look_up(first.text).has(:hours)
  match part[0].text {
    "following" => not is_about_time
    "with" => look_up(first.text).has(:supply)
    "after" => not is_about_time and hinted.any(it => it is :news | :event | :topic)
    "while" => hinted.has(:news) and not before.any(it => it.token == :stage(0))
    "as" => not said.any(it => it.text == "as")
      and (hinted.any(it => it is :verb | :past) or said.any(it => it.token == :continues))
    else => true
  }
}

// A part runs to the next pause, or to the next thing that the page acts on. `stage` is the one
// that came before it.
fn part_size(terms: [Term], stage: Token?, takes_days: Bool) -> Size {
  for at, term in terms {
    rest = terms[at + 1..]
    is_over = match term.token {
      :pause | :colon | :stage(_) | :time(_) | :thereafter | :daily => true
      :day(_, _) | :of_day(_, _) => not takes_days
      :until => tokens.starts_with_a_when(rest)
      :from => tokens.leads_to_a_start(rest.map(it => it.token))
      else => (stage is not none and turns_away(terms[at..]))
        or (stage == :stage(0) and says_how_long(terms[at..]))
    }

    if is_over { return at }
  }

  terms.size
}

fn turns_away(terms: [Term]) -> Bool {
  if terms[0].text != "only" { return look_up(terms[0].text).has(:turns_away) }
  phrases.does_only_limit(terms.get(1)?.text)
}

// "Due to low demand for the rest of the day" may be all that ends a suspension.
fn says_how_long(terms: [Term]) -> Bool {
  is_for = terms[0].text == "for" or terms[0].text.starts_with("for ")
  is_for and terms.first_items(4).any(it => {
    it.token is :number(_) | :day(_, _) | :part_of_day | :night or look_up(it.text).has(:length)
  })
}

// Returns how far a reason goes on as a list, as in ", wind and hail", or with ", which …".
fn list_size(terms: [Term], stage: Token?) -> Size {
  var size = 0, at = 0
  while terms.get(at)?.text is some("," | "and") {
    // Except in a list of three or more, ", and" may open a new clause.
    is_after_comma = terms.get(at + 1)?.text == "and"
    may_be_clause = is_after_comma and at == size
    if is_after_comma { at += 1 }
    item = terms[at + 1..][..part_size(terms[at + 1..], stage, false)]
    first = item.first() else break
    is_last = terms[at].text == "and" or first.text == "which"
    at += 1 + item.size
    is_closed = terms.get(at)?.token is none | some(:pause | :colon | :thereafter)

    // After its stage, "and covers hospitals" is as likely as "and strikes at mines".
    has_verb = item.any(it => look_up(it.text).hints.has(:verb))
      or (item.size > 1 and first.text.ends_with("s"))
    is_doubtful = (may_be_clause or (stage is not none and has_verb))
      and not item.any(it => look_up(it.text).has(:supply))
    is_new_point = look_up(first.text).marks.any(it => it is :new_point | :turns_away)
    if not is_closed or is_doubtful or is_new_point { break }
    if is_last { size = at }
  }

  size
}

fn size_about_supply(terms: [Term]) -> Size {
  var size = 0
  for at, term in terms {
    if look_up(term.text).has(:supply) {
      size = at + 1
    } else if not look_up(term.text).has(:amid_supply) {
      break
    }
  }

  size
}
