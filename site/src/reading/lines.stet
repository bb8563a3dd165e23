// Splits a notice into sentences, and so tells a line that was wrapped from a line of a list.
import unicode
import ./heading { Heading }
import ./plain_text { pieces }
import ./tokens { Term, is_a_when, is_stage }
import ./words/dictionary { look_up }
import ./words/phrases

// A sentence ends at a full stop or at the end of a line, unless the line was wrapped.
pub fn sentences(text: Str) -> List<Text> {
  lines = text.lines().map(cut_at_full_stops)
  var found = List<Text>()
  for at, parts in lines {
    first = parts.first() else continue
    next = lines[at + 1..].first_where(it => not it.is_empty())?.first() else ""
    if edit found.last() is some(above) and goes_on(above, first, next, lines[at - 1].is_empty()) {
      above.add(" {first}")
      found.extend(parts[1..])
    } else {
      found.extend(parts)
    }
  }

  found
}

fn cut_at_full_stops(line: Str) -> List<Text> {
  line.replace(". ", ".\n").lines().map(it => "{unicode.trim(it)}").filter(it => it != "")
}

// Whether the sentence above goes on with what's below, which has the line `next` under it.
fn goes_on(above: Str, below: Str, next: Str, is_after_blank: Bool) -> Bool {
  if above.ends_with(".") { return false }
  last = pieces(above, "*_)\"”'’").last() else return false
  is_finished = last.ends_with(".") or last.ends_with("!") or last.ends_with("?")
  if starts_small(below) and not is_finished {
    return breaks_off(above) or not is_list_break(above, below, next)
  }

  not is_after_blank and (breaks_off(above) or starts_with_a_join(below))
}

// The letter in "b) Stage 2" is only a bullet.
fn starts_small(line: Str) -> Bool {
  word = line.words().list().first() else return false
  is_bullet = word.size == 2 and word[1] is ')' | '.'
  not is_bullet and word.chars.list().first() is some(letter) and unicode.is_lower(letter)
}

fn breaks_off(above: Str) -> Bool {
  words = pieces(above, "")
  ending = pieces(plain_text.simplify(words.last_items(2).join(" ")), ":,")
  phrases.ends_leading_on(ending)
    or (words.last() is some(last) and look_up(last).has(:joins_lines))
}

fn starts_with_a_join(line: Str) -> Bool {
  pieces(line, "").first() is some(first) and look_up(first).has(:joins_lines) and first != "from"
}

// What a line of a list starts with.
type Opening = stage | day | time

// `own` are the terms from its opening on.
data Line { text: Text, own: List<Term>, opening: Opening?, heading: Heading? }

fn line_of(text: Str) -> Line {
  parsed = tokens.read(tokens.words_of(text))
  terms = parsed.terms.filter(it => not it.is_small())

  // "Loadshedding is suspended" and "Outlook for Tuesday" have a subject before their openings.
  has_subject =
    terms.first() is some(first) and look_up(first.text).kind is :name | :title | :lead_in
  at = terms.find_where(it => {
    is_subject = look_up(it.text).kind is :name | :title | :lead_in | :helper or it.text == "for"
    not (has_subject and is_subject)
  })

  own = terms[at else terms.size..]
  opening: Opening? = match own.first()?.token {
    some(:stage(_)) => :stage
    some(:day(_, _)) => :day
    some(:from | :time(_)) => :time
    else => none
  }

  Line { text, own, opening, heading: heading.find(text, parsed.tokens).map(it => it.0) }
}

// A break is a list's if the line above is whole, and the one below starts afresh.
fn is_list_break(above: Str, below: Str, next: Str) -> Bool {
  bottom = line_of(below)
  if bottom.opening is none and bottom.heading is none { return false }
  top = line_of(above)
  stage_at = top.own.find_last_where(it => is_stage(it.token)) else return heads(top, bottom)

  // What follows a pause may be on the way to another stage.
  has_comma = above.ends_with(",")
  rest = top.own[stage_at + 1..top.own.size - if has_comma { 1 } else { 0 }]
  if rest.any(it => it.token is :pause | :thereafter) { return false }
  is_whole = top.ends_in_a_when() or rest.all(it => look_up(it.text).kind == :name)
  has_times = rest.any(it => is_a_when(it.token))
  if not bottom.has_stage() {
    return (is_whole or has_times) and is_next_heading(top, bottom, line_of(next))
  }

  // "Stage 6" may go on with "suspended until 16:00", or with "loadshedding is suspended: …".
  if bottom.has_label() and not starts_with_a_join(below) {
    return has_times or (is_whole and not phrases.starts_with_loadshedding(tokens.words_of(below)))
  }

  if bottom.opening == :stage { return top.ends_in_a_when() and not has_comma }

  // In "… until 16:00 tomorrow, Stage 4 …", the day is the first stage's. In a list it wouldn't be.
  is_alike = top.opening == bottom.opening
  is_afresh = bottom.opening == :day and top.ends_in_a_when() and not starts_with_a_join(below)
  may_have_commas = top.has_no_capitals() and (is_alike or top.has_label())
  is_whole and (is_alike or is_afresh) and bottom.leads_to_stage(may_have_commas)
}

// Whether the top line is a heading or a title over the other.
fn heads(top: Line, bottom: Line) -> Bool {
  found = top.heading else return top.is_title() and bottom.opening == :day
  if found.is_this_week and bottom.opening == :day { return true }
  if bottom.opening is none or not (bottom.has_stage() or bottom.opening == :day) { return false }
  if top.text.ends_with(",") or starts_with_a_join(top.text.lower_ascii()) { return false }

  // A heading that ends in a colon still heads the lines below once it's joined to the first.
  is_plain = top.opening == :day and top.own[1..].all(it => it.token == :colon)
  if top.text.ends_with(":") { return is_plain }

  // A suspension isn't parted from words that would have it flagged, unless it's plainly listed.
  suspends = bottom.own.any(it => it.token == :stage(0))
  if bottom.has_label() { return top.ends_in_a_when() or not suspends }
  if found.is_guess or starts_with_a_join(bottom.text) or not top.ends_in_a_when() { return false }
  is_plain or found.days.size > 1 or not suspends
}

// Whether a line such as "tomorrow" heads the next, and isn't the end of the sentence above it.
fn is_next_heading(top: Line, line: Line, next: Line) -> Bool {
  if line.heading is none or line.own.any(it => it.token == :other) { return false }
  is_one_day = line.opening == :day
    and not starts_with_a_join(line.text)
    and line.own.all(it => it.token != :pause)
  if line.text.ends_with(":") { return is_one_day or top.has_label() }
  if not is_one_day or line.text.ends_with(".") or not line.ends_in_a_when() { return false }
  is_over_item = next.opening is some(:stage | :time) and next.leads_to_stage(false)
  is_over_item and (top.has_no_capitals() or starts_small(next.text))
}

// "Loadshedding update" is one.
fn Line.is_title(self) -> Bool {
  @own.is_empty() and tokens.words_of(@text).last() is some(last) and look_up(last).hints.has(:news)
}

fn Line.has_no_capitals(self) -> Bool { @text == unicode.lower(@text) }

fn Line.has_stage(self) -> Bool { @own.any(it => is_stage(it.token)) }

// Whether it starts as "Stage 2:" or "Tuesday:" does.
fn Line.has_label(self) -> Bool {
  @opening is some(:stage | :day)
    and @own[1..].first_where(it => look_up(it.text).kind != :name)?.token == :colon
}

// Whether nothing but its own day and times comes before its stage.
fn Line.leads_to_stage(self, may_have_commas: Bool) -> Bool {
  at = @own.find_where(it => is_stage(it.token)) else return false
  @own[..at].all(it => {
    is_a_when(it.token)
      or it.token is :from | :until | :colon
      or look_up(it.text).kind is :name | :helper
      or (may_have_commas and it.text == ",")
  })
}

fn Line.ends_in_a_when(self) -> Bool {
  last = @own.last_where(it => it.text != ",") else return false
  is_a_when(last.token)
    or last.token is :daily | :part_of_day | :night | :at_once
    or look_up(last.text).has(:closes_a_when)
}
