// Tells what leads up to a day, and so whether it's the stage's or belongs to something else.
import ./words/dictionary { look_up }
import ./words/kinds { Lead, Role, Token }

table after_role(lead: Lead, role: Role) -> Lead {
  _        | :known                => :known
  _        | :passed_over          => lead
  :known   | :carries_on or :comma => :known
  :unknown | :name                 => :unknown
  _        | :name                 => :known
  _        | :comma or :joiner     => :opening
  _        | _                     => :unknown
}

// Returns the lead after the phrase that the words start with, which was read as `found`.
pub fn lead_after(lead: Lead, words: [Text], found: [Token]) -> Lead {
  after_role(lead, role_of(words, found))
}

fn role_of(words: [Text], found: [Token]) -> Role {
  if found.any(it => it is :stage(_) | :time(_) | :day(_, _)) { return :known }
  if words[0] is "," | ":" | "-" { return :comma }
  if found.any(it => it is :pause | :ampersand | :thereafter) { return :joiner }
  if found.any(it => it is :from | :until | :now | :at_once | :daily | :part_of_day | :night) {
    return :passed_over
  }

  if found.any(it => it is :continues | :resumes | :hint(:repeats)) { return :carries_on }
  if words is ["as", "of", ..] or not words[0].bytes.any(it => it is 'a'..='z') {
    return :passed_over
  }

  look_up(words[0]).role
}
