// Tells what leads up to a day, and so whether it's the stage's or belongs to something else.
import ./tokens { Token }

// What comes before a word, passing over "on" and the like. It's `known` after the stage, a time, a
// date or a known word, and an `opening` where a clause could begin.
pub type Lead = opening | known | unknown

// What a word does to the lead. A `link` carries on from something known, as in "Stage 4 is
// expected", and a `name` may be loadshedding's, but not in "water cuts".
type Role = known | small | link | name | comma | joiner | unknown

table after_role(lead: Lead, role: Role) -> Lead {
  _        | :known            => :known
  _        | :small            => lead
  :known   | :link or :comma   => :known
  :unknown | :name             => :unknown
  _        | :name             => :known
  _        | :comma or :joiner => :opening
  _        | _                 => :unknown
}

// Returns the lead after the phrase that the words start with, which was read as `found`.
pub fn Lead.after(self, words: [Text], found: [Token]) -> Lead {
  after_role(self, role_of(words, found))
}

fn role_of(words: [Text], found: [Token]) -> Role {
  if found.any(it => it is :stage(_) | :time(_) | :day(_, _)) { return :known }
  if words[0] is "," | ":" | "-" { return :comma }
  if found.any(it => it is :pause | :ampersand | :thereafter) { return :joiner }
  if found.any(it => it is :from | :until | :now | :at_once | :daily | :part_of_day | :night) {
    return :small
  }

  if found.any(it => it is :continues | :resumes | :hint(:repeats)) { return :link }
  if words is ["as", "of", ..] or not words[0].bytes.any(it => it is 'a'..='z') { return :small }
  role_of_word(words[0])
}

fn role_of_word(word: Str) -> Role {
  match word {
    "loadshedding" | "shedding" | "stage" | "outlook" | "schedule" => :known
    "implement" | "implemented" | "apply" | "applies" | "applied" => :known
    "on" | "at" | "the" | "for" | "of" | "in" | "into" | "by" | "with" | "this" | "it" => :small
    "during" | "throughout" | "all" | "day" | "whole" | "rest" | "remainder" | "coming" => :small
    "early" | "later" | "only" | "effective" | "sast" | "hrs" | "hours" | "o'clock" => :small
    "is" | "are" | "will" | "be" | "has" | "have" | "been" | "again" | "still" => :link
    "also" | "currently" | "therefore" | "unfortunately" | "regrettably" | "nationwide" => :link
    "expected" | "planned" | "scheduled" | "set" | "forecast" | "announced" | "declared" => :link
    "start" | "starts" | "begin" | "begins" | "beginning" | "commence" | "commences" => :link
    "take" | "takes" | "come" | "comes" | "kick" | "kicks" | "effect" | "force" | "place" => :link
    "run" | "runs" | "return" | "returns" | "needed" | "required" | "extended" => :link
    "increased" | "raised" | "escalated" | "reduced" | "lowered" | "move" | "moves" => :link
    "power" | "cuts" | "outages" | "blackouts" | "rolling" | "update" => :name
    "so" | "but" | "that" => :joiner
    else => :unknown
  }
}
