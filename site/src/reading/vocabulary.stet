// The words that a stage's sentence may have, besides those that `tokens` gives a meaning. Each
// kind is harmless only in some places, which `understanding` knows.

pub type Kind =
  | harmless  // It changes nothing, wherever it is.
  | name      // It's part of what loadshedding is called.
  | pronoun   // It stands for the stage, or after a suspension perhaps for loadshedding.
  | helper    // It ties a stage to its subject or its verb.
  | applies   // It says that a stage holds.
  | starts    // It says that a stage begins, and may say so of loadshedding after a suspension.
  | onset     // It says that either begins.
  | changes   // It leads to another stage.
  | lead_in   // It says who is speaking.
  | title     // It says what's being given out.
  | confines  // It keeps a period within its day, or says that it ends.
  | repeats   // It's about a daily pattern.
  | other

pub fn kind_of(word: Str) -> Kind {
  match word {
    "unfortunately" | "regrettably" | "sadly" | "fortunately" | "however" => :harmless
    "therefore" | "thus" | "consequently" | "accordingly" | "currently" | "already" => :harmless
    "nationwide" | "nationally" | "countrywide" | "continuously" | "sast" | "|" | "@" => :harmless
    "loadshedding" | "load" | "shedding" | "cuts" | "outages" | "blackouts" => :name
    "rolling" | "rotational" | "national" | "current" => :name
    "it" | "that" | "which" => :pronoun
    "is" | "are" | "will" | "shall" | "be" | "been" | "being" | "has" | "have" => :helper
    "again" | "also" | "still" | "stay" | "stays" | "going" => :helper
    "expected" | "anticipated" | "planned" | "scheduled" | "set" => :helper
    "implement" | "implemented" | "implementing" | "apply" | "applies" | "applied" => :applies
    "maintain" | "maintained" | "enforced" | "imposed" | "needed" | "required" => :applies
    "necessary" | "run" | "runs" | "running" | "lasts" | "lasting" | "persist" => :applies
    "continuing" | "remaining" | "active" | "declared" => :applies
    "start" | "starts" | "started" | "begin" | "begins" | "began" | "commence" => :starts
    "commences" | "return" | "returns" | "resume" | "resumes" | "resumed" => :starts
    "introduced" | "reintroduced" | "reinstated" => :starts
    "beginning" | "commencing" | "effective" => :onset
    "increase" | "increased" | "increases" | "raised" | "rise" | "rises" | "escalated" => :changes
    "reduce" | "reduced" | "lowered" | "decreased" | "drop" | "drops" | "downgraded" => :changes
    "move" | "moves" | "moved" | "revert" | "reverts" | "reverting" | "further" => :changes
    "eskom" | "eskom's" | "we" | "there" | "please" | "note" | "so" | "here" | "below" => :lead_in
    "pleased" | "glad" | "happy" | "delighted" | "regret" | "regrets" => :lead_in
    "announce" | "announces" | "announced" | "confirms" | "confirmed" => :lead_in
    "advise" | "advises" | "advised" | "inform" | "says" | "said" | "decided" => :lead_in
    "schedule" | "as follows" | "update" | "status" | "alert" => :lead_in
    "outlook" | "forecast" | "times" | "outage" | "notice" | "media" | "statement" => :title
    "for" | "during" | "throughout" | "all" | "whole" | "entire" | "rest" | "remainder" => :confines
    "of" | "day" | "only" | "temporarily" => :confines
    "this" | "these" | "same" | "pattern" | "repeat" | "repeats" | "repeated" => :repeats
    else => :other
  }
}

pub const max_phrase_words = 6

// Each of these is of its kind only as a whole.
pub fn kind_of_phrase(phrase: Str) -> Kind? {
  match phrase {
    "as announced" | "as previously announced" | "as planned" | "as scheduled" => :harmless
    "as communicated" | "as previously communicated" | "as a result" => :harmless
    "across the country" | "throughout the country" => :harmless
    "by eskom" | "eskom said" | "eskom says" => :harmless
    "power cuts" | "power outages" => :name
    "once again" => :helper
    "in effect" | "in force" | "in place" | "in progress" => :applies
    "take effect" | "takes effect" | "come into effect" | "comes into effect" => :starts
    "kick in" | "kicks in" => :starts
    "as of" | "with effect" => :onset
    "wishes to" | "wishes to confirm" | "to confirm" | "can confirm" | "good news" => :lead_in
    "inform the public" | "advise the public" | "power alert" | "the following applies" => :lead_in
    "and this pattern will be repeated" => :repeats
    else => none
  }
}

// After "to", these give a reason.
pub fn is_purpose(word: Str) -> Bool {
  word is "replenish" | "rebuild" | "build" | "restore" | "recover" | "conserve" | "preserve"
    | "save" | "protect" | "manage" | "ration" | "stabilise" | "stabilize" | "balance" | "meet"
    | "ensure" | "prevent" | "avoid" | "allow" | "enable" | "prepare" | "support" | "assist"
    | "help"
}

// Where it isn't clear that a reason goes on, it does only through words such as these.
pub fn is_about_supply(word: Str) -> Bool {
  word is "demand" | "capacity" | "generation" | "generating" | "supply" | "reserves" | "emergency"
    | "unit" | "units" | "breakdown" | "breakdowns" | "repairs" | "maintenance" | "failures"
    | "recovery" | "improvement" | "improvements" | "availability" | "performance" | "shortage"
    | "loss" | "weather" | "system" | "grid" | "constraints" | "electricity" | "diesel" | "lower"
    | "low" | "higher" | "high" | "improved" | "sustained" | "sufficient" | "adequate" | "available"
    | "anticipated" | "reduced" | "increased" | "further"
}

// A part of a sentence that opens with one of these isn't the next item in a list of reasons.
pub fn opens_a_new_point(word: Str) -> Bool {
  word is "for" | "in" | "at" | "on" | "to" | "by" | "with" | "without" | "within" | "outside"
      | "across" | "among" | "around" | "near" | "during" | "as" | "where" | "when" | "only"
      | "just" | "subject" | "pending" | "assuming" | "including" | "eskom" | "we" | "it" | "this"
      | "there" | "is" | "are" | "will" | "has" | "have" | "loadshedding"
    or turns_away(word)
}

// After its stage, a reason ends at one of these.
pub fn turns_away(word: Str) -> Bool {
  word is "but" | "although" | "though" | "however" | "whereas" | "apart" | "excluding" | "provided"
}
