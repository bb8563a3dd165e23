// What there is to know about a word. Each type here is a column of the dictionary, and answers its
// own question, so a word may be in all of them or in just one:
//
//   means  What does the page do with it?                          clause.stet, heading.stet
//   kind   Where may a stage's sentence have it without a flag?    understanding.stet
//   role   Is a day that comes after it still the stage's?         lead.stet
//   hints  What does it show of a line that names no stage?        heading.stet
//   marks  Which narrower rules know it?                           as each says below
import ../dates { DayName }

// What a word or a phrase means. A sentence is read as a list of these.
pub type Token =
  | stage(Int)             // Stage 0 is a suspension.
  | time(Int)              // It's in minutes after midnight.
  | day(DayName, Lead)     // "Tuesday"
  | of_day(DayName, Lead)  // "Tuesday's"
  | now                    // It starts at the time of issue, unless a day says when it starts.
  | at_once                // It starts at the time of issue, even beside today's name or a heading.
  | continues              // The stage is already under way.
  | resumes                // Something comes back, so a time may not be the suspension's start.
  | further_notice         // The period is said to have no end.
  | from                   // A start may follow.
  | until                  // An end may follow.
  | thereafter             // The period follows the one before it.
  | daily                  // The period comes round each day.
  | pause                  // A clause or a reason may end here.
  | ampersand              // It joins days, and ends no clause.
  | colon                  // What's before it may be a heading.
  | part_of_day            // It's too vague without a time.
  | night                  // So is this, and its small hours could be on either of two days.
  | reason                 // A reason follows, as after "due to".
  | after                  // A reason or a time follows.
  | doubt(Text)            // It may turn the sentence round, or it names a time vaguely.
  | number(Text)           // It has digits, and is no stage, time or date.
  | hint(Hint)             // It's an ordinary word, with one of these for each of its hints.
  | other                  // It's an ordinary word with no hint.

// Where a word that the page doesn't act on can't change the stage, its times or whom it's for.
pub type Kind =
  | harmless  // It changes nothing, wherever it is.
  | name      // It's part of what loadshedding is called.
  | pronoun   // It stands for the stage, or after a suspension perhaps for loadshedding.
  | helper    // It ties a stage to its subject or its verb.
  | applies   // It says that a stage holds.
  | starts    // It says that a stage begins, and may say so of loadshedding after a suspension.
  | onset     // It says that either begins.
  | changes   // It leads to another stage.
  | lead_in   // It says who is speaking.
  | title     // It says what's being given out.
  | confines  // It keeps a period within its day, or says that it ends.
  | repeats   // It's about a daily pattern.
  | link(Link)
  | other

// Each of these is understood only beside certain other words.
pub type Link =
  | brings_in          // "with Stage 1", "with immediate effect"
  | until              // It has to give an end, or wording.stet flags it.
  | leads_to           // "to Stage 2", "to be implemented"
  | before_from        // "as from"
  | before_until       // "up until"
  | after_part_of_day  // "the evening peak"
  | after_at_once      // "immediate effect"
  | after_thereafter   // "followed by"
  | contrast           // It mustn't part a stage from its times.
  | was                // "was implemented"
  | endless            // It's for a period that's read as having no end.
  | within             // "at 05:00 in the morning"
  | at                 // "22:00 at night"
  | after_time         // "16:00 hrs"
  | am                 // It follows a morning's time.
  | pm                 // It follows a later one.
  | after_a_or_p       // "a.m."

// What comes before a day, passing over "on" and the like. It's `known` after the stage, a time, a
// date or a known word, and an `opening` where a clause could begin.
pub type Lead = opening | known | unknown

// What a word does to the lead.
pub type Role =
  | known        // A day after it is the stage's.
  | passed_over  // It leaves the lead as it was.
  | carries_on   // It goes on from something known, as in "Stage 4 is expected".
  | name         // It may be loadshedding's, but not in "water cuts".
  | comma        // It goes on from something known, and otherwise opens a clause.
  | joiner       // It opens a clause.
  | unknown      // A day after it may belong to something else.

// What an ordinary word shows of its line. A hint becomes a token, which a mark doesn't.
pub type Hint =
  | topic      // It's about load shedding.
  | refers     // It opens with "this", which may be the stages above.
  | applies    // It says that something holds, even if it has news in it too.
  | repeats    // It says that something happens again.
  | lead_in    // It points at what's below.
  | news       // It's about the power stations, or about Eskom's own affairs.
  | past       // It tells what has already happened.
  | event      // What happened isn't a stage.
  | verb       // It's a sentence, and not a title.
  | likewise   // It adds to what was said before.
  | some_days  // It covers days that it doesn't name one by one.
  | week       // Those days are a week.
  | onwards    // It has no end.

// A list of words that one rule needs.
pub type Mark =
  // For tokens.stet.
  | small            // It has no token at all, and is never flagged.
  | refers           // As a sentence's first word, it may stand for the stages above.
  // For lines.stet.
  | joins_lines      // A line that ends with it goes on, and so may one that starts with it.
  | closes_a_when    // It may be the last word of a line's times, as in "all day".
  // For suspension.stet, which finds what "suspended" is said of.
  | loadshedding     // It's loadshedding itself.
  | general          // The word before it says whose it is, as it does for a topic.
  | helps_suspended  // It may stand between the subject and "suspended".
  | ties_day         // It may tie a day to the subject, as in "Loadshedding planned for Tuesday".
  | bounds_subject   // A subject starts after it.
  | reports          // So does a general one, as in "Eskom says power cuts are suspended".
  // For reasons.stet.
  | purpose          // After "to", it opens a reason.
  | timing           // After "due to", it says when and not why, as a verb that `starts` does.
  | hours            // After "after" or "following", it says when and not why.
  | length           // After "for", it says how long a suspension is, and so ends its reason.
  | supply           // Where it isn't clear that a reason goes on, it does only through these.
  | amid_supply      // It may stand between those.
  | new_point        // What it opens isn't the next item in a list of reasons.
  | turns_away       // Nor is what this opens, and after its stage a reason ends at it.
  // For understanding.stet.
  | adverb           // It's the one kind of helper that may follow "suspended".
  | before_noon      // It's a part of the day whose times have to be by noon.
  | after_noon       // Its times have to be from noon on.
  | needs_hours      // It needs both a start and an end.
