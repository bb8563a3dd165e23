// Every word that the page knows, each in one row. kinds.stet says what the columns are for.
//
// To teach the page a word, add it to the row of one that's used in the same way. If a stage's
// sentence is flagged only because the word "isn't understood", all that it needs is a `kind`.
import ./kinds { Hint, Kind, Mark, Role, Token }

pub data Entry {
  means: Token = :other,
  kind: Kind = :other,
  role: Role = :unknown,
  hints: List<Hint> = [],
  marks: List<Mark> = [],
}

pub fn Entry.has(self, mark: Mark) -> Bool { @marks.has(mark) }

// The word is in small letters. It may be a stock phrase, with a space between its words.
pub fn look_up(word: Str) -> read Entry { entries.get(word) else unheard_of }

pub const max_phrase_words = 6

const unheard_of = Entry {}

// Each word that means this is given its own text, for its flag to name.
const doubt = Token.doubt("")

// Spaces part a row's words, and a "_" ties a stock phrase, which counts only as a whole.
const entries = by_word([
  // What the page acts on.
  row("suspended", means: :stage(0)),
  row("now", means: :now),
  row("immediate immediately underway", means: :at_once),
  row("remain remains continue continues", means: :continues),
  row("resume resumes resumed", means: :resumes, kind: :starts),
  row("from starting", means: :from),
  row("until till til through", means: :until),
  row("to", means: :until, marks: [:new_point]),
  row("thereafter then followed whereafter afterwards", means: :thereafter),
  row("daily nightly everyday", means: :daily),
  row(", and while", means: :pause),
  row("& +", means: :ampersand),
  row(":", means: :colon),
  row("morning afternoon evening daytime overnight afternoons", means: :part_of_day),
  row("mornings evenings nights", means: :part_of_day, hints: [:some_days]),
  row("night", means: :night),
  row("due owing because following", means: :reason),
  row("after", means: :after),

  // What leaves a sentence in doubt.
  row("not never longer cancelled canceled instead except may might could if unless", means: doubt),
  row("possible possibly or cannot unlikely should would hope hopes end ends ended", means: doubt),
  row("ending stop stops stopped lifted postponed delayed replaces replacing rather", means: doubt),
  row("before since next last every yesterday", means: doubt),
  row("week", means: doubt, hints: [:some_days, :week]),
  row("weekend weekends weekdays", means: doubt, hints: [:some_days]),

  // What loadshedding is called, and what stands for it.
  row("load rotational national current", kind: :name),
  row("power_cuts power_outages", kind: :name),
  row("rolling", kind: :name, role: :name),
  row("shedding", kind: :name, role: :known, hints: [:topic]),
  row("outages cuts blackouts", kind: :name, role: :name, hints: [:topic]),
  row("loadshedding", kind: :name, role: :known, hints: [:topic], marks: [:new_point]),
  row("which", kind: :pronoun),
  row("that", kind: :pronoun, role: :joiner),
  row("it", kind: :pronoun, role: :passed_over, marks: [:new_point]),

  // A stage's verbs, and their helpers.
  row("shall being stay stays going", kind: :helper),
  row("once_again", kind: :helper),
  row("anticipated", kind: :helper, marks: [:supply]),
  row("be been still expected planned scheduled set", kind: :helper, role: :carries_on),
  row("again also", kind: :helper, role: :carries_on, hints: [:likewise]),
  row("is are will has have", kind: :helper, role: :carries_on, hints: [:verb], marks: [
    :new_point,
  ]),
  row("implementing maintain maintained enforced imposed necessary running lasts", kind: :applies),
  row("lasting persist continuing remaining active", kind: :applies),
  row("in_effect in_force in_place in_progress", kind: :applies),
  row("declared run runs needed required", kind: :applies, role: :carries_on),
  row("implement implemented applied", kind: :applies, role: :known),
  row("apply applies", kind: :applies, role: :known, hints: [:topic, :verb, :applies]),
  row("introduced reintroduced reinstated", kind: :starts),
  row("take_effect takes_effect come_into_effect comes_into_effect kick_in", kind: :starts),
  row("kicks_in", kind: :starts),
  row("began started", kind: :starts, hints: [:past]),
  row("start starts begin begins commence commences return", kind: :starts, role: :carries_on),
  row("returns", kind: :starts, role: :carries_on),
  row("commencing", kind: :onset),
  row("as_of with_effect", kind: :onset),
  row("beginning", kind: :onset, role: :carries_on),
  row("effective", kind: :onset, role: :passed_over, hints: [:topic]),
  row("increase increases rise rises reduce decreased drop drops downgraded moved", kind: :changes),
  row("revert reverts reverting", kind: :changes),
  row("further", kind: :changes, marks: [:supply]),
  row("raised escalated lowered move moves", kind: :changes, role: :carries_on),
  row("increased reduced", kind: :changes, role: :carries_on, marks: [:supply]),

  // Who is speaking, and what's being given out.
  row("eskom's please note pleased glad happy delighted regret regrets announce", kind: :lead_in),
  row("announces confirms confirmed advise advises advised inform says said", kind: :lead_in),
  row("decided status alert", kind: :lead_in),
  row("as_follows wishes_to wishes_to_confirm to_confirm can_confirm good_news", kind: :lead_in),
  row("inform_the_public advise_the_public power_alert the_following_applies", kind: :lead_in),
  row("eskom we there", kind: :lead_in, marks: [:new_point]),
  row("below here", kind: :lead_in, hints: [:lead_in]),
  row("announced", kind: :lead_in, role: :carries_on),
  row("so", kind: :lead_in, role: :joiner),
  row("schedule", kind: :lead_in, role: :known, hints: [:topic]),
  row("update", kind: :lead_in, role: :name, hints: [:news]),
  row("notice", kind: :title),
  row("statement media", kind: :title, hints: [:news]),
  row("outage times", kind: :title, hints: [:topic]),
  row("forecast", kind: :title, role: :carries_on, hints: [:topic]),
  row("outlook", kind: :title, role: :known, hints: [:topic]),

  // Limits and repeats.
  row("entire temporarily", kind: :confines),
  row("of throughout all day whole rest remainder", kind: :confines, role: :passed_over),
  row("for during only", kind: :confines, role: :passed_over, marks: [:new_point]),
  row("these", kind: :repeats),
  row("and_this_pattern_will_be_repeated", kind: :repeats),
  row("same", kind: :repeats, hints: [:likewise, :applies]),
  row("repeat repeats repeated", kind: :repeats, hints: [:repeats]),
  row("pattern", kind: :repeats, hints: [:topic, :applies]),
  row("this", kind: :repeats, role: :passed_over, marks: [:new_point]),

  // What changes nothing.
  row("sadly fortunately thus consequently accordingly already nationally", kind: :harmless),
  row("countrywide continuously | @", kind: :harmless),
  row("as_announced as_previously_announced as_planned as_scheduled", kind: :harmless),
  row("as_communicated as_previously_communicated as_a_result across_the_country", kind: :harmless),
  row("throughout_the_country by_eskom eskom_said eskom_says", kind: :harmless),
  row("however", kind: :harmless, marks: [:turns_away]),
  row("currently therefore unfortunately regrettably", kind: :harmless, role: :carries_on),
  row("nationwide", kind: :harmless, role: :carries_on),
  row("sast", kind: :harmless, role: :passed_over),

  // The rest aren't understood in a stage's sentence, unless they're small. These tell what a
  // line is for.
  row("broke failed tripped lost returned", hints: [:event, :past]),
  row("here's", hints: [:lead_in]),
  row("likewise ditto", hints: [:likewise, :applies]),
  row("too above similar unchanged", hints: [:likewise]),
  row("faults trips communicate updates briefing", hints: [:news]),
  row("unit units breakdown breakdowns repairs maintenance", hints: [:news], marks: [:supply]),
  row("failures generation reserves", hints: [:news], marks: [:supply]),
  row("onwards onward indefinitely foreseeable", hints: [:onwards]),
  row("was were had", hints: [:past]),
  row("repeating recur recurs recurring", hints: [:repeats]),
  row("week's", hints: [:some_days, :week]),
  row("weekend's weekday month days weekly", hints: [:some_days]),
  row("suspension schedules slots expect", hints: [:topic]),
  row("stage", role: :known, hints: [:topic]),

  // These may lead up to a stage's day.
  row("take takes come comes kick kicks effect force place extended", role: :carries_on),
  row("power", role: :name),
  row("into coming early later hrs hours o'clock", role: :passed_over),
  row("but", role: :joiner, marks: [:turns_away]),
  row("in by with", role: :passed_over, marks: [:new_point]),
  row("on at", role: :passed_over, marks: [:small, :new_point]),
  row("the", role: :passed_over, marks: [:small]),

  // These tell how far a reason goes.
  row("without within outside across among around near as where when just", marks: [:new_point]),
  row("subject pending assuming including", marks: [:new_point]),
  row("replenish rebuild build restore recover conserve preserve save protect", marks: [:purpose]),
  row("manage ration stabilise stabilize balance meet ensure prevent avoid", marks: [:purpose]),
  row("allow enable prepare support assist help", marks: [:purpose]),
  row("-", marks: [:small]),
  row("demand capacity generating supply emergency recovery improvement", marks: [:supply]),
  row("improvements availability performance shortage loss weather system grid", marks: [:supply]),
  row("constraints electricity diesel lower low higher high improved sustained", marks: [:supply]),
  row("sufficient adequate available", marks: [:supply]),
  row("although though whereas apart excluding provided", marks: [:turns_away]),
])

data Row { words: Text, entry: Entry }

fn row(
  words: Str,
  means: Token = :other,
  kind: Kind = :other,
  role: Role = :unknown,
  hints: [Hint] = [],
  marks: [Mark] = [],
) -> Row {
  Row { words, entry: Entry { means, kind, role, hints, marks } }
}

// This runs as the page is built, so a word that's in two rows stops the build.
fn by_word(rows: [Row]) -> Map<Text, Entry> {
  var found = Map<Text, Entry>()
  for it in rows {
    for written in it.words.words() {
      word = written.replace("_", " ")
      if found.has(word) { panic("a word is in two rows") }
      means: Token = if it.entry.means == doubt { :doubt(word) } else { it.entry.means }
      found[word] = Entry { ..it.entry, means }
    }
  }

  found
}
