// The words that the page knows, each in one row. kinds.stet says what the columns are for. Beside
// it are the phrases and the numbers, and ../dates.stet has the days and the months. A rule that's
// about one particular word or pair, as that for "Level" is, names it where the rule is.
//
// To teach the page a word, add it to the row of one that's used in the same way. If a stage's
// sentence is flagged only because the word "isn't understood", all that it needs is a `kind`.
import ./kinds { Hint, Kind, Mark, Role, Token }

pub data Entry {
  means: Token = :other,
  kind: Kind = :other,
  role: Role = :unknown,
  hints: List<Hint> = [],
  marks: List<Mark> = [],
}

pub fn Entry.has(self, mark: Mark) -> Bool { @marks.has(mark) }

// The word is in small letters. It may be a stock phrase, with a space between its words.
pub fn look_up(word: Str) -> read Entry { entries.get(word) else unheard_of }

pub const max_phrase_words = 6

const unheard_of = Entry {}

// Each word that means this is given its own text, for its flag to name.
const doubt = Token.doubt("")

// Spaces part a row's words, and a "_" ties a stock phrase, which counts only as a whole.
const entries = by_word([
  // What the page acts on.
  row("suspended", means: :stage(0), marks: [:bounds_subject]),
  row("now", means: :now, marks: [:helps_suspended]),
  row("immediate immediately underway", means: :at_once),
  row("remain remains continue continues", means: :continues, marks: [:helps_suspended]),
  row("resume resumes resumed", means: :resumes, kind: :starts),
  row("starting", means: :from),
  row("from", means: :from, marks: [:joins_lines]),
  row("through", means: :until, kind: :link(:before_until)),
  row("til", means: :until, kind: :link(:until)),
  row("to", means: :until, kind: :link(:leads_to), marks: [
    :joins_lines, :helps_suspended, :new_point,
  ]),
  row("until till", means: :until, kind: :link(:until), marks: [:joins_lines]),
  row("followed whereafter afterwards", means: :thereafter),
  row("thereafter", means: :thereafter, marks: [:bounds_subject]),
  row("then", means: :thereafter, marks: [:helps_suspended, :bounds_subject]),
  row("daily nightly everyday", means: :daily),
  row(",", means: :pause, marks: [:amid_supply]),
  row("while", means: :pause, marks: [:bounds_subject, :length]),
  row("and", means: :pause, marks: [:joins_lines, :bounds_subject, :amid_supply]),
  row("& +", means: :ampersand),
  row(":", means: :colon),
  row("afternoons", means: :part_of_day),
  row("afternoon evening", means: :part_of_day, marks: [:after_noon]),
  row("morning", means: :part_of_day, marks: [:before_noon]),
  row("daytime overnight", means: :part_of_day, marks: [:needs_hours]),
  row("mornings evenings nights", means: :part_of_day, hints: [:some_days]),
  row("night", means: :night, marks: [:after_noon]),
  row("due owing because following", means: :reason),
  row("after", means: :after),

  // These mean two things or are phrases, so tokens.stet and phrases.stet give their meanings.
  row("tonight", marks: [:after_noon]),
  row("during_the_day", marks: [:needs_hours]),

  // What leaves a sentence in doubt.
  row("not never longer cancelled canceled instead except may might could if unless", means: doubt),
  row("possible possibly or cannot unlikely should would hope hopes end ends ended", means: doubt),
  row("ending stop stops stopped lifted postponed delayed replaces replacing rather", means: doubt),
  row("before since next last every yesterday", means: doubt),
  row("week", means: doubt, hints: [:some_days, :week]),
  row("weekend weekends weekdays", means: doubt, hints: [:some_days]),

  // What loadshedding is called, and what stands for it.
  row("load rotational national current", kind: :name),
  row("power_cuts power_outages", kind: :name),
  row("rolling", kind: :name, role: :name, marks: [:general]),
  row("outages cuts blackouts", kind: :name, role: :name, hints: [:topic]),
  row("shedding", kind: :name, role: :known, hints: [:topic], marks: [:loadshedding]),
  row("loadshedding", kind: :name, role: :known, hints: [:topic], marks: [
    :new_point, :loadshedding,
  ]),
  row("which", kind: :pronoun),
  row("that", kind: :pronoun, role: :joiner, marks: [:refers, :reports]),
  row("it", kind: :pronoun, role: :passed_over, marks: [:new_point]),

  // A stage's verbs, and their helpers.
  row("shall going", kind: :helper),
  row("once_again", kind: :helper, marks: [:adverb]),
  row("being stay stays", kind: :helper, marks: [:helps_suspended]),
  row("anticipated", kind: :helper, marks: [:supply]),
  row("been still expected", kind: :helper, role: :carries_on, marks: [:helps_suspended]),
  row("be", kind: :helper, role: :carries_on, marks: [:joins_lines, :helps_suspended, :timing]),
  row("planned scheduled set", kind: :helper, role: :carries_on, marks: [:ties_day]),
  row("again", kind: :helper, role: :carries_on, hints: [:likewise], marks: [
    :helps_suspended, :adverb,
  ]),
  row("also", kind: :helper, role: :carries_on, hints: [:likewise], marks: [:helps_suspended]),
  row("is are has have", kind: :helper, role: :carries_on, hints: [:verb], marks: [
    :helps_suspended, :new_point,
  ]),
  row("will", kind: :helper, role: :carries_on, hints: [:verb], marks: [
    :joins_lines, :helps_suspended, :new_point,
  ]),
  row("implementing maintain maintained enforced imposed necessary running lasts", kind: :applies),
  row("lasting persist continuing remaining active", kind: :applies),
  row("in_effect in_force in_place in_progress", kind: :applies),
  row("declared run runs needed required", kind: :applies, role: :carries_on),
  row("implement implemented applied", kind: :applies, role: :known),
  row("apply applies", kind: :applies, role: :known, hints: [:topic, :verb, :applies]),
  row("introduced reintroduced reinstated", kind: :starts),
  row("take_effect takes_effect come_into_effect comes_into_effect", kind: :starts),
  row("kick_in kicks_in", kind: :starts),
  row("began started", kind: :starts, hints: [:past]),
  row("start starts begin begins commence commences", kind: :starts, role: :carries_on),
  row("return returns", kind: :starts, role: :carries_on),
  row("commencing", kind: :onset),
  row("as_of with_effect", kind: :onset),
  row("beginning", kind: :onset, role: :carries_on),
  row("effective", kind: :onset, role: :passed_over, hints: [:topic]),
  row("increase increases rise rises reduce decreased drop drops downgraded moved", kind: :changes),
  row("revert reverts reverting", kind: :changes),
  row("further", kind: :changes, marks: [:supply]),
  row("raised escalated lowered move moves", kind: :changes, role: :carries_on),
  row("increased reduced", kind: :changes, role: :carries_on, marks: [:supply]),

  // Who is speaking, and what's being given out.
  row("please note pleased glad happy delighted regret regrets announce announces", kind: :lead_in),
  row("confirms confirmed advise advises advised inform said decided status alert", kind: :lead_in),
  row("as_follows wishes_to wishes_to_confirm to_confirm can_confirm good_news", kind: :lead_in),
  row("inform_the_public advise_the_public power_alert the_following_applies", kind: :lead_in),
  row("eskom's", kind: :lead_in, marks: [:general]),
  row("eskom we there", kind: :lead_in, marks: [:new_point]),
  row("says", kind: :lead_in, marks: [:reports]),
  row("below here", kind: :lead_in, hints: [:lead_in]),
  row("so", kind: :lead_in, role: :joiner),
  row("announced", kind: :lead_in, role: :carries_on, marks: [:ties_day]),
  row("schedule", kind: :lead_in, role: :known, hints: [:topic]),
  row("update", kind: :lead_in, role: :name, hints: [:news], marks: [:ties_day]),
  row("notice", kind: :title),
  row("statement media", kind: :title, hints: [:news]),
  row("outage times", kind: :title, hints: [:topic]),
  row("forecast", kind: :title, role: :carries_on, hints: [:topic]),
  row("outlook", kind: :title, role: :known, hints: [:topic]),

  // Limits and repeats.
  row("entire", kind: :confines),
  row("temporarily", kind: :confines, marks: [:helps_suspended]),
  row("throughout whole", kind: :confines, role: :passed_over),
  row("rest remainder", kind: :confines, role: :passed_over, marks: [:length]),
  row("during only", kind: :confines, role: :passed_over, marks: [:new_point]),
  row("of", kind: :confines, role: :passed_over, marks: [:ties_day, :amid_supply]),
  row("day", kind: :confines, role: :passed_over, marks: [
    :ties_day, :closes_a_when, :length, :hours,
  ]),
  row("all", kind: :confines, role: :passed_over, marks: [:ties_day, :general]),
  row("for", kind: :confines, role: :passed_over, marks: [:ties_day, :new_point]),
  row("and_this_pattern_will_be_repeated", kind: :repeats),
  row("these", kind: :repeats, marks: [:refers]),
  row("same", kind: :repeats, hints: [:likewise, :applies]),
  row("repeat repeats repeated", kind: :repeats, hints: [:repeats]),
  row("pattern", kind: :repeats, hints: [:topic, :applies]),
  row("this", kind: :repeats, role: :passed_over, marks: [:ties_day, :new_point, :refers]),

  // What changes nothing.
  row("sadly fortunately thus consequently accordingly already nationally", kind: :harmless),
  row("countrywide continuously | @", kind: :harmless),
  row("as_announced as_previously_announced as_planned as_scheduled", kind: :harmless),
  row("as_communicated as_previously_communicated as_a_result across_the_country", kind: :harmless),
  row("throughout_the_country by_eskom eskom_said eskom_says", kind: :harmless),
  row("however", kind: :harmless, marks: [:turns_away]),
  row("unfortunately regrettably nationwide", kind: :harmless, role: :carries_on),
  row("currently therefore", kind: :harmless, role: :carries_on, marks: [:helps_suspended]),
  row("sast", kind: :harmless, role: :passed_over, marks: [:closes_a_when]),

  // What's understood only beside certain other words.
  row("with", kind: :link(:brings_in), role: :passed_over, marks: [:new_point]),
  row("as", kind: :link(:before_from), marks: [:new_point]),
  row("up", kind: :link(:before_until)),
  row("extended", kind: :link(:before_until), role: :carries_on),
  row("peak", kind: :link(:after_part_of_day), marks: [:hours]),
  row("effect", kind: :link(:after_at_once), role: :carries_on),
  row("by", kind: :link(:after_thereafter), role: :passed_over, marks: [:new_point]),
  row("whilst", kind: :link(:contrast)),
  row("but", kind: :link(:contrast), role: :joiner, marks: [:turns_away]),
  row("was were", kind: :link(:was), hints: [:past], marks: [:helps_suspended]),
  row("onward indefinitely", kind: :link(:endless), hints: [:onwards]),
  row("onwards", kind: :link(:endless), hints: [:onwards], marks: [:closes_a_when]),
  row("in", kind: :link(:within), role: :passed_over, marks: [:ties_day, :new_point, :amid_supply]),
  row("at", kind: :link(:at), role: :passed_over, marks: [:small, :joins_lines, :new_point]),
  row("o'clock", kind: :link(:after_time), role: :passed_over),
  row("hrs", kind: :link(:after_time), role: :passed_over, marks: [:closes_a_when]),
  row("hours", kind: :link(:after_time), role: :passed_over, marks: [:length]),
  row("a", kind: :link(:am), marks: [:amid_supply]),
  row("am", kind: :link(:am), marks: [:ties_day]),
  row("p", kind: :link(:pm)),
  row("pm", kind: :link(:pm), marks: [:ties_day]),
  row("m", kind: :link(:after_a_or_p)),

  // The rest aren't understood in a stage's sentence, unless they're small. These tell what a
  // line is for.
  row("broke failed tripped lost returned", hints: [:event, :past]),
  row("here's", hints: [:lead_in]),
  row("likewise ditto", hints: [:likewise, :applies]),
  row("too above similar unchanged", hints: [:likewise]),
  row("faults trips communicate updates briefing", hints: [:news]),
  row("unit units breakdown breakdowns repairs maintenance", hints: [:news], marks: [:supply]),
  row("failures generation reserves", hints: [:news], marks: [:supply]),
  row("foreseeable", hints: [:onwards]),
  row("had", hints: [:past]),
  row("repeating recur recurs recurring", hints: [:repeats]),
  row("week's", hints: [:some_days, :week]),
  row("weekend's weekday month weekly", hints: [:some_days]),
  row("days", hints: [:some_days], marks: [:length]),
  row("suspension schedules slots expect", hints: [:topic]),
  row("stage", role: :known, hints: [:topic], marks: [:loadshedding]),

  // These may lead up to a stage's day.
  row("take takes come comes kick kicks force place", role: :carries_on),
  row("into coming early later", role: :passed_over),
  row("power", role: :name, marks: [:general]),
  row("the", role: :passed_over, marks: [:small, :amid_supply]),
  row("on", role: :passed_over, marks: [:small, :joins_lines, :new_point]),

  // These tell how far a reason, a suspension's subject or a line goes.
  row("an", marks: [:amid_supply]),
  row("hour", marks: [:length]),
  row("without within outside across among around near where when just", marks: [:new_point]),
  row("subject pending assuming including", marks: [:new_point]),
  row("replenish rebuild build restore recover conserve preserve save protect", marks: [:purpose]),
  row("manage ration stabilise stabilize balance meet ensure prevent avoid", marks: [:purpose]),
  row("allow enable prepare support assist help", marks: [:purpose]),
  row("-", marks: [:small]),
  row("demand capacity generating supply emergency recovery improvement", marks: [:supply]),
  row("improvements availability performance shortage loss weather system grid", marks: [:supply]),
  row("constraints electricity diesel lower low higher high improved sustained", marks: [:supply]),
  row("sufficient adequate available", marks: [:supply]),
  row("between", marks: [:ties_day]),
  row("restart expire finish", marks: [:timing]),
  row("although though whereas apart excluding provided", marks: [:turns_away]),
])

data Row { words: Text, entry: Entry }

fn row(
  words: Str,
  means: Token = :other,
  kind: Kind = :other,
  role: Role = :unknown,
  hints: [Hint] = [],
  marks: [Mark] = [],
) -> Row {
  Row { words, entry: Entry { means, kind, role, hints, marks } }
}

// This runs as the page is built, so a word that's in two rows stops the build.
fn by_word(rows: [Row]) -> Map<Text, Entry> {
  var found = Map<Text, Entry>()
  for it in rows {
    for written in it.words.words() {
      word = written.replace("_", " ")
      if found.has(word) { panic("a word is in two rows") }
      means: Token = if it.entry.means == doubt { :doubt(word) } else { it.entry.means }
      found[word] = Entry { ..it.entry, means }
    }
  }

  found
}
