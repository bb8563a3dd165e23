// Words that aren't understood, and the usual wordings, which have none.
import random
import ./helpers { any_script, on_monday, unchanged, unheard_of_word }

// The text is in the answer, so that a failure shows it.
fn expect_named(word: Str, text: Str) {
  flag = on_monday(text).flag()
  expect (if flag.contains("“{word}”") { "named" } else { "{text} {flag}" }) == "named"
}

// Each of these has no reason in it. Every word counts from the bar on, and those that are tied by
// a line make one name, time or date.
const usual_sentences: List<Text> = [
  "| Loadshedding is suspended until further notice.",
  "| Load-shedding has been temporarily suspended until 16:00 this afternoon.",
  "| Eskom is pleased to announce that loadshedding will be suspended from 12:00 until 16:00 today.",
  "| Please note that there will be no_load_shedding on Tuesday.",
  "| No_loadshedding is expected for the rest of today.",
  "| Eskom has suspended loadshedding with effect from 22:00 tonight.",
  "| Loadshedding will continue to be suspended daily from 05:00 to 16:00 until Friday.",
  "| Monday,_1_March_2027: As a result, loadshedding remains suspended until 05:00 on Friday.",
  "| Outlook for Tuesday: No_loadshedding: 05:00 - 16:00",
  "| Tuesday's loadshedding is suspended.",
  "| Stage_4 will run until 16:00 and will then be suspended until 22:00.",
  "| Loadshedding will be suspended at midnight, and Eskom will implement Stage_2 from 16:00 on Tuesday.",
  "It is with great regret that Stage_6 | loadshedding will be implemented continuously until Friday.",
  "Stage_3 | will continue to be implemented until 05:00 on Tuesday, as previously communicated.",
  "Stage_4 | will be maintained until 16:00, whereafter it will be reduced to Stage_2 until 22:00.",
  "Stage_2 | rotational loadshedding will start at 16:00 and remain in effect until 5_am on Friday.",
  "Stage_2 | will be implemented overnight from 22:00 until 05:00, with Stage_1 from 05:00 onwards.",
  "City customers will be on Stage_3 | from 16:00 until 22:00 SAST this Thursday.",
]

test "an unheard-of word is named wherever it counts, and the sentence isn't used" (seed: u64) {
  var rng = random.new(seed)
  word = unheard_of_word(edit rng, any_script)
  for sentence in usual_sentences {
    (free, some(rest)) = sentence.cut('|') else panic("it has a bar")
    counted = rest.trim().split(' ').list().map(it => "{it}")
    expect on_monday("{free}{rest}".replace("_", " ")).periods() != []
    for at in 0..counted.size {
      text = "{free}{counted[..at].join(" ")} {word} {counted[at..].join(" ")}".replace("_", " ")
      expect_named(word, text)
    }
  }
}

test "a word that's understood in one place is flagged where it would be passed over" {
  for (text, word) in [
    ("Loadshedding is suspended and will return at 16:00.", "return"),
    ("Loadshedding is suspended, and will be implemented at 16:00.", "implemented"),
    ("Loadshedding is suspended today, loadshedding from 16:00.", "loadshedding"),
    ("Loadshedding is suspended, starting again at 16:00.", "again"),
    ("Loadshedding continues until 22:00 and is suspended on Tuesday.", "continues"),
    ("Loadshedding was to be suspended today.", "was"),
    ("No loadshedding will be suspended on Tuesday.", "no loadshedding"),
    ("Power is suspended until Friday.", "power"),
    ("Loadshedding is suspended until Friday due to low demand in Gauteng only.", "only"),
    ("Loadshedding is suspended until Friday due to low demand and covers hospitals.", "covers"),
    ("Is loadshedding suspended until Friday?", "is"),
    ("Loadshedding is suspended for the public until Friday.", "for"),
    ("Loadshedding is suspended at Eskom until Friday.", "eskom"),
    ("Loadshedding is suspended from 12:00 for today.", "for"),
    ("Loadshedding is suspended from 12:00 today only.", "only"),
    ("From 12:00 Stage 4 is suspended all day.", "all"),
    ("For Tuesday only: suspended from 12:00.", "only"),
    ("Loadshedding is temporarily suspended from 12:00.", "temporarily"),
    ("Loadshedding is suspended from 22:00 overnight.", "overnight"),
    ("Loadshedding is suspended from 14:00 through the night.", "through"),
    ("Loadshedding is suspended from 12:00 to this Thursday.", "to"),
    ("Loadshedding is suspended from 12:00 - this Thursday.", "this"),
    ("Loadshedding is suspended from 9:00 this evening until 05:00 on Tuesday.", "this evening"),
    ("Loadshedding is suspended from 09:00 p.m.", "p"),
    ("Loadshedding is suspended at night from 22:00 until Friday.", "at"),
    ("Loadshedding is suspended after Tuesday.", "after"),
    ("Loadshedding is suspended on Tuesday after hours.", "after"),
    ("Loadshedding is suspended on Tuesday as far as units are concerned.", "far"),
    ("Loadshedding is suspended from 12:00 while repairs continue.", "repairs"),
    ("Loadshedding is suspended from 12:00, due to return on Tuesday.", "due"),
    ("Loadshedding is suspended from 12:00 due to low demand for the rest of the day.", "for"),
    ("Loadshedding is suspended due to low demand and restarts from 16:00.", "restarts"),
    ("Loadshedding is suspended → 16:00.", "→"),
    ("Wednesday's loadshedding is suspended until Friday.", "wednesday's"),
    ("The loadshedding forecast is suspended until Friday.", "forecast"),
    ("No loadshedding schedule until Friday.", "schedule"),
    ("Hospitals on Tuesday: no loadshedding", "hospitals"),
    ("Tuesday if possible: no loadshedding", "if"),
    ("Stage 6 starts on Tuesday.", "starts"),
    ("Stage 6 until Friday, and starts at 16:00.", "starts"),
    ("Stage 6 on Tuesday onwards.", "onwards"),
    ("Stage 6 will be reduced at 16:00.", "reduced"),
    ("Stage 6 is due to start on Tuesday from 16:00.", "due"),
    ("Stage 6 from 16:00 on Tuesday until 22:00 following day.", "following"),
  ] {
    expect_named(word, text)
  }
}

test "a sentence that repeats a suspension has to be understood in full" (seed: u64) {
  var rng = random.new(seed)
  word = unheard_of_word(edit rng, any_script)
  repeat = "This pattern will be repeated daily"
  for (first, is_checked) in [("Suspended", true), ("Stage 4", false)] {
    text = "{first} from 12:00 until 16:00. {repeat}"
    expect on_monday("{text} until Friday.").reading().statements.map(it => it.days) == [5]
    reading = on_monday("{text} for {word} until Friday.").reading()
    expect reading.statements.map(it => it.days) == [if is_checked { 1 } else { 5 }]
    expect reading.unread.any(it => it.reason.contains("“{word}”")) == is_checked
  }
}

test "more of the usual wordings give their periods with no flag" {
  for text in [
    "Due to lower demand loadshedding will be suspended @.",
    "With the improvement in generation capacity, loadshedding is therefore suspended @.",
    "Loadshedding will be suspended @ because demand is low and units have returned.",
    "Eskom can confirm that @, loadshedding will be suspended.",
    "POWER ALERT: Loadshedding is suspended during the day @.",
    "Stage 2 will be implemented by Eskom during the afternoon peak @.",
    "Stage 2 is to be implemented as @ to further replenish the reserves.",
    "Stage 2 will take effect @ in the afternoon, due to low reserves, and the need for repairs.",
  ] {
    found = on_monday(text.replace("@", "from 12:00 until 16:00")).periods()
    expect (text, found)
      == (text, ["{if text.starts_with("Stage") { 2 } else { 0 }}: Mon 1 Mar 12:00 to 16:00"])
  }
}

test "Eskom's usual wordings are read with no flag" {
  for opening in [
    "Eskom is pleased to announce that",
    "Due to lower demand and the recovery of three generating units,",
  ] {
    expect on_monday("{opening} loadshedding will be suspended from 12:00 until 16:00 today.")
        .outcome()
      == ["0: Mon 1 Mar 12:00 to 16:00", "14 runs, 3178 L"]
  }

  expect on_monday(
    "As a result of improved generation capacity, loadshedding will remain suspended until 16:00 on Tuesday."
  ).outcome() == ["0: Mon 1 Mar 11:00 to Tue 16:00", "12 runs, 2724 L"]
  expect on_monday(
    "Loadshedding is suspended with immediate effect until 16:00, when Stage 2 will resume until 05:00 tomorrow morning."
  ).outcome()
    == ["0: Mon 1 Mar 11:00 to 16:00", "2: Mon 1 Mar 16:00 to Tue 05:00", "13 runs, 2951 L"]
  expect on_monday(
    "Eskom regrets to inform the public that Stage 4 loadshedding will be implemented from 16:00 until 05:00 on Wednesday to replenish the emergency reserves."
  ).outcome() == ["4: Mon 1 Mar 16:00 to Wed 3 Mar 05:00", "16 runs, 3632 L"]
  expect on_monday(
    "Stage 6 will unfortunately be implemented nationwide from 16:00 until 22:00, followed by Stage 4 which will continue until 05:00 on Wednesday."
  ).outcome()
    == ["6: Mon 1 Mar 16:00 to 22:00", "4: Mon 1 Mar 22:00 to Wed 3 Mar 05:00", "16 runs, 3632 L"]
}

test "a sentence with a word that isn't understood is flagged by that word, and changes no run" {
  for (text, word) in [
    ("Stage 6 will continue into Thursday.", "into"),
    ("Loadshedding will be suspended from 12:00 for the rest of the day.", "rest"),
    ("Stage 6 from 16:00 on Tuesday until 22:00 the following day.", "the following"),
    ("There will be no loadshedding exemptions until further notice.", "exemptions"),
    ("There is no guarantee that loadshedding will be suspended on Tuesday.", "guarantee"),
    ("Loadshedding is suspended for public hospitals until further notice.", "hospitals"),
    ("Stage 2 load curtailment will be implemented from 16:00 until 22:00.", "curtailment"),
  ] {
    expect (text, on_monday(text).flag().contains("“{word}”")) == (text, true)
    expect on_monday(text).totals() == unchanged
  }
}
