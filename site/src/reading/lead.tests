// Whether a day in a stage's sentence is the stage's own.
import random
import ./helpers { evening, on_monday, places_for_news, unheard_of_word, without_unknown_words }

const stray_day =
  "A day in it may not be the stage's. Put it right after the stage, or take it out."

test "a day counts where it opens a clause, or follows the stage, a time or a known word" {
  for wording in [
    "#, Stage 6 @",
    "This #: Stage 6 @",
    "⚡ # - Stage 6 @",
    "However, on # Stage 6 @",
    "Stage 1 until 12:00, and on # Stage 6 @",
    "Stage 1 until Tuesday and on # Stage 6 @",
    "Stage 1 until 12:00, then on # Stage 6 @",
    "Due to the cold on Wednesday, on # Stage 6 @",
    "Stage 6 for # @",
    "Stage 6, #, @",
    "Stage 6 load shedding on # @",
    "Stage 6 @ on #",
    "Stage 6 @, #",
    "Stage 6 @ SAST this #",
    "Stage 6 is expected on # @",
    "Stage 6 will be in effect on # @",
    "Stage 6 will sadly be implemented on # @",
    "Cape Town's loadshedding on # is Stage 6 @",
  ] {
    for day in ["Thursday", "4 March", "Thursday, 4 March"] {
      text = wording.replace("#", day).replace("@", "from 16:00 until 22:00")
      expect (text, on_monday(text).read_as().last()) == (text, "6: Thu 4 Mar 16:00 to 22:00")
    }
  }
}

test "the day of the rugby isn't the stage's" {
  expect on_monday("Stage 6 from 16:00 until 22:00 ahead of the rugby on Sunday.").read_as()
    == ["The words “ahead”, “of” and “rugby” aren't understood here. {stray_day}"]
  expect on_monday("Stage 6 from 16:00 until further notice and will be reviewed on Thursday.")
      .read_as()
    == ["The word “reviewed” isn't understood here. {stray_day}"]
  for text in [
    "Ahead of the cold front on Thursday, Stage 6 will be implemented from 16:00 until 22:00.",
    "Stage 6 from 16:00 until 22:00 and on Tuesday.",
  ] {
    expect on_monday(text).read_as() == [stray_day]
  }

  for text in [
    "Stage 6 loadshedding will be implemented on Thursday from 16:00 until 22:00.",
    "On Thursday, Stage 6 from 16:00 until 22:00.",
    "Stage 6 from 16:00 until 22:00 on Thursday, 4 March.",
  ] {
    expect on_monday(text).read_as() == ["6: Thu 4 Mar 16:00 to 22:00"]
  }

  expect on_monday("Stage 6 from 16:00 until 22:00 due to the cold front on Thursday.").read_as()
    == ["6: Mon 1 Mar 16:00 to 22:00"]
}

// Each has a # for something that the reader has never heard of, and an @ for its day.
const unknown_news: List<Text> = [
  "ahead of the # on @", "for the # @", "as the # starts on @", "with a # expected for @",
  "and will be # on @", "prior to the # outage on @", "ahead of the # on Wednesday and @",
  "owing to the # on Wednesday and @", "# @", "# of @'s outages",
]

test "no day moves a stage from behind a word that the reader doesn't know" (seed: u64) {
  var rng = random.new(seed)
  word = unheard_of_word(edit rng)
  day = ["Thursday", "tomorrow", "4 March", "Thursday, 4 March", "04/03/2027"][rng.below(5)]
  times = ["from 16:00 until 22:00", "from 16:00", "daily from 16:00 to 22:00"][rng.below(3)]
  for place in places_for_news {
    for news in unknown_news {
      if news.contains("'s") and day is not "Thursday" | "tomorrow" { continue }
      text = place.replace("@", times).replace("#", news.replace("#", word).replace("@", day))
      reason = if news.starts_with("ahead of the # on Wednesday") {
        "It has too many days for one stage."
      } else {
        stray_day
      }

      expect (text, without_unknown_words(on_monday(text).read_as())) == (text, [reason])
    }
  }
}

test "after its stage, a day that's only tacked on is flagged" {
  for link in [" and", ", and on", " &", " plus", " like", " as on", " for the rugby, on"] {
    expect without_unknown_words(on_monday("{evening}{link} Tuesday.").read_as()) == [stray_day]
  }

  expect on_monday("{evening}, and on Tuesday, Stage 4 from 05:00.").read_as() == [stray_day]
}
