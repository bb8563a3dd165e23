// Where a period ends, whether its notice gives an end or leaves it open.
import random
import ../rules/clock { forever, minutes_a_day }
import ../rules/helpers as rules { at, march }
import ../rules/spans { Span }
import ../rules/timeline
import ../warnings
import ./helpers { on_friday, on_monday, ways_to_start_now, when }
import ./notice { Reading }

test "a period that ends on the weekday and at the time that it starts is a whole week" {
  expect on_monday("Stage 6 from 16:00 on Tuesday until 16:00 on Tuesday.").outcome()
    == ["6: Tue 2 Mar 16:00 to Tue 9 Mar 16:00", "16 runs, 7202 L"]
}

test "a suspension for one day ends with it, though it says “now”" {
  expect on_monday("Loadshedding will now be suspended on Wednesday.").outcome()
    == ["0: Wed 3 Mar 00:00 to Thu 00:00", "13 runs, 2951 L"]
  expect on_monday("Loadshedding will now be suspended from Wednesday.").outcome()
    == ["0: Wed 3 Mar 00:00 until further notice", "4 runs, 908 L"]
  expect on_monday("Loadshedding is now suspended until Wednesday.").outcome()
    == ["0: Mon 1 Mar 11:00 to Thu 4 Mar 00:00", "9 runs, 2043 L"]
}

test "a suspension that has just ended doesn't last another day" {
  reading = notice.read("Loadshedding is suspended until 16:00.", at("8 16:05"))
  expect reading.statements == []
  expect reading.unread.map(it => it.reason)
    == ["16:00 has just gone by. Check the time of issue, or give the date that it ends on."]
}

test "an end that went by within six hours isn't put off by a day or a week" (seed: u64) {
  var rng = random.new(seed)
  issued = at("8 00:00") + rng.below(minutes_a_day)
  ago = [0, 360, 361, rng.below(minutes_a_day)][rng.below(4)]
  for (end, days_on) in [(clock.time_text(issued - ago), 1), (when(issued - ago), 7)] {
    for opening in ways_to_start_now {
      text = "{opening.replace("#", "1")} until {end}"
      reading = notice.read(text, issued)
      expect (text, reading.statements.map(it => it.span.to))
        == (text, if ago <= 6 * 60 { [] } else { [issued - ago + days_on * minutes_a_day] })
      expect reading != Reading {}
    }
  }
}

test "a stage with no end lasts until the next, and doesn't come back after it" {
  expect on_friday("Stage 2 with immediate effect. Stage 4 from 16:00 to 22:00.").periods()
    == ["2: Fri 8 Jan 10:00 to 16:00", "4: Fri 8 Jan 16:00 to 22:00"]
  expect on_friday("Stage 6 from 12:00").periods() == ["6: Fri 8 Jan 12:00 until further notice"]
}

test "a suspension from the evening ends when the next morning's stage starts" {
  expect on_friday("Suspended from 22:00, then Stage 4 from 05:00 until 16:00.").periods()
    == ["0: Fri 8 Jan 22:00 to Sat 05:00", "4: Sat 9 Jan 05:00 to 16:00"]
}

test "periods that give only their starts each last until the next, or are flagged" (seed: u64) {
  var rng = random.new(seed)
  issued = at("8 10:00") + rng.below(7) * minutes_a_day
  var starts = [issued + (1 + rng.below(140)) * 60].list(), are_all_linked = true
  var text = "Stage 1 from {when(starts[0])}"
  for stage in 2..3 + rng.below(3) {
    from = starts[stage - 2] + (1 + rng.below(23)) * 60
    link = [", then", ", followed by", ". Thereafter,", "."][rng.below(4)]
    if link == "." { are_all_linked = false }
    start = if link != "." and rng.chance(0.5) { when(from) } else { clock.time_text(from) }
    text.add("{link} Stage {stage} from {start}")
    starts.push(from)
  }

  reading = notice.read(text, issued)
  if not are_all_linked and not reading.unread.is_empty() { return }
  expected =
    List.filled_by(starts.size, i => Span { from: starts[i], to: starts.get(i + 1) else forever })
  expect (text, reading.statements.map(it => it.span)) == (text, expected)
}

test "a flagged sentence doesn't end the period before it, and the sheet warns" {
  text = "Loadshedding is suspended from 12:00. Stage 4 from 16:00 for most customers."
  expect on_monday(text).outcome() == [
    "0: Mon 1 Mar 12:00 until further notice",
    "The words “for”, “most” and “customers” aren't understood here.",
    "0 runs, 0 L",
  ]
  expect warnings.about_notices(on_monday(text).desk().notices)
    == ["This sheet leaves out 1 sentence of notice 2 that couldn't be read."]
}

test "a stage that's given a start, and then remains until an end, has just that time" {
  for (first, again) in [
    ("Loadshedding is suspended", "will remain suspended"),
    ("Stage 4", "Stage 4 will continue"),
  ] {
    for start in ["now", "with immediate effect", "at 08:00", "from 12:00", "from Wednesday"] {
      for end in ["until 22:00", "until 04:00", "until Friday"] {
        whole = on_monday("{first} {start} {end}.").reading().announcements(0)
        for link in [" and ", ", and ", ". "] {
          text = "{first} {start}{link}{again} {end}."
          found = on_monday(text).reading().announcements(0)
          for minute in march("1 00:00")..march("8 00:00") by 30 {
            expect (text, timeline.stage_at(found, minute))
              == (text, timeline.stage_at(whole, minute))
          }
        }
      }
    }
  }
}

test "a suspension that's said to remain until a time ends then" {
  expect on_monday(
    "Loadshedding will be suspended from 12:00 and will remain suspended until 16:00."
  ).outcome() == ["0: Mon 1 Mar 12:00 to 16:00", "14 runs, 3178 L"]
}

test "“onwards” is understood just where a period is placed as open" {
  for (times, is_open) in [
    ("at 16:00", true), ("from Tuesday", true), ("now", true), ("immediately", true),
    ("on Tuesday", false), ("now on Tuesday", false), ("from 16:00 until 22:00", false),
  ] {
    ends = on_monday("Stage 6 {times}.").reading().statements.map(it => it.span.to)
    expect (times, ends == [forever]) == (times, is_open)
    expect (times, on_monday("Stage 6 {times} onwards.").flags() == []) == (times, is_open)
  }
}
