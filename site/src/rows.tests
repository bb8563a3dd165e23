// The diesel from end to end, on the example's table and generator, for a week at Stage 3. Unless a
// test says otherwise, it's 11:00 on Monday 1 March, and the tank had 1,200 L at 08:00.
import ./desk { Desk }
import ./helpers { week_desk }
import ./reading/table
import ./rules/diesel { Delivery, Diesel, TankReading }
import ./rules/helpers as times { march }
import ./rules/setup { Generator }
import ./rules/supplier { Supplier }
import ./warnings

data Case {
  desk: Desk,
  reading: TankReading,
  deliveries: List<Delivery> = [],
  supplier: Supplier = Supplier {},
  now: Int,
}

fn usual() -> Case {
  reading = TankReading { at: march("1 08:00"), litres: 1200 }
  Case { desk: week_desk(), reading, now: march("1 11:00") }
}

fn Case.read(self, litres: Int, time: Int) -> Case {
  Case { ..self, reading: TankReading { at: time, litres } }
}

fn Case.delivered(self, litres: Int, time: Str) -> Case {
  Case { ..self, deliveries: [Delivery { id: 1, at: march(time), litres }] }
}

fn Case.for_days(self, first: Int, day_count: Int) -> Case {
  Case { ..self, desk: Desk { ..@desk, first_day: @desk.first_day + first - 1, day_count } }
}

fn Case.cooled(self, cool_down: Int) -> Case {
  Case { ..self, desk: Desk { ..@desk, generator: Generator { ..@desk.generator, cool_down } } }
}

fn Case.sheet(self) -> Sheet {
  (rotation, announcements) =
    (table.read(@desk.table).rotation, desk.announcements_in(@desk.notices))
  setup = @desk.setup(rotation) else panic("the example is complete")
  diesel = Diesel { reading: @reading, deliveries: @deliveries, supplier: @supplier }
  sheet.make(rotation, announcements, setup).with_diesel(rotation, announcements, diesel, @now)
}

fn Case.notes(self) -> List<Text> {
  list(@sheet()).filter(row => row.kind != :run).map(row => "{row.title()}: {row.note}")
}

fn Case.levels(self) -> List<Int?> {
  list(@sheet()).filter(row => row.kind == :run).map(row => row.left)
}

const usual_notes: List<Text> = [
  "Order: 981 L by Mon 1 Mar 16:15, for Tue 2 Mar 16:15 to 17:00.",
  "Order: 1,135 L by Wed 3 Mar 16:15, for Thu 4 Mar 16:15 to 17:00.",
  "Order: 454 L by Thu 4 Mar 16:15, for Fri 5 Mar 16:15 to 17:00.",
  "Short: Below the reserve from Mon 8 Mar 02:35 until 08:00.",
  "Order: 1,362 L by Fri 5 Mar 17:00, for Mon 8 Mar 08:00 to 08:45.",
]

test "a week's orders leave a Short after the weekend, unless the supplier opens on Saturday" {
  (made, levels) = (usual().sheet(), usual().levels())
  expect (made.runs.size, made.litres_burned(), made.litres_added()) == (15, 3405, 3932)
  expect levels[0] == 973 and levels[3] == 1273 and levels[14] == 365
  expect usual().notes() == usual_notes
  six_days = Case { ..usual(), supplier: Supplier { weekdays: [1, 2, 3, 4, 5, 6] } }
  expect six_days.notes()
    == usual_notes[..2] + [
      "Order: 908 L by Fri 5 Mar 16:15, for Sat 6 Mar 16:15 to 17:00.",
      "Order: 1,135 L by Sat 6 Mar 17:00, for Mon 8 Mar 16:15 to 17:00.",
    ]
}

test "an order is gone a minute after its deadline, unless it was booked" {
  expect Case { ..usual(), now: march("1 16:15") }.notes() == usual_notes
  late = Case { ..usual(), now: march("1 16:16") }
  expect late.notes()[..2] == [
    "Short: Below the reserve from Tue 2 Mar 22:24 until Wed 3 Mar 08:00.",
    "Order: 1,435 L by Tue 2 Mar 08:00, for Wed 3 Mar 08:00 to 08:45.",
  ]

  booked = late.delivered(981, "2 16:15")
  expect booked.notes() == ["Delivery: 981 L on Tue 2 Mar 16:15."] + usual_notes[1..]
  expect booked.levels() == usual().levels() and booked.sheet().litres_added() == 2951
}

test "booking all four orders, in any order, leaves the Short and the levels" {
  var case = usual()
  for left in reverse 1..=4 {
    order = list(case.sheet()).filter(row => row.kind == :order)[each(0..left)]
    case.deliveries.push(Delivery { id: left, at: order.from, litres: order.litres })
  }

  expect case.notes() == [
    "Delivery: 981 L on Tue 2 Mar 16:15.",
    "Delivery: 1,135 L on Thu 4 Mar 16:15.",
    "Delivery: 454 L on Fri 5 Mar 16:15.",
    "Short: Below the reserve from Mon 8 Mar 02:35 until 08:00.",
    "Delivery: 1,362 L on Mon 8 Mar 08:00.",
  ]
  expect warnings.about_diesel(case.sheet())
    == ["The diesel runs short. Below the reserve from Mon 8 Mar 02:35 until 08:00."]
  expect case.levels() == usual().levels() and case.sheet().litres_added() == 0
}

test "a delivery has a row until an order that's placed after the sheet's days could come" {
  monday = usual().for_days(1, 1)
  for (case, last, too_late) in [
    (usual(), "9 07:59", "9 08:00"),
    (Case { ..monday, supplier: Supplier { lead_hours: 4 } }, "2 11:59", "2 12:00"),
    (Case { ..monday, supplier: Supplier { lead_hours: 72 } }, "5 07:59", "5 08:00"),
  ] {
    expect case.delivered(100, last).notes().count(it => it.starts_with("Delivery: 100 L")) == 1
    expect case.delivered(100, too_late).notes().all(it => not it.starts_with("Delivery"))
  }
}

test "a sheet of other days has the same plan, as far as it looks" {
  expect usual().for_days(1, 1).notes() == usual_notes[..1]
  expect usual().for_days(3, 2).notes()
    == usual_notes[..3] + [
      "Short: Below the reserve from Mon 8 Mar 02:35 until 08:00. "
        + "Restoring it takes an order that's due after these days: "
        + "1,362 L by Fri 5 Mar 17:00, for Mon 8 Mar 08:00 to 08:45.",
    ]
  expect usual().for_days(3, 2).levels()[0] == 1046 and usual().levels()[4] == 1046
}

test "a delivery counts at its time, as far as it fits, unless it's in the reading" {
  early = usual().delivered(1200, "2 10:00")
  expect early.notes()
    == ["Delivery: 1,200 L on Tue 2 Mar 10:00. 219 L won't fit."] + usual_notes[1..]
  expect early.levels() == usual().levels()

  in_a_run = usual().delivered(1000, "2 21:00")
  expect in_a_run.levels()[3] == 1292
  expect in_a_run.notes()[1] == "Order: 1,116 L by Wed 3 Mar 16:15, for Thu 4 Mar 16:15 to 17:00."

  counted = usual().delivered(300, "1 08:00")
  expect counted.notes() == usual_notes and counted.levels() == usual().levels()
}

test "a low tank runs dry before the first possible fill" {
  low = usual().read(500, march("1 08:00"))
  expect low.levels()[..3] == [273, 46, 0]
  expect low.notes()[..2] == [
    "Short: Below the reserve from Mon 1 Mar 14:11 until Tue 2 Mar 11:00. Empty at Tue 2 Mar 04:22.",
    "Order: 1,500 L by Mon 1 Mar 11:00, for Tue 2 Mar 11:00 to 11:45.",
  ]
  expect low.delivered(1500, "2 15:00").notes()
    == [
      "Short: Below the reserve from Mon 1 Mar 14:11 until Tue 2 Mar 15:00. Empty at Tue 2 Mar 04:22.",
      "Delivery: 1,500 L on Tue 2 Mar 15:00.",
    ] + usual_notes[1..]
}

test "a reading during a run counts from then, and one at its end leaves it with no level" {
  afternoon = Case { ..usual(), now: march("1 15:00") }
  during = afternoon.read(1000, march("1 13:00"))
  expect list(during.sheet())[0].litres == 227 and during.levels()[0] == 872
  expect during.notes()[0].starts_with("Order: 1,082 L by ")
  expect afternoon.read(1000, march("1 14:30")).levels()[..2] == [none, 773]
}

test "a reading is followed for 31 days before the first day, and no longer" {
  for time in ["2027-02-28 18:00", "2027-01-29 00:00"] {
    earlier = usual().read(1200, times.at(time))
    expect earlier.notes() == usual_notes and earlier.sheet().forecast()?.history == :partly_blind
  }

  too_old = usual().read(1200, times.at("2027-01-28 23:59"))
  expect too_old.levels() == List.filled(15, none) and too_old.notes() == []
  expect too_old.delivered(2000, "2 10:00").notes() == ["Delivery: 2,000 L on Tue 2 Mar 10:00."]
}

test "a Short that only an unlisted order can end says so" {
  late = Case { ..usual().read(500, march("1 08:00")).for_days(1, 1), now: march("1 17:01") }
  expect late.notes() == [
    "Short: Below the reserve from Mon 1 Mar 14:11 until Wed 3 Mar 08:00. Empty at Tue 2 Mar 04:22. "
      + "Restoring it takes an order that's due after these days: "
      + "1,500 L by Tue 2 Mar 08:00, for Wed 3 Mar 08:00 to 08:45.",
  ]
}

test "a Short that outlasts the two weeks isn't said to end" {
  past = Case { ..usual().for_days(1, 2), now: march("30 11:00") }
  expect past.notes() == [
    "Short: Below the reserve from Tue 2 Mar 22:24, and not restored by Wed 17 Mar 00:00. "
      + "Empty at Wed 3 Mar 12:35.",
  ]
}

test "a reading from long after the sheet gives it no levels" {
  later = Case { ..usual().read(100, march("30 08:00")), now: march("30 11:00") }
  expect later.levels() == List.filled(15, none) and later.notes() == []
}

test "a cool-down burns more, and the orders and the Short follow it" {
  cooled = usual().cooled(15)
  expect cooled.notes() == [
    "Order: 1,044 L by Mon 1 Mar 16:15, for Tue 2 Mar 16:15 to 17:00.",
    "Order: 992 L by Wed 3 Mar 11:05, for Thu 4 Mar 11:05 to 11:50.",
    "Order: 744 L by Thu 4 Mar 16:15, for Fri 5 Mar 16:15 to 17:00.",
    "Short: Below the reserve from Sun 7 Mar 12:16 until Mon 8 Mar 08:00.",
    "Order: 1,488 L by Fri 5 Mar 17:00, for Mon 8 Mar 08:00 to 08:45.",
  ]
  expect cooled.sheet().litres_added() == 4268
}

test "a reading as the grid comes back still has the cool-down to burn" {
  cooled = Case { ..usual().cooled(15), now: march("1 15:00") }.read(1000, march("1 14:30"))
  expect cooled.levels()[0] == 978 and cooled.notes()[0].starts_with("Order: 1,018 L by ")
}

test "a fill waits until the generator has cooled" {
  friday = usual().cooled(15).for_days(5, 1).read(1200, march("5 08:00"))
  expect Case { ..friday, now: march("5 17:01") }.notes() == [
    "Short: Below the reserve from Sat 6 Mar 19:40 until Tue 9 Mar 10:45. Empty at Sun 7 Mar 04:16. "
      + "Restoring it takes an order that's due after these days: "
      + "1,500 L by Mon 8 Mar 10:45, for Tue 9 Mar 10:45 to 11:30.",
  ]
}

fn Case.runs(self) -> List<Text> {
  list(@sheet())
    .filter(row => row.kind == :run)
    .map(row => "{clock.span_text(Span { from: row.from, to: row.to })}, {row.litres} L")
}

test "a cool-down doesn't bring two outages within the joining limit" {
  var monday = usual().cooled(15).for_days(1, 1)
  monday.desk.notices[0].text = "Stage 6 from 00:00 today until further notice."
  expect monday.runs().last() == "Mon 1 Mar 19:50 to Tue 06:45, 928 L"
  monday.desk.generator.join = 85
  runs = monday.runs()
  expect runs[runs.size - 2..]
    == ["Mon 1 Mar 19:50 to 22:45, 248 L", "Mon 1 Mar 23:50 to Tue 02:45, 248 L"]
}

test "a run is on the sheet even if only its cool-down is" {
  var tuesday = usual().for_days(2, 1)
  tuesday.desk.table = tuesday.desk.table.replace(":30", ":00")
  tuesday.desk.area = 12
  tuesday.desk.notices[0].text = "Stage 1 from 00:00 today until further notice."
  expect tuesday.cooled(15).runs() == ["Mon 1 Mar 21:50 to Tue 00:15, 206 L"]
  expect tuesday.cooled(0).runs() == []
}

// Friday's sheet looks as far as 08:00 on Tuesday the 9th.
fn friday_until(notice_ends: Str) -> Case {
  var friday = usual().for_days(5, 1).read(1200, march("5 08:00"))
  friday.desk.notices[0].text = "Stage 3 from 00:00 today until {notice_ends}."
  Case { ..friday, now: march("5 09:00") }
}

fn Case.doubts(self) -> List<Text> {
  warnings.about_diesel(@sheet()).filter(it => it.starts_with("The diesel may not last"))
}

fn unknown_from(time: Str) -> List<Text> {
  ["The diesel may not last: outages are unknown from {time}."]
}

test "unknown time is warned of if it starts from the sheet's end until as far as it looks" {
  expect friday_until("23:00 on 5 March").doubts() == []
  expect friday_until("23:59 on 5 March").doubts() == []
  expect friday_until("00:00 on 6 March").doubts() == unknown_from("Sat 6 Mar 00:00")
  expect friday_until("07:59 on 9 March").doubts() == unknown_from("Tue 9 Mar 07:59")
  expect friday_until("08:00 on 9 March").doubts() == []
}

test "the first such minute is named, even if it's not in the table and a later one is unknown" {
  var friday = friday_until("12:00 on 8 March")
  friday.desk.add_notice(march("5 07:00"), "Stage 9 from 10:00 until 11:00 on 7 March.")
  expect friday.doubts() == unknown_from("Sun 7 Mar 10:00")

  // Of the sheet's own time, only its last minute takes the warning away.
  friday.desk.add_notice(march("5 07:00"), "Stage 9 from 22:00 until 23:59 on 5 March.")
  expect friday.doubts() == unknown_from("Sun 7 Mar 10:00")
  friday.desk.add_notice(march("5 07:00"), "Stage 9 from 23:00 on 5 March until 00:00 on 6 March.")
  expect friday.doubts() == []
}

test "it isn't warned of if the reading is too old or too late to give a level" {
  friday = friday_until("05:00 on 6 March")
  for (time, has_levels) in [
    ("2027-02-01 23:59", false),
    ("2027-02-02 00:00", true),
    ("2027-03-09 07:59", true),
    ("2027-03-09 08:00", false),
  ] {
    later = Case { ..friday.read(1200, times.at(time)), now: march("9 09:00") }
    expect later.doubts() == if has_levels { unknown_from("Sat 6 Mar 05:00") } else { [] }
  }
}
