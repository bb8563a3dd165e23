# Blackout Run Sheet

This page is for someone who keeps a site powered through South African load shedding. You paste
your rotation table, and then each notice as it comes. The page tells you when to start and stop the
generator, how much diesel that burns, when to refuel or order, and what the newest notice changed.

It has no server, and keeps what you enter in your browser. It's written in Stet, whose pages are
experimental, and it has been tried only in Chromium. To open it, run `stet run --watch` and go to
http://127.0.0.1:8080.

## Make a run sheet

The page opens on a made-up example. Press **Clear the example**, and follow these steps, which work
on any day.

1. Press **Paste table**, paste this, and press **Use this table**. Days of the month go across,
   time slots go down, and the cells hold area numbers.

   ```
   Day          1  2
   Stage 1
   00:00-06:00  1  2
   06:00-12:00  2  3
   12:00-18:00  3  4
   18:00-00:00  4  1
   Stage 2
   00:00-06:00  3  4
   06:00-12:00  4  1
   12:00-18:00  1  2
   18:00-00:00  2  3
   ```

2. Choose **Area 3**, and answer **Yes**, since higher stages include the lower ones.
3. Press **Paste a notice**, and paste this. Set **Issued on** to 1 March 2027, and **Issued at** to
   00:00. Check the two periods under **Read as**, and press **Save notice**.

   ```
   Stage 1 from 00:00 today until 05:00 on Tuesday. Thereafter, Stage 2 until further notice.
   ```

4. Press **Edit fuel**. Enter 60 litres an hour, a tank of 1000 litres, 900 litres before run 1 and
   a reserve of 100, and press **Save fuel**. Leave the warm-up at 10 min, the cool-down at 0 min,
   and the gaps to run through at 1 h 30 min.
5. Above the chart, set the first day to 1 March 2027, press **Go** if it appears, and choose
   **2 days**.

The sheet then has three runs, which burn 1,110 L in all.

| Run | Start | Stop | Grid off | Running | Fuel | Tank after |
|-|-|-|-|-|-|-|
| Run 1 | Mon 1 Mar 11:50 | 18:00 | 12:00–18:00 | 6 h 10 min | 370 L | 530 L |
| Run 2 | Tue 2 Mar 05:50 | 12:00 | 06:00–12:00 | 6 h 10 min | 370 L | 160 L |
| Run 3 | Tue 2 Mar 17:50 | Wed 00:00 | 18:00–00:00 | 6 h 10 min | 370 L | 630 L |

It also tells you to add 840 L before run 3, which would otherwise go into the reserve. You can
copy, print or download the sheet, and **Step by step** shows how any day was worked out.

To see what diesel to order and by when, enter a reading of the tank under **Diesel**, with any
deliveries and your supplier's terms. Press **Book** on an order once you've placed it.

## What is proved, and what is only tested

The main rules are proved for every input, starting from the table and the notices as they were
read. The newest notice wins, the generator is running whenever your area is off, and time with no
notice is shown as unknown. For the outages that are known, the sheet's levels keep the tank's
reserve, or it says that they don't. Every run that changes is listed. The rules below that are
headed **Proved** say exactly how far each of these goes.

Reading a table or a notice is only tested. A misread notice gives a wrong sheet, so check **Read
as**, and see [Known limits](#known-limits). It's also only tested that what you enter reaches the
rules, and that their answers reach the page. That takes in the totals, dates and the clock, saving,
Undo, the words and figures of each row and warning, and all that's drawn, copied, printed or
downloaded.

The proofs say nothing of a call that panics, and they trust the code that gives a date its day of
the month. The tests compare the sheet and the diesel with plain models that go a minute at a time.
Their tables and notices are made up in the style of real ones, and none was copied from a
municipality or Eskom.

## The rules

Any rule that isn't headed **Proved** is only tested. All times are South African (UTC+2), wherever
the device is.

### Reading a table

A row that can't be read is reported, and has to be mended before the table can be used. A new table
asks again whether higher stages include the lower ones.

- A line with a stage and nothing else is a heading, even if it has empty cells. A row with no
  readable times and nothing in its cells may be passed over.
- Times have to be on the 24-hour clock. A row is reported if its stage can't be read.
- A row that has lost a cell is reported. So is one that's shorter than the line of days and blank
  under the last day, since a spare blank may have taken the lost cell's place.
- A line with no label whose numbers count up is more days if it's right under the days. Lower down
  it's reported, unless the days had no label either, and it starts as they do or has none of them.
- A day that's lost from the lines of days gives no other day the wrong areas. So a line of days
  that's right under another is reported unless it counts on from it.
- Days that start after the 1st may have lost their first. So a line of days under them is reported
  if it starts further left, and so is a row that has more cells, even blank ones.
- The days need no label, since published tables often have none. Without one, a row that has lost
  its times, and whose areas count up just as more days would, is taken for days.

**Proved:** There's a warning of missing rows just when one of the table's days has an hour or more
on end with no row at any stage. Every such stretch is found, from its start to its end.

**Only tested:**

- One warning names each such stretch once, beside the table and on every form of the sheet. The
  table is still used. One that has no slots at night is warned of too, but a day with no row at all
  is "Not in the table".
- A row that runs past midnight covers the early hours of its own day's clock. Stretches of under an
  hour aren't added up, and pass for quiet.
- A stage with fewer rows than the others is warned of. Otherwise, a stage's lost row passes for
  quiet if another stage has its hours.

### Reading a notice

The page knows common English wordings, and uses a notice's periods without asking you to confirm
them. A heading, or a sentence that says when a stage applies or repeats, is followed or flagged.
Both are known by their words and punctuation, so an unusual one can still be missed.

A flagged sentence is shown under its notice, and isn't used, so a period that it would have ended
goes on until it's mended. One warning names all such notices, on every form of the sheet.

#### Words

- A sentence is flagged for a word that the page doesn't understand, and the flag names it. Every
  word counts in one that suspends loadshedding, with those of a heading on its line, and in one
  that repeats a suspension daily. In any other, they count from its first stage.
- A word is understood only if the page acts on it, or if it can't change the stage, its times or
  whom it's for where it stands. So "for Tuesday" is understood, but not in "from 12:00 for
  Tuesday", and "this evening" isn't beside 9:00. "Stage 6 starts on Tuesday" is flagged, for want
  of a time.
- "Until" is never passed over, even in a reason, a heading or other news. It has to give a period
  its one end, with the time or the day right after it, or its sentence is flagged.
- "Suspended" has to be said plainly of loadshedding or a stage, or stand by itself. It's flagged if
  it's said of something else, such as "the outage on Tuesday", is hedged, or is for hours such as
  "during the day". Plain "power cuts" and "outages" are taken to be loadshedding.
- A sentence that has am or pm is flagged if it also has a time from 1:00 to 12:59 with neither and
  no leading zero, as "from 4:00 to 10:00 pm" does. With no am or pm, "4:00" is 04:00.
- A sentence is flagged if it has "Level" and a number that isn't a stage's, a time or a date.
- "From Stage 4 to Stage 6" announces Stage 6 alone. "To Stage 6 from Stage 4" is flagged.

#### Reasons and other news

- A reason may say anything. It opens with words such as "due to", "as a result of", "because" or
  "to replenish", and runs to a comma, a time or the stage, or on through a list with "and". After
  its stage, it ends at "but", "only for" and the like. If no comma parts it from a suspension that
  follows, it may have only common words about supply and demand.
- Even in a reason, a word such as "not", "may" or "last" is flagged, and so is a time.
- A stage's sentence is flagged if it also dates other news, as "after two units tripped on
  Thursday" does, or tells of a weekday gone by. A day after "due to" is passed over.
- In a stage's sentence, a day counts only if it opens the sentence or its clause, or follows the
  stage, a time, a date or a known word such as "implemented" or "until", passing over "on", "is
  expected" and the like. Otherwise the sentence is flagged, as for "ahead of the rugby on Sunday".
  Before the stage, the day in "Sunday's rugby" is passed over.

#### Line breaks

A line that starts with a small letter goes on from an unfinished sentence above it, even past a
blank line. A sentence is finished by ".", "!" or "?".

- A list keeps its lines, even in small letters. Its lines start afresh with a stage, a day or a
  time, under a heading or a whole line. A day alone on its line is a heading if a stage opens the
  next line, unless it has a full stop, or is in small letters between lines with capitals.
- Any other break ends the sentence, unless the line ends in "from", "until", "till", "to", "on",
  "at", "and", "will", "be", "then", "thereafter" or "followed by". So a sentence that's wrapped
  before a capital, a digit or a mark such as ">" can be misread with no flag. A "Tuesday" that's
  wrapped onto the next line may be lost, and so may the subject of a "SUSPENDED" there.

#### Headings

- A heading that names one day gives it to the lines below, up to the next heading. Under one that
  doesn't come to one day, such as "Saturday and Sunday", each line that needs the day is flagged.
  A heading for a later day is flagged if no stage follows it.
- A line that names a day is a heading if it ends in a colon, says "as follows" or reads like a
  title. A day in news or in a reason, as in "Two units broke down on Sunday.", heads nothing.
- A doubtful line, which may or may not be a heading, also stops the lines below it that need a day.
  "City customers on Tuesday, 2 March" and "Loadshedding update 1/2" are two. Put one day alone on
  that line, or remove the line if it's no heading. The flags say how to mend it.

#### Starts and ends

- A stage with a start and no end lasts until its notice's next one, or until further notice.
  If the next gives only an earlier time of day, that's on the day after if it says "then", and is
  flagged if it doesn't. If the next says that the same stage "remains until" some time, that's its
  end. "Until Friday" includes Friday.
- Where a day says when a period starts, "now" changes nothing. That goes for a heading's day too,
  even if it's today's date. "From now", and "with immediate effect" today, still have no end.
- A period with no start follows the one before it. It's flagged if, without that one, it would end
  by that one's start. If it ends on a weekday, that goes for every period above it under its
  heading. "Thereafter", "then", "followed by" and "until 16:00, when" settle it, and a stage that
  "remains" or "continues" is already under way.
- A start is right where the previous period ends if it gives that weekday and time, or gives just
  that time after "thereafter", "then" or "followed by".
- Otherwise "from 05:00 until 16:00 on Sunday" is all on Sunday, while "from 16:00 until 05:00 on
  Sunday" starts on the day that the notice is talking about.
- Where a notice's own periods overlap, the later one wins, but a stage that "continues" or
  "remains" gives way. A period that would be wiped out altogether is flagged.

The words can't always settle which day or week is meant. The page then goes by these rules, which
can be wrong, so check **Read as**, and add the day or the date to the notice if it is.

- **A weekday** is the first such day from the day of issue, so on a Monday, "Monday" is today.
  After "thereafter" it counts from the previous period's last day, and a heading for the day after
  the last heading's is that day.
- **A start with only a time** is on the day that the period before it started, unless another rule
  places it. Where that's today, or there's no period before it, it's today's if it's at most 6
  hours before the time of issue, and tomorrow's if it's over 12. In between it's flagged, unless
  the period is a day at most and is still under way. A daily pattern starts today, and so does a
  list under today's heading. Under today's date or weekday, a longer period that started over 12
  hours ago is flagged.
- **A list's line after midnight** stays on its list's own day, unless it starts just as the line
  above ends, which takes the list on a day. After "Stage 4: 22:00 - 05:00", "Stage 2: 06:00 -
  16:00" isn't the next morning.
- **An end with only a time,** or a time and a weekday, is the next such time. If the period has no
  start, and that time went by at most 6 hours before the time of issue, it's flagged.

#### Daily patterns

"Daily", "nightly", "every day" and "every night" repeat a period, for 62 days at most. Any other
sentence that repeats the stages, or takes them to other days, is flagged.

A sentence that names no stage, and repeats the pattern daily, repeats **the 24 hours that end with
the last period before it**. Every period that reaches into them is repeated, or the sentence is
flagged, and the time of issue never becomes the start of a period on a later day.

- A period that starts before those 24 hours and reaches into them is repeated for the part inside.
- One that starts within them only because that's the time of issue is repeated from the beginning
  of the 24 hours.
- The periods as first announced stay as they are. **Read as** shows them, and the repeated hours.
- If a period that has to be cut or stretched is the only one, or there's a break between it and the
  next, the sentence is flagged. One that starts at the time of issue always counts as stretched.
- Where periods overlap, the sentence is flagged if the later days would lose an earlier period,
  bring back one that's wiped out, or change stage at the time of issue.
- A period that goes on past the 24 hours, or is already daily, is left as it is if it lasts through
  the pattern's last day. Otherwise the sentence is flagged, so no period outlives its own end.
- Where "daily" is in the stages' own sentence, only those stages repeat. They have to fit in 24
  hours, and one that starts at the time of issue follows the same rule.
- With "until Thursday", each period last starts on Thursday. The weekday counts from the first
  period that isn't cut or stretched.

### Stages and outages

**Proved:**

- Each minute has the stage from the newest notice that covers it, so a newer notice changes no
  other minute. The newest goes by the time of issue that you give, and in a tie by the last paste.
- Pasting, correcting or removing a notice leaves the others as they are.
- The outages are exactly the minutes that the area is off, as far as a day beyond the sheet, and no
  minute counts twice. A slot is an outage from when its stage applies until its own end, even past
  midnight, and even if a notice drops or suspends the stage meanwhile.
- A minute of the sheet is listed as unknown just when no notice covers it, and as "Not in the
  table" just when its stage needs rows that the table lacks that day.

Time that's unknown or not in the table is called *blind* below. Only the outages that are known
count in it, so the tank's levels can be too high there. A slot that began in it could run on past
its end, where it's shown as quiet, and both kinds of row say so.

### Runs

The cool-down is 0 to 60 minutes, and starts at 0. It's part of its run for all purposes, so a run
is on the sheet even if only its cool-down is.

**Proved:**

- Whenever the area is off on the sheet's days, the generator is running. It started at least the
  warm-up before, and goes on for at least the cool-down after. The same holds of an outage beyond
  those days, if its warm-up or its cool-down reaches into them.
- No run is for nothing. Each starts just the warm-up before a minute that's off, and stops just the
  cool-down after one.
- On the sheet's days, a gap between two outages is run through just when it's within the joining
  limit, or no longer than the cool-down and the warm-up together. Runs never overlap.
- A run's fuel is its whole length times the one rate, rounded up.
- The sheet has a row for each of its runs, refuellings, orders, deliveries, Shorts and blind times.
  It has no other rows, and they're in time order. A run's row has that run's start, stop, fuel and
  level.

**Only tested:**

- Gaps are run through in the same way before and after the sheet's days.
- A run that crosses either end of the sheet is listed and fuelled whole, as far as a day beyond.
  The sheet warns if one may go on further.
- The tank burns nothing outside the runs, a run's "Grid off" times are its outages, and no row is
  listed twice.

### Diesel, without a reading

A refuelling fills the tank at any hour and takes no time, and a run that outlasts a full tank is
topped up as it goes, even in its cool-down. Deliveries aren't counted, and the level has to be
entered again when you move the first day.

**Proved:**

- If you refuel as the sheet says, no run starts with more than the tank holds or ends below the
  reserve. Fuel is added only when a run would go into the reserve.
- "Refuel while running" is due within its run, at the last minute that the reserve is still whole.
  A run without it lasts to its end.

### Diesel, with a reading

A *fill* is a visit by the supplier that the sheet plans, and a *Short* is a stretch below the
reserve. It's **proved** that the reading, the deliveries and the supplier's terms change no run.

#### The reading

- It can't be in the future or above the tank's size, and the tank can't be made smaller than it.
- It replaces "Litres before run 1". If the tank is made smaller than that hidden figure, the figure
  is lowered to its size.
- There's a warning if any time between the reading and the first day is blind.
- A reading over 31 days before the first day is too old. It gives no fills, and a warning, and
  deliveries are listed without what won't fit.
- There are no levels, and the tank's chart has no line, with a reading that's too old or is from
  when the sheet has stopped looking.

#### The level

**Proved:**

- Unless the reading is too old, the level counts the fuel for the sheet's runs, and for every
  outage with its warm-up and cool-down, from the reading until two weeks after the sheet. The sheet
  never looks further than that.
- It gains no fuel but the deliveries after the reading, and fills that are possible. An earlier
  delivery is already in the reading.

**Only tested:**

- Within a run, the fuel burned so far is rounded up, counted from its start or from the reading.
  The level stops at 0. A run that ends by the reading shows no level.
- A delivery counts at its time, even during a run or after hours. What doesn't fit is left out,
  and isn't in the file's "Litres added".
- A run's level is from before any delivery in the minute that it stops.

#### Fills and orders

A fill is *possible* if all of it is within the supplier's hours, with the generator off, and its
deadline isn't past. It fills the tank at its start, after any delivery at that minute. The supplier
takes orders through the minute that it closes, which is 23:59 at the latest.

**Proved:**

- An order's deadline is the last time within the supplier's hours that leaves the lead time, and
  its litres are what fills the tank.
- No fill is planned during an outage or its cool-down, even if the outage ended before the reading.
- A run is short only at minutes when no choice of possible fills would have prevented it.

It's **only tested** that booking an order changes no level, no other order and no Short, and that
just these fills are planned, going forward in time:

1. If a run would be below the reserve, the last possible fill before it, unless that wouldn't raise
   the level at the run's start.
2. If the tank is below the reserve when a fill is possible, that fill, unless a delivery is due by
   the next run's start. With no run to come, any delivery before the two weeks are up counts.

#### How far the sheet looks, and what it lists

**Proved:**

- The sheet looks ahead until an order placed after its days could first come, going by the
  supplier's terms alone, or until its last run's listed stop if that's later. Neither a booking nor
  the clock changes that. With the starting terms, a sheet whose last day is Friday looks as far as
  Tuesday at 08:00.
- It lists an Order for each fill whose deadline is before the sheet ends, which is each that starts
  before it stops looking. It lists each Delivery after the reading that comes by then.
- From the reading until then, a minute is in a listed Short just when it ends below the reserve.
  There's a warning just when a Short is listed.
- It warns that the diesel may not last just when it looks past its days into blind time, and it
  finds the first such minute. It leaves that out if there are no levels, or if its own last minute
  is blind, since that has its row.

**Only tested:**

- A Short runs from the last minute that the reserve is whole, or from the reading, until it's
  restored, and says when the tank is empty. One that outlasts the two weeks says that it's not
  restored. The warning names the first.
- A tank that runs dry is below even a reserve of 0, until fuel comes. One that a run just empties
  hasn't run dry until another run needs it.
- If the order that ends a listed Short has no row, the Short names it. A delivery that ends one
  isn't named.
- The banner goes by the listed orders, and shows only on the sheet's days.
- The tank's chart starts with the sheet, or at a later reading, and goes on as far as the sheet
  looks. It hatches blind time past the sheet's days too, though that has no row.

### Changes

**Proved:**

- Between two sheets, the changes list every run that's new, different or gone, and no other.
- No run is called dropped while the newer sheet has an outage in it, even beyond the sheet's ends.
- A run that has gone is "In doubt" just when some of its time is now "Not in the table", on the
  sheet's days or a day beyond them, and "Dropped" otherwise.

**Only tested:**

- The changes compare the sheet with the same one without its newest notice. Each is listed once,
  and the figures beside them are the differences.
- If all that's left of a run lies beyond an end of the sheet, it's listed as changed, with the
  times that are left, as far as a day beyond.
- With a reading, they say when the first listed deadline, or the start of the first Short, has
  moved, come or gone.

## Known limits

These notices are misread with no flag, so check **Read as**.

- Words before the first stage aren't checked in a sentence that suspends nothing. So a stage that's
  withdrawn or quoted is used, and of lines for "Eskom customers:" and "City customers:" the later
  wins. Nor is a line with no stage checked: "Phase 6" is left out, "For hospitals:" limits nothing
  below it, and "Ahead of the rugby on Sunday:" is a heading for Sunday.
- A reason isn't checked, even if it goes on to say whom a suspension is for. In "It is suspended",
  "it" is always loadshedding.
- "Stage 6 is suspended" suspends all loadshedding, even if Stage 4 is said to remain.
- "Midnight" is the one that ends a day. So a list that starts at "midnight" lands a day late, and
  so does "was suspended at midnight". Write "00:00".
- In "Stage 6 until 22:00, and from 05:00 on Wednesday, Stage 2 …", Stage 6 can take Stage 2's
  start. Write two sentences.
- "Thereafter, loadshedding is suspended on Wednesday" has no end. Give it one.
- Under a statement's own date, a stage with no times can end at midnight, as it does in "Monday, 1
  March 2027: Stage 6 is now in effect." An older notice then takes over. Add "until further
  notice", or the time that it ends.
- A day that's a guess isn't flagged. On a Tuesday, "Monday" is next week's, "until 00:00 on
  Tuesday" is as that day starts, and a day at a sentence's end is only its last stage's.
- A mistyped year is used as it is, and **Read as** doesn't show it.

With a table:

- The advice that both answers on lower stages give the same runs can be false if the table lacks
  the announced stage, as one with only Stage 1 does.
- A slot of an odd length isn't warned of, and nor are lost rows that leave the stages equally
  short.
- A footnote such as "Stage 2 includes Stage 1", under a table from a PDF, can be reported as a row.
  Delete that line.
- A file that isn't UTF-8 is refused as not text.

On the sheet:

- It doesn't say when the evening before it is unknown or not in the table, though a slot from then
  may run into its first day.
- A run is followed only a day beyond it, so a Short later in that run may not be listed. A changed
  run may be cut off there with no warning, and the times that it was at name no days.
- An order that's due this minute moves with the clock, so **Book** may get a later one.
- A booked delivery that comes to fall in a run isn't warned of.
- One whose days have gone by has no warning of that, and may say "none to order".

## The code

`stet test` runs the tests, and `stet prove` proves the claims. These are in `site/src/`:

- `reading/` turns pasted text into values. `notice.stet` lists the steps from a notice's text to
  its periods, and each rule of reading has its own file of tests. To teach the page a word, start
  at `words/dictionary.stet`.
- `rules/` is the pipeline. `sheet.stet` makes the runs, and `forecast.stet` plans the diesel from a
  reading. Most of the claims are here, and the rest are in `desk.stet`, `rows.stet`,
  `comparison.stet` and `warnings.stet`.
- `desk.stet` is what's saved, `state.stet` holds it, and `views/` draws it.
- `model.tests` and `diesel_model.tests` are the plain models. They, and the claims' spec functions,
  are kept apart from the code that they check.

It uses Stet's look, data table, code field, dialogs, tabs, toasts, tooltips, file button and icons.
The charts are drawn by hand, since Stet has no part for them here. Three parts were left:
`diff_view` compares text, where the changes are spans of time; `sortable` isn't needed, since
notices are ordered by their time of issue; and `undo` restores a whole document, which could erase
another tab's notice, so a removed notice comes back by its toast.
