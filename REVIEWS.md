# Reviews

Each review is of the code as it was then. README.md's "Known limits" has what's still open.

## 9 January 2027, after the cool-down ticket (2a4f986)

Seven bugs. Six are notices that are misread with no flag, and five of those drop needed runs.

### What I tried

- About 180 notices written by hand, and 200,000 of random words, none of which panicked.
- Seventeen tables: Eskom's and Cape Town's layouts, each separator, two halves, pasted twice, cut
  short, and with spoilt cells. Each gave the right runs or was reported.
- The proved rules, in Chromium: the file's runs, levels, orders, deliveries, Shorts and unknown
  times against a model of my own, on 80 drawn sites. 72 agreed in full. The other 8 have a run that
  goes over a day beyond the sheet, and warn of it (question 5).
- Two tabs at once, a double click on Book, a notice after a booking, Undo after Start over, a full
  store, a damaged save, decimal commas and the largest input. I found nothing wrong there.

### Bugs, worst first

The setup is the example's table and generator, area 7, seven days from Monday 1 March 2027, and a
notice issued at 00:00: "Stage 3 from 00:00 today until further notice." That's 15 runs and 3,405 L.
Each notice below is pasted on Monday at 11:00, and ⏎ is a line break. **Read as** shows what was
made of it, but nothing is flagged, and the sheet has no warning. A flag would also be right for any
of them. README.md says that unknown words are passed over, but not that a period is turned round.

1. **A period's end is taken for its start.** "Loadshedding is suspended until at least 16:00
   today."
   - Right: suspended until 16:00, which drops the 11:50 run and leaves 14, as it does without "at
     least".
   - Seen: suspended *from* 16:00 until further notice. The 11:50 run stays, and the other 14 are
     "Dropped". With a reading of 1,200 L, it says "No order is due now. There's no Short now."
   - "Until around 16:00", "until approximately 16:00", "til 16:00" and "Loadshedding is suspended
     and will return at 16:00." are read the same way. "Stage 6 will continue until at least 22:00
     on Friday." starts Stage 6 on Friday at 22:00, so its outages until then are missed.
2. **A suspension for the rest of the day never ends.** "Loadshedding will be suspended from 12:00
   for the rest of the day."
   - Right: Monday's two runs go, which leaves 13 and 2,951 L, as with "from 12:00 until midnight".
   - Seen: suspended until further notice, with no runs at all and "every hour is announced". "At
     12:00 today for an hour" and "from 12:00 today only" are read the same way.
3. **Loadshedding is suspended by a sentence that doesn't say so.** "Planned maintenance at Koeberg
   has been⏎suspended until Friday.", as a PDF or an e-mail wraps it.
   - Right: flagged, as it is on one line, and all 15 runs stay. README.md says that "suspended" is
     flagged if it's said of something else, or is hedged.
   - Seen: suspended until Saturday 00:00, and 11 runs are "Dropped".
   - "Eskom regrets that loadshedding is no longer⏎suspended from 16:00 today." drops 14 runs. On
     one line, "There is no guarantee that loadshedding will be suspended on Tuesday." drops two.
4. **A day's list that starts at "midnight" lands on the next day.** "Tuesday:⏎No loadshedding:
   midnight - 16:00⏎Stage 6: 16:00 - midnight"
   - Right: both lines are Tuesday's, as the heading says, and as they are with "00:00". Tuesday's
     03:50 run goes, and its evening run starts at 17:50.
   - Seen: both are Wednesday's. Wednesday's 03:50 and 11:50 runs are "Dropped", and Tuesday's 18:00
     outage has no run until 19:50.
5. **One stage takes the next one's start.** "Stage 6 until 22:00, and from 05:00 on Wednesday,
   Stage 2 until 16:00."
   - Right: Stage 6 on Monday until 22:00, and Stage 2 on Wednesday from 05:00 to 16:00, as when
     it's two sentences. The banner then says "Grid off until 14:30."
   - Seen: Stage 6 on Wednesday from 05:00 to 22:00, and Stage 2 from then until Thursday 16:00. The
     banner says "No outage is due now.", and Thursday's 11:50 run is "Dropped".
6. **"The following day" is left out.** "Stage 6 from 16:00 on Tuesday until 22:00 the following
   day."
   - Right: it ends on Wednesday at 22:00, and the sheet burns 4,255 L.
   - Seen: it ends on Tuesday at 22:00, and the sheet burns 3,575 L. Wednesday's 08:00 and 20:00
     outages have no run.
7. **The advice on lower stages can be false.** Paste only the example table's days and Stage 1.
   - Right: no promise that the answer makes no difference, since it does at any higher stage.
   - Seen: "This table repeats the lower stages' areas, so both answers give the same runs." Yes
     gives 5 runs, and No gives none. Both sheets do say "Not in the table".

### For the owner to decide

These follow README.md's rules, or are limits that it names. Each could hurt, and has the same setup
unless it says otherwise. Only question 5's sheet has a warning.

1. **Should a notice with words that the reader doesn't know be flagged?** "Stage 6 until this
   Thursday." is Thursday alone. "Loadshedding is suspended daily from 10:00 to 16:00 until this
   Wednesday." *starts* on Wednesday, and lasts until 3 May. "Stage 6 starts on Tuesday." ends with
   Tuesday. "Stage 6 from 16:00 until 22:00 tommorow." is today. "Phase 6 on Tuesday." is left out,
   and "Ahead of the rugby on Sunday:" takes the stage below it to Sunday.
2. **Should a day that's a guess be flagged?**
   - "Stage 6 from 22:00 on Monday until 05:00 on Wednesday.", pasted on Tuesday at 01:00 with the
     time of issue left as it's offered, is next week's, and "No run has changed."
   - "Loadshedding is suspended from 05:00 on Tuesday until 00:00 on Tuesday." lasts a week, and
     drops 12 runs. "From 16:00 to 00:00 on Tuesday" drops Monday's evening run, not Tuesday's.
   - "Loadshedding is suspended from 12:00 until 16:00 and Stage 6 from 16:00 until 22:00 on
     Wednesday." drops Monday's 11:50 run.
3. **Should the sheet say when the evening before it is unknown or not in the table?** Take area 12,
   Tuesday alone, and just the notice "Loadshedding is suspended on Tuesday." Monday's 22:00 slot
   may run until 00:30. The words that say so are on Monday's Unknown row, which this sheet lacks.
4. **Should a stage's lost row be warned of when the stages are equally short?** Without Stage 1's
   12:00 row and every other stage's 00:00 row, Monday's 11:50 run is missing.
5. **Should a run be followed more than a day beyond the sheet?** At Stage 8 with a joining limit of
   6 hours, one run can last for days. The sheet warns that it may stop later, but looks only as far
   as the stop that it lists, or its usual time, so a Short later in that run isn't listed.
6. **Should the changes warn when they cut such a run off?** Take Monday alone, that limit, and
   "Stage 8 from 16:00 today until further notice." as the first notice. After "Loadshedding is
   suspended until 05:00 on Tuesday.", they say "Tue 2 Mar 04:50 to 22:30, was 17:50–22:30", though
   the run goes on for over a week. The old times name no days, however long that run was.

## 9 January 2027, a second look (a3b5a51)

Nine more bugs: eight kinds of notice, and one table, that are misread with no flag. Each loses a
needed run, or part of one. The code is as it was for the review above, so its bugs are still open,
and the numbers here go on from its own.

### What I tried

All of it was in Chromium, on the built page.

- About 180 more notices: sentences out of time order, exceptions, history, and one notice quoted in
  another. Twelve others were wrapped at each of their spaces in turn.
- 28 tables, with days on two lines, mistyped times, page breaks and footnotes, and six files.
- 60 drawn sites with a reading, in three time zones, some across a year's end or a leap day. The
  copy and the file agreed with the page. Booking all 187 orders, in a random order, changed no run,
  level, Short or other order.
- Printing in dark mode, a phone's width, typed dates and figures, South African locales, and the
  first and last dates allowed. I found nothing wrong there.
- The clock going on, a sheet opened days later, and a new notice over a booked delivery.

### Bugs, worst first

The setup is the one above, with 15 runs, and each notice is pasted on Monday at 11:00. **Read as**
shows what was made of it, but nothing is flagged, and no warning tells of it. A flag would also be
right for any of them.

8. **What holds until a stage starts is put after that stage ends.** "Stage 6 from 16:00 on Tuesday
   until 22:00. Loadshedding is suspended until 16:00 on Tuesday."
   - Right: suspended from now until Tue 2 Mar 16:00, which leaves 12 runs, as it does with the two
     sentences the other way round.
   - Seen: suspended from Tue 2 Mar 22:00 until Tue *9* Mar 16:00. All 11 runs from Wednesday on are
     "Dropped", and the three that should go stay.
   - With "Loadshedding remains suspended until then." or "Until then, loadshedding is suspended."
     as the second sentence, it's suspended from Tuesday 22:00 until further notice.
9. **"No loadshedding" suspends it, whatever comes next.** "There will be no loadshedding exemptions
   until further notice."
   - Right: no stage is announced, and all 15 runs stay.
   - Seen: suspended until further notice, and all 15 are "Dropped".
   - "There will be no loadshedding relief until Friday." and "No loadshedding schedule is available
     until Friday." each drop 11.
10. **"Will now be" takes away a day's end.** "Loadshedding will now be suspended on Wednesday."
    - Right: Wednesday alone, which leaves 13 runs, as it does without "now".
    - Seen: from Wednesday until further notice, and 11 runs are "Dropped".
11. **Suspending one stage also suspends the stage that's said to remain.** "Stage 6 is suspended
    until Friday, and Stage 4 remains until further notice."
    - Right: Stage 4 throughout, which is 20 runs.
    - Seen: no loadshedding until Saturday 00:00, and 6 runs.
    - "Stage 4 remains in place until further notice. Stage 6 has been suspended from 16:00 today."
      leaves one run.
12. **An exception is read as the suspension.** "Loadshedding is suspended until Friday, apart from
    Wednesday."
    - Right: Wednesday's two runs stay. With "except", such a sentence is flagged.
    - Seen: suspended *from* Wednesday, so its runs are "Dropped", and Monday's and Tuesday's stay.
    - "Loadshedding is suspended on Tuesday, excluding 16:00 to 22:00." suspends just those hours,
      so the run for Tuesday's 20:00 outage starts at 21:50.
13. **A stage that the notice withdraws wins over the one that it announces.** "Stage 6 from 16:00
    today until 05:00 on Thursday. Please disregard the earlier notice of Stage 2 on Tuesday."
    - Right: Stage 6 on Tuesday, and 5,105 L, as with the first sentence alone.
    - Seen: Stage 2 on Tuesday, and 4,255 L. Tuesday's 00:00, 12:00 and 18:00 outages are missed.
    - "Eskom previously announced Stage 2 from 05:00 on Tuesday until 05:00 on Thursday." wins in
      the same way, and so does that older notice when it's quoted under "-----Original
      Message-----".
14. **A second line of days is read from the first column, wherever it stands.** In the example's
    table, put the days on two lines: 1 to 16, and under 2 to 15, the days 18 to 31. The place for
    17 is blank, as if that cell were lost. Make the sheet for seven days from Thursday 18 March.
    - Right: the 18th has the column of the 2nd, which it's under, and there are 16 runs, as there
      are with the 17. Or else the line is reported.
    - Seen, with tabs or spaces: "Every row was read", and each day from the 18th on has the areas
      of the day before. Thursday's 03:50 run is at 11:50, and Friday's 11:50 run is at 19:50. The
      only sign is "days 1–16, 18–31" in the summary, and the sheet says nothing.
15. **A suspension that has already begun is put on tomorrow.** "Loadshedding was suspended at
    midnight. Stage 6 from 16:00 until 22:00."
    - Right: both are Monday's, as they are with "at 00:00 today".
    - Seen: both are Tuesday's, and Tuesday's 03:50 run is "Dropped".
16. **A day that's wrapped onto the next line is lost.** "Loadshedding will be suspended from 10:00
    until 16:00⏎tomorrow. Stage 4 from 16:00 on Tuesday until 05:00 on Wednesday."
    - Right: suspended on Tuesday, as it is on one line.
    - Seen: suspended today, and the 11:50 run, 50 minutes away, is "Dropped". Unlike bug 3, the
      subject is on the right line.

### For the owner to decide

7. **Should a stage that's for someone else be flagged?** "Loadshedding is suspended for public
   hospitals until further notice." drops all 15 runs, and "Loadshedding is suspended in
   KwaZulu-Natal until Friday." drops 11. Where a notice has a line for "Eskom customers:" and one
   for "City customers:", the later line wins.
8. **Should "this evening" count as pm?** By README.md's rule for "4:00", "Loadshedding is suspended
   from 9:00 this evening until 05:00 on Tuesday." starts at 09:00, and drops both of Monday's runs.
9. **Should a period in another year be flagged?** "Stage 6 from 16:00 on 2 March 2026 until 05:00
   on 4 March 2026." has a mistyped year, and "No run has changed." **Read as** shows no year.
10. **Should a slot of an odd length be warned of?** With Stage 1's "12:00-14:30" mistyped as
    "12:00-12:30", Monday's first run stops two hours early. With "12:00-2:30" it runs until
    Tuesday.
11. **Should an order stay bookable just after its deadline?** Take a reading of 1,200 L on Monday
    at 08:00, and "Stage 6 from 16:00 today until 05:00 on Wednesday." The first order is then due
    in the present minute, and moves with the clock. At 11:05 it's 1,434 L for Tue 11:05. If she
    phones that in and presses **Book** a minute later, the row has become 1,500 L for Tue 14:30.
12. **Should a booked delivery be warned of once it falls in a run?** With that reading and no
    second notice, book the order for Fri 16:15, and paste "Stage 8 on Friday." The tanker now comes
    during an outage, with no warning. The sheet also orders 851 L for 15:05, so 418 of its 454 L
    won't fit.
13. **Should a sheet whose days have gone by say so?** On Thursday 11 March, with the first day left
    at 1 March, enter a reading of 100 L, which is below the reserve. It says "none to order", and
    has no warning. The banner has gone, and there's a small **Start from today** button.
14. **Should a file that isn't UTF-8 be opened?** A CSV in Windows-1252 with an en dash in its times
    gets "That file isn't text. Save it as CSV". Beside that is "Every row was read", which is about
    the old table.
