# Reviews

## 9 January 2027, after the cool-down ticket (2a4f986)

Seven bugs. Six are notices that are misread with no flag, and five of those drop needed runs.

### What I tried

- About 180 notices written by hand, and 200,000 of random words, none of which panicked.
- Seventeen tables: Eskom's and Cape Town's layouts, each separator, two halves, pasted twice, cut
  short, and with spoilt cells. Each gave the right runs or was reported.
- The proved rules, in Chromium: the file's runs, levels, orders, deliveries, Shorts and unknown
  times against a model of my own, on 80 drawn sites. 72 agreed in full. The other 8 have a run that
  goes over a day beyond the sheet, and warn of it (question 5).
- Two tabs at once, a double click on Book, a notice after a booking, Undo after Start over, a full
  store, a damaged save, decimal commas and the largest input. I found nothing wrong there.

### Bugs, worst first

The setup is the example's table and generator, area 7, seven days from Monday 1 March 2027, and a
notice issued at 00:00: "Stage 3 from 00:00 today until further notice." That's 15 runs and 3,405 L.
Each notice below is pasted on Monday at 11:00, and ⏎ is a line break. **Read as** shows what was
made of it, but nothing is flagged, and the sheet has no warning. A flag would also be right for any
of them. README.md says that unknown words are passed over, but not that a period is turned round.

1. **A period's end is taken for its start.** "Loadshedding is suspended until at least 16:00
   today."
   - Right: suspended until 16:00, which drops the 11:50 run and leaves 14, as it does without "at
     least".
   - Seen: suspended *from* 16:00 until further notice. The 11:50 run stays, and the other 14 are
     "Dropped". With a reading of 1,200 L, it says "No order is due now. There's no Short now."
   - "Until around 16:00", "until approximately 16:00", "til 16:00" and "Loadshedding is suspended
     and will return at 16:00." are read the same way. "Stage 6 will continue until at least 22:00
     on Friday." starts Stage 6 on Friday at 22:00, so its outages until then are missed.
2. **A suspension for the rest of the day never ends.** "Loadshedding will be suspended from 12:00
   for the rest of the day."
   - Right: Monday's two runs go, which leaves 13 and 2,951 L, as with "from 12:00 until midnight".
   - Seen: suspended until further notice, with no runs at all and "every hour is announced". "At
     12:00 today for an hour" and "from 12:00 today only" are read the same way.
3. **Loadshedding is suspended by a sentence that doesn't say so.** "Planned maintenance at Koeberg
   has been⏎suspended until Friday.", as a PDF or an e-mail wraps it.
   - Right: flagged, as it is on one line, and all 15 runs stay. README.md says that "suspended" is
     flagged if it's said of something else, or is hedged.
   - Seen: suspended until Saturday 00:00, and 11 runs are "Dropped".
   - "Eskom regrets that loadshedding is no longer⏎suspended from 16:00 today." drops 14 runs. On
     one line, "There is no guarantee that loadshedding will be suspended on Tuesday." drops two.
4. **A day's list that starts at "midnight" lands on the next day.** "Tuesday:⏎No loadshedding:
   midnight - 16:00⏎Stage 6: 16:00 - midnight"
   - Right: both lines are Tuesday's, as the heading says, and as they are with "00:00". Tuesday's
     03:50 run goes, and its evening run starts at 17:50.
   - Seen: both are Wednesday's. Wednesday's 03:50 and 11:50 runs are "Dropped", and Tuesday's 18:00
     outage has no run until 19:50.
5. **One stage takes the next one's start.** "Stage 6 until 22:00, and from 05:00 on Wednesday,
   Stage 2 until 16:00."
   - Right: Stage 6 on Monday until 22:00, and Stage 2 on Wednesday from 05:00 to 16:00, as when
     it's two sentences. The banner then says "Grid off until 14:30."
   - Seen: Stage 6 on Wednesday from 05:00 to 22:00, and Stage 2 from then until Thursday 16:00. The
     banner says "No outage is due now.", and Thursday's 11:50 run is "Dropped".
6. **"The following day" is left out.** "Stage 6 from 16:00 on Tuesday until 22:00 the following
   day."
   - Right: it ends on Wednesday at 22:00, and the sheet burns 4,255 L.
   - Seen: it ends on Tuesday at 22:00, and the sheet burns 3,575 L. Wednesday's 08:00 and 20:00
     outages have no run.
7. **The advice on lower stages can be false.** Paste only the example table's days and Stage 1.
   - Right: no promise that the answer makes no difference, since it does at any higher stage.
   - Seen: "This table repeats the lower stages' areas, so both answers give the same runs." Yes
     gives 5 runs, and No gives none. Both sheets do say "Not in the table".

### For the owner to decide

These follow README.md's rules, or are limits that it names. Each could hurt, and has the same setup
unless it says otherwise. Only question 5's sheet has a warning.

1. **Should a notice with words that the reader doesn't know be flagged?** "Stage 6 until this
   Thursday." is Thursday alone. "Loadshedding is suspended daily from 10:00 to 16:00 until this
   Wednesday." *starts* on Wednesday, and lasts until 3 May. "Stage 6 starts on Tuesday." ends with
   Tuesday. "Stage 6 from 16:00 until 22:00 tommorow." is today. "Phase 6 on Tuesday." is left out,
   and "Ahead of the rugby on Sunday:" takes the stage below it to Sunday.
2. **Should a day that's a guess be flagged?**
   - "Stage 6 from 22:00 on Monday until 05:00 on Wednesday.", pasted on Tuesday at 01:00 with the
     time of issue left as it's offered, is next week's, and "No run has changed."
   - "Loadshedding is suspended from 05:00 on Tuesday until 00:00 on Tuesday." lasts a week, and
     drops 12 runs. "From 16:00 to 00:00 on Tuesday" drops Monday's evening run, not Tuesday's.
   - "Loadshedding is suspended from 12:00 until 16:00 and Stage 6 from 16:00 until 22:00 on
     Wednesday." drops Monday's 11:50 run.
3. **Should the sheet say when the evening before it is unknown or not in the table?** Take area 12,
   Tuesday alone, and just the notice "Loadshedding is suspended on Tuesday." Monday's 22:00 slot
   may run until 00:30. The words that say so are on Monday's Unknown row, which this sheet lacks.
4. **Should a stage's lost row be warned of when the stages are equally short?** Without Stage 1's
   12:00 row and every other stage's 00:00 row, Monday's 11:50 run is missing.
5. **Should a run be followed more than a day beyond the sheet?** At Stage 8 with a joining limit of
   6 hours, one run can last for days. The sheet warns that it may stop later, but looks only as far
   as the stop that it lists, or its usual time, so a Short later in that run isn't listed.
6. **Should the changes warn when they cut such a run off?** Take Monday alone, that limit, and
   "Stage 8 from 16:00 today until further notice." as the first notice. After "Loadshedding is
   suspended until 05:00 on Tuesday.", they say "Tue 2 Mar 04:50 to 22:30, was 17:50–22:30", though
   the run goes on for over a week. The old times name no days, however long that run was.
