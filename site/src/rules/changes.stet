// Step 5: says how the runs differ from those of the sheet before the newest notice.
import ./spans { Span }

// A run that's `moved` overlaps the earlier runs in `was`, but isn't the same as any of them. One
// that's `in_doubt` has gone, but the table can't say whether it's still needed.
pub type Verdict = added | moved(was: List<Span>) | dropped | in_doubt

pub data Change { run: Span, verdict: Verdict }

// Returns none if the run was there before, at the same times.
pub fn verdict_on(run: Span, before: [Span]) -> Verdict? {
  claim (result is none) == before.has(run)
  claim (result == :added) == every earlier in before { not earlier.overlaps(run) }
  claim result != :dropped and result != :in_doubt
  claim if result is some(:moved(was)) {
    every earlier in before { was.has(earlier) == earlier.overlaps(run) }
  }

  if before.has(run) { return none }
  was = before.filter(earlier => earlier.overlaps(run))
  if was.is_empty() { :added } else { :moved(was) }
}

// Returns the changes in time order. `unlisted` has the times that are now not in the table.
pub fn between(before: [Span], after: [Span], unlisted: [Span]) -> List<Change> {
  // Every run that's new or different is listed, and so is every one that has gone altogether.
  claim every run in after {
    before.has(run) or any change in result { change.run == run }
  }

  claim every run in before {
    after.any(it => it.overlaps(run)) or any change in result { change.run == run }
  }

  // Nothing else is, so nobody is told to skip a run that's still needed.
  claim every change in result {
    if change.verdict is :dropped | :in_doubt {
      before.has(change.run) and every run in after { not run.overlaps(change.run) }
    } else {
      after.has(change.run)
        and not before.has(change.run)
        and verdict_on(change.run, before) == change.verdict
    }
  }

  claim every change in result {
    if change.verdict is :dropped | :in_doubt {
      (change.verdict == :in_doubt) == any span in unlisted { span.overlaps(change.run) }
    }
  }

  var found = List<Change>()
  for run in after {
    if verdict_on(run, before) is some(verdict) { found.push(Change { run, verdict }) }
  }

  for run in before {
    if after.any(it => it.overlaps(run)) { continue }
    is_unlisted = unlisted.any(span => span.overlaps(run))
    found.push(Change { run, verdict: if is_unlisted { :in_doubt } else { :dropped } })
  }

  found.sorted_by(change => change.run.from)
}
