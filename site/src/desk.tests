// Notices on the desk, as they're pasted, corrected and removed.
import ./helpers as site { week_desk }
import ./reading/helpers { Pasted, in_march, on_monday, sheet_for }
import ./rules/helpers as times { march }

// There are few times of issue and few hours, so that notices often tie and overlap.
type Few = Int where 0 <= it <= 3
data Draft { issued: Few, stage: Few, from: Few, hours: Few, has_second_period: Bool }
type Step = paste(Draft) | correct(which: u8, Draft) | remove(which: u8) | undo | start_over
type Steps = List<Step> where it.size <= 12

fn Draft.time_of_issue(self) -> Time { march("1 08:00") + @issued }

// Returns each period's stage, and its first and last hour. A second one overrides the first.
fn Draft.periods(self) -> List<(Int, Int, Int)> {
  var found: List<(Int, Int, Int)> = [(@stage + 1, 12 + @from, 13 + @from + @hours)]
  if @has_second_period { found.push((@stage + 5, 13 + @from, 14 + @from)) }
  found
}

fn Draft.text(self) -> Text {
  @periods()
    .map(((stage, from, last)) => "Stage {stage} from {from}:00 until {last + 1}:00.")
    .join(" ")
}

// Paints on the drafts, which are in the order that they were pasted, one time of issue at a time.
fn painted(drafts: [Draft]) -> List<Int?> {
  var stages: List<Int?> = List.filled(24, none)
  for issued in 0..=3 {
    for (stage, from, last) in drafts
        .filter(it => it.issued == issued)
        .flat_map(it => it.periods()) {
      stages[from..=last].fill(stage)
    }
  }

  stages
}

fn hourly_stages(notices: [Notice]) -> List<Int?> {
  announcements = announcements_in(notices)
  List.filled_by(
    24,
    hour => stage_at(announcements, march("1 00:00") + hour * 60).map(it => Int(it)),
  )
}

data Entry { id: Int, draft: Draft, is_on_desk: Bool = true }

fn Entry.notice(self) -> Notice {
  Notice { id: @id, issued: @draft.time_of_issue(), text: @draft.text() }
}

test "whole notices override by time of issue and then by paste, whatever is done to them" (
  steps: Steps,
) {
  empty = Desk { ..week_desk(), notices: [] }
  var desk = copy empty, pasted = List<Entry>(), removed = List<Size>()
  for step in steps {
    match step {
      :paste(draft) => {
        desk.add_notice(draft.time_of_issue(), draft.text())
        pasted.push(Entry { id: desk.notices[desk.notices.size - 1].id, draft })
      }
      :correct(which, draft) => if not pasted.is_empty() {
        edit entry = pasted[Int(which) % pasted.size]
        (entry.draft, entry.is_on_desk) = (draft, true)
        desk.put_notice(entry.notice())
      }
      :remove(which) => if not pasted.is_empty() {
        at = Int(which) % pasted.size
        desk.remove_notice(pasted[at].id)
        pasted[at].is_on_desk = false
        removed.push(at)
      }
      :undo => if removed.pop() is some(at) {
        desk.put_notice(pasted[at].notice())
        pasted[at].is_on_desk = true
      }
      :start_over => {
        desk = desk.replaced_by(empty)
        for edit entry in pasted { entry.is_on_desk = false }
      }
    }

    kept = pasted.filter(it => it.is_on_desk).map(it => it.draft)
    expect desk.notices.size == kept.size
    expect hourly_stages(desk.notices) == painted(kept)
    expect hourly_stages(desk.notices_in_order()) == painted(kept)
  }
}

test "a save whose next id is already taken still gives a new notice its own" {
  var desk = Desk { ..on_monday("Stage 2 today.").desk(), next_id: 3 }
  desk.add_notice(march("1 11:00"), "Stage 4 today.")
  expect desk.notices_in_order().map(it => it.id) == [3, 4, 5]
}
