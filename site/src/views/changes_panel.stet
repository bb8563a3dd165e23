// What's different since the previous notice.
import ../comparison { Comparison, change_text, verdict_text }
import ../rules/changes { Verdict }

pub view ChangesPanel(comparison: Comparison, notice_count: Int) {
  <section class="panel changes" aria-label="Changes">
    <header>
      <h2>"What notice {notice_count} changed"</h2>
      <p class="change-summary">{comparison.summary()}</p>
    </header>
    <ul>
      for change in comparison.changes key change.run.from {
        <li class.dropped={change.verdict == :dropped}>
          <VerdictBadge verdict={change.verdict}/>
          <span>{change_text(change)}</span>
        </li>
      }
    </ul>
    if comparison.fuel_news != "" { <p class="refuelling">{comparison.fuel_news}</p> }
  </section>
}

pub view VerdictBadge(verdict: Verdict) {
  <span
    class="badge"
    class.danger={verdict == :added}
    class.warning={verdict is :moved(_) | :in_doubt}
    class.success={verdict == :dropped}
  >
    {verdict_text(verdict)}
  </span>
}
