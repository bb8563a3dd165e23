fn span(from: Int, to: Int) -> Span { Span { from, to } }

test "runs that are kept, dropped, joined and added" {
  before = [span(0, 10), span(20, 30), span(40, 50), span(60, 70)]
  expect between(before, [span(0, 10), span(40, 70), span(80, 90)], []) == [
    Change { run: span(20, 30), verdict: :dropped },
    Change { run: span(40, 70), verdict: :moved([span(40, 50), span(60, 70)]) },
    Change { run: span(80, 90), verdict: :added },
  ]
  expect between(before, before, []) == []
}

test "both halves of a run that was split say what it was" {
  expect between([span(0, 30)], [span(0, 10), span(20, 30)], []).map(change => change.verdict)
    == [:moved([span(0, 30)]), :moved([span(0, 30)])]
}
