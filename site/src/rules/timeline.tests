fn announced(stage: Stage, from: Int, to: Int, issued: Int) -> Announcement {
  Announcement { span: Span { from, to }, stage, issued }
}

fn stages(announcements: [Announcement]) -> List<(Int, Stage?)> {
  build(announcements, Span { from: 0, to: 100 }).map(part => (part.span.from, part.stage))
}

test "the older stage comes back when a newer notice ends, whichever was pasted first" {
  (older, newer) = (announced(2, 10, 90, 1), announced(6, 30, 50, 2))
  expect stages([older, newer]) == [(0, none), (10, 2), (30, 6), (50, 2), (90, none)]
  expect stages([newer, older]) == stages([older, newer])
}

test "a suspension is known, and a gap between notices isn't" {
  expect stages([announced(0, -5, 40, 1), announced(3, 60, 200, 1)])
    == [(0, 0), (40, none), (60, 3)]
  expect stages([]) == [(0, none)]
}

test "of two notices issued together, the one pasted later wins" {
  expect stages([announced(4, 0, 100, 1), announced(1, 0, 100, 1)]) == [(0, 1)]
}

test "a notice that repeats the stage doesn't split its stretch" {
  expect stages([announced(4, 0, 100, 1), announced(4, 20, 30, 2)]) == [(0, 4)]
}
