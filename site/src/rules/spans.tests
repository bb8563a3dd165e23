fn span(from: Int, to: Int) -> Span { Span { from, to } }

test "overlapping minutes count once" {
  merged = merge([span(120, 270), span(0, 150), span(130, 140)])
  expect merged == [span(0, 270)]
  expect total_minutes(merged) == 270
}

test "spans are joined across a gap of exactly the limit, and no more" {
  expect join([span(0, 10), span(40, 50), span(81, 90)], 30) == [span(0, 50), span(81, 90)]
  expect join([], 30) == []
}

test "the total is the number of different minutes" (drawn: List<(u8, u8)>) {
  spans = drawn.map(((from, length)) => span(from, Int(from) + length + 1))
  minutes = List.filled_by(512, minute => minute)
  expect total_minutes(merge(spans)) == minutes.count(minute => spans.any(it => it.has(minute)))
}
