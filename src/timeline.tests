fn span(start_ms: Time, end_ms: Time) -> Span { Span { start_ms, end_ms } }

test "pauses are put in order, and may touch" {
  expect Pauses([span(20, 30), span(0, 5), span(5, 9)]).spans
    == [span(0, 5), span(5, 9), span(20, 30)]
  expect Pauses([]) == Pauses.empty()
}

test "pauses can't overlap" {
  expect Pauses([span(4, 9), span(0, 5)]) fails Overlap { at_ms: 4 }
  expect Pauses([span(0, 9), span(20, 30), span(2, 3)]) fails Overlap { at_ms: 2 }
  expect Pauses([span(0, 9), span(0, 9)]) fails Overlap { at_ms: 0 }
}
