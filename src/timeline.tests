fn span(start_ms: Time, end_ms: Time) -> Span { Span { start_ms, end_ms } }

test "pauses are put in order, and may touch" {
  expect Pauses([span(20, 30), span(0, 5), span(5, 9)]).spans
    == [span(0, 5), span(5, 9), span(20, 30)]
  expect Pauses([]) == Pauses.empty()
}

test "pauses can't overlap" {
  expect Pauses([span(4, 9), span(0, 5)]) fails Overlap { at_ms: 4 }
  expect Pauses([span(0, 9), span(20, 30), span(2, 3)]) fails Overlap { at_ms: 2 }
  expect Pauses([span(0, 9), span(0, 9)]) fails Overlap { at_ms: 0 }
}

test "each run of pauses that touch is joined, but 1 ms of dialogue ends a run" {
  pauses = Pauses([span(0, 5), span(5, 9), span(9, 10), span(11, 20), span(30, 31), span(31, 40)])
  expect pauses.joined().spans == [span(0, 10), span(11, 20), span(30, 40)]
  expect Pauses.empty().joined() == Pauses.empty()
}

test "a clip takes the first or the last place that can hold all of it" {
  pauses = Pauses([span(0, 3), span(10, 15), span(20, 30), span(40, 42)])
  expect pauses.first_start(5, 0, 50) == 10 and pauses.last_start(5, 0, 50) == 25
  expect pauses.first_start(5, 11, 50) == 20 and pauses.last_start(5, 0, 24) == 10
  expect pauses.first_start(5, 11, 24) is none and pauses.last_start(5, 11, 24) is none
  expect pauses.lasting(5).spans == [span(10, 15), span(20, 30)]
}

test "a clip can fill the whole day" {
  pauses = Pauses([span(0, last_ms)])
  expect pauses.first_start(last_ms, 0, last_ms) == 0
    and pauses.last_start(last_ms, 0, last_ms) == 0
  expect pauses.first_start(1, last_ms, last_ms) is none
}
