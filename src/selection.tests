import random
import ./model
import ./timeline { Span }

// Takes each candidate's importance and length, and gives them one pause of 10 ms to share.
fn chosen_from(clips: [(Importance, Length)]) -> List<Bool> {
  candidates =
    clips.map(((importance, length)) => Candidate { importance, earliest: 0, latest: 10, length })
  choose(candidates, Pauses([Span { start_ms: 0, end_ms: 10 }])).is_chosen
}

test "two lesser descriptions beat one that's worth less than both" {
  expect chosen_from([(7, 6), (4, 5), (4, 5)]) == [false, true, true]
  expect chosen_from([(9, 6), (4, 5), (4, 5)]) == [true, false, false]
}

test "the earlier description wins a tie" { expect chosen_from([(5, 10), (5, 1)]) == [true, false] }

test "an empty play has an empty selection" { expect choose([], Pauses.empty()).value == 0 }

test "the selection is the best of all subsets" (seed: u64) {
  var rng = random.new(seed)
  for _ in 0..20 {
    sample = model.sample(edit rng)
    expect choose(sample.candidates, Pauses(sample.pauses).joined()).is_chosen == sample.best()
  }
}
