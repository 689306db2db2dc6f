import random
import ./model { Sample }
import ./timeline { Span }

fn advice_for(sample: Sample) -> List<Advice?> {
  pauses = Pauses(sample.pauses).joined()
  advise(sample.candidates, selection.choose(sample.candidates, pauses), pauses)
}

// The advice for `second`, when it follows a clip of importance 5 that takes 7 ms of the only
// pause.
fn advice_after_another(second: Candidate) -> Advice? {
  first = Candidate { importance: 5, earliest: 0, latest: 40, length: 7 }
  advice_for(Sample { candidates: [first, second], pauses: [Span { start_ms: 0, end_ms: 10 }] })[1]
}

test "a description gets the spare room, or all of it if it's the more important" {
  minor = Candidate { importance: 5, earliest: 0, latest: 40, length: 11 }
  major = Candidate { ..minor, importance: 6 }
  expect advice_after_another(minor) == Advice { max_ms: 3, max_ms_keeping_others: 3 }
  expect advice_after_another(major) == Advice { max_ms: 10, max_ms_keeping_others: 3 }
}

test "a description can get in by helping an earlier omitted one to win a tie" {
  clips = [(1, 3), (5, 3), (2, 6), (1, 11)]
  candidates =
    clips.map(((importance, length)) => Candidate { importance, earliest: 0, latest: 40, length })

  // The middle two are worth 7. So are the first two and the last, if that's cut to 4 ms.
  advice = advice_for(Sample { candidates, pauses: [Span { start_ms: 0, end_ms: 10 }] })
  expect advice[3] == Advice { max_ms: 4, max_ms_keeping_others: 1 }
}

test "no cut helps a description that only makes sense during dialogue" {
  talked_over = Candidate { importance: 10, earliest: 10, latest: 40, length: 1 }
  expect advice_after_another(talked_over) == Advice { max_ms: none, max_ms_keeping_others: none }
}

test "a description gets in at the advised length, and not at 1 ms more" (seed: u64) {
  var rng = random.new(seed)
  for _ in 0..10 {
    sample = model.sample(edit rng)
    best = sample.best()
    for i, advice in advice_for(sample) {
      expect (advice is none) == best[i]
      Advice { max_ms, max_ms_keeping_others } = advice else continue
      if max_ms is some(length) { expect best_when_cut(sample, i, length)[i] }
      expect not best_when_cut(sample, i, (max_ms else 0) + 1)[i]

      var with_others = copy best
      with_others[i] = true
      if max_ms_keeping_others is some(length) {
        expect best_when_cut(sample, i, length) == with_others
      }

      expect best_when_cut(sample, i, (max_ms_keeping_others else 0) + 1) != with_others
    }
  }
}

fn best_when_cut(take sample: Sample, index: Int, length: Length) -> List<Bool> {
  sample.candidates[index].length = length
  sample.best()
}
