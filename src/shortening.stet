// Works out how short each omitted description would have to be, for `selection.choose` to take it.
//
// The selection has the deadlines for what follows each description. This pass goes the other way,
// and finds how soon what comes before it can end. The room for the description is between the two.
part proofs/displacing, proofs/finishes, proofs/keeping, proofs/recuts, proofs/ways

import json { Json }
import ./optimum { Problem }
import ./selection { Candidate, Deadlines, Selection }
import ./timeline { Length, Pauses, Time }

// The longest that a description may be and be chosen, if nothing else changes. At `max_ms` it may
// displace others. Each is none if no cut is enough.
pub data Advice { max_ms: Length?, max_ms_keeping_others: Length? }
pub Advice is Json { writes_null = true }

pub spec fn is_within(length: Length, limit: Length?) -> Bool {
  limit is some(longest) and length <= longest
}

// The candidate at `index` gets in at every length up to `max_ms`, and at no other. It joins those
// that were chosen at every length up to `max_ms_keeping_others`, and at no other.
pub spec fn Advice.is_exact(self, problem: Problem, is_chosen: [Bool], index: Int) -> Bool {
  0 <= index < is_chosen.size and every length: Length {
    cut = problem.with_length(index, length)
    is_within(length, @max_ms) == cut.gets_in(index, 0, 0)
      and is_within(length, @max_ms_keeping_others)
        == cut.is_best(is_chosen.with_item_at(index, true), 0, 0)
  }
}

// What the story so far can be worth. Item `v` is the earliest time at which it can end, and yet be
// worth `v` or more. So the times never fall.
type Finishes = List<Time>

// Returns an item for each candidate, which is none for those that were chosen.
pub fn advise(candidates: [Candidate], chosen: Selection, pauses: Pauses) -> List<Advice?> {
  spec problem = Problem { candidates, pauses }
  proved require chosen.solves(problem)
  claim result.size == candidates.size
  claim every i, advice in result { chosen.is_chosen[i] == (advice is none) }
  claim every i, advice in result {
    if advice is some(given) { given.is_exact(problem, chosen.is_chosen, i) }
  }

  proof optimum.best_can_play(problem, chosen.is_chosen, 0, 0)
  due = deadlines_of_chosen(candidates, chosen.is_chosen, pauses)

  // Three sets of ways to play the story so far: the chosen way, every way, and those that would
  // win a tie with the chosen way, because they have the first description on which the two differ.
  var current: Finishes = [0], possible: Finishes = [0], ahead: Finishes = []
  var advice = List<Advice?>()
  proof ways_begin(Ways { at: 0, current, possible, ahead }, problem, chosen)
  for i, candidate in candidates {
    invariant Ways { at: i, current, possible, ahead }.are_right(problem, chosen)
    invariant advice.size == i and every j, item in advice { chosen.is_chosen[j] == (item is none) }
    invariant every j, item in advice {
      if item is some(given) { given.is_exact(problem, chosen.is_chosen, j) }
    }

    spec ways = Ways { at: i, current, possible, ahead }
    if chosen.is_chosen[i] {
      advice.push(none)
      current = followed_by(current, candidate, pauses)
      ahead = best_of(followed_by(ahead, candidate, pauses), ahead)
    } else {
      tie_winners = best_of(copy current, ahead)
      to_tie = chosen.value - candidate.importance
      by_tying = room_for(candidate, tie_winners, chosen.after[i], to_tie, pauses)
      by_beating = room_for(candidate, possible, chosen.after[i], to_tie + 1, pauses)
      spare = pauses.longest_silence([candidate.window(current[current.size - 1], due[i])])
      proof room_decides(ways, problem, chosen, by_tying, by_beating)
      proof spare_decides(problem, chosen.is_chosen, i, current[0], due[i], spare)
      advice.push(Advice {
        max_ms: Length.of(max(by_tying, by_beating)),
        max_ms_keeping_others: Length.of(spare),
      })

      ahead = best_of(followed_by(tie_winners, candidate, pauses), ahead)
    }

    possible = best_of(followed_by(possible, candidate, pauses), possible)
    proof ways_go_on(ways, Ways { at: i + 1, current, possible, ahead }, problem, chosen)
  }

  advice
}

// Item `i` is the latest time at which the chosen candidates that follow candidate `i` can begin.
fn deadlines_of_chosen(candidates: [Candidate], is_chosen: [Bool], pauses: Pauses) -> List<Time> {
  spec problem = Problem { candidates, pauses }
  proved require is_chosen.size == candidates.size and problem.can_play(is_chosen, 0, 0)
  claim result.size == candidates.size
  claim every i, deadline in result { is_due(problem, is_chosen, i + 1, deadline) }

  var due = List<Time>(), deadline: Time = timeline.last_ms
  for i, candidate in reverse candidates {
    invariant due.size == candidates.size - i and is_due(problem, is_chosen, i, deadline)
    invariant every k, later in due { is_due(problem, is_chosen, candidates.size - k, later) }

    due.push(deadline)
    if is_chosen[i] {
      proof optimum.the_rest_can_play(problem, is_chosen, i, 0, 0, 0)
      deadline = candidate.last_start(pauses, deadline) else panic("the chosen descriptions fit")
    }
  }

  due.reversed()
}

// Returns the finishes for playing `candidate` next.
fn followed_by(before: Finishes, candidate: Candidate, pauses: Pauses) -> Finishes {
  proved require never_fall(before)
  claim never_fall(result) and is_next(result, before, [], candidate, pauses)

  if before.is_empty() { return [] }
  usable = pauses.lasting(candidate.length else return [])
  var finishes = List<Time>()
  for value in 0..before.size + candidate.importance {
    invariant finishes.size == value and never_fall(finishes)
    invariant every v, finish in finishes {
      every until: Time {
        (finish <= until) == can_follow(before, candidate, pauses, v, until)
      }
    }

    end = candidate.first_end(usable, before[max(value - candidate.importance, 0)]) else break
    finishes.push(end)
  }

  finishes
}

fn best_of(take finishes: Finishes, others: Finishes) -> Finishes {
  proved require never_fall(finishes) and never_fall(others)
  claim never_fall(result) and result == soonest(old finishes, others)

  for value, other in others {
    if value < finishes.size {
      finishes[value] = min(finishes[value], other)
    } else {
      finishes.push(other)
    }
  }

  finishes
}

// Returns the longest that the candidate can play for, if the descriptions before and after it have
// to be worth `needed` between them.
fn room_for(
  candidate: Candidate,
  before: Finishes,
  after: Deadlines,
  needed: Int,
  pauses: Pauses,
) -> Time {
  proved require never_fall(before) and selection.never_rise(after)
  claim is_room(result, candidate, before, after, needed, pauses)

  var windows = List<(Time, Time)>()
  for value, finish in before {
    spec first = max(needed - after.size + 1, 0)

    invariant windows.size == if after.size == 0 { 0 } else { max(value - first, 0) }
    invariant every k, window in windows {
      window == candidate.window(before[first + k], after[max(needed - first - k, 0)])
    }

    deadline = after.get(max(needed - value, 0)) else continue
    windows.push(candidate.window(finish, deadline))
  }

  pauses.longest_silence(windows)
}
