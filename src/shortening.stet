// Works out how short each omitted description would have to be, for `selection.choose` to take it.
//
// The selection has the deadlines for what follows each description. This pass goes the other way,
// and finds how soon what comes before it can end. The room for the description is between the two.
import json { Json }
import ./selection { Candidate, Deadlines, Selection }
import ./timeline { Length, Pauses, Time }

// The longest that a description may be and be chosen, if nothing else changes. At `max_ms` it may
// displace others. Each is none if no cut is enough.
pub data Advice { max_ms: Length?, max_ms_keeping_others: Length? }
pub Advice is Json { writes_null = true }

// What the story so far can be worth. Item `v` is the earliest time at which it can end, and yet be
// worth `v` or more. So the times never fall.
type Finishes = List<Time>

// Returns an item for each candidate, which is none for those that were chosen.
pub fn advise(candidates: [Candidate], chosen: Selection, pauses: Pauses) -> List<Advice?> {
  claim result.size == candidates.size
  claim every i, advice in result { chosen.is_chosen.get(i) == (advice is none) }

  due = deadlines_of_chosen(candidates, chosen.is_chosen, pauses)

  // Three sets of ways to play the story so far: the chosen way, every way, and those that would
  // win a tie with the chosen way, because they have the first description on which the two differ.
  var current: Finishes = [0], possible: Finishes = [0], ahead: Finishes = []
  var advice = List<Advice?>()
  for i, candidate in candidates {
    if chosen.is_chosen[i] {
      advice.push(none)
      current = followed_by(current, candidate, pauses)
      ahead = best_of(followed_by(ahead, candidate, pauses), ahead)
    } else {
      tie_winners = best_of(copy current, ahead)
      to_tie = chosen.value - candidate.importance
      by_tying = room_for(candidate, tie_winners, chosen.after[i], to_tie, pauses)
      by_beating = room_for(candidate, possible, chosen.after[i], to_tie + 1, pauses)
      spare = pauses.longest_silence([candidate.window(current[current.size - 1], due[i])])
      advice.push(Advice {
        max_ms: Length.of(max(by_tying, by_beating)),
        max_ms_keeping_others: Length.of(spare),
      })

      ahead = best_of(followed_by(tie_winners, candidate, pauses), ahead)
    }

    possible = best_of(followed_by(possible, candidate, pauses), possible)
  }

  advice
}

// Item `i` is the latest time at which the chosen candidates that follow candidate `i` can begin.
fn deadlines_of_chosen(candidates: [Candidate], is_chosen: [Bool], pauses: Pauses) -> List<Time> {
  var due = List<Time>(), deadline: Time = timeline.last_ms
  for i, candidate in reverse candidates {
    due.push(deadline)
    if is_chosen[i] {
      deadline = candidate.last_start(pauses, deadline) else panic("the chosen descriptions fit")
    }
  }

  due.reversed()
}

// Returns the finishes for playing `candidate` next.
fn followed_by(before: Finishes, candidate: Candidate, pauses: Pauses) -> Finishes {
  if before.is_empty() { return [] }
  usable = pauses.lasting(candidate.length else return [])
  var finishes = List<Time>()
  for value in 0..before.size + candidate.importance {
    end = candidate.first_end(usable, before[max(value - candidate.importance, 0)]) else break
    finishes.push(end)
  }

  finishes
}

fn best_of(take finishes: Finishes, others: Finishes) -> Finishes {
  for value, other in others {
    if value < finishes.size {
      finishes[value] = min(finishes[value], other)
    } else {
      finishes.push(other)
    }
  }

  finishes
}

// Returns the longest that the candidate can play for, if the descriptions before and after it have
// to be worth `needed` between them.
fn room_for(
  candidate: Candidate,
  before: Finishes,
  after: Deadlines,
  needed: Int,
  pauses: Pauses,
) -> Size {
  var windows = List<(Time, Time)>()
  for value, finish in before {
    deadline = after.get(max(needed - value, 0)) else continue
    windows.push(candidate.window(finish, deadline))
  }

  pauses.longest_silence(windows)
}
