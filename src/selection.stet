// Chooses the most valuable descriptions that can all play, in story order. A selection's value is
// the sum of its descriptions' importance.
//
// With a single pause this is the knapsack problem, so no greedy rule solves it. It's solved
// exactly by dynamic programming over values, of which there are far fewer than milliseconds.
import ./story { Importance }
import ./timeline { Length, Pauses, Time }

// A description, as the search sees it. It has no `length` until it's been recorded.
pub data Candidate { importance: Importance, earliest: Time, latest: Time, length: Length? }

// Narrows a stretch of time to the part in which the candidate makes sense, which may be empty.
pub fn Candidate.window(self, from: Time, until: Time) -> (Time, Time) {
  (max(from, @earliest), min(until, @latest))
}

// Returns when the candidate ends, if it starts as soon as it can from `from` on.
pub fn Candidate.first_end(self, pauses: Pauses, from: Time) -> Time? {
  length = try @length
  start = try pauses.first_start(length, max(from, @earliest), @latest)
  start + length
}

// Returns the latest start that lets the candidate end by `until`.
pub fn Candidate.last_start(self, pauses: Pauses, until: Time) -> Time? {
  pauses.last_start(try @length, @earliest, min(until, @latest))
}

// What the rest of the story can still add. Item `v` is the latest time at which it can begin, and
// yet be worth `v` or more. So the times never rise, and the last index is the most it can be
// worth.
pub type Deadlines = List<Time>

// Returns the deadlines for a story that has `candidate` in front of `rest`.
fn with_earlier(candidate: Candidate, rest: Deadlines, pauses: Pauses) -> Deadlines {
  usable = pauses.lasting(candidate.length else return rest)
  var deadlines = copy rest
  for value in 1..rest.size + candidate.importance {
    rest_begins = rest[max(value - candidate.importance, 0)]
    start = candidate.last_start(usable, rest_begins) else break
    if value < rest.size {
      deadlines[value] = max(rest[value], start)
    } else {
      deadlines.push(start)
    }
  }

  deadlines
}

// Both lists have an item for each candidate. `after[i]` is about those that follow candidate `i`.
pub data Selection { is_chosen: List<Bool>, after: List<Deadlines>, value: Size }

// `candidates` are in story order. Of two selections with the same value, this takes the one that
// has the first description on which they differ.
pub fn choose(candidates: [Candidate], pauses: Pauses) -> Selection {
  var after = List<Deadlines>(), deadlines: Deadlines = [timeline.last_ms]
  for candidate in reverse candidates {
    earlier = with_earlier(candidate, deadlines, pauses)
    after.push(replace(edit deadlines, earlier))
  }

  after.reverse()
  value = deadlines.size - 1

  // Take each candidate that leaves time for the rest of the story to make up that value.
  var is_chosen = List.filled(candidates.size, false), free_at: Time = 0, missing = value
  for i, candidate in candidates {
    end = candidate.first_end(pauses, free_at) else continue
    if after[i].get(missing - candidate.importance) is some(deadline) and end <= deadline {
      is_chosen[i] = true
      free_at = end
      missing -= candidate.importance
    }
  }

  Selection { is_chosen, after, value }
}
