// Chooses the most valuable descriptions that can all play, in story order. A selection's value is
// the sum of its descriptions' importance.
//
// With a single pause this is the knapsack problem, so no greedy rule solves it. It's solved
// exactly by dynamic programming over values, of which there are far fewer than milliseconds.
import ./optimum { Problem }
import ./story { Importance }
import ./timeline { Length, Pauses, Time }

// A description, as the search sees it. It has no `length` until it's been recorded.
pub data Candidate { importance: Importance, earliest: Time, latest: Time, length: Length? }

// Narrows a stretch of time to the part in which the candidate makes sense, which may be empty.
pub fn Candidate.window(self, from: Time, until: Time) -> (Time, Time) {
  (max(from, @earliest), min(until, @latest))
}

// Whether the candidate can play, inside a pause and while it makes sense, in this stretch of time.
pub spec fn Candidate.fits_between(self, pauses: Pauses, from: Int, until: Int) -> Bool {
  @length is some(length) and pauses.has_room(length, max(from, @earliest), min(until, @latest))
}

// Returns when the candidate ends, if it starts as soon as it can from `from` on.
pub fn Candidate.first_end(self, pauses: Pauses, from: Time) -> Time? {
  claim never panics
  claim if result is some(end) { from < end }
  claim every until: Time {
    @fits_between(pauses, from, until) == (result is some(end) and end <= until)
  }

  length = try @length
  start = try pauses.first_start(length, max(from, @earliest), @latest)
  start + length
}

// Returns the latest start that lets the candidate end by `until`.
pub fn Candidate.last_start(self, pauses: Pauses, until: Time) -> Time? {
  claim every from: Time {
    @fits_between(pauses, from, until) == (result is some(start) and from <= start)
  }

  pauses.last_start(try @length, @earliest, min(until, @latest))
}

// What the rest of the story can still add. Item `v` is the latest time at which it can begin, and
// yet be worth `v` or more. So the times never rise, and the last index is the most it can be
// worth.
pub type Deadlines = List<Time>

// Whether there's time from `free_at` on for the rest of the story to be worth `value`.
spec fn allows(deadlines: [Time], free_at: Int, value: Int) -> Bool {
  0 <= value < deadlines.size and free_at <= deadlines[value]
}

pub spec fn never_rise(times: [Time]) -> Bool {
  every j in 0..times.size {
    every i in 0..j { times[j] <= times[i] }
  }
}

// Whether these are the deadlines for the candidates from `at` on.
pub spec fn are_deadlines(deadlines: [Time], problem: Problem, at: Int) -> Bool {
  deadlines.size > 0 and never_rise(deadlines) and every free_at: Time {
    most = problem.most_value(at, free_at)
    most < deadlines.size
      and every value, deadline in deadlines { (free_at <= deadline) == (value <= most) }
  }
}

// Whether playing `candidate` first leaves time for the rest to make up `value`.
spec fn leads(
  candidate: Candidate,
  rest: [Time],
  pauses: Pauses,
  free_at: Int,
  value: Int,
) -> Bool {
  0 <= value < rest.size + candidate.importance
    and rest.get(max(value - candidate.importance, 0)) is some(deadline)
    and candidate.fits_between(pauses, free_at, deadline)
}

// Returns the deadlines for a story that has `candidate` in front of `rest`.
fn with_earlier(candidate: Candidate, rest: Deadlines, pauses: Pauses) -> Deadlines {
  proved require rest.size > 0 and never_rise(rest)
  claim result.size > 0 and never_rise(result)
  claim every free_at: Time, value: Int {
    allows(result, free_at, value)
      == (allows(rest, free_at, value) or leads(candidate, rest, pauses, free_at, value))
  }

  usable = pauses.lasting(candidate.length else return rest)
  var deadlines = copy rest
  for value in 1..rest.size + candidate.importance {
    invariant deadlines.size == max(rest.size, value)
    invariant every v in value..rest.size { deadlines[v] == rest[v] }
    invariant every v in 0..value {
      every free_at: Time {
        (free_at <= deadlines[v])
          == (allows(rest, free_at, v) or leads(candidate, rest, pauses, free_at, v))
      }
    }

    rest_begins = rest[max(value - candidate.importance, 0)]
    start = candidate.last_start(usable, rest_begins) else break
    if value < rest.size {
      deadlines[value] = max(rest[value], start)
    } else {
      deadlines.push(start)
    }
  }

  deadlines
}

// Both lists have an item for each candidate. `after[i]` is about those that follow candidate `i`.
pub data Selection { is_chosen: List<Bool>, after: List<Deadlines>, value: Size }

pub spec fn Selection.solves(self, problem: Problem) -> Bool {
  @value == problem.most_value(0, 0)
    and @is_chosen.size == problem.candidates.size
    and @after.size == problem.candidates.size
    and (every i, is_chosen in @is_chosen { is_chosen == problem.gets_in(i, 0, 0) })
    and every i, deadlines in @after { are_deadlines(deadlines, problem, i + 1) }
}

// `candidates` are in story order. Of two selections with the same value, this takes the one that
// has the first description on which they differ.
pub fn choose(candidates: [Candidate], pauses: Pauses) -> Selection {
  spec problem = Problem { candidates, pauses }
  claim result.solves(problem)

  var after = List<Deadlines>(), deadlines: Deadlines = [timeline.last_ms]
  for at, candidate in reverse candidates {
    invariant after.size == candidates.size - at and are_deadlines(deadlines, problem, at)
    invariant every k, later in after { are_deadlines(later, problem, candidates.size - k) }

    earlier = with_earlier(candidate, deadlines, pauses)
    after.push(replace(edit deadlines, earlier))
  }

  after.reverse()
  value = deadlines.size - 1
  prove value == problem.most_value(0, 0)
  prove every i, later in after { are_deadlines(later, problem, i + 1) }

  // Take each candidate that leaves time for the rest of the story to make up that value.
  var is_chosen = List.filled(candidates.size, false), free_at: Time = 0, missing = value
  for i, candidate in candidates {
    invariant missing == problem.most_value(i, free_at)
    invariant every j in 0..i { is_chosen[j] == problem.gets_in(j, 0, 0) }
    invariant every j in i..candidates.size {
      not is_chosen[j] and problem.gets_in(j, 0, 0) == problem.gets_in(j, i, free_at)
    }

    end = candidate.first_end(pauses, free_at) else continue
    if after[i].get(missing - candidate.importance) is some(deadline) and end <= deadline {
      is_chosen[i] = true
      free_at = end
      missing -= candidate.importance
    }
  }

  Selection { is_chosen, after, value }
}
