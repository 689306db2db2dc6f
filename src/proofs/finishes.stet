// What a list of finishes says about the ways to play the story so far, and about where they lead.
part of shortening

spec fn never_fall(times: [Time]) -> Bool {
  every j in 0..times.size {
    every i in 0..j { times[i] <= times[j] }
  }
}

spec fn ends_by(finishes: [Time], value: Int, until: Int) -> Bool {
  0 <= value < finishes.size and finishes[value] <= until
}

// The finishes of two sets of ways together.
spec fn soonest(some_ways: [Time], others: [Time]) -> [Time] {
  range_list(0, max(some_ways.size, others.size)).map(value => {
    min(some_ways.get(value) else timeline.last_ms, others.get(value) else timeline.last_ms)
  })
}

spec fn can_follow(
  before: [Time],
  candidate: Candidate,
  pauses: Pauses,
  value: Int,
  until: Int,
) -> Bool {
  value >= 0
    and before.get(max(value - candidate.importance, 0)) is some(finish)
    and candidate.fits_between(pauses, finish, until)
}

// The ways in `next` are those in `playing` followed by the candidate, and those in `skipping`.
spec fn is_next(
  next: [Time],
  playing: [Time],
  skipping: [Time],
  candidate: Candidate,
  pauses: Pauses,
) -> Bool {
  count = max(playing.size + candidate.importance, skipping.size)
  next.size <= count and every value in 0..count {
    every until: Time {
      ends_by(next, value, until)
        == (can_follow(playing, candidate, pauses, value, until) or ends_by(skipping, value, until))
    }
  }
}

spec fn has_room_as(
  candidate: Candidate,
  length: Length,
  pauses: Pauses,
  from: Int,
  until: Int,
) -> Bool {
  pauses.has_room(length, max(from, candidate.earliest), min(until, candidate.latest))
}

spec fn is_room(
  room: Time,
  candidate: Candidate,
  before: [Time],
  after: [Time],
  needed: Int,
  pauses: Pauses,
) -> Bool {
  every length: Length {
    (length <= room) == any value, finish in before {
      after.get(max(needed - value, 0)) is some(deadline)
        and has_room_as(candidate, length, pauses, finish, deadline)
    }
  }
}

// Whether one of these ways can go on to have the candidate at `index`, and be worth `needed`.
spec fn any_reaches(finishes: [Time], cut: Problem, index: Int, at: Int, needed: Int) -> Bool {
  any value, finish in finishes { reaches(cut, index, at, finish, needed - value) }
}

spec fn any_reaches_playing(
  finishes: [Time],
  cut: Problem,
  index: Int,
  at: Int,
  needed: Int,
) -> Bool {
  any value, finish in finishes { reaches_playing(cut, index, at, finish, needed - value) }
}

proof fn reaches_playing_or_not(finishes: [Time], cut: Problem, index: Int, at: Int, needed: Int) {
  require at <= index
  claim any_reaches(finishes, cut, index, at, needed)
    == (any_reaches_playing(finishes, cut, index, at, needed)
      or (at < index and any_reaches(finishes, cut, index, at + 1, needed)))
}

proof fn sooner_ways_reach(
  sooner: [Time],
  later: [Time],
  cut: Problem,
  index: Int,
  at: Int,
  needed: Int,
) {
  require at <= index, every value, finish in later { ends_by(sooner, value, finish) }
  claim if any_reaches(later, cut, index, at, needed) {
    any_reaches(sooner, cut, index, at, needed)
  }

  claim if any_reaches_playing(later, cut, index, at, needed) {
    any_reaches_playing(sooner, cut, index, at, needed)
  }

  prove every value, finish in later {
    (if reaches(cut, index, at, finish, needed - value) {
      reaches(cut, index, at, sooner[value], needed - value)
    })
      and if reaches_playing(cut, index, at, finish, needed - value) {
        reaches_playing(cut, index, at, sooner[value], needed - value)
      }
  } by {
    reaches_less(cut, index, at, sooner[value], finish, needed - value, needed - value)
  }
}

proof fn soonest_reaches(
  some_ways: [Time],
  others: [Time],
  cut: Problem,
  index: Int,
  at: Int,
  needed: Int,
) {
  require at <= index

  spec both = soonest(some_ways, others)
  claim any_reaches_playing(both, cut, index, at, needed)
    == (any_reaches_playing(some_ways, cut, index, at, needed)
      or any_reaches_playing(others, cut, index, at, needed))

  sooner_ways_reach(both, some_ways, cut, index, at, needed)
  sooner_ways_reach(both, others, cut, index, at, needed)
}

proof fn next_reaches(
  next: [Time],
  playing: [Time],
  skipping: [Time],
  cut: Problem,
  index: Int,
  at: Int,
  needed: Int,
) {
  require 0 <= at < index < cut.candidates.size,
    is_next(next, playing, skipping, cut.candidates[at], cut.pauses)
  claim any_reaches(next, cut, index, at + 1, needed)
    == (any_reaches_playing(playing, cut, index, at, needed)
      or any_reaches(skipping, cut, index, at + 1, needed))

  importance = cut.candidates[at].importance
  sooner_ways_reach(next, skipping, cut, index, at + 1, needed)
  prove every value, finish in next {
    if reaches(cut, index, at + 1, finish, needed - value) {
      any_reaches_playing(playing, cut, index, at, needed)
        or any_reaches(skipping, cut, index, at + 1, needed)
    }
  } by {
    if not ends_by(skipping, value, finish) {
      earlier = max(value - importance, 0)
      if cut.end_of(at, playing[earlier]) is some(end) {
        reaches_less(cut, index, at + 1, end, finish, needed - earlier - importance, needed - value)
      }
    }
  }

  prove every value, finish in playing {
    if reaches_playing(cut, index, at, finish, needed - value) {
      any_reaches(next, cut, index, at + 1, needed)
    }
  } by {
    if cut.end_of(at, finish) is some(end) {
      later = value + importance
      prove can_follow(playing, cut.candidates[at], cut.pauses, later, end)
      reaches_less(cut, index, at + 1, next[later], end, needed - later, needed - later)
    }
  }
}

proof fn room_reaches(
  problem: Problem,
  index: Int,
  length: Length,
  room: Time,
  before: [Time],
  after: [Time],
  needed: Int,
) {
  require 0 <= index < problem.candidates.size, selection.are_deadlines(after, problem, index + 1)

  spec candidate = problem.candidates[index]

  require is_room(room, candidate, before, after, needed - candidate.importance, problem.pauses)

  spec cut = problem.with_length(index, length)
  claim (length <= room) == any_reaches_playing(before, cut, index, index, needed)

  with_length_is_recut(problem, index, length)
  prove every value, finish in before {
    reaches_playing(cut, index, index, finish, needed - value)
      == (after.get(max(needed - candidate.importance - value, 0)) is some(deadline)
        and has_room_as(candidate, length, problem.pauses, finish, deadline))
  } by {
    missing = max(needed - candidate.importance - value, 0)
    if after.get(missing) is some(deadline) {
      prove has_room_as(candidate, length, problem.pauses, finish, deadline)
        == cut.candidates[index].fits_between(cut.pauses, finish, deadline)
    }

    if cut.end_of(index, finish) is some(end) {
      rest_is_worth_the_same(problem, cut, index, index + 1, end)
    }
  }
}
