// Why the three sets of ways that `advise` keeps are all that it takes to advise each candidate.
part of shortening

// What `advise` has when it reaches the candidate at `at`.
spec data Ways { at: Size, current: List<Time>, possible: List<Time>, ahead: List<Time> }

// `current` has the chosen way's value so far as its last index, and its end as every item.
spec fn is_chosen_way(problem: Problem, is_chosen: [Bool], at: Int, current: [Time]) -> Bool {
  current.size > 0
    and (every finish in current { finish == current[0] })
    and current.size - 1 + problem.most_value(at, current[0]) == problem.most_value(0, 0)
    and problem.is_best(is_chosen, at, current[0])
}

spec fn Ways.free_at(self) -> Time { @current.first() else 0 }

spec fn Ways.can_beat(self, problem: Problem, cut: Problem, index: Int) -> Bool {
  any_reaches(@possible, cut, index, @at, problem.most_value(0, 0) + 1)
}

// A tie is won by a way that's already ahead, or by one that leaves the chosen way later.
spec fn Ways.can_win_a_tie(self, problem: Problem, cut: Problem, index: Int) -> Bool {
  any_reaches(@ahead, cut, index, @at, problem.most_value(0, 0))
    or wins_a_tie(problem, cut, index, @at, @free_at())
}

spec fn Ways.decide_who_gets_in(self, problem: Problem, is_chosen: [Bool]) -> Bool {
  every index in @at..is_chosen.size {
    every length: Length {
      cut = problem.with_length(index, length)
      is_chosen[index]
        or cut.gets_in(index, 0, 0)
          == (@can_beat(problem, cut, index) or @can_win_a_tie(problem, cut, index))
    }
  }
}

spec fn Ways.are_right(self, problem: Problem, chosen: Selection) -> Bool {
  chosen.is_chosen.size == problem.candidates.size
    and never_fall(@possible)
    and never_fall(@ahead)
    and is_chosen_way(problem, chosen.is_chosen, @at, @current)
    and @decide_who_gets_in(problem, chosen.is_chosen)
    and decides_who_joins(problem, chosen.is_chosen, @at, @free_at())
}

// How one turn of the loop changes them.
spec fn Ways.lead_to(self, next: Ways, problem: Problem, is_chosen: [Bool]) -> Bool {
  candidate = problem.candidates.get(@at) else return false
  pauses = problem.pauses
  next.at == @at + 1
    and is_next(next.possible, @possible, @possible, candidate, pauses)
    and if is_chosen.get(@at) == true {
      is_next(next.current, @current, [], candidate, pauses)
        and is_next(next.ahead, @ahead, @ahead, candidate, pauses)
    } else {
      next.current == @current
        and is_next(next.ahead, soonest(@current, @ahead), @ahead, candidate, pauses)
    }
}

proof fn ways_begin(ways: Ways, problem: Problem, chosen: Selection) {
  require chosen.solves(problem)
  require ways.at == 0, ways.current == [0], ways.possible == [0], ways.ahead.size == 0
  claim ways.are_right(problem, chosen)

  prove every index in 0..problem.candidates.size {
    every length: Length {
      cut = problem.with_length(index, length)
      chosen.is_chosen[index]
        or cut.gets_in(index, 0, 0)
          == (ways.can_beat(problem, cut, index) or ways.can_win_a_tie(problem, cut, index))
    }
  } by {
    gets_in_by_beating_or_tying(problem, problem.with_length(index, length), index, 0, 0)
  }
}

proof fn chosen_way_goes_on(
  problem: Problem,
  is_chosen: [Bool],
  at: Int,
  before: [Time],
  current: [Time],
) {
  require is_chosen.size == problem.candidates.size, 0 <= at < is_chosen.size, is_chosen[at]
  require is_chosen_way(problem, is_chosen, at, before),
    is_next(current, before, [], problem.candidates[at], problem.pauses)
  claim is_chosen_way(problem, is_chosen, at + 1, current)
    and current[0] == problem.free_after(at, before[0])
}

proof fn chosen_way_reaches(
  problem: Problem,
  is_chosen: [Bool],
  current: [Time],
  cut: Problem,
  index: Int,
  at: Int,
) {
  require is_chosen_way(problem, is_chosen, at, current), at <= index

  spec total = problem.most_value(0, 0)
  spec missing = problem.most_value(at, current[0])
  claim any_reaches_playing(current, cut, index, at, total)
    == reaches_playing(cut, index, at, current[0], missing)

  prove every value, finish in current {
    if reaches_playing(cut, index, at, finish, total - value) {
      reaches_playing(cut, index, at, finish, missing)
    }
  } by {
    reaches_less(cut, index, at, finish, finish, missing, total - value)
  }
}

// Passing a candidate loses no way for a later one to get in, and adds none.
proof fn next_decides_the_same(
  ways: Ways,
  next: Ways,
  problem: Problem,
  is_chosen: [Bool],
  index: Int,
  length: Length,
) {
  require is_chosen.size == problem.candidates.size, ways.at < index < is_chosen.size
  require is_chosen_way(problem, is_chosen, ways.at, ways.current),
    ways.lead_to(next, problem, is_chosen)
  require next.free_at() == problem.free_after(ways.at, ways.free_at())

  spec cut = problem.with_length(index, length)
  claim next.can_beat(problem, cut, index) == ways.can_beat(problem, cut, index)
  claim next.can_win_a_tie(problem, cut, index) == ways.can_win_a_tie(problem, cut, index)

  (at, total) = (ways.at, problem.most_value(0, 0))
  optimum.best_goes_on(problem, is_chosen, at, ways.free_at())
  next_reaches(next.possible, ways.possible, ways.possible, cut, index, at, total + 1)
  reaches_playing_or_not(ways.possible, cut, index, at, total + 1)
  if is_chosen[at] {
    next_reaches(next.ahead, ways.ahead, ways.ahead, cut, index, at, total)
  } else {
    chosen_way_reaches(problem, is_chosen, ways.current, cut, index, at)
    soonest_reaches(ways.current, ways.ahead, cut, index, at, total)
    next_reaches(next.ahead, soonest(ways.current, ways.ahead), ways.ahead, cut, index, at, total)
  }
}

proof fn ways_go_on(ways: Ways, next: Ways, problem: Problem, chosen: Selection) {
  require ways.are_right(problem, chosen), ways.lead_to(next, problem, chosen.is_chosen)
  require never_fall(next.possible), never_fall(next.ahead)
  claim next.are_right(problem, chosen)

  is_chosen = chosen.is_chosen
  joining_goes_on(problem, is_chosen, ways.at, ways.free_at())
  if is_chosen[ways.at] {
    chosen_way_goes_on(problem, is_chosen, ways.at, ways.current, next.current)
  }

  prove every index in next.at..is_chosen.size {
    every length: Length {
      cut = problem.with_length(index, length)
      next.can_beat(problem, cut, index) == ways.can_beat(problem, cut, index)
        and next.can_win_a_tie(problem, cut, index) == ways.can_win_a_tie(problem, cut, index)
    }
  } by {
    next_decides_the_same(ways, next, problem, is_chosen, index, length)
  }
}

proof fn room_decides(
  ways: Ways,
  problem: Problem,
  chosen: Selection,
  by_tying: Time,
  by_beating: Time,
) {
  require chosen.solves(problem),
    ways.are_right(problem, chosen),
    chosen.is_chosen.get(ways.at) == false

  spec index = ways.at
  spec candidate = problem.candidates[index]
  spec after = chosen.after[index]
  spec to_tie = chosen.value - candidate.importance
  spec tie_winners = soonest(ways.current, ways.ahead)

  require is_room(by_tying, candidate, tie_winners, after, to_tie, problem.pauses)
  require is_room(by_beating, candidate, ways.possible, after, to_tie + 1, problem.pauses)

  claim every length: Length {
    (length <= max(by_tying, by_beating)) == problem.with_length(index, length).gets_in(index, 0, 0)
  } by {
    (cut, total) = (problem.with_length(index, length), chosen.value)
    room_reaches(problem, index, length, by_beating, ways.possible, after, total + 1)
    prove (length <= by_beating) == ways.can_beat(problem, cut, index)

    room_reaches(problem, index, length, by_tying, tie_winners, after, total)
    soonest_reaches(ways.current, ways.ahead, cut, index, index, total)
    chosen_way_reaches(problem, chosen.is_chosen, ways.current, cut, index, index)
    reaches_playing_or_not(ways.ahead, cut, index, index, total)
  }
}
