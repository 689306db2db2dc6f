// Why `max_ms_keeping_others` is exact. An omitted candidate joins the chosen ones just when it
// fits among them, and that's when it fits between those before it and those after it.
part of shortening

// The chosen candidates from `at` on fit if they can begin by `deadline`, and only then.
spec fn is_due(problem: Problem, is_chosen: [Bool], at: Int, deadline: Time) -> Bool {
  every free_at: Time {
    problem.can_play(is_chosen, at, free_at) == (free_at <= deadline)
  }
}

// Whether a later candidate fits among the chosen ones depends only on the time from `free_at` on.
spec fn decides_who_joins(problem: Problem, is_chosen: [Bool], at: Int, free_at: Time) -> Bool {
  every index in max(at, 0)..is_chosen.size {
    every length: Length {
      cut = problem.with_length(index, length)
      picks = is_chosen.with_item_at(index, true)
      cut.can_play(picks, 0, 0) == cut.can_play(picks, at, free_at)
    }
  }
}

proof fn joining_goes_on(problem: Problem, is_chosen: [Bool], at: Int, free_at: Time) {
  require is_chosen.size == problem.candidates.size, 0 <= at < is_chosen.size
  require is_chosen[at] == problem.takes(at, free_at),
    decides_who_joins(problem, is_chosen, at, free_at)
  claim decides_who_joins(problem, is_chosen, at + 1, problem.free_after(at, free_at))
}

proof fn rest_plays_the_same(
  problem: Problem,
  cut: Problem,
  is_chosen: [Bool],
  index: Int,
  at: Int,
  free_at: Time,
) {
  require is_recut(problem, cut, index), is_chosen.size == problem.candidates.size, index < at
  decreases is_chosen.size - at
  claim cut.can_play(is_chosen.with_item_at(index, true), at, free_at)
    == problem.can_play(is_chosen, at, free_at)

  if at < is_chosen.size {
    rest_plays_the_same(problem, cut, is_chosen, index, at + 1, free_at)
    if problem.end_of(at, free_at) is some(end) {
      rest_plays_the_same(problem, cut, is_chosen, index, at + 1, end)
    }
  }
}

// The most that cutting the candidate at `index` can add to those from `at` on.
spec fn gain(problem: Problem, index: Int, at: Int) -> Int {
  if at <= index and problem.candidates.get(index) is some(candidate) {
    candidate.importance
  } else {
    0
  }
}

proof fn cut_gains_no_more(
  problem: Problem,
  cut: Problem,
  index: Int,
  at: Int,
  sooner: Time,
  later: Time,
) {
  require is_recut(problem, cut, index), 0 <= at, sooner <= later
  decreases problem.candidates.size - at
  claim cut.most_value(at, later) <= problem.most_value(at, sooner) + gain(problem, index, at)

  if at < problem.candidates.size {
    cut_gains_no_more(problem, cut, index, at + 1, sooner, later)
    if cut.end_of(at, later) is some(later_end) {
      if at == index {
        cut_gains_no_more(problem, cut, index, at + 1, sooner, later_end)
      } else if problem.end_of(at, sooner) is some(sooner_end) {
        cut_gains_no_more(problem, cut, index, at + 1, sooner_end, later_end)
      }
    }
  }
}

// If the candidate fits among the chosen ones, they gain all that they can, so they're the best.
proof fn joins_if_it_fits(
  problem: Problem,
  cut: Problem,
  is_chosen: [Bool],
  picks: [Bool],
  index: Int,
  at: Int,
  sooner: Time,
  later: Time,
) {
  require is_recut(problem, cut, index), is_chosen.size == problem.candidates.size
  require not is_chosen[index],
    picks == is_chosen.with_item_at(index, true),
    0 <= at,
    sooner <= later
  require problem.is_best(is_chosen, at, sooner), cut.can_play(picks, at, later)
  decreases is_chosen.size - at
  claim cut.most_value(at, later) == problem.most_value(at, sooner) + gain(problem, index, at)
  claim cut.is_best(picks, at, later)

  if at < is_chosen.size {
    optimum.best_goes_on(problem, is_chosen, at, sooner)
    optimum.sooner_ends_sooner(problem, at, sooner, later)
    if picks[at] {
      if cut.end_of(at, later) is some(later_end) {
        joins_if_it_fits(
          problem,
          cut,
          is_chosen,
          picks,
          index,
          at + 1,
          problem.free_after(at, sooner),
          later_end,
        )
        cut_gains_no_more(problem, cut, index, at + 1, sooner, later)
      }
    } else {
      joins_if_it_fits(problem, cut, is_chosen, picks, index, at + 1, sooner, later)
      if cut.end_of(at, later) is some(later_end)
          and problem.end_of(at, sooner) is some(sooner_end) {
        cut_gains_no_more(problem, cut, index, at + 1, sooner_end, later_end)
      }
    }
  }
}

proof fn spare_decides(
  problem: Problem,
  is_chosen: [Bool],
  index: Int,
  free_at: Time,
  due: Time,
  spare: Time,
) {
  require is_chosen.size == problem.candidates.size,
    0 <= index < is_chosen.size,
    not is_chosen[index]
  require problem.is_best(is_chosen, 0, 0), decides_who_joins(problem, is_chosen, index, free_at)
  require is_due(problem, is_chosen, index + 1, due)
  require every length: Length {
    (length <= spare)
      == has_room_as(problem.candidates[index], length, problem.pauses, free_at, due)
  }

  spec picks = is_chosen.with_item_at(index, true)
  claim every length: Length {
    (length <= spare) == problem.with_length(index, length).is_best(picks, 0, 0)
  } by {
    cut = problem.with_length(index, length)
    if cut.end_of(index, free_at) is some(end) {
      rest_plays_the_same(problem, cut, is_chosen, index, index + 1, end)
    }

    if length <= spare {
      joins_if_it_fits(problem, cut, is_chosen, picks, index, 0, 0, 0)
    }

    if cut.is_best(picks, 0, 0) { optimum.best_can_play(cut, picks, 0, 0) }
  }
}
