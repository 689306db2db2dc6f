// Why `max_ms` is exact. Once it's cut, an omitted candidate gets in just when some selection that
// has it is worth more than the chosen one, or is worth as much and wins the tie.
part of shortening

// Whether a selection that has the candidate at `index` can be worth `needed`, from `at` on.
spec fn reaches(cut: Problem, index: Int, at: Int, free_at: Time, needed: Int) -> Bool {
  decreases index + 1 - at

  if at > index { return needed <= cut.most_value(at, free_at) }
  (cut.end_of(at, free_at) is some(end)
      and reaches(cut, index, at + 1, end, needed - cut.candidates[at].importance))
    or (at < index and reaches(cut, index, at + 1, free_at, needed))
}

// The same, for a selection that also has the candidate at `at`.
spec fn reaches_playing(cut: Problem, index: Int, at: Int, free_at: Time, needed: Int) -> Bool {
  cut.end_of(at, free_at) is some(end)
    and reaches(cut, index, at + 1, end, needed - cut.candidates[at].importance)
}

// Whether one that's worth as much as the chosen way can leave it by playing an omitted candidate.
spec fn wins_a_tie(problem: Problem, cut: Problem, index: Int, at: Int, free_at: Time) -> Bool {
  decreases index + 1 - at

  if at > index { return false }
  (not problem.takes(at, free_at)
      and reaches_playing(cut, index, at, free_at, problem.most_value(at, free_at)))
    or wins_a_tie(problem, cut, index, at + 1, problem.free_after(at, free_at))
}

proof fn reaches_less(
  cut: Problem,
  index: Int,
  at: Int,
  sooner: Time,
  later: Time,
  less: Int,
  more: Int,
) {
  require sooner <= later, less <= more
  decreases index + 1 - at
  claim if reaches(cut, index, at, later, more) { reaches(cut, index, at, sooner, less) }
  claim if at <= index and reaches_playing(cut, index, at, later, more) {
    reaches_playing(cut, index, at, sooner, less)
  }

  if at > index {
    optimum.sooner_is_better(cut, at, sooner, later)
  } else {
    reaches_less(cut, index, at + 1, sooner, later, less, more)
    if cut.end_of(at, later) is some(later_end) and cut.end_of(at, sooner) is some(sooner_end) {
      importance = cut.candidates[at].importance
      reaches_less(cut, index, at + 1, sooner_end, later_end, less - importance, more - importance)
    }
  }
}

proof fn reaches_and_best(cut: Problem, index: Int, at: Int, free_at: Time, needed: Int) {
  require 0 <= at <= index < cut.candidates.size
  decreases index - at
  claim if reaches(cut, index, at, free_at, needed) { needed <= cut.most_value(at, free_at) }
  claim if cut.gets_in(index, at, free_at) and needed <= cut.most_value(at, free_at) {
    reaches(cut, index, at, free_at, needed)
  }

  if at < index {
    reaches_and_best(cut, index, at + 1, free_at, needed)
    if cut.end_of(at, free_at) is some(end) {
      reaches_and_best(cut, index, at + 1, end, needed - cut.candidates[at].importance)
    }
  }
}

proof fn gets_in_by_beating_or_tying(
  problem: Problem,
  cut: Problem,
  index: Int,
  at: Int,
  free_at: Time,
) {
  require is_recut(problem, cut, index), 0 <= at <= index, not problem.gets_in(index, at, free_at)
  decreases index - at

  spec value = problem.most_value(at, free_at)
  claim cut.gets_in(index, at, free_at)
    == (reaches(cut, index, at, free_at, value + 1) or wins_a_tie(problem, cut, index, at, free_at))

  // The cut loses no value, and whatever it gains comes from a selection that has the candidate.
  prove is_recut(cut, problem, index)
  cut_loses_nothing(problem, cut, index, at, free_at)
  cut_loses_nothing(cut, problem, index, at, free_at)
  reaches_and_best(cut, index, at, free_at, value + 1)
  if cut.most_value(at, free_at) > value or at == index { return }

  next = problem.free_after(at, free_at)
  gets_in_by_beating_or_tying(problem, cut, index, at + 1, next)
  cut_loses_nothing(problem, cut, index, at + 1, next)
  if not problem.takes(at, free_at) and problem.end_of(at, free_at) is some(end) {
    reaches_and_best(cut, index, at + 1, end, value - problem.candidates[at].importance)
  }
}
