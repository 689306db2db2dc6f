// How the best selection changes when one candidate is given another length.
part of shortening

// The two problems differ only in the length of the candidate at `index`.
spec fn is_recut(problem: Problem, cut: Problem, index: Int) -> Bool {
  0 <= index < problem.candidates.size
    and cut.candidates.size == problem.candidates.size
    and (every i, candidate in problem.candidates {
      cut.candidates[i].importance == candidate.importance
    })
    and every at in 0..problem.candidates.size {
      every free_at: Time {
        at == index or cut.end_of(at, free_at) == problem.end_of(at, free_at)
      }
    }
}

proof fn with_length_is_recut(problem: Problem, index: Int, length: Length) {
  require 0 <= index < problem.candidates.size

  spec cut = problem.with_length(index, length)
  claim is_recut(problem, cut, index)
}

proof fn rest_is_worth_the_same(
  problem: Problem,
  cut: Problem,
  index: Int,
  at: Int,
  free_at: Time,
) {
  require is_recut(problem, cut, index), index < at
  decreases problem.candidates.size - at
  claim cut.most_value(at, free_at) == problem.most_value(at, free_at)

  if at < problem.candidates.size {
    rest_is_worth_the_same(problem, cut, index, at + 1, free_at)
    if problem.end_of(at, free_at) is some(end) {
      rest_is_worth_the_same(problem, cut, index, at + 1, end)
    }
  }
}

// A selection that leaves the candidate out is still there once it's been cut.
proof fn cut_loses_nothing(problem: Problem, cut: Problem, index: Int, at: Int, free_at: Time) {
  require is_recut(problem, cut, index), 0 <= at <= index
  decreases index - at
  claim problem.gets_in(index, at, free_at)
    or problem.most_value(at, free_at) <= cut.most_value(at, free_at)

  if at < index {
    cut_loses_nothing(problem, cut, index, at + 1, problem.free_after(at, free_at))
  }
}
