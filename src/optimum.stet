// What the best selection is, for claims to use. This tries each candidate both in and out, and is
// never run. The fast searches in selection.stet and shortening.stet are proved to agree with it.
import ./selection { Candidate }
import ./timeline { Length, Pauses, Time }

// `candidates` are in story order. Each method is about those from index `at` on, when the clips
// before them leave the time from `free_at` on.
pub spec data Problem { candidates: List<Candidate>, pauses: Pauses }

// When the candidate ends if it starts as soon as it can, or none if it can't play.
pub spec fn Problem.end_of(self, at: Int, free_at: Time) -> Time? {
  opaque

  claim if result is some(end) { 0 <= at < @candidates.size and free_at < end }
  claim if 0 <= at < @candidates.size {
    every until: Time {
      @candidates[at].fits_between(@pauses, free_at, until)
        == (result is some(end) and end <= until)
    }
  }

  candidate = @candidates.get(at) else return none
  candidate.first_end(@pauses, free_at)
}

// The most that the rest of the story can be worth.
pub spec fn Problem.most_value(self, at: Int, free_at: Time) -> Int {
  decreases @candidates.size - at
  claim result >= 0

  candidate = @candidates.get(at) else return 0
  without = @most_value(at + 1, free_at)
  end = @end_of(at, free_at) else return without
  max(without, candidate.importance + @most_value(at + 1, end))
}

// Whether the candidate plays, which it does unless the rest would be worth more without it.
pub spec fn Problem.takes(self, at: Int, free_at: Time) -> Bool {
  @end_of(at, free_at) is some(end)
    and @candidates[at].importance + @most_value(at + 1, end) >= @most_value(at + 1, free_at)
}

// When the next candidate can begin.
pub spec fn Problem.free_after(self, at: Int, free_at: Time) -> Time {
  if @end_of(at, free_at) is some(end) and @takes(at, free_at) { end } else { free_at }
}

// Whether the candidate at `index` is in the best selection of the rest of the story.
pub spec fn Problem.gets_in(self, index: Int, at: Int, free_at: Time) -> Bool {
  decreases index - at

  if at >= index { return @takes(at, free_at) }
  @gets_in(index, at + 1, @free_after(at, free_at))
}

// Whether `picks`, which has an item for each candidate, is the best selection.
pub spec fn Problem.is_best(self, picks: [Bool], at: Int, free_at: Time) -> Bool {
  every i in at..@candidates.size { picks.get(i) == @gets_in(i, at, free_at) }
}

// Whether all of the picked candidates fit.
pub spec fn Problem.can_play(self, picks: [Bool], at: Int, free_at: Time) -> Bool {
  decreases picks.size - at

  is_picked = picks.get(at) else return true
  if not is_picked { return @can_play(picks, at + 1, free_at) }
  @end_of(at, free_at) is some(end) and @can_play(picks, at + 1, end)
}

// The same problem, once the candidate at `index` has been recorded again.
pub spec fn Problem.with_length(self, index: Int, length: Length) -> Problem {
  candidate = @candidates.get(index) else return self
  Problem { ..self, candidates: @candidates.with_item_at(index, Candidate { ..candidate, length }) }
}

pub proof fn sooner_ends_sooner(problem: Problem, at: Int, sooner: Time, later: Time) {
  require sooner <= later
  claim if problem.end_of(at, later) is some(later_end) {
    problem.end_of(at, sooner) is some(sooner_end) and sooner_end <= later_end
  }
}

// Starting later never helps.
pub proof fn sooner_is_better(problem: Problem, at: Int, sooner: Time, later: Time) {
  require sooner <= later
  decreases problem.candidates.size - at
  claim problem.most_value(at, sooner) >= problem.most_value(at, later)

  if 0 <= at < problem.candidates.size {
    sooner_is_better(problem, at + 1, sooner, later)
    if problem.end_of(at, later) is some(later_end) {
      if problem.end_of(at, sooner) is some(sooner_end) {
        sooner_is_better(problem, at + 1, sooner_end, later_end)
      }
    }
  }
}

pub proof fn best_can_play(problem: Problem, picks: [Bool], at: Int, free_at: Time) {
  require picks.size == problem.candidates.size, 0 <= at, problem.is_best(picks, at, free_at)
  decreases picks.size - at
  claim problem.can_play(picks, at, free_at)

  if at < picks.size {
    best_can_play(problem, picks, at + 1, problem.free_after(at, free_at))
  }
}

pub proof fn best_goes_on(problem: Problem, picks: [Bool], at: Int, free_at: Time) {
  require picks.size == problem.candidates.size, 0 <= at < picks.size
  claim problem.is_best(picks, at, free_at)
    == (picks[at] == problem.takes(at, free_at)
      and problem.is_best(picks, at + 1, problem.free_after(at, free_at)))
}

// Clips that fit still do with more time, and without those before `from`.
pub proof fn the_rest_can_play(
  problem: Problem,
  picks: [Bool],
  from: Int,
  at: Int,
  sooner: Time,
  later: Time,
) {
  require 0 <= at, sooner <= later, problem.can_play(picks, at, later)
  decreases picks.size - at
  claim problem.can_play(picks, max(from, at), sooner)

  if at >= picks.size { return }
  if not picks[at] {
    the_rest_can_play(problem, picks, from, at + 1, sooner, later)
  } else if problem.end_of(at, later) is some(later_end)
      and problem.end_of(at, sooner) is some(end) {
    the_rest_can_play(problem, picks, from, at + 1, if at < from { sooner } else { end }, later_end)
  }
}
