// Why the best selection of candidates is the best of all the ways to play the story.
part of plan

spec fn problem_of(entries: [Entry], pauses: Pauses) -> Problem {
  Problem { candidates: entries.map(entry => candidate_for(entry)), pauses }
}

spec fn best_picks(problem: Problem) -> [Bool] {
  range_list(0, problem.candidates.size).map(i => problem.gets_in(i, 0, 0))
}

spec fn Plan.solves(self, problem: Problem) -> Bool {
  count = problem.candidates.size
  (every i in 0..count { plays(@slots(), i) == problem.gets_in(i, 0, 0) })
    and @omitted.size == @unplayed(count).size
    and every k, i in @unplayed(count) {
      @omitted[k].to_fit.is_exact(problem, best_picks(problem), i)
    }
}

spec fn is_problem_of(problem: Problem, entries: [Entry]) -> Bool {
  problem.candidates.size == entries.size
    and every i, entry in entries { stands_for(problem.candidates[i], entry) }
}

// The slots are a way to play the entries from `at` on, in the time from `free_at` on.
spec fn is_way_on(
  slots: [Slot],
  problem: Problem,
  entries: [Entry],
  at: Int,
  free_at: Int,
) -> Bool {
  is_problem_of(problem, entries)
    and 0 <= at <= entries.size
    and are_playable(slots, entries, problem.pauses)
    and every slot in slots { at <= slot.index and free_at <= slot.start_ms }
}

// The picked entries from `at` on, with their briefest recordings, each as soon as it can start.
spec fn briefest_slots(
  problem: Problem,
  entries: [Entry],
  picks: [Bool],
  at: Size,
  free_at: Time,
) -> [Slot] {
  require entries.size <= 1 << 48  // as any real list is
  decreases entries.size - at

  entry = entries.get(at) else return []
  if picks.get(at) == true
      and problem.end_of(at, free_at) is some(end_ms)
      and entry.description.briefest() is some(version)
      and entry.description.briefest_ms() is some(length)
      and length <= end_ms {
    [Slot { index: at, version, start_ms: end_ms - length, end_ms }]
      + briefest_slots(problem, entries, picks, at + 1, end_ms)
  } else {
    briefest_slots(problem, entries, picks, at + 1, free_at)
  }
}

proof fn briefest_slots_are_a_way(
  problem: Problem,
  entries: [Entry],
  picks: [Bool],
  at: Size,
  free_at: Time,
) {
  require is_problem_of(problem, entries),
    picks.size == entries.size,
    at <= entries.size,
    problem.can_play(picks, at, free_at)
  decreases entries.size - at

  spec slots = briefest_slots(problem, entries, picks, at, free_at)
  claim is_way_on(slots, problem, entries, at, free_at) and slots.size <= entries.size - at
  claim every i in at..entries.size { plays(slots, i) == picks[i] }

  if at == entries.size { return }
  if not picks[at] {
    briefest_slots_are_a_way(problem, entries, picks, at + 1, free_at)
  } else if problem.end_of(at, free_at) is some(end) {
    briefest_slots_are_a_way(problem, entries, picks, at + 1, end)
  }
}

proof fn best_can_all_play(problem: Problem, entries: [Entry], picks: [Bool]) {
  require is_problem_of(problem, entries), picks.size == entries.size, problem.is_best(picks, 0, 0)
  require entries.size <= 1 << 48
  claim schedule.can_all_play(picks, entries, problem.pauses)

  optimum.best_can_play(problem, picks, 0, 0)
  briefest_slots_are_a_way(problem, entries, picks, 0, 0)
}

proof fn none_has_more_value(
  problem: Problem,
  entries: [Entry],
  slots: [Slot],
  at: Int,
  free_at: Time,
) {
  require is_way_on(slots, problem, entries, at, free_at)
  decreases entries.size - at
  claim value_of(slots, entries) <= problem.most_value(at, free_at)

  if at == entries.size { return }
  if plays(slots, at) {
    if problem.end_of(at, free_at) is some(end) {
      none_has_more_value(problem, entries, slots[1..], at + 1, end)
    }
  } else {
    none_has_more_value(problem, entries, slots, at + 1, free_at)
  }
}

proof fn best_has_most_value(
  problem: Problem,
  entries: [Entry],
  slots: [Slot],
  at: Int,
  free_at: Time,
) {
  require is_way_on(slots, problem, entries, at, free_at)
  require every i in at..entries.size { plays(slots, i) == problem.gets_in(i, at, free_at) }
  decreases entries.size - at
  claim value_of(slots, entries) == problem.most_value(at, free_at)

  if at < entries.size {
    if plays(slots, at) {
      best_has_most_value(problem, entries, slots[1..], at + 1, problem.free_after(at, free_at))
    } else {
      best_has_most_value(problem, entries, slots, at + 1, free_at)
    }
  }
}

proof fn best_wins_ties(
  problem: Problem,
  entries: [Entry],
  slots: [Slot],
  index: Int,
  at: Int,
  free_at: Time,
) {
  require is_way_on(slots, problem, entries, at, free_at), at <= index < entries.size
  require value_of(slots, entries) == problem.most_value(at, free_at), plays(slots, index)
  require every i in at..index { plays(slots, i) == problem.gets_in(i, at, free_at) }
  decreases index - at
  claim problem.gets_in(index, at, free_at)

  if plays(slots, at) {
    if problem.end_of(at, free_at) is some(end) {
      none_has_more_value(problem, entries, slots[1..], at + 1, end)
      if at < index {
        best_wins_ties(problem, entries, slots[1..], index, at + 1, end)
      }
    }
  } else {
    best_wins_ties(problem, entries, slots, index, at + 1, free_at)
  }
}

proof fn best_is_most_valuable(problem: Problem, entries: [Entry], slots: [Slot]) {
  spec pauses = problem.pauses

  require is_way_on(slots, problem, entries, 0, 0)
  require every i in 0..entries.size { plays(slots, i) == problem.gets_in(i, 0, 0) }

  claim value_of(slots, entries) == problem.most_value(0, 0)
  claim are_most_valuable(slots, entries, pauses) and win_ties(slots, entries, pauses)

  best_has_most_value(problem, entries, slots, 0, 0)
  prove every other: List<Slot> {
    if are_playable(other, entries, pauses) { value_of(other, entries) <= problem.most_value(0, 0) }
  } by {
    none_has_more_value(problem, entries, other, 0, 0)
  }

  prove every other: List<Slot>, i: Size {
    if are_playable(other, entries, pauses)
        and value_of(other, entries) == problem.most_value(0, 0)
        and (every j in 0..i { plays(other, j) == plays(slots, j) })
        and plays(other, i) {
      plays(slots, i)
    }
  } by {
    best_wins_ties(problem, entries, other, i, 0, 0)
  }
}
