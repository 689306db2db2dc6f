// Why a plan moves with the show. Any clip that can play in one rehearsal can play, moved, in the
// other, and the rules of a fit leave just one plan.
part of plan

// A story with its windows, and the joined pauses that it's fitted to.
spec data Show { entries: List<Entry>, pauses: Pauses }

spec fn Show.problem(self) -> Problem { problem_of(@entries, @pauses) }

// Whether the entry at `index` could play for this time, if it had the stage to itself.
spec fn Show.suits(self, index: Int, start: Int, end: Int) -> Bool {
  start < end
    and @pauses.is_silent(start, end)
    and @entries.get(index) is some(entry)
    and entry.makes_sense(start, end)
}

spec fn have_moved_windows(entries: [Entry], retimed: [Entry], ms: Offset) -> Bool {
  retimed.size == entries.size and every i, entry in entries {
    retimed[i].id == entry.id
      and retimed[i].description == entry.description
      and if entry.window is some(window) {
        retimed[i].window is some(moved)
          and moved.earliest_ms == window.earliest_ms + ms
          and moved.latest_ms == window.latest_ms + ms
      } else {
        retimed[i].window is none
      }
  }
}

// Any time that suits an entry here suits it `ms` later in `to`.
spec fn Show.carries_to(self, to: Show, ms: Offset) -> Bool {
  opaque
  every index: Int, start: Int, end: Int {
    if @suits(index, start, end) { to.suits(index, start + ms, end + ms) }
  }
}

spec fn Show.moves_to(self, to: Show, ms: Offset) -> Bool {
  @entries.size <= 1 << 48  // as any real list is
    and have_moved_windows(@entries, to.entries, ms)
    and @carries_to(to, ms)
    and to.carries_to(self, -ms)
}

proof fn silence_moves(one: Pauses, other: Pauses, ms: Offset, start: Int, end: Int) {
  require one.moves_to(other, ms), start < end, one.joined().is_silent(start, end)
  claim other.joined().is_silent(start + ms, end + ms)

  prove every at in start + ms..end + ms { other.has(at) } by { prove one.has(at - ms) }
}

proof fn show_moves(from: Show, to: Show, one: Pauses, other: Pauses, ms: Offset) {
  require have_moved_windows(from.entries, to.entries, ms), one.moves_to(other, ms)
  require from.pauses == one.joined(), to.pauses == other.joined()
  claim from.carries_to(to, ms)

  prove every index: Int, start: Int, end: Int {
    if from.suits(index, start, end) { to.suits(index, start + ms, end + ms) }
  } by {
    silence_moves(one, other, ms, start, end)
  }
}

// Either nothing has played in both, or what has played ends `ms` later in the second.
spec fn are_in_step(free_at: Int, moved_free_at: Int, ms: Offset) -> Bool {
  (free_at == 0 and moved_free_at == 0) or moved_free_at == free_at + ms
}

// The problem is the show's, though its candidates may have other lengths.
spec fn Show.poses(self, problem: Problem) -> Bool {
  problem.pauses == @pauses
    and problem.candidates.size == @entries.size
    and every i, candidate in problem.candidates {
      (candidate.earliest, candidate.latest) == @entries[i].usable_time()
    }
}

spec fn are_twins(from: Show, to: Show, one: Problem, other: Problem, ms: Offset) -> Bool {
  from.carries_to(to, ms)
    and to.carries_to(from, -ms)
    and from.poses(one)
    and to.poses(other)
    and other.candidates.size == one.candidates.size
    and every i, candidate in one.candidates {
      other.candidates[i].importance == candidate.importance
        and other.candidates[i].length == candidate.length
    }
}

proof fn ends_no_later(
  from: Show,
  to: Show,
  one: Problem,
  other: Problem,
  ms: Offset,
  at: Int,
  free_at: Time,
  moved_free_at: Time,
) {
  require are_twins(from, to, one, other, ms), are_in_step(free_at, moved_free_at, ms)
  claim if one.end_of(at, free_at) is some(end) {
    other.end_of(at, moved_free_at) is some(moved_end) and moved_end <= end + ms
  }
}

proof fn best_stays(
  from: Show,
  to: Show,
  one: Problem,
  other: Problem,
  ms: Offset,
  at: Int,
  free_at: Time,
  moved_free_at: Time,
) {
  require are_twins(from, to, one, other, ms), are_in_step(free_at, moved_free_at, ms), 0 <= at
  require one.candidates.size <= 1 << 48
  decreases one.candidates.size - at
  claim other.most_value(at, moved_free_at) == one.most_value(at, free_at)
  claim every i in at..one.candidates.size {
    other.gets_in(i, at, moved_free_at) == one.gets_in(i, at, free_at)
  }

  if at >= one.candidates.size { return }
  ends_no_later(from, to, one, other, ms, at, free_at, moved_free_at)
  ends_no_later(to, from, other, one, -ms, at, moved_free_at, free_at)
  best_stays(from, to, one, other, ms, at + 1, free_at, moved_free_at)
  if one.end_of(at, free_at) is some(end) and other.end_of(at, moved_free_at) is some(moved_end) {
    best_stays(from, to, one, other, ms, at + 1, end, moved_end)
  }
}

proof fn selection_stays(from: Show, to: Show, before: Plan, after: Plan, ms: Offset) {
  require from.moves_to(to, ms), before.solves(from.problem()), after.solves(to.problem())
  claim every i in 0..from.entries.size { plays(after.slots(), i) == plays(before.slots(), i) }
  claim best_picks(to.problem()) == best_picks(from.problem())

  best_stays(from, to, from.problem(), to.problem(), ms, 0, 0, 0)
}

proof fn advice_stays(
  from: Show,
  to: Show,
  ms: Offset,
  picks: [Bool],
  index: Int,
  advice: Advice,
  moved: Advice,
) {
  require from.moves_to(to, ms), picks.size == from.entries.size
  require advice.is_exact(from.problem(), picks, index), moved.is_exact(to.problem(), picks, index)
  claim moved == advice

  prove every length: Length {
    is_within(length, advice.max_ms) == is_within(length, moved.max_ms)
      and is_within(length, advice.max_ms_keeping_others)
        == is_within(length, moved.max_ms_keeping_others)
  } by {
    best_stays(
      from,
      to,
      from.problem().with_length(index, length),
      to.problem().with_length(index, length),
      ms,
      0,
      0,
      0,
    )
  }

  same_limit(advice.max_ms, moved.max_ms)
  same_limit(advice.max_ms_keeping_others, moved.max_ms_keeping_others)
}

proof fn same_limit(one: Length?, other: Length?) {
  require every length: Length { is_within(length, one) == is_within(length, other) }
  claim one == other

  if one is some(length) { prove is_within(length, other) }
  if other is some(length) { prove is_within(length, one) }
}

proof fn same_unplayed(slots: [Slot], others: [Slot], count: Int) {
  require every i in 0..count { plays(others, i) == plays(slots, i) }
  decreases count
  claim range_list(0, count).filter(i => not plays(others, i))
    == range_list(0, count).filter(i => not plays(slots, i))

  if count > 0 { same_unplayed(slots, others, count - 1) }
}

proof fn omissions_stay(from: Show, to: Show, before: Plan, after: Plan, ms: Offset) {
  require from.moves_to(to, ms), before.solves(from.problem()), after.solves(to.problem())
  require before.reports_the_rest(from.entries), after.reports_the_rest(to.entries)
  claim after.omitted == before.omitted

  selection_stays(from, to, before, after, ms)
  unplayed = before.unplayed(from.entries.size)
  same_unplayed(before.slots(), after.slots(), from.entries.size)
  prove every k, i in unplayed { after.omitted[k].to_fit == before.omitted[k].to_fit } by {
    advice_stays(
      from,
      to,
      ms,
      best_picks(from.problem()),
      i,
      before.omitted[k].to_fit,
      after.omitted[k].to_fit,
    )
  }
}

// The slots follow every rule of `schedule.arrange`.
spec fn Show.is_arranged(self, slots: [Slot]) -> Bool {
  are_playable(slots, @entries, @pauses)
    and schedule.start_early(slots, @entries, @pauses)
    and schedule.share_spare_room(slots, @entries, @pauses)
}

spec fn are_both_arranged(from: Show, to: Show, slots: [Slot], others: [Slot], ms: Offset) -> Bool {
  from.moves_to(to, ms)
    and from.is_arranged(slots)
    and to.is_arranged(others)
    and every i in 0..from.entries.size { plays(others, i) == plays(slots, i) }
}

// A slot stays as it is if moving would take it out of the 24 hours.
spec fn moved_slot(slot: Slot, ms: Offset) -> Slot {
  (start_ms, end_ms) = (slot.start_ms + ms, slot.end_ms + ms)
  if 0 <= start_ms < end_ms <= timeline.last_ms { Slot { ..slot, start_ms, end_ms } } else { slot }
}

proof fn moved_slots_play(from: Show, to: Show, slots: [Slot], ms: Offset) {
  require from.moves_to(to, ms), are_playable(slots, from.entries, from.pauses)

  spec moved = slots.map(slot => moved_slot(slot, ms))
  claim are_playable(moved, to.entries, to.pauses)
  claim every i: Int {
    plays(moved, i) == plays(slots, i)
      and schedule.plays_long(moved, i) == schedule.plays_long(slots, i)
  }

  prove every slot in slots { to.suits(slot.index, slot.start_ms + ms, slot.end_ms + ms) }
}

// If only one had a long recording, the other would have one of higher rank, and so on for ever.
proof fn long_stays(from: Show, to: Show, slots: [Slot], others: [Slot], ms: Offset, index: Size) {
  require are_both_arranged(from, to, slots, others, ms), index < from.entries.size
  decreases (10 - from.entries[index].description.details.importance, index)
  claim if schedule.plays_long(slots, index) { schedule.plays_long(others, index) }

  moved_slots_play(from, to, slots, ms)
  prove every i in 0..to.entries.size {
    if schedule.outranks(to.entries, i, index) and schedule.plays_long(others, i) {
      schedule.plays_long(slots, i)
    }
  } by {
    long_stays(to, from, others, slots, -ms, i)
  }
}

proof fn indexes_agree(slots: [Slot], others: [Slot], k: Size) {
  require schedule.are_in_sequence(slots), schedule.are_in_sequence(others), k < slots.size
  require every i: Int { plays(others, i) == plays(slots, i) }
  decreases k
  claim k < others.size and others[k].index == slots[k].index

  if k > 0 { indexes_agree(slots, others, k - 1) }
  prove plays(others, slots[k].index)
  prove plays(slots, others[k].index)
}

spec fn play_alike(slots: [Slot], others: [Slot]) -> Bool {
  others.size == slots.size and every k, slot in slots {
    others[k].index == slot.index and others[k].version == slot.version
  }
}

proof fn starts_no_later(from: Show, to: Show, slots: [Slot], others: [Slot], ms: Offset, k: Size) {
  require from.moves_to(to, ms), play_alike(slots, others), k < slots.size
  require are_playable(slots, from.entries, from.pauses),
    are_playable(others, to.entries, to.pauses)
  require schedule.start_early(others, to.entries, to.pauses)
  decreases k
  claim others[k].start_ms <= slots[k].start_ms + ms and others[k].end_ms <= slots[k].end_ms + ms

  if k > 0 { starts_no_later(from, to, slots, others, ms, k - 1) }
}

proof fn slots_move(from: Show, to: Show, slots: [Slot], others: [Slot], ms: Offset) {
  require are_both_arranged(from, to, slots, others, ms)
  claim play_alike(slots, others)
  claim every k, slot in slots { others[k].start_ms == slot.start_ms + ms }

  prove every k, slot in slots { k < others.size and others[k].index == slot.index } by {
    indexes_agree(slots, others, k)
  }

  if others.size > slots.size { indexes_agree(others, slots, slots.size) }
  prove every k, slot in slots { others[k].version == slot.version } by {
    long_stays(from, to, slots, others, ms, slot.index)
    long_stays(to, from, others, slots, -ms, slot.index)
  }

  prove every k, slot in slots { others[k].start_ms == slot.start_ms + ms } by {
    starts_no_later(from, to, slots, others, ms, k)
    starts_no_later(to, from, others, slots, -ms, k)
  }
}
