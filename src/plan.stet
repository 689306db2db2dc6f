// Fits a play's descriptions into its pauses.
part proofs/moving, proofs/plan

import json { Json }
import server/store
import ./optimum { Problem }
import ./schedule { Slot, are_playable, plays, value_of }
import ./selection { Candidate }
import ./shortening { Advice, is_within }
import ./rehearsal { EventName, EventTimes, Rehearsal }
import ./story { Details, Entry, Importance, Offset, Recording }
import ./timeline { Length, Pauses, Time }

// A cue starts `ms` after this event.
pub data AfterEvent { event: EventName, ms: Int }

// One clip for the operator to play. `id` and `label` are its description's. It has no `after` if
// its earliest moment is fixed.
pub data Cue { id: Text, label: Text, slot: Slot, recording: Recording, after: AfterEvent? = none }

pub type Reason = untimed_event | empty_window | no_recording | no_room
pub Reason is Json

// A description that was left out. `duration_ms` is that of its briefest recording, if it has any.
pub data Omission {
  id: Text,
  label: Text,
  importance: Importance,
  duration_ms: Length?,
  to_fit: Advice,
  reason: Reason? = none,
}

// Only `fit` makes one, so its claims hold of every plan that's shown or issued. A list that was
// issued before there were events has none for `untimed_events`, and for each omission's `reason`.
pub type Plan {
  pub readonly value: Int,
  pub readonly cues: List<Cue>,
  pub readonly omitted: List<Omission>,
  pub readonly untimed_events: List<EventName>? = none,
}

pub Plan is store.Row
pub Plan is Equal

pub fn Plan.predates_events(self) -> Bool { @untimed_events is none }

spec fn Cue.is_heard_at(self, ms: Int) -> Bool {
  @slot.start_ms <= ms < @slot.start_ms + @recording.duration_ms
}

pub spec fn Plan.slots(self) -> [Slot] { @cues.map(cue => cue.slot) }

// The indexes of those of the story's `count` entries that have no cue, in order.
pub spec fn Plan.unplayed(self, count: Int) -> [Int] {
  range_list(0, count).filter(i => not plays(@slots(), i))
}

spec fn Cue.is_for(self, entry: Entry) -> Bool {
  @id == entry.id
    and @label == entry.description.details.label
    and entry.description.recording(@slot.version) == @recording
}

// The operator hears it at the right moment by waiting that long after its earliest event.
spec fn Cue.follows_event(self, details: Details, events: EventTimes) -> Bool {
  after = @after else return details.earliest_event is none
  details.earliest_event == after.event
    and events.get(after.event) is some(at_ms)
    and at_ms + after.ms == @slot.start_ms
}

// Whether this is the first reason that applies.
spec fn Reason.explains(self, entry: Entry) -> Bool {
  is_open = entry.window is some(window) and window.earliest_ms < window.latest_ms
  is_recorded = entry.description.long is not none or entry.description.short is not none
  match self {
    :untimed_event => entry.window is none
    :empty_window => entry.window is not none and not is_open
    :no_recording => is_open and not is_recorded
    :no_room => is_open and is_recorded
  }
}

spec fn Omission.is_for(self, entry: Entry) -> Bool {
  description = entry.description
  @id == entry.id
    and @label == description.details.label
    and @importance == description.details.importance
    and @duration_ms == description.briefest_ms()
    and @reason is some(reason)
    and reason.explains(entry)
}

// Each description that has no cue is reported once, and no other is.
spec fn Plan.reports_the_rest(self, entries: [Entry]) -> Bool {
  unplayed = @unplayed(entries.size)
  @omitted.size == unplayed.size and every k, i in unplayed { @omitted[k].is_for(entries[i]) }
}

// No other way to play the story is worth more, whichever recordings and starts it has.
spec fn are_most_valuable(slots: [Slot], entries: [Entry], pauses: Pauses) -> Bool {
  every other: List<Slot> {
    if are_playable(other, entries, pauses) { value_of(other, entries) <= value_of(slots, entries) }
  }
}

// A way that's worth as much doesn't have the first description on which the two differ.
spec fn win_ties(slots: [Slot], entries: [Entry], pauses: Pauses) -> Bool {
  every other: List<Slot>, i: Size {
    if are_playable(other, entries, pauses)
        and value_of(other, entries) == value_of(slots, entries)
        and (every j in 0..i { plays(other, j) == plays(slots, j) })
        and plays(other, i) {
      plays(slots, i)
    }
  }
}

// All that a plan has to be. `advice_is_exact` says what the last line means for a describer.
pub spec fn Plan.is_fit_of(self, entries: [Entry], rehearsal: Rehearsal) -> Bool {
  opaque
  pauses = rehearsal.pauses.joined()
  slots = @slots()
  story.are_timed_by(entries, rehearsal.events)
    and are_playable(slots, entries, pauses)
    and (every cue in @cues {
      entries.get(cue.slot.index) is some(entry)
        and cue.is_for(entry)
        and cue.follows_event(entry.description.details, rehearsal.events)
    })
    and @reports_the_rest(entries)
    and (@untimed_events is some(names) and story.are_the_untimed(names, entries, rehearsal.events))
    and @value == value_of(slots, entries)
    and are_most_valuable(slots, entries, pauses)
    and win_ties(slots, entries, pauses)
    and schedule.start_early(slots, entries, pauses)
    and schedule.share_spare_room(slots, entries, pauses)
    and @solves(problem_of(entries, pauses))
}

// Whether the moment `offset` after this event, or after the start, has come by `ms`. It's none if
// nobody knows.
spec fn has_come(event: EventName?, offset: Int, ms: Int, events: EventTimes) -> Bool? {
  name = event else return offset <= ms
  at_ms = try events.get(name)
  at_ms + offset <= ms
}

spec fn matches_stage(details: Details, ms: Int, events: EventTimes) -> Bool {
  has_come(details.earliest_event, details.earliest_ms, ms, events) == true
    and has_come(details.latest_event, details.latest_ms, ms, events) == false
}

// `entries` are in story order.
pub fn fit(entries: [Entry], rehearsal: Rehearsal) -> Plan {
  proved require story.are_timed_by(entries, rehearsal.events)
  claim never panics
  claim terminates
  claim result.is_fit_of(entries, rehearsal)

  // What a listener would notice: two voices at once, or words that don't match the stage.
  claim every i, cue in result.cues {
    every ms: Int {
      if cue.is_heard_at(ms) {
        rehearsal.pauses.has(ms)
          and (every j in 0..i { not result.cues[j].is_heard_at(ms) })
          and matches_stage(entries[cue.slot.index].description.details, ms, rehearsal.events)
      }
    }
  }

  pauses = rehearsal.pauses.joined()
  candidates = entries.map(entry => candidate_for(entry))
  chosen = selection.choose(candidates, pauses)
  spec problem = problem_of(entries, pauses)
  prove problem == Problem { candidates, pauses }
  prove chosen.is_chosen == best_picks(problem)
  prove is_problem_of(problem, entries)
  proof best_can_all_play(problem, entries, chosen.is_chosen)
  slots = schedule.arrange(entries, chosen.is_chosen, pauses)
  cues = slots.map(slot => cue_for(entries[slot.index], slot, rehearsal.events))
  prove cues.map(cue => cue.slot) == slots
  proof best_is_most_valuable(problem, entries, slots)

  var omitted = List<Omission>()
  for i, advice in shortening.advise(candidates, chosen, pauses) {
    spec unplayed = range_list(0, i).filter(j => not plays(slots, j))

    invariant omitted.size == unplayed.size
    invariant every k, j in unplayed { omitted[k].is_for(entries[j]) }
    invariant every k, j in unplayed { omitted[k].to_fit.is_exact(problem, chosen.is_chosen, j) }

    to_fit = advice else continue
    details = entries[i].description.details
    omitted.push(Omission {
      id: entries[i].id,
      label: details.label,
      importance: details.importance,
      duration_ms: candidates[i].length,
      to_fit,
      reason: reason_for(entries[i]),
    })
  }

  untimed_events = story.untimed_events(entries, rehearsal.events)
  plan = Plan { value: chosen.value, cues, omitted, untimed_events }
  prove plan.slots() == slots and plan.reports_the_rest(entries) and plan.solves(problem)
  plan
}

// A plan, with what it was fitted to.
pub type Fitting {
  pub readonly entries: List<Entry>,
  pub readonly rehearsal: Rehearsal,
  pub readonly plan: Plan,
}
  claim @plan.is_fit_of(@entries, @rehearsal)

pub fn Fitting.new(take entries: List<Entry>, take rehearsal: Rehearsal) -> Fitting {
  proved require story.are_timed_by(entries, rehearsal.events)
  claim result.entries == old entries and identical(result.rehearsal, old rehearsal)

  plan = fit(entries, rehearsal)
  Fitting { entries, rehearsal, plan }
}

// `cut` is the story once the entry at `index` has new recordings, the briefest of this length.
spec fn is_rerecorded(entries: [Entry], cut: [Entry], index: Int, length: Length) -> Bool {
  cut.size == entries.size and every i, entry in entries {
    description = cut[i].description
    if i == index {
      description.details == entry.description.details and description.briefest_ms() == length
    } else {
      description == entry.description
    }
  }
}

// An omitted description gets in if it's cut to `max_ms` or less, and not otherwise. It gets in
// with all of the others, and no more, if it's cut to `max_ms_keeping_others` or less, and not
// otherwise.
pub proof fn advice_is_exact(
  entries: [Entry],
  cut: [Entry],
  rehearsal: Rehearsal,
  before: Plan,
  after: Plan,
  k: Size,
  length: Length,
) {
  require before.is_fit_of(entries, rehearsal), after.is_fit_of(cut, rehearsal)
  require k < before.omitted.size

  spec index = before.unplayed(entries.size)[k]
  spec advice = before.omitted[k].to_fit

  require is_rerecorded(entries, cut, index, length)

  claim is_within(length, advice.max_ms) == plays(after.slots(), index)
  claim is_within(length, advice.max_ms_keeping_others) == every i in 0..entries.size {
    plays(after.slots(), i) == (i == index or plays(before.slots(), i))
  }

  problem = problem_of(entries, rehearsal.pauses.joined())
  recut = problem.with_length(index, length)
  prove problem_of(cut, rehearsal.pauses.joined()).candidates == recut.candidates
  picks = best_picks(problem).with_item_at(index, true)
  prove every i in 0..entries.size {
    picks[i] == (i == index or plays(before.slots(), i))
      and plays(after.slots(), i) == recut.gets_in(i, 0, 0)
  }

  prove is_within(length, advice.max_ms_keeping_others) == recut.is_best(picks, 0, 0)
}

// Every pause and event of `one` is `ms` later in `other`, and there are no others.
spec fn is_moved(one: Rehearsal, other: Rehearsal, ms: Int) -> Bool {
  one.pauses.moves_to(other.pauses, ms) and every name: EventName {
    if one.events.get(name) is some(at_ms) {
      other.events.get(name) is some(moved_ms) and moved_ms == at_ms + ms
    } else {
      not other.events.has(name)
    }
  }
}

// The two have the same descriptions in the same order, and every moment is tied.
spec fn is_one_tied_story(entries: [Entry], retimed: [Entry]) -> Bool {
  retimed.size == entries.size and every i, entry in entries {
    retimed[i].id == entry.id
      and retimed[i].description == entry.description
      and entry.description.details.earliest_event is not none
      and entry.description.details.latest_event is not none
  }
}

// If every moment is tied, and the whole rehearsal moves by `ms`, the story keeps its order, the
// same recordings play `ms` later, and the same descriptions are omitted with the same advice.
pub proof fn plan_moves_with_the_show(
  entries: [Entry],
  retimed: [Entry],
  one: Rehearsal,
  other: Rehearsal,
  before: Plan,
  after: Plan,
  ms: Offset,
) {
  require is_one_tied_story(entries, retimed), is_moved(one, other, ms)
  require before.is_fit_of(entries, one), after.is_fit_of(retimed, other)

  claim story.is_in_story_order(entries) == story.is_in_story_order(retimed)
  claim after.omitted == before.omitted
  claim after.cues.size == before.cues.size and every k, cue in before.cues {
    after.cues[k].id == cue.id
      and after.cues[k].recording == cue.recording
      and after.cues[k].slot.start_ms == cue.slot.start_ms + ms
      and after.cues[k].after == cue.after
  }

  from = Show { entries, pauses: one.pauses.joined() }
  to = Show { entries: retimed, pauses: other.pauses.joined() }

  // Each rehearsal has all the room that the other has.
  show_moves(from, to, one.pauses, other.pauses, ms)
  show_moves(to, from, other.pauses, one.pauses, -ms)
  selection_stays(from, to, before, after, ms)
  slots_move(from, to, before.slots(), after.slots(), ms)
  omissions_stay(from, to, before, after, ms)
}

spec fn stands_for(candidate: Candidate, entry: Entry) -> Bool {
  candidate.importance == entry.description.details.importance
    and (candidate.earliest, candidate.latest) == entry.usable_time()
    and candidate.length == entry.description.briefest_ms()
}

// A description is worth the same whichever recording plays, so it competes with its briefest.
fn candidate_for(entry: Entry) -> Candidate {
  claim stands_for(result, entry)

  description = entry.description
  length = if description.briefest() is some(version) {
    description.duration(version)
  } else {
    none
  }

  (earliest, latest) = entry.usable_time()
  Candidate { importance: description.details.importance, earliest, latest, length }
}

fn cue_for(entry: Entry, slot: Slot, events: EventTimes) -> Cue {
  details = entry.description.details
  recording = entry.description.recording(slot.version) else panic("a slot has a recording")
  after = details.earliest_event.map(event => {
    at_ms = events.get(event) else panic("a description plays only if its events have times")
    AfterEvent { event, ms: slot.start_ms - at_ms }
  })

  Cue { id: entry.id, label: details.label, slot, recording, after }
}

fn reason_for(omitted: Entry) -> Reason {
  claim result.explains(omitted)

  window = omitted.window else return :untimed_event
  if window.latest_ms <= window.earliest_ms { return :empty_window }
  if omitted.description.briefest() is none { :no_recording } else { :no_room }
}
