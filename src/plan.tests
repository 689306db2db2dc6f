import random
import ./model { TiedPlay, entry }
import ./story { Description, Version }
import ./timeline { Span }

fn fit_fixed(entries: [Entry], pauses: [Span]) -> Plan {
  fit(entries, Rehearsal { pauses: Pauses(pauses), events: Map() })
}

test "no description is dropped to make way for a long recording" {
  entries = [entry(10, long: 10, short: 5), entry(1, long: 9, short: 5)]
  plan = fit_fixed(entries, [Span { start_ms: 0, end_ms: 10 }])
  expect plan.value == 11 and plan.cues.map(cue => cue.recording.duration_ms) == [5, 5]
}

// Gives a candidate a second recording that's no briefer, or none. Either may be the long one.
fn with_two_takes(candidate: Candidate, edit rng: random.Rng) -> Entry {
  Candidate { importance, earliest, latest, length } = candidate
  extra = rng.below(6)
  var long: Length? = none, short: Length? = length
  if length is some(briefest) and extra < 5 { long = briefest + extra }
  if rng.below(4) == 0 { swap(edit long, edit short) }
  entry(importance, long, short, earliest, latest)
}

test "the best selection plays, the rest are reported, and no more long recordings would fit" (
  seed: u64,
) {
  var rng = random.new(seed)
  for _ in 0..10 {
    sample = model.sample(edit rng)
    entries = List.filled_by(sample.candidates.size, i => Entry {
      ..with_two_takes(sample.candidates[i], edit rng),
      id: "{i}",
    })

    plan = fit_fixed(entries, sample.pauses)
    for i, is_best in sample.best() {
      expect plan.cues.any(cue => cue.id == "{i}") == is_best
      expect plan.omitted.any(omission => omission.id == "{i}") != is_best
    }

    played = plan.cues.map(cue => Candidate {
      ..sample.candidates[cue.slot.index],
      length: cue.recording.duration_ms,
    })

    expect plan.value == played.sum(clip => clip.importance)
    for at, cue in plan.cues {
      if cue.slot.version is :long { continue }
      var longer = copy played
      longer[at].length = entries[cue.slot.index].description.long?.duration_ms
      expect not model.can_all_play(longer, sample.pauses)
    }
  }
}

// Tries every subset of these descriptions as the ones that have their long recordings. The most
// important, and then the earliest, is the highest bit, so the best subset is the last that fits.
fn model_versions(played: [Description], pauses: [Span]) -> List<Version> {
  count = played.size
  by_rank = List.filled_by(count, i => i).sorted_by(i => (-played[i].details.importance, i))
  var best = List<Version>()
  for subset in 0..(1 << count) {
    var versions = List.filled(count, Version.short)
    for rank, i in by_rank {
      if ((subset >> (count - 1 - rank)) & 1) == 1 { versions[i] = :long }
    }

    clips = List.filled_by(count, i => clip_of(played[i], versions[i]))
    if model.can_all_play(clips, pauses) { best = versions }
  }

  best
}

fn clip_of(description: Description, version: Version) -> Candidate {
  Details { importance, earliest_ms, latest_ms, .. } = description.details
  recording = if version is :long { description.long } else { description.short }
  Candidate { importance, earliest: earliest_ms, latest: latest_ms, length: recording?.duration_ms }
}

test "long recordings go by importance and then story order, and no clip could start sooner" (
  seed: u64,
) {
  var rng = random.new(seed)
  for _ in 0..10 {
    sample = model.sample(edit rng)
    entries = sample.candidates.map(candidate => with_two_takes(candidate, edit rng))
    cues = fit_fixed(entries, sample.pauses).cues
    played = cues.map(cue => entries[cue.slot.index].description)
    expect cues.map(cue => cue.slot.version) == model_versions(played, sample.pauses)

    var free_at = 0
    for i, cue in cues {
      sooner = Candidate { ..clip_of(played[i], cue.slot.version), latest: cue.slot.end_ms - 1 }
      expect not model.can_all_play([sooner], sample.pauses, free_at)
      free_at = cue.slot.end_ms
    }
  }
}

// A description's id is its index, which is a single digit.
fn fit_tied(play: TiedPlay) -> Plan {
  events = rehearsal.times_of(play.events)
  entries = List.filled_by(play.descriptions.size, i => Entry("{i}", play.descriptions[i], events))
  fit(story.in_story_order(entries), Rehearsal { pauses: Pauses(play.pauses), events })
}

fn model_reason(play: TiedPlay, index: Int) -> Reason {
  (earliest, latest) = play.window(index) else return :untimed_event
  if not (latest > earliest) { return :empty_window }
  if play.descriptions[index].short is none { :no_recording } else { :no_room }
}

test "tied descriptions are chosen, ordered and explained as the model has it" (seed: u64) {
  var rng = random.new(seed)
  for _ in 0..20 {
    play = model.tied_play(edit rng, may_be_fixed: true)
    (plan, best) = (fit_tied(play), play.as_sample().best())
    var cues = plan.cues.reversed(), omitted = plan.omitted.reversed()
    for at, i in play.story_order() {
      if best[at] {
        Cue { id, slot, after, .. } = cues.pop() else panic("a cue is missing")
        event = play.descriptions[i].details.earliest_event
        expect id == "{i}" and after?.event == event
        expect play.window(i) is some((from, until))
          and from <= slot.start_ms
          and slot.end_ms <= until
        if after is some(given) { expect play.time_of(event) == slot.start_ms - given.ms }
      } else {
        Omission { id, reason, to_fit, .. } = omitted.pop() else panic("an omission is missing")
        expect id == "{i}" and reason == model_reason(play, i)
        if reason is some(:untimed_event | :empty_window) {
          expect to_fit == Advice { max_ms: none, max_ms_keeping_others: none }
        }
      }
    }

    expect cues.is_empty() and omitted.is_empty()
  }
}

// The second move takes the play to the end of the 24 hours, and many of its windows past them.
test "if everything is tied and the whole rehearsal moves, so does the plan" (seed: u64) {
  var rng = random.new(seed)
  for _ in 0..20 {
    play = model.tied_play(edit rng, may_be_fixed: false)
    before = fit_tied(play)
    for ms in [1 + rng.below(50), timeline.last_ms - model.play_ms] {
      after = fit_tied(play.moved(ms))
      expect after.omitted == before.omitted and after.untimed_events == before.untimed_events
      expect after.cues == before.cues.map(cue => Cue {
        ..cue,
        slot: Slot { ..cue.slot, start_ms: cue.slot.start_ms + ms, end_ms: cue.slot.end_ms + ms },
      })
    }
  }
}
