import random
import ./model { entry }
import ./story { Description, Version }
import ./timeline { Span }

fn fit_fixed(entries: [Entry], pauses: [Span]) -> Plan {
  fit(entries, Rehearsal { pauses: Pauses(pauses), events: Map() })
}

test "no description is dropped to make way for a long recording" {
  entries = [entry(10, long: 10, short: 5), entry(1, long: 9, short: 5)]
  plan = fit_fixed(entries, [Span { start_ms: 0, end_ms: 10 }])
  expect plan.value == 11 and plan.cues.map(cue => cue.recording.duration_ms) == [5, 5]
}

// Gives a candidate a second recording that's no briefer, or none. Either may be the long one.
fn with_two_takes(candidate: Candidate, edit rng: random.Rng) -> Entry {
  Candidate { importance, earliest, latest, length } = candidate
  extra = rng.below(6)
  var long: Length? = none, short: Length? = length
  if length is some(briefest) and extra < 5 { long = briefest + extra }
  if rng.below(4) == 0 { swap(edit long, edit short) }
  entry(importance, long, short, earliest, latest)
}

test "the best selection plays, the rest are reported, and no more long recordings would fit" (
  seed: u64,
) {
  var rng = random.new(seed)
  for _ in 0..10 {
    sample = model.sample(edit rng)
    entries = List.filled_by(sample.candidates.size, i => Entry {
      ..with_two_takes(sample.candidates[i], edit rng),
      id: "{i}",
    })

    plan = fit_fixed(entries, sample.pauses)
    for i, is_best in sample.best() {
      expect plan.cues.any(cue => cue.id == "{i}") == is_best
      expect plan.omitted.any(omission => omission.id == "{i}") != is_best
    }

    played = plan.cues.map(cue => Candidate {
      ..sample.candidates[cue.slot.index],
      length: cue.recording.duration_ms,
    })

    expect plan.value == played.sum(clip => clip.importance)
    for at, cue in plan.cues {
      if cue.slot.version is :long { continue }
      var longer = copy played
      longer[at].length = entries[cue.slot.index].description.long?.duration_ms
      expect not model.can_all_play(longer, sample.pauses)
    }
  }
}

// Tries every subset of these descriptions as the ones that have their long recordings. The most
// important, and then the earliest, is the highest bit, so the best subset is the last that fits.
fn model_versions(played: [Description], pauses: [Span]) -> List<Version> {
  count = played.size
  by_rank = List.filled_by(count, i => i).sorted_by(i => (-played[i].details.importance, i))
  var best = List<Version>()
  for subset in 0..(1 << count) {
    var versions = List.filled(count, Version.short)
    for rank, i in by_rank {
      if ((subset >> (count - 1 - rank)) & 1) == 1 { versions[i] = :long }
    }

    clips = List.filled_by(count, i => clip_of(played[i], versions[i]))
    if model.can_all_play(clips, pauses) { best = versions }
  }

  best
}

fn clip_of(description: Description, version: Version) -> Candidate {
  Details { importance, earliest_ms, latest_ms, .. } = description.details
  recording = if version is :long { description.long } else { description.short }
  Candidate { importance, earliest: earliest_ms, latest: latest_ms, length: recording?.duration_ms }
}

test "long recordings go by importance and then story order, and no clip could start sooner" (
  seed: u64,
) {
  var rng = random.new(seed)
  for _ in 0..10 {
    sample = model.sample(edit rng)
    entries = sample.candidates.map(candidate => with_two_takes(candidate, edit rng))
    cues = fit_fixed(entries, sample.pauses).cues
    played = cues.map(cue => entries[cue.slot.index].description)
    expect cues.map(cue => cue.slot.version) == model_versions(played, sample.pauses)

    var free_at = 0
    for i, cue in cues {
      sooner = Candidate { ..clip_of(played[i], cue.slot.version), latest: cue.slot.end_ms - 1 }
      expect not model.can_all_play([sooner], sample.pauses, free_at)
      free_at = cue.slot.end_ms
    }
  }
}
