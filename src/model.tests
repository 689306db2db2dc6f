// A slow and obvious model of fitting, and small plays to try it on. It tries every subset and
// every start, and calls none of the code that it checks.
import random
import server/attachments
import ./selection { Candidate }
import ./rehearsal { Event, EventName }
import ./story { Description, Details, Entry, Importance, Recording, Window }
import ./timeline { Length, Span, Time }

pub const play_ms = 40

fn recording(duration_ms: Length) -> Recording {
  Recording { duration_ms, format: :wav, file: attachments.fake_file("{duration_ms}") }
}

pub fn entry(
  importance: Importance = 1,
  long: Length? = none,
  short: Length? = none,
  earliest: Time = 0,
  latest: Time = play_ms,
) -> Entry {
  details = Details {
    label: "Ghost",
    position: 0,
    importance,
    earliest_ms: earliest,
    latest_ms: latest,
  }

  Entry {
    id: "",
    description: Description { details, long: long.map(recording), short: short.map(recording) },
    window: Window { earliest_ms: earliest, latest_ms: latest },
  }
}

pub data Sample { candidates: List<Candidate>, pauses: List<Span> }

// The play is crowded, and has ties, pauses that touch, and windows that aren't in story order.
pub fn sample(edit rng: random.Rng) -> Sample {
  var pauses = List<Span>(), start_ms = rng.below(4)
  while start_ms < play_ms {
    end_ms = min(start_ms + 1 + rng.below(12), play_ms)
    pauses.push(Span { start_ms, end_ms })
    start_ms = end_ms + rng.below(7)
  }

  top_importance = 1 + rng.below(10)
  var candidates = List<Candidate>()
  for _ in 0..rng.below(8) {
    earliest = rng.below(20)
    candidates.push(Candidate {
      importance: 1 + rng.below(top_importance),
      earliest,
      latest: earliest + 1 + rng.below(play_ms - earliest),
      length: if rng.below(10) == 0 { none } else { 1 + rng.below(8) },
    })
  }

  Sample { candidates, pauses }
}

fn nobody_speaks(pauses: [Span], start: Int, end: Int) -> Bool {
  for ms in start..end {
    if not pauses.any(pause => pause.start_ms <= ms < pause.end_ms) { return false }
  }

  true
}

// Whether these can all play, one after another, from `from` on.
pub fn can_all_play(clips: [Candidate], pauses: [Span], from: Int = 0) -> Bool {
  clip = clips.first() else return true
  length = clip.length else return false
  for start in from..play_ms {
    end = start + length
    makes_sense = clip.earliest <= start and end <= clip.latest
    if makes_sense and nobody_speaks(pauses, start, end) {
      if can_all_play(clips[1..], pauses, end) { return true }
    }
  }

  false
}

pub fn Sample.only(self, is_chosen: [Bool]) -> List<Candidate> {
  var chosen = List<Candidate>()
  for i, candidate in @candidates {
    if is_chosen[i] { chosen.push(candidate) }
  }

  chosen
}

// Returns which candidates are in the most valuable selection.
pub fn Sample.best(self) -> List<Bool> {
  count = @candidates.size
  var best = List.filled(count, false), best_value = 0

  // The first candidate is the highest bit, so a later subset wins a tie.
  for subset in 0..(1 << count) {
    is_chosen = List.filled_by(count, i => ((subset >> (count - 1 - i)) & 1) == 1)
    chosen = @only(is_chosen)
    value = chosen.sum(candidate => candidate.importance)
    if value >= best_value and can_all_play(chosen, @pauses) {
      best = is_chosen
      best_value = value
    }
  }

  best
}

// A play as its crew sent it. The descriptions are in the order that they were added.
pub data TiedPlay { descriptions: List<Description>, pauses: List<Span>, events: List<Event> }

// Of the events, "cut" never has a time. A moment is fixed only if `may_be_fixed`.
pub fn tied_play(edit rng: random.Rng, may_be_fixed: Bool) -> TiedPlay {
  names: List<EventName?> = ["a", "a", "b", "b", "c", "c", "cut", none, none]
  choices = if may_be_fixed { names.size } else { names.size - 2 }
  timed: List<EventName> = ["a", "b", "c"]
  events = timed.map(name => Event { name, at_ms: rng.below(9) * rng.below(6) })
  Sample { candidates, pauses } = sample(edit rng)
  descriptions = candidates.map(candidate => {
    (earliest_event, latest_event) = (names[rng.below(choices)], names[rng.below(choices)])
    earliest_ms = rng.below(8)
    is_free = earliest_event != latest_event and latest_event is not none
    details = Details {
      label: "Ghost",
      position: rng.below(2),
      importance: candidate.importance,
      earliest_ms,
      latest_ms: rng.below(play_ms) + if is_free { -10 } else { earliest_ms + 1 },
      earliest_event,
      latest_event,
    }

    long = candidate.length.map(length => recording(length + rng.below(5)))
    Description { details, long, short: candidate.length.map(recording) }
  })

  TiedPlay { descriptions, pauses, events }
}

pub fn TiedPlay.moved(self, ms: Int) -> TiedPlay {
  TiedPlay {
    ..self,
    pauses: @pauses.map(pause => Span { start_ms: pause.start_ms + ms, end_ms: pause.end_ms + ms }),
    events: @events.map(event => Event { ..event, at_ms: event.at_ms + ms }),
  }
}

// A fixed moment counts from 0.
pub fn TiedPlay.time_of(self, name: EventName?) -> Int? {
  if name is none { return 0 }
  @events.first_where(event => event.name == name)?.at_ms
}

pub fn TiedPlay.window(self, index: Int) -> (Int, Int)? {
  details = @descriptions[index].details
  from = try @time_of(details.earliest_event)
  until = try @time_of(details.latest_event)
  (from + details.earliest_ms, until + details.latest_ms)
}

// Returns the descriptions' indexes.
pub fn TiedPlay.story_order(self) -> List<Int> {
  List.filled_by(@descriptions.size, i => i).sorted_by(i => {
    window = @window(i)
    (@descriptions[i].details.position, window is none, (window else (0, 0)).0, i)
  })
}

// A description that has no time to play in stands as one that has no recording.
pub fn TiedPlay.as_sample(self) -> Sample {
  candidates = @story_order().map(i => {
    importance = @descriptions[i].details.importance
    if @window(i) is some((earliest, latest)) and earliest < latest {
      Candidate { importance, earliest, latest, length: @descriptions[i].short?.duration_ms }
    } else {
      Candidate { importance, earliest: 0, latest: 0, length: none }
    }
  })

  Sample { candidates, pauses: @pauses }
}
