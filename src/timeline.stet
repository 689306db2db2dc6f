// Times in a performance, and the pauses in its dialogue.
import json { Json }
import server/store

pub const last_ms = 86_400_000  // a whole day

// Milliseconds since the performance began.
pub type Time = Int where 0 <= it <= last_ms

// How long a clip plays for, in milliseconds.
pub type Length = Int where 1 <= it <= last_ms

// A span doesn't include its end, so the next one may start at that same time.
pub data Span { start_ms: Time, end_ms: Time } where start_ms < end_ms, "must end after it starts"
pub Span is Json

// All of the time outside these spans is dialogue.
pub type Pauses { pub readonly spans: List<Span> = [] }
  claim every i in 1..@spans.size { @spans[i - 1].end_ms <= @spans[i].start_ms }

pub Pauses is store.Row
pub Pauses is Equal

pub fn Pauses.empty() -> Pauses { Pauses {} }

// Two pauses both include this time, so at least one of them was timed wrongly.
pub data Overlap { at_ms: Time }

// Takes the spans in any order.
pub fn Pauses.new(given: [Span]) -> Pauses {
  claim if succeeds { is_permutation(result.spans, given) }
  claim succeeds == every j, span in given {
    every i in 0..j {
      given[i].end_ms <= span.start_ms or span.end_ms <= given[i].start_ms
    }
  }

  spans = given.sorted_by(span => span.start_ms)
  for i in 1..spans.size {
    if spans[i].start_ms < spans[i - 1].end_ms { fail Overlap { at_ms: spans[i].start_ms } }
  }

  Pauses { spans }
}

// Whether nobody speaks in the millisecond that begins at `ms`.
pub spec fn Pauses.has(self, ms: Int) -> Bool {
  any pause in @spans { pause.start_ms <= ms < pause.end_ms }
}

// Makes one pause of each run of pauses that touch. The searches below keep a clip within one
// pause, so they have to be given these.
pub fn Pauses.joined(self) -> Pauses {
  claim every start: Int, end: Int {
    if start < end {
      result.is_silent(start, end) == every ms in start..end { @has(ms) }
    }
  }

  var spans = List<Span>()
  for done, pause in @spans {
    invariant every j, later in spans {
      every i in 0..j { spans[i].end_ms < later.start_ms }
    }

    invariant if done == 0 {
      spans.is_empty()
    } else {
      spans.last()?.end_ms == @spans[done - 1].end_ms
    }

    invariant every run in spans {
      every ms in run.start_ms..run.end_ms { @has(ms) }
    }

    invariant every i in 0..done {
      any run in spans {
        run.start_ms <= @spans[i].start_ms and @spans[i].end_ms <= run.end_ms
      }
    }

    if spans.last() is some(run) and run.end_ms == pause.start_ms {
      spans[spans.size - 1] = Span { start_ms: run.start_ms, end_ms: pause.end_ms }
    } else {
      spans.push(pause)
    }
  }

  // Someone speaks as each run ends, so no silence is longer than its run.
  prove every run in spans { not @has(run.end_ms) }
  Pauses { spans }
}

// `other` has the same pauses, each `ms` later.
pub spec fn Pauses.moves_to(self, other: Pauses, ms: Int) -> Bool {
  other.spans.size == @spans.size and every i, pause in @spans {
    other.spans[i].start_ms == pause.start_ms + ms and other.spans[i].end_ms == pause.end_ms + ms
  }
}

// Whether all of the time from `start` to `end` is inside one pause.
pub spec fn Pauses.is_silent(self, start: Int, end: Int) -> Bool {
  any pause in @spans { pause.start_ms <= start and end <= pause.end_ms }
}

pub spec fn Pauses.can_start(self, start: Int, length: Int, from: Int, until: Int) -> Bool {
  from <= start and start + length <= until and @is_silent(start, start + length)
}

// Whether some pause has `length` of its time between `from` and `until`.
pub spec fn Pauses.has_room(self, length: Int, from: Int, until: Int) -> Bool {
  any pause in @spans {
    max(from, pause.start_ms) + length <= min(until, pause.end_ms)
  }
}

// Returns the earliest start for a clip that has to play between `from` and `until`.
pub fn Pauses.first_start(self, length: Length, from: Time, until: Time) -> Time? {
  claim if result is some(start) { @can_start(start, length, from, until) }
  claim every other: Time {
    if @can_start(other, length, from, until) { result is some(start) and start <= other }
  }

  claim every limit: Time {
    @has_room(length, from, min(limit, until))
      == (result is some(start) and start + length <= limit)
  }

  first = @spans.partition_point(pause => pause.end_ms < from + length)
  for i in first..@spans.size {
    start = max(from, @spans[i].start_ms)
    if start + length > until { return none }
    if start + length <= @spans[i].end_ms { return start }
  }

  none
}

// Returns the latest start for a clip that has to play between `from` and `until`.
pub fn Pauses.last_start(self, length: Length, from: Time, until: Time) -> Time? {
  claim if result is some(start) { @can_start(start, length, from, until) }
  claim every other: Time {
    if @can_start(other, length, from, until) { result is some(start) and other <= start }
  }

  claim every limit: Time {
    @has_room(length, max(limit, from), until) == (result is some(start) and limit <= start)
  }

  count = @spans.partition_point(pause => pause.start_ms + length <= until)
  for i in reverse 0..count {
    start = min(until, @spans[i].end_ms) - length
    if start < from { return none }
    if start >= @spans[i].start_ms { return start }
  }

  none
}

// Leaves out the pauses that are too short for a clip. The searches above step over those one by
// one, so do this first if you'll search many times for the same clip.
pub fn Pauses.lasting(self, length: Length) -> Pauses {
  claim every from: Time, until: Time {
    result.has_room(length, from, until) == @has_room(length, from, until)
  }

  Pauses { spans: @spans.filter(pause => pause.end_ms - pause.start_ms >= length) }
}

pub spec fn are_in_order(windows: [(Time, Time)]) -> Bool {
  every j, later in windows {
    every i in 0..j { windows[i].0 <= later.0 and windows[i].1 <= later.1 }
  }
}

spec fn Span.overlap(self, window: (Time, Time)) -> Int {
  min(window.1, @end_ms) - max(window.0, @start_ms)
}

// Returns the longest part of a pause that's inside one of these windows, or 0 if there's none.
// Each window is a start and an end, and neither may be before that of the window in front of it.
pub fn Pauses.longest_silence(self, windows: [(Time, Time)]) -> Time {
  proved require are_in_order(windows)
  claim every length: Length {
    (length <= result) == any (from, until) in windows { @has_room(length, from, until) }
  }

  var longest: Time = 0, next = 0
  for at, (from, until) in windows {
    invariant longest == 0 or any window in windows { @has_room(longest, window.0, window.1) }

    // No window that's done, and no pause that's been passed, has a longer silence to give.
    invariant every w, window in windows {
      every p, pause in @spans {
        if w < at or p < next { pause.overlap(window) <= longest }
      }
    }

    while @spans.get(next) is some(pause) {
      invariant 0 <= next <= @spans.size

      longest = max(longest, min(until, pause.end_ms) - max(from, pause.start_ms))
      if pause.end_ms > until { break }
      next += 1  // No later window has more of this pause.
    }
  }

  longest
}
