// Times in a performance, and the pauses in its dialogue.
import json { Json }
import server/store

pub const last_ms = 86_400_000  // a whole day

// Milliseconds since the performance began.
pub type Time = Int where 0 <= it <= last_ms

// How long a clip plays for, in milliseconds.
pub type Length = Int where 1 <= it <= last_ms

// A span doesn't include its end, so the next one may start at that same time.
pub data Span { start_ms: Time, end_ms: Time } where start_ms < end_ms, "must end after it starts"
pub Span is Json

// All of the time outside these spans is dialogue.
pub type Pauses { pub readonly spans: List<Span> = [] }
  claim every i in 1..@spans.size { @spans[i - 1].end_ms <= @spans[i].start_ms }

pub Pauses is store.Row
pub Pauses is Equal

pub fn Pauses.empty() -> Pauses { Pauses {} }

// Two pauses both include this time, so at least one of them was measured wrongly.
pub data Overlap { at_ms: Time }

// Takes the spans in any order.
pub fn Pauses.new(measured: [Span]) -> Pauses {
  claim if succeeds { is_permutation(result.spans, measured) }

  spans = measured.sorted_by(span => span.start_ms)
  for i in 1..spans.size {
    if spans[i].start_ms < spans[i - 1].end_ms { fail Overlap { at_ms: spans[i].start_ms } }
  }

  Pauses { spans }
}
