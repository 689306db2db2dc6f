// What the describers supply.
import json { Json }
import server/attachments
import ./rehearsal { EventName, EventTimes }
import ./timeline { Length, Time, last_ms }

pub type Label = Text where 1 <= it.char_count() <= 200

// Fitting takes time and memory in proportion to a play's total importance, so the scale is short.
pub type Importance = Int where 1 <= it <= 10

// Milliseconds after an event, or before it if negative.
pub type Offset = Int where -last_ms <= it <= last_ms

// `position` is the description's place in the story. Positions may have gaps between them. Each
// moment counts from its event, or is a fixed time if it has none.
pub data Details {
  label: Label,
  position: Int,
  importance: Importance,
  earliest_ms: Time,
  latest_ms: Offset,
  earliest_event: EventName? = none,
  latest_event: EventName? = none,
}
  where earliest_event != latest_event or earliest_ms < latest_ms,
    "latest_ms must be after earliest_ms",
    latest_event is not none or latest_ms >= 0, "latest_ms can't be negative without its event"

pub Details is Json { writes_null = true }

// A time in the performance, which may be outside its 24 hours.
pub type WindowTime = Int where -last_ms <= it <= 2 * last_ms

// A description's moments, as times in one performance. They may be in the wrong order.
pub data Window { earliest_ms: WindowTime, latest_ms: WindowTime }
pub Window is Json

pub spec fn is_untimed(event: EventName?, events: EventTimes) -> Bool {
  event is some(name) and not events.has(name)
}

// Whether a moment with this event, or with none, counts from the time `origin`.
pub spec fn counts_from(event: EventName?, origin: Int, events: EventTimes) -> Bool {
  name = event else return origin == 0
  events.get(name) is some(at_ms) and origin == at_ms
}

pub spec fn Details.has_window(self, window: Window?, events: EventTimes) -> Bool {
  times =
    window else return is_untimed(@earliest_event, events) or is_untimed(@latest_event, events)
  counts_from(@earliest_event, times.earliest_ms - @earliest_ms, events)
    and counts_from(@latest_event, times.latest_ms - @latest_ms, events)
}

// Returns none if either of its events has no time.
pub fn Details.window(self, events: EventTimes) -> Window? {
  claim @has_window(result, events)

  Window {
    earliest_ms: try time_of(@earliest_event, @earliest_ms, events),
    latest_ms: try time_of(@latest_event, @latest_ms, events),
  }
}

fn time_of(event: EventName?, ms: Offset, events: EventTimes) -> WindowTime? {
  name = event else return ms
  at_ms = try events.get(name)
  at_ms + ms
}

// The audio is never decoded. Its format only decides how a download is labeled.
pub table AudioFormat | media_type: Str            | extension: Str {
  wav                 | "audio/wav"                | ".wav"
  aiff                | "audio/aiff"               | ".aiff"
  flac                | "audio/flac"               | ".flac"
  mp3                 | "audio/mpeg"               | ".mp3"
  m4a                 | "audio/mp4"                | ".m4a"
  ogg                 | "audio/ogg"                | ".ogg"
  unknown             | "application/octet-stream" | ""
}

pub fn AudioFormat.of_content_type(header: Str) -> AudioFormat {
  (media_type, _) = header.cut(';')
  match media_type.trim().lower_ascii() {
    "audio/wav" | "audio/x-wav" | "audio/wave" | "audio/vnd.wave" => :wav
    "audio/aiff" | "audio/x-aiff" => :aiff
    "audio/flac" | "audio/x-flac" => :flac
    "audio/mpeg" | "audio/mp3" => :mp3
    "audio/mp4" | "audio/x-m4a" => :m4a
    "audio/ogg" => :ogg
    else => :unknown
  }
}

// `measured_ms` is the length that was measured when this take was uploaded, if it was. It's only
// shown, and the fit goes by `duration_ms`.
pub data Recording {
  duration_ms: Length,
  format: AudioFormat,
  file: attachments.File,
  measured_ms: Int? = none,
}

pub type Version = long | short
pub Version is Json

pub data Description { details: Details, long: Recording? = none, short: Recording? = none }

pub fn Description.recording(self, version: Version) -> Recording? {
  match version {
    :long => @long
    :short => @short
  }
}

pub fn Description.duration(self, version: Version) -> Length? {
  match version {
    :long => @long?.duration_ms
    :short => @short?.duration_ms
  }
}

// How long its briefest recording is, if it has any.
pub spec fn Description.briefest_ms(self) -> Length? {
  long = @long else return @short?.duration_ms
  short = @short else return long.duration_ms
  min(long.duration_ms, short.duration_ms)
}

// A description may have only one recording, or have had its long one cut below its short one.
pub fn Description.briefest(self) -> Version? {
  match (@duration(:long), @duration(:short)) {
    (some(long), some(short)) if short < long => :short
    (some(_), _) => :long
    (none, some(_)) => :short
    (none, none) => none
  }
}

pub fn Description.set_recording(edit self, version: Version, take recording: Recording?) {
  match version {
    :long => @long = recording
    :short => @short = recording
  }
}

// A description, with its window by one rehearsal's events.
pub data Entry { id: Text, description: Description, window: Window? }

pub fn Entry.new(id: Str, take description: Description, events: EventTimes) -> Entry {
  window = description.details.window(events)
  Entry { id, description, window }
}

pub spec fn are_timed_by(entries: [Entry], events: EventTimes) -> Bool {
  every entry in entries { entry.description.details.has_window(entry.window, events) }
}

// Whether the description makes sense for all of this time.
pub spec fn Entry.makes_sense(self, start: Int, end: Int) -> Bool {
  @window is some(window) and window.earliest_ms <= start and end <= window.latest_ms
}

// Returns the part of its window that's in the 24 hours, which is all that a pause can reach. It's
// empty if there's no window.
pub fn Entry.usable_time(self) -> (Time, Time) {
  claim every start: Time, end: Time {
    if start < end {
      (result.0 <= start and end <= result.1) == @makes_sense(start, end)
    }
  }

  window = @window else return (0, 0)
  (window.earliest_ms.clamp(0, last_ms), window.latest_ms.clamp(0, last_ms))
}

// Ids rise as descriptions are added, so the one that was added first wins a complete tie.
spec fn Entry.may_precede(self, other: Entry) -> Bool {
  (mine, theirs) = (@description.details, other.description.details)
  if mine.position != theirs.position { return mine.position < theirs.position }
  match (@window?.earliest_ms, other.window?.earliest_ms) {
    (some(my_start), some(their_start)) if my_start != their_start => my_start < their_start
    (some(_), none) => true
    (none, some(_)) => false
    else => @id <= other.id
  }
}

pub spec fn is_in_story_order(entries: [Entry]) -> Bool {
  every j, later in entries {
    every i in 0..j { entries[i].may_precede(later) }
  }
}

pub spec fn has_no_id_twice(entries: [Entry]) -> Bool {
  every j, later in entries {
    every i in 0..j { entries[i].id != later.id }
  }
}

pub fn in_story_order(take entries: List<Entry>) -> List<Entry> {
  claim is_permutation(result, old entries) and is_in_story_order(result)
  claim if has_no_id_twice(old entries) { has_no_id_twice(result) }

  entries.sort_by(
    entry => (
      entry.description.details.position,
      entry.window?.earliest_ms else Int.max_value(),
      entry.id[..],
    )
  )

  entries
}

spec fn Entry.names(self, event: EventName) -> Bool {
  @description.details.earliest_event == event or @description.details.latest_event == event
}

// These are the events that the entries name and that have no time, each once and in byte order.
pub spec fn are_the_untimed(names: [EventName], entries: [Entry], events: EventTimes) -> Bool {
  opaque
  (every i in 1..names.size { names[i - 1] < names[i] }) and every name: EventName {
    names.has(name) == (not events.has(name) and any entry in entries { entry.names(name) })
  }
}

pub fn untimed_events(entries: [Entry], events: EventTimes) -> List<EventName> {
  claim are_the_untimed(result, entries, events)

  var names = List<EventName>()
  for done, entry in entries {
    invariant every name: EventName {
      names.has(name) == (not events.has(name) and any i in 0..done { entries[i].names(name) })
    }

    details = entry.description.details
    if details.earliest_event is some(name) and not events.has(name) { names.push(name) }
    if details.latest_event is some(name) and not events.has(name) { names.push(name) }
  }

  names.sort()
  names.dedup()
  names
}
