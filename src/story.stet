// What the describers supply.
import json { Json }
import server/attachments
import ./timeline { Length, Time }

pub type Label = Text where 1 <= it.char_count() <= 200

// Fitting takes time and memory in proportion to a play's total importance, so the scale is short.
pub type Importance = Int where 1 <= it <= 10

// `position` is the description's place in the story. Positions may have gaps between them.
pub data Details {
  label: Label,
  position: Int,
  importance: Importance,
  earliest_ms: Time,
  latest_ms: Time,
} where earliest_ms < latest_ms, "latest_ms must be after earliest_ms"

pub Details is Json

// The audio is never decoded. Its format only decides how a download is labeled.
pub table AudioFormat | media_type: Str            | extension: Str {
  wav                 | "audio/wav"                | ".wav"
  aiff                | "audio/aiff"               | ".aiff"
  flac                | "audio/flac"               | ".flac"
  mp3                 | "audio/mpeg"               | ".mp3"
  m4a                 | "audio/mp4"                | ".m4a"
  ogg                 | "audio/ogg"                | ".ogg"
  unknown             | "application/octet-stream" | ""
}

pub fn AudioFormat.of_content_type(header: Str) -> AudioFormat {
  (media_type, _) = header.cut(';')
  match media_type.trim().lower_ascii() {
    "audio/wav" | "audio/x-wav" | "audio/wave" | "audio/vnd.wave" => :wav
    "audio/aiff" | "audio/x-aiff" => :aiff
    "audio/flac" | "audio/x-flac" => :flac
    "audio/mpeg" | "audio/mp3" => :mp3
    "audio/mp4" | "audio/x-m4a" => :m4a
    "audio/ogg" => :ogg
    else => :unknown
  }
}

pub data Recording { duration_ms: Length, format: AudioFormat, file: attachments.File }

pub type Version = long | short
pub Version is Json

pub data Description { details: Details, long: Recording? = none, short: Recording? = none }

pub fn Description.recording(self, version: Version) -> Recording? {
  match version {
    :long => @long
    :short => @short
  }
}

pub fn Description.duration(self, version: Version) -> Length? {
  match version {
    :long => @long?.duration_ms
    :short => @short?.duration_ms
  }
}

// How long its briefest recording is, if it has any.
pub spec fn Description.briefest_ms(self) -> Length? {
  long = @long else return @short?.duration_ms
  short = @short else return long.duration_ms
  min(long.duration_ms, short.duration_ms)
}

// A description may have only one recording, or have had its long one cut below its short one.
pub fn Description.briefest(self) -> Version? {
  match (@duration(:long), @duration(:short)) {
    (some(long), some(short)) if short < long => :short
    (some(_), _) => :long
    (none, some(_)) => :short
    (none, none) => none
  }
}

pub fn Description.set_recording(edit self, version: Version, take recording: Recording?) {
  match version {
    :long => @long = recording
    :short => @short = recording
  }
}

pub data Entry { id: Text, description: Description }

// Ids rise as descriptions are added, so the one that was added first wins a complete tie.
spec fn Entry.may_precede(self, other: Entry) -> Bool {
  (mine, theirs) = (@description.details, other.description.details)
  if mine.position != theirs.position { return mine.position < theirs.position }
  if mine.earliest_ms != theirs.earliest_ms { return mine.earliest_ms < theirs.earliest_ms }
  @id <= other.id
}

pub spec fn is_in_story_order(entries: [Entry]) -> Bool {
  every j, later in entries {
    every i in 0..j { entries[i].may_precede(later) }
  }
}

pub spec fn has_no_id_twice(entries: [Entry]) -> Bool {
  every j, later in entries {
    every i in 0..j { entries[i].id != later.id }
  }
}

pub fn in_story_order(take entries: List<Entry>) -> List<Entry> {
  claim is_permutation(result, old entries) and is_in_story_order(result)
  claim if has_no_id_twice(old entries) { has_no_id_twice(result) }

  entries.sort_by(entry => {
    details = entry.description.details
    (details.position, details.earliest_ms, entry.id[..])
  })

  entries
}
