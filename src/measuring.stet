// Holds a recording's stated duration to its real length, and finds that length as an upload
// arrives. stored_audio.stet finds it for a correction.
import error
import file_changes
import tasks
import server/http { Request }
import ./state { database }
import ./timeline { Length }
import ./wav

const max_header_in_memory = 256 << 10

// Audio that couldn't be measured is taken on trust.
pub fn refuse_if_longer(measured_ms: Int?, stated_ms: Length) {
  if measured_ms is some(length_ms) and length_ms > stated_ms {
    fail error.bad_request(
      "This recording lasts {length_ms} ms, which is longer than its duration_ms.",
      code: "longer_than_stated",
    )
  }
}

// Returns the next chunk of a body, or none at its end.
pub type Source = fn() -> List<u8>? fails error.Error

// A change can't see what was learned while its file was being stored. So this reads the body's
// header first, and gives `store` a meter that has seen it, and the whole body from its start.
pub fn with_header_read(
  request: Request,
  edit body: http.Stream,
  store: fn(wav.Meter, Source) -> Text fails error.Error,
) -> Text {
  // A header may be nearly all of a file, so one that's long waits on disk.
  file_changes.spool_with(database.upload_folder().path, max_header_in_memory, header => {
    var meter = wav.Meter(), has_ended = false, at: Size = 0
    while not meter.is_past_header() and not has_ended {
      if body.next_chunk(request) is some(bytes) {
        meter.add(bytes)
        header.add(bytes) catch e { fail e.no_effect_error() }
      } else {
        has_ended = true
      }
    }

    store(meter, () => {
      _ = tasks.yield_now()  // Reading the header back never waits, however long it is.
      chunk = header.next(edit at) catch e { fail e.no_effect_error() }
      if chunk is not none or has_ended { chunk } else { body.next_chunk(request) }
    })
  })
}
