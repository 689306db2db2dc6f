// The routes that upload and download a description's audio.
import error
import file_changes
import tasks
import server/attachments
import server/http { Request, Response, SignedIn }
import server/verbs { Verbs }
import ./access
import ./state { database }
import ./story { AudioFormat, Recording, Version }
import ./timeline { Length }
import ./turns
import ./upload_keys
import ./wav

const max_recording_bytes = 100 << 20
pub const max_header_in_memory = 256 << 10

pub const quota = attachments.Options { max_bytes_per_owner: 8 << 30 }  // The owner is a play.

pub fn add_routes(edit router: http.Router<Text>) {
  router.with(http.Options { max_body: max_recording_bytes, stream_body: true }, group => {
    group.write_stream("PUT /plays/:play/descriptions/:id/:version", upload)
  })

  router.stream("GET /plays/:play/descriptions/:id/:version", download)
  router.write("DELETE /plays/:play/descriptions/:id/:version", delete)
}

data Timing is http.Query { duration_ms: Length }

// The audio and its duration arrive together, so neither can be replaced without the other.
fn upload(
  caller: SignedIn<Text>,
  edit out: http.Stream,
  request: Request,
  play: Str,
  id: Str,
  version: Version,
  timing: Timing,
) {
  // An upload that has been saved is never refused.
  claim if attachments.create returned _ { succeeds }
  claim before http.Stream.send(_, reply) {
    if attachments.create returned _ { reply.status == 204 }
  }

  format = AudioFormat.of_content_type(request.header("content-type") else "")
  reply = upload_keys.store_once(
    request,
    caller,
    edit out,
    (state, tx) => {
      _ = access.writer_for(state, tx, play, :describe).description(state, id)
    },
    (body, key) => with_header_read(
      request,
      edit body,
      (meter, next_chunk) => attachments.create(
        caller,
        play,
        database.upload_folder(),
        max_recording_bytes,
        () => {
          chunk = next_chunk()
          if chunk is none { turns.wait_for_list(caller, play) }
          chunk
        },
        database,
        (state, tx, file) => {
          error.check(file.blob.size > 0, "Send the audio as the request's body.", code: "no_audio")
          measured_ms = meter.length_ms(file.blob.size)
          refuse_if_longer(measured_ms, timing.duration_ms)
          var description = access.writer_for(state, tx, play, :describe).description(state, id)
          description.set_recording(version, Recording {
            duration_ms: timing.duration_ms,
            format,
            file,
            measured_ms,
          })

          state.save_description(play, id, description)
          if key is some(used) { used.save_receipt(edit state, tx.now, file.sha256) }
          file.sha256
        },
      ),
    ),
  )

  out.send(reply)
}

type Source = fn() -> List<u8>? fails error.Error

// A change can't see what was learned while its file was being stored. So this reads the body's
// header first, and gives `store` a meter that has seen it, and the whole body from its start.
fn with_header_read(
  request: Request,
  edit body: http.Stream,
  store: fn(wav.Meter, Source) -> Text fails error.Error,
) -> Text {
  refuse_unless_whole_file(request)

  // A header may be nearly all of a file, so one that's long waits on disk.
  file_changes.spool_with(database.upload_folder().path, max_header_in_memory, header => {
    var meter = wav.Meter(), has_ended = false, at: Size = 0
    while not meter.is_past_header() and not has_ended {
      if body.next_chunk(request) is some(bytes) {
        meter.add(bytes)
        header.add(bytes) catch e { fail e.no_effect_error() }
      } else {
        has_ended = true
      }
    }

    store(meter, () => {
      _ = tasks.yield_now()  // Reading the header back never waits, however long it is.
      chunk = header.next(edit at) catch e { fail e.no_effect_error() }
      if chunk is not none or has_ended { chunk } else { body.next_chunk(request) }
    })
  })
}

fn refuse_unless_whole_file(request: Request) {
  error.check(request.header("content-range") is none, "partial uploads aren't supported")
  encodings = (request.header("content-encoding") else "").lower_ascii()
  is_encoded = encodings.split(',').any(name => name.trim() is not "" | "identity")
  if is_encoded or request.media_type() == "multipart/form-data" {
    fail error.new(415, "send the unencoded file as the whole body", code: "bad_type")
  }
}

// Audio that couldn't be measured is taken on trust.
pub fn refuse_if_longer(measured_ms: Int?, stated_ms: Length) {
  if measured_ms is some(length_ms) and length_ms > stated_ms {
    fail error.bad_request(
      "This recording lasts {length_ms} ms, which is longer than its duration_ms.",
      code: "longer_than_stated",
    )
  }
}

fn download(
  caller: SignedIn<Text>,
  edit out: http.Stream,
  request: Request,
  play: Str,
  id: Str,
  version: Version,
) {
  recording = database.read(request, state => {
    error.found(access.viewer_for(state, caller, play).description(state, id).recording(version))
  })

  send(request, recording, "{id}-{version}", edit out)
}

// Sends the audio as a file called `stem`, with its format's extension.
pub fn send(request: Request, recording: Recording, stem: Str, edit out: http.Stream) {
  Recording { format, file, .. } = recording
  name = "{stem}{format.extension}"
  attachments.send(request, database.upload_folder(), file, format.media_type, name, edit out)
}

fn delete(
  caller: SignedIn<Text>,
  request: Request,
  play: Str,
  id: Str,
  version: Version,
) -> Response {
  turns.wait_for_list(caller, play)
  database.write(request, caller, (state, tx) => {
    var description = access.writer_for(state, tx, play, :describe).description(state, id)
    _ = error.found(description.recording(version))
    description.set_recording(version, none)
    state.save_description(play, id, description)
    http.empty(204)
  })
}
