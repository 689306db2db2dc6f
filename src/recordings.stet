// The routes that upload, download and delete a description's audio.
import error
import server/attachments { File }
import server/http { Request, Response, SignedIn }
import server/saved_state { Tx }
import server/verbs { Verbs }
import ./access
import ./measuring
import ./state { database, State }
import ./story { AudioFormat, Description, Recording, Version }
import ./timeline { Length }
import ./turns
import ./upload_keys { Key }

const max_recording_bytes = 100 << 20

pub const quota = attachments.Options { max_bytes_per_owner: 8 << 30 }  // The owner is a play.

pub fn add_routes(edit router: http.Router<Text>) {
  router.with(http.Options { max_body: max_recording_bytes, stream_body: true }, group => {
    group.write_stream("PUT /plays/:play/descriptions/:id/:version", upload)
  })

  router.stream("GET /plays/:play/descriptions/:id/:version", download)
  router.write("DELETE /plays/:play/descriptions/:id/:version", delete)
}

data Timing is http.Query { duration_ms: Length }

// The audio and its duration arrive together, so neither can be replaced without the other.
fn upload(
  caller: SignedIn<Text>,
  edit out: http.Stream,
  request: Request,
  play: Str,
  id: Str,
  version: Version,
  timing: Timing,
) {
  // An upload that has been saved is never refused.
  claim if attachments.create returned _ { succeeds }
  claim before http.Stream.send(_, reply) {
    if attachments.create returned _ { reply.status == 204 }
  }

  format = AudioFormat.of_content_type(request.header("content-type") else "")
  new = NewTake { play, id, version, duration_ms: timing.duration_ms, format }
  reply = upload_keys.store_once(
    request,
    caller,
    edit out,
    authorize: (state, tx) => { _ = new.description(state, tx) },
    store: (body, key) => new.store(request, caller, edit body, key),
  )

  out.send(reply)
}

// All that an upload says of its take, apart from the audio.
data NewTake { play: Str, id: Str, version: Version, duration_ms: Length, format: AudioFormat }

// Fails unless there's such a description, and the caller may change it.
fn NewTake.description(self, state: State, tx: Tx) -> Description {
  access.writer_for(state, tx, @play, :describe).description(state, @id)
}

// Writes the body to a file, saves the take, and returns the audio's hash.
fn NewTake.store(
  self,
  request: Request,
  caller: SignedIn<Text>,
  edit body: http.Stream,
  key: Key?,
) -> Text {
  refuse_unless_whole_file(request)
  measuring.with_header_read(
    request,
    edit body,
    (meter, next_chunk) => attachments.create(
      caller,
      @play,
      database.upload_folder(),
      max_recording_bytes,
      () => wait_for_list_at_end(caller, @play, next_chunk()),
      database,
      (state, tx, file) => @save(edit state, tx, file, meter.length_ms(file.blob.size), key),
    ),
  )
}

// An edit has to wait for its play's list just before its change. `attachments.create` goes
// straight from the body's end to the change, so that's the only place for it. If it waited any
// sooner, a list could begin while the audio was arriving, and the upload would overtake it.
fn wait_for_list_at_end(caller: SignedIn<Text>, play: Str, take chunk: List<u8>?) -> List<u8>? {
  if chunk is none { turns.wait_for_list(caller, play) }
  chunk
}

// The change that replaces the take. It returns the audio's hash.
fn NewTake.save(self, edit state: State, tx: Tx, file: File, measured_ms: Int?, key: Key?) -> Text {
  error.check(file.blob.size > 0, "Send the audio as the request's body.", code: "no_audio")
  measuring.refuse_if_longer(measured_ms, @duration_ms)

  // This checks the caller again, since they may have lost their role while the audio was arriving.
  var description = @description(state, tx)
  recording = Recording { duration_ms: @duration_ms, format: @format, file, measured_ms }
  description.set_recording(@version, recording)
  state.save_description(@play, @id, description)
  if key is some(used) { used.save_receipt(edit state, tx.now, file.sha256) }
  file.sha256
}

fn refuse_unless_whole_file(request: Request) {
  error.check(request.header("content-range") is none, "partial uploads aren't supported")
  encodings = (request.header("content-encoding") else "").lower_ascii()
  is_encoded = encodings.split(',').any(name => name.trim() is not "" | "identity")
  if is_encoded or request.media_type() == "multipart/form-data" {
    fail error.new(415, "send the unencoded file as the whole body", code: "bad_type")
  }
}

fn download(
  caller: SignedIn<Text>,
  edit out: http.Stream,
  request: Request,
  play: Str,
  id: Str,
  version: Version,
) {
  recording = database.read(request, state => {
    error.found(access.viewer_for(state, caller, play).description(state, id).recording(version))
  })

  send(request, recording, "{id}-{version}", edit out)
}

// Sends the audio as a file called `stem`, with its format's extension.
pub fn send(request: Request, recording: Recording, stem: Str, edit out: http.Stream) {
  Recording { format, file, .. } = recording
  name = "{stem}{format.extension}"
  attachments.send(request, database.upload_folder(), file, format.media_type, name, edit out)
}

fn delete(
  caller: SignedIn<Text>,
  request: Request,
  play: Str,
  id: Str,
  version: Version,
) -> Response {
  turns.wait_for_list(caller, play)
  database.write(request, caller, (state, tx) => {
    var description = access.writer_for(state, tx, play, :describe).description(state, id)
    _ = error.found(description.recording(version))
    description.set_recording(version, none)
    state.save_description(play, id, description)
    http.empty(204)
  })
}
