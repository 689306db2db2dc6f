// The route that corrects a stored recording's duration.
import error
import json { Json }
import server/attachments { File }
import server/http { Request, Response, SignedIn }
import server/saved_state { Tx }
import server/verbs { Verbs }
import ./access
import ./measuring
import ./state { contents, database, State, try_write }
import ./stored_audio { Measured }
import ./story { Description, Recording, Version }
import ./timeline { Length }
import ./turns

pub fn add_routes(edit router: http.Router<Text>) {
  // Finding the audio may mean hashing every file of its size, which yields to other requests.
  router.with(http.Options { cpu: 30s }, group => {
    group.write("PUT /plays/:play/descriptions/:id/:version/duration", correct)
  })
}

data Correction is Json { duration_ms: Length }

fn correct(
  caller: SignedIn<Text>,
  request: Request,
  play: Str,
  id: Str,
  version: Version,
  correction: Correction,
) -> Response {
  // A change can't read a file, so the take is measured first, and again if it has been replaced.
  loop {
    file = current_file(caller, request, play, id, version)
    measured = measure(file)
    if measured?.file != file {
      // A take's file is deleted once it's replaced.
      if current_file(caller, request, play, id, version) != file { continue }
      fail error.new(500, "A recording's audio wasn't found, so it couldn't be measured.")
    }

    turns.wait_for_list(caller, play)
    outcome = try_write(request, caller, (state, tx) => {
      save(edit state, tx, play, id, version, correction.duration_ms, measured)
    })

    if outcome is some(reply) { return reply }
  }
}

// This leaves a 404 to the change, so that a repeat with an idempotency key gets the first reply.
fn current_file(
  caller: SignedIn<Text>,
  request: Request,
  play: Str,
  id: Str,
  version: Version,
) -> File? {
  database.read(request, state => {
    access.viewer_for(state, caller, play).description(state, id).recording(version)?.file
  }) catch error.Error { status: 404, .. } {
    none
  }
}

fn measure(file: File?) -> Measured? {
  stored_audio.measure("{database.upload_folder().path}/blobs", try file)
}

// The two differ at most in this version's duration, which ends up as `duration_ms`.
spec fn is_corrected(
  before: Description,
  after: Description,
  version: Version,
  duration_ms: Length,
) -> Bool {
  recording = before.recording(version) else return false
  corrected = Recording { ..recording, duration_ms }
  after == match version {
    :long => Description { ..before, long: corrected }
    :short => Description { ..before, short: corrected }
  }
}

// Returns none if the take isn't the one that was measured.
fn save(
  edit state: State,
  tx: Tx,
  play: Str,
  id: Str,
  version: Version,
  duration_ms: Length,
  measured: Measured?,
) -> Response? {
  spec before = contents((old state).descriptions.row((play, id)), play)
  claim if succeeds and result?.status == 204 {
    before is some(was)
      and contents(state.descriptions.row((play, id)), play) is some(now)
      and is_corrected(was, now, version, duration_ms)
  }

  claim if fails or result?.status != 204 { identical(state, old state) }
  claim identical(state.pauses, old state.pauses) and identical(state.lists, old state.lists)
  claim every key: (Text, Text) {
    if key != (play, id) {
      state.descriptions.row(key) == (old state).descriptions.row(key)
    }
  }

  // Nothing changes unless this very take was measured, and isn't known to outlast the duration.
  claim identical(state, old state)
    or (measured is some(found)
      and before?.recording(version)?.file == found.file
      and if found.length_ms is some(length_ms) { length_ms <= duration_ms })

  var description = access.writer_for(state, tx, play, :describe).description(state, id)
  var recording = error.found(description.recording(version))
  if recording.duration_ms == duration_ms { return http.empty(204) }
  if measured?.file != recording.file { return none }

  measuring.refuse_if_longer(measured?.length_ms, duration_ms)
  recording.duration_ms = duration_ms
  description.set_recording(version, recording)
  state.save_description(play, id, description)
  http.empty(204)
}
