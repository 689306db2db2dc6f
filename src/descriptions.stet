// The routes for a play's descriptions.
import format
import json { Json }
import server/http { Created, Reply, Request, Response, SignedIn }
import server/verbs { Verbs }
import ./access
import ./state { database }
import ./story { Description, Details, Recording }
import ./turns

pub fn add_routes(edit router: http.Router<Text>) {
  router.read("GET /plays/:play/descriptions", list)
  router.write("POST /plays/:play/descriptions", create)
  router.write("PUT /plays/:play/descriptions/:id", revise)
  router.write("DELETE /plays/:play/descriptions/:id", delete)
}

data RecordingView { duration_ms: Int, bytes: Int, sha256: Text }

fn recording_view(recording: Recording) -> RecordingView {
  Recording { duration_ms, file, .. } = recording
  RecordingView { duration_ms, bytes: file.blob.size, sha256: file.sha256 }
}

data DescriptionView {
  id: Text,
  details: format.Flat<Details>,
  long: RecordingView?,
  short: RecordingView?,
}

DescriptionView is Json { writes_null = true }

fn view_of(id: Str, description: Description) -> DescriptionView {
  DescriptionView {
    id,
    details: format.Flat { value: description.details },
    long: description.long.map(recording_view),
    short: description.short.map(recording_view),
  }
}

data DescriptionList is Json { descriptions: List<DescriptionView> }

fn list(caller: SignedIn<Text>, request: Request, play: Str) -> DescriptionList {
  database.read(request, state => {
    entries = access.viewer_for(state, caller, play).story(state)
    DescriptionList { descriptions: entries.map(entry => view_of(entry.id, entry.description)) }
  })
}

fn create(caller: SignedIn<Text>, request: Request, play: Str, details: Details) -> Response {
  turns.wait_for_list(caller, play)
  database.write(request, caller, (state, tx) => {
    _ = access.writer_for(state, tx, play, :describe)
    id = tx.new_id()
    description = Description { details }
    state.save_description(play, id, description)
    Created(view_of(id, description)).respond()
  })
}

fn revise(
  caller: SignedIn<Text>,
  request: Request,
  play: Str,
  id: Str,
  details: Details,
) -> Response {
  turns.wait_for_list(caller, play)
  database.write(request, caller, (state, tx) => {
    var description = access.writer_for(state, tx, play, :describe).description(state, id)
    description.details = details
    state.save_description(play, id, description)
    http.json_of(200, view_of(id, description))
  })
}

fn delete(caller: SignedIn<Text>, request: Request, play: Str, id: Str) -> Response {
  turns.wait_for_list(caller, play)
  database.write(request, caller, (state, tx) => {
    _ = access.writer_for(state, tx, play, :describe).description(state, id)
    state.descriptions.remove((play, id))
    http.empty(204)
  })
}
