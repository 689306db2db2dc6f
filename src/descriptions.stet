// The routes for a play's descriptions.
import error
import format
import json { Json }
import server/http { Created, Reply, Request, Response, SignedIn }
import server/verbs { Verbs }
import ./access
import ./state { database }
import ./story { Description, Details, Entry, Recording, Window }
import ./turns

pub fn add_routes(edit router: http.Router<Text>) {
  router.read("GET /plays/:play/descriptions", list)
  router.write("POST /plays/:play/descriptions", create)
  router.write("PUT /plays/:play/descriptions/:id", revise)
  router.write("DELETE /plays/:play/descriptions/:id", delete)
}

data RecordingView { duration_ms: Int, measured_ms: Int?, bytes: Int, sha256: Text }
RecordingView is Json { writes_null = true }

fn recording_view(recording: Recording) -> RecordingView {
  Recording { duration_ms, measured_ms, file, .. } = recording
  RecordingView { duration_ms, measured_ms, bytes: file.blob.size, sha256: file.sha256 }
}

data DescriptionView {
  id: Text,
  details: format.Flat<Details>,
  window: Window?,
  long: RecordingView?,
  short: RecordingView?,
}

DescriptionView is Json { writes_null = true }

fn view_of(entry: Entry) -> DescriptionView {
  Entry { id, description, window } = entry
  DescriptionView {
    id,
    details: format.Flat { value: description.details },
    window,
    long: description.long.map(recording_view),
    short: description.short.map(recording_view),
  }
}

data DescriptionList is Json { descriptions: List<DescriptionView> }

fn list(caller: SignedIn<Text>, request: Request, play: Str) -> DescriptionList {
  database.read(request, state => {
    viewer = access.viewer_for(state, caller, play)
    entries = viewer.story(state, viewer.rehearsal(state).events)
    DescriptionList { descriptions: entries.map(view_of) }
  })
}

fn create(caller: SignedIn<Text>, request: Request, play: Str, details: Details) -> Response {
  turns.wait_for_list(caller, play)
  database.write(request, caller, (state, tx) => {
    viewer = access.writer_for(state, tx, play, :describe)
    id = tx.new_id()
    description = Description { details }
    state.save_description(play, id, description)
    Created(view_of(Entry(id, description, viewer.rehearsal(state).events))).respond()
  })
}

// New details, and which of their two event fields were sent, as a name or as null.
data Revision { details: Details, has_earliest_event: Bool, has_latest_event: Bool }

fn Revision.apply_to(self, edit description: Description) {
  spec was = (old description).details
  claim fails
    == ((was.earliest_event is not none and not @has_earliest_event)
      or (was.latest_event is not none and not @has_latest_event))
  claim if fails { identical(description, old description) }
  claim if succeeds {
    description == Description { ..old description, details: @details }
  }

  needs_earliest = description.details.earliest_event is not none and not @has_earliest_event
  needs_latest = description.details.latest_event is not none and not @has_latest_event
  if needs_earliest and needs_latest { fail events_needed("earliest_event and latest_event") }
  if needs_earliest { fail events_needed("earliest_event") }
  if needs_latest { fail events_needed("latest_event") }

  description.details = @details
}

fn events_needed(fields: Literal) -> error.Error {
  error.conflict(
    "Send {fields}. A tied moment needs its event's name, or null to untie it.",
    code: "events_needed",
  )
}

fn revise(
  caller: SignedIn<Text>,
  request: Request,
  play: Str,
  id: Str,
  body: http.Later<json.Doc>,
  details: Details,
) -> Response {
  // In `details`, an event that was left out looks just like a null.
  sent = body.read()
  revision = Revision {
    details,
    has_earliest_event: sent.root().get("earliest_event") is not none,
    has_latest_event: sent.root().get("latest_event") is not none,
  }

  turns.wait_for_list(caller, play)
  database.write(request, caller, (state, tx) => {
    viewer = access.writer_for(state, tx, play, :describe)
    var description = viewer.description(state, id)
    revision.apply_to(edit description)
    state.save_description(play, id, description)
    http.json_of(200, view_of(Entry(id, description, viewer.rehearsal(state).events)))
  })
}

fn delete(caller: SignedIn<Text>, request: Request, play: Str, id: Str) -> Response {
  turns.wait_for_list(caller, play)
  database.write(request, caller, (state, tx) => {
    _ = access.writer_for(state, tx, play, :describe).description(state, id)
    state.descriptions.remove((play, id))
    http.empty(204)
  })
}
