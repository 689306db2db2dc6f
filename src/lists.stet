// The routes for a play's working plan, and for the lists that are issued from it.
import error
import format
import json { Json }
import server/http { Created, Reply, Request, Response, SignedIn }
import server/private_rows { Private }
import server/verbs { Verbs }
import ./access
import ./plan { Cue, Omission, Plan, Reason }
import ./recordings
import ./shortening { Advice }
import ./rehearsal { EventName }
import ./state { database, IssuedList, PerformanceName, try_write }
import ./story { Version }
import ./turns

pub fn add_routes(edit router: http.Router<Text>) {
  router.read("GET /plays/:play/plan", preview)
  router.write("POST /plays/:play/performances", issue)
  router.read("GET /plays/:play/performances", list_performances)
  router.read("GET /plays/:play/performances/:name", show)
  router.stream("GET /plays/:play/performances/:name/cues/:number", download)
}

// A list that was issued before there were events mustn't gain a byte, so in these views each field
// that's newer is a `T??`. That's left out if it's none, and is null if it's `some(none)`.
data CueView {
  number: Int,
  id: Text,
  label: Text,
  version: Version,
  start_ms: Int,
  end_ms: Int,
  event: EventName??,
  after_event_ms: Int??,
  bytes: Int,
  sha256: Text,
  url: Text,
}

CueView is Json { writes_null = true }

data OmissionView {
  id: Text,
  label: Text,
  importance: Int,
  duration_ms: Int?,
  reason: Reason??,
  to_fit: Advice,
}

OmissionView is Json { writes_null = true }

data PlanView {
  value: Int,
  cues: List<CueView>,
  omitted: List<OmissionView>,
  untimed_events: List<EventName>??,
}

PlanView is Json { writes_null = true }

// `url_of` is given each cue with its number, which counts from 1.
fn view_of(fitted: Plan, url_of: fn(Int, Cue) -> Text) -> PlanView {
  cues = List.filled_by(fitted.cues.size, i => {
    cue = fitted.cues[i]
    CueView {
      number: i + 1,
      id: cue.id,
      label: cue.label,
      version: cue.slot.version,
      start_ms: cue.slot.start_ms,
      end_ms: cue.slot.end_ms,
      event: unless_predates_events(fitted, cue.after.map(after => after.event)),
      after_event_ms: unless_predates_events(fitted, cue.after?.ms),
      bytes: cue.recording.file.blob.size,
      sha256: cue.recording.file.sha256,
      url: url_of(i + 1, cue),
    }
  })

  omitted = fitted.omitted.map(omission => {
    Omission { id, label, importance, duration_ms, to_fit, reason } = omission
    OmissionView {
      id,
      label,
      importance,
      duration_ms,
      reason: unless_predates_events(fitted, reason),
      to_fit,
    }
  })

  untimed_events = unless_predates_events(fitted, fitted.untimed_events)
  PlanView { value: fitted.value, cues, omitted, untimed_events }
}

fn unless_predates_events<T>(fitted: Plan, take field: T?) -> T?? {
  if fitted.predates_events() { none } else { some(field) }
}

// The working plan isn't stored, so it can't be out of date.
fn preview(caller: SignedIn<Text>, request: Request, play: Str) -> PlanView {
  database.read(request, state => {
    fitted = access.viewer_for(state, caller, play).fitting(state).plan
    view_of(fitted, (_, cue) => "/plays/{play}/descriptions/{cue.id}/{cue.slot.version}")
  })
}

data IssuedView { name: Text, issued_at: Moment, plan: format.Flat<PlanView> }
IssuedView is Json { writes_null = true }

fn issued_view(play: Str, name: Str, issued: IssuedList) -> IssuedView {
  view = view_of(issued.plan, (number, _) => "/plays/{play}/performances/{name}/cues/{number}")
  IssuedView { name, issued_at: issued.issued_at, plan: format.Flat { value: view } }
}

data NewPerformance is Json { name: PerformanceName }

fn issue(caller: SignedIn<Text>, request: Request, play: Str, new: NewPerformance) -> Response {
  turns.hold_edits(caller, play, () => {
    // Only the edits that were already being saved can spoil a fit, so this soon ends.
    loop {
      if fit_and_save(caller, request, play, new.name) is some(reply) { return reply }
    }
  })
}

// Returns none, and saves nothing, if the play changed while it was being fitted.
fn fit_and_save(caller: SignedIn<Text>, request: Request, play: Str, name: Str) -> Response? {
  // Fit outside the change, since every other writer waits for that.
  fitting = database.read(request, state => access.viewer_for(state, caller, play).fitting(state))

  try_write(request, caller, (state, tx) => {
    viewer = access.writer_for(state, tx, play, :issue)
    if state.lists.has((play, name)) {
      fail error.conflict("That performance already has its list.", code: "already_issued")
    }

    if not viewer.is_current(state, fitting) { return none }

    issued = IssuedList { issued_at: tx.now, plan: fitting.plan }
    state.lists.insert((play, name), Private(play, issued))
    Created(issued_view(play, name, issued)).respond()
  })
}

data Performances is Json { performances: List<Text> }

fn list_performances(caller: SignedIn<Text>, request: Request, play: Str) -> Performances {
  database.read(request, state => {
    Performances { performances: access.viewer_for(state, caller, play).performances(state) }
  })
}

fn show(caller: SignedIn<Text>, request: Request, play: Str, name: Str) -> IssuedView {
  database.read(request, state => {
    issued_view(play, name, access.viewer_for(state, caller, play).issued_list(state, name))
  })
}

// The files are named so that they sort in the order that they play.
fn download(
  caller: SignedIn<Text>,
  edit out: http.Stream,
  request: Request,
  play: Str,
  name: Str,
  number: Size,
) {
  cue = database.read(request, state => {
    issued = access.viewer_for(state, caller, play).issued_list(state, name)
    error.found(issued.plan.cues.get(number - 1))
  })

  recordings.send(request, cue.recording, "{name}-{number.zero_pad(4)}", edit out)
}
