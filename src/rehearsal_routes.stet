// The routes for the pauses and the events that were timed at rehearsal.
import error
import json { Json }
import server/http { Request, Response, SignedIn }
import server/private_rows { Private }
import server/verbs { Verbs }
import ./access
import ./rehearsal { Event, Rehearsal }
import ./state { database }
import ./timeline { Pauses, Span }
import ./turns

const max_pauses = 10_000
const max_events = 2_000

pub fn add_routes(edit router: http.Router<Text>) {
  router.read("GET /plays/:play/pauses", show)
  router.with(http.Options { max_body: 2 << 20 }, group => {
    group.write("PUT /plays/:play/pauses", replace_rehearsal)
  })
}

data RehearsalView is Json { pauses: List<Span>, events: List<Event> }

fn show(caller: SignedIn<Text>, request: Request, play: Str) -> RehearsalView {
  database.read(request, state => {
    rehearsal = access.viewer_for(state, caller, play).rehearsal(state)
    RehearsalView { pauses: rehearsal.pauses.spans, events: rehearsal.events_by_time() }
  })
}

type SentPauses = List<Span> where it.size <= max_pauses
type SentEvents = List<Event> where it.size <= max_events
data SentRehearsal is Json { pauses: SentPauses, events: SentEvents? }

fn replace_rehearsal(
  caller: SignedIn<Text>,
  request: Request,
  play: Str,
  sent: SentRehearsal,
) -> Response {
  pauses = Pauses(sent.pauses) catch overlap {
    fail error.bad_request("Two pauses overlap at {overlap.at_ms} ms.", code: "pauses_overlap")
  }

  events = rehearsal.times_of(sent.events else []) catch repeated {
    fail error.bad_request(
      "events[{repeated.index}] has the name of an earlier event.",
      code: "duplicate_event",
    )
  }

  turns.wait_for_list(caller, play)
  database.write(request, caller, (state, tx) => {
    viewer = access.writer_for(state, tx, play, :rehearse)
    if sent.events is none and not viewer.rehearsal(state).events.is_empty() {
      fail error.conflict(
        "This play has events. Send their times with these pauses, or [] to clear them.",
        code: "events_needed",
      )
    }

    state.pauses.put(play, Private(play, Rehearsal { pauses, events }))
    http.empty(204)
  })
}
