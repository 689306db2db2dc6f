// The routes for the pauses that were measured at rehearsal.
import error
import json { Json }
import server/http { Request, Response, SignedIn }
import server/private_rows { Private }
import server/verbs { Verbs }
import ./access
import ./state { database }
import ./timeline { Pauses, Span }
import ./turns

const max_pauses = 10_000

pub fn add_routes(edit router: http.Router<Text>) {
  router.read("GET /plays/:play/pauses", show)
  router.with(http.Options { max_body: 1 << 20 }, group => {
    group.write("PUT /plays/:play/pauses", replace_pauses)
  })
}

type Measured = List<Span> where it.size <= max_pauses
data Rehearsal is Json { pauses: Measured }

fn show(caller: SignedIn<Text>, request: Request, play: Str) -> Rehearsal {
  database.read(request, state => {
    Rehearsal { pauses: access.viewer_for(state, caller, play).pauses(state).spans }
  })
}

fn replace_pauses(
  caller: SignedIn<Text>,
  request: Request,
  play: Str,
  rehearsal: Rehearsal,
) -> Response {
  pauses = Pauses(rehearsal.pauses) catch overlap {
    fail error.bad_request("Two pauses overlap at {overlap.at_ms} ms.", code: "pauses_overlap")
  }

  turns.wait_for_list(caller, play)
  database.write(request, caller, (state, tx) => {
    _ = access.writer_for(state, tx, play, :measure)
    state.pauses.put(play, Private(play, pauses))
    http.empty(204)
  })
}
