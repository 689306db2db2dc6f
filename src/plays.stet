// The routes for plays and their crews.
import json { Json }
import server/http { Created, Reply, Request, Response, SignedIn }
import server/verbs { Verbs }
import ./state { database, Role, Title }

pub fn add_routes(edit router: http.Router<Text>) { router.write("POST /plays", create) }

data NewPlay is Json { title: Title }

// `role` is the caller's own.
data PlaySummary is Json { id: Text, title: Text, role: Role }

fn create(caller: SignedIn<Text>, request: Request, new: NewPlay) -> Response {
  database.write(request, caller, (state, tx) => {
    id = tx.new_id()
    state.add_play(id, new.title, tx.user_id)
    Created(PlaySummary { id, title: new.title, role: :owner }).respond()
  })
}
