// The routes for plays and their crews.
import error
import json { Json }
import server/http { Created, Reply, Request, Response, SignedIn }
import server/verbs { Verbs }
import ./access
import ./state { database, Role, State, Title }

pub fn add_routes(edit router: http.Router<Text>) {
  router.write("POST /plays", create)
  router.read("GET /plays", list)
  router.read("GET /plays/:play", show)
  router.write("DELETE /plays/:play", delete)
  router.write("PUT /plays/:play/crew/:member", appoint)
  router.write("DELETE /plays/:play/crew/:member", dismiss)
}

data NewPlay is Json { title: Title }

// `role` is the caller's own.
data PlaySummary is Json { id: Text, title: Text, role: Role }

fn create(caller: SignedIn<Text>, request: Request, new: NewPlay) -> Response {
  database.write(request, caller, (state, tx) => {
    id = tx.new_id()
    state.add_play(id, new.title, tx.user_id)
    Created(PlaySummary { id, title: new.title, role: :owner }).respond()
  })
}

data Cursor is http.Query { from: Text = "" }
data PlayList { plays: List<PlaySummary>, next: Text? }
PlayList is Json { writes_null = true }

fn list(caller: SignedIn<Text>, request: Request, cursor: Cursor) -> PlayList {
  page = database.read(request, state => state.plays_of(caller.id, cursor.from))
  plays = page.items.map(((id, play)) => {
    role = play.crew.get(caller.id) else panic("a play is indexed only under its own crew")
    PlaySummary { id, title: play.title, role }
  })

  PlayList { plays, next: page.next }
}

data CrewMember { id: Text, name: Text, role: Role }
data PlayDetails is Json { id: Text, title: Text, crew: List<CrewMember> }

fn show(caller: SignedIn<Text>, request: Request, play: Str) -> PlayDetails {
  found = database.read(request, state => error.found(state.play_of(caller.id, play)))
  accounts = database.members()
  crew = found.crew.map((id, role) => {
    account = accounts.get(id) else panic("accounts are never removed")
    CrewMember { id, name: account.name, role }
  })

  PlayDetails { id: play, title: found.title, crew }
}

fn delete(caller: SignedIn<Text>, request: Request, play: Str) -> Response {
  database.write(request, caller, (state, tx) => {
    _ = access.writer_for(state, tx, play, :manage)
    if state.lists.count_under(play) > 0 {
      fail error.conflict("A play can't be deleted once it has an issued list.", code: "has_lists")
    }

    state.remove_play(play)
    http.empty(204)
  })
}

data Appointment is Json { role: Role }

fn appoint(
  caller: SignedIn<Text>,
  request: Request,
  play: Str,
  member: Str,
  new: Appointment,
) -> Response {
  database.write(request, caller, (state, tx) => {
    _ = access.writer_for(state, tx, play, :manage)
    _ = error.found(tx.members.get(member))
    error.check(new.role is not :owner, "A play has only one owner.", code: "one_owner")
    refuse_if_owner(state, play, member)
    state.set_role(play, member, new.role)
    http.empty(204)
  })
}

fn dismiss(caller: SignedIn<Text>, request: Request, play: Str, member: Str) -> Response {
  database.write(request, caller, (state, tx) => {
    _ = access.writer_for(state, tx, play, if member == tx.user_id { :leave } else { :manage })
    _ = error.found(state.role(member, play))
    refuse_if_owner(state, play, member)
    state.remove_from_crew(play, member)
    tx.withhold_stored_responses(member)
    http.empty(204)
  })
}

// Nobody could manage a play that had lost its owner.
fn refuse_if_owner(state: State, play: Str, member: Str) {
  if state.role(member, play) == :owner {
    fail error.conflict("A play keeps its owner.", code: "is_owner")
  }
}
