// Who may do what. All of a play's crew may read all of it, and their role says what they may
// change. Handlers look inside rows only through these functions.
import error
import server/http
import server/private_rows { Private, Reader }
import server/saved_state { Tx }
import ./state { Action, IssuedList, State }
import ./story { Description, Entry }
import ./timeline { Pauses }

// A member of one play's crew.
pub check Viewer { reader: Reader }

// To anyone outside its crew, a play doesn't exist.
pub fn viewer_for(state: State, caller: http.SignedIn<Text>, play: Str) -> Viewer {
  claim if succeeds {
    result.reader.owner == play and state.role(caller.id, play) is not none
  }

  _ = error.found(state.role(caller.id, play))
  Viewer { reader: private_rows.read_as(play) }
}

// Fails unless the member who's making this change may take `action` in the play.
pub fn writer_for(state: State, tx: Tx, play: Str, action: Action) -> Viewer {
  claim if succeeds {
    result.reader.owner == play and state.allows(tx.user_id, play, action)
  }

  _ = error.found(state.role(tx.user_id, play))
  if not state.allows(tx.user_id, play, action) {
    fail error.forbidden("Your role in this play doesn't allow that.", code: "not_allowed")
  }

  Viewer { reader: private_rows.read_as(play) }
}

// A play has no pauses until they've been measured.
pub fn Viewer.pauses(self, state: State) -> Pauses {
  stored = state.pauses.get(@reader.owner) else return Pauses.empty()
  @open(stored)
}

pub fn Viewer.description(self, state: State, id: Str) -> Description {
  @open(error.found(state.descriptions.get((@reader.owner, id))))
}

// Returns all of the play's descriptions, in story order.
pub fn Viewer.story(self, state: State) -> List<Entry> {
  rows = state.descriptions.all().under(@reader.owner).to_list()
  story.in_story_order(rows.map((((_, id), stored)) => Entry { id, description: @open(stored) }))
}

pub fn Viewer.issued_list(self, state: State, performance: Str) -> IssuedList {
  @open(error.found(state.lists.get((@reader.owner, performance))))
}

// Returns the names of the performances that have a list, in alphabetical order.
pub fn Viewer.performances(self, state: State) -> List<Text> {
  state.lists.all().under(@reader.owner).keys().map(((_, name)) => name)
}

fn Viewer.open<T: Copy>(self, stored: Private<T>) -> T {
  stored.read(@reader) else panic("a row belongs to the play in its key")
}
