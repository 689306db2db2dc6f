// Who may do what. All of a play's crew may read all of it, and their role says what they may
// change. Handlers look inside rows only through these functions.
import error
import server/http
import server/private_rows { Private, Reader }
import server/saved_state { Tx }
import ./plan { Fitting }
import ./rehearsal { EventTimes, Rehearsal }
import ./state { Action, IssuedList, State, contents }
import ./story { Description, Entry }

// A member of one play's crew.
pub check Viewer { reader: Reader }

// To anyone outside its crew, a play doesn't exist.
pub fn viewer_for(state: State, caller: http.SignedIn<Text>, play: Str) -> Viewer {
  claim succeeds == (state.role(caller.id, play) is not none)
  claim if succeeds { result.reader.owner == play }

  _ = error.found(state.role(caller.id, play))
  Viewer { reader: private_rows.read_as(play) }
}

// Fails unless the member who's making this change may take `action` in the play.
pub fn writer_for(state: State, tx: Tx, play: Str, action: Action) -> Viewer {
  claim succeeds == state.allows(tx.user_id, play, action)
  claim if succeeds { result.reader.owner == play }

  _ = error.found(state.role(tx.user_id, play))
  if not state.allows(tx.user_id, play, action) {
    fail error.forbidden("Your role in this play doesn't allow that.", code: "not_allowed")
  }

  Viewer { reader: private_rows.read_as(play) }
}

// These two only decide who takes turns at a play, and open nothing.
pub fn is_on_crew(state: State, caller: http.SignedIn<Text>, play: Str) -> Bool {
  state.role(caller.id, play) is not none
}

pub fn may_issue(state: State, caller: http.SignedIn<Text>, play: Str) -> Bool {
  state.allows(caller.id, play, :issue)
}

// An outsider gets the same refusal in any two states, so it says nothing about the play, not even
// that there is one.
pub fn refuses_outsiders_alike(
  one: State,
  other: State,
  caller: http.SignedIn<Text>,
  tx: Tx,
  play: Str,
  action: Action,
) -> ProofOnly<Bool> fails nothing {
  claim result

  for member in [caller.id[..], tx.user_id[..]] {
    if one.role(member, play) is not none or other.role(member, play) is not none {
      return proof_only(true)
    }
  }

  reads =
    (refusal(() => viewer_for(one, caller, play)), refusal(() => viewer_for(other, caller, play)))
  writes = (
    refusal(() => writer_for(one, tx, play, action)),
    refusal(() => writer_for(other, tx, play, action)),
  )
  proof_only(identical(reads.0, reads.1) and identical(writes.0, writes.1))
}

fn refusal(admit: fn() -> Viewer fails error.Error) -> error.Error? {
  _ = admit() catch refused { return refused }
  none
}

// A play has no pauses or events until a rehearsal has been uploaded.
pub fn Viewer.rehearsal(self, state: State) -> Rehearsal {
  claim state.has_rehearsal(@reader.owner, result)

  stored = state.pauses.get(@reader.owner) else return Rehearsal.empty()
  @open(stored)
}

pub fn Viewer.description(self, state: State, id: Str) -> Description {
  @open(error.found(state.descriptions.get((@reader.owner, id))))
}

// Returns all of the play's descriptions, with their windows and in story order by these events.
pub fn Viewer.story(self, state: State, events: EventTimes) -> List<Entry> {
  claim state.has_story(@reader.owner, result) and story.are_timed_by(result, events)

  rows = state.descriptions.all().under(@reader.owner).to_list()
  spec play = @reader.owner
  prove every (key, stored) in rows { key.0 == play and state.descriptions.row(key) == stored }
  prove every j, later in rows {
    every i in 0..j { rows[i].0 != later.0 }
  }

  prove every id: Text {
    state.descriptions.row((play, id)) is none or any row in rows { row.0.1 == id }
  }

  var entries = List<Entry>()
  for done, ((_, id), stored) in rows {
    invariant entries.size == done and every i, entry in entries {
      entry.id == rows[i].0.1 and contents(some(rows[i].1), play) == entry.description
    }

    invariant story.are_timed_by(entries, events)

    entries.push(Entry(id, @open(stored), events))
  }

  prove story.has_no_id_twice(entries)
  prove every entry in entries {
    contents(state.descriptions.row((play, entry.id)), play) == entry.description
  }

  prove every id: Text {
    state.descriptions.row((play, id)) is none or any entry in entries { entry.id == id }
  }

  story.in_story_order(entries)
}

// Fits the play as it stands.
pub fn Viewer.fitting(self, state: State) -> Fitting {
  claim state.has_plan(@reader.owner, result.plan)

  rehearsal = @rehearsal(state)
  Fitting(@story(state, rehearsal.events), rehearsal)
}

// Whether the play still has the descriptions, pauses and events that it was fitted to.
pub fn Viewer.is_current(self, state: State, fitting: Fitting) -> Bool {
  claim if result { state.has_plan(@reader.owner, fitting.plan) }

  @rehearsal(state) == fitting.rehearsal
    and @story(state, fitting.rehearsal.events) == fitting.entries
}

pub fn Viewer.issued_list(self, state: State, performance: Str) -> IssuedList {
  @open(error.found(state.lists.get((@reader.owner, performance))))
}

// Returns the names of the performances that have a list, in alphabetical order.
pub fn Viewer.performances(self, state: State) -> List<Text> {
  state.lists.all_with_key(it => it.play, @reader.owner).keys().map(((_, name)) => name)
}

fn Viewer.open<T: Copy>(self, stored: Private<T>) -> T {
  stored.read(@reader) else panic("a row belongs to the play in its key")
}
