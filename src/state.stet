// The stored data, and the rules that every change to it follows.
import json { Json }
import server/saved_state { Tx }
import server/store

const max_plays_per_owner = 200

pub type Title = Text where 1 <= it.char_count() <= 200

pub type Role = owner | stage_manager | describer | operator
pub Role is Json

// `crew` has each person's role, by their member id.
pub data Play { title: Title, crew: Map<Text, Role> }

data PlayIndexes { owner: store.Index<Text> }

PlayIndexes is store.Indexes<Text, Play> {
  fn add_keys(edit self, _id: Text, play: Play) {
    for member, role in play.crew {
      if role is :owner { @owner.add(member) }
    }
  }
}

pub type State { plays: store.Table<Text, Play, store.InMemory, PlayIndexes> = store.Table() }

pub State is store.Tables

pub const database = saved_state.Database<State>.new()

pub fn State.add_play(edit self, id: Str, title: Title, owner: Str) {
  var crew = Map<Text, Role>()
  crew[owner] = :owner
  @plays.insert(id, Play { title, crew })
}

pub State is saved_state.Stored {
  keeps_members = true

  fn rules(before: State, after: State, edit tx: Tx) {
    // A new table won't compile until it's listed here.
    State { plays } = after

    by_owner = plays.all_changes(before.plays, (_, old_play, new_play) => {
      (old_play else new_play) is some(play) and play.crew.get(tx.user_id) == :owner
    })

    tx.guard_rule("only its owner changes a play or its crew", by_owner)

    tx.guard_rule(
      "a member owns a limited number of plays",
      plays.count_by(it => it.owner, tx.user_id) <= max_plays_per_owner,
      message: "You have too many plays.",
    )
  }
}
