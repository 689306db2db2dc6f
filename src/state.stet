// The stored data, and the rules that every change to it follows.
import json { Json }
import server/http { Request, Response, SignedIn }
import server/private_rows { Private }
import server/saved_state { Tx }
import server/store
import ./plan { Plan }
import ./slug { Slug }
import ./rehearsal { Rehearsal }
import ./story { Description, Entry }

const max_plays_per_owner = 200
const max_crew = 200
const max_descriptions_per_play = 1_000
const max_lists_per_play = 2_000
const plays_per_page = 100
const key_lifetime = saved_state.Options {}.idempotency_key_ttl

pub type Title = Text where 1 <= it.char_count() <= 200

pub type Role = owner | stage_manager | describer | operator
pub Role is Json

pub type Action = manage | describe | rehearse | issue | leave

table may(role: Role, action: Action) -> Bool {
  :owner         | _                   => true
  :stage_manager | :rehearse or :issue => true
  :describer     | :describe           => true
  :operator      | :issue              => true
  _              | :leave              => true
  _              | _                   => false
}

// `crew` has each person's role, by their member id.
pub data Play { title: Title, crew: Map<Text, Role> }

fn Play.without(self, member: Str) -> Play {
  var crew = copy @crew
  crew.retain((other, _) => other != member)
  Play { ..self, crew }
}

data PlayIndexes { member: store.Index<Text>, owner: store.Index<Text> }

PlayIndexes is store.Indexes<Text, Play> {
  fn add_keys(edit self, _id: Text, play: Play) {
    for member, role in play.crew {
      @member.add(member)
      if role is :owner { @owner.add(member) }
    }
  }
}

// It has just one spelling, so that a performance can't get a second list.
pub type PerformanceName = Slug

// Its cues hold their recordings' files, which keeps those on disk when a describer replaces them.
pub data IssuedList { issued_at: Moment, plan: Plan }

// A walk of the table reads each list in full, so a play's performances are found by this index.
pub data ListIndexes { play: store.Index<Text> }

pub ListIndexes is store.Indexes<(Text, Text), Private<IssuedList>> {
  fn add_keys(edit self, key: (Text, Text), _list: Private<IssuedList>) { @play.add(key.0) }
}

// The top of upload_keys.stet says what this is for.
pub data Receipt { request_hash: Text, expires_at: Moment }

pub data ReceiptIndexes { expires_at: store.Index<Moment> }

pub ReceiptIndexes is store.Indexes<(Text, Text), Receipt> {
  fn add_keys(edit self, _id: (Text, Text), receipt: Receipt) {
    @expires_at.add(receipt.expires_at)
  }
}

// A `Private` row's key begins with a play's id, and that play is its owner. A list's key ends with
// its performance. Those rows are on disk, since one play's can take gigabytes, and nobody can save
// anything once memory is full. A receipt's key is a member's id and their idempotency key's hash.
pub type State {
  plays: store.Table<Text, Play, store.InMemory, PlayIndexes> = store.Table(),
  pub pauses: store.Table<Text, Private<Rehearsal>, store.OnDisk> = store.Table(),
  pub descriptions: store.Table<(Text, Text), Private<Description>, store.OnDisk> = store.Table(),
  pub lists: store.Table<(Text, Text), Private<IssuedList>, store.OnDisk, ListIndexes> =
    store.Table(),
  pub receipts: store.Table<(Text, Text), Receipt, store.OnDisk, ReceiptIndexes> = store.Table(),
}

pub State is store.Tables

pub const database = saved_state.Database<State>.new()

// Like `database.write`, but `change` may call it off by returning none, and then so does this.
// Nothing is saved, any idempotency key stays unused, and the request may write again.
pub fn try_write(
  request: Request,
  caller: SignedIn<Text>,
  change: saved_state.Edit<State, Response?>,
) -> Response? {
  // The library allows a second write only if the first was rolled back and then returned a 4xx
  // reply, so failing wouldn't do. This status is one that no route uses, and it's never sent.
  called_off: u16 = 412
  reply = database.write(request, caller, (state, tx) => {
    change(edit state, edit tx) else {
      tx.rollback()
      return http.empty(called_off)
    }
  })

  if reply.status == called_off { none } else { reply }
}

pub fn State.role(self, member: Str, play: Str) -> Role? {
  found = try @plays.get(play)
  found.crew.get(member)
}

pub fn State.allows(self, member: Str, play: Str, action: Action) -> Bool {
  @role(member, play) is some(role) and may(role, action)
}

// Returns the play only if the member is on its crew.
pub fn State.play_of(self, member: Str, id: Str) -> Play? {
  claim (result is none) == (@role(member, id) is none)

  play = try @plays.get(id)
  if play.crew.has(member) { play } else { none }
}

pub fn State.plays_of(self, member: Str, cursor: Str) -> store.Page<(Text, Play)> {
  @plays
    .all_with_key(it => it.member, member)
    .page(cursor, plays_per_page, (id, play) => (id, play))
}

pub fn State.add_play(edit self, id: Str, title: Title, owner: Str) {
  var crew = Map<Text, Role>()
  crew[owner] = :owner
  @plays.insert(id, Play { title, crew })
}

pub fn State.remove_play(edit self, id: Str) {
  @plays.remove(id)
  @pauses.remove(id)
  _ = @descriptions.remove_range(:under(id))
}

pub fn State.set_role(edit self, id: Str, member: Str, role: Role) {
  _ = @plays.update(id, play => { play.crew[member] = role })
}

pub fn State.remove_from_crew(edit self, id: Str, member: Str) {
  _ = @plays.update(id, play => { play = play.without(member) })
}

pub fn State.save_description(edit self, play: Str, id: Str, description: Description) {
  @descriptions.put((play, id), Private(play, description))
}

// Returns none once it has expired.
pub fn State.receipt(self, id: (Text, Text), now: Moment) -> Receipt? {
  receipt = try @receipts.get(id)
  if now < receipt.expires_at { receipt } else { none }
}

pub fn State.add_receipt(edit self, id: (Text, Text), request_hash: Str, now: Moment) {
  // Each upload can clear away more than it leaves behind, so nothing else has to.
  for expired in @receipts.all_by(it => it.expires_at).through(now).limit(10).keys() {
    @receipts.remove(expired)
  }

  @receipts.put(id, Receipt { request_hash, expires_at: now + key_lifetime })
}

// Only claims use this, so it opens nothing for the running server.
pub spec fn contents<T: Copy>(row: Private<T>?, play: Str) -> T? {
  stored = try row
  stored.read(private_rows.read_as(play))
}

// These are all of the play's descriptions, each once and in story order, and nothing else.
pub spec fn State.has_story(self, play: Str, entries: [Entry]) -> Bool {
  opaque
  story.is_in_story_order(entries)
    and story.has_no_id_twice(entries)
    and (every entry in entries {
      contents(@descriptions.row((play, entry.id)), play) == entry.description
    })
    and every id: Text {
      @descriptions.row((play, id)) is none or any entry in entries { entry.id == id }
    }
}

pub spec fn State.has_rehearsal(self, play: Str, rehearsal: Rehearsal) -> Bool {
  if @pauses.row(play) is none {
    return rehearsal.pauses.spans.is_empty() and rehearsal.events.is_empty()
  }

  contents(@pauses.row(play), play) == rehearsal
}

// This is the fit of the play as it stands.
pub spec fn State.has_plan(self, play: Str, fitted: Plan) -> Bool {
  opaque
  any entries: List<Entry>, rehearsal: Rehearsal {
    @has_story(play, entries)
      and @has_rehearsal(play, rehearsal)
      and fitted.is_fit_of(entries, rehearsal)
  }
}

fn belongs_to<T>(row: Private<T>?, play: Str) -> Bool {
  if row is some(stored) { stored.owner == play } else { true }
}

pub State is saved_state.Stored {
  keeps_members = true
  keeps_files = true

  fn rules(before: State, after: State, edit tx: Tx) {
    // A new table won't compile until it's listed here. These rules are about plays, and a receipt
    // belongs to none. It may be removed after its sender has lost their role, or by anyone's
    // upload once it has expired.
    State { plays, pauses, descriptions, lists, receipts: _ } = after

    lists_are_fixed = lists.all_old_rows(before.lists, _ => false)
    kept_lists_are_fixed =
      tx.keeps_rule("an issued list is never changed or removed", lists_are_fixed)
    proved require kept_lists_are_fixed

    lists_keep_play = plays.all_changes(before.plays, (id, _, play) => {
      play is not none or lists.count_under(id) == 0
    })

    kept_lists_keep_play =
      tx.keeps_rule("a play that has an issued list is never removed", lists_keep_play)
    proved require kept_lists_keep_play

    by_owner = plays.all_changes(before.plays, (_, old_play, new_play) => {
      is_owner = (old_play else new_play) is some(play) and play.crew.get(tx.user_id) == :owner
      is_owner or (old_play is some(left) and new_play == left.without(tx.user_id))
    })

    kept_by_owner = tx.keeps_rule("only its owner changes a play, except by leaving it", by_owner)
    proved require kept_by_owner

    by_stage_manager = pauses.all_changes(before.pauses, (play, _, _) => {
      before.allows(tx.user_id, play, :rehearse)
    })

    kept_by_stage_manager =
      tx.keeps_rule("only a stage manager or the owner changes the pauses", by_stage_manager)
    proved require kept_by_stage_manager

    by_describer = descriptions.all_changes(before.descriptions, ((play, _), _, _) => {
      before.allows(tx.user_id, play, :describe)
    })

    kept_by_describer =
      tx.keeps_rule("only a describer or the owner changes a description", by_describer)
    proved require kept_by_describer

    by_operator = lists.all_changes(before.lists, ((play, _), _, _) => {
      before.allows(tx.user_id, play, :issue)
    })

    kept_by_operator =
      tx.keeps_rule("only an operator, a stage manager or the owner issues a list", by_operator)
    proved require kept_by_operator

    in_own_play = pauses.all_changes(before.pauses, (play, _, row) => belongs_to(row, play))
      and descriptions.all_changes(
        before.descriptions,
        ((play, _), _, row) => belongs_to(row, play),
      )
      and lists.all_changes(before.lists, ((play, _), _, row) => belongs_to(row, play))
    kept_in_own_play = tx.keeps_rule("a row belongs to the play in its key", in_own_play)
    proved require kept_in_own_play

    // A new list is the fit of its play as that stood, and has the time of its change. Fitting is
    // too slow to repeat here, so this rule is proved and isn't checked.
    if not tx.skips_proof {
      proved require every key: (Text, Text) {
        if lists.row(key) is some(row) and before.lists.row(key) is none {
          contents(some(row), key.0) is some(issued)
            and before.has_plan(key.0, issued.plan)
            and issued.issued_at == tx.now
        }
      }
    }

    guard_quotas(before, after, edit tx)
  }
}

// A request may break these, and then gets 409 with the message.
fn guard_quotas(before: State, after: State, edit tx: Tx) {
  State { plays, descriptions, lists, .. } = after
  tx.guard_rule(
    "a member owns a limited number of plays",
    plays.count_by(it => it.owner, tx.user_id) <= max_plays_per_owner,
    message: "You have too many plays.",
  )

  tx.guard_rule(
    "a crew has a limited size",
    plays.all_new_values(before.plays, play => play.crew.size, size => size <= max_crew),
    message: "This play's crew is full.",
  )

  tx.guard_rule(
    "a play has a limited number of descriptions",
    descriptions.all_changes(before.descriptions, ((play, _), _, _) => {
      descriptions.count_under(play) <= max_descriptions_per_play
    }),
    message: "This play has too many descriptions.",
  )

  tx.guard_rule(
    "a play has a limited number of lists",
    lists.all_changes(
      before.lists,
      ((play, _), _, _) => lists.count_under(play) <= max_lists_per_play,
    ),
    message: "This play has too many performances.",
  )
}
