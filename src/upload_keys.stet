// Keeps an upload from being saved twice for one idempotency key.
//
// On other routes the library saves the key in the change itself, and so would
// `attachments.receive`. But that hides the bytes, which have to be measured, so an upload uses
// `attachments.create`, whose change can't save a key. That change saves a receipt instead, which
// says that the key's upload was saved. A second change then hands the key over to the library, and
// removes the receipt. Wherever the server stops, a saved upload has one or the other, so its
// repeat is recognized. A receipt that's never handed over lasts as long as the key would have.
import codec
import error
import sha256
import server/http { Request, Response, SignedIn }
import server/marks
import server/rules
import server/saved_state { Tx }
import ./state { database, Receipt, State, try_write }
import ./turns

type Authorize = pure fn(State, Tx) fails error.Error allowing marks.Rows

// `id` is its receipt's, and `target` is the request's path and query.
pub type Key { id: (Text, Text), target: Text }

// Returns the reply to an upload. `authorize` fails if the caller may not upload, and runs before
// the body is read. `store` reads the body, saves it and returns its `File.sha256`. If it's given a
// key, it has to call `Key.save_receipt` in the same change. Neither runs if the key has been used.
pub fn store_once(
  request: Request,
  caller: SignedIn<Text>,
  edit body: http.Stream,
  authorize: Authorize,
  store: fn(edit http.Stream, Key?) -> Text fails error.Error,
) -> Response {
  sent_key = request.header("idempotency-key") else {
    _ = admit(request, caller, authorize)
    _ = store(edit body, none)
    return http.empty(204)
  }

  // A key is looked up long before it's saved, so uploads that share one have to take turns.
  key = Key { id: (caller.id, rules.hash_key(sent_key)), target: request.target() }
  turns.take_turn("key {caller.id} {sent_key}", () => {
    now = Clock.now()
    if database.read(request, state => state.receipt(key.id, now)) is some(receipt) {
      return key.answer_by_receipt(request, caller, hash_of_body(request, edit body), receipt)
    }

    match admit(request, caller, authorize) {
      :new => key.hand_over(request, caller, store(edit body, key))
      :key_used => answer_by_library(request, caller, hash_of_body(request, edit body))
    }
  })
}

fn Key.request_hash(self, body_hash: Str) -> Text { rules.hash_key("{body_hash} {@target}") }

pub fn Key.save_receipt(self, edit state: State, now: Moment, body_hash: Str) {
  // An earlier request may have given up while its change was still being synced.
  if state.receipt(@id, now) is not none {
    fail error.new(503, "An earlier upload with this key was still being saved.")
  }

  state.add_receipt(@id, @request_hash(body_hash), now)
}

// Once the library has the key, other routes know that it's been used too. The upload is saved by
// now, so it succeeds even if this is refused, as when another write has taken the key or the
// caller has logged out. Its receipt then stays, and answers its repeats.
fn Key.hand_over(self, request: Request, caller: SignedIn<Text>, body_hash: Str) -> Response {
  claim succeeds and result.status == 204

  _ = database.write(request.with_body(body_hash), caller, (state, _) => {
    state.receipts.remove(@id)
    http.empty(204)
  }) catch e {
    Log.line("an upload was saved, and its key is kept only as a receipt: {e}")
  }

  http.empty(204)
}

fn Key.answer_by_receipt(
  self,
  request: Request,
  caller: SignedIn<Text>,
  body_hash: Str,
  receipt: Receipt,
) -> Response {
  if receipt.request_hash != @request_hash(body_hash) {
    // This is the library's own refusal.
    reason: error.Sentence = "this key was already used for a different request"
    fail error.new_with_cause(409, reason, :key_conflict, code: "key_reused")
  }

  @hand_over(request, caller, body_hash)
}

// The library has the key, so it answers a repeat or refuses a different request, with no change.
fn answer_by_library(request: Request, caller: SignedIn<Text>, body_hash: Str) -> Response {
  database.write(request.with_body(body_hash), caller, (_, _) => {
    fail error.new(503, "The key expired during the upload.")
  })
}

type Admission = new | key_used

// Only a write can look a key up, so this makes one and calls it off. It has no hash of the body
// yet, so a key that's been used is always a conflict.
fn admit(request: Request, caller: SignedIn<Text>, authorize: Authorize) -> Admission {
  earlier_reply = try_write(request.with_body(""), caller, (state, tx) => {
    authorize(state, tx)
    none
  }) catch error.Error { status: 409, .. } {
    return :key_used
  }

  if earlier_reply is none { :new } else { :key_used }
}

fn hash_of_body(request: Request, edit body: http.Stream) -> Text {
  var hash = sha256.Sha256.new()
  body.each_chunk(request, chunk => hash.add(chunk))
  codec.hex(hash.digest())
}
