// What `attachments.receive` does around storing a file, for a route that has to see the bytes as
// they arrive, and so stores them with `attachments.create`.
import codec
import error
import sha256
import server/http { Request, Response, SignedIn }
import server/marks
import server/rules
import server/saved_state { Tx }
import ./state { database, State, try_write }
import ./turns

type Authorize = pure fn(State, Tx) fails error.Error allowing marks.Rows

// `authorize` fails if the caller may not upload, and runs before the body is read. `store` reads
// the body, saves it and returns its `File.sha256`. If it's given a key, it has to call
// `Key.save_receipt` in the same change. Neither runs for a request whose key has been used.
pub fn receive(
  request: Request,
  caller: SignedIn<Text>,
  edit out: http.Stream,
  authorize: Authorize,
  store: fn(edit http.Stream, Key?) -> Text fails error.Error,
) -> Response {
  sent_key = request.header("idempotency-key") else {
    _ = admit(request, caller, authorize)
    _ = store(edit out, none)
    return http.empty(204)
  }

  // A key is looked up long before it's saved, so uploads that share one have to take turns.
  key = Key { id: (caller.id, rules.hash_key(sent_key)), target: request.target() }
  turns.take_turn("key {caller.id} {sent_key}", () => {
    now = Clock.now()
    if database.read(request, state => state.receipt(key.id, now)) is some(receipt) {
      hash = hash_of_body(request, edit out)
      if receipt.request_hash != key.request_hash(hash) { fail key_reused() }
      return key.hand_over(request, caller, hash)
    }

    if admit(request, caller, authorize) is :new {
      return key.hand_over(request, caller, store(edit out, key))
    }

    // The library answers a repeat, or refuses a different request.
    database.write(request.with_body(hash_of_body(request, edit out)), caller, (_, _) => {
      fail error.new(503, "The key expired during the upload.")
    })
  })
}

// An upload's idempotency key. The library can't save that in the change that `attachments.create`
// makes, so that change saves a receipt, and the next one swaps it for the library's key. Wherever
// the server stops, a saved upload then has one or the other.
pub type Key { id: (Text, Text), target: Text }

fn Key.request_hash(self, body_hash: Str) -> Text { rules.hash_key("{body_hash} {@target}") }

pub fn Key.save_receipt(self, edit state: State, now: Moment, body_hash: Str) {
  // An earlier request may have given up while its change was still being synced.
  if state.receipt(@id, now) is not none {
    fail error.new(503, "An earlier upload with this key was still being saved.")
  }

  state.add_receipt(@id, @request_hash(body_hash), now)
}

// Once the library has the key, other routes know that it's been used too. The upload is saved by
// now, so it succeeds even if this is refused, as when another write has taken the key or the
// caller has logged out. Its receipt then stays, and answers its repeats.
fn Key.hand_over(self, request: Request, caller: SignedIn<Text>, body_hash: Str) -> Response {
  claim succeeds and result.status == 204

  _ = database.write(request.with_body(body_hash), caller, (state, _) => {
    state.receipts.remove(@id)
    http.empty(204)
  }) catch e {
    Log.line("an upload was saved, and its key is kept only as a receipt: {e}")
  }

  http.empty(204)
}

// This is the library's own refusal.
fn key_reused() -> error.Error {
  reason: error.Sentence = "this key was already used for a different request"
  error.new_with_cause(409, reason, :key_conflict, code: "key_reused")
}

type Admission = new | key_used

// Only a write can look a key up, so this makes one and calls it off. It has no hash of the body
// yet, so a key that's been used is always a conflict.
fn admit(request: Request, caller: SignedIn<Text>, authorize: Authorize) -> Admission {
  earlier_reply = try_write(request.with_body(""), caller, (state, tx) => {
    authorize(state, tx)
    none
  }) catch error.Error { status: 409, .. } {
    return :key_used
  }

  if earlier_reply is not none { return :key_used }

  refuse_unless_whole_file(request)
  :new
}

fn hash_of_body(request: Request, edit out: http.Stream) -> Text {
  var hash = sha256.Sha256.new()
  out.each_chunk(request, chunk => hash.add(chunk))
  codec.hex(hash.digest())
}

fn refuse_unless_whole_file(request: Request) {
  error.check(request.header("content-range") is none, "partial uploads aren't supported")
  encodings = (request.header("content-encoding") else "").lower_ascii()
  is_encoded = encodings.split(',').any(name => name.trim() is not "" | "identity")
  if is_encoded or request.media_type() == "multipart/form-data" {
    fail error.new(415, "send the unencoded file as the whole body", code: "bad_type")
  }
}
