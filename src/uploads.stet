// What `attachments.receive` does around storing a file, for a route that has to see the bytes as
// they arrive, and so stores them with `attachments.create`.
import codec
import error
import sha256
import server/http { Request, Response, SignedIn }
import server/marks
import server/saved_state { Tx }
import ./state { database, roll_back, State, was_rolled_back }
import ./turns

type Authorize = pure fn(State, Tx) fails error.Error allowing marks.Rows

// `authorize` fails if the caller may not upload, and runs before the body is read. `store` reads
// the body, saves it and returns its `File.sha256`. Neither runs for a request whose idempotency
// key has been used, which gets what `database.write` gives a repeat.
pub fn receive(
  request: Request,
  caller: SignedIn<Text>,
  edit out: http.Stream,
  authorize: Authorize,
  store: fn(edit http.Stream) -> Text fails error.Error,
) -> Response {
  key = request.header("idempotency-key") else {
    _ = admit(request, caller, authorize)
    _ = store(edit out)
    return http.empty(204)
  }

  // The key is saved just after the file, so requests that share one have to take turns.
  turns.take_turn("key {caller.id} {key}", () => {
    is_new = admit(request, caller, authorize) is :new
    hash = if is_new { store(edit out) } else { hash_of_body(request, edit out) }
    database.write(request.with_body(hash), caller, (_, _) => {
      if not is_new { fail error.new(503, "The key expired during the upload.") }
      http.empty(204)
    })
  })
}

type Admission = new | key_used

// Only a write can look a key up, so this makes one and rolls it back. It has no hash of the body
// yet, so a key that's been used is always a conflict.
fn admit(request: Request, caller: SignedIn<Text>, authorize: Authorize) -> Admission {
  reply = database.write(request.with_body(""), caller, (state, tx) => {
    authorize(state, tx)
    roll_back(edit tx)
  }) catch error.Error { status: 409, .. } {
    return :key_used
  }

  if not was_rolled_back(reply) { return :key_used }

  refuse_unless_whole_file(request)
  :new
}

fn hash_of_body(request: Request, edit out: http.Stream) -> Text {
  var hash = sha256.Sha256.new()
  out.each_chunk(request, chunk => hash.add(chunk))
  codec.hex(hash.digest())
}

fn refuse_unless_whole_file(request: Request) {
  error.check(request.header("content-range") is none, "partial uploads aren't supported")
  encodings = (request.header("content-encoding") else "").lower_ascii()
  is_encoded = encodings.split(',').any(name => name.trim() is not "" | "identity")
  if is_encoded or request.media_type() == "multipart/form-data" {
    fail error.new(415, "send the unencoded file as the whole body", code: "bad_type")
  }
}
