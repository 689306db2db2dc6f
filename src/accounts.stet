// Signing up, and logging in and out.
import error
import settings
import sha256
import server/account
import server/http { Anyone, NoLimit, Request, Response, SignedIn }
import server/members
import server/verbs { Verbs }
import ./state { database }

pub fn add_routes(edit router: http.Router<Text>) {
  router.write("POST /logout", log_out)

  // These hash a password, so they get a longer time limit.
  router.with(members.slow, group => {
    group.write("POST /join", join)
    group.write("POST /login", log_in)
  })
}

// What a newcomer has to send, if anything. Only its hash is kept, so it can't be given away.
pub type JoinCode { hash: [u8; 32]? }

pub fn JoinCode.from_settings() -> JoinCode {
  JoinCode { hash: settings.secret("JOIN_CODE").map(code => sha256.sha256(code.expose())) }
}

fn JoinCode.admits(self, request: Request) -> Bool {
  hash = @hash else return true
  sent = request.header_bytes("join-code") else return false
  sha256.constant_time_eq(sha256.sha256(sent), hash)
}

// server/members limits these two itself.
pub fn join(_: Anyone<NoLimit>, request: Request) -> Response {
  claim before members.sign_up_by_name(_, _) { JoinCode.admits returned true }
  claim never uses account.sign_up_with_rules except [members.sign_up_by_name]

  // This comes first, so that a stranger can't tell which names are taken.
  if not settings.Given<JoinCode>.get().admits(request) {
    fail error.forbidden("Send this server's code in a Join-Code header.", code: "bad_join_code")
  }

  members.sign_up_by_name(request, database)
}

fn log_in(_: Anyone<NoLimit>, request: Request) -> Response {
  members.log_in_by_name(request, database)
}

fn log_out(caller: SignedIn<Text>, request: Request) -> Response {
  members.log_out(request, caller, database)
}
