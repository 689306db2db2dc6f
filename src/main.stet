// A clip store that fits a play's audio description into the pauses in its dialogue. NOTES.md lists
// what must always hold, and README.md says how each of those rules is checked.
import cores
import settings
import system
import server/account
import server/attachments
import server/auth
import server/config
import server/http
import server/members
import server/private_rows
import server/saved_state
import server/saved_state_disk
import server/slots
import ./access
import ./accounts
import ./corrections
import ./descriptions
import ./lists
import ./plays
import ./recordings
import ./rehearsal_routes
import ./state { database }

// With the claims on these two functions, this says that a play's rows are only read for its crew.
claim never uses private_rows.read_as except [access.viewer_for, access.writer_for]

// With the claims on `join`, this says that nobody signs up before the join code is checked.
claim never uses account.sign_up_with_rules except [accounts.join]

fn add_routes(edit router: http.Router<Text>) {
  accounts.add_routes(edit router)
  plays.add_routes(edit router)
  rehearsal_routes.add_routes(edit router)
  descriptions.add_routes(edit router)
  recordings.add_routes(edit router)
  corrections.add_routes(edit router)
  lists.add_routes(edit router)
  router.health("/healthz", () => true)
}

fn sign_in(request: http.SignInRequest) -> auth.SignIn<Text> {
  members.identify_caller(request, database.members())
}

fn main() { serve(recordings.quota) }

// A test can pass a quota that's small enough to fill.
pub fn serve(quota: attachments.Options) {
  system.private_file_modes()  // so that this machine's other users can't read what it saves
  host = settings.host("HOST") else "127.0.0.1"
  port = settings.port("PORT") else 8080
  join_code = accounts.JoinCode.from_settings()
  http_config = http.Config { max_body: 65_536, logged_params: ["play", "id"] }

  // Check the settings first, since opening the data may upgrade it, and that can't be undone.
  http_config.validate(host)
  with settings.Given = settings.give(join_code),
      slots.Slots = slots.SlotTable.new(),
      saved_state.Store = saved_state_disk.open(database, saved_state.Options { files: quota }) {
    cores.each(config.core_count(port), _ => {
      http.serve(
        host,
        port,
        http_config,
        sign_in,
        http.coded_errors,
        add_routes,
        store: database.upkeep(),
      )
    })
  }
}
