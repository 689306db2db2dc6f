// How the scripts start and stop the built server, and what they send it.
import exec
import json { Json }
import settings
import web

data Login is Json { name: Text, password: Text }
data Joined is Json { token: Text }
data NewPlay is Json { title: Text }
data Rehearsal is Json { pauses: List<Pause>, events: List<Event>? = none }
data Performance is Json { name: Text }
data Correction is Json { duration_ms: Int }

pub data Pause { start_ms: Int, end_ms: Int }
pub data Event { name: Text, at_ms: Int }
pub data Added is Json { id: Text }
pub data Cue { start_ms: Int, end_ms: Int, url: Text, bytes: Int, sha256: Text }
pub data Plan is Json { cues: List<Cue>, omitted: List<Added> }

data Draft is Json {
  label: Text,
  position: Int,
  importance: Int,
  earliest_ms: Int,
  latest_ms: Int,
  earliest_event: Text? = none,
  latest_event: Text? = none,
}

pub const max_descriptions = 1_000
pub const max_pauses = 10_000
pub const max_events = 2_000

pub fn start_server(variables: [exec.EnvVar] = []) -> exec.Child {
  program = settings.program("PROGRAM") else panic("PROGRAM isn't set")
  options = exec.Start {
    output: :pipe,
    error: :inherit,
    settings: variables,
    overrides: exec.any_environment(),
  }

  :started(server) = exec.start(program, options) else panic("the server didn't start")
  if Exec.stream(server, :output)?.next() is none { panic("the server never said it was ready") }
  server
}

pub fn stop_server(take server: exec.Child) {
  if exec.stop(server, :term, 10s) is not :exited(0) { panic("the server didn't stop cleanly") }
}

pub fn sign_up(name: Str) -> web.Client { enter("/join", name) }

pub fn log_in(name: Str) -> web.Client { enter("/login", name) }

fn enter(path: Url, name: Str) -> web.Client {
  url = settings.url("URL") else panic("URL isn't set")
  var api = web.Client { site: web.site(url), timeout: 60s }
  login = Login { name, password: "a long password" }
  token = api.post_json<Joined>(path, json.encode(login)).token
  api.auth = web.bearer_from_secret(copy token, url)
  api
}

pub fn read(api: web.Client, path: Url) -> List<u8> { api.request(path, web.Request {}).body }

pub fn put(api: web.Client, path: Url, media_type: Str, body: [u8]) {
  _ = api.request(path, web.Request { method: "PUT", body: :bytes(media_type, body) })
}

pub fn add_play(api: web.Client) -> Text {
  api.post_json<Added>("/plays", json.encode(NewPlay { title: "Hamlet" })).id
}

// It has the longest label, is as important as can be, and may play at any time, which is the most
// to store and to fit.
fn draft(position: Int) -> Draft {
  Draft { label: "🎭".repeat(200), position, importance: 10, earliest_ms: 0, latest_ms: 86_400_000 }
}

pub fn description_json(position: Int) -> Text { json.encode(draft(position)) }

// The names are as long as can be, and differ only at the end.
pub fn event_name(number: Int) -> Text { number.zero_pad(64) }

// The same description, tied to two events of its own.
pub fn tied_description_json(position: Int) -> Text {
  json.encode(Draft {
    ..draft(position),
    earliest_event: event_name(2 * position),
    latest_event: event_name(2 * position + 1),
  })
}

pub fn add_description(api: web.Client, play: Str, position: Int) -> Text {
  api.post_json<Added>("/plays/{play}/descriptions", description_json(position)).id
}

pub fn correct(api: web.Client, play: Str, id: Str, version: Str, duration_ms: Int) {
  path: Url = "/plays/{play}/descriptions/{id}/{version}/duration"
  put(api, path, "application/json", json.encode(Correction { duration_ms }))
}

// Sends a correction that has to be refused, since the audio is longer.
pub fn check_too_short(api: web.Client, play: Str, id: Str, version: Str, duration_ms: Int) {
  body = json.encode(Correction { duration_ms })
  call = web.Request { method: "PUT", body: :bytes("application/json", body) }
  :response(reply) = api.send("/plays/{play}/descriptions/{id}/{version}/duration", call)
    else panic("a correction got no reply")
  if reply.status != 400 or json.parse(reply.body).at("error").text() != "longer_than_stated" {
    panic("a WAV that's longer than its correction wasn't refused for that")
  }
}

pub fn set_pauses(api: web.Client, play: Str, pauses: [Pause]) {
  put(api, "/plays/{play}/pauses", "application/json", json.encode(Rehearsal { pauses }))
}

pub fn rehearse(api: web.Client, play: Str, pauses: [Pause], events: [Event]) {
  rehearsal = Rehearsal { pauses, events: copy events }
  put(api, "/plays/{play}/pauses", "application/json", json.encode(rehearsal))
}

pub fn issue(api: web.Client, play: Str, name: Str) -> Plan {
  api.post_json<Plan>("/plays/{play}/performances", json.encode(Performance { name }))
}
