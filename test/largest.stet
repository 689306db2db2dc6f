// Runs the largest play that the limits allow through the built server, and kills it afterward.
import exec
import json { Json }
import settings
import tasks
import web

const description_count = 1_000
const pause_count = 10_000
const largest_recording = 100 << 20

data Login is Json { name: Text, password: Text }
data Joined is Json { token: Text }
data NewPlay is Json { title: Text }
data Added is Json { id: Text }
data Draft is Json { label: Text, position: Int, importance: Int, earliest_ms: Int, latest_ms: Int }
data Pause { start_ms: Int, end_ms: Int }
data Rehearsal is Json { pauses: List<Pause> }
data Performance is Json { name: Text }
data Cue { start_ms: Int, end_ms: Int, url: Text }
data Plan is Json { cues: List<Cue>, omitted: List<Added> }

fn start_server() -> exec.Child {
  program = settings.program("PROGRAM") else panic("PROGRAM isn't set")
  options = exec.Start { output: :pipe, error: :inherit, overrides: exec.any_environment() }
  :started(server) = exec.start(program, options) else panic("the server didn't start")
  if Exec.stream(server, :output)?.next() is none { panic("the server never said it was ready") }
  server
}

fn put(api: web.Client, path: Url, media_type: Str, body: [u8]) {
  _ = api.request(path, web.Request { method: "PUT", body: :bytes(media_type, body) })
}

// Every description is as important as can be, and may play at any time, which is the most work.
fn describe(api: web.Client, play: Str, position: Int) -> Text {
  draft = Draft {
    label: "🎭".repeat(200),
    position,
    importance: 10,
    earliest_ms: 0,
    latest_ms: 86_400_000,
  }

  id = api.post_json<Added>("/plays/{play}/descriptions", json.encode(draft)).id
  short_ms = 1_000 + position * 37 % 900
  for (version, ms) in [("short", short_ms), ("long", short_ms + 700)] {
    put(api, "/plays/{play}/descriptions/{id}/{version}?duration_ms={ms}", "audio/wav", version)
  }

  id
}

// One pause in every `spacing` can hold exactly one clip, and the others are too short for any.
fn issue_with_pauses(api: web.Client, play: Str, name: Str, spacing: Int) -> Plan {
  pauses = List.filled_by(pause_count, i => {
    Pause { start_ms: i * 8_000, end_ms: i * 8_000 + if i % spacing == 0 { 1_999 } else { 500 } }
  })

  put(api, "/plays/{play}/pauses", "application/json", json.encode(Rehearsal { pauses }))
  began = Clock.monotonic()
  issued = api.post_json<Plan>("/plays/{play}/performances", json.encode(Performance { name }))
  Console.print("issued {issued.cues.size} cues in {Clock.monotonic() - began}")

  expected = min(pause_count / spacing, description_count)
  if issued.cues.size != expected { panic("the list doesn't use every pause that it could") }
  if issued.omitted.size != description_count - expected { panic("a description is unreported") }

  previews = tasks.map_index(8, _ => api.get_json<Plan>("/plays/{play}/plan"))
  if previews.any(plan => plan.omitted != issued.omitted) { panic("the list isn't the plan") }
  issued
}

fn main() {
  url = settings.url("URL") else panic("URL isn't set")
  var api = web.Client { site: web.site(url), timeout: 60s }, server = start_server()
  login = Login { name: "ann", password: "a long password" }
  token = api.post_json<Joined>("/join", json.encode(login)).token
  api.auth = web.bearer_from_secret(copy token, url)

  play = api.post_json<Added>("/plays", json.encode(NewPlay { title: "Hamlet" })).id
  ids = tasks.map_index(description_count, position => describe(api, play, position))
  audio = List.filled(largest_recording, u8(7))
  put(api, "/plays/{play}/descriptions/{ids[0]}/long?duration_ms=1700", "audio/wav", audio)

  _ = issue_with_pauses(api, play, "roomy", spacing: 1)
  _ = issue_with_pauses(api, play, "exact", spacing: 10)
  tight = issue_with_pauses(api, play, "tight", spacing: 16)
  _ = api.request("/plays/{play}/descriptions/{ids[0]}", web.Request { method: "DELETE" })

  _ = exec.stop(server, :kill, 0s)
  server = start_server()
  if api.get_json<Plan>("/plays/{play}/performances/tight") != tight { panic("the list changed") }
  download = web.Request { max_body: largest_recording }
  first_cue = api.request("/plays/{play}/performances/tight/cues/1", download)
  if first_cue.body != audio { panic("the audio changed") }

  if exec.stop(server, :term, 10s) is not :exited(0) { panic("the server didn't stop cleanly") }
}
