// What all of the scenes share. A scene runs the real server on a simulated network, disk and
// clock.
import codec
import json { Json }
import sha256
import server/scenarios { Reply, TestClient, anonymous, as_user }
import ./main

pub fn with_server(scene: fn()) { scenarios.run(main.main, scene) }

pub data Person { id: Text, client: TestClient }

pub fn sign_up(name: Str) -> Person {
  joined = anonymous().post("/join", "name={name}&password={name}+password", :form)
  Person { id: joined.text_at("id"), client: as_user(name).with_login(joined) }
}

pub fn log_in(name: Str) -> Reply {
  anonymous().post("/login", "name={name}&password={name}+password", :form)
}

// One play, as one client calls it.
pub data Production { path: Text, client: TestClient }

// Signs up `name`, who creates a play.
pub fn new_production(name: Str) -> Production {
  client = sign_up(name).client
  id = client.post("/plays", json.object().put("title", "{name}'s Hamlet").finish()).text_at("id")
  Production { path: "/plays/{id}", client }
}

pub fn Production.called_by(self, person: Person) -> Production {
  Production { path: @path, client: person.client }
}

pub fn Production.with_header(self, name: Str, value: Str) -> Production {
  Production { path: @path, client: @client.with_header(name, value) }
}

// The same play, over a connection that takes this long to send a body.
pub fn Production.over_slow_link(self, time: Duration) -> Production {
  Production { path: @path, client: @client.with_slow_body(time).with_timeout(time + 1m) }
}

pub fn Production.get(self, path: Str) -> Reply { @client.get("{@path}{path}") }

pub fn Production.delete(self, path: Str) -> Reply { @client.delete("{@path}{path}") }

pub fn Production.appoint(self, member: Str, role: Str) -> Reply {
  @client.put("{@path}/crew/{member}", json.object().put("role", role).finish())
}

pub fn Production.hire(self, name: Str, role: Str) -> Person {
  person = sign_up(name)
  expect @appoint(person.id, role).status() == 204
  person
}

// These are the server's inputs without their limits, so that a test can send bad ones.
data SentPause { start_ms: Int, end_ms: Int }
data SentEvent { name: Text, at_ms: Int }
data SentRehearsal is Json { pauses: List<SentPause>, events: List<SentEvent>? = none }

// An event that's none is left out, and one that's `some(none)` is sent as null.
pub data Draft is Json {
  label: Text,
  position: Int = 1,
  importance: Int = 5,
  earliest_ms: Int = 0,
  latest_ms: Int = 60_000,
  earliest_event: Text?? = none,
  latest_event: Text?? = none,
}

fn sent_pauses(spans: [(Int, Int)]) -> List<SentPause> {
  spans.map(((start_ms, end_ms)) => SentPause { start_ms, end_ms })
}

// Leaves out `events`.
pub fn Production.set_pauses(self, spans: [(Int, Int)]) -> Reply {
  @client.put("{@path}/pauses", json.encode(SentRehearsal { pauses: sent_pauses(spans) }))
}

pub fn Production.rehearse(self, spans: [(Int, Int)], times: [(Text, Int)]) -> Reply {
  events = times.map(((name, at_ms)) => SentEvent { name, at_ms })
  @client.put("{@path}/pauses", json.encode(SentRehearsal { pauses: sent_pauses(spans), events }))
}

pub fn Production.describe(self, draft: Draft) -> Reply {
  @client.post("{@path}/descriptions", json.encode(draft))
}

pub fn Production.revise(self, id: Str, draft: Draft) -> Reply {
  @client.put("{@path}/descriptions/{id}", json.encode(draft))
}

// The audio is sent as text. The access test repeats this request as another company, and only in
// text can it replace the first company's name, which it would otherwise take for a leak.
pub fn Production.record(
  self,
  id: Str,
  version: Str,
  duration_ms: Int,
  audio: Str,
  media_type: Str = "audio/x-wav",
) -> Reply {
  path = "{@path}/descriptions/{id}/{version}?duration_ms={duration_ms}"
  @client.with_header("content-type", media_type).put(path, audio, :text)
}

// Uploads any bytes as a description's recording.
pub fn Production.upload(
  self,
  id: Str,
  duration_ms: Int,
  audio: [u8],
  media_type: Str = "audio/wav",
  version: Str = "long",
) -> Reply {
  path = "{@path}/descriptions/{id}/{version}?duration_ms={duration_ms}"
  @client.with_header("content-type", media_type).call_with_bytes("PUT", path, audio)
}

pub fn refusal(reply: Reply) -> Text { "{reply.status()} {reply.text_at("error")}" }

pub fn is_refused_as(reply: Reply, length_ms: Int) -> Bool {
  refusal(reply) == "400 longer_than_stated"
    and reply.text_at("message").contains(" {length_ms} ms")
}

pub fn Production.correct(self, id: Str, version: Str, duration_ms: Int) -> Reply {
  body = json.object().put("duration_ms", duration_ms).finish()
  @client.put("{@path}/descriptions/{id}/{version}/duration", body)
}

// Adds a description with recordings of these durations, and returns its id. The audio is text such
// as "Ghost, long".
pub fn Production.add_recorded(self, draft: Draft, long: Int, short: Int) -> Text {
  id = @describe(draft).text_at("id")
  expect @record(id, "long", long, "{draft.label}, long").status() == 204
  expect @record(id, "short", short, "{draft.label}, short").status() == 204
  id
}

pub fn Production.issue(self, name: Str) -> Reply {
  @client.post("{@path}/performances", json.object().put("name", name).finish())
}

// These two are what's shown of a recording of the play's first description.
pub fn Production.duration_ms(self, version: Str) -> Int {
  @get("/descriptions").int_at("descriptions.0.{version}.duration_ms")
}

pub fn Production.measured_ms(self, version: Str) -> Int? {
  (listed, field) = (@get("/descriptions"), "descriptions.0.{version}.measured_ms")
  if listed.json_at(field) == "null" { none } else { listed.int_at(field) }
}

// Returns these fields of each item of a list in the reply, as JSON without its quotes.
pub fn rows(reply: Reply, list: Str, fields: [Str]) -> List<Text> {
  List.filled_by(reply.int_at("{list}.size"), i => {
    fields.map(field => reply.json_at("{list}.{i}.{field}").replace("\"", "")).join(" ")
  })
}

pub fn cues(plan: Reply) -> List<Text> {
  rows(plan, "cues", ["label", "version", "start_ms", "end_ms", "event", "after_event_ms"])
}

pub fn omitted(plan: Reply) -> List<Text> {
  fields = ["label", "reason", "duration_ms", "to_fit.max_ms", "to_fit.max_ms_keeping_others"]
  rows(plan, "omitted", fields)
}

// Downloads each cue's audio, and checks it against the size and the hash that the list gives.
pub fn checked_downloads(client: TestClient, list: Reply) -> List<Text> {
  List.filled_by(list.int_at("cues.size"), i => {
    download = client.get(list.text_at("cues.{i}.url"))
    expect list.int_at("cues.{i}.bytes") == download.bytes().size
    expect list.text_at("cues.{i}.sha256") == codec.hex(sha256.sha256(download.bytes()))
    download.body
  })
}
