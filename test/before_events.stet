// Opens data that was saved before there were stage events.
import exec
import json
import web
import ./client { read }
import ./old_data

const old_files = embed "before_events/data/"
const opening: [u8] = embed "before_events/replies/opening.json"
const empty: [u8] = embed "before_events/replies/empty.json"

fn check_old_lists(api: web.Client, play: Str) {
  for (name, reply) in [("opening", opening), ("empty", empty)] {
    if read(api, "/plays/{play}/performances/{name}") != reply { panic("an old list changed") }
  }

  if read(api, "/plays/{play}/performances/opening/cues/1") != "Ghost, short".bytes {
    panic("an old list's audio changed")
  }
}

// Its cues and its advice, in the fields that every build has.
fn outline(plan: [u8]) -> List<Text> {
  doc = json.parse(plan)
  var lines = List<Text>()
  for cue in doc.at("cues").items() {
    for field in ["id", "version", "start_ms", "end_ms", "sha256"] {
      lines.push(cue.at(field).json())
    }
  }

  for omission in doc.at("omitted").items() {
    for field in ["id", "duration_ms", "to_fit"] { lines.push(omission.at(field).json()) }
  }

  lines
}

fn check_fixed_moments(api: web.Client, play: Str) {
  pauses = read(api, "/plays/{play}/pauses")
  if pauses != `{"pauses":[{"start_ms":60000,"end_ms":65000}],"events":[]}`.bytes {
    panic("the pauses changed")
  }

  listed = json.parse(read(api, "/plays/{play}/descriptions"))
  for i, (earliest_ms, latest_ms) in [(61_000, 90_000), (0, 70_000), (0, 500)] {
    description = listed.at("descriptions").item(i)
    shown = ["earliest_event", "latest_event", "window"].map(field => description.at(field).json())
    window = json.object().put("earliest_ms", earliest_ms).put("latest_ms", latest_ms).finish()
    if shown.join(" ") != "null null {window}" { panic("a moment is no longer fixed") }
  }
}

fn main() {
  var server = old_data.open(old_files)
  api = client.log_in("ann")
  play = old_data.first_play(api)
  check_old_lists(api, play)
  if outline(read(api, "/plays/{play}/plan")) != outline(opening) { panic("the plan changed") }
  check_fixed_moments(api, play)

  client.rehearse(api, play, [], [client.Event { name: "ghost-enters", at_ms: 91_000 }])
  _ = client.issue(api, play, "matinee")
  _ = exec.stop(server, :kill, 0s)
  server = client.start_server()
  check_old_lists(api, play)

  client.stop_server(server)
}
