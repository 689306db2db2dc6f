// Opens data that was saved before there were stage events. before_events/ has that data folder,
// less its reserves of disk space, and the replies of the build that saved it. Keep them as is.
import exec
import io
import json
import system
import web
import ./client

const old_files = embed "before_events/data/"
const opening: [u8] = embed "before_events/replies/opening.json"
const empty: [u8] = embed "before_events/replies/empty.json"

fn read(api: web.Client, path: Url) -> List<u8> { api.request(path, web.Request {}).body }

fn check_old_lists(api: web.Client, play: Str) {
  for (name, reply) in [("opening", opening), ("empty", empty)] {
    if read(api, "/plays/{play}/performances/{name}") != reply { panic("an old list changed") }
  }

  if read(api, "/plays/{play}/performances/opening/cues/1") != "Ghost, short".bytes {
    panic("an old list's audio changed")
  }
}

// Its cues and its advice, in the fields that every build has.
fn outline(plan: [u8]) -> List<Text> {
  doc = json.parse(plan)
  var lines = List<Text>()
  for cue in doc.at("cues").items() {
    for field in ["id", "version", "start_ms", "end_ms", "sha256"] {
      lines.push(cue.at(field).json())
    }
  }

  for omission in doc.at("omitted").items() {
    for field in ["id", "duration_ms", "to_fit"] { lines.push(omission.at(field).json()) }
  }

  lines
}

fn main() {
  io.make_folders("data/blobs")
  io.make_folders("data/store")
  for (name, bytes) in old_files { io.save(system.any_path("data/{name}"), bytes) }

  var server = client.start_server()
  api = client.log_in("ann")
  play = json.parse(read(api, "/plays")).at("plays").item(0).at("id").text()
  check_old_lists(api, play)
  if outline(read(api, "/plays/{play}/plan")) != outline(opening) { panic("the plan changed") }

  client.measure(api, play, [])
  _ = client.issue(api, play, "matinee")
  _ = exec.stop(server, :kill, 0s)
  server = client.start_server()
  check_old_lists(api, play)

  if exec.stop(server, :term, 10s) is not :exited(0) { panic("the server didn't stop cleanly") }
}
