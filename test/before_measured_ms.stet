// Opens data that was saved before takes had a `measured_ms`. before_measured_ms/ has that data
// folder, less its reserves of disk space, and the replies of the build that saved it. Keep them as
// is.
//
// Its one take is a crashed recorder's WAV of 10,000 ms, which that build accepted as 2,000.
import codec
import exec
import io
import json
import sha256
import system
import web
import ./client

const old_files = embed "before_measured_ms/data/"
const opening: [u8] = embed "before_measured_ms/replies/opening.json"
const plan: [u8] = embed "before_measured_ms/replies/plan.json"

fn read(api: web.Client, path: Url) -> List<u8> { api.request(path, web.Request {}).body }

fn check_opening(api: web.Client, play: Str) {
  if read(api, "/plays/{play}/performances/opening") != opening { panic("the old list changed") }
  hash = codec.hex(sha256.sha256(read(api, "/plays/{play}/performances/opening/cues/1")))
  if hash != json.parse(opening).at("cues").item(0).at("sha256").text() {
    panic("the old list's audio changed")
  }
}

fn check_take(api: web.Client, play: Str, duration_ms: Int) {
  listed = json.parse(read(api, "/plays/{play}/descriptions"))
  short = listed.at("descriptions").item(0).at("short")
  if short.at("duration_ms").int() != duration_ms { panic("the take has the wrong duration") }
  if short.get("measured_ms")?.json() != "null" { panic("an old take doesn't show a null") }
}

fn main() {
  io.make_folders("data/blobs")
  io.make_folders("data/store")
  for (name, bytes) in old_files { io.save(system.any_path("data/{name}"), bytes) }

  server = client.start_server()
  api = client.log_in("ann")
  play = json.parse(read(api, "/plays")).at("plays").item(0).at("id").text()
  id = json.parse(plan).at("cues").item(0).at("id").text()
  check_opening(api, play)
  if read(api, "/plays/{play}/plan") != plan { panic("the plan changed") }

  client.check_too_short(api, play, id, "short", 2_001)
  check_take(api, play, 2_000)
  client.correct(api, play, id, "short", 10_000)
  check_take(api, play, 10_000)
  check_opening(api, play)

  if exec.stop(server, :term, 10s) is not :exited(0) { panic("the server didn't stop cleanly") }
}
