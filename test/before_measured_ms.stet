// Opens data that was saved before takes had a `measured_ms`.
//
// Its one take is a crashed recorder's WAV of 10,000 ms, which that build accepted as 2,000.
import codec
import json
import sha256
import web
import ./client { read }
import ./old_data

const old_files = embed "before_measured_ms/data/"
const opening: [u8] = embed "before_measured_ms/replies/opening.json"
const plan: [u8] = embed "before_measured_ms/replies/plan.json"

fn check_opening(api: web.Client, play: Str) {
  if read(api, "/plays/{play}/performances/opening") != opening { panic("the old list changed") }
  hash = codec.hex(sha256.sha256(read(api, "/plays/{play}/performances/opening/cues/1")))
  if hash != json.parse(opening).at("cues").item(0).at("sha256").text() {
    panic("the old list's audio changed")
  }
}

fn check_take(api: web.Client, play: Str, duration_ms: Int) {
  listed = json.parse(read(api, "/plays/{play}/descriptions"))
  short = listed.at("descriptions").item(0).at("short")
  if short.at("duration_ms").int() != duration_ms { panic("the take has the wrong duration") }
  if short.get("measured_ms")?.json() != "null" { panic("an old take doesn't show a null") }
}

fn main() {
  server = old_data.open(old_files)
  api = client.log_in("ann")
  play = old_data.first_play(api)
  id = json.parse(plan).at("cues").item(0).at("id").text()
  check_opening(api, play)
  if read(api, "/plays/{play}/plan") != plan { panic("the plan changed") }

  client.check_too_short(api, play, id, "short", 2_001)
  check_take(api, play, 2_000)
  client.correct(api, play, id, "short", 10_000)
  check_take(api, play, 10_000)
  check_opening(api, play)

  client.stop_server(server)
}
