// Corrects recordings that were saved before there were corrections.
//
// Ann and Bo each have a ghost whose short recording is a WAV of 2,500 ms, with room for 4,000. Ann
// gave it 25,000 ms. Bo gave it 900, in a build that didn't yet measure uploads.
import exec
import json
import web
import ./client { Plan, read }
import ./old_data

const old_files = embed "before_corrections/data/"

data Ghost { api: web.Client, play: Text, id: Text }

fn ghost_of(name: Str) -> Ghost {
  api = client.log_in(name)
  play = old_data.first_play(api)
  listed = json.parse(read(api, "/plays/{play}/descriptions"))
  Ghost { api, play, id: listed.at("descriptions").item(0).at("id").text() }
}

fn Ghost.correct(self, duration_ms: Int) { client.correct(@api, @play, @id, "short", duration_ms) }

fn Ghost.cues(self) -> List<(Int, Int)> {
  @api.get_json<Plan>("/plays/{@play}/plan").cues.map(cue => (cue.start_ms, cue.end_ms))
}

fn Ghost.listing(self) -> Text { read(@api, "/plays/{@play}/descriptions").utf8_lossy() }

fn Ghost.download(self) -> (List<u8>, Text?, Text?) {
  reply = @api.request("/plays/{@play}/descriptions/{@id}/short", web.Request {})
  (reply.body, reply.header("content-type"), reply.header("content-disposition"))
}

fn Ghost.check_refused(self, duration_ms: Int) {
  before = @listing()
  client.check_too_short(@api, @play, @id, "short", duration_ms)
  if @listing() != before { panic("a refused correction changed something") }
}

fn check_understated(ghost: Ghost) {
  for duration_ms in [899, 901, 2_499] { ghost.check_refused(duration_ms) }
  ghost.correct(900)
  if ghost.cues() != [(61_000, 61_900)] { panic("its present duration changed something") }
  ghost.correct(2_500)
  if ghost.cues() != [(61_000, 63_500)] { panic("the plan doesn't go by the longer duration") }
}

fn main() {
  var server = old_data.open(old_files)
  check_understated(ghost_of("bo"))

  ghost = ghost_of("ann")
  if not ghost.cues().is_empty() { panic("the ghost plays before it's corrected") }
  ghost.check_refused(2_499)
  corrected = ghost.listing().replace(`"duration_ms":25000`, `"duration_ms":2500`)
  audio = ghost.download()
  for restarts in [false, true] {
    ghost.correct(2_500)
    if restarts {
      _ = exec.stop(server, :kill, 0s)
      server = client.start_server()
    }

    if ghost.cues() != [(61_000, 63_500)] { panic("the plan doesn't go by the correction") }
    if ghost.listing() != corrected { panic("the description isn't as corrected") }
    if ghost.download() != audio { panic("the download changed") }
  }

  client.stop_server(server)
}
