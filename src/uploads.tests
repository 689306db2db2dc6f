// Scenes about uploads that have an idempotency key.
import server/scenarios { Reply }
import ./helpers { Draft, Production, new_production }
import ./main
import ./wav_files { Wav }

fn with_server(scenario: fn()) { scenarios.run(main.main, scenario) }

fn wav_of(length_ms: Size) -> List<u8> { Wav { frames: length_ms * 8, bits: 8 }.bytes() }

// A description with a short recording.
data Ghost { play: Production, id: Text }

// Its first take lasts 1,000 ms.
fn new_ghost() -> Ghost {
  play = new_production("ann")
  ghost = Ghost { play, id: play.describe(Draft { label: "Ghost" }).text_at("id") }
  expect ghost.upload(1_000).status() == 204
  ghost
}

fn Ghost.with_key(self, key: Str) -> Ghost {
  Ghost { ..self, play: @play.with_header("idempotency-key", key) }
}

fn Ghost.upload(self, length_ms: Size) -> Reply {
  @play.upload(@id, length_ms, wav_of(length_ms), version: "short")
}

// How long its take is, having checked that this is what downloads.
fn Ghost.take_ms(self) -> Int {
  length_ms = @play.get("/descriptions").int_at("descriptions.0.short.duration_ms")
  expect @play.get("/descriptions/{@id}/short").bytes() == wav_of(length_ms)
  length_ms
}

test "wherever the server stops, a repeat saves an upload just if it wasn't saved" with scenarios {
  set_time_limit(5m)
  with_server(() => {
    ghost = new_ghost()
    keyed = ghost.with_key("take-2")
    _ = simulate(() => keyed.upload(2_000))

    was_saved = ghost.take_ms() == 2_000
    if was_saved { expect ghost.upload(3_000).status() == 204 }
    expect keyed.upload(2_000).status() == 204
    expect ghost.take_ms() == if was_saved { 3_000 } else { 2_000 }
  })
}
