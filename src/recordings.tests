// Scenes about how an upload is measured.
import server/scenarios { set_disk_fault }
import ./helpers { Draft, is_refused_as, new_production }
import ./main
import ./wav_files { Wav, filler }

fn with_server(scenario: fn()) { scenarios.run(main.main, scenario) }

fn eight_bit(frames: Size) -> Wav { Wav { frames, bits: 8 } }

test "a crashed recorder's WAV is measured, though its first samples look like a chunk"
    with scenarios {
  with_server(() => {
    play = new_production("ann")
    id = play.describe(Draft { label: "Ghost" }).text_at("id")
    _ = play.record(id, "short", 500, "earlier take")
    opening = each(List.filled(4, u8(0x7e)), concat(["LIST", u32(79_992).le_bytes()]))
    audio = eight_bit(0).crashed(opening + List.filled(80_000 - opening.size, u8(0x80)))
    for stated in [2_000, 9_999] {
      expect is_refused_as(play.upload(id, stated, audio, version: "short"), 10_000)
      expect play.get("/descriptions/{id}/short").body == "earlier take"
    }

    expect play.upload(id, 10_000, audio, version: "short").status() == 204
    expect is_refused_as(play.correct(id, "short", 2_000), 10_000)
  })
}

test "what follows a WAV's audio counts just when the audio's size is 0" with scenarios {
  with_server(() => {
    play = new_production("ann")
    id = play.describe(Draft { label: "Ghost" }).text_at("id")
    samples = concat([u16(9_000).le_bytes(), u16(9_050).le_bytes(), List.filled(95_996, u8(0))])
    for audio in [
      Wav { frames: 0, rate: 48_000 }.crashed(samples),
      Wav { ..eight_bit(0), after: [filler("LIST", 7_992)] }.bytes(),
      Wav { ..eight_bit(8_000), after: [filler("LIST", 30_001)] }.bytes(),
    ] {
      expect is_refused_as(play.upload(id, 999, audio, version: "short"), 1_000)
      expect play.upload(id, 1_000, audio, version: "short").status() == 204
    }
  })
}

test "a WAV whose header is too long for memory is measured and stored whole" with scenarios {
  with_server(() => {
    play = new_production("ann")
    id = play.describe(Draft { label: "Ghost" }).text_at("id")
    audio = each(
      Wav { ..eight_bit(400_000), before: [filler("bext", max_header_in_memory)] },
      Wav { ..eight_bit(400_000), has_format_last: true },
    ).bytes()

    set_disk_fault(:full)
    expect play.upload(id, 50_000, audio).status() == 507
    set_disk_fault(:ok)
    expect is_refused_as(play.upload(id, 49_999, audio), 50_000)
    expect play.upload(id, 50_000, audio).status() == 204
    expect play.get("/descriptions/{id}/long").bytes() == audio
  })
}
