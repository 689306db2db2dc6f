// Scenes about how an upload's length is measured. corrections.tests has a correction's.
import random
import server/scenarios { power_loss, set_disk_fault, start }
import ./helpers { Draft, is_refused_as, new_production, with_server }
import ./wav_files { Chunk, Sample, Wav, eight_bit, filler, wav_of }

test "a WAV that's longer than stated is refused, whatever its type, and the earlier take stays"
    with scenarios {
  with_server(() => {
    play = new_production("ann")
    _ = play.set_pauses([(0, 7_000)])
    id = play.describe(Draft { label: "Ghost", latest_ms: 10_000 }).text_at("id")
    _ = play.record(id, "long", 500, "earlier take")
    audio = Wav { frames: 48_000 }.bytes()
    for media_type in ["audio/wav", "application/octet-stream"] {
      for stated in [900, 5_999] {
        expect is_refused_as(play.upload(id, stated, audio, media_type), 6_000)
      }
    }

    expect play.get("/descriptions/{id}/long").body == "earlier take"
    expect play.duration_ms("long") == 500

    for stated in [6_000, 6_500] { expect play.upload(id, stated, audio).status() == 204 }
    plan = play.get("/plan")
    expect (plan.int_at("cues.0.start_ms"), plan.int_at("cues.0.end_ms")) == (0, 6_500)
    expect play.get("/descriptions/{id}/long").bytes() == audio
  })
}

test "only the audio that a WAV has is counted, and any other upload is taken on trust"
    with scenarios {
  with_server(() => {
    play = new_production("ann")
    id = play.describe(Draft { label: "Ghost" }).text_at("id")
    broadcast = Wav {
      frames: 66_190,
      rate: 44_100,
      channels: 2,
      bits: 24,
      is_extensible: true,
      before: [filler("bext", 10_001)],
      after: [filler("LIST", 1_000)],
    }.bytes()

    expect is_refused_as(play.upload(id, 1_499, broadcast), 1_500)
    expect play.upload(id, 1_500, broadcast).status() == 204

    whole = Wav { frames: 48_000 }.bytes()
    cut_off = whole[..44 + 8_000 * 2]
    expect is_refused_as(play.upload(id, 999, cut_off), 1_000)
    expect play.upload(id, 1_000, cut_off).status() == 204

    expect play.upload(id, 1, "hello").status() == 204
  })
}

test "any uncompressed WAV is accepted at its length, and refused at 1 ms less" (seed: u64)
    with scenarios {
  with_server(() => {
    play = new_production("ann")
    id = play.describe(Draft { label: "Ghost" }).text_at("id")
    var rng = random.new(seed)
    for _ in 0..5 {
      Sample { bytes, length_ms } = wav_files.sample(edit rng)
      media_type = ["audio/wav", "audio/mpeg", "text/plain"][rng.below(3)]
      if length_ms > 1 {
        expect is_refused_as(play.upload(id, length_ms - 1, bytes, media_type), length_ms)
      }

      expect play.upload(id, max(length_ms, 1), bytes, media_type).status() == 204
      expect play.measured_ms("long") == length_ms
    }
  })
}

test "a crashed recorder's WAV is measured, though its first samples look like a chunk"
    with scenarios {
  with_server(() => {
    play = new_production("ann")
    id = play.describe(Draft { label: "Ghost" }).text_at("id")
    _ = play.record(id, "short", 500, "earlier take")
    opening = each(List.filled(4, u8(0x7e)), concat(["LIST", u32(79_992).le_bytes()]))
    audio = eight_bit(0).crashed(opening + List.filled(80_000 - opening.size, u8(0x80)))
    for stated in [2_000, 9_999] {
      expect is_refused_as(play.upload(id, stated, audio, version: "short"), 10_000)
      expect play.get("/descriptions/{id}/short").body == "earlier take"
    }

    expect play.upload(id, 10_000, audio, version: "short").status() == 204
    expect is_refused_as(play.correct(id, "short", 2_000), 10_000)
    expect play.duration_ms("short") == 10_000 and play.measured_ms("short") == 10_000
  })
}

test "what follows a WAV's audio counts just when the audio's size is 0" with scenarios {
  with_server(() => {
    play = new_production("ann")
    id = play.describe(Draft { label: "Ghost" }).text_at("id")
    samples = concat([u16(9_000).le_bytes(), u16(9_050).le_bytes(), List.filled(95_996, u8(0))])
    for audio in [
      Wav { frames: 0, rate: 48_000 }.crashed(samples),
      Wav { ..eight_bit(0), after: [filler("LIST", 7_992)] }.bytes(),
      Wav { ..eight_bit(8_000), after: [filler("LIST", 30_001)] }.bytes(),
    ] {
      expect is_refused_as(play.upload(id, 999, audio, version: "short"), 1_000)
      expect play.upload(id, 1_000, audio, version: "short").status() == 204
    }
  })
}

test "only a WAV's first format and first audio count, as far as that audio's size" with scenarios {
  with_server(() => {
    play = new_production("ann")
    id = play.describe(Draft { label: "Ghost" }).text_at("id")
    one_second = eight_bit(8_000)
    format = Chunk { name: "fmt ", body: one_second.format() }
    faster_format = Wav { ..one_second, rate: 16_000 }
    ten_seconds = wav_of(10_000)
    audio = each(
      Wav { ..faster_format, before: [format] }.bytes(),
      Wav { ..one_second, after: [filler("data", 80_000)] }.bytes(),
      Wav { ..eight_bit(80_000), before: [filler("data", 8_000)], has_format_last: true }.bytes(),
      concat([ten_seconds[..40], u32(8_000).le_bytes(), ten_seconds[44..]]),
    )

    expect is_refused_as(play.upload(id, 999, audio, version: "short"), 1_000)
    expect play.upload(id, 1_000, audio, version: "short").status() == 204
    expect play.measured_ms("short") == 1_000
  })
}

test "a WAV with an unpadded chunk or the ambisonic format is taken on trust" with scenarios {
  with_server(() => {
    play = new_production("ann")
    id = play.describe(Draft { label: "Ghost" }).text_at("id")
    plain = wav_of(10_000)
    unpadded = concat([plain[..36], "note", u32(3).le_bytes(), "abc", plain[36..]])

    // This is the GUID 00000001-0721-11d3-8644-c8c1ca000000, as a WAV stores it.
    guid: List<u8> = [1, 0, 0, 0, 0x21, 7, 0xD3, 0x11, 0x86, 0x44, 0xC8, 0xC1, 0xCA, 0, 0, 0]
    extensible = Wav { ..eight_bit(80_000), is_extensible: true }.bytes()
    ambisonic = concat([extensible[..44], guid, extensible[60..]])

    expect play.upload(id, 2_000, each(unpadded, ambisonic), version: "short").status() == 204
    expect play.measured_ms("short") is none
  })
}

test "a WAV whose header is too long for memory is measured and stored whole" with scenarios {
  with_server(() => {
    play = new_production("ann")
    id = play.describe(Draft { label: "Ghost" }).text_at("id")
    audio = each(
      Wav { ..eight_bit(400_000), before: [filler("bext", max_header_in_memory)] },
      Wav { ..eight_bit(400_000), has_format_last: true },
    ).bytes()

    set_disk_fault(:full)
    expect play.upload(id, 50_000, audio).status() == 507
    set_disk_fault(:ok)
    expect is_refused_as(play.upload(id, 49_999, audio), 50_000)
    expect play.upload(id, 50_000, audio).status() == 204
    expect play.get("/descriptions/{id}/long").bytes() == audio
  })
}

test "a take shows the length that was measured, which outlasts corrections but not a new take"
    with scenarios {
  with_server(() => {
    play = new_production("ann")
    _ = play.set_pauses([(0, 9_000)])
    id = play.describe(Draft { label: "Ghost" }).text_at("id")
    audio = eight_bit(20_000).bytes()
    expect play.upload(id, 25_000, audio, version: "short").status() == 204
    expect play.duration_ms("short") == 25_000 and play.measured_ms("short") == 2_500

    expect play.correct(id, "short", 3_000).status() == 204
    revised = play.revise(id, Draft { label: "The king" })
    expect revised.int_at("short.duration_ms") == 3_000
    expect revised.int_at("short.measured_ms") == 2_500
    power_loss()
    start([])
    expect play.duration_ms("short") == 3_000 and play.measured_ms("short") == 2_500
    for plan in [play.get("/plan"), play.issue("opening"), play.get("/performances/opening")] {
      expect plan.int_at("cues.0.end_ms") == 3_000 and not plan.contains("measured")
    }

    id3_tag: [u8; 10] = ['I', 'D', '3', 4, 0, 0, 0, 0, 0, 0]
    (trusted, media_type) = each(
      (concat([id3_tag, [0xFF, 0xFB, 0x90, 0]]), "audio/mpeg"),
      (concat([id3_tag, audio]), "audio/wav"),
    )
    expect play.upload(id, 2_000, trusted, media_type, "short").status() == 204
    expect play.duration_ms("short") == 2_000 and play.measured_ms("short") is none
  })
}

test "a WAV with no audio is measured too, and each recording shows its own length" with scenarios {
  with_server(() => {
    play = new_production("ann")
    id = play.describe(Draft { label: "Ghost" }).text_at("id")
    expect play.upload(id, 5, eight_bit(0).bytes(), version: "short").status() == 204
    expect play.upload(id, 9, eight_bit(63).bytes(), version: "long").status() == 204
    expect play.duration_ms("short") == 5 and play.measured_ms("short") == 0
    expect play.duration_ms("long") == 9 and play.measured_ms("long") == 7
  })
}
