// These tests run the real server on a simulated network, disk and clock.
import random
import tasks
import server/access_test { Customer }
import server/request_search
import server/scenarios { power_loss, start }
import ./helpers { Draft, is_refused_as, new_production, with_server }
import ./wav_files { Sample, Wav, filler }

fn set_up_company(name: Str) -> Customer {
  play = new_production(name)
  manager = play.hire("{name}manager", "stage_manager")
  describer = play.hire("{name}describer", "describer")
  operator = play.hire("{name}operator", "operator")
  spare = play.hire("{name}spare", "describer")
  expect play.rehearse([(1_000, 6_000)], [("{name}-enters", 500)]).status() == 204
  _ = play.add_recorded(Draft { label: "{name}'s ghost" }, long: 4_000, short: 2_000)
  expect play.issue("{name}-opening").status() == 201
  Customer {
    people: [play.client, manager.client, describer.client, operator.client],
    leavers: [(spare.client, play.client.new_request("DELETE", "{play.path}/crew/{spare.id}", ""))],
  }
}

test "each route keeps companies apart" with scenarios {
  set_time_limit(5m)

  // Describers work for several companies, so any owner may appoint a member whose id they're
  // given.
  access_test.run(with_server, set_up_company, [
    :shared_input("PUT /plays/:play/crew/:member", "member"),
  ])
}

test "no sequence of requests breaks a rule" (seed: request_search.Seed) with scenarios {
  set_time_limit(5m)
  request_search.run(with_server, seed, set_up_company)
}

test "recordings outlast a revision and a power loss, until they're replaced or deleted"
    with scenarios {
  with_server(() => {
    play = new_production("ann")
    id = play.add_recorded(Draft { label: "Ghost" }, long: 4_000, short: 2_000)
    expect play.revise(id, Draft { label: "The king" }).int_at("long.duration_ms") == 4_000
    power_loss()
    start([])

    audio = play.get("/descriptions/{id}/short")
    expect audio.body == "Ghost, short" and audio.header("content-type") == "audio/wav"

    expect play.record(id, "long", 3_000, "second take").status() == 204
    expect play.delete("/descriptions/{id}/short").status() == 204
    expect play.get("/descriptions/{id}/short").status() == 404
    expect play.get("/descriptions/{id}/long").body == "second take"
    expect play.duration_ms("long") == 3_000
  })
}

test "a recording needs a description, a version, a duration and some audio" with scenarios {
  with_server(() => {
    play = new_production("ann")
    id = play.describe(Draft { label: "Ghost" }).text_at("id")
    expect play.record("nothing", "long", 1, "audio").status() == 404
    expect play.record(id, "medium", 1, "audio").status() == 404
    expect play.record(id, "long", 0, "audio").status() == 400
    expect play.record(id, "long", 1, "").text_at("error") == "no_audio"
    expect play.get("/descriptions/{id}/long").status() == 404
  })
}

test "a WAV that's longer than stated is refused, whatever its type, and the earlier take stays"
    with scenarios {
  with_server(() => {
    play = new_production("ann")
    _ = play.measure([(0, 7_000)])
    id = play.describe(Draft { label: "Ghost", latest_ms: 10_000 }).text_at("id")
    _ = play.record(id, "long", 500, "earlier take")
    audio = Wav { frames: 48_000 }.bytes()
    for media_type in ["audio/wav", "application/octet-stream"] {
      for stated in [900, 5_999] {
        expect is_refused_as(play.upload(id, stated, audio, media_type), 6_000)
      }
    }

    expect play.get("/descriptions/{id}/long").body == "earlier take"
    expect play.duration_ms("long") == 500

    for stated in [6_000, 6_500] { expect play.upload(id, stated, audio).status() == 204 }
    plan = play.get("/plan")
    expect (plan.int_at("cues.0.start_ms"), plan.int_at("cues.0.end_ms")) == (0, 6_500)
    expect play.get("/descriptions/{id}/long").bytes() == audio
  })
}

test "only the audio that a WAV has is counted, and any other upload is taken on trust"
    with scenarios {
  with_server(() => {
    play = new_production("ann")
    id = play.describe(Draft { label: "Ghost" }).text_at("id")
    broadcast = Wav {
      frames: 66_190,
      rate: 44_100,
      channels: 2,
      bits: 24,
      is_extensible: true,
      before: [filler("bext", 10_001)],
      after: [filler("LIST", 1_000)],
    }.bytes()

    expect is_refused_as(play.upload(id, 1_499, broadcast), 1_500)
    expect play.upload(id, 1_500, broadcast).status() == 204

    whole = Wav { frames: 48_000 }.bytes()
    cut_off = whole[..44 + 8_000 * 2]
    expect is_refused_as(play.upload(id, 999, cut_off), 1_000)
    expect play.upload(id, 1_000, cut_off).status() == 204

    expect play.upload(id, 1, "hello").status() == 204
  })
}

test "any uncompressed WAV is accepted at its length, and refused at 1 ms less" (seed: u64)
    with scenarios {
  with_server(() => {
    play = new_production("ann")
    id = play.describe(Draft { label: "Ghost" }).text_at("id")
    var rng = random.new(seed)
    for _ in 0..5 {
      Sample { bytes, length_ms } = wav_files.sample(edit rng)
      media_type = ["audio/wav", "audio/mpeg", "text/plain"][rng.below(3)]
      if length_ms > 1 {
        expect is_refused_as(play.upload(id, length_ms - 1, bytes, media_type), length_ms)
      }

      expect play.upload(id, max(length_ms, 1), bytes, media_type).status() == 204
      expect play.measured_ms("long") == length_ms
    }
  })
}

test "an upload has to be the whole file, as it is" with scenarios {
  with_server(() => {
    play = new_production("ann")
    id = play.describe(Draft { label: "Ghost" }).text_at("id")
    expect play.with_header("content-encoding", "gzip").record(id, "long", 5, "a").status() == 415
    expect play.with_header("content-range", "bytes 0-0/2").record(id, "long", 5, "a").status()
      == 400
    expect play.record(id, "long", 5, "a", "multipart/form-data; boundary=x").status() == 415
    expect play.get("/descriptions/{id}/long").status() == 404
    expect play.with_header("content-encoding", "identity").record(id, "long", 5, "a").status()
      == 204
  })
}

test "an upload that's repeated with its key isn't done again" with scenarios {
  with_server(() => {
    play = new_production("ann")
    id = play.describe(Draft { label: "Ghost" }).text_at("id")
    keyed = play.with_header("idempotency-key", "take-1")
    expect keyed.record(id, "long", 5, "").status() == 400  // A refusal leaves the key unused.
    expect keyed.record(id, "long", 5, "first").status() == 204
    expect play.record(id, "long", 5, "second").status() == 204
    power_loss()
    start([])

    expect keyed.record(id, "long", 5, "first").status() == 204
    expect keyed.record(id, "long", 5, "third").text_at("error") == "key_reused"
    expect keyed.record(id, "long", 6, "first").text_at("error") == "key_reused"
    expect play.get("/descriptions/{id}/long").body == "second"

    _ = play.delete("/descriptions/{id}")
    expect keyed.record(id, "long", 5, "first").status() == 204
  })
}

test "whatever fails, an upload can be retried with its key, and is then never done again"
    with scenarios {
  set_time_limit(5m)
  with_server(() => {
    play = new_production("ann")
    id = play.describe(Draft { label: "Ghost" }).text_at("id")
    keyed = play.with_header("idempotency-key", "take-1")
    first_try = simulate(() => keyed.record(id, "long", 5, "first"))
    if first_try.end is not :status(204) {
      expect keyed.record(id, "long", 5, "first").status() == 204
    }

    expect play.get("/descriptions/{id}/long").body == "first"
    expect play.record(id, "long", 5, "second").status() == 204
    expect keyed.record(id, "long", 5, "first").status() == 204
    expect play.get("/descriptions/{id}/long").body == "second"
  })
}

test "of two uploads with one key at once, only one is saved" with scenarios {
  with_server(() => {
    play = new_production("ann")
    id = play.describe(Draft { label: "Ghost" }).text_at("id")
    keyed = play.with_header("idempotency-key", "take-1").over_slow_link(1s)
    takes = ["first", "second"]
    statuses = simulate(
      only: [],
      () => tasks.map_index(2, i => keyed.record(id, "long", 5, takes[i]).status()),
    )
    expect statuses.sorted() == [204, 409]
    expect statuses.find(204) is some(i) and play.get("/descriptions/{id}/long").body == takes[i]
  })
}

test "a download has its upload's type if that's audio, and is otherwise plain bytes"
    with scenarios {
  with_server(() => {
    play = new_production("ann")
    _ = play.measure([(0, 9)])
    id = play.describe(Draft { label: "Ghost" }).text_at("id")
    for i, (sent, media_type, extension) in [
      ("audio/wav", "audio/wav", ".wav"),
      ("audio/x-wav", "audio/wav", ".wav"),
      ("audio/wave", "audio/wav", ".wav"),
      ("audio/vnd.wave", "audio/wav", ".wav"),
      ("audio/aiff", "audio/aiff", ".aiff"),
      ("audio/x-aiff", "audio/aiff", ".aiff"),
      ("audio/flac", "audio/flac", ".flac"),
      ("audio/x-flac", "audio/flac", ".flac"),
      ("audio/mpeg", "audio/mpeg", ".mp3"),
      ("audio/mp3", "audio/mpeg", ".mp3"),
      ("audio/mp4", "audio/mp4", ".m4a"),
      ("audio/x-m4a", "audio/mp4", ".m4a"),
      ("audio/ogg", "audio/ogg", ".ogg"),
      ("Audio/OGG ; codecs=opus", "audio/ogg", ".ogg"),
      ("audio/webm", "application/octet-stream", ""),
      ("text/html", "application/octet-stream", ""),
    ] {
      expect play.record(id, "long", 5, "audio", media_type: sent).status() == 204
      working = play.get("/descriptions/{id}/long")
      issued = play.client.get(play.issue("night-{i}").text_at("cues.0.url"))
      for (download, stem) in [(working, "{id}-long"), (issued, "night-{i}-0001")] {
        expect download.header("content-type") == media_type
        expect download.header("content-disposition").contains("filename=\"{stem}{extension}\"")
      }
    }
  })
}

test "two describers can upload a description's recordings at once" with scenarios {
  with_server(() => {
    play = new_production("ann")
    describers = [play, play.called_by(play.hire("bo", "describer"))]
    id = play.describe(Draft { label: "Ghost" }).text_at("id")
    versions = ["long", "short"]
    _ = simulate(
      only: [],
      () => tasks.map_index(2, i => describers[i].record(id, versions[i], 5, versions[i])),
    )
    for version in versions {
      expect play.get("/descriptions/{id}/{version}").body == version
    }
  })
}
