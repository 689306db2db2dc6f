// Scenes about correcting a recording's duration.
import random
import tasks
import server/scenarios { anonymous, power_loss, set_disk_fault, start, wait }
import ./helpers {
  Draft, Production, cues, is_refused_as, new_production, omitted, sign_up, with_server,
}
import ./wav_files { Sample, wav_of }

// Its short recording is a WAV of 2,500 ms, and its pause has room for 4,000.
fn add_ghost(play: Production, stated_ms: Int) -> Text {
  expect play.set_pauses([(60_000, 65_000)]).status() == 204
  id = play.describe(Draft { label: "Ghost", earliest_ms: 61_000, latest_ms: 90_000 }).text_at("id")
  expect play.upload(id, stated_ms, wav_of(2_500), version: "short").status() == 204
  id
}

fn download(play: Production, path: Str) -> (List<u8>, Text, Text) {
  reply = play.get(path)
  expect reply.status() == 200
  (reply.bytes(), reply.header("content-type"), reply.header("content-disposition"))
}

test "a corrected duration is stored and fitted, and nothing else changes" with scenarios {
  with_server(() => {
    play = new_production("ann")
    describer = play.called_by(play.hire("bo", "describer"))
    id = add_ghost(play, stated_ms: 25_000)
    expect omitted(play.get("/plan")) == ["Ghost no_room 25000 4000 4000"]
    listed = play.get("/descriptions").body
    audio = download(play, "/descriptions/{id}/short")

    // The second time, it's already the recording's duration.
    for _ in 0..2 {
      expect describer.correct(id, "short", 2_500).status() == 204
      for restarts in [false, true] {
        if restarts {
          power_loss()
          start([])
        }

        expect cues(play.get("/plan")) == ["Ghost short 61000 63500 null null"]
        expect play.get("/descriptions").body
          == listed.replace(`"duration_ms":25000`, `"duration_ms":2500`)
        expect download(play, "/descriptions/{id}/short") == audio
      }
    }
  })
}

test "a correction changes the plan and later lists, and no list that's been issued"
    with scenarios {
  with_server(() => {
    play = new_production("ann")
    id = add_ghost(play, stated_ms: 25_000)
    expect play.correct(id, "short", 2_500).status() == 204
    opening = play.issue("opening")
    expect cues(opening) == ["Ghost short 61000 63500 null null"]

    expect play.correct(id, "short", 4_000).status() == 204
    expect cues(play.get("/plan")) == ["Ghost short 61000 65000 null null"]
    expect play.correct(id, "short", 4_001).status() == 204
    expect omitted(play.get("/plan")) == ["Ghost no_room 4001 4000 4000"]
    expect play.get("/performances/opening").body == opening.body
    expect play.get("/performances/opening/cues/1").bytes() == wav_of(2_500)

    expect play.correct(id, "short", 3_000).status() == 204
    expect cues(play.issue("second")) == ["Ghost short 61000 64000 null null"]
  })
}

test "each recording is corrected by itself, once it's there" with scenarios {
  with_server(() => {
    play = new_production("ann")
    id = add_ghost(play, stated_ms: 3_000)
    expect play.correct(id, "long", 3_500).status() == 404

    expect play.upload(id, 35_000, wav_of(3_500)).status() == 204
    expect cues(play.get("/plan")) == ["Ghost short 61000 64000 null null"]
    expect play.correct(id, "long", 3_500).status() == 204
    expect cues(play.get("/plan")) == ["Ghost long 61000 64500 null null"]
    expect play.duration_ms("short") == 3_000
  })
}

test "a correction needs a describer and a recording, or it changes nothing" with scenarios {
  with_server(() => {
    play = new_production("ann")
    id = add_ghost(play, stated_ms: 3_000)
    describer = play.called_by(play.hire("bo", "describer"))
    listed = play.get("/descriptions").body
    for (caller, description, version, status) in [
      (play.called_by(play.hire("sam", "stage_manager")), id[..], "short", 403),
      (play.called_by(play.hire("opal", "operator")), id[..], "short", 403),
      (play.called_by(sign_up("olly")), id[..], "short", 404),
      (Production { ..play, client: anonymous() }, id[..], "short", 401),
      (describer, "nothing", "short", 404),
      (describer, id[..], "medium", 404),
    ] {
      // The others are its present duration, and one that's too short for its audio.
      for duration_ms in [3_200, 3_000, 1] {
        expect caller.correct(description, version, duration_ms).status() == status
        expect play.get("/descriptions").body == listed
      }
    }
  })
}

test "a correction is one whole number of milliseconds, of up to 24 hours" with scenarios {
  with_server(() => {
    play = new_production("ann")
    id = add_ghost(play, stated_ms: 3_000)
    listed = play.get("/descriptions").body
    for bad in [
      `{}`,
      `{"duration_ms":0}`,
      `{"duration_ms":3200.5}`,
      `{"duration_ms":"3200"}`,
      `{"duration_ms":86400001}`,
      `{"duration_ms":3200,"label":"x"}`,
      `{"duration_ms":null}`,
      `{"duration_ms":-3200}`,
    ] {
      expect play.client.put("{play.path}/descriptions/{id}/short/duration", bad).status() == 400
      expect play.get("/descriptions").body == listed
    }

    expect play.correct(id, "short", 86_400_000).status() == 204
    expect play.duration_ms("short") == 86_400_000
  })
}

test "an MP3 is taken on trust, and gets in once it's corrected as the plan says" with scenarios {
  with_server(() => {
    play = new_production("ann")
    _ = play.set_pauses([(0, 5_000)])
    a = play.describe(Draft { label: "A", latest_ms: 10_000 }).text_at("id")
    b = play.describe(Draft { label: "B", position: 2, importance: 4, latest_ms: 10_000 })
      .text_at("id")
    for id in [a, b] {
      expect play.record(id, "short", 3_000, "ID3", "audio/mpeg").status() == 204
    }

    expect omitted(play.get("/plan")) == ["B no_room 3000 2000 2000"]

    expect play.correct(b, "short", 2_001).status() == 204
    expect omitted(play.get("/plan")) == ["B no_room 2001 2000 2000"]
    expect play.correct(b, "short", 2_000).status() == 204
    plan = play.get("/plan")
    expect cues(plan) == ["A short 0 3000 null null", "B short 3000 5000 null null"]
    expect plan.int_at("value") == 9
    expect play.get("/descriptions/{b}/short").header("content-type") == "audio/mpeg"
    expect play.correct(b, "short", 1).status() == 204
  })
}

test "any uncompressed WAV can be corrected to its length, and not to 1 ms less" (seed: u64)
    with scenarios {
  with_server(() => {
    play = new_production("ann")
    id = play.describe(Draft { label: "Ghost" }).text_at("id")
    var rng = random.new(seed)
    for _ in 0..5 {
      Sample { bytes, length_ms } = wav_files.sample(edit rng)
      media_type = ["audio/wav", "audio/mpeg", "text/plain"][rng.below(3)]
      version = ["long", "short"][rng.below(2)]
      expect play.upload(id, 86_400_000, bytes, media_type, version).status() == 204
      if length_ms > 1 {
        expect is_refused_as(play.correct(id, version, length_ms - 1), length_ms)
        expect play.duration_ms(version) == 86_400_000
      }

      expect play.correct(id, version, max(length_ms, 1)).status() == 204
      expect play.duration_ms(version) == max(length_ms, 1)
    }
  })
}

test "a correction is measured against a take that replaces the old one meanwhile" with scenarios {
  with_server(() => {
    play = new_production("ann")
    id = add_ghost(play, stated_ms: 25_000)
    set_disk_fault(:slow(2s))

    // One of these comes while the new take's row is still being synced, and so measures the old.
    var statuses = List<Int>()
    for seconds in 0..12 {
      expect play.upload(id, 25_000, wav_of(2_500), version: "short").status() == 204
      (upload, correction) = tasks.all(
        () => play.upload(id, 3_600, wav_of(3_500), version: "short"),
        () => {
          wait(1s * seconds)
          play.correct(id, "short", 2_500)
        },
      )

      statuses.push_unique(correction.status())
      expect upload.status() == 204 and play.duration_ms("short") == 3_600
      expect play.get("/descriptions/{id}/short").bytes() == wav_of(3_500)
    }

    expect statuses == [204, 400]
  })
}

test "a correction isn't refused because its take is being replaced" with scenarios {
  with_server(() => {
    play = new_production("ann")
    id = add_ghost(play, stated_ms: 25_000)
    (upload, corrections) = simulate(
      only: [],
      () => tasks.all(
        () => play.upload(id, 3_600, wav_of(3_500), version: "short"),
        () => [4_000, 4_001, 4_002].map(ms => play.correct(id, "short", ms).status()),
      ),
    )

    expect upload.status() == 204 and corrections == [204, 204, 204]
    expect play.duration_ms("short") is 3_600 | 4_002
    expect play.get("/descriptions/{id}/short").bytes() == wav_of(3_500)
  })
}

test "two corrections and a revision at once are all kept" with scenarios {
  with_server(() => {
    play = new_production("ann")
    describer = play.called_by(play.hire("bo", "describer"))
    id = play.add_recorded(Draft { label: "Ghost" }, long: 40_000, short: 20_000)
    replies = simulate(only: [], () => tasks.map_index(3, i => match i {
      0 => play.correct(id, "long", 4_000)
      1 => describer.correct(id, "short", 2_000)
      else => describer.revise(id, Draft { label: "The king" })
    }))

    expect replies.map(reply => reply.status()) == [204, 204, 200]
    expect play.duration_ms("long") == 4_000 and play.duration_ms("short") == 2_000
    expect play.get("/descriptions").text_at("descriptions.0.label") == "The king"
  })
}

test "whatever fails, a correction can be retried with its key, and is then never done again"
    with scenarios {
  set_time_limit(5m)
  with_server(() => {
    play = new_production("ann")
    id = add_ghost(play, stated_ms: 25_000)
    keyed = play.with_header("idempotency-key", "slip-1")
    first_try = simulate(() => keyed.correct(id, "short", 2_500))
    if first_try.end is not :status(204) {
      expect keyed.correct(id, "short", 2_500).status() == 204
    }

    expect play.duration_ms("short") == 2_500
    expect play.upload(id, 3_500, wav_of(3_500), version: "short").status() == 204
    expect keyed.correct(id, "short", 2_500).status() == 204
    expect play.duration_ms("short") == 3_500

    expect play.delete("/descriptions/{id}").status() == 204
    expect keyed.correct(id, "short", 2_500).status() == 204
  })
}
