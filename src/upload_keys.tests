// Scenes about uploads that have an idempotency key.
import random
import tasks
import server/scenarios { Reply, power_loss, set_disk_fault, start, wait, write_bytes }
import ./helpers { Draft, Production, log_in, new_production, refusal, with_server }
import ./wav_files { wav_of }

// A description with a short recording.
data Ghost { play: Production, id: Text }

// Its first take lasts 1,000 ms.
fn new_ghost() -> Ghost {
  play = new_production("ann")
  ghost = Ghost { play, id: play.describe(Draft { label: "Ghost" }).text_at("id") }
  expect ghost.upload(1_000).status() == 204
  ghost
}

fn Ghost.with_key(self, key: Str) -> Ghost {
  Ghost { ..self, play: @play.with_header("idempotency-key", key) }
}

fn Ghost.upload(self, length_ms: Size) -> Reply {
  @play.upload(@id, length_ms, wav_of(length_ms), version: "short")
}

// How long its take is, having checked that this is what downloads.
fn Ghost.take_ms(self) -> Int {
  length_ms = @play.duration_ms("short")
  expect @play.get("/descriptions/{@id}/short").bytes() == wav_of(length_ms)
  length_ms
}

test "an upload that's repeated with its key isn't done again" with scenarios {
  with_server(() => {
    play = new_production("ann")
    id = play.describe(Draft { label: "Ghost" }).text_at("id")
    keyed = play.with_header("idempotency-key", "take-1")
    expect keyed.record(id, "long", 5, "").status() == 400  // A refusal leaves the key unused.
    expect keyed.record(id, "long", 5, "first").status() == 204
    expect play.record(id, "long", 5, "second").status() == 204
    power_loss()
    start([])

    expect keyed.record(id, "long", 5, "first").status() == 204
    expect keyed.record(id, "long", 5, "third").text_at("error") == "key_reused"
    expect keyed.record(id, "long", 6, "first").text_at("error") == "key_reused"
    expect play.get("/descriptions/{id}/long").body == "second"

    _ = play.delete("/descriptions/{id}")
    expect keyed.record(id, "long", 5, "first").status() == 204
  })
}

test "of two uploads with one key at once, only one is saved" with scenarios {
  with_server(() => {
    play = new_production("ann")
    id = play.describe(Draft { label: "Ghost" }).text_at("id")
    keyed = play.with_header("idempotency-key", "take-1").over_slow_link(1s)
    takes = ["first", "second"]
    statuses = simulate(
      only: [],
      () => tasks.map_index(2, i => keyed.record(id, "long", 5, takes[i]).status()),
    )
    expect statuses.sorted() == [204, 409]
    expect statuses.find(204) is some(i) and play.get("/descriptions/{id}/long").body == takes[i]
  })
}

test "whatever fails, an upload can be retried with its key, and is then never done again"
    with scenarios {
  set_time_limit(5m)
  with_server(() => {
    play = new_production("ann")
    id = play.describe(Draft { label: "Ghost" }).text_at("id")
    keyed = play.with_header("idempotency-key", "take-1")
    first_try = simulate(() => keyed.record(id, "long", 5, "first"))
    if first_try.end is not :status(204) {
      expect keyed.record(id, "long", 5, "first").status() == 204
    }

    expect play.get("/descriptions/{id}/long").body == "first"
    expect play.record(id, "long", 5, "second").status() == 204
    expect keyed.record(id, "long", 5, "first").status() == 204
    expect play.get("/descriptions/{id}/long").body == "second"
  })
}

test "wherever the server stops, a repeat saves an upload just if it wasn't saved" with scenarios {
  set_time_limit(5m)
  with_server(() => {
    ghost = new_ghost()
    keyed = ghost.with_key("take-2")
    _ = simulate(() => keyed.upload(2_000))

    was_saved = ghost.take_ms() == 2_000
    if was_saved { expect ghost.upload(3_000).status() == 204 }
    expect keyed.upload(2_000).status() == 204
    expect ghost.take_ms() == if was_saved { 3_000 } else { 2_000 }
  })
}

// The disk fails after this many syncs, and then the power does.
fn Ghost.upload_until_failure(self, length_ms: Size, syncs: Int) {
  set_disk_fault(:error_after(syncs), optional: true)
  _ = @upload(length_ms)
  power_loss()
  set_disk_fault(:ok)
  start([])
}

type Step = repeat | failing_repeat | newer_take | other_key | other_audio | delay

test "for a day, whatever fails or follows, an upload replaces a take just once for its key" (
  seed: u64,
) with scenarios {
  set_time_limit(5m)
  with_server(() => {
    ghost = new_ghost()
    keyed = ghost.with_key("take-2")
    var rng = random.new(seed), is_saved = false, take_ms = 1_000
    steps = List.filled_by(6, _ => Step.all[rng.below(Step.all.size)])
    for i, step in [Step.failing_repeat] + steps + [Step.newer_take, Step.repeat] {
      match step {
        :repeat => {
          expect keyed.upload(2_000).status() == 204
          if not is_saved { (is_saved, take_ms) = (true, 2_000) }
        }
        :failing_repeat => {
          keyed.upload_until_failure(2_000, syncs: rng.below(6))
          if not is_saved and ghost.take_ms() == 2_000 { (is_saved, take_ms) = (true, 2_000) }
        }
        :newer_take => {
          take_ms = 3_000 + i
          expect ghost.upload(take_ms).status() == 204
        }
        :other_key => {
          ghost.with_key("take-{3 + i}").upload_until_failure(4_000 + i, syncs: rng.below(6))
          if ghost.take_ms() == 4_000 + i { take_ms = 4_000 + i }
        }
        :other_audio => if is_saved {
          for (stated_ms, length_ms) in [(2_000, 1_999), (2_001, 2_000)] {
            refused = keyed.play.upload(ghost.id, stated_ms, wav_of(length_ms), version: "short")
            expect refused.status() == 409 and refused.text_at("error") == "key_reused"
            expect refused.contains("x-key-conflict")
          }
        }
        :delay => wait(230m)  // Six of these are 23 hours.
      }

      expect ghost.take_ms() == take_ms
    }
  })
}

test "wherever an upload failed, its key lasts for a day and no longer" with scenarios {
  with_server(() => {
    ghost = new_ghost()
    keyed = ghost.with_key("take-2")
    keyed.upload_until_failure(2_000, syncs: each(0..6))
    was_saved = ghost.take_ms() == 2_000
    expect ghost.upload(3_000).status() == 204

    has_expired = each(false, true)
    wait(if has_expired { 24h + 1m } else { 24h - 1m })
    expect keyed.upload(2_000).status() == 204
    expect ghost.take_ms() == if was_saved and not has_expired { 3_000 } else { 2_000 }
  })
}

test "once an upload has been acknowledged, its key can't be used for the pauses" with scenarios {
  with_server(() => {
    keyed = new_ghost().with_key("take-2")
    keyed.upload_until_failure(2_000, syncs: each(0..6))
    expect keyed.upload(2_000).status() == 204
    expect keyed.play.set_pauses([(0, 9)]).text_at("error") == "key_reused"
  })
}

test "wherever an upload failed, its repeat is answered though its description is gone"
    with scenarios {
  with_server(() => {
    ghost = new_ghost()
    keyed = ghost.with_key("take-2")
    keyed.upload_until_failure(2_000, syncs: each(0..6))
    was_saved = ghost.take_ms() == 2_000
    expect ghost.play.delete("/descriptions/{ghost.id}").status() == 204
    expect keyed.upload(2_000).status() == if was_saved { 204 } else { 404 }
  })
}

test "a repeat gets already_done once its sender has left any crew" with scenarios {
  with_server(() => {
    (ghost, other_play) = (new_ghost(), new_production("cy"))
    bo = ghost.play.hire("bo", "describer")
    expect other_play.appoint(bo.id, "describer").status() == 204
    keyed = Ghost { ..ghost, play: ghost.play.called_by(bo) }.with_key("take-2")
    expect keyed.upload(2_000).status() == 204 and ghost.upload(3_000).status() == 204
    expect keyed.upload(2_000).status() == 204

    expect other_play.called_by(bo).delete("/crew/{bo.id}").status() == 204
    expect refusal(keyed.upload(2_000)) == "409 already_done"
    expect ghost.take_ms() == 3_000
  })
}

test "one member's key says nothing of another's" with scenarios {
  with_server(() => {
    ghost = new_ghost()
    bos = Ghost { ..ghost, play: ghost.play.called_by(ghost.play.hire("bo", "describer")) }
    ghost.with_key("take-2").upload_until_failure(2_000, syncs: each(0..6))
    expect ghost.upload(3_000).status() == 204
    expect bos.with_key("take-2").upload(2_000).status() == 204 and ghost.take_ms() == 2_000
  })
}

test "an upload whose key is used for the pauses as it arrives is either saved or refused"
    with scenarios {
  with_server(() => {
    ghost = new_ghost()
    audio = wav_of(2_000)
    head = [
      "PUT {ghost.play.path}/descriptions/{ghost.id}/short?duration_ms=2000 HTTP/1.1",
      "host: 127.0.0.1",
      "authorization: Bearer {log_in("ann").text_at("token")}",
      "idempotency-key: take-2",
      "content-length: {audio.size}",
    ].join("\r\n")

    _ = write_bytes("audio", concat([head, "\r\n\r\n", audio[..audio.size - 1]]), 100ms)
    pauses = ghost.with_key("take-2").play.set_pauses([(0, 9)])
    reply = write_bytes("audio", audio[audio.size - 1..], 5s).bytes()

    is_saved = reply.starts_with("HTTP/1.1 204")
    expect is_saved or reply.starts_with("HTTP/1.1 409")
    expect ghost.take_ms() == if is_saved { 2_000 } else { 1_000 }
    expect pauses.status() is 204 | 409
    expect ghost.play.get("/pauses").int_at("pauses.size")
      == if pauses.status() == 204 { 1 } else { 0 }
  })
}

type Meddling = key_for_play | key_for_revision | log_out | dismiss | demote

test "whatever happens during an upload, and whenever, it's saved just if it gets 204"
    with scenarios {
  set_time_limit(5m)
  with_server(() => {
    ghost = new_ghost()
    bo = ghost.play.hire("bo", "describer")
    keyed = Ghost { ..ghost, play: ghost.play.called_by(bo) }.with_key("take-2")
    (meddling, delay) = (each(Meddling.all), 100ms * each(0..9))

    // The body takes 200 ms, and each sync 100 ms, so the delays reach every step of the upload.
    set_disk_fault(:slow(100ms))
    (upload, _) = tasks.all(
      () => Ghost { ..keyed, play: keyed.play.over_slow_link(200ms) }.upload(2_000),
      () => {
        wait(delay)
        match meddling {
          :key_for_play => keyed.play.client.post("/plays", `{"title":"Lear"}`)
          :key_for_revision => keyed.play.revise(ghost.id, Draft { label: "The king" })
          :log_out => bo.client.post("/logout", "")
          :dismiss => ghost.play.delete("/crew/{bo.id}")
          :demote => ghost.play.appoint(bo.id, "operator")
        }
      },
    )

    expect upload.status() is 204 | 400..=499
    expect ghost.take_ms() == if upload.status() == 204 { 2_000 } else { 1_000 }

    // If it was refused, its repeat is too.
    expect ghost.upload(3_000).status() == 204
    repeat = keyed.upload(2_000)
    expect ghost.take_ms() == 3_000
    if meddling is :key_for_play | :key_for_revision { expect repeat.status() == upload.status() }
  })
}
