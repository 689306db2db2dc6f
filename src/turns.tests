// Scenes in which a list is issued while its play is being edited.
import random
import tasks
import server/scenarios { Reply, set_disk_fault, wait }
import ./helpers {
  Draft, Production, checked_downloads, cues, new_production, omitted, rows, with_server,
}

test "a performance gets one list, though two people issue it as the play changes" with scenarios {
  with_server(() => {
    play = new_production("ann")
    operator = play.called_by(play.hire("bo", "operator"))
    _ = play.set_pauses([(1_000, 9_000)])
    id = play.add_recorded(Draft { label: "Ghost" }, long: 4_000, short: 2_000)
    replies = simulate(only: [], () => tasks.map_index(4, i => match i {
      0 => play.issue("opening")
      1 => operator.issue("opening")
      2 => play.set_pauses([(2_000, 9_000)])
      else => play.record(id, "long", 3_000, "second take")
    }))

    expect replies[2..].all(reply => reply.status() == 204)
    expect replies[..2].count(reply => reply.status() == 201) == 1
    attempts = [replies[0], replies[1], play.issue("opening")]
    expect attempts.count(reply => reply.status() == 201) == 1
    saved = play.get("/performances/opening")
    for attempt in attempts {
      expect attempt.body == saved.body
        or (attempt.status() == 409 and attempt.text_at("error") == "already_issued")
    }

    // The audio is the take that the cue was timed for.
    length = saved.int_at("cues.0.end_ms") - saved.int_at("cues.0.start_ms")
    audio = play.client.get(saved.text_at("cues.0.url")).body
    expect audio == if length == 4_000 { "Ghost, long" } else { "second take" }
  })
}

test "a list is issued though the pauses were replaced while it was being fitted" with scenarios {
  with_server(() => {
    play = new_production("ann")
    _ = play.set_pauses([(1_000, 9_000)])
    _ = play.add_recorded(Draft { label: "Ghost" }, long: 4_000, short: 2_000)

    // The list is fitted while the new pauses are still being synced, and its change follows
    // theirs.
    set_disk_fault(:slow(2s))
    replies = tasks.map_index(2, i => if i == 0 {
      play.set_pauses([(2_000, 9_000)])
    } else {
      play.issue("opening")
    })

    expect replies[0].status() == 204 and replies[1].status() == 201
    expect replies[1].int_at("cues.0.start_ms") == 2_000
  })
}

test "a list follows an event that moved while it was being fitted" with scenarios {
  with_server(() => {
    play = new_production("ann")
    _ = play.rehearse([(5_000, 9_000)], [("door", 1_000)])
    _ = play.add_recorded(Draft { label: "Door", earliest_event: "door" }, long: 900, short: 500)

    // Only the event changes, and the list is fitted while that's still being synced.
    set_disk_fault(:slow(2s))
    (upload, list) = tasks.all(
      () => play.rehearse([(5_000, 9_000)], [("door", 6_000)]),
      () => {
        wait(1s)
        play.issue("opening")
      },
    )

    expect upload.status() == 204 and list.status() == 201
    expect (list.int_at("cues.0.start_ms"), list.int_at("cues.0.after_event_ms")) == (6_000, 0)
  })
}

test "a list doesn't wait for an upload that's still arriving" with scenarios {
  with_server(() => {
    play = new_production("ann")
    _ = play.set_pauses([(1_000, 9_000)])
    id = play.add_recorded(Draft { label: "Ghost" }, long: 4_000, short: 2_000)
    (upload, list) = tasks.all(
      () => play.over_slow_link(20s).record(id, "long", 3_000, "second take"),
      () => {
        wait(5s)
        play.issue("opening")
      },
    )

    expect upload.status() == 204 and checked_downloads(play.client, list) == ["Ghost, long"]
    expect play.get("/descriptions/{id}/long").body == "second take"
  })
}

type Edit = retake | correct | delete_take | revise | delete_description | describe | set_pauses

// Returns the ids of the five descriptions that `make_edit` changes.
fn set_up_for_edits(play: Production) -> List<Text> {
  _ = play.set_pauses([(0, 30_000)])
  List.filled_by(
    5,
    i => play.add_recorded(Draft { label: "{i}", position: i }, long: 4_000, short: 2_000),
  )
}

// Each one changes the plan, and they can be made in any order.
fn make_edit(play: Production, ids: [Text], kind: Edit) {
  reply = match kind {
    :retake => play.record(ids[0], "long", 3_000, "second take")
    :correct => play.correct(ids[4], "long", 3_500)
    :delete_take => play.delete("/descriptions/{ids[1]}/long")
    :revise => play.revise(ids[2], Draft { label: "Revised", position: 2 })
    :delete_description => play.delete("/descriptions/{ids[3]}")
    :describe => play.describe(Draft { label: "Unrecorded" })
    :set_pauses => play.set_pauses([(500, 30_000)])
  }

  expect reply.status() is 200..=204
}

// What a plan says, apart from its ids and urls.
fn outline(plan: Reply) -> List<Text> {
  cues(plan) + rows(plan, "cues", ["sha256"]) + omitted(plan)
}

test "whatever is edited meanwhile, a list is issued of the play as it stood, and no edit is lost" (
  seed: u64,
) with scenarios {
  set_time_limit(5m)
  with_server(() => {
    var rng = random.new(seed), edits = copy Edit.all[..]
    rng.shuffle(edit edits)

    // An undisturbed play shows what the plan is after each edit.
    (model, play) = (new_production("bo"), new_production("ann"))
    (model_ids, ids) = (set_up_for_edits(model), set_up_for_edits(play))
    var stages: List<List<Text>> = [outline(model.get("/plan"))]
    for kind in edits {
      make_edit(model, model_ids, kind)
      stages.push(outline(model.get("/plan")))
    }

    set_disk_fault(:slow(100ms))
    delay = Duration.from_ms(rng.below(900))
    (edit_times, (asked_at, list, replied_at)) = tasks.all(
      () => edits.map(kind => {
        began = Clock.monotonic()
        make_edit(play, ids, kind)
        (began, Clock.monotonic())
      }),
      () => {
        wait(delay)
        (Clock.monotonic(), play.issue("opening"), Clock.monotonic())
      },
    )

    expect list.status() == 201
    done_before = edit_times.count(((_, ended)) => ended < asked_at)
    begun_before_reply = edit_times.count(((began, _)) => began <= replied_at)
    expect stages[done_before..begun_before_reply + 1].has(outline(list))
    expect outline(play.get("/plan")) == stages.last()

    wait(1m)  // Unused files are gone by now.
    _ = checked_downloads(play.client, list)
  })
}
