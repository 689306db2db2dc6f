// Scenes about uploading a rehearsal's pauses and events.
import tasks
import server/scenarios { power_loss, start }
import ./helpers { Draft, cues, new_production, refusal, sign_up, with_server }
import ./wav_files { wav_of }

fn numbered_events(count: Int) -> List<(Text, Int)> { List.filled_by(count, i => ("{i}", i)) }

test "new pauses replace the old ones, unless they make no sense" with scenarios {
  with_server(() => {
    play = new_production("ann")
    expect play.get("/pauses").int_at("pauses.size") == 0
    expect play.set_pauses([(0, 5)]).status() == 204
    expect play.set_pauses([(30, 40), (10, 20)]).status() == 204

    expect play.set_pauses([(0, 20), (19, 30)]).text_at("message") == "Two pauses overlap at 19 ms."
    for bad in [(5, 5), (6, 5), (-1, 5), (0, 86_400_001)] {
      expect play.set_pauses([bad]).status() == 400
    }

    expect play.get("/pauses").body
      == `{"pauses":[{"start_ms":10,"end_ms":20},{"start_ms":30,"end_ms":40}],"events":[]}`
  })
}

test "a play may have 10,000 pauses, and no more" with scenarios {
  with_server(() => {
    play = new_production("ann")
    id = play.describe(Draft { label: "Ghost", latest_ms: 20_000 }).text_at("id")
    expect play.upload(id, 10_000, wav_of(10_000), version: "short").status() == 204
    expect play.set_pauses(List.filled_by(10_000, i => (i, i + 1))).status() == 204
    (pauses, plan) = (play.get("/pauses"), play.get("/plan"))
    expect cues(plan) == ["Ghost short 0 10000 null null"]

    expect play.set_pauses(List.filled_by(10_001, i => (i, i + 1))).status() == 400
    expect play.get("/pauses").body == pauses.body and play.get("/plan").body == plan.body
  })
}

test "events are listed by time and then name, and are replaced with the pauses" with scenarios {
  with_server(() => {
    play = new_production("ann")
    expect play.get("/pauses").body == `{"pauses":[],"events":[]}`
    expect play.rehearse([(0, 5)], numbered_events(2_000)).status() == 204
    expect play.rehearse([(10, 20)], [("a", 86_400_000), ("c", 0), ("b", 0)]).status() == 204
    power_loss()
    start([])

    listed = play.get("/pauses")
    expect listed.json_at("pauses") == `[{"start_ms":10,"end_ms":20}]`
    expect listed.json_at("events")
      == `[{"name":"b","at_ms":0},{"name":"c","at_ms":0},{"name":"a","at_ms":86400000}]`
  })
}

test "an upload that's refused changes neither the pauses nor the events" with scenarios {
  with_server(() => {
    play = new_production("ann")
    _ = play.rehearse([(60_000, 65_000)], [("ghost-enters", 61_000)])
    before = play.get("/pauses").body

    expect refusal(play.set_pauses([(0, 9)])) == "409 events_needed"
    expect refusal(play.client.put("{play.path}/pauses", `{"pauses":[],"events":null}`))
      == "409 events_needed"
    for again in [5, 6] {
      twice = play.rehearse([(0, 9)], [("ghost-enters", 5), ("bell", 5), ("ghost-enters", again)])
      expect refusal(twice) == "400 duplicate_event"
    }

    for name in ["Ghost Enters", "", "a".repeat(65)] {
      expect play.rehearse([(0, 9)], [(name, 5)]).status() == 400
    }

    for at_ms in [-1, 86_400_001] {
      expect play.rehearse([(0, 9)], [("bell", at_ms)]).status() == 400
    }

    expect play.rehearse([(0, 9)], numbered_events(2_001)).status() == 400
    expect refusal(play.rehearse([(0, 9), (8, 20)], [("bell", 5)])) == "400 pauses_overlap"
    for (person, status) in [(play.hire("bo", "describer"), 403), (sign_up("cy"), 404)] {
      expect play.called_by(person).set_pauses([(0, 9)]).status() == status
      expect play.called_by(person).rehearse([(0, 9)], [("bell", 5)]).status() == status
    }

    expect play.get("/pauses").body == before
  })
}

test "an upload may leave out the events once they've been cleared" with scenarios {
  with_server(() => {
    play = new_production("ann")
    _ = play.rehearse([(60_000, 65_000)], [("ghost-enters", 61_000)])
    expect play.rehearse([(0, 5)], []).status() == 204
    expect play.set_pauses([(0, 9)]).status() == 204
    expect play.get("/pauses").body == `{"pauses":[{"start_ms":0,"end_ms":9}],"events":[]}`
  })
}

test "an upload without events can't wipe those that are sent at the same time" with scenarios {
  with_server(() => {
    play = new_production("ann")
    manager = play.called_by(play.hire("bo", "stage_manager"))
    (timed, untimed) = simulate(
      only: [],
      () => tasks.all(
        () => manager.rehearse([(0, 5)], [("bell", 1)]),
        () => play.set_pauses([(0, 9)]),
      ),
    )

    expect timed.status() == 204
    expect untimed.status() == 204 or refusal(untimed) == "409 events_needed"
    expect play.get("/pauses").body
      == `{"pauses":[{"start_ms":0,"end_ms":5}],"events":[{"name":"bell","at_ms":1}]}`
  })
}
