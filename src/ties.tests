// Scenes about descriptions that are tied to stage events.
import tasks
import server/scenarios { power_loss, start }
import ./helpers { Draft, Production, cues, new_production, omitted, rows, sign_up, with_server }

const null: Text?? = some(none)

fn tied(label: Str, event: Str, earliest_ms: Int, latest_ms: Int) -> Draft {
  Draft { label, earliest_ms, latest_ms, earliest_event: event, latest_event: event }
}

fn add_short(play: Production, draft: Draft, duration_ms: Int) {
  id = play.describe(draft).text_at("id")
  expect play.record(id, "short", duration_ms, draft.label).status() == 204
}

fn story_of(play: Production) -> List<Text> {
  rows(play.get("/descriptions"), "descriptions", ["label"])
}

fn first_window(play: Production) -> Text {
  play.get("/descriptions").json_at("descriptions.0.window")
}

test "a tied description follows its event, and an issued list doesn't" with scenarios {
  with_server(() => {
    play = new_production("ann")
    add_short(play, tied("Ghost", "ghost-enters", 500, 10_000), 2_000)
    _ = play.rehearse([(60_000, 65_000)], [("ghost-enters", 61_000)])
    expect first_window(play) == `{"earliest_ms":61500,"latest_ms":71000}`
    opening = play.issue("opening")
    for plan in [play.get("/plan"), opening] {
      expect cues(plan) == ["Ghost short 61500 63500 ghost-enters 500"]
    }

    _ = play.rehearse([(60_000, 65_000), (93_000, 96_000)], [("ghost-enters", 91_000)])
    for _ in 0..2 {
      expect cues(play.get("/plan")) == ["Ghost short 93000 95000 ghost-enters 2000"]
      expect play.get("/performances/opening").body == opening.body
      power_loss()
      start([])
    }
  })
}

test "a clip can be made to end before an event, and never plays if that has no time"
    with scenarios {
  with_server(() => {
    play = new_production("ann")
    add_short(play, Draft { ..tied("Gun", "gun-drawn", 0, -500), latest_event: "shot" }, 3_000)
    _ = play.rehearse([(0, 20_000)], [("gun-drawn", 10_000), ("shot", 13_500)])
    expect cues(play.get("/plan")) == ["Gun short 10000 13000 gun-drawn 0"]

    for (shot, omission) in [
      (13_499, "Gun no_room 3000 2999 2999"),
      (10_501, "Gun no_room 3000 1 1"),
      (10_500, "Gun empty_window 3000 null null"),
      (200, "Gun empty_window 3000 null null"),
    ] {
      _ = play.rehearse([(0, 20_000)], [("gun-drawn", 10_000), ("shot", shot)])
      expect omitted(play.get("/plan")) == [omission]
    }

    expect first_window(play) == `{"earliest_ms":10000,"latest_ms":-300}`

    (timed, untimed) = each(("gun-drawn", "shot"), ("shot", "gun-drawn"))
    _ = play.rehearse([(0, 20_000)], [(timed, 10_000)])
    expect first_window(play) == "null"
    for plan in [play.get("/plan"), play.issue("opening"), play.get("/performances/opening")] {
      expect omitted(plan) == ["Gun untimed_event 3000 null null"]
      expect plan.json_at("untimed_events") == "[\"{untimed}\"]"
    }
  })
}

test "descriptions that share a position go by their windows, with null ones last" with scenarios {
  with_server(() => {
    play = new_production("ann")
    add_short(play, tied("A", "a", 0, 5_000), 1_000)
    add_short(play, tied("B", "b", 0, 5_000), 1_000)
    add_short(play, Draft { label: "C", earliest_ms: 3_000, latest_ms: 9_000 }, 1_000)

    _ = play.rehearse([(0, 20_000)], [("a", 1_000), ("b", 6_000)])
    expect cues(play.get("/plan"))
      == ["A short 1000 2000 a 0", "C short 3000 4000 null null", "B short 6000 7000 b 0"]
    _ = play.rehearse([(0, 20_000)], [("a", 6_000), ("b", 1_000)])
    expect cues(play.get("/plan"))
      == ["B short 1000 2000 b 0", "C short 3000 4000 null null", "A short 6000 7000 a 0"]
    _ = play.rehearse([(0, 20_000)], [("b", 6_000)])
    expect story_of(play) == ["C", "B", "A"]
    _ = play.rehearse([(0, 20_000)], [("a", 86_400_000), ("b", 6_000)])
    expect omitted(play.get("/plan")) == ["A no_room 1000 null null"]

    _ = play.rehearse([], [])
    _ = play.describe(Draft { ..tied("First", "cut", 0, 1), position: 0 })
    expect story_of(play) == ["First", "C", "A", "B"]
  })
}

test "windows past the 24 hours are shown and ordered as they are" with scenarios {
  with_server(() => {
    play = new_production("ann")
    _ = play.rehearse([], [("end", 86_400_000)])
    later = play.describe(tied("Later", "end", 2, 86_400_000))
    expect later.json_at("window") == `{"earliest_ms":86400002,"latest_ms":172800000}`
    _ = play.describe(tied("Sooner", "end", 1, 9))
    expect story_of(play) == ["Sooner", "Later"]
  })
}

test "one moment can be tied and the other fixed" with scenarios {
  with_server(() => {
    play = new_production("ann")
    _ = play.rehearse([], [("door", 1_000)])
    draft = Draft { label: "Door", earliest_ms: 500, latest_ms: 0 }
    added = play.describe(Draft { ..draft, earliest_event: "door" })
    expect added.json_at("window") == `{"earliest_ms":1500,"latest_ms":0}`
    expect added.text_at("earliest_event") == "door" and added.json_at("latest_event") == "null"

    revised = play.revise(added.text_at("id"), Draft {
      ..draft,
      earliest_event: null,
      latest_event: "door",
    })

    expect revised.json_at("window") == `{"earliest_ms":500,"latest_ms":1000}`
    expect revised.json_at("earliest_event") == "null" and revised.text_at("latest_event") == "door"
  })
}

test "a tied description has to make sense, and is fixed again if it's revised with null events"
    with scenarios {
  with_server(() => {
    play = new_production("ann")
    _ = play.set_pauses([(0, 4_000)])
    good = Draft { ..tied("Door", "door", 500, 0), latest_event: "bell" }
    added = play.describe(good)
    expect added.status() == 201 and added.json_at("window") == "null"
    id = added.text_at("id")
    for bad in [
      Draft { ..good, earliest_ms: -1 },
      Draft { ..good, earliest_ms: 86_400_001 },
      Draft { ..good, latest_ms: -1, latest_event: none },
      Draft { ..good, latest_ms: -86_400_001 },
      Draft { ..good, latest_ms: 86_400_001 },
      Draft { ..good, earliest_event: "The Door" },
      Draft { ..good, latest_event: "" },
      tied("Door", "door", 500, 500),
    ] {
      expect play.describe(bad).status() == 400 and play.revise(id, bad).status() == 400
    }

    expect play.revise(id, Draft { ..good, latest_ms: -86_400_000 }).status() == 200
    expect omitted(play.get("/plan")) == ["Door untimed_event null null null"]
    expect play.get("/plan").json_at("untimed_events") == `["bell","door"]`

    nulls = `,"earliest_event":null,"latest_event":null`
    body = `{"label":"Door","position":1,"importance":5,"earliest_ms":0,"latest_ms":10000` + nulls
    revised = play.client.put("{play.path}/descriptions/{id}", body + "}")
    for field in ["earliest_event", "latest_event"] { expect revised.json_at(field) == "null" }
    expect revised.json_at("window") == `{"earliest_ms":0,"latest_ms":10000}`
    expect omitted(play.get("/plan")) == ["Door no_recording null 4000 4000"]
    expect play.get("/plan").json_at("untimed_events") == "[]"
  })
}

// Returns the id of a description that plays just after the shot.
fn add_shot(play: Production) -> Text {
  _ = play.rehearse([(0, 5_000), (60_000, 65_000)], [("shot", 61_000)])
  add_short(play, tied("Shot", "shot", 500, 10_000), 2_000)
  expect cues(play.get("/plan")) == ["Shot short 61500 63500 shot 500"]
  play.get("/descriptions").text_at("descriptions.0.id")
}

test "a revision that leaves out a tied moment's event is refused, and changes nothing"
    with scenarios {
  with_server(() => {
    play = new_production("ann")
    id = add_shot(play)
    if each(false, true) { _ = play.rehearse([(0, 5_000), (60_000, 65_000)], []) }
    (operator, outsider) = (play.hire("opal", "operator"), sign_up("olly"))
    before = (play.get("/descriptions").body, play.get("/plan").body)
    relabeled = Draft { label: "He falls", earliest_ms: 500, latest_ms: 10_000 }
    for draft in [
      relabeled,
      Draft { ..relabeled, earliest_event: "shot" },
      Draft { ..relabeled, earliest_event: null },
    ] {
      refused = play.revise(id, draft)
      expect refused.status() == 409 and refused.text_at("error") == "events_needed"
      expect refused.text_at("message").contains("latest_event")
      expect play.called_by(operator).revise(id, draft).status() == 403
      expect play.called_by(outsider).revise(id, draft).status() == 404
      expect play.revise("nothing", draft).status() == 404
      for bad in [Draft { ..draft, importance: 0 }, Draft { ..draft, latest_ms: -1 }] {
        expect play.revise(id, bad).status() == 400
      }

      expect (play.get("/descriptions").body, play.get("/plan").body) == before
    }

    expect play.revise(id, Draft { ..relabeled, latest_ms: 500 }).status() == 400
  })
}

test "null unties a moment, whose event may then be left out" with scenarios {
  with_server(() => {
    play = new_production("ann")
    id = add_shot(play)
    half_tied = Draft { label: "Shot", earliest_event: "shot", earliest_ms: 500, latest_ms: 90_000 }
    for draft in [Draft { ..half_tied, latest_event: null }, half_tied] {
      expect play.revise(id, draft).status() == 200
      expect first_window(play) == `{"earliest_ms":61500,"latest_ms":90000}`
    }

    fixed = Draft { label: "Shot", earliest_ms: 500, latest_ms: 10_000 }
    for draft in [Draft { ..fixed, earliest_event: null, latest_event: null }, fixed] {
      expect play.revise(id, draft).status() == 200
      expect cues(play.get("/plan")) == ["Shot short 500 2500 null null"]
    }
  })
}

test "whatever is tied and whatever is sent, a moment becomes fixed only by a null" with scenarios {
  with_server(() => {
    play = new_production("ann")
    fields = ["earliest_event", "latest_event"]
    (ties, sendable): (List<Text??>, List<Text??>) = ([null, "shot"], [none, null, "shot", "bell"])
    (was, sent) = ([each(ties), each(ties)], [each(sendable), each(sendable)])
    added = play.describe(Draft { label: "Old", earliest_event: was[0], latest_event: was[1] })
    revision = Draft { label: "New", earliest_event: sent[0], latest_event: sent[1] }
    reply = play.revise(added.text_at("id"), revision)
    stored = play.get("/descriptions")

    is_needed = [0, 1].map(i => was[i] != null and sent[i] is none)
    if is_needed.has(true) {
      expect reply.status() == 409 and reply.text_at("error") == "events_needed"
      expect fields.map(field => reply.text_at("message").contains(field)) == is_needed
      expect stored.json_at("descriptions.0") == added.body
    } else {
      expect reply.status() == 200 and stored.text_at("descriptions.0.label") == "New"
      for i, field in fields {
        expected = if sent[i] is some(some(name)) { "\"{name}\"" } else { "null" }
        expect stored.json_at("descriptions.0.{field}") == expected
      }
    }
  })
}

test "a revision doesn't undo a tie that someone else makes at the same time" with scenarios {
  with_server(() => {
    play = new_production("ann")
    describer = play.called_by(play.hire("bo", "describer"))
    id = play.describe(Draft { label: "Shot" }).text_at("id")
    (tie, relabeling) = simulate(
      only: [],
      () => tasks.all(
        () => play.revise(id, tied("Shot", "shot", 500, 10_000)),
        () => describer.revise(id, Draft { label: "He falls" }),
      ),
    )

    expect tie.status() == 200 and relabeling.status() is 200 | 409
    expect play.get("/descriptions").json_at("descriptions.0") == tie.body
  })
}

test "an untimed event is listed once, in byte order, and comes before any other reason"
    with scenarios {
  with_server(() => {
    play = new_production("ann")
    _ = play.rehearse([(0, 9_000)], [("door", 1_000), ("unused", 5)])
    for event in ["b", "a9", "a10", "b", "a-z"] { _ = play.describe(tied(event, event, 0, 9)) }
    _ = play.describe(Draft { label: "Late", latest_ms: 1_000, earliest_event: "door" })
    plan = play.get("/plan")
    expect plan.json_at("untimed_events") == `["a-z","a10","a9","b"]`
    expect omitted(plan)[..2]
      == ["Late empty_window null null null", "b untimed_event null null null"]
  })
}

test "a cue gives only its earliest event, and a list has the new fields though nothing is tied"
    with scenarios {
  with_server(() => {
    play = new_production("ann")
    expect play.issue("empty").json_at("untimed_events") == "[]"
    _ = play.rehearse([(0, 9_000)], [("shot", 5_000)])
    add_short(play, Draft { label: "Gun", latest_ms: 0, latest_event: "shot" }, 1_000)
    for plan in [play.issue("opening"), play.get("/performances/opening")] {
      expect cues(plan) == ["Gun short 0 1000 null null"]
    }
  })
}
