// Scenes about adding, revising and deleting descriptions. ties.tests has those that are tied to
// stage events.
import server/scenarios
import ./helpers { Draft, new_production, rows, with_server }

test "descriptions are listed by position, then earliest moment, then age" with scenarios {
  with_server(() => {
    play = new_production("ann")
    _ = play.describe(Draft { label: "c", position: 20, earliest_ms: 7 })
    _ = play.describe(Draft { label: "d", position: 20, earliest_ms: 7 })
    _ = play.describe(Draft { label: "b", position: 20, earliest_ms: 6 })
    _ = play.describe(Draft { label: "a", position: 3, earliest_ms: 9 })
    expect rows(play.get("/descriptions"), "descriptions", ["label"]) == ["a", "b", "c", "d"]
  })
}

test "a position may be negative" with scenarios {
  with_server(() => {
    play = new_production("ann")
    _ = play.describe(Draft { label: "Older", position: 1 })
    _ = play.describe(Draft { label: "Newer", position: -5 })
    expect rows(play.get("/descriptions"), "descriptions", ["label"]) == ["Newer", "Older"]
  })
}

test "a label has 1 to 200 characters, however many bytes they take" with scenarios {
  with_server(() => {
    play = new_production("ann")
    for (length, status) in [(200, 201), (201, 400), (0, 400)] {
      expect play.describe(Draft { label: "é".repeat(length) }).status() == status
    }
  })
}

test "a description can be revised and deleted, but has to make sense" with scenarios {
  with_server(() => {
    play = new_production("ann")
    id = play.describe(Draft { label: "Ghost" }).text_at("id")
    expect play.revise(id, Draft { label: "Ghost", importance: 10 }).status() == 200
    for importance in [0, 11] {
      expect play.revise(id, Draft { label: "Ghost", importance }).status() == 400
    }

    expect play.revise(id, Draft { label: "Ghost", earliest_ms: 5, latest_ms: 5 }).status() == 400
    expect play.get("/descriptions").int_at("descriptions.0.importance") == 10

    expect play.delete("/descriptions/{id}").status() == 204
    expect play.revise(id, Draft { label: "Ghost" }).status() == 404
  })
}
