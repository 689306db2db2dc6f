// Scenes about adding, revising and deleting descriptions. ties.tests has those that are tied to
// stage events.
import server/scenarios
import ./helpers { Draft, new_production, with_server }

test "descriptions are listed by position, then earliest moment, then age" with scenarios {
  with_server(() => {
    play = new_production("ann")
    _ = play.describe(Draft { label: "c", position: 20, earliest_ms: 7 })
    _ = play.describe(Draft { label: "d", position: 20, earliest_ms: 7 })
    _ = play.describe(Draft { label: "b", position: 20, earliest_ms: 6 })
    _ = play.describe(Draft { label: "a", position: 3, earliest_ms: 9 })
    listed = play.get("/descriptions")
    for i, label in ["a", "b", "c", "d"] {
      expect listed.text_at("descriptions.{i}.label") == label
    }
  })
}

test "a description can be revised and deleted, but has to make sense" with scenarios {
  with_server(() => {
    play = new_production("ann")
    id = play.describe(Draft { label: "Ghost" }).text_at("id")
    expect play.revise(id, Draft { label: "Ghost", importance: 10 }).status() == 200
    for importance in [0, 11] {
      expect play.revise(id, Draft { label: "Ghost", importance }).status() == 400
    }

    expect play.revise(id, Draft { label: "Ghost", earliest_ms: 5, latest_ms: 5 }).status() == 400
    expect play.get("/descriptions").int_at("descriptions.0.importance") == 10

    expect play.delete("/descriptions/{id}").status() == 204
    expect play.revise(id, Draft { label: "Ghost" }).status() == 404
  })
}
