// Scenes about what each role may do, and what an outsider can tell.
import server/scenarios { anonymous }
import server/two_worlds
import ./helpers { Draft, new_production, sign_up, with_server }

test "each role does its own job, and is refused the others" with scenarios {
  with_server(() => {
    owned = new_production("ann")
    id = owned.describe(Draft { label: "Ghost" }).text_at("id")
    role = each("stage_manager", "describer", "operator")
    play = owned.called_by(owned.hire("bo", role))
    expect play.get("/plan").status() == 200
    expect play.delete("").status() == 403
    expect play.set_pauses([(0, 9)]).status() == if role == "stage_manager" { 204 } else { 403 }
    expect play.issue("opening").status() == if role == "describer" { 403 } else { 201 }

    describing = [
      play.describe(Draft { label: "Duel" }).status(),
      play.revise(id, Draft { label: "The king" }).status(),
      play.record(id, "long", 5, "audio").status(),
      play.correct(id, "long", 6).status(),
      play.delete("/descriptions/{id}/long").status(),
      play.delete("/descriptions/{id}").status(),
    ]
    expect describing == if role == "describer" { [201, 200, 204, 204, 204, 204] } else { [403; 6] }
  })
}

// This tries every word of the scene in every part of each path, so the scene has to stay small.
test "nobody outside the crew can tell that a list was issued" with scenarios {
  set_time_limit(5m)
  two_worlds.run(with_server, worlds => {
    (play, bo) = (new_production("ann"), sign_up("bo").client)
    _ = worlds.secretly(
      owner: play.client,
      outsiders: [bo, anonymous()],
      () => play.issue("opening"),
    )
  })
}

test "nobody outside the crew can tell that a play has pauses or descriptions" with scenarios {
  set_time_limit(5m)
  two_worlds.run(with_server, worlds => {
    (play, bo) = (new_production("ann"), sign_up("bo").client)
    _ = worlds.secretly(owner: play.client, outsiders: [bo], () => {
      _ = play.set_pauses([(0, 9)])
      play.describe(Draft { label: "Ghost" })
    })
  })
}
