// Scenes about plays and their crews.
import json
import server/scenarios { anonymous }
import ./helpers { Draft, new_production, refusal, rows, sign_up, with_server }

test "whoever creates a play owns it" with scenarios {
  with_server(() => {
    ann = sign_up("ann").client
    expect ann.post("/plays", `{"title":"Hamlet"}`).text_at("role") == "owner"
    expect ann.post("/plays", `{"title":""}`).status() == 400
    expect anonymous().post("/plays", `{"title":"Hamlet"}`).status() == 401
  })
}

test "a title has at most 200 characters, however many bytes they take" with scenarios {
  with_server(() => {
    ann = sign_up("ann").client
    for (length, status) in [(200, 201), (201, 400)] {
      body = json.object().put("title", "é".repeat(length)).finish()
      expect ann.post("/plays", body).status() == status
    }
  })
}

test "a member's plays come 100 to a page, each once, and without anyone else's" with scenarios {
  with_server(() => {
    (ann, bo) = (sign_up("ann").client, sign_up("bo").client)
    var created = List<Text>()
    for i in 0..103 {
      created.push(ann.post("/plays", `{"title":"Hamlet"}`).text_at("id"))
      if i % 50 == 0 { _ = bo.post("/plays", `{"title":"Lear"}`) }
    }

    first = ann.get("/plays")
    second = ann.get("/plays?from={first.text_at("next").percent_encode()}")
    expect first.int_at("plays.size") == 100 and second.json_at("next") == "null"
    expect rows(first, "plays", ["id"]) + rows(second, "plays", ["id"]) == created
  })
}

test "a member sees a play only while they're on its crew" with scenarios {
  with_server(() => {
    (play, bo) = (new_production("ann"), sign_up("bo"))
    expect play.called_by(bo).get("").status() == 404

    expect play.appoint(bo.id, "operator").status() == 204
    expect play.called_by(bo).get("").text_at("crew.1.name") == "bo"
    expect bo.client.get("/plays").text_at("plays.0.role") == "operator"

    expect play.delete("/crew/{bo.id}").status() == 204
    expect play.called_by(bo).get("").status() == 404
    expect bo.client.get("/plays").int_at("plays.size") == 0
  })
}

test "only the owner changes the crew, and they stay its one owner" with scenarios {
  with_server(() => {
    play = new_production("ann")
    (ann_id, bo) = (play.get("").text_at("crew.0.id"), play.hire("bo", "stage_manager"))
    expect play.called_by(bo).appoint(bo.id, "describer").status() == 403
    expect play.called_by(bo).delete("/crew/{ann_id}").status() == 403
    expect refusal(play.appoint(bo.id, "owner")) == "400 one_owner"
    expect play.appoint("nobody", "operator").status() == 404
    expect play.appoint(ann_id, "operator").status() == 409
    expect refusal(play.delete("/crew/{ann_id}")) == "409 is_owner"
    expect play.delete("/crew/{sign_up("cy").id}").status() == 404
  })
}

test "a member may leave a crew" with scenarios {
  with_server(() => {
    play = new_production("ann")
    bo = play.hire("bo", "operator")
    expect play.called_by(bo).delete("/crew/{bo.id}").status() == 204
    expect play.get("").int_at("crew.size") == 1
  })
}

test "a play can be deleted until it has an issued list" with scenarios {
  with_server(() => {
    (canceled, opened) = (new_production("ann"), new_production("bo"))
    _ = canceled.add_recorded(Draft { label: "Ghost" }, long: 4_000, short: 2_000)
    expect canceled.delete("").status() == 204
    expect canceled.get("/plan").status() == 404

    _ = opened.issue("opening")
    expect opened.delete("").text_at("error") == "has_lists"
  })
}
