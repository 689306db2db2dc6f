// Scenes about the working plan, and the lists that are issued from it. turns.tests has those in
// which a list races an edit.
import codec
import sha256
import server/scenarios { kill, power_loss, start, wait }
import ./helpers { Draft, checked_downloads, new_production, refusal, rows, with_server }
import ./wav_files { wav_of }

test "the plan is refitted whenever the pauses change" with scenarios {
  with_server(() => {
    play = new_production("ann")
    _ = play.add_recorded(
      Draft { label: "Duel", position: 2, importance: 9 },
      long: 4_000,
      short: 2_000,
    )
    _ = play.add_recorded(
      Draft { label: "Ghost", position: 1, earliest_ms: 1_500 },
      long: 3_000,
      short: 1_000,
    )
    expect play.get("/plan").int_at("omitted.size") == 2

    _ = play.set_pauses([(1_000, 9_000)])
    roomy = play.get("/plan")
    expect roomy.int_at("value") == 14
    expect (roomy.int_at("cues.0.start_ms"), roomy.int_at("cues.0.end_ms")) == (1_500, 4_500)
    expect (roomy.int_at("cues.1.start_ms"), roomy.int_at("cues.1.end_ms")) == (4_500, 8_500)
    expect play.client.get(roomy.text_at("cues.0.url")).body == "Ghost, long"

    _ = play.set_pauses([(1_000, 3_500)])
    tight = play.get("/plan")
    expect tight.int_at("cues.size") == 1 and tight.text_at("omitted.0.label") == "Ghost"
    expect play.client.get(tight.text_at("cues.0.url")).body == "Duel, short"
  })
}

test "a clip plays across pauses that touch, which are still listed apart" with scenarios {
  with_server(() => {
    play = new_production("ann")
    id = play.describe(Draft { label: "Ghost", latest_ms: 10_000 }).text_at("id")
    _ = play.record(id, "short", 1_500, "audio")

    _ = play.set_pauses([(1_000, 2_000), (0, 1_000)])
    for reply in [play.get("/plan"), play.issue("opening")] {
      expect (reply.int_at("cues.0.start_ms"), reply.int_at("cues.0.end_ms")) == (0, 1_500)
    }

    expect play.get("/pauses").json_at("pauses")
      == `[{"start_ms":0,"end_ms":1000},{"start_ms":1000,"end_ms":2000}]`

    _ = play.set_pauses([(0, 1_000), (1_001, 2_000)])
    expect play.get("/plan").int_at("omitted.0.to_fit.max_ms") == 1_000
  })
}

test "the advice counts a whole run of pauses that touch" with scenarios {
  with_server(() => {
    play = new_production("ann")
    id = play.describe(Draft { label: "Ghost", latest_ms: 10_000 }).text_at("id")
    _ = play.record(id, "short", 3_000, "audio")
    _ = play.set_pauses([(0, 1_000), (1_000, 2_000), (2_000, 2_500)])
    expect play.get("/plan").json_at("omitted.0.to_fit")
      == `{"max_ms":2500,"max_ms_keeping_others":2500}`
  })
}

test "an omitted description gets in once it's cut as the plan says" with scenarios {
  with_server(() => {
    play = new_production("ann")
    _ = play.set_pauses([(1_000, 6_000)])
    _ = play.add_recorded(Draft { label: "Ghost", importance: 9 }, long: 4_000, short: 3_500)
    duel = play.add_recorded(Draft { label: "Duel", position: 2 }, long: 4_000, short: 2_000)
    expect play.get("/plan").json_at("omitted.0.to_fit")
      == `{"max_ms":1500,"max_ms_keeping_others":1500}`

    _ = play.record(duel, "short", 1_501, "They fight.")
    expect play.get("/plan").int_at("omitted.0.duration_ms") == 1_501
    _ = play.record(duel, "short", 1_500, "A fight.")
    expect play.get("/plan").int_at("cues.size") == 2
  })
}

test "the plan and an issued list say which description each cue and omission is" with scenarios {
  with_server(() => {
    play = new_production("ann")
    _ = play.set_pauses([(1_000, 7_000)])
    duel = play.add_recorded(
      Draft { label: "Duel", position: 3, importance: 9 },
      long: 4_000,
      short: 2_000,
    )
    ghost = play.add_recorded(
      Draft { label: "Ghost", position: 1, importance: 4 },
      long: 3_000,
      short: 1_500,
    )
    storm = play.add_recorded(
      Draft { label: "Storm", position: 2, importance: 3 },
      long: 5_000,
      short: 2_600,
    )
    issued = play.issue("opening")
    expect issued.text_at("name") == "opening" and issued.is_time_near("issued_at", 0s)

    for reply in [play.get("/plan"), issued] {
      expect rows(reply, "cues", ["number", "id", "label", "version", "start_ms", "end_ms"])
        == ["1 {ghost} Ghost short 1000 2500", "2 {duel} Duel long 2500 6500"]
      expect reply.int_at("value") == 13
      expect rows(reply, "omitted", ["id", "label", "importance", "duration_ms"])
        == ["{storm} Storm 3 2600"]
      expect reply.json_at("omitted.0.to_fit") == `{"max_ms":2500,"max_ms_keeping_others":2500}`
    }
  })
}

test "a length that doesn't exist is null, in the plan and in an issued list" with scenarios {
  with_server(() => {
    play = new_production("ann")
    _ = play.set_pauses([(0, 5_000)])
    talked_over = Draft { label: "Ghost", position: 1, earliest_ms: 6_000, latest_ms: 9_000 }
    _ = play.add_recorded(talked_over, long: 2_000, short: 1_000)
    _ = play.add_recorded(Draft { label: "Duel", position: 2 }, long: 6_000, short: 5_000)
    _ = play.describe(Draft { label: "Poison", position: 3, importance: 9 })

    for reply in [play.get("/plan"), play.issue("opening"), play.get("/performances/opening")] {
      expect reply.json_at("omitted.0.to_fit") == `{"max_ms":null,"max_ms_keeping_others":null}`
      expect reply.json_at("omitted.0.duration_ms") == "1000"
      expect reply.json_at("omitted.1.to_fit") == `{"max_ms":5000,"max_ms_keeping_others":null}`
      expect reply.json_at("omitted.1.duration_ms") == "null"
    }
  })
}

test "a cue's size and hash are those of what its url downloads" with scenarios {
  with_server(() => {
    play = new_production("ann")
    _ = play.set_pauses([(0, 6_000)])
    _ = play.describe(Draft { label: "Unrecorded" })
    ghost = play.add_recorded(Draft { label: "Ghost", position: 2 }, long: 4_000, short: 2_000)
    _ = play.add_recorded(Draft { label: "Épée", position: 3 }, long: 4_000, short: 2_000)
    opening = play.issue("opening")
    expect checked_downloads(play.client, play.get("/plan")) == ["Ghost, long", "Épée, short"]

    _ = play.record(ghost, "long", 4_000, "a second take")
    expect checked_downloads(play.client, play.get("/plan")) == ["a second take", "Épée, short"]
    for list in [opening, play.get("/performances/opening")] {
      expect checked_downloads(play.client, list) == ["Ghost, long", "Épée, short"]
    }

    listed = play.get("/descriptions")
    expect listed.int_at("descriptions.1.long.bytes") == 13
    expect listed.text_at("descriptions.1.long.sha256") == codec.hex(sha256.sha256("a second take"))
  })
}

test "a performance needs a plain name, and has only the cues in its list" with scenarios {
  with_server(() => {
    play = new_production("ann")
    for name in ["", "Opening", "a/b", "..", "a".repeat(65)] {
      expect play.issue(name).status() == 400
    }

    expect play.get("/performances/opening").status() == 404
    expect play.issue("opening").int_at("cues.size") == 0
    for number in [-1, 0, 1] {
      expect play.get("/performances/opening/cues/{number}").status() == 404
    }
  })
}

test "an issued list and its audio outlast every change to the play" with scenarios {
  with_server(() => {
    play = new_production("ann")
    _ = play.set_pauses([(1_000, 9_000)])
    ghost = play.add_recorded(Draft { label: "Ghost" }, long: 4_000, short: 2_000)
    duel = play.add_recorded(Draft { label: "Duel", position: 2 }, long: 5_000, short: 2_000)
    opening = play.issue("opening")
    expect opening.status() == 201

    expect play.record(ghost, "long", 3_000, "second take").status() == 204
    expect play.revise(ghost, Draft { label: "The king" }).status() == 200
    expect play.delete("/descriptions/{duel}").status() == 204
    expect play.set_pauses([(20_000, 30_000)]).status() == 204
    expect play.issue("opening").text_at("error") == "already_issued"
    wait(48h)  // Unused files are gone by now.
    power_loss()
    start([])

    expect play.get("/performances/opening").body == opening.body
    expect play.client.get(opening.text_at("cues.0.url")).body == "Ghost, long"
    second_cue = play.client.get(opening.text_at("cues.1.url"))
    expect second_cue.body == "Duel, short" and second_cue.contains("opening-0002.wav")

    matinee = play.issue("matinee")
    expect matinee.int_at("cues.0.start_ms") == 20_000
    expect play.client.get(matinee.text_at("cues.0.url")).body == "second take"
    expect play.get("/performances").json_at("performances") == `["matinee","opening"]`
  })
}

test "a list that's asked for again with its key gets the first reply" with scenarios {
  with_server(() => {
    play = new_production("ann")
    _ = play.set_pauses([(0, 5_000)])
    id = play.describe(Draft { label: "Ghost" }).text_at("id")
    _ = play.upload(id, 2_000, wav_of(2_000), version: "short")
    keyed = play.with_header("idempotency-key", "night-1")
    opening = keyed.issue("opening")
    expect opening.status() == 201

    expect play.set_pauses([(1_000, 5_000)]).status() == 204
    kill()
    start([])
    repeat = keyed.issue("opening")
    expect repeat.status() == 201 and repeat.body == opening.body
    expect refusal(keyed.issue("matinee")) == "409 key_reused"
    expect refusal(play.issue("opening")) == "409 already_issued"
    expect play.get("/performances").json_at("performances") == `["opening"]`
  })
}

test "whatever fails, a list that was acknowledged is kept with its audio" with scenarios {
  set_time_limit(5m)
  with_server(() => {
    play = new_production("ann")
    _ = play.set_pauses([(1_000, 9_000)])
    id = play.add_recorded(Draft { label: "Ghost" }, long: 4_000, short: 2_000)
    issued = simulate(() => {
      reply = play.issue("opening")
      _ = play.record(id, "long", 3_000, "second take")
      wait(1s)
      reply
    })

    if issued.end is :status(201) {
      expect play.get("/performances/opening").body == issued.body
      expect play.client.get(issued.text_at("cues.0.url")).body == "Ghost, long"
    }
  })
}
