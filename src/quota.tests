// Scenes about a play's quota of audio.
import server/attachments
import server/scenarios { power_loss, start, wait }
import ./helpers { Draft, Production, new_production }
import ./main
import ./recordings

// These scenes fill a tiny quota, and slow/quota.sh fills the real one.
expect recordings.quota.max_bytes_per_owner == 8 * 1024 * 1024 * 1024

fn serve_with_100_bytes() -> u8 {
  quota = attachments.Options { ..recordings.quota, max_bytes_per_owner: 100 }
  main.serve(quota) catch _ { return 1 }
  0
}

test "a play's quota counts the old takes in its issued lists, and no other play's audio"
    with scenarios {
  scenarios.run(serve_with_100_bytes, () => {
    play = new_production("ann")
    _ = play.set_pauses([(0, 9)])
    id = play.describe(Draft { label: "Ghost" }).text_at("id")

    // A take that no list has is freed when it's replaced.
    for letter in ["a", "b", "c"] {
      expect play.record(id, "long", 5, letter.repeat(60)).status() == 204
    }

    // One that's in two lists counts once, whoever uploads the next.
    for name in ["opening", "matinee"] { expect play.issue(name).status() == 201 }
    describer = play.called_by(play.hire("bo", "describer"))
    refused = describer.record(id, "long", 5, "d".repeat(41))
    expect refused.status() == 403 and refused.text_at("error") == "over_quota"
    expect play.get("/descriptions/{id}/long").body == "c".repeat(60)
    expect describer.record(id, "long", 5, "d".repeat(40)).status() == 204

    power_loss()
    start([])
    expect play.record(id, "short", 5, "e").text_at("error") == "over_quota"
    expect play.get("/performances/opening/cues/1").body == "c".repeat(60)

    lear = play.client.post("/plays", `{"title":"Lear"}`).text_at("id")
    other = Production { ..play, path: "/plays/{lear}" }
    storm = other.describe(Draft { label: "Storm" }).text_at("id")
    expect other.record(storm, "long", 5, "f".repeat(100)).status() == 204
  })
}

test "a correction uses none of the quota, and keeps its audio on disk" with scenarios {
  scenarios.run(serve_with_100_bytes, () => {
    play = new_production("ann")
    id = play.describe(Draft { label: "Ghost" }).text_at("id")
    expect play.record(id, "long", 50, "a".repeat(60)).status() == 204
    expect play.correct(id, "long", 5).status() == 204
    expect play.record(id, "short", 5, "b".repeat(41)).text_at("error") == "over_quota"
    expect play.record(id, "short", 5, "b".repeat(40)).status() == 204

    expect play.correct(id, "long", 6).status() == 204
    wait(48h)  // Unused files are gone by now.
    expect play.get("/descriptions/{id}/long").body == "a".repeat(60)
  })
}
