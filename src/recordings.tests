// Scenes about uploading, downloading and deleting a recording. See also measuring.tests,
// upload_keys.tests and quota.tests.
import tasks
import server/scenarios { power_loss, start }
import ./helpers { Draft, new_production, with_server }

test "recordings outlast a revision and a power loss, until they're replaced or deleted"
    with scenarios {
  with_server(() => {
    play = new_production("ann")
    id = play.add_recorded(Draft { label: "Ghost" }, long: 4_000, short: 2_000)
    expect play.revise(id, Draft { label: "The king" }).int_at("long.duration_ms") == 4_000
    power_loss()
    start([])

    audio = play.get("/descriptions/{id}/short")
    expect audio.body == "Ghost, short" and audio.header("content-type") == "audio/wav"

    expect play.record(id, "long", 3_000, "second take").status() == 204
    expect play.delete("/descriptions/{id}/short").status() == 204
    expect play.get("/descriptions/{id}/short").status() == 404
    expect play.get("/descriptions/{id}/long").body == "second take"
    expect play.duration_ms("long") == 3_000
  })
}

test "a recording needs a description, a version, a duration and some audio" with scenarios {
  with_server(() => {
    play = new_production("ann")
    id = play.describe(Draft { label: "Ghost" }).text_at("id")
    expect play.record("nothing", "long", 1, "audio").status() == 404
    expect play.record(id, "medium", 1, "audio").status() == 404
    expect play.record(id, "long", 0, "audio").status() == 400
    expect play.record(id, "long", 1, "").text_at("error") == "no_audio"
    expect play.get("/descriptions/{id}/long").status() == 404
    expect play.delete("/descriptions/{id}/long").status() == 404
  })
}

test "an upload has to be the whole file, as it is" with scenarios {
  with_server(() => {
    play = new_production("ann")
    id = play.describe(Draft { label: "Ghost" }).text_at("id")
    expect play.with_header("content-encoding", "gzip").record(id, "long", 5, "a").status() == 415
    expect play.with_header("content-range", "bytes 0-0/2").record(id, "long", 5, "a").status()
      == 400
    expect play.record(id, "long", 5, "a", "multipart/form-data; boundary=x").status() == 415
    expect play.get("/descriptions/{id}/long").status() == 404
    expect play.with_header("content-encoding", "identity").record(id, "long", 5, "a").status()
      == 204
  })
}

test "two describers can upload a description's recordings at once" with scenarios {
  with_server(() => {
    play = new_production("ann")
    describers = [play, play.called_by(play.hire("bo", "describer"))]
    id = play.describe(Draft { label: "Ghost" }).text_at("id")
    versions = ["long", "short"]
    _ = simulate(
      only: [],
      () => tasks.map_index(2, i => describers[i].record(id, versions[i], 5, versions[i])),
    )
    for version in versions {
      expect play.get("/descriptions/{id}/{version}").body == version
    }
  })
}

test "a download has its upload's type if that's audio, and is otherwise plain bytes"
    with scenarios {
  with_server(() => {
    play = new_production("ann")
    _ = play.set_pauses([(0, 9)])
    id = play.describe(Draft { label: "Ghost" }).text_at("id")
    for i, (sent, media_type, extension) in [
      ("audio/wav", "audio/wav", ".wav"),
      ("audio/x-wav", "audio/wav", ".wav"),
      ("audio/wave", "audio/wav", ".wav"),
      ("audio/vnd.wave", "audio/wav", ".wav"),
      ("audio/aiff", "audio/aiff", ".aiff"),
      ("audio/x-aiff", "audio/aiff", ".aiff"),
      ("audio/flac", "audio/flac", ".flac"),
      ("audio/x-flac", "audio/flac", ".flac"),
      ("audio/mpeg", "audio/mpeg", ".mp3"),
      ("audio/mp3", "audio/mpeg", ".mp3"),
      ("audio/mp4", "audio/mp4", ".m4a"),
      ("audio/x-m4a", "audio/mp4", ".m4a"),
      ("audio/ogg", "audio/ogg", ".ogg"),
      ("Audio/OGG ; codecs=opus", "audio/ogg", ".ogg"),
      ("audio/webm", "application/octet-stream", ""),
      ("text/html", "application/octet-stream", ""),
    ] {
      expect play.record(id, "long", 5, "audio", media_type: sent).status() == 204
      working = play.get("/descriptions/{id}/long")
      issued = play.client.get(play.issue("night-{i}").text_at("cues.0.url"))
      for (download, stem) in [(working, "{id}-long"), (issued, "night-{i}-0001")] {
        expect download.header("content-type") == media_type
        expect download.header("content-disposition").contains("filename=\"{stem}{extension}\"")
      }
    }
  })
}
