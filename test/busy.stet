// Asks for lists while the play is being edited without a break. A fit takes no time in a scene, so
// only the built server can show that edits don't overtake it again and again.
import codec
import error
import sha256
import tasks
import web
import ./client { Pause, Plan, max_descriptions, max_pauses, put }

data Play { api: web.Client, id: Text, descriptions: List<Text> }

fn Play.record(self, description: Str, version: Str, ms: Int, audio: Str) {
  path: Url = "/plays/{@id}/descriptions/{description}/{version}?duration_ms={ms}"
  put(@api, path, "audio/wav", audio)
}

// Each pause holds one clip, long or short.
fn pauses(count: Int) -> List<Pause> {
  List.filled_by(count, i => Pause { start_ms: i * 8_000, end_ms: i * 8_000 + 1_999 })
}

fn add_play(api: web.Client, description_count: Int, pause_count: Int) -> Play {
  id = client.add_play(api)
  descriptions = tasks.map_index(description_count, 64, i => client.add_description(api, id, i))
  play = Play { api, id, descriptions }
  _ = tasks.map_index(description_count, 64, i => {
    play.record(descriptions[i], "short", 1_000 + i * 37 % 900, "short {i}")
    play.record(descriptions[i], "long", 1_999, "long {i}")
  })

  client.set_pauses(api, id, pauses(pause_count))
  play
}

fn Play.replace_take(self, turn: Int) {
  @record(@descriptions[turn % @descriptions.size], "long", 1_999, "take {turn}")
}

fn Play.correct(self, turn: Int) {
  client.correct(@api, @id, @descriptions[turn % @descriptions.size], "long", 1_998 - turn % 97)
}

fn Play.revise(self, turn: Int) {
  path: Url = "/plays/{@id}/descriptions/{@descriptions[0]}"
  put(@api, path, "application/json", client.description_json(-turn))
}

// The edit that's under way when the lists are done is allowed to finish.
fn Play.issue_during_edits(
  self,
  count: Int,
  name: Str,
  make_edit: concurrent fn(Int) fails error.Error,
) {
  (lists, _) = tasks.race(
    () => List.filled_by(count, night => {
      client.issue(@api, @id, "{name}-{night}") catch e { panic("a list was refused: {e}") }
    }),
    () => {
      var turn = 0
      while not tasks.is_canceled() {
        tasks.uncanceled(60s, () => make_edit(turn)) catch e { panic("an edit was refused: {e}") }
        turn += 1
      }
    },
  )

  for night, list in lists { @check_audio("{name}-{night}", list) }
}

fn Play.check_audio(self, name: Str, list: Plan) {
  if list.cues.size < @descriptions.size { panic("a list has lost a cue") }
  _ = tasks.map_index(list.cues.size, 8, i => {
    cue = list.cues[i]
    audio = client.read(@api, "/plays/{@id}/performances/{name}/cues/{i + 1}")
    if audio.size != cue.bytes or codec.hex(sha256.sha256(audio)) != cue.sha256 {
      panic("a cue has the wrong audio")
    }
  })
}

// Another play's edit and an outsider's try at this one are sent once the fit has begun. If either
// waited for the fit, it would end about when the list does.
fn Play.lets_others_by(self, name: Str, other: Play, outsider: web.Client) -> Bool {
  began = Clock.monotonic()
  (list_took, others_took) = tasks.all(
    () => {
      _ = client.issue(@api, @id, name)
      Clock.monotonic() - began
    },
    () => {
      _ = tasks.sleep(100ms)
      other.replace_take(0)
      client.set_pauses(outsider, @id, []) catch e {
        if e.cause is not :missing { fail e }
      }

      Clock.monotonic() - began
    },
  )

  others_took < list_took * 3 / 4
}

fn main() {
  server = client.start_server()
  api = client.sign_up("ann")

  usual = add_play(api, 260, 370)
  usual.issue_during_edits(20, "takes", turn => usual.replace_take(turn))
  usual.issue_during_edits(3, "corrections", turn => usual.correct(turn))
  usual.issue_during_edits(3, "revisions", turn => usual.revise(turn))
  usual.issue_during_edits(3, "additions", turn => {
    _ = client.add_description(api, usual.id, turn)
  })

  usual.issue_during_edits(
    3,
    "pauses",
    turn => client.set_pauses(api, usual.id, pauses(370 + turn)),
  )

  largest = add_play(api, max_descriptions, max_pauses)
  largest.issue_during_edits(3, "takes", turn => largest.replace_take(turn))

  // The other scripts share the disk, and a stall there would look like a wait.
  outsider = client.sign_up("bo")
  if not List
      .filled_by(5, i => "alone-{i}")
      .any(name => largest.lets_others_by(name, usual, outsider)) {
    panic("others wait for a play's fit")
  }

  client.stop_server(server)
}
