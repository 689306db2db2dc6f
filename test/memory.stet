// For each kind of row that a play has, stores more than the server's memory could hold, and checks
// that another company can still get its list.
import exec
import tasks
import web
import ./client { Pause, max_descriptions, max_pauses }

const memory = "128M"  // The library needs 112 MB to keep room for hashing passwords.

table RowKind  | data_folder: Literal {
  pauses       | "pauses"
  descriptions | "descriptions"
  lists        | "lists"
}

fn store_too_many(kind: RowKind) {
  match kind {
    :pauses => {
      pauses = List.filled_by(max_pauses, i => Pause { start_ms: i * 8_000, end_ms: i * 8_000 + 9 })
      _ = tasks.map_index(4, member => {
        api = client.sign_up("ann{member}")
        for _ in 0..200 { client.set_pauses(api, client.add_play(api), pauses) }
      })
    }
    :descriptions => {
      api = client.sign_up("ann")
      for _ in 0..120 { _ = add_full_play(api) }
    }
    :lists => {
      api = client.sign_up("ann")
      play = add_full_play(api)
      for night in 0..150 { _ = client.issue(api, play, "night-{night}") }
    }
  }
}

// Its descriptions take nearly 1 MB, and so does each of its lists.
fn add_full_play(api: web.Client) -> Text {
  play = client.add_play(api)
  _ = tasks.map_index(max_descriptions, 64, position => client.add_description(api, play, position))
  play
}

fn open_another_play() {
  api = client.sign_up("bo")
  play = client.add_play(api)
  client.set_pauses(api, play, [Pause { start_ms: 0, end_ms: 9 }])
  _ = client.add_description(api, play, 1)
  _ = client.issue(api, play, "opening")
}

fn main() -> u8 {
  var exit_code: u8 = 0
  for kind in RowKind.all {
    server = client.start_server([
      exec.EnvVar { name: "STET_MEMORY", value: memory },
      exec.EnvVar { name: "DATA", value: "{kind.data_folder}" },
    ])

    {
      store_too_many(kind)
      open_another_play()
    } catch refused {
      Log.line("after storing many {kind.name}: {refused}")
      exit_code = 1
    }

    client.stop_server(server)
  }

  exit_code
}
