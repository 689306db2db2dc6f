// Has one company store more than the server's memory could hold, and checks that another can still
// get its list.
import exec
import tasks
import web
import ./client { Pause, max_descriptions }

const memory = "128M"  // The library needs 112 MB to keep room for hashing passwords.

// Each of these lists has all of the labels, which is nearly 1 MB.
fn store_lists(api: web.Client) {
  play = client.add_play(api)
  _ = tasks.map_index(max_descriptions, 64, position => client.add_description(api, play, position))
  for night in 0..150 { _ = client.issue(api, play, "night-{night}") }
}

fn main() {
  server = client.start_server([exec.EnvVar { name: "STET_MEMORY", value: memory }])
  store_lists(client.sign_up("ann"))

  bo = client.sign_up("bo")
  play = client.add_play(bo)
  client.measure(bo, play, [Pause { start_ms: 0, end_ms: 9 }])
  _ = client.issue(bo, play, "opening")
  if exec.stop(server, :term, 10s) is not :exited(0) { panic("the server didn't stop cleanly") }
}
