// What the before_*.stet scripts share. Each opens the data of an older build, from the folder that
// has its name. There data/ is that build's data folder, less its reserves of disk space, and any
// replies/ are what that build sent. Never change a byte of either.
import exec
import io
import json
import system
import web
import ./client

// Starts the server on a copy of these files.
pub fn open(files: [(Str, [u8])]) -> exec.Child {
  io.make_folders("data/blobs")
  io.make_folders("data/store")
  for (name, bytes) in files { io.save(system.any_path("data/{name}"), bytes) }

  client.start_server()
}

pub fn first_play(api: web.Client) -> Text {
  json.parse(client.read(api, "/plays")).at("plays").item(0).at("id").text()
}
