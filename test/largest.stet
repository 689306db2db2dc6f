// Runs the largest play that the limits allow through the built server, and kills it afterward.
import exec
import json
import tasks
import web
import ./client { Event, Pause, Plan, max_descriptions, max_events, max_pauses, put, start_server }

const largest_recording = 100 << 20

fn describe(api: web.Client, play: Str, position: Int) -> Text {
  id = client.add_description(api, play, position)
  short_ms = 1_000 + position * 37 % 900
  for (version, ms) in [("short", short_ms), ("long", short_ms + 700)] {
    put(api, "/plays/{play}/descriptions/{id}/{version}?duration_ms={ms}", "audio/wav", version)
  }

  id
}

// One pause in every `spacing` can hold exactly one clip, and the others are too short for any.
fn issue_with_pauses(
  api: web.Client,
  play: Str,
  name: Str,
  spacing: Int,
  events: [Event] = [],
) -> Plan {
  pauses = List.filled_by(max_pauses, i => {
    Pause { start_ms: i * 8_000, end_ms: i * 8_000 + if i % spacing == 0 { 1_999 } else { 500 } }
  })

  client.rehearse(api, play, pauses, events)
  began = Clock.monotonic()
  issued = client.issue(api, play, name)
  Console.print("issued {issued.cues.size} cues for {name} in {Clock.monotonic() - began}")

  expected = min(max_pauses / spacing, max_descriptions)
  if issued.cues.size != expected { panic("the list doesn't use every pause that it could") }
  if issued.omitted.size != max_descriptions - expected { panic("a description is unreported") }

  previews = tasks.map_index(8, _ => api.get_json<Plan>("/plays/{play}/plan"))
  if previews.any(plan => plan.omitted != issued.omitted) { panic("the list isn't the plan") }
  issued
}

// The events are all near the start, so the fit has as much to do as it had before.
fn issue_with_ties(api: web.Client, play: Str, ids: [Text]) {
  _ = tasks.map_index(ids.size, 64, position => {
    path: Url = "/plays/{play}/descriptions/{ids[position]}"
    put(api, path, "application/json", client.tied_description_json(position))
  })

  if client.issue(api, play, "untimed").omitted.size != ids.size { panic("an untimed clip plays") }
  events = List.filled_by(max_events, i => Event { name: client.event_name(i), at_ms: i / 2 })
  _ = issue_with_pauses(api, play, "tied-roomy", spacing: 1, events: events)
  _ = issue_with_pauses(api, play, "tied-tight", spacing: 16, events: events)
}

// Its format comes last, so all of it has to be set aside before it can be measured.
fn upload_longest_header(api: web.Client, play: Str, id: Str) {
  frames = largest_recording - 44
  var audio = concat(["RIFF", u32(frames + 36).le_bytes(), "WAVEdata", u32(frames).le_bytes()])
  audio.grow_by(frames, 0x80)
  audio.extend("fmt ")
  for word in [16, 0x1_0001, 8_000, 8_000, 0x8_0001] { audio.put_le32(u32(word)) }  // 8-bit mono

  put(api, "/plays/{play}/descriptions/{id}/long?duration_ms=86400000", "audio/wav", audio)
  listed = json.parse(client.read(api, "/plays/{play}/descriptions"))
  if listed.at("descriptions").item(0).at("long").at("measured_ms").int() != frames / 8 {
    panic("the largest WAV was measured wrongly")
  }
}

// All of its audio is read back, to be measured.
fn correct_largest(api: web.Client, play: Str, id: Str) {
  began = Clock.monotonic()
  client.correct(api, play, id, "long", 1_600)
  Console.print("corrected the largest recording in {Clock.monotonic() - began}")

  cue = api.get_json<Plan>("/plays/{play}/plan").cues[0]
  if cue.end_ms - cue.start_ms != 1_600 or cue.bytes != largest_recording {
    panic("the plan doesn't go by the correction")
  }
}

fn main() {
  var server = start_server()
  api = client.sign_up("ann")
  play = client.add_play(api)
  ids = tasks.map_index(max_descriptions, position => describe(api, play, position))
  upload_longest_header(api, play, ids[0])
  audio = List.filled(largest_recording, u8(7))
  put(api, "/plays/{play}/descriptions/{ids[0]}/long?duration_ms=1700", "audio/wav", audio)

  _ = issue_with_pauses(api, play, "roomy", spacing: 1)
  _ = issue_with_pauses(api, play, "exact", spacing: 10)
  tight = issue_with_pauses(api, play, "tight", spacing: 16)
  issue_with_ties(api, play, ids)
  correct_largest(api, play, ids[0])
  _ = api.request("/plays/{play}/descriptions/{ids[0]}", web.Request { method: "DELETE" })

  _ = exec.stop(server, :kill, 0s)
  server = start_server()
  if api.get_json<Plan>("/plays/{play}/performances/tight") != tight { panic("the list changed") }
  download = web.Request { max_body: largest_recording }
  first_cue = api.request("/plays/{play}/performances/tight/cues/1", download)
  if first_cue.body != audio { panic("the audio changed") }

  client.stop_server(server)
}
