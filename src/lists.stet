// The routes for download lists.
import json { Json }
import server/http { Request, SignedIn }
import server/verbs { Verbs }
import ./access
import ./plan { Cue, Omission, Plan }
import ./state { database }
import ./story { Version }

pub fn add_routes(edit router: http.Router<Text>) { router.read("GET /plays/:play/plan", preview) }

data CueView {
  number: Int,
  id: Text,
  label: Text,
  version: Version,
  start_ms: Int,
  end_ms: Int,
  bytes: Int,
  sha256: Text,
  url: Text,
}

data PlanView { value: Int, cues: List<CueView>, omitted: List<Omission> }
PlanView is Json { writes_null = true }

// `url_of` is given each cue with its number, which counts from 1.
fn view_of(fitted: Plan, url_of: fn(Int, Cue) -> Text) -> PlanView {
  cues = List.filled_by(fitted.cues.size, i => {
    cue = fitted.cues[i]
    CueView {
      number: i + 1,
      id: cue.id,
      label: cue.label,
      version: cue.slot.version,
      start_ms: cue.slot.start_ms,
      end_ms: cue.slot.end_ms,
      bytes: cue.recording.file.blob.size,
      sha256: cue.recording.file.sha256,
      url: url_of(i + 1, cue),
    }
  })

  PlanView { value: fitted.value, cues, omitted: fitted.omitted }
}

// The working plan isn't stored, so it can't be out of date.
fn preview(caller: SignedIn<Text>, request: Request, play: Str) -> PlanView {
  database.read(request, state => {
    viewer = access.viewer_for(state, caller, play)
    fitted = plan.fit(viewer.story(state), viewer.pauses(state))
    view_of(fitted, (_, cue) => "/plays/{play}/descriptions/{cue.id}/{cue.slot.version}")
  })
}
