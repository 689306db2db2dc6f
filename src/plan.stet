// Fits a play's descriptions into its pauses.
import json { Json }
import server/store
import ./schedule { Slot }
import ./selection { Candidate }
import ./shortening { Advice }
import ./story { Description, Entry, Importance, Recording }
import ./timeline { Length, Pauses }

// One clip for the operator to play. `id` and `label` are its description's.
pub data Cue { id: Text, label: Text, slot: Slot, recording: Recording }

// A description that was left out. `duration_ms` is that of its briefest recording, if it has any.
pub data Omission {
  id: Text,
  label: Text,
  importance: Importance,
  duration_ms: Length?,
  to_fit: Advice,
}

pub Omission is Json { writes_null = true }

// Only `fit` makes one, so its claims hold of every plan that's shown or issued.
pub type Plan {
  pub readonly value: Int,
  pub readonly cues: List<Cue>,
  pub readonly omitted: List<Omission>,
}

pub Plan is store.Row
pub Plan is Equal

spec fn Cue.is_heard_at(self, ms: Int) -> Bool {
  @slot.start_ms <= ms < @slot.start_ms + @recording.duration_ms
}

// `entries` are in story order.
pub fn fit(entries: [Entry], pauses: Pauses) -> Plan {
  claim schedule.are_in_sequence(result.cues.map(cue => cue.slot))
  claim every cue in result.cues {
    cue.slot.is_safe(entries, pauses)
      and entries[cue.slot.index].id == cue.id
      and entries[cue.slot.index].description.recording(cue.slot.version) == cue.recording
  }

  // What a listener would notice: two voices at once, or news of what hasn't happened yet.
  claim every i, cue in result.cues {
    every ms: Int {
      if cue.is_heard_at(ms) {
        pauses.spans.any(pause => pause.start_ms <= ms < pause.end_ms)
          and (every j in 0..i { not result.cues[j].is_heard_at(ms) })
          and entries[cue.slot.index].description.details.earliest_ms <= ms
      }
    }
  }

  candidates = entries.map(entry => candidate_for(entry.description))
  chosen = selection.choose(candidates, pauses)
  cues = schedule.arrange(entries, chosen.is_chosen, pauses)
    .map(slot => cue_for(entries[slot.index], slot))

  var omitted = List<Omission>()
  for i, advice in shortening.advise(candidates, chosen, pauses) {
    to_fit = advice else continue
    details = entries[i].description.details
    omitted.push(Omission {
      id: entries[i].id,
      label: details.label,
      importance: details.importance,
      duration_ms: candidates[i].length,
      to_fit,
    })
  }

  Plan { value: chosen.value, cues, omitted }
}

// A description is worth the same whichever recording plays, so it competes with its briefest.
fn candidate_for(description: Description) -> Candidate {
  details = description.details
  length = if description.briefest() is some(version) {
    description.duration(version)
  } else {
    none
  }

  Candidate {
    importance: details.importance,
    earliest: details.earliest_ms,
    latest: details.latest_ms,
    length,
  }
}

fn cue_for(entry: Entry, slot: Slot) -> Cue {
  recording = entry.description.recording(slot.version) else panic("a slot has a recording")
  Cue { id: entry.id, label: entry.description.details.label, slot, recording }
}
