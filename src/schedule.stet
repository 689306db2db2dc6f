// Gives each chosen description a recording and a time to start.
import ./story { Description, Entry, Version }
import ./timeline { Pauses, Time }

// `index` says which of the story's entries plays.
pub data Slot { index: Size, version: Version, start_ms: Time, end_ms: Time }

// The slot is as long as its recording, is clear of dialogue, and is within the time when its
// description makes sense.
pub spec fn Slot.is_safe(self, entries: [Entry], pauses: Pauses) -> Bool {
  entry = entries.get(@index) else return false
  recording = entry.description.recording(@version) else return false
  details = entry.description.details
  @end_ms == @start_ms + recording.duration_ms
    and pauses.is_silent(@start_ms, @end_ms)
    and details.earliest_ms <= @start_ms
    and @end_ms <= details.latest_ms
}

// No two slots overlap, share a description or are out of story order.
pub spec fn are_in_sequence(slots: [Slot]) -> Bool {
  every j, later in slots {
    every i in 0..j {
      slots[i].index < later.index and slots[i].end_ms <= later.start_ms
    }
  }
}

// Starts each entry that has a version as soon as it can. Returns none if they don't all fit.
fn lay_out(entries: [Entry], versions: [Version?], pauses: Pauses) -> List<Slot>? {
  claim if result is some(laid_out) {
    are_in_sequence(laid_out) and every slot in laid_out { slot.is_safe(entries, pauses) }
  }

  var slots = List<Slot>(), free_at: Time = 0
  for index, entry in entries {
    invariant every slot in slots { slot.index < index and slot.end_ms <= free_at }

    version = versions[index] else continue
    length = entry.description.duration(version) else panic("only recorded versions are laid out")
    details = entry.description.details
    start_ms = try pauses.first_start(length, max(free_at, details.earliest_ms), details.latest_ms)
    free_at = start_ms + length
    slots.push(Slot { index, version, start_ms, end_ms: free_at })
  }

  slots
}

// The chosen entries have to fit with their briefest recordings. Then each in turn, from the most
// important down, gets its long recording if they all still fit.
pub fn arrange(entries: [Entry], is_chosen: [Bool], pauses: Pauses) -> List<Slot> {
  claim are_in_sequence(result)
  claim every slot in result { slot.is_safe(entries, pauses) }

  var versions = List.filled_by(entries.size, i => {
    if is_chosen[i] { entries[i].description.briefest() } else { none }
  })

  var slots = lay_out(entries, versions, pauses) else panic("the chosen descriptions fit")
  by_importance = slots
    .filter(slot => slot.version is :short and entries[slot.index].description.long is not none)
    .sorted_by(slot => -entries[slot.index].description.details.importance)

  for slot in by_importance {
    versions[slot.index] = :long
    match lay_out(entries, versions, pauses) {
      some(fuller) => slots = fuller
      none => versions[slot.index] = :short
    }
  }

  slots
}
