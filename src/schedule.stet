// Gives each chosen description a recording and a time to start.
import ./story { Description, Entry, Version }
import ./timeline { Pauses, Time }

// `index` says which of the story's entries plays.
pub data Slot { index: Size, version: Version, start_ms: Time, end_ms: Time }

// The slot is as long as its recording, is clear of dialogue, and is within the time when its
// description makes sense.
pub spec fn Slot.is_safe(self, entries: [Entry], pauses: Pauses) -> Bool {
  entry = entries.get(@index) else return false
  recording = entry.description.recording(@version) else return false
  details = entry.description.details
  @end_ms == @start_ms + recording.duration_ms
    and pauses.is_silent(@start_ms, @end_ms)
    and details.earliest_ms <= @start_ms
    and @end_ms <= details.latest_ms
}

// No two slots overlap, share a description or are out of story order.
pub spec fn are_in_sequence(slots: [Slot]) -> Bool {
  every j, later in slots {
    every i in 0..j {
      slots[i].index < later.index and slots[i].end_ms <= later.start_ms
    }
  }
}

// These slots could be played at a performance, without breaking any rule.
pub spec fn are_playable(slots: [Slot], entries: [Entry], pauses: Pauses) -> Bool {
  are_in_sequence(slots) and every slot in slots { slot.is_safe(entries, pauses) }
}

pub spec fn plays(slots: [Slot], index: Int) -> Bool {
  any slot in slots { slot.index == index }
}

// The total importance of what plays.
pub spec fn value_of(slots: [Slot], entries: [Entry]) -> Int {
  slots.sum(slot => entries.get(slot.index)?.description.details.importance else 0)
}

// Starts each entry that has a version as soon as it can. Returns none if they don't all fit.
fn lay_out(entries: [Entry], versions: [Version?], pauses: Pauses) -> List<Slot>? {
  claim if result is some(laid_out) {
    are_playable(laid_out, entries, pauses)
      and every i in 0..entries.size { plays(laid_out, i) == (versions.get(i) is some(some(_))) }
  }

  var slots = List<Slot>(), free_at: Time = 0
  for index, entry in entries {
    invariant every slot in slots { slot.index < index and slot.end_ms <= free_at }
    invariant every i in 0..index { plays(slots, i) == (versions.get(i) is some(some(_))) }

    version = versions[index] else continue
    length = entry.description.duration(version) else panic("only recorded versions are laid out")
    details = entry.description.details
    start_ms = try pauses.first_start(length, max(free_at, details.earliest_ms), details.latest_ms)
    free_at = start_ms + length
    slots.push(Slot { index, version, start_ms, end_ms: free_at })
  }

  slots
}

// The chosen entries have to fit with their briefest recordings. Then each in turn, from the most
// important down, gets its long recording if they all still fit.
pub fn arrange(entries: [Entry], is_chosen: [Bool], pauses: Pauses) -> List<Slot> {
  proved require is_chosen.size == entries.size
  claim are_playable(result, entries, pauses)
  claim every i, entry in entries {
    plays(result, i) == (is_chosen[i] and entry.description.briefest() is not none)
  }

  var versions = List.filled_by(entries.size, i => {
    if is_chosen[i] { entries[i].description.briefest() } else { none }
  })

  var slots = lay_out(entries, versions, pauses) else panic("the chosen descriptions fit")
  by_importance = slots
    .filter(slot => slot.version is :short and entries[slot.index].description.long is not none)
    .sorted_by(slot => -entries[slot.index].description.details.importance)

  for slot in by_importance {
    invariant versions.size == entries.size and are_playable(slots, entries, pauses)
    invariant every i, entry in entries {
      plays(slots, i) == (versions[i] is not none)
        and (versions[i] is not none) == (is_chosen[i] and entry.description.briefest() is not none)
    }

    versions[slot.index] = :long
    match lay_out(entries, versions, pauses) {
      some(fuller) => slots = fuller
      none => versions[slot.index] = :short
    }
  }

  slots
}
