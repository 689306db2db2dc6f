// Gives each chosen description a recording and a time to start.
part proofs/schedule

import ./story { Description, Entry, Version }
import ./timeline { Pauses, Time }

// `index` says which of the story's entries plays.
pub data Slot { index: Size, version: Version, start_ms: Time, end_ms: Time }

// The slot is as long as its recording, is clear of dialogue, and is within the time when its
// description makes sense.
pub spec fn Slot.is_safe(self, entries: [Entry], pauses: Pauses) -> Bool {
  entry = entries.get(@index) else return false
  recording = entry.description.recording(@version) else return false
  @end_ms == @start_ms + recording.duration_ms
    and pauses.is_silent(@start_ms, @end_ms)
    and entry.makes_sense(@start_ms, @end_ms)
}

// No two slots overlap, share a description or are out of story order.
pub spec fn are_in_sequence(slots: [Slot]) -> Bool {
  every j, later in slots {
    every i in 0..j {
      slots[i].index < later.index and slots[i].end_ms <= later.start_ms
    }
  }
}

// These slots could be played at a performance, without breaking any rule.
pub spec fn are_playable(slots: [Slot], entries: [Entry], pauses: Pauses) -> Bool {
  are_in_sequence(slots) and every slot in slots { slot.is_safe(entries, pauses) }
}

pub spec fn plays(slots: [Slot], index: Int) -> Bool {
  any slot in slots { slot.index == index }
}

pub spec fn can_all_play(is_chosen: [Bool], entries: [Entry], pauses: Pauses) -> Bool {
  any slots: List<Slot> {
    are_playable(slots, entries, pauses)
      and every i, is_in in is_chosen { plays(slots, i) == is_in }
  }
}

// The total importance of what plays.
pub spec fn value_of(slots: [Slot], entries: [Entry]) -> Int {
  slots.sum(slot => entries.get(slot.index)?.description.details.importance else 0)
}

// Each slot has the first start that's after its event and the slot before it, and is clear of
// dialogue.
pub spec fn start_early(slots: [Slot], entries: [Entry], pauses: Pauses) -> Bool {
  every k, slot in slots {
    every sooner: Time {
      if sooner < slot.start_ms and entries.get(slot.index) is some(entry) {
        (entry.window is some(window) and sooner < window.earliest_ms)
          or (k > 0 and sooner < slots[k - 1].end_ms)
          or not pauses.is_silent(sooner, sooner + slot.end_ms - slot.start_ms)
      }
    }
  }
}

pub spec fn plays_long(slots: [Slot], index: Int) -> Bool {
  any slot in slots { slot.index == index and slot.version is :long }
}

// Whether entry `i` is offered its long recording before entry `j` is.
pub spec fn outranks(entries: [Entry], i: Int, j: Int) -> Bool {
  importance = entries.get(i)?.description.details.importance else 0
  other = entries.get(j)?.description.details.importance else 0
  importance > other or (importance == other and i < j)
}

// The only way to play the same descriptions, with the long recording of one that doesn't have it
// here, is to take the long recording from one that outranks it.
pub spec fn share_spare_room(slots: [Slot], entries: [Entry], pauses: Pauses) -> Bool {
  every other: List<Slot>, index: Size {
    if are_playable(other, entries, pauses)
        and (every i in 0..entries.size { plays(other, i) == plays(slots, i) })
        and plays_long(other, index)
        and not plays_long(slots, index) {
      any i in 0..entries.size {
        outranks(entries, i, index) and plays_long(slots, i) and not plays_long(other, i)
      }
    }
  }
}

// Starts each entry that has a version as soon as it can. Returns none if they don't all fit.
fn lay_out(entries: [Entry], versions: [Version?], pauses: Pauses) -> List<Slot>? {
  proved require are_recorded(versions, entries)
  claim if result is some(laid_out) {
    are_playable(laid_out, entries, pauses)
      and start_early(laid_out, entries, pauses)
      and play_versions(laid_out, versions)
  }

  claim every other: List<Slot> {
    if has_room_for(other, versions, entries, pauses) { result is not none }
  }

  var slots = List<Slot>(), free_at: Time = 0
  for index, entry in entries {
    invariant every slot in slots {
      slot.index < index and slot.end_ms <= free_at and versions[slot.index] == slot.version
    }

    invariant free_at == (slots.last()?.end_ms else 0) and start_early(slots, entries, pauses)
    invariant every other: List<Slot> {
      if has_room_for(other, versions, entries, pauses) {
        every slot in other { slot.index < index or free_at <= slot.start_ms }
      }
    }

    version = versions[index] else continue
    length = entry.description.duration(version) else panic("only recorded versions are laid out")
    (earliest, latest) = entry.usable_time()
    start_ms = try pauses.first_start(length, max(free_at, earliest), latest)
    free_at = start_ms + length
    slots.push(Slot { index, version, start_ms, end_ms: free_at })
  }

  slots
}

// The chosen entries have to fit with their briefest recordings. Then each in turn, from the most
// important down, gets its long recording if they all still fit.
pub fn arrange(entries: [Entry], is_chosen: [Bool], pauses: Pauses) -> List<Slot> {
  proved require is_chosen.size == entries.size and can_all_play(is_chosen, entries, pauses)
  claim are_playable(result, entries, pauses)
  claim every i in 0..entries.size { plays(result, i) == is_chosen[i] }
  claim start_early(result, entries, pauses)
  claim share_spare_room(result, entries, pauses)

  var versions = List.filled_by(entries.size, i => {
    if is_chosen[i] { entries[i].description.briefest() } else { none }
  })

  spec briefest = versions
  proof briefest_have_room(is_chosen, briefest, entries, pauses)
  var slots = lay_out(entries, versions, pauses) else panic("the chosen descriptions fit")
  by_importance = slots
    .filter(slot => slot.version is :short and entries[slot.index].description.long is not none)
    .sorted_by(slot => -entries[slot.index].description.details.importance)

  prove every slot in by_importance {
    slot.index < entries.size and may_lengthen(entries, briefest, slot.index)
  }

  prove every slot in slots {
    if may_lengthen(entries, briefest, slot.index) { plays(by_importance, slot.index) }
  }

  prove every k, later in by_importance {
    every j in 0..k { outranks(entries, by_importance[j].index, later.index) }
  }

  for done, slot in by_importance {
    // Each that has had its turn is long, or could only be at the cost of one that outranks it.
    invariant have_had_turns(by_importance, done, briefest, versions, entries, pauses)

    spec before = versions
    versions[slot.index] = :long
    match lay_out(entries, versions, pauses) {
      some(fuller) => slots = fuller
      none => versions[slot.index] = :short
    }

    proof turn_is_taken(by_importance, done, briefest, before, versions, entries, pauses)
  }

  proof turns_share_room(by_importance, briefest, versions, slots, entries, pauses)
  slots
}
