// Why offering each description its long recording in turn shares the spare room by rank.
part of schedule

spec fn are_recorded(versions: [Version?], entries: [Entry]) -> Bool {
  versions.size == entries.size and every i, entry in entries {
    if versions[i] is some(version) { entry.description.recording(version) is not none }
  }
}

// The slots play these versions, and nothing else.
spec fn play_versions(slots: [Slot], versions: [Version?]) -> Bool {
  (every slot in slots {
    slot.index < versions.size and versions[slot.index] == slot.version
  }) and every i, version in versions { plays(slots, i) == (version is not none) }
}

// The slots are playable, and each of these versions is no longer than its description's slot.
spec fn has_room_for(
  slots: [Slot],
  versions: [Version?],
  entries: [Entry],
  pauses: Pauses,
) -> Bool {
  are_playable(slots, entries, pauses) and every i, entry in entries {
    if versions.get(i) is some(some(version))
        and entry.description.duration(version) is some(length) {
      any slot in slots { slot.index == i and slot.start_ms + length <= slot.end_ms }
    }
  }
}

proof fn briefest_have_room(
  is_chosen: [Bool],
  briefest: [Version?],
  entries: [Entry],
  pauses: Pauses,
) {
  require is_chosen.size == entries.size,
    briefest.size == entries.size,
    can_all_play(is_chosen, entries, pauses)
  require every i, entry in entries {
    briefest[i] == if is_chosen[i] { entry.description.briefest() } else { none }
  }

  claim any slots: List<Slot> { has_room_for(slots, briefest, entries, pauses) }
  claim every i, version in briefest { (version is not none) == is_chosen[i] }
}

spec fn may_lengthen(entries: [Entry], briefest: [Version?], index: Int) -> Bool {
  briefest.get(index) is some(some(:short))
    and entries.get(index) is some(entry)
    and entry.description.long is not none
}

// `queue` has each entry that may be lengthened, in order of rank.
spec fn is_queue(queue: [Slot], briefest: [Version?], entries: [Entry]) -> Bool {
  briefest.size == entries.size
    and (every i, entry in entries {
      briefest[i] is none or briefest[i] == entry.description.briefest()
    })
    and (every slot in queue { may_lengthen(entries, briefest, slot.index) })
    and (every i in 0..entries.size {
      if may_lengthen(entries, briefest, i) { plays(queue, i) }
    })
    and every k, later in queue {
      every j in 0..k { outranks(entries, queue[j].index, later.index) }
    }
}

// Entry `index` can only have its long recording at the cost of one that outranks it.
spec fn is_crowded_out(index: Int, versions: [Version?], entries: [Entry], pauses: Pauses) -> Bool {
  every other: List<Slot> {
    if are_playable(other, entries, pauses)
        and (every i, version in versions { plays(other, i) == (version is not none) })
        and plays_long(other, index) {
      any i, version in versions {
        outranks(entries, i, index) and version is some(:long) and not plays_long(other, i)
      }
    }
  }
}

// The first `done` in the queue have their long recordings or are crowded out, and nothing else
// has changed.
spec fn have_had_turns(
  queue: [Slot],
  done: Int,
  briefest: [Version?],
  versions: [Version?],
  entries: [Entry],
  pauses: Pauses,
) -> Bool {
  versions.size == briefest.size
    and (every i, version in versions {
      version == briefest[i]
        or (version is some(:long) and any k, slot in queue { k < done and slot.index == i })
    })
    and every k, slot in queue {
      k >= done
        or versions.get(slot.index) is some(some(:long))
        or is_crowded_out(slot.index, versions, entries, pauses)
    }
}

proof fn refused_is_crowded_out(
  index: Size,
  versions: [Version?],
  entries: [Entry],
  pauses: Pauses,
) {
  require versions.size == entries.size, index < entries.size, versions[index] is not none
  require every i, version in versions {
    version is none
      or version == entries[i].description.briefest()
      or (version is some(:long) and outranks(entries, i, index))
  }

  spec longer = versions.with_item_at(index, some(Version.long))

  require every other: List<Slot> { not has_room_for(other, longer, entries, pauses) }

  claim is_crowded_out(index, versions, entries, pauses)
}

proof fn turn_is_taken(
  queue: [Slot],
  done: Size,
  briefest: [Version?],
  before: [Version?],
  after: [Version?],
  entries: [Entry],
  pauses: Pauses,
) {
  require is_queue(queue, briefest, entries), done < queue.size
  require have_had_turns(queue, done, briefest, before, entries, pauses)

  spec index = queue[done].index
  spec longer = before.with_item_at(index, some(Version.long))

  require after == longer
    or (after == before.with_item_at(index, some(Version.short))
      and every other: List<Slot> { not has_room_for(other, longer, entries, pauses) })

  claim have_had_turns(queue, done + 1, briefest, after, entries, pauses)

  if after != longer { refused_is_crowded_out(index, before, entries, pauses) }
}

proof fn turns_share_room(
  queue: [Slot],
  briefest: [Version?],
  versions: [Version?],
  slots: [Slot],
  entries: [Entry],
  pauses: Pauses,
) {
  require is_queue(queue, briefest, entries), play_versions(slots, versions)
  require have_had_turns(queue, queue.size, briefest, versions, entries, pauses)
  claim share_spare_room(slots, entries, pauses)

  prove every i, entry in entries {
    if versions[i] is some(:short) and entry.description.long is not none {
      is_crowded_out(i, versions, entries, pauses)
    }
  }
}
