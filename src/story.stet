// What the describers supply.
import json { Json }
import ./timeline { Time }

pub type Label = Text where 1 <= it.char_count() <= 200

// Fitting takes time and memory in proportion to a play's total importance, so the scale is short.
pub type Importance = Int where 1 <= it <= 10

// `position` is the description's place in the story. Positions may have gaps between them.
pub data Details {
  label: Label,
  position: Int,
  importance: Importance,
  earliest_ms: Time,
  latest_ms: Time,
} where earliest_ms < latest_ms, "latest_ms must be after earliest_ms"

pub Details is Json

pub data Description { details: Details }

pub data Entry { id: Text, description: Description }

// Ids rise as descriptions are added, so the one that was added first wins a complete tie.
pub fn in_story_order(take entries: List<Entry>) -> List<Entry> {
  claim is_permutation(result, old entries)
  claim every i in 1..result.size {
    result[i - 1].description.details.position <= result[i].description.details.position
  }

  entries.sort_by(entry => {
    details = entry.description.details
    (details.position, details.earliest_ms, entry.id[..])
  })

  entries
}
