// What the stage manager times at a rehearsal.
import json { Json }
import server/store
import ./slug { Slug }
import ./timeline { Pauses, Time }

pub type EventName = Slug

// Something that happens on stage, such as an entrance or a gunshot.
pub data Event { name: EventName, at_ms: Time }
pub Event is Json

pub type EventTimes = Map<EventName, Time>

// The event at this index has the name of an earlier one.
pub data Repeated { index: Int }

// Takes the events in any order.
pub fn times_of(events: [Event]) -> EventTimes {
  claim succeeds == every j, later in events {
    every i in 0..j { events[i].name != later.name }
  }

  claim if succeeds {
    (every event in events { result.get(event.name) == event.at_ms }) and every name, _ in result {
      any event in events { event.name == name }
    }
  }

  var times = Map<EventName, Time>()
  for index, event in events {
    invariant every name, _ in times {
      any i in 0..index { events[i].name == name }
    }

    if times.has(event.name) { fail Repeated { index } }
    times[event.name] = event.at_ms
  }

  times
}

// The pauses and the events are one row, so a play is never fitted to parts of two rehearsals.
pub data Rehearsal { pauses: Pauses, events: EventTimes }

pub Rehearsal is store.Row {
  version = 2
  fn upgrade(take old: Pauses) -> Rehearsal { Rehearsal { pauses: old, events: Map() } }
}

pub fn Rehearsal.empty() -> Rehearsal { Rehearsal { pauses: Pauses.empty(), events: Map() } }

// Events that share a time are in order of name.
pub fn Rehearsal.events_by_time(self) -> List<Event> {
  var events = @events.map((name, at_ms) => Event { name, at_ms })
  events.sort_by(event => (event.at_ms, event.name[..]))
  events
}
