// Extracts the causal thread behind an event.

import ./events { Event }

// Marks the outcome and every event that led to it. Causes come earlier, so one pass backward finds
// them all.
pub fn mark_thread<Kind: Key + Copy + Owned, Relation: Key + Copy + Owned>(
  events: [Event<Kind, Relation>],
  outcome: Size,
) -> List<Bool> {
  require outcome < events.size
  proved require every id, event in events {
    every cause in event.causes { cause < id }
  }

  claim result.size == outcome + 1
  claim every id, is_marked in result { is_marked == leads_to(events, id, outcome) }

  var marks = List.filled(outcome + 1, false)
  marks[outcome] = true
  for id in reverse 0..outcome + 1 {
    invariant every at, is_marked in marks {
      is_marked
        == (at == outcome or any later in id..outcome + 1 {
          events[later].causes.has(at) and leads_to(events, later, outcome)
        })
    }

    if marks[id] { mark_all(edit marks, events[id].causes) }
  }

  marks
}

fn mark_all(edit marks: [Bool], ids: [Size]) {
  claim every id, is_marked in marks { is_marked == ((old marks)[id] or ids.has(id)) }

  for id in ids { marks[id] = true }
}

// The event is the outcome, or a cause of an event that leads to it.
pub spec fn leads_to<Kind: Key + Copy + Owned, Relation: Key + Copy + Owned>(
  events: [Event<Kind, Relation>],
  id: Int,
  outcome: Int,
) -> Bool {
  decreases outcome - id

  if not 0 <= id <= outcome < events.size { return false }
  id == outcome or any later in id + 1..outcome + 1 {
    events[later].causes.has(id) and leads_to(events, later, outcome)
  }
}
