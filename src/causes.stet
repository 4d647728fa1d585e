// What it means for an earlier event to have made a condition hold. Nothing here runs.

import ./events { Event, last_change }
import ./facts { Cast, Fact, Pattern }
import ./limits { is_of_age }
import ./templates { Condition }
import ./worlds { World }

pub spec fn has_its_causes<Kind: Key + Copy + Owned, Relation: Key + Copy + Owned>(
  world: World<Kind, Relation>,
  start_date: Int,
  earlier: [Event<Kind, Relation>],
  event: Event<Kind, Relation>,
) -> Bool {
  template = world.templates.get(event.kind) else return false
  every id: Size {
    event.causes.has(id) == any condition in template.conditions {
      is_cause(world, start_date, earlier, condition, event.cast, event.date, id)
    }
  }
}

// Of the facts that now match the pattern and are within its ages, this event added the one that
// has stood the longest. So it's false for every event if one of those facts has stood from the
// start.
pub spec fn added_oldest_match<Kind: Key + Copy + Owned, Relation: Key + Copy + Owned>(
  world: World<Kind, Relation>,
  start_date: Int,
  events: [Event<Kind, Relation>],
  pattern: Pattern<Relation>,
  cast: Cast,
  date: Int,
  id: Int,
) -> Bool {
  (any fact: Fact<Relation> {
    is_of_age(world, start_date, events, pattern, cast, date, fact)
      and last_change(events, fact) == id
  })
    and every fact: Fact<Relation> {
      if is_of_age(world, start_date, events, pattern, cast, date, fact) {
        last_change(events, fact) is some(since) and since >= id
      }
    }
}

pub spec fn removed_last_match<Kind: Key + Copy + Owned, Relation: Key + Copy + Owned>(
  events: [Event<Kind, Relation>],
  pattern: Pattern<Relation>,
  cast: Cast,
  id: Int,
) -> Bool {
  0 <= id < events.size
    and (any fact in events[id].removed { pattern.describes(cast, fact) })
    and every later in id + 1..events.size {
      every fact in events[later].removed { not pattern.describes(cast, fact) }
    }
}

pub spec fn is_cause<Kind: Key + Copy + Owned, Relation: Key + Copy + Owned>(
  world: World<Kind, Relation>,
  start_date: Int,
  events: [Event<Kind, Relation>],
  condition: Condition<Relation>,
  cast: Cast,
  date: Int,
  id: Int,
) -> Bool {
  match condition {
    :holds(pattern) => added_oldest_match(world, start_date, events, pattern, cast, date, id)
    :lacks(pattern) => removed_last_match(events, pattern, cast, id)
  }
}
