// Keeps what made each event's facts young enough. An event's `causes` don't say which condition
// each one is for, and by the time of a thread the facts that would tell may have ended.

import ./causes { added_oldest_match }
import ./events { Event }
import ./facts { Cast, Fact }
import ./templates { Condition }
import ./worlds { World }

// For each event that has any, its renewals: some facts, and the events that made them true.
pub type Renewals<Relation: Key + Copy + Owned> = Map<Size, List<(Fact<Relation>, Size)>>

// The event has a `holds` with a greatest age and this cause, which made this matching fact true.
pub spec fn is_renewal<Kind: Key + Copy + Owned, Relation: Key + Copy + Owned>(
  world: World<Kind, Relation>,
  start_date: Int,
  earlier: [Event<Kind, Relation>],
  event: Event<Kind, Relation>,
  fact: Fact<Relation>,
  cause: Int,
) -> Bool {
  template = world.templates.get(event.kind) else return false
  any condition in template.conditions {
    renews(world, start_date, earlier, condition, event.cast, event.date, fact, cause)
  }
}

pub spec fn renews<Kind: Key + Copy + Owned, Relation: Key + Copy + Owned>(
  world: World<Kind, Relation>,
  start_date: Int,
  earlier: [Event<Kind, Relation>],
  condition: Condition<Relation>,
  cast: Cast,
  date: Int,
  fact: Fact<Relation>,
  cause: Int,
) -> Bool {
  condition is :holds(pattern)
    and pattern.max_age is not none
    and added_oldest_match(world, start_date, earlier, pattern, cast, date, cause)
    and 0 <= cause < earlier.size
    and earlier[cause].added.has(fact)
    and pattern.describes(cast, fact)
}

pub spec fn are_renewals_of<Kind: Key + Copy + Owned, Relation: Key + Copy + Owned>(
  renewals: Renewals<Relation>,
  world: World<Kind, Relation>,
  start_date: Int,
  events: [Event<Kind, Relation>],
) -> Bool {
  (every id, _ in renewals { id < events.size }) and every id, event in events {
    every fact: Fact<Relation> {
      every cause: Size {
        (renewals.get(id) is some(listed) and listed.has((fact, cause)))
          == is_renewal(world, start_date, events[..id], event, fact, cause)
      }
    }
  }
}

// Only the last event's renewals are new, so only they have to be checked.
pub proof fn renewals_stay_right<Kind: Key + Copy + Owned, Relation: Key + Copy + Owned>(
  before: Renewals<Relation>,
  after: Renewals<Relation>,
  world: World<Kind, Relation>,
  start_date: Int,
  events: [Event<Kind, Relation>],
  last: Size,
) {
  require events.size == last + 1, are_renewals_of(before, world, start_date, events[..last])
  require every id: Size { id == last or after.get(id) == before.get(id) }
  require every fact: Fact<Relation> {
    every cause: Size {
      (after.get(last) is some(listed) and listed.has((fact, cause)))
        == is_renewal(world, start_date, events[..last], events[last], fact, cause)
    }
  }

  claim are_renewals_of(after, world, start_date, events)
}
