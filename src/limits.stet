// What it means for an event to keep its limits. Nothing here runs.

import ./events { Event, is_possible, is_true_after, last_change }
import ./facts { Cast, Fact, Pattern }
import ./templates { Condition }
import ./worlds { World }

pub spec fn is_in_date_order<Kind: Key + Copy + Owned, Relation: Key + Copy + Owned>(
  start_date: Int,
  events: [Event<Kind, Relation>],
) -> Bool {
  every id, event in events {
    start_date <= event.date and every earlier in 0..id { events[earlier].date <= event.date }
  }
}

// The date on which a fact last became true, if it's true after these events.
pub spec fn true_since<Kind: Key + Copy + Owned, Relation: Key + Copy + Owned>(
  world: World<Kind, Relation>,
  start_date: Int,
  events: [Event<Kind, Relation>],
  fact: Fact<Relation>,
) -> Int {
  id = last_change(events, fact) else return start_date - (world.starting_ages.get(fact) else 0)
  events[id].date
}

pub spec fn admits_age<Relation: Key + Copy + Owned>(pattern: Pattern<Relation>, age: Int) -> Bool {
  pattern.is_timeless()
    or (age >= pattern.min_age and if pattern.max_age is some(most) { age <= most })
}

// The fact is true after these events, matches the pattern, and is within its ages on the date.
pub spec fn is_of_age<Kind: Key + Copy + Owned, Relation: Key + Copy + Owned>(
  world: World<Kind, Relation>,
  start_date: Int,
  events: [Event<Kind, Relation>],
  pattern: Pattern<Relation>,
  cast: Cast,
  date: Int,
  fact: Fact<Relation>,
) -> Bool {
  is_true_after(world.starting_facts, events, fact)
    and pattern.describes(cast, fact)
    and admits_age(pattern, date - true_since(world, start_date, events, fact))
}

pub spec fn keeps_limits<Kind: Key + Copy + Owned, Relation: Key + Copy + Owned>(
  world: World<Kind, Relation>,
  start_date: Int,
  events: [Event<Kind, Relation>],
  condition: Condition<Relation>,
  cast: Cast,
  date: Int,
) -> Bool {
  condition.pattern().is_timeless() or match condition {
    :holds(pattern) => any fact: Fact<Relation> {
      is_of_age(world, start_date, events, pattern, cast, date, fact)
    }
    :lacks(pattern) => every event in events {
      every fact in event.removed {
        if pattern.describes(cast, fact) { date - event.date >= pattern.wait }
      }
    }
  }
}

// After these events, the cast keeps all of the template's limits on the date.
pub spec fn is_timely<Kind: Key + Copy + Owned, Relation: Key + Copy + Owned>(
  world: World<Kind, Relation>,
  start_date: Int,
  events: [Event<Kind, Relation>],
  kind: Kind,
  cast: Cast,
  date: Int,
) -> Bool {
  template = world.templates.get(kind) else return false
  every condition in template.conditions {
    keeps_limits(world, start_date, events, condition, cast, date)
  }
}

// After these events, the template can be cast on the date.
pub spec fn can_happen<Kind: Key + Copy + Owned, Relation: Key + Copy + Owned>(
  world: World<Kind, Relation>,
  start_date: Int,
  events: [Event<Kind, Relation>],
  kind: Kind,
  date: Int,
) -> Bool {
  any cast: Cast {
    is_possible(world, events, kind, cast)
      and is_timely(world, start_date, events, kind, cast, date)
  }
}

// After these events, no template that has a weight can be cast on any date from `first` to `last`.
pub spec fn nothing_can_happen<Kind: Key + Copy + Owned, Relation: Key + Copy + Owned>(
  world: World<Kind, Relation>,
  start_date: Int,
  events: [Event<Kind, Relation>],
  first: Int,
  last: Int,
) -> Bool {
  every kind, template in world.templates {
    every date: i128 {
      if template.weight > 0 and first <= date <= last {
        not can_happen(world, start_date, events, kind, date)
      }
    }
  }
}
