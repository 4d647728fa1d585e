// Finds the earlier event that made a condition hold.

import ./events { Event, is_true_after, last_change }
import ./facts { Cast, Fact, Pattern }
import ./headings { Heading, heading_for, headings_of }
import ./templates { Condition }
import ./worlds { World }

pub spec fn has_its_causes<Kind: Key + Copy + Owned, Relation: Key + Copy + Owned>(
  world: World<Kind, Relation>,
  earlier: [Event<Kind, Relation>],
  event: Event<Kind, Relation>,
) -> Bool {
  template = world.templates.get(event.kind) else return false
  every id: Size {
    event.causes.has(id) == any condition in template.conditions {
      is_cause(world.starting_facts, earlier, condition, event.cast, id)
    }
  }
}

// Of the facts that now match the pattern, this event added the one that has stood the longest. So
// it's false for every event if one of those facts has stood from the start.
spec fn added_oldest_match<Kind: Key + Copy + Owned, Relation: Key + Copy + Owned>(
  start: [Fact<Relation>],
  events: [Event<Kind, Relation>],
  pattern: Pattern<Relation>,
  cast: Cast,
  id: Int,
) -> Bool {
  (any fact: Fact<Relation> {
    is_true_after(start, events, fact)
      and pattern.describes(cast, fact)
      and last_change(events, fact) == id
  })
    and every fact: Fact<Relation> {
      if is_true_after(start, events, fact) and pattern.describes(cast, fact) {
        last_change(events, fact) is some(since) and since >= id
      }
    }
}

spec fn removed_last_match<Kind: Key + Copy + Owned, Relation: Key + Copy + Owned>(
  events: [Event<Kind, Relation>],
  pattern: Pattern<Relation>,
  cast: Cast,
  id: Int,
) -> Bool {
  0 <= id < events.size
    and (any fact in events[id].removed { pattern.describes(cast, fact) })
    and every later in id + 1..events.size {
      every fact in events[later].removed { not pattern.describes(cast, fact) }
    }
}

pub spec fn is_cause<Kind: Key + Copy + Owned, Relation: Key + Copy + Owned>(
  start: [Fact<Relation>],
  events: [Event<Kind, Relation>],
  condition: Condition<Relation>,
  cast: Cast,
  id: Int,
) -> Bool {
  match condition {
    :holds(pattern) => added_oldest_match(start, events, pattern, cast, id)
    :lacks(pattern) => removed_last_match(events, pattern, cast, id)
  }
}

// Says which events changed which facts, so that finding a cause needn't search the whole history.
pub type ChangeIndex<Relation: Key + Copy + Owned> {
  latest: Map<Fact<Relation>, Size> = Map(),

  // The events that removed a fact under each heading, in order.
  removals: Map<Heading<Relation>, List<Size>> = Map(),
}

pub fn ChangeIndex.new() -> ChangeIndex<Relation> { ChangeIndex {} }

pub spec fn is_index_of<Kind: Key + Copy + Owned, Relation: Key + Copy + Owned>(
  index: ChangeIndex<Relation>,
  events: [Event<Kind, Relation>],
) -> Bool {
  (every fact: Fact<Relation> { index.latest.get(fact) == last_change(events, fact) })
    and is_in_order(index.removals)
    and every heading: Heading<Relation> {
      every id: Size {
        is_listed(index.removals, heading, id)
          == (id < events.size and any fact in events[id].removed { heading.covers(fact) })
      }
    }
}

spec fn is_listed<Relation: Key + Copy + Owned>(
  removals: Map<Heading<Relation>, List<Size>>,
  heading: Heading<Relation>,
  id: Size,
) -> Bool {
  removals.get(heading) is some(ids) and ids.has(id)
}

spec fn is_in_order<Relation: Key + Copy + Owned>(
  removals: Map<Heading<Relation>, List<Size>>,
) -> Bool {
  every _, ids in removals {
    every at, id in ids {
      every earlier in 0..at { ids[earlier] <= id }
    }
  }
}

// Adds the last of these events to an index of the others.
pub fn add_last<Kind: Key + Copy + Owned, Relation: Key + Copy + Owned>(
  edit index: ChangeIndex<Relation>,
  events: [Event<Kind, Relation>],
) {
  require not events.is_empty()
  proved require is_index_of(index, events[..events.size - 1])
  claim is_index_of(index, events)

  id = events.size - 1
  note_changes(edit index.latest, events[id].added, id)
  note_changes(edit index.latest, events[id].removed, id)
  for at, fact in events[id].removed {
    invariant is_in_order(index.removals)
    invariant every heading: Heading<Relation> {
      every other: Size {
        is_listed(index.removals, heading, other)
          == (is_listed(old index.removals, heading, other)
            or (other == id and any done in events[id].removed[..at] { heading.covers(done) }))
      }
    }

    note_removal(edit index.removals, fact, id)
  }
}

fn note_changes<Relation: Key + Copy + Owned>(
  edit latest: Map<Fact<Relation>, Size>,
  facts: [Fact<Relation>],
  id: Size,
) {
  claim every fact: Fact<Relation> {
    latest.get(fact) == if facts.has(fact) { some(id) } else { (old latest).get(fact) }
  }

  for fact in facts { latest[fact] = id }
}

fn note_removal<Relation: Key + Copy + Owned>(
  edit removals: Map<Heading<Relation>, List<Size>>,
  fact: Fact<Relation>,
  id: Size,
) {
  proved require is_in_order(removals)
  proved require every heading: Heading<Relation> {
    every other: Size {
      if is_listed(removals, heading, other) { other <= id }
    }
  }

  claim is_in_order(removals)
  claim every heading: Heading<Relation> {
    every other: Size {
      is_listed(removals, heading, other)
        == (is_listed(old removals, heading, other) or (other == id and heading.covers(fact)))
    }
  }

  headings = headings_of(fact)
  for at, heading in headings {
    invariant is_in_order(removals)
    invariant every key: Heading<Relation> {
      every other: Size {
        is_listed(removals, key, other)
          == (is_listed(old removals, key, other) or (other == id and headings[..at].has(key)))
      }
    }

    removals.get_or_insert(heading, []).push(id)
  }
}

// Returns the event that last added or removed the fact.
pub fn ChangeIndex.last_change_to(self, fact: Fact<Relation>) -> Size? { @latest.get(fact) }

// Returns the event that last changed whichever of these facts has gone the longest without a
// change. That's none if one of them has never changed.
pub fn ChangeIndex.oldest_change(self, facts: [Fact<Relation>]) -> Size? {
  claim (result is none)
    == (facts.is_empty() or any fact in facts { @last_change_to(fact) is none })
  claim if result is some(id) {
    (any fact in facts { @last_change_to(fact) == id })
      and every fact in facts { @last_change_to(fact) is some(since) and since >= id }
  }

  var oldest = try @last_change_to(try facts.first())
  for fact in facts { oldest = min(oldest, try @last_change_to(fact)) }
  oldest
}

pub fn last_removal<Kind: Key + Copy + Owned, Relation: Key + Copy + Owned>(
  index: ChangeIndex<Relation>,
  events: [Event<Kind, Relation>],
  pattern: Pattern<Relation>,
  cast: Cast,
) -> Size? {
  proved require is_index_of(index, events)
  claim every id: Size {
    (result == id) == removed_last_match(events, pattern, cast, id)
  }

  // Most patterns name just one fact, which saves going back through its heading's other removals.
  if pattern.filled_by(cast) is some(fact) {
    id = try index.last_change_to(fact)
    if events[id].removed.has(fact) { return id }
  }

  heading = heading_for(pattern, cast)

  // Every event that removed a match is listed under this heading.
  prove every id, event in events {
    every fact in event.removed {
      if pattern.describes(cast, fact) { is_listed(index.removals, heading, id) }
    }
  }

  ids = try index.removals.get(heading)
  ids[try ids.find_last_where(id => events[id].removed.any(fact => pattern.matches(cast, fact)))]
}
