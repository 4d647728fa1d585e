// What a thread has, and what follows from that. Nothing here runs.

import ./events { Event, can_follow, is_true_after, the_start }
import ./facts { Fact, anyone }
import ./renewals { is_renewal }
import ./worlds { World }

// The event is in every whole set that has the outcome, and so in the smallest.
pub spec fn leads_to<Kind: Key + Copy + Owned, Relation: Key + Copy + Owned>(
  world: World<Kind, Relation>,
  start_date: Int,
  events: [Event<Kind, Relation>],
  id: Int,
  outcome: Int,
) -> Bool {
  opaque

  every marks: List<Bool> {
    if is_marked(marks, outcome) and is_whole(world, start_date, events, marks) {
      is_marked(marks, id)
    }
  }
}

pub spec fn is_marked(marks: [Bool], id: Int) -> Bool { 0 <= id < marks.size and marks[id] }

// The marked events have their causes. And wherever they or the starting facts show a fact that
// one of them needs to have ended, they have the event that ended it.
pub spec fn is_whole<Kind: Key + Copy + Owned, Relation: Key + Copy + Owned>(
  world: World<Kind, Relation>,
  start_date: Int,
  events: [Event<Kind, Relation>],
  marks: [Bool],
) -> Bool {
  every id, event in events {
    if is_marked(marks, id) {
      (every cause in event.causes { is_marked(marks, cause) }) and every fact: Fact<Relation> {
        every deadline: Size {
          every since in the_start..deadline {
            if needs_ended(world, start_date, events, id, fact, deadline)
                and (since == the_start or is_marked(marks, since))
                and shows(world, events, since, fact)
                and next_removal(events, fact, since) is some(ending) {
              is_marked(marks, ending)
            }
          }
        }
      }
    }
  }
}

// The event needs the fact to have ended by the deadline. That's the event itself if it lacks the
// fact, or the cause that made the fact young enough for it.
pub spec fn needs_ended<Kind: Key + Copy + Owned, Relation: Key + Copy + Owned>(
  world: World<Kind, Relation>,
  start_date: Int,
  events: [Event<Kind, Relation>],
  id: Int,
  fact: Fact<Relation>,
  deadline: Int,
) -> Bool {
  opaque

  event = events.get(id) else return false
  (deadline == id and is_obstacle(world, event, fact))
    or is_renewal(world, start_date, events[..id], event, fact, deadline)
}

// The event has a `lacks` of `anyone` that the fact matches.
pub spec fn is_obstacle<Kind: Key + Copy + Owned, Relation: Key + Copy + Owned>(
  world: World<Kind, Relation>,
  event: Event<Kind, Relation>,
  fact: Fact<Relation>,
) -> Bool {
  template = world.templates.get(event.kind) else return false
  any condition in template.conditions {
    condition is :lacks(pattern)
      and pattern.roles.has(anyone)
      and pattern.describes(event.cast, fact)
  }
}

// The event has an `adds` for the fact, even if that was true already. The start shows each
// starting fact.
pub spec fn shows<Kind: Key + Copy + Owned, Relation: Key + Copy + Owned>(
  world: World<Kind, Relation>,
  events: [Event<Kind, Relation>],
  id: Int,
  fact: Fact<Relation>,
) -> Bool {
  if id == the_start { return world.starting_facts.has(fact) }
  event = events.get(id) else return false
  world.templates.get(event.kind) is some(template) and template.adds(event.cast, fact)
}

// The first event after `since` that removed the fact.
pub spec fn next_removal<Kind: Key + Copy + Owned, Relation: Key + Copy + Owned>(
  events: [Event<Kind, Relation>],
  fact: Fact<Relation>,
  since: Int,
) -> Int? {
  claim if result is some(id) {
    0 <= id < events.size and id > since and events[id].removed.has(fact)
  }

  claim every id, event in events {
    if id > since and event.removed.has(fact) { result is some(first) and first <= id }
  }

  last = try events.last()
  if next_removal(events[..events.size - 1], fact, since) is some(id) { return id }
  if events.size - 1 > since and last.removed.has(fact) { events.size - 1 } else { none }
}

pub spec fn is_history<Kind: Key + Copy + Owned, Relation: Key + Copy + Owned>(
  world: World<Kind, Relation>,
  events: [Event<Kind, Relation>],
) -> Bool {
  every id, event in events { event.id == id and can_follow(world, events[..id], event) }
}

// A fact that's shown is true until its next removal, so nothing else changes it first.
pub proof fn stands_until_removed<Kind: Key + Copy + Owned, Relation: Key + Copy + Owned>(
  world: World<Kind, Relation>,
  events: [Event<Kind, Relation>],
  since: Int,
  fact: Fact<Relation>,
  until: Int,
) {
  require is_history(world, events), shows(world, events, since, fact), since < until <= events.size
  decreases until
  claim is_true_after(world.starting_facts, events[..until], fact)
    or (next_removal(events, fact, since) is some(ending) and ending < until)

  if until - 1 > since { stands_until_removed(world, events, since, fact, until - 1) }
}

// The deadline itself can be the ending only if it's a cause that ends the fact and adds it again.
pub proof fn ends_by_deadline<Kind: Key + Copy + Owned, Relation: Key + Copy + Owned>(
  world: World<Kind, Relation>,
  start_date: Int,
  events: [Event<Kind, Relation>],
  since: Int,
  fact: Fact<Relation>,
  id: Int,
  deadline: Int,
) {
  require is_history(world, events), shows(world, events, since, fact), since < deadline
  require needs_ended(world, start_date, events, id, fact, deadline)
  claim next_removal(events, fact, since) is some(ending) and ending <= deadline and ending < id

  stands_until_removed(world, events, since, fact, deadline)
}
