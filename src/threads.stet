// Extracts the causal thread behind an event.

import ./causes { ChangeIndex }
import ./events { Event }
import ./facts { Fact, anyone }
import ./obstacles { Obstacles }
import ./queries { queries_covering, query_for }
import ./worlds { World }

// The smallest set that has the outcome and is whole has this event.
pub spec fn leads_to<Kind: Key + Copy + Owned, Relation: Key + Copy + Owned>(
  world: World<Kind, Relation>,
  events: [Event<Kind, Relation>],
  id: Int,
  outcome: Int,
) -> Bool {
  every marks: List<Bool> {
    if is_marked(marks, outcome) and is_whole(world, events, marks) { is_marked(marks, id) }
  }
}

spec fn is_marked(marks: [Bool], id: Int) -> Bool { 0 <= id < marks.size and marks[id] }

// The marked events have their causes. And wherever they or the starting facts show an obstacle to
// one of them, they have the event that ended it.
spec fn is_whole<Kind: Key + Copy + Owned, Relation: Key + Copy + Owned>(
  world: World<Kind, Relation>,
  events: [Event<Kind, Relation>],
  marks: [Bool],
) -> Bool {
  every id, event in events {
    if is_marked(marks, id) {
      (every cause in event.causes { is_marked(marks, cause) }) and every fact: Fact<Relation> {
        every since in -1..id {
          if is_obstacle(world, event, fact)
              and (since == -1 or is_marked(marks, since))
              and shows(world, events, since, fact)
              and next_removal(events, fact, since) is some(ending) {
            is_marked(marks, ending)
          }
        }
      }
    }
  }
}

// The event has a `lacks` of `anyone` that the fact matches.
spec fn is_obstacle<Kind: Key + Copy + Owned, Relation: Key + Copy + Owned>(
  world: World<Kind, Relation>,
  event: Event<Kind, Relation>,
  fact: Fact<Relation>,
) -> Bool {
  template = world.templates.get(event.kind) else return false
  any condition in template.conditions {
    condition is :lacks(pattern)
      and pattern.roles.has(anyone)
      and pattern.describes(event.cast, fact)
  }
}

// The event has an `adds` for the fact, even if that was true already. -1 stands for the start.
spec fn shows<Kind: Key + Copy + Owned, Relation: Key + Copy + Owned>(
  world: World<Kind, Relation>,
  events: [Event<Kind, Relation>],
  id: Int,
  fact: Fact<Relation>,
) -> Bool {
  if id == -1 { return world.starting_facts.has(fact) }
  event = events.get(id) else return false
  world.templates.get(event.kind) is some(template) and template.adds(event.cast, fact)
}

// The first event after `since` that removed the fact.
spec fn next_removal<Kind: Key + Copy + Owned, Relation: Key + Copy + Owned>(
  events: [Event<Kind, Relation>],
  fact: Fact<Relation>,
  since: Int,
) -> Int? {
  events.find_where(event => event.id > since and event.removed.has(fact))
}

// Marks the events of the outcome's thread. An obstacle's ending comes after the event that shows
// it, so no one pass in order could find them all. Each is visited once, as it falls due.
pub fn mark_thread<Kind: Key + Copy + Owned, Relation: Key + Copy + Owned>(
  index: ChangeIndex<Relation>,
  world: World<Kind, Relation>,
  events: [Event<Kind, Relation>],
  outcome: Size,
) -> List<Bool> {
  require outcome < events.size
  claim result.size == outcome + 1
  claim every id, mark in result { mark == leads_to(world, events, id, outcome) }

  var marks = List.filled(outcome + 1, false), due: List<Size> = [outcome]
  var obstacles = Obstacles<Relation>.new()
  while due.pop() is some(id) {
    if marks[id] { continue }
    marks[id] = true
    due.extend(events[id].causes)
    if index.lacked_shapes.is_empty() { continue }  // This world has no obstacles to follow.
    add_lacks(edit obstacles, edit due, index, world, events[id])
    add_endings(edit obstacles, edit due, index, world, events[id])
  }

  marks
}

// Notes each `lacks` of `anyone` that the event has. The first of a kind makes the starting facts
// in its way due to end.
fn add_lacks<Kind: Key + Copy + Owned, Relation: Key + Copy + Owned>(
  edit obstacles: Obstacles<Relation>,
  edit due: List<Size>,
  index: ChangeIndex<Relation>,
  world: World<Kind, Relation>,
  event: Event<Kind, Relation>,
) {
  for condition in world.templates[event.kind].conditions {
    if condition is :lacks(pattern) and pattern.roles.has(anyone) {
      query = query_for(pattern, event.cast)
      if obstacles.deadline(query) is none {
        for fact in index.starting_facts_under(query) {
          due.push(index.next_change_to(fact, -1) else panic("a fact that's lacked has ended"))
        }
      }

      obstacles.add_lack(query, event.id, edit due)
    }
  }
}

// Notes how each fact that the event shows came to end, if it could be an obstacle.
fn add_endings<Kind: Key + Copy + Owned, Relation: Key + Copy + Owned>(
  edit obstacles: Obstacles<Relation>,
  edit due: List<Size>,
  index: ChangeIndex<Relation>,
  world: World<Kind, Relation>,
  event: Event<Kind, Relation>,
) {
  for effect in world.templates[event.kind].effects {
    :adds(pattern) = effect else continue
    fact = pattern.filled_by(event.cast) else panic("a cast fills every role that an effect has")
    for query in queries_covering(fact, index.lacked_shapes) {
      // The event leaves the fact true, so its next change is its removal.
      ending = index.next_change_to(fact, event.id) else break
      obstacles.add_ending(query, ending, edit due)
    }
  }
}
