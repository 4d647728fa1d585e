// Extracts the causal thread behind an event.

part thread_proofs

import ./causes { has_its_causes }
import ./change_index { ChangeIndex, is_index_of }
import ./events { Event, the_start }
import ./facts { Fact, anyone }
import ./obstacles { Obstacles }
import ./queries { Query, exact_query_for, queries_covering, query_for }
import ./renewals { Renewals, are_renewals_of, is_renewal }
import ./thread_rules {
  ends_by_deadline, is_history, is_marked, is_obstacle, is_whole, leads_to, needs_ended,
  next_removal, shows, stands_until_removed,
}
import ./worlds { World }

// Marks the events of the outcome's thread. An obstacle's ending comes after the event that shows
// it, so no one pass in order could find them all. Each is visited once, as it falls due.
pub fn mark_thread<Kind: Key + Copy + Owned, Relation: Key + Copy + Owned>(
  index: ChangeIndex<Relation>,
  renewals: Renewals<Relation>,
  world: World<Kind, Relation>,
  start_date: Int,
  events: [Event<Kind, Relation>],
  outcome: Size,
) -> List<Bool> {
  require outcome < events.size
  proved require is_history(world, events), is_index_of(index, world, events)
  proved require are_renewals_of(renewals, world, start_date, events)
  proved require every id, event in events {
    has_its_causes(world, start_date, events[..id], event)
  }

  claim result.size == outcome + 1
    and result[outcome]
    and is_whole(world, start_date, events, result)
  claim every id, mark in result { mark == leads_to(world, start_date, events, id, outcome) }

  var marks = List.filled(outcome + 1, false), due: List<Size> = [outcome]
  var obstacles = Obstacles<Relation>.new()
  while due.pop() is some(id) {
    invariant marks.size == outcome + 1 and is_found(marks, due, outcome)
    invariant has_nothing_extra(index, world, start_date, events, outcome, obstacles, marks, due)
    invariant is_followed_up(index, world, start_date, events, obstacles, marks, due)

    if marks[id] { continue }
    proof cause_joins(world, start_date, events, outcome, id)
    marks[id] = true
    due.extend(events[id].causes)
    proof needs_a_shape(index, world, start_date, events, id)
    if index.watched_shapes.is_empty() { continue }  // This world has no obstacles to follow.
    follow_obstacles(edit obstacles, edit due, index, renewals, world, start_date, events, id)
  }

  proof nothing_is_missing(index, world, start_date, events, obstacles, marks)
  marks
}

// Notes the event's deadlines and what it shows, and adds the endings that they call for to `due`.
fn follow_obstacles<Kind: Key + Copy + Owned, Relation: Key + Copy + Owned>(
  edit obstacles: Obstacles<Relation>,
  edit due: List<Size>,
  index: ChangeIndex<Relation>,
  renewals: Renewals<Relation>,
  world: World<Kind, Relation>,
  start_date: Int,
  events: [Event<Kind, Relation>],
  id: Size,
) {
  proved require id < events.size, is_history(world, events), is_index_of(index, world, events)
  proved require are_renewals_of(renewals, world, start_date, events)
  claim adds_only_from(index, world, start_date, events, id, old obstacles, old due, obstacles, due)
  claim adds_all_from(index, world, start_date, events, id, old obstacles, old due, obstacles, due)

  deadlines = deadlines_of(index, renewals, world, start_date, events, id)
  for at, (query, _) in deadlines {
    invariant every ending: Size {
      due.has(ending)
        == ((old due).has(ending) or any done in deadlines[..at] {
          obstacles.deadline(done.0) == -1
            and is_ending(index, world, events, the_start, done.0, ending)
        })
    }

    // Starting facts come before every event, so their endings needn't wait.
    if obstacles.deadline(query) == -1 { due.append(starting_endings(index, world, events, query)) }
  }

  obstacles.add_deadlines(deadlines, edit due)
  obstacles.add_endings(shown_endings(index, world, events, id), edit due)
}

// Returns queries for the facts that the event needs to have ended, each with its deadline.
fn deadlines_of<Kind: Key + Copy + Owned, Relation: Key + Copy + Owned>(
  index: ChangeIndex<Relation>,
  renewals: Renewals<Relation>,
  world: World<Kind, Relation>,
  start_date: Int,
  events: [Event<Kind, Relation>],
  id: Size,
) -> List<(Query<Relation>, Size)> {
  proved require id < events.size, is_history(world, events), is_index_of(index, world, events)
  proved require are_renewals_of(renewals, world, start_date, events)
  claim every need in result {
    need.0.has_one_of(index.watched_shapes)
      and needs_all_ended(world, start_date, events, id, need.0, need.1)
  }

  claim every fact: Fact<Relation> {
    every deadline: Size {
      if needs_ended(world, start_date, events, id, fact, deadline) {
        any need in result { need.0.covers(fact) and need.1 == deadline }
      }
    }
  }

  obstacles = obstacles_of(index, world, events, id).map(query => (copy query, id))
  renewed = renewal_deadlines(index, renewals, world, start_date, events, id)
  obstacles + renewed
}

fn renewal_deadlines<Kind: Key + Copy + Owned, Relation: Key + Copy + Owned>(
  index: ChangeIndex<Relation>,
  renewals: Renewals<Relation>,
  world: World<Kind, Relation>,
  start_date: Int,
  events: [Event<Kind, Relation>],
  id: Size,
) -> List<(Query<Relation>, Size)> {
  proved require id < events.size, is_index_of(index, world, events)
  proved require are_renewals_of(renewals, world, start_date, events)
  claim every need in result {
    need.0.has_one_of(index.watched_shapes)
      and needs_all_ended(world, start_date, events, id, need.0, need.1)
  }

  claim every fact: Fact<Relation> {
    every cause: Size {
      if is_renewal(world, start_date, events[..id], events[id], fact, cause) {
        any need in result { need.0.covers(fact) and need.1 == cause }
      }
    }
  }

  var needs = List<(Query<Relation>, Size)>()
  listed = renewals.get(id) else return needs
  for at, (fact, cause) in listed {
    invariant every need in needs {
      need.0.has_one_of(index.watched_shapes)
        and needs_all_ended(world, start_date, events, id, need.0, need.1)
    }

    invariant every done in listed[..at] {
      any need in needs { need.0.covers(done.0) and need.1 == done.1 }
    }

    prove is_renewal(world, start_date, events[..id], events[id], fact, cause)
    query = exact_query_for(fact)
    prove query.has_one_of(index.watched_shapes)
    needs.push((query, cause))
  }

  needs
}

// Returns a query for each `lacks` of `anyone` that the event has.
fn obstacles_of<Kind: Key + Copy + Owned, Relation: Key + Copy + Owned>(
  index: ChangeIndex<Relation>,
  world: World<Kind, Relation>,
  events: [Event<Kind, Relation>],
  id: Size,
) -> List<Query<Relation>> {
  proved require id < events.size, is_history(world, events), is_index_of(index, world, events)
  claim every query in result {
    query.has_one_of(index.watched_shapes) and every fact: Fact<Relation> {
      if query.covers(fact) { is_obstacle(world, events[id], fact) }
    }
  }

  claim every fact: Fact<Relation> {
    if is_obstacle(world, events[id], fact) {
      any query in result { query.covers(fact) }
    }
  }

  event = events[id]
  conditions = world.templates[event.kind].conditions
  var queries = List<Query<Relation>>()
  for at, condition in conditions {
    invariant every done in conditions[..at] {
      every fact: Fact<Relation> {
        if done is :lacks(pattern)
            and pattern.roles.has(anyone)
            and pattern.describes(event.cast, fact) {
          any query in queries { query.covers(fact) }
        }
      }
    }

    if condition is :lacks(pattern) and pattern.roles.has(anyone) {
      // Stated, since the search takes long to find it.
      prove index.is_ready_for(condition)
        and every role in pattern.roles { event.cast.has(role) == (role != anyone) }
      queries.push(query_for(pattern, event.cast))
    }
  }

  queries
}

// Returns the first removal of each starting fact that the query covers.
fn starting_endings<Kind: Key + Copy + Owned, Relation: Key + Copy + Owned>(
  index: ChangeIndex<Relation>,
  world: World<Kind, Relation>,
  events: [Event<Kind, Relation>],
  query: Query<Relation>,
) -> List<Size> {
  proved require is_history(world, events), is_index_of(index, world, events)
  claim every ending: Size {
    result.has(ending) == is_ending(index, world, events, the_start, query, ending)
  }

  var endings = List<Size>()
  facts = index.starting_facts_under(query)
  for at, fact in facts {
    invariant every ending: Size {
      endings.has(ending)
        == any done in facts[..at] { next_removal(events, done, the_start) == ending }
    }

    if ending_of(index, world, events, the_start, fact) is some(ending) { endings.push(ending) }
  }

  endings
}

// Returns the next removal of each fact that the event shows, with each watched query for it.
fn shown_endings<Kind: Key + Copy + Owned, Relation: Key + Copy + Owned>(
  index: ChangeIndex<Relation>,
  world: World<Kind, Relation>,
  events: [Event<Kind, Relation>],
  id: Size,
) -> List<(Query<Relation>, Size)> {
  proved require id < events.size, is_history(world, events), is_index_of(index, world, events)
  claim every query: Query<Relation> {
    every ending: Size {
      result.has((query, ending)) == is_ending(index, world, events, id, query, ending)
    }
  }

  var endings = List<(Query<Relation>, Size)>()
  facts = shown_by(world, events, id)
  for at, fact in facts {
    invariant every query: Query<Relation> {
      every ending: Size {
        endings.has((query, ending))
          == (query.has_one_of(index.watched_shapes) and any done in facts[..at] {
            query.covers(done) and next_removal(events, done, id) == ending
          })
      }
    }

    queries = queries_covering(fact, index.watched_shapes)
    if not queries.is_empty() and ending_of(index, world, events, id, fact) is some(ending) {
      endings.append(queries.map(query => (copy query, ending)))
    }
  }

  endings
}

// Returns each fact that the event has an `adds` for, even one that was true already.
fn shown_by<Kind: Key + Copy + Owned, Relation: Key + Copy + Owned>(
  world: World<Kind, Relation>,
  events: [Event<Kind, Relation>],
  id: Size,
) -> List<Fact<Relation>> {
  proved require id < events.size, is_history(world, events)
  claim every fact: Fact<Relation> { result.has(fact) == shows(world, events, id, fact) }

  event = events[id]
  world.templates[event.kind].effects.filter_map(effect => {
    :adds(pattern) = effect else return none
    pattern.filled_by(event.cast)
  })
}

// A fact is true once it has been shown, so its next change is its removal.
fn ending_of<Kind: Key + Copy + Owned, Relation: Key + Copy + Owned>(
  index: ChangeIndex<Relation>,
  world: World<Kind, Relation>,
  events: [Event<Kind, Relation>],
  since: Int,
  fact: Fact<Relation>,
) -> Size? {
  proved require is_history(world, events), is_index_of(index, world, events)
  proved require shows(world, events, since, fact)
  claim result == next_removal(events, fact, since) by {
    if result is some(id) { stands_until_removed(world, events, since, fact, id) }
  }

  index.next_change_to(fact, since)
}
