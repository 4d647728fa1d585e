// Why a thread could have happened with no other events. Nothing here runs.

import ./causes { added_oldest_match, has_its_causes, is_cause }
import ./events { Event, is_met_after, is_true_after, last_change, last_change_decides, the_start }
import ./facts { Cast, Fact, Pattern, anyone }
import ./limits { admits_age, is_in_date_order, is_of_age, is_timely, keeps_limits }
import ./renewals { renews }
import ./templates { Condition }
import ./thread_rules { ends_by_deadline, is_history, is_marked, is_whole, needs_ended, shows }
import ./worlds { World }

// The fact would be true if just these events had happened. That goes by their templates, since
// what they really changed depended on the others.
pub spec fn would_be_true<Kind: Key + Copy + Owned, Relation: Key + Copy + Owned>(
  world: World<Kind, Relation>,
  told: [Event<Kind, Relation>],
  fact: Fact<Relation>,
) -> Bool {
  last = told.last() else return world.starting_facts.has(fact)
  template = world.templates.get(last.kind) else return false
  template.adds(last.cast, fact)
    or (not template.removes(last.cast, fact) and would_be_true(world, told[..told.size - 1], fact))
}

// The date on which the fact would last have become true, if it would be true.
pub spec fn would_be_true_since<Kind: Key + Copy + Owned, Relation: Key + Copy + Owned>(
  world: World<Kind, Relation>,
  start_date: Int,
  told: [Event<Kind, Relation>],
  fact: Fact<Relation>,
) -> Int {
  last = told.last() else return start_date - (world.starting_ages.get(fact) else 0)
  earlier = told[..told.size - 1]
  is_ended = world.templates.get(last.kind) is some(template) and template.removes(last.cast, fact)
  if would_be_true(world, earlier, fact) and not is_ended {
    would_be_true_since(world, start_date, earlier, fact)
  } else {
    last.date
  }
}

// None of these events that came after the date would have found the fact true, and so removed it.
pub spec fn would_be_gone_by<Kind: Key + Copy + Owned, Relation: Key + Copy + Owned>(
  world: World<Kind, Relation>,
  told: [Event<Kind, Relation>],
  fact: Fact<Relation>,
  date: Int,
) -> Bool {
  every at, event in told {
    event.date <= date or not would_be_true(world, told[..at], fact)
  }
}

pub spec fn would_be_met<Kind: Key + Copy + Owned, Relation: Key + Copy + Owned>(
  world: World<Kind, Relation>,
  start_date: Int,
  told: [Event<Kind, Relation>],
  condition: Condition<Relation>,
  cast: Cast,
  date: Int,
) -> Bool {
  match condition {
    :holds(pattern) => any fact: Fact<Relation> {
      would_be_true(world, told, fact)
        and pattern.describes(cast, fact)
        and admits_age(pattern, date - would_be_true_since(world, start_date, told, fact))
    }
    :lacks(pattern) => every fact: Fact<Relation> {
      if pattern.describes(cast, fact) {
        not would_be_true(world, told, fact)
          and (pattern.is_timeless() or would_be_gone_by(world, told, fact, date - pattern.wait))
      }
    }
  }
}

pub spec fn would_be_possible<Kind: Key + Copy + Owned, Relation: Key + Copy + Owned>(
  world: World<Kind, Relation>,
  start_date: Int,
  told: [Event<Kind, Relation>],
  event: Event<Kind, Relation>,
) -> Bool {
  template = world.templates.get(event.kind) else return false
  template.is_filled(event.cast, world.characters) and every condition in template.conditions {
    would_be_met(world, start_date, told, condition, event.cast, event.date)
  }
}

// Each of these events would be possible on its date, after just those before it.
pub spec fn could_stand_alone<Kind: Key + Copy + Owned, Relation: Key + Copy + Owned>(
  world: World<Kind, Relation>,
  start_date: Int,
  told: [Event<Kind, Relation>],
) -> Bool {
  every at, event in told { would_be_possible(world, start_date, told[..at], event) }
}

spec fn marked_before<Kind: Key + Copy + Owned, Relation: Key + Copy + Owned>(
  events: [Event<Kind, Relation>],
  marks: [Bool],
  until: Int,
) -> [Event<Kind, Relation>] {
  if not 0 <= until <= events.size { return [] }
  events[..until].filter(event => is_marked(marks, event.id))
}

// A whole set of a history's events could have happened by itself.
pub proof fn whole_stands_alone<Kind: Key + Copy + Owned, Relation: Key + Copy + Owned>(
  world: World<Kind, Relation>,
  start_date: Int,
  events: [Event<Kind, Relation>],
  marks: [Bool],
  until: Int,
) {
  require is_history(world, events),
    is_whole(world, start_date, events, marks),
    0 <= until <= events.size
  require is_in_date_order(start_date, events)
  require every id, event in events {
    has_its_causes(world, start_date, events[..id], event)
      and is_timely(world, start_date, events[..id], event.kind, event.cast, event.date)
  }

  decreases until
  claim could_stand_alone(
    world,
    start_date,
    events[..until].filter(event => is_marked(marks, event.id)),
  )

  if until > 0 {
    id = until - 1
    event = events[id]
    whole_stands_alone(world, start_date, events, marks, id)
    if is_marked(marks, id) and world.templates.get(event.kind) is some(template) {
      prove every condition in template.conditions {
        would_be_met(
          world,
          start_date,
          marked_before(events, marks, id),
          condition,
          event.cast,
          event.date,
        )
      } by {
        is_still_met(world, start_date, events, marks, id, condition)
      }
    }
  }
}

// The event is in a whole set, and has this condition.
spec fn is_told_with<Kind: Key + Copy + Owned, Relation: Key + Copy + Owned>(
  world: World<Kind, Relation>,
  start_date: Int,
  events: [Event<Kind, Relation>],
  marks: [Bool],
  id: Int,
  condition: Condition<Relation>,
) -> Bool {
  is_history(world, events)
    and is_in_date_order(start_date, events)
    and is_whole(world, start_date, events, marks)
    and 0 <= id < events.size
    and is_marked(marks, id)
    and has_its_causes(world, start_date, events[..id], events[id])
    and world.templates.get(events[id].kind) is some(template)
    and template.conditions.has(condition)
}

proof fn is_still_met<Kind: Key + Copy + Owned, Relation: Key + Copy + Owned>(
  world: World<Kind, Relation>,
  start_date: Int,
  events: [Event<Kind, Relation>],
  marks: [Bool],
  id: Int,
  condition: Condition<Relation>,
) {
  require is_told_with(world, start_date, events, marks, id, condition)
  require keeps_limits(world, start_date, events[..id], condition, events[id].cast, events[id].date)
  claim would_be_met(
    world,
    start_date,
    marked_before(events, marks, id),
    condition,
    events[id].cast,
    events[id].date,
  )

  cast = events[id].cast
  date = events[id].date
  told = marked_before(events, marks, id)
  match condition {
    :holds(pattern) => {
      prove every fact: Fact<Relation> {
        if is_of_age(world, start_date, events[..id], pattern, cast, date, fact) {
          would_be_met(world, start_date, told, condition, cast, date)
        }
      } by {
        oldest_match_is_told(world, start_date, events, marks, id, pattern, fact)
      }
    }
    :lacks(pattern) => {
      prove every fact: Fact<Relation> {
        if pattern.describes(cast, fact) { not would_be_true(world, told, fact) }
      } by {
        lacked_fact_has_an_ending(world, start_date, events, marks, id, pattern, fact, id)
      }

      prove every fact: Fact<Relation> {
        if pattern.describes(cast, fact) and not pattern.is_timeless() {
          would_be_gone_by(world, told, fact, date - pattern.wait)
        }
      } by {
        wait_is_still_over(world, start_date, events, marks, id, pattern, fact, id)
      }
    }
  }
}

// While a fact that the event lacks would be true, its last real removal is still to come.
proof fn lacked_fact_has_an_ending<Kind: Key + Copy + Owned, Relation: Key + Copy + Owned>(
  world: World<Kind, Relation>,
  start_date: Int,
  events: [Event<Kind, Relation>],
  marks: [Bool],
  id: Int,
  pattern: Pattern<Relation>,
  fact: Fact<Relation>,
  until: Int,
) {
  require is_told_with(world, start_date, events, marks, id, :lacks(pattern))
  require pattern.describes(events[id].cast, fact), 0 <= until <= id
  claim if would_be_true(world, marked_before(events, marks, until), fact) {
    any ending in until..id { events[ending].removed.has(fact) }
  }

  cast = events[id].cast
  if pattern.roles.has(anyone) {
    obstacle_has_an_ending(world, start_date, events, marks, id, fact, id, until)
  } else {
    prove is_met_after(world.starting_facts, events[..id], :lacks(pattern), cast)
    prove every other: Fact<Relation> {
      if pattern.describes(cast, other) { other == fact }
    }

    last_change_decides(world.starting_facts, events[..id], fact)
    prove if last_change(events[..id], fact) is some(cause) {
      is_cause(world, start_date, events[..id], :lacks(pattern), cast, events[id].date, cause)
    }

    prove if last_change(events[..id], fact) is some(cause) { is_marked(marks, cause) }
    if (last_change(events[..id], fact) else the_start) < until {
      stays_as_it_was(world, events, fact, until, id)
      agrees_if_last_change_is_told(world, events, marks, fact, until)
    }
  }
}

proof fn stays_as_it_was<Kind: Key + Copy + Owned, Relation: Key + Copy + Owned>(
  world: World<Kind, Relation>,
  events: [Event<Kind, Relation>],
  fact: Fact<Relation>,
  since: Int,
  until: Int,
) {
  require 0 <= since <= until <= events.size,
    (last_change(events[..until], fact) else the_start) < since
  decreases until
  claim last_change(events[..since], fact) == last_change(events[..until], fact)
  claim is_true_after(world.starting_facts, events[..since], fact)
    == is_true_after(world.starting_facts, events[..until], fact)

  if since < until { stays_as_it_was(world, events, fact, since, until - 1) }
}

proof fn wait_is_still_over<Kind: Key + Copy + Owned, Relation: Key + Copy + Owned>(
  world: World<Kind, Relation>,
  start_date: Int,
  events: [Event<Kind, Relation>],
  marks: [Bool],
  id: Int,
  pattern: Pattern<Relation>,
  fact: Fact<Relation>,
  until: Int,
) {
  require is_told_with(world, start_date, events, marks, id, :lacks(pattern))
  require pattern.describes(events[id].cast, fact), 0 <= until <= id
  require every ending in 0..id {
    if events[ending].removed.has(fact) { events[ending].date <= events[id].date - pattern.wait }
  }

  decreases until
  claim would_be_gone_by(
    world,
    marked_before(events, marks, until),
    fact,
    events[id].date - pattern.wait,
  )

  if until > 0 {
    wait_is_still_over(world, start_date, events, marks, id, pattern, fact, until - 1)
    lacked_fact_has_an_ending(world, start_date, events, marks, id, pattern, fact, until - 1)
  }
}

proof fn agrees_if_last_change_is_told<Kind: Key + Copy + Owned, Relation: Key + Copy + Owned>(
  world: World<Kind, Relation>,
  events: [Event<Kind, Relation>],
  marks: [Bool],
  fact: Fact<Relation>,
  until: Int,
) {
  require is_history(world, events), 0 <= until <= events.size
  decreases until
  claim (last_change(events[..until], fact) is some(id) and not is_marked(marks, id))
    or would_be_true(world, marked_before(events, marks, until), fact)
      == is_true_after(world.starting_facts, events[..until], fact)

  if until > 0 {
    agrees_if_last_change_is_told(world, events, marks, fact, until - 1)
  }
}

// Either the fact is the oldest match, whose cause is marked, or there's an older one to try.
proof fn oldest_match_is_told<Kind: Key + Copy + Owned, Relation: Key + Copy + Owned>(
  world: World<Kind, Relation>,
  start_date: Int,
  events: [Event<Kind, Relation>],
  marks: [Bool],
  id: Int,
  pattern: Pattern<Relation>,
  fact: Fact<Relation>,
) {
  require is_told_with(world, start_date, events, marks, id, :holds(pattern))
  require is_of_age(
    world,
    start_date,
    events[..id],
    pattern,
    events[id].cast,
    events[id].date,
    fact,
  )
  decreases (last_change(events[..id], fact) else the_start) + 1
  claim would_be_met(
    world,
    start_date,
    marked_before(events, marks, id),
    :holds(pattern),
    events[id].cast,
    events[id].date,
  )

  cast = events[id].cast
  date = events[id].date
  told = marked_before(events, marks, id)
  since = last_change(events[..id], fact) else the_start
  if since == the_start {
    stays_as_it_was(world, events, fact, 0, id)
    keeps_its_age(world, start_date, events, marks, fact, 0, id)
  } else if added_oldest_match(world, start_date, events[..id], pattern, cast, date, since) {
    cause_gives_an_age(world, start_date, events, marks, id, pattern, fact, since)
  } else {
    prove every older: Fact<Relation> {
      if is_of_age(world, start_date, events[..id], pattern, cast, date, older)
          and (last_change(events[..id], older) else the_start) < since {
        would_be_met(world, start_date, told, :holds(pattern), cast, date)
      }
    } by {
      oldest_match_is_told(world, start_date, events, marks, id, pattern, older)
    }
  }
}

// The fact would be at least as old as it was. If that could be too old, the thread has the end of
// its earlier life, so its age would be just the same.
proof fn cause_gives_an_age<Kind: Key + Copy + Owned, Relation: Key + Copy + Owned>(
  world: World<Kind, Relation>,
  start_date: Int,
  events: [Event<Kind, Relation>],
  marks: [Bool],
  id: Int,
  pattern: Pattern<Relation>,
  fact: Fact<Relation>,
  cause: Size,
) {
  require is_told_with(world, start_date, events, marks, id, :holds(pattern))
  require is_of_age(
    world,
    start_date,
    events[..id],
    pattern,
    events[id].cast,
    events[id].date,
    fact,
  )
  require last_change(events[..id], fact) == cause
  require added_oldest_match(
    world,
    start_date,
    events[..id],
    pattern,
    events[id].cast,
    events[id].date,
    cause,
  )
  claim would_be_true(world, marked_before(events, marks, id), fact)
  claim admits_age(
    pattern,
    events[id].date
      - would_be_true_since(world, start_date, marked_before(events, marks, id), fact),
  )

  event = events[id]
  prove is_marked(marks, cause)
  last_change_decides(world.starting_facts, events[..id], fact)
  agrees_if_last_change_is_told(world, events, marks, fact, cause + 1)
  keeps_its_age(world, start_date, events, marks, fact, cause + 1, id)
  is_never_born_late(world, start_date, events, marks, fact, cause + 1, events[cause].date)
  if pattern.max_age is not none {
    prove renews(
      world,
      start_date,
      events[..id],
      :holds(pattern),
      event.cast,
      event.date,
      fact,
      cause,
    )
    obstacle_has_an_ending(world, start_date, events, marks, id, fact, cause, cause)
  }
}

// No event removes a true fact without changing it.
proof fn keeps_its_age<Kind: Key + Copy + Owned, Relation: Key + Copy + Owned>(
  world: World<Kind, Relation>,
  start_date: Int,
  events: [Event<Kind, Relation>],
  marks: [Bool],
  fact: Fact<Relation>,
  since: Int,
  until: Int,
) {
  require is_history(world, events), 0 <= since <= until <= events.size
  require is_true_after(world.starting_facts, events[..until], fact),
    (last_change(events[..until], fact) else the_start) < since
  require would_be_true(world, marked_before(events, marks, since), fact)
  decreases until
  claim would_be_true(world, marked_before(events, marks, until), fact)
  claim would_be_true_since(world, start_date, marked_before(events, marks, until), fact)
    == would_be_true_since(world, start_date, marked_before(events, marks, since), fact)

  if since < until {
    keeps_its_age(world, start_date, events, marks, fact, since, until - 1)
  }
}

proof fn is_never_born_late<Kind: Key + Copy + Owned, Relation: Key + Copy + Owned>(
  world: World<Kind, Relation>,
  start_date: Int,
  events: [Event<Kind, Relation>],
  marks: [Bool],
  fact: Fact<Relation>,
  until: Int,
  date: Int,
) {
  require 0 <= until <= events.size,
    start_date <= date,
    every id in 0..until { events[id].date <= date }
  decreases until
  claim would_be_true_since(world, start_date, marked_before(events, marks, until), fact) <= date

  if until > 0 {
    is_never_born_late(world, start_date, events, marks, fact, until - 1, date)
  }
}

// While a fact stands that a marked event needs to have ended, a marked event that removes it is
// still to come. That may be the very cause that makes it young again.
proof fn obstacle_has_an_ending<Kind: Key + Copy + Owned, Relation: Key + Copy + Owned>(
  world: World<Kind, Relation>,
  start_date: Int,
  events: [Event<Kind, Relation>],
  marks: [Bool],
  id: Int,
  fact: Fact<Relation>,
  deadline: Size,
  until: Int,
) {
  require is_history(world, events), is_whole(world, start_date, events, marks)
  require 0 <= until <= deadline < events.size,
    is_marked(marks, id),
    needs_ended(world, start_date, events, id, fact, deadline)
  decreases until
  claim if would_be_true(world, marked_before(events, marks, until), fact) {
    any ending in until..deadline + 1 {
      is_marked(marks, ending) and events[ending].removed.has(fact) and ending < id
    }
  }

  since = until - 1
  if (since == the_start or is_marked(marks, since)) and shows(world, events, since, fact) {
    ends_by_deadline(world, start_date, events, since, fact, id, deadline)
  } else if until > 0 {
    obstacle_has_an_ending(world, start_date, events, marks, id, fact, deadline, since)
  }
}
