// Why a thread could have happened with no other events. Nothing here runs.

import ./causes { has_its_causes, is_cause }
import ./events { Event, is_met_after, is_true_after, last_change, last_change_decides }
import ./facts { Cast, Fact, Pattern, anyone }
import ./templates { Condition, effects_never_clash }
import ./thread_rules {
  ends_before_deadline, needs_ended, is_history, is_marked, is_whole, next_removal, shows,
}
import ./worlds { World }

// The fact would be true if just these events had happened. That goes by their templates, since
// what they really changed depended on the others.
pub spec fn would_be_true<Kind: Key + Copy + Owned, Relation: Key + Copy + Owned>(
  world: World<Kind, Relation>,
  told: [Event<Kind, Relation>],
  fact: Fact<Relation>,
) -> Bool {
  last = told.last() else return world.starting_facts.has(fact)
  template = world.templates.get(last.kind) else return false
  template.adds(last.cast, fact)
    or (not template.removes(last.cast, fact) and would_be_true(world, told[..told.size - 1], fact))
}

spec fn would_be_met<Kind: Key + Copy + Owned, Relation: Key + Copy + Owned>(
  world: World<Kind, Relation>,
  told: [Event<Kind, Relation>],
  condition: Condition<Relation>,
  cast: Cast,
) -> Bool {
  (condition is :holds(_)) == any fact: Fact<Relation> {
    would_be_true(world, told, fact) and condition.pattern().describes(cast, fact)
  }
}

pub spec fn would_be_possible<Kind: Key + Copy + Owned, Relation: Key + Copy + Owned>(
  world: World<Kind, Relation>,
  told: [Event<Kind, Relation>],
  event: Event<Kind, Relation>,
) -> Bool {
  template = world.templates.get(event.kind) else return false
  template.is_filled(event.cast, world.characters)
    and every condition in template.conditions { would_be_met(world, told, condition, event.cast) }
}

// Each of these events would be possible after just those before it.
pub spec fn could_stand_alone<Kind: Key + Copy + Owned, Relation: Key + Copy + Owned>(
  world: World<Kind, Relation>,
  told: [Event<Kind, Relation>],
) -> Bool {
  every at, event in told { would_be_possible(world, told[..at], event) }
}

spec fn marked_before<Kind: Key + Copy + Owned, Relation: Key + Copy + Owned>(
  events: [Event<Kind, Relation>],
  marks: [Bool],
  until: Int,
) -> [Event<Kind, Relation>] {
  if not 0 <= until <= events.size { return [] }
  events[..until].filter(event => is_marked(marks, event.id))
}

// A whole set of a history's events could have happened by itself.
pub proof fn whole_stands_alone<Kind: Key + Copy + Owned, Relation: Key + Copy + Owned>(
  world: World<Kind, Relation>,
  start_date: Int,
  events: [Event<Kind, Relation>],
  marks: [Bool],
  until: Int,
) {
  require is_history(world, events),
    is_whole(world, start_date, events, marks),
    0 <= until <= events.size
  require every id, event in events { has_its_causes(world, start_date, events[..id], event) }
  decreases until
  claim could_stand_alone(world, events[..until].filter(event => is_marked(marks, event.id)))

  if until > 0 {
    id = until - 1
    whole_stands_alone(world, start_date, events, marks, id)
    if is_marked(marks, id) and world.templates.get(events[id].kind) is some(template) {
      prove every condition in template.conditions {
        would_be_met(world, marked_before(events, marks, id), condition, events[id].cast)
      } by {
        is_still_met(world, start_date, events, marks, id, condition)
      }
    }
  }
}

proof fn is_still_met<Kind: Key + Copy + Owned, Relation: Key + Copy + Owned>(
  world: World<Kind, Relation>,
  start_date: Int,
  events: [Event<Kind, Relation>],
  marks: [Bool],
  id: Int,
  condition: Condition<Relation>,
) {
  require is_history(world, events), is_whole(world, start_date, events, marks)
  require 0 <= id < events.size,
    is_marked(marks, id),
    has_its_causes(world, start_date, events[..id], events[id])
  require world.templates.get(events[id].kind) is some(template)
    and template.conditions.has(condition)
  claim would_be_met(world, marked_before(events, marks, id), condition, events[id].cast)

  cast = events[id].cast
  told = marked_before(events, marks, id)
  prove is_met_after(world.starting_facts, events[..id], condition, cast)
  prove every cause: Size {
    if is_cause(world, start_date, events[..id], condition, cast, events[id].date, cause) {
      is_marked(marks, cause)
    }
  }

  match condition {
    :holds(pattern) => {
      prove every fact: Fact<Relation> {
        if is_true_after(world.starting_facts, events[..id], fact)
            and pattern.describes(cast, fact) {
          would_be_met(world, told, condition, cast)
        }
      } by {
        oldest_match_is_told(world, start_date, events, marks, id, pattern, cast, fact)
      }
    }
    :lacks(pattern) => if pattern.roles.has(anyone) {
      prove every fact: Fact<Relation> {
        if pattern.describes(cast, fact) { not would_be_true(world, told, fact) }
      } by {
        obstacle_has_an_ending(world, start_date, events, marks, id, fact, id, id)
      }
    } else {
      prove every fact: Fact<Relation> {
        if pattern.describes(cast, fact) { not would_be_true(world, told, fact) }
      } by {
        prove every other: Fact<Relation> {
          if pattern.describes(cast, other) { other == fact }
        }

        last_change_decides(world.starting_facts, events[..id], fact)
        prove if last_change(events[..id], fact) is some(cause) {
          is_cause(world, start_date, events[..id], condition, cast, events[id].date, cause)
        }

        agrees_if_last_change_is_told(world, events, marks, fact, id)
      }
    }
  }
}

proof fn agrees_if_last_change_is_told<Kind: Key + Copy + Owned, Relation: Key + Copy + Owned>(
  world: World<Kind, Relation>,
  events: [Event<Kind, Relation>],
  marks: [Bool],
  fact: Fact<Relation>,
  until: Int,
) {
  require is_history(world, events), 0 <= until <= events.size
  decreases until
  claim (last_change(events[..until], fact) is some(id) and not is_marked(marks, id))
    or would_be_true(world, marked_before(events, marks, until), fact)
      == is_true_after(world.starting_facts, events[..until], fact)

  if until > 0 and world.templates.get(events[until - 1].kind) is some(template) {
    agrees_if_last_change_is_told(world, events, marks, fact, until - 1)
    effects_never_clash(template, events[until - 1].cast, world.characters)
  }
}

// Either the fact is the oldest match, whose cause is marked, or there's an older one to try.
proof fn oldest_match_is_told<Kind: Key + Copy + Owned, Relation: Key + Copy + Owned>(
  world: World<Kind, Relation>,
  start_date: Int,
  events: [Event<Kind, Relation>],
  marks: [Bool],
  id: Int,
  pattern: Pattern<Relation>,
  cast: Cast,
  fact: Fact<Relation>,
) {
  require is_history(world, events), 0 <= id < events.size
  require is_true_after(world.starting_facts, events[..id], fact), pattern.describes(cast, fact)
  require every cause: Size {
    if is_cause(world, start_date, events[..id], :holds(pattern), cast, events[id].date, cause) {
      is_marked(marks, cause)
    }
  }

  decreases (last_change(events[..id], fact) else -1) + 1
  claim would_be_met(world, marked_before(events, marks, id), :holds(pattern), cast)

  agrees_if_last_change_is_told(world, events, marks, fact, id)
  if last_change(events[..id], fact) is some(since) and not is_marked(marks, since) {
    prove every older: Fact<Relation> {
      if is_true_after(world.starting_facts, events[..id], older)
          and pattern.describes(cast, older)
          and (last_change(events[..id], older) else -1) < since {
        would_be_met(world, marked_before(events, marks, id), :holds(pattern), cast)
      }
    } by {
      oldest_match_is_told(world, start_date, events, marks, id, pattern, cast, older)
    }
  }
}

// While a fact stands that a marked event needs to have ended, a marked event that removes it is
// still to come.
proof fn obstacle_has_an_ending<Kind: Key + Copy + Owned, Relation: Key + Copy + Owned>(
  world: World<Kind, Relation>,
  start_date: Int,
  events: [Event<Kind, Relation>],
  marks: [Bool],
  id: Int,
  fact: Fact<Relation>,
  deadline: Size,
  until: Int,
) {
  require is_history(world, events), is_whole(world, start_date, events, marks)
  require 0 <= until <= deadline < events.size,
    is_marked(marks, id),
    needs_ended(world, start_date, events, id, fact, deadline)
  decreases until
  claim if would_be_true(world, marked_before(events, marks, until), fact) {
    any ending in until..deadline {
      is_marked(marks, ending) and events[ending].removed.has(fact)
    }
  }

  since = until - 1
  if (since == -1 or is_marked(marks, since)) and shows(world, events, since, fact) {
    ends_before_deadline(world, start_date, events, since, fact, id, deadline)
  } else if until > 0 {
    obstacle_has_an_ending(world, start_date, events, marks, id, fact, deadline, since)
  }
}
