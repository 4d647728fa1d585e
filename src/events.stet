// Events, and what it means for a list of them to be a history of some world.

import ./facts { Cast, Fact }
import ./templates { Condition }
import ./worlds { World }

pub data Event<Kind: Key + Copy + Owned, Relation: Key + Copy + Owned> {
  // Its position in the chronicle.
  id: Size,
  date: Int,
  kind: Kind,
  cast: Cast,

  // What it really changed, so these leave out a fact that was already as the template wanted. A
  // fact is in both if a `removes` of `anyone` ended it, and an `adds` then began it afresh.
  added: List<Fact<Relation>>,
  removed: List<Fact<Relation>>,

  // The earlier events that made its conditions hold, in the order of those conditions.
  causes: List<Size>,

  // The matters among the facts that it added, and among those that it removed.
  opened: List<Matter<Relation>>,
  settled: List<Matter<Relation>>,
}

// Something that calls for a later event, such as an unpaid debt. If its fact is ended and then
// made true again, that's another matter. `opened_by` is none if it was among the starting facts.
pub data Matter<Relation: Key + Copy + Owned> { fact: Fact<Relation>, opened_by: Size? }

// Since when a fact has been true: an event's id, or `the_start` for a starting fact. It isn't an
// optional, since those can't be put in order.
pub type Since = Int where it >= the_start

pub const the_start = -1

// Returns the facts that are true after these events.
pub fn replay<Kind: Key + Copy + Owned, Relation: Key + Copy + Owned>(
  start: [Fact<Relation>],
  events: [Event<Kind, Relation>],
) -> Set<Fact<Relation>> {
  claim every fact: Fact<Relation> { result.has(fact) == is_true_after(start, events, fact) }

  var facts = Set.of(start)
  for event in events {
    remove_each(edit facts, event.removed)
    facts.extend(event.added)
  }

  facts
}

// A Set's own `remove_all` visits every fact that it has, which would make a long replay quadratic.
fn remove_each<Relation: Key + Copy + Owned>(
  edit facts: Set<Fact<Relation>>,
  removed: [Fact<Relation>],
) {
  claim every fact: Fact<Relation> {
    facts.has(fact) == ((old facts).has(fact) and not removed.has(fact))
  }

  for fact in removed { facts.swap_remove(fact) }
}

pub spec fn is_true_after<Kind: Key + Copy + Owned, Relation: Key + Copy + Owned>(
  start: [Fact<Relation>],
  events: [Event<Kind, Relation>],
  fact: Fact<Relation>,
) -> Bool {
  last = events.last() else return start.has(fact)
  last.added.has(fact)
    or (not last.removed.has(fact) and is_true_after(start, events[..events.size - 1], fact))
}

// The position of the last event that added or removed the fact.
pub spec fn last_change<Kind: Key + Copy + Owned, Relation: Key + Copy + Owned>(
  events: [Event<Kind, Relation>],
  fact: Fact<Relation>,
) -> Int? {
  claim if result is some(id) { 0 <= id < events.size and events[id].changes(fact) }
  claim every id, event in events {
    if event.changes(fact) { result is some(last) and id <= last }
  }

  last = try events.last()
  if last.changes(fact) { events.size - 1 } else { last_change(events[..events.size - 1], fact) }
}

pub proof fn last_change_decides<Kind: Key + Copy + Owned, Relation: Key + Copy + Owned>(
  start: [Fact<Relation>],
  events: [Event<Kind, Relation>],
  fact: Fact<Relation>,
) {
  claim if last_change(events, fact) is some(id) {
    is_true_after(start, events, fact) == events[id].added.has(fact)
  }

  if not events.is_empty() { last_change_decides(start, events[..events.size - 1], fact) }
}

pub spec fn Event.changes(self, fact: Fact<Relation>) -> Bool {
  @added.has(fact) or @removed.has(fact)
}

pub spec fn Event.has_no_repeats(self) -> Bool {
  @added.all_distinct(fact => fact)
    and @removed.all_distinct(fact => fact)
    and @causes.all_distinct(id => id)
    and @opened.all_distinct(matter => matter)
    and @settled.all_distinct(matter => matter)
}

pub spec fn is_met_after<Kind: Key + Copy + Owned, Relation: Key + Copy + Owned>(
  start: [Fact<Relation>],
  events: [Event<Kind, Relation>],
  condition: Condition<Relation>,
  cast: Cast,
) -> Bool {
  has_match = any fact: Fact<Relation> {
    is_true_after(start, events, fact) and condition.pattern().describes(cast, fact)
  }

  match condition {
    :holds(_) => has_match
    :lacks(_) => not has_match
  }
}

// The cast fills the template's roles properly, and meets its conditions after these events.
pub spec fn is_possible<Kind: Key + Copy + Owned, Relation: Key + Copy + Owned>(
  world: World<Kind, Relation>,
  events: [Event<Kind, Relation>],
  kind: Kind,
  cast: Cast,
) -> Bool {
  template = world.templates.get(kind) else return false
  template.is_filled(cast, world.characters) and every condition in template.conditions {
    is_met_after(world.starting_facts, events, condition, cast)
  }
}

// The event is possible after the earlier ones, and it changes just what its template says.
pub spec fn can_follow<Kind: Key + Copy + Owned, Relation: Key + Copy + Owned>(
  world: World<Kind, Relation>,
  earlier: [Event<Kind, Relation>],
  event: Event<Kind, Relation>,
) -> Bool {
  template = world.templates.get(event.kind) else return false
  is_possible(world, earlier, event.kind, event.cast) and every fact: Fact<Relation> {
    was_true = is_true_after(world.starting_facts, earlier, fact)
    is_ended = template.removes(event.cast, fact) and was_true
    event.removed.has(fact) == is_ended
      and event.added.has(fact) == (template.adds(event.cast, fact) and (is_ended or not was_true))
  }
}
