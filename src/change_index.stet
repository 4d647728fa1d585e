// Says which events changed which facts, so that finding a cause or a thread needn't search the
// whole history.

import ./events { Event, is_true_after, last_change, the_start }
import ./facts { Fact, anyone }
import ./queries { Query, Shape, exact_shape_of, group_by_query, is_grouped, shape_of }
import ./seniority { Seniority, Tenure }
import ./templates { Condition }
import ./timelines { Timelines }
import ./worlds { World }

pub type ChangeIndex<Relation: Key + Copy + Owned> {
  timelines: Timelines<Relation> = Timelines.new(),

  // The shapes of the queries whose facts a thread may have to show the end of, and for each query
  // of those shapes, its starting facts.
  pub readonly watched_shapes: List<Shape<Relation>>,
  starting_facts: Map<Query<Relation>, List<Fact<Relation>>>,

  // The facts that could meet each `holds` that uses `anyone` and has no limits, oldest first.
  seniority: Seniority<Relation>,
}

pub fn ChangeIndex.new<Relation: Key + Copy + Owned, Kind: Key + Copy + Owned>(
  world: World<Kind, Relation>,
) -> ChangeIndex<Relation> {
  claim is_index_of(result, world, [])

  conditions = world.conditions()
  var seniority = Seniority.new(shapes_for(conditions, seniority_shape))
  seniority.add(world.starting_facts, the_start)
  watched_shapes = shapes_for(conditions, watched_shape)
  starting_facts = group_by_query(world.starting_facts, watched_shapes)
  ChangeIndex { watched_shapes, starting_facts, seniority }
}

// Returns each shape that one of the conditions needs, once.
fn shapes_for<Relation: Key + Copy + Owned>(
  conditions: [Condition<Relation>],
  needed_by: pure fn(Condition<Relation>) -> Shape<Relation>?,
) -> List<Shape<Relation>> {
  claim every condition in conditions {
    if needed_by(condition) is some(shape) { result.has(shape) }
  }

  var shapes = List<Shape<Relation>>()
  for condition in conditions {
    if needed_by(condition) is some(shape) { shapes.push_unique(shape) }
  }

  shapes
}

// The shape of the queries whose oldest fact gives the condition's cause.
fn seniority_shape<Relation: Key + Copy + Owned>(
  condition: Condition<Relation>,
) -> Shape<Relation>? {
  :holds(pattern) = condition else return none
  if pattern.roles.has(anyone) and not pattern.has_limits() { shape_of(pattern) } else { none }
}

// The shape of the queries whose facts the condition may need a thread to show the end of: the
// earlier life of a fact that has to be young, or the obstacles to a `lacks` of `anyone`.
fn watched_shape<Relation: Key + Copy + Owned>(condition: Condition<Relation>) -> Shape<Relation>? {
  match condition {
    :holds(pattern) if pattern.max_age is not none => exact_shape_of(pattern)
    :lacks(pattern) if pattern.roles.has(anyone) => shape_of(pattern)
    else => none
  }
}

// The index keeps what it takes to find this condition's cause, and to follow it in a thread.
pub spec fn ChangeIndex.is_ready_for(self, condition: Condition<Relation>) -> Bool {
  is_vague = condition.pattern().roles.has(anyone)
  match condition {
    :holds(pattern) => (if is_vague and pattern.is_timeless() {
      @seniority.shapes.has(shape_of(pattern))
    }) and if pattern.max_age is not none { @watched_shapes.has(exact_shape_of(pattern)) }
    :lacks(pattern) => if is_vague { @watched_shapes.has(shape_of(pattern)) }
  }
}

pub spec fn is_index_of<Kind: Key + Copy + Owned, Relation: Key + Copy + Owned>(
  index: ChangeIndex<Relation>,
  world: World<Kind, Relation>,
  events: [Event<Kind, Relation>],
) -> Bool {
  (every _, template in world.templates {
    every condition in template.conditions { index.is_ready_for(condition) }
  })
    and (every fact: Fact<Relation> {
      every id: Size {
        index.timelines.lists(fact, id) == (id < events.size and events[id].changes(fact))
      }
    })
    and (every fact: Fact<Relation> { index.timelines.last(fact) == last_change(events, fact) })
    and (every query: Query<Relation> {
      every fact: Fact<Relation> {
        is_grouped(index.starting_facts, query, fact)
          == (world.starting_facts.has(fact)
            and query.covers(fact)
            and query.has_one_of(index.watched_shapes))
      }
    })
    and index.seniority.is_sound_until(events.size - 1)
    and every query: Query<Relation> {
      every fact: Fact<Relation> {
        if query.has_one_of(index.seniority.shapes)
            and query.covers(fact)
            and is_true_after(world.starting_facts, events, fact) {
          index.seniority.lists(query, Tenure { fact, since: index.timelines.since(fact) })
        }
      }
    }
}

// Adds the last of these events to an index of the others. `facts` are those that it left true.
pub fn add_last<Kind: Key + Copy + Owned, Relation: Key + Copy + Owned>(
  edit index: ChangeIndex<Relation>,
  world: World<Kind, Relation>,
  events: [Event<Kind, Relation>],
  facts: Set<Fact<Relation>>,
) {
  require not events.is_empty()
  proved require every fact: Fact<Relation> {
    facts.has(fact) == is_true_after(world.starting_facts, events, fact)
  }

  proved require is_index_of(index, world, events[..events.size - 1])
  claim is_index_of(index, world, events)

  id = events.size - 1
  index.timelines.add(events[id].added, id)
  index.timelines.add(events[id].removed, id)
  index.seniority.add(events[id].added, id)
  index.seniority.trim(events[id].removed, facts, index.timelines)
}

// Returns the event that last added or removed the fact.
pub fn ChangeIndex.last_change_to(self, fact: Fact<Relation>) -> Size? { @timelines.last(fact) }

// Returns the oldest of the true `facts` that the query covers, if the seniority keeps its shape.
pub fn ChangeIndex.oldest_under(
  self,
  query: Query<Relation>,
  facts: Set<Fact<Relation>>,
) -> Tenure<Relation>? {
  @seniority.oldest(query, facts, @timelines)
}

// Returns the first event after `since` that added or removed the fact.
pub fn ChangeIndex.next_change_to(self, fact: Fact<Relation>, since: Int) -> Size? {
  @timelines.next(fact, since)
}

// Returns the starting facts that a query covers, if it has one of the watched shapes.
pub fn ChangeIndex.starting_facts_under(self, query: Query<Relation>) -> [Fact<Relation>] {
  from self
  claim every fact: Fact<Relation> { result.has(fact) == is_grouped(@starting_facts, query, fact) }

  if @starting_facts.get(query) is some(facts) { facts } else { [] }
}
