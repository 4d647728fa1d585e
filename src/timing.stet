// Judges the limits of conditions. It keeps dates only for the relations that have limits, so the
// others cost nothing.

import ./ages { Ages, Onset, Period }
import ./causes { last_to_remove }
import ./events { Event, is_true_after, last_change }
import ./facts { Cast, Fact, Pattern }
import ./limits { true_since }
import ./queries { Query, Shape, queries_covering, query_for, shape_of }
import ./templates { Condition }
import ./worlds { World }

pub type Timing<Relation: Key + Copy + Owned> {
  // The relations of the `holds` that have limits, and their true facts.
  aged_relations: Set<Relation> = Set(),
  pub readonly ages: Ages<Relation> = Ages.new(),

  // The shapes of the `lacks` that have a wait, and for each query of those shapes, the date of its
  // last removal.
  awaited_shapes: List<Shape<Relation>> = [],
  removals: Map<Query<Relation>, Int> = Map(),
}

pub fn Timing.new<Relation: Key + Copy + Owned, Kind: Key + Copy + Owned>(
  world: World<Kind, Relation>,
  start_date: Int,
) -> Timing<Relation> {
  claim is_timing_of(result, world, start_date, [])

  var timing = Timing<Relation> {}
  for condition in world.conditions() {
    if not condition.pattern().has_limits() { continue }
    match condition {
      :holds(pattern) => _ = timing.aged_relations.add(pattern.relation)
      :lacks(pattern) => _ = timing.awaited_shapes.push_unique(shape_of(pattern))
    }
  }

  for fact in world.starting_facts {
    if timing.aged_relations.has(fact.relation) {
      timing.ages.add(fact, i128(start_date) - world.starting_age(fact), -1)
    }
  }

  timing
}

// Notes what the newest event changed.
pub fn Timing.note<Relation: Key + Copy + Owned, Kind: Key + Copy + Owned>(
  edit self,
  event: Event<Kind, Relation>,
) {
  for fact in event.removed {
    @ages.remove(fact)
    for query in queries_covering(fact, @awaited_shapes) { @removals[query] = event.date }
  }

  for fact in event.added {
    if @aged_relations.has(fact.relation) { @ages.add(fact, event.date, event.id) }
  }
}

pub spec fn is_timing_of<Kind: Key + Copy + Owned, Relation: Key + Copy + Owned>(
  timing: Timing<Relation>,
  world: World<Kind, Relation>,
  start_date: Int,
  events: [Event<Kind, Relation>],
) -> Bool {
  (every _, template in world.templates {
    every condition in template.conditions { timing.is_ready_for(condition) }
  })
    and (every fact: Fact<Relation> {
      is_kept = timing.aged_relations.has(fact.relation)
        and is_true_after(world.starting_facts, events, fact)
      if timing.ages.onsets.get(fact) is some(onset) {
        is_kept
          and onset.date == true_since(world, start_date, events, fact)
          and onset.event == (last_change(events, fact) else -1)
      } else {
        not is_kept
      }
    })
    and every query: Query<Relation> {
      if query.has_one_of(timing.awaited_shapes) {
        timing.removals.get(query) == last_to_remove(events, query).map(id => events[id].date)
      }
    }
}

pub spec fn Timing.is_ready_for(self, condition: Condition<Relation>) -> Bool {
  condition.pattern().is_timeless() or match condition {
    :holds(pattern) => @aged_relations.has(pattern.relation)
    :lacks(pattern) => @awaited_shapes.has(shape_of(pattern))
  }
}

// The cast keeps the condition's limits on some date in the period.
pub spec fn Timing.keeps(self, condition: Condition<Relation>, cast: Cast, period: Period) -> Bool {
  condition.pattern().is_timeless() or match condition {
    :holds(pattern) => any fact: Fact<Relation> { @has_of_age(pattern, cast, period, fact) }
    :lacks(pattern) => every query, removal in @removals {
      if query.is_for(pattern, cast) { period.last - removal >= pattern.wait }
    }
  }
}

pub spec fn Timing.has_of_age(
  self,
  pattern: Pattern<Relation>,
  cast: Cast,
  period: Period,
  fact: Fact<Relation>,
) -> Bool {
  pattern.describes(cast, fact)
    and @ages.onsets.get(fact) is some(onset)
    and period.last - onset.date >= pattern.min_age
    and if pattern.max_age is some(most) { period.first - onset.date <= most }
}

// Returns the first date of the period on which the cast keeps the condition's limits. In a `holds`
// an unfilled role matches every character, but a `lacks` needs all of its roles.
pub fn Timing.first_date(
  self,
  condition: Condition<Relation>,
  cast: Cast,
  period: Period,
) -> i128? {
  if not condition.pattern().has_limits() { return period.first }
  earliest = match condition {
    :holds(pattern) => (try @oldest(pattern, cast, period)).date + pattern.min_age
    :lacks(pattern) => {
      removal = @removals.get(query_for(pattern, cast)) else return period.first
      i128(removal) + pattern.wait
    }
  }

  if earliest > period.last { none } else { max(earliest, period.first) }
}

pub fn Timing.permits(self, condition: Condition<Relation>, cast: Cast, period: Period) -> Bool {
  claim result == @keeps(condition, cast, period)

  @first_date(condition, cast, period) is not none
}

// Returns the onset of the oldest matching fact that's within the pattern's ages at some time in
// the period.
pub fn Timing.oldest(self, pattern: Pattern<Relation>, cast: Cast, period: Period) -> Onset? {
  @ages.oldest(pattern, cast, onsets_for(pattern, period))
}

// When a fact has to have become true, to be within the pattern's ages at some time in the period.
pub fn onsets_for<Relation: Key + Copy + Owned>(
  pattern: Pattern<Relation>,
  period: Period,
) -> Period {
  first = if pattern.max_age is some(most) { period.first - most } else { i128.min_value() }
  Period { first, last: period.last - pattern.min_age }
}
