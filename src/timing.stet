// Keeps when facts began and ended, and judges the limits of conditions by that. It keeps only what
// some condition asks about, so the other relations cost nothing.

import ./ages { Ages, Onset, Period }
import ./events { Event, is_true_after, last_change, the_start }
import ./facts { Cast, Fact, Pattern, anyone }
import ./limits { is_in_date_order, keeps_limits, true_since }
import ./queries { Shape, query_for, shape_of }
import ./removals { Removal, Removals, are_removals_of }
import ./templates { Condition }
import ./worlds { World }

pub type Timing<Relation: Key + Copy + Owned> {
  // The relations of the `holds` that have limits, and their true facts.
  aged_relations: Set<Relation> = Set(),
  pub readonly ages: Ages<Relation> = Ages.new(),

  // These are for each `lacks` that has a wait or uses `anyone`. Any other needs only the last
  // change to its one fact.
  pub readonly removals: Removals<Relation>,
}

pub fn Timing.new<Relation: Key + Copy + Owned, Kind: Key + Copy + Owned>(
  world: World<Kind, Relation>,
  start_date: Int,
) -> Timing<Relation> {
  claim is_timing_of(result, world, start_date, [])

  var timing = Timing.for_conditions(world.conditions())
  spec empty = timing
  for at, fact in world.starting_facts {
    invariant timing.has_same_scope(empty) and timing.removals.latest.is_empty()
    invariant every other: Fact<Relation> {
      is_kept = timing.aged_relations.has(other.relation) and world.starting_facts[..at].has(other)
      if timing.ages.onsets.get(other) is some(onset) {
        is_kept
          and onset.date == start_date - world.starting_age(other)
          and onset.since == the_start
      } else {
        not is_kept
      }
    }

    if timing.aged_relations.has(fact.relation) {
      timing.ages.add(fact, i128(start_date) - world.starting_age(fact), the_start)
    }
  }

  timing
}

fn Timing.for_conditions(conditions: [Condition<Relation>]) -> Timing<Relation> {
  claim every condition in conditions { result.is_ready_for(condition) }
  claim result.ages.onsets.is_empty() and result.removals.latest.is_empty()

  var aged_relations = Set<Relation>(), shapes = List<Shape<Relation>>()
  for condition in conditions {
    match condition {
      :holds(pattern) => if pattern.has_limits() { aged_relations.add(pattern.relation) }
      :lacks(pattern) => if pattern.has_limits() or pattern.roles.has(anyone) {
        shapes.push_unique(shape_of(pattern))
      }
    }
  }

  Timing { aged_relations, removals: Removals.new(shapes) }
}

spec fn Timing.has_same_scope(self, other: Timing<Relation>) -> Bool {
  identical(@aged_relations, other.aged_relations) and @removals.shapes == other.removals.shapes
}

// Adds the last of these events to the timing of the others.
pub fn Timing.add_last<Relation: Key + Copy + Owned, Kind: Key + Copy + Owned>(
  edit self,
  world: World<Kind, Relation>,
  start_date: Int,
  events: [Event<Kind, Relation>],
) {
  require not events.is_empty()
  spec id = events.size - 1
  proved require is_timing_of(self, world, start_date, events[..id])
  proved require every fact in events[id].added {
    events[id].removed.has(fact) or not is_true_after(world.starting_facts, events[..id], fact)
  }

  claim is_timing_of(self, world, start_date, events)

  event = events[events.size - 1]
  @removals.add(event.removed, Removal { event: events.size - 1, date: event.date })
  @forget_ages(event.removed)
  @note_additions(event.added, event.date, events.size - 1)
}

fn Timing.forget_ages(edit self, removed: [Fact<Relation>]) {
  claim @has_same_scope(old self) and identical(@removals, old @removals)
  claim every fact: Fact<Relation> {
    @ages.onsets.get(fact) == if removed.has(fact) { none } else { (old @ages).onsets.get(fact) }
  }

  for fact in removed { @ages.remove(fact) }
}

fn Timing.note_additions(edit self, added: [Fact<Relation>], date: Int, id: Size) {
  claim @has_noted_additions(old self, added, date, id)

  for fact in added {
    if @aged_relations.has(fact.relation) { @ages.add(fact, date, id) }
  }
}

spec fn Timing.has_noted_additions(
  self,
  before: Timing<Relation>,
  added: [Fact<Relation>],
  date: Int,
  id: Size,
) -> Bool {
  @has_same_scope(before) and identical(@removals, before.removals) and every fact: Fact<Relation> {
    if added.has(fact) and @aged_relations.has(fact.relation) and not before.ages.onsets.has(fact) {
      @ages.onsets.get(fact) is some(onset) and onset.date == date and onset.since == id
    } else {
      @ages.onsets.get(fact) == before.ages.onsets.get(fact)
    }
  }
}

pub spec fn is_timing_of<Kind: Key + Copy + Owned, Relation: Key + Copy + Owned>(
  timing: Timing<Relation>,
  world: World<Kind, Relation>,
  start_date: Int,
  events: [Event<Kind, Relation>],
) -> Bool {
  (every _, template in world.templates {
    every condition in template.conditions { timing.is_ready_for(condition) }
  })
    and (every fact: Fact<Relation> {
      is_kept = timing.aged_relations.has(fact.relation)
        and is_true_after(world.starting_facts, events, fact)
      if timing.ages.onsets.get(fact) is some(onset) {
        is_kept
          and onset.date == true_since(world, start_date, events, fact)
          and onset.since == (last_change(events, fact) else the_start)
      } else {
        not is_kept
      }
    })
    and are_removals_of(timing.removals, events)
}

pub spec fn Timing.is_ready_for(self, condition: Condition<Relation>) -> Bool {
  match condition {
    :holds(pattern) => pattern.is_timeless() or @aged_relations.has(pattern.relation)
    :lacks(pattern) => if not pattern.is_timeless() or pattern.roles.has(anyone) {
      @removals.shapes.has(shape_of(pattern))
    }
  }
}

// The cast keeps the condition's limits on some date in the period.
pub spec fn Timing.keeps(self, condition: Condition<Relation>, cast: Cast, period: Period) -> Bool {
  condition.pattern().is_timeless() or match condition {
    :holds(pattern) => any fact: Fact<Relation> { @has_of_age(pattern, cast, period, fact) }
    :lacks(pattern) => every query, removal in @removals.latest {
      if query.is_for(pattern, cast) { period.last - removal.date >= pattern.wait }
    }
  }
}

pub spec fn Timing.has_of_age(
  self,
  pattern: Pattern<Relation>,
  cast: Cast,
  period: Period,
  fact: Fact<Relation>,
) -> Bool {
  pattern.describes(cast, fact)
    and @ages.onsets.get(fact) is some(onset)
    and period.last - onset.date >= pattern.min_age
    and if pattern.max_age is some(most) { period.first - onset.date <= most }
}

// What's kept here gives the same answers as the whole history would.
pub proof fn timing_agrees<Kind: Key + Copy + Owned, Relation: Key + Copy + Owned>(
  timing: Timing<Relation>,
  world: World<Kind, Relation>,
  start_date: Int,
  events: [Event<Kind, Relation>],
  condition: Condition<Relation>,
  cast: Cast,
  period: Period,
  date: Int,
) {
  require is_timing_of(timing, world, start_date, events), is_in_date_order(start_date, events)
  require timing.is_ready_for(condition), period.has(date)
  require every role in condition.pattern().roles { cast.has(role) == (role != anyone) }
  claim if keeps_limits(world, start_date, events, condition, cast, date) {
    timing.keeps(condition, cast, period)
  }

  claim if period.first == period.last and timing.keeps(condition, cast, period) {
    keeps_limits(world, start_date, events, condition, cast, date)
  }

  if condition is :lacks(pattern) and not pattern.is_timeless() {
    query = query_for(pattern, cast)
    prove query.has_one_of(timing.removals.shapes) and query.is_for(pattern, cast)
  }
}

// Returns the first date of the period on which the cast keeps the condition's limits. In a `holds`
// an unfilled role matches every character, but a `lacks` needs all of its roles.
pub fn Timing.first_date(
  self,
  condition: Condition<Relation>,
  cast: Cast,
  period: Period,
) -> i128? {
  claim (result is not none) == @keeps(condition, cast, period)
  claim if result is some(date) and period.first <= period.last { period.has(date) }
  claim if result == period.first { @keeps(condition, cast, Period.only(period.first)) }

  if not condition.pattern().has_limits() { return period.first }
  earliest = match condition {
    :holds(pattern) => (try @oldest(pattern, cast, period)).date + pattern.min_age
    :lacks(pattern) => {
      removal = @last_removal(pattern, cast) else return period.first
      i128(removal.date) + pattern.wait
    }
  }

  if earliest > period.last { none } else { max(earliest, period.first) }
}

pub fn Timing.permits(self, condition: Condition<Relation>, cast: Cast, period: Period) -> Bool {
  claim result == @keeps(condition, cast, period)

  @first_date(condition, cast, period) is not none
}

// Returns the onset of the oldest matching fact that's within the pattern's ages at some time in
// the period.
pub fn Timing.oldest(self, pattern: Pattern<Relation>, cast: Cast, period: Period) -> Onset? {
  @ages.oldest(pattern, cast, onsets_for(pattern, period))
}

// Returns the last removal of a matching fact, for a `lacks` that has a wait or uses `anyone`.
pub fn Timing.last_removal(self, pattern: Pattern<Relation>, cast: Cast) -> Removal? {
  @removals.latest.get(query_for(pattern, cast))
}

// Returns the first date after this one on which any fact reaches the condition's least age.
pub fn Timing.next_coming_of_age(self, condition: Condition<Relation>, date: i128) -> i128? {
  claim if result is some(next) { next > date }

  :holds(pattern) = condition else return none
  if pattern.min_age == 0 { return none }
  too_young = Period { first: date - pattern.min_age + 1, last: i128.max_value() }
  onset = try @ages.oldest(pattern, Map(), too_young)
  onset.date + pattern.min_age
}

// When a fact has to have become true, to be within the pattern's ages at some time in the period.
pub fn onsets_for<Relation: Key + Copy + Owned>(
  pattern: Pattern<Relation>,
  period: Period,
) -> Period {
  first = if pattern.max_age is some(most) { period.first - most } else { i128.min_value() }
  Period { first, last: period.last - pattern.min_age }
}
