// Keeps true facts in the order that they became true, so that those of some ages can be found
// without going through the rest.

import sorted { Iter, SortedMap }
import ./facts { Cast, Fact, Pattern }
import ./headings { Heading, headings_of }

// When a fact became true. A starting fact's event is -1, and its date may be before the first that
// an Int can hold. The serial number tells apart the facts that share the rest.
pub data Onset { date: i128, event: Int, serial: Int }

Onset is Ordered

// Some dates in a row, including both ends. They may lie outside the calendar.
pub data Period { first: i128, last: i128 }

pub fn Period.only(date: i128) -> Period { Period { first: date, last: date } }

pub spec fn Period.has(self, date: Int) -> Bool { @first <= date <= @last }

pub type Ages<Relation: Key + Copy + Owned> {
  pub readonly onsets: Map<Fact<Relation>, Onset> = Map(),
  filed: Map<Heading<Relation>, SortedMap<Onset, Fact<Relation>>> = Map(),
  next_serial: Int = 0,
}
  claim every _, onset in @onsets { onset.serial < @next_serial }
  claim every _, facts in @filed { facts.is_valid() }

  // The index is never stale.
  claim every heading: Heading<Relation> {
    every onset: Onset {
      every fact: Fact<Relation> {
        is_filed(@filed, heading, onset, fact)
          == (@onsets.get(fact) == onset and heading.covers(fact))
      }
    }
  }

spec fn is_filed<Relation: Key + Copy + Owned>(
  filed: Map<Heading<Relation>, SortedMap<Onset, Fact<Relation>>>,
  heading: Heading<Relation>,
  onset: Onset,
  fact: Fact<Relation>,
) -> Bool {
  filed.get(heading) is some(facts) and facts.value_of(onset) == fact
}

pub fn Ages.new() -> Ages<Relation> {
  claim result.onsets.is_empty()

  Ages {}
}

// Notes when a fact became true. One that's true already keeps its age.
pub fn Ages.add(edit self, fact: Fact<Relation>, date: i128, event: Int) {
  claim every other: Fact<Relation> {
    if other == fact and not (old @onsets).has(fact) {
      @onsets.get(other) is some(onset) and onset.date == date and onset.event == event
    } else {
      @onsets.get(other) == (old @onsets).get(other)
    }
  }

  if @onsets.has(fact) { return }
  onset = Onset { date, event, serial: @next_serial }
  @next_serial += 1
  @onsets[fact] = onset
  for heading in headings_of(fact) {
    _ = @filed.get_or_insert(heading, SortedMap.new()).put(onset, fact)
  }
}

pub fn Ages.remove(edit self, fact: Fact<Relation>) {
  claim every other: Fact<Relation> {
    @onsets.get(other) == if other == fact { none } else { (old @onsets).get(other) }
  }

  onset = @onsets.swap_remove(fact) else return
  for heading in headings_of(fact) {
    if edit @filed.get(heading) is some(facts) { _ = facts.remove(onset) }
  }
}

// The fact matches the pattern, and became true in the period.
pub spec fn Ages.is_match(
  self,
  pattern: Pattern<Relation>,
  cast: Cast,
  period: Period,
  fact: Fact<Relation>,
) -> Bool {
  pattern.describes(cast, fact) and @onsets.get(fact) is some(onset) and period.has(onset.date)
}

// Returns the onset of the oldest matching fact that became true in the period.
pub fn Ages.oldest(self, pattern: Pattern<Relation>, cast: Cast, period: Period) -> Onset? {
  claim if result is some(first) {
    any fact: Fact<Relation> {
      @is_match(pattern, cast, period, fact) and @onsets.get(fact) == first
    }
  }

  claim every fact, onset in @onsets {
    if @is_match(pattern, cast, period, fact) {
      result is some(first)
        and (first.date < onset.date or (first.date == onset.date and first.event <= onset.event))
    }
  }

  if pattern.filled_by(cast) is some(fact) {
    onset = try @onsets.get(fact)
    return if period.first <= onset.date <= period.last { onset } else { none }
  }

  for entry in try @near(pattern, cast, period) {
    if pattern.matches(cast, entry.value) { return entry.key }
  }

  none
}

// Returns who is in one place of each matching fact that became true in the period. It gives none,
// at little cost, if that means going through more than `most` facts.
pub fn Ages.characters_in(
  self,
  place: Size,
  pattern: Pattern<Relation>,
  cast: Cast,
  period: Period,
  most: Size,
) -> List<Text>? {
  proved require place < pattern.roles.size
  claim if result is some(names) {
    every name: Text {
      names.has(name) == any fact: Fact<Relation> {
        @is_match(pattern, cast, period, fact) and fact.characters[place] == name
      }
    }
  }

  var names = List<Text>()
  entries = @near(pattern, cast, period) else return names
  if entries.count() > most { return none }
  for entry in entries {
    if pattern.matches(cast, entry.value) { names.push(entry.value.characters[place]) }
  }

  names
}

// Returns some facts that became true in the period, oldest first, with all those that match.
fn Ages.near(
  self,
  pattern: Pattern<Relation>,
  cast: Cast,
  period: Period,
) -> Iter<Onset, Fact<Relation>>? {
  from self

  // Each filled role gives such a range, as in `FactSet.near`.
  var smallest: Iter<Onset, Fact<Relation>>? = none
  for place, role in pattern.roles {
    character = cast.get(role) else continue
    entries = try @under(:place(pattern.relation, place, character), period)
    if not (smallest is some(other) and other.count() <= entries.count()) { smallest = entries }
  }

  smallest else @under(:relation(pattern.relation), period)
}

fn Ages.under(self, heading: Heading<Relation>, period: Period) -> Iter<Onset, Fact<Relation>>? {
  from self

  facts = try @filed.get(heading)
  facts.iter()
    .at_least(Onset { date: period.first, event: Int.min_value(), serial: Int.min_value() })
    .at_most(Onset { date: period.last, event: Int.max_value(), serial: Int.max_value() })
}
