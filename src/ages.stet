// Keeps true facts in the order that they became true, so that those of some ages can be found
// without going through the rest. It serves each `holds` that has limits, even in the middle of a
// search, so it files facts by heading. seniority.stet says why a `holds` with none has its own.

import sorted { Iter, SortedMap }
import ./events { Since, the_start }
import ./facts { Cast, Fact, Pattern }
import ./headings { Heading, headings_of }

// When a fact became true. A starting fact's date may be before the first that an Int can hold. The
// serial number tells apart the facts that share the rest.
pub data Onset { date: i128, since: Since, serial: Int }

Onset is Ordered

pub spec fn Onset.is_no_later_than(self, other: Onset) -> Bool {
  @date < other.date or (@date == other.date and @since <= other.since)
}

// Some dates in a row, including both ends. They may lie outside the calendar.
pub data Period { first: i128, last: i128 }

pub fn Period.only(date: i128) -> Period { Period { first: date, last: date } }

pub spec fn Period.has(self, date: Int) -> Bool { @first <= date <= @last }

type Files<Relation: Key + Copy + Owned> = Map<Heading<Relation>, SortedMap<Onset, Fact<Relation>>>

pub type Ages<Relation: Key + Copy + Owned> {
  pub readonly onsets: Map<Fact<Relation>, Onset> = Map(),
  filed: Files<Relation> = Map(),
  next_serial: Int = 0,
}
  claim every _, onset in @onsets { onset.serial < @next_serial }
  claim every _, facts in @filed { facts.is_valid() }

  // The index is never stale.
  claim every heading: Heading<Relation> {
    every onset: Onset {
      every fact: Fact<Relation> {
        is_filed(@filed, heading, onset, fact)
          == (@onsets.get(fact) == onset and heading.covers(fact))
      }
    }
  }

spec fn is_filed<Relation: Key + Copy + Owned>(
  filed: Files<Relation>,
  heading: Heading<Relation>,
  onset: Onset,
  fact: Fact<Relation>,
) -> Bool {
  filed.get(heading) is some(facts) and facts.value_of(onset) == fact
}

pub fn Ages.new() -> Ages<Relation> {
  claim result.onsets.is_empty()

  Ages {}
}

// Notes when a fact became true. One that's true already keeps its age.
pub fn Ages.add(edit self, fact: Fact<Relation>, date: i128, since: Since) {
  claim every other: Fact<Relation> {
    if other == fact and not (old @onsets).has(fact) {
      @onsets.get(other) is some(onset) and onset.date == date and onset.since == since
    } else {
      @onsets.get(other) == (old @onsets).get(other)
    }
  }

  if @onsets.has(fact) { return }
  onset = Onset { date, since, serial: @next_serial }
  @next_serial += 1
  @onsets[fact] = onset
  file(edit @filed, headings_of(fact), onset, fact)
}

pub fn Ages.remove(edit self, fact: Fact<Relation>) {
  claim every other: Fact<Relation> {
    @onsets.get(other) == if other == fact { none } else { (old @onsets).get(other) }
  }

  onset = @onsets.swap_remove(fact) else return
  unfile(edit @filed, headings_of(fact), onset)
}

fn file<Relation: Key + Copy + Owned>(
  edit filed: Files<Relation>,
  headings: [Heading<Relation>],
  onset: Onset,
  fact: Fact<Relation>,
) {
  proved require every _, facts in filed { facts.is_valid() }
  claim is_refiled(old filed, filed, headings, onset, fact)

  for at, heading in headings {
    invariant is_refiled(old filed, filed, headings[..at], onset, fact)

    _ = filed.get_or_insert(heading, SortedMap.new()).put(onset, fact)
  }
}

fn unfile<Relation: Key + Copy + Owned>(
  edit filed: Files<Relation>,
  headings: [Heading<Relation>],
  onset: Onset,
) {
  proved require every _, facts in filed { facts.is_valid() }
  claim is_refiled(old filed, filed, headings, onset, none)

  for at, heading in headings {
    invariant is_refiled(old filed, filed, headings[..at], onset, none)

    if edit filed.get(heading) is some(facts) { _ = facts.remove(onset) }
  }
}

// Under these headings the onset now has this fact, or none, and nothing else has changed.
spec fn is_refiled<Relation: Key + Copy + Owned>(
  before: Files<Relation>,
  after: Files<Relation>,
  headings: [Heading<Relation>],
  changed: Onset,
  now: Fact<Relation>?,
) -> Bool {
  (every _, facts in after { facts.is_valid() }) and every heading: Heading<Relation> {
    every onset: Onset {
      every fact: Fact<Relation> {
        is_filed(after, heading, onset, fact)
          == if onset == changed and headings.has(heading) {
            now == fact
          } else {
            is_filed(before, heading, onset, fact)
          }
      }
    }
  }
}

// The fact matches the pattern, and became true in the period.
pub spec fn Ages.is_match(
  self,
  pattern: Pattern<Relation>,
  cast: Cast,
  period: Period,
  fact: Fact<Relation>,
) -> Bool {
  pattern.describes(cast, fact) and @onsets.get(fact) is some(onset) and period.has(onset.date)
}

// Returns the onset of the oldest matching fact that became true in the period.
pub fn Ages.oldest(self, pattern: Pattern<Relation>, cast: Cast, period: Period) -> Onset? {
  claim if result is some(first) {
    any fact: Fact<Relation> {
      @is_match(pattern, cast, period, fact) and @onsets.get(fact) == first
    }
  }

  claim every fact, onset in @onsets {
    if @is_match(pattern, cast, period, fact) {
      result is some(first) and first.is_no_later_than(onset)
    }
  }

  if pattern.filled_by(cast) is some(fact) {
    onset = try @onsets.get(fact)
    return if period.first <= onset.date <= period.last { onset } else { none }
  }

  for entry in try @near(pattern, cast, period) {
    if pattern.matches(cast, entry.value) { return entry.key }
  }

  none
}

// Returns who is in one place of each matching fact that became true in the period. It gives none,
// at little cost, if that means going through more than `most` facts.
pub fn Ages.characters_in(
  self,
  place: Size,
  pattern: Pattern<Relation>,
  cast: Cast,
  period: Period,
  most: Size,
) -> List<Text>? {
  proved require place < pattern.roles.size
  claim if result is some(names) {
    every name: Text {
      names.has(name) == any fact: Fact<Relation> {
        @is_match(pattern, cast, period, fact) and fact.characters[place] == name
      }
    }
  }

  var names = List<Text>()
  entries = @near(pattern, cast, period) else return names
  if entries.count() > most { return none }
  for at, entry in entries {
    invariant _rest.is_valid()
      and at <= entries.remaining().size
      and identical(_rest.remaining(), entries.remaining()[at..])
    invariant every name: Text {
      names.has(name) == any done in entries.remaining()[..at] {
        pattern.describes(cast, done.value) and done.value.characters[place] == name
      }
    }

    if pattern.matches(cast, entry.value) { names.push(entry.value.characters[place]) }
  }

  names
}

// Returns some facts that became true in the period, oldest first, with all those that match.
fn Ages.near(
  self,
  pattern: Pattern<Relation>,
  cast: Cast,
  period: Period,
) -> Iter<Onset, Fact<Relation>>? {
  from self
  claim if result is some(entries) { @is_in_order(entries, period) }
  claim every fact: Fact<Relation> {
    if @is_match(pattern, cast, period, fact) { result is some(entries) and lists(entries, fact) }
  }

  // Each filled role gives such a range, as in `FactSet.near`.
  var smallest: Iter<Onset, Fact<Relation>>? = none
  for place, role in pattern.roles {
    invariant if smallest is some(entries) {
      @is_in_order(entries, period) and every fact: Fact<Relation> {
        if @is_match(pattern, cast, period, fact) { lists(entries, fact) }
      }
    }

    character = cast.get(role) else continue
    entries = try @under(:place(pattern.relation, place, character), period)
    if not (smallest is some(other) and other.count() <= entries.count()) { smallest = entries }
  }

  smallest else @under(:relation(pattern.relation), period)
}

fn Ages.under(self, heading: Heading<Relation>, period: Period) -> Iter<Onset, Fact<Relation>>? {
  from self
  claim if result is some(entries) { @is_in_order(entries, period) }
  claim every fact, onset in @onsets {
    if heading.covers(fact) and period.has(onset.date) {
      result is some(entries) and lists(entries, fact)
    }
  }

  facts = try @filed.get(heading)
  entries = facts.iter()
    .at_least(Onset { date: period.first, since: the_start, serial: Int.min_value() })
    .at_most(Onset { date: period.last, since: Int.max_value(), serial: Int.max_value() })
  proof entries.is_ascending_when_valid()
  prove every entry in entries.remaining() { is_filed(@filed, heading, entry.key, entry.value) }

  entries
}

spec fn lists<Relation: Key + Copy + Owned>(
  entries: Iter<Onset, Fact<Relation>>,
  fact: Fact<Relation>,
) -> Bool {
  any entry in entries.remaining() { entry.value == fact }
}

// These are facts that became true in the period, with their onsets, oldest first.
spec fn Ages.is_in_order(self, entries: Iter<Onset, Fact<Relation>>, period: Period) -> Bool {
  entries.is_valid() and every at, entry in entries.remaining() {
    @onsets.get(entry.value) == entry.key
      and period.has(entry.key.date)
      and every earlier in 0..at { entries.remaining()[earlier].key.is_no_later_than(entry.key) }
  }
}
