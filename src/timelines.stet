// Keeps the events that added or removed each fact.

import ./facts { Fact }

pub type Timelines<Relation: Key + Copy + Owned> { ids: Map<Fact<Relation>, List<Size>> = Map() }

pub fn Timelines.new() -> Timelines<Relation> { Timelines {} }

// Notes that the newest event changed these facts.
pub fn Timelines.add(edit self, facts: [Fact<Relation>], id: Size) {
  for fact in facts { @ids.get_or_insert(fact, []).push(id) }
}

// Returns the last event that changed the fact.
pub fn Timelines.last(self, fact: Fact<Relation>) -> Size? {
  ids = try @ids.get(fact)
  ids.last()
}

// Returns the first event after `since` that changed the fact.
pub fn Timelines.next(self, fact: Fact<Relation>, since: Int) -> Size? {
  ids = try @ids.get(fact)
  ids.get(ids.partition_point(id => id <= since))
}
