// Keeps the events that added or removed each fact.

import ./events { Since, the_start }
import ./facts { Fact }

pub type Timelines<Relation: Key + Copy + Owned> { ids: Map<Fact<Relation>, List<Size>> = Map() }
  claim every _, ids in @ids { is_in_order(ids) }

spec fn is_in_order(ids: [Size]) -> Bool {
  every at, id in ids {
    every earlier in 0..at { ids[earlier] <= id }
  }
}

pub spec fn Timelines.lists(self, fact: Fact<Relation>, id: Size) -> Bool {
  @ids.get(fact) is some(ids) and ids.has(id)
}

pub fn Timelines.new() -> Timelines<Relation> {
  claim every fact: Fact<Relation> {
    every id: Size { not result.lists(fact, id) }
  }

  Timelines {}
}

// Notes that the newest event changed these facts.
pub fn Timelines.add(edit self, facts: [Fact<Relation>], id: Size) {
  proved require every fact: Fact<Relation> {
    every other: Size {
      if @lists(fact, other) { other <= id }
    }
  }

  claim every fact: Fact<Relation> {
    every other: Size {
      @lists(fact, other) == ((old self).lists(fact, other) or (other == id and facts.has(fact)))
    }
  }

  for fact in facts { @ids.get_or_insert(fact, []).push(id) }
}

// Returns the last event that changed the fact.
pub fn Timelines.last(self, fact: Fact<Relation>) -> Size? {
  claim if result is some(last) { @lists(fact, last) }
  claim every id: Size {
    if @lists(fact, id) { result is some(last) and id <= last }
  }

  ids = try @ids.get(fact)
  ids.last()
}

// Since when the fact has been as it is.
pub fn Timelines.since(self, fact: Fact<Relation>) -> Since { @last(fact) else the_start }

// Returns the first event after `since` that changed the fact.
pub fn Timelines.next(self, fact: Fact<Relation>, since: Int) -> Size? {
  claim if result is some(next) { @lists(fact, next) and next > since }
  claim every id: Size {
    if @lists(fact, id) and id > since { result is some(next) and next <= id }
  }

  ids = try @ids.get(fact)
  ids.get(ids.partition_point(id => id <= since))
}
