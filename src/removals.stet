// Keeps the last removal of any fact that a query covers. That's the cause of a `lacks`, and its
// wait counts from then.

import ./events { Event }
import ./facts { Fact }
import ./queries { Query, Shape, queries_covering }

pub data Removal { event: Size, date: Int }

// It knows only about the queries of these shapes.
pub type Removals<Relation: Key + Copy + Owned> {
  pub readonly shapes: List<Shape<Relation>>,
  pub readonly latest: Map<Query<Relation>, Removal> = Map(),
}

pub fn Removals.new(take shapes: List<Shape<Relation>>) -> Removals<Relation> {
  claim result.shapes == old shapes and result.latest.is_empty()

  Removals { shapes }
}

// Notes that the newest event removed these facts.
pub fn Removals.add(edit self, removed: [Fact<Relation>], removal: Removal) {
  claim @shapes == old @shapes
  claim every query: Query<Relation> {
    is_hit = query.has_one_of(@shapes) and any fact in removed { query.covers(fact) }
    @latest.get(query) == if is_hit { some(removal) } else { (old @latest).get(query) }
  }

  for fact in removed { @note(queries_covering(fact, @shapes), removal) }
}

fn Removals.note(edit self, queries: [Query<Relation>], removal: Removal) {
  claim @shapes == old @shapes
  claim every query: Query<Relation> {
    @latest.get(query) == if queries.has(query) { some(removal) } else { (old @latest).get(query) }
  }

  for query in queries { @latest[query] = removal }
}

pub spec fn are_removals_of<Kind: Key + Copy + Owned, Relation: Key + Copy + Owned>(
  removals: Removals<Relation>,
  events: [Event<Kind, Relation>],
) -> Bool {
  every query: Query<Relation> {
    if query.has_one_of(removals.shapes) {
      if last_to_remove(events, query) is some(id) {
        removals.latest.get(query) is some(last)
          and last.event == id
          and last.date == events[id].date
      } else {
        not removals.latest.has(query)
      }
    }
  }
}

// The position of the last event that removed a fact which the query covers.
spec fn last_to_remove<Kind: Key + Copy + Owned, Relation: Key + Copy + Owned>(
  events: [Event<Kind, Relation>],
  query: Query<Relation>,
) -> Int? {
  claim if result is some(id) {
    0 <= id < events.size and any fact in events[id].removed { query.covers(fact) }
  }

  claim every id, event in events {
    every fact in event.removed {
      if query.covers(fact) { result is some(last) and id <= last }
    }
  }

  last = try events.last()
  if any fact in last.removed { query.covers(fact) } { return events.size - 1 }
  last_to_remove(events[..events.size - 1], query)
}
