// Keeps facts in the order that they became true, so the oldest that a query covers is at hand.
// It gives the cause of each `holds` that uses `anyone` and has no limits.
//
// Ages could give that too, but at a higher cost. To find facts by date for any part of a cast, it
// puts each in a sorted map for every heading, and has to search one if a pattern names two
// characters. Here the cast is whole and only the oldest is wanted, so one queue will do.

import ./events { Since }
import ./facts { Fact }
import ./queries { Query, Shape, queries_covering }
import ./timelines { Timelines }

// One spell of a fact being true.
pub data Tenure<Relation: Key + Copy + Owned> { fact: Fact<Relation>, since: Since }

// The fact is true, and hasn't changed since.
pub fn Tenure.is_current(self, facts: Set<Fact<Relation>>, timelines: Timelines<Relation>) -> Bool {
  facts.has(@fact) and timelines.since(@fact) == @since
}

// There's a queue for each query of these shapes. A tenure that has ended stays in its queue until
// it reaches the front.
pub type Seniority<Relation: Key + Copy + Owned> {
  pub readonly shapes: List<Shape<Relation>>,
  queues: Map<Query<Relation>, Deque<Tenure<Relation>>> = Map(),
}
  claim every _, queue in @queues { is_in_order(queue.items()) }

spec fn is_in_order<Relation: Key + Copy + Owned>(tenures: [Tenure<Relation>]) -> Bool {
  every at, tenure in tenures {
    every earlier in 0..at { tenures[earlier].since <= tenure.since }
  }
}

pub spec fn Seniority.lists(self, query: Query<Relation>, tenure: Tenure<Relation>) -> Bool {
  @queues.get(query) is some(queue) and queue.items().has(tenure)
}

// What's listed is covered by its query, and began no later than this.
pub spec fn Seniority.is_sound_until(self, last: Int) -> Bool {
  every query: Query<Relation> {
    every tenure: Tenure<Relation> {
      if @lists(query, tenure) { query.covers(tenure.fact) and tenure.since <= last }
    }
  }
}

pub fn Seniority.new(take shapes: List<Shape<Relation>>) -> Seniority<Relation> {
  claim result.shapes == old shapes
  claim every query: Query<Relation> {
    every tenure: Tenure<Relation> { not result.lists(query, tenure) }
  }

  Seniority { shapes }
}

// Lists some facts that have just become true.
pub fn Seniority.add(edit self, added: [Fact<Relation>], since: Since) {
  proved require @is_sound_until(since)
  claim @shapes == old @shapes
  claim every query: Query<Relation> {
    every tenure: Tenure<Relation> {
      @lists(query, tenure)
        == ((old self).lists(query, tenure)
          or (tenure.since == since
            and added.has(tenure.fact)
            and query.covers(tenure.fact)
            and query.has_one_of(@shapes)))
    }
  }

  places = added.flat_map(fact => {
    queries_covering(fact, @shapes).map(query => (copy query, Tenure { fact: copy fact, since }))
  })

  for at, (key, newest) in places {
    invariant every query: Query<Relation> {
      every tenure: Tenure<Relation> {
        @lists(query, tenure)
          == ((old self).lists(query, tenure) or places[..at].has((query, tenure)))
      }
    }

    @push(key, newest)
  }
}

fn Seniority.push(edit self, query: Query<Relation>, tenure: Tenure<Relation>) {
  proved require every other: Tenure<Relation> {
    if @lists(query, other) { other.since <= tenure.since }
  }

  claim @shapes == old @shapes
  claim every key: Query<Relation> {
    every other: Tenure<Relation> {
      @lists(key, other) == ((old self).lists(key, other) or (key == query and other == tenure))
    }
  }

  @queues.get_or_insert(query, Deque()).push_back(tenure)
}

// Clears the front of each queue that these facts were in, now that they're false.
pub fn Seniority.trim(
  edit self,
  removed: [Fact<Relation>],
  facts: Set<Fact<Relation>>,
  timelines: Timelines<Relation>,
) {
  claim @shapes == old @shapes
  claim every query: Query<Relation> {
    every tenure: Tenure<Relation> {
      if @lists(query, tenure) {
        (old self).lists(query, tenure)
      } else {
        not ((old self).lists(query, tenure) and tenure.is_current(facts, timelines))
      }
    }
  }

  for query in removed.flat_map(fact => queries_covering(fact, @shapes)) {
    if edit @queues.get(query) is some(queue) { drop_ended(edit queue, facts, timelines) }
  }
}

fn drop_ended<Relation: Key + Copy + Owned>(
  edit queue: Deque<Tenure<Relation>>,
  facts: Set<Fact<Relation>>,
  timelines: Timelines<Relation>,
) {
  proved require is_in_order(queue.items())
  claim is_in_order(queue.items())
  claim every tenure in queue.items() { (old queue).items().has(tenure) }
  claim every tenure in (old queue).items() {
    if tenure.is_current(facts, timelines) { queue.items().has(tenure) }
  }

  while queue.first() is some(first) and not first.is_current(facts, timelines) {
    decreases queue.size

    queue.pop_front()
  }
}

// Returns the oldest of the current tenures that are listed for the query.
pub fn Seniority.oldest(
  self,
  query: Query<Relation>,
  facts: Set<Fact<Relation>>,
  timelines: Timelines<Relation>,
) -> Tenure<Relation>? {
  claim if result is some(first) { @lists(query, first) and first.is_current(facts, timelines) }
  claim every tenure: Tenure<Relation> {
    if @lists(query, tenure) and tenure.is_current(facts, timelines) {
      result is some(first) and first.since <= tenure.since
    }
  }

  for tenure in try @queues.get(query) {
    if tenure.is_current(facts, timelines) { return tenure }
  }

  none
}
