// Pairs the endings of the facts that a thread shows with their deadlines, whichever is found
// first. A deadline is an event by which some facts have to have ended. That's one that `lacks`
// them, or the cause that made a fact young enough for a `max_age`.

import ./queries { Query }

pub type Obstacles<Relation: Key + Copy + Owned> { watches: Map<Query<Relation>, Watch> = Map() }

// What a thread has so far about the facts that one query covers.
type Watch {
  // Their latest deadline, or -1 if they have none.
  deadline: Int = -1,

  // The events that ended those which it shows, if they aren't before the deadline. That can rise
  // many times, so a heap saves going through them all each time.
  waiting: Heap<Size> = Heap(),
}
  claim @deadline >= -1
  claim is_heap(@waiting.items(), is_earlier)
  claim every ending in @waiting.items() { ending >= @deadline }

fn is_earlier(a: Size, b: Size) -> Bool { a < b }

pub spec fn Obstacles.is_waiting(self, query: Query<Relation>, ending: Size) -> Bool {
  opaque

  @watches.get(query) is some(watch) and watch.waiting.items().has(ending)
}

pub fn Obstacles.new() -> Obstacles<Relation> {
  claim every query: Query<Relation> {
    result.deadline(query) == -1 and every ending: Size { not result.is_waiting(query, ending) }
  }

  Obstacles {}
}

// Returns the latest deadline that's known for the query's facts, or -1 if there's none.
pub fn Obstacles.deadline(self, query: Query<Relation>) -> Int {
  claim result >= -1
  claim every ending: Size {
    if @is_waiting(query, ending) { ending >= result }
  }

  @watches.get(query)?.deadline else -1
}

// Notes deadlines for some queries' facts. The waiting endings that come before them become due.
pub fn Obstacles.add_deadlines(edit self, needs: [(Query<Relation>, Size)], edit due: List<Size>) {
  claim has_added_deadlines(old self, old due, self, due, needs)

  for at, (query, deadline) in needs {
    invariant has_added_deadlines(old self, old due, self, due, needs[..at])

    edit watch = @watches.get_or_insert(query, Watch {})
    move_before(edit watch.waiting, deadline, edit due)
    watch.deadline = max(watch.deadline, deadline)
  }
}

spec fn has_added_deadlines<Relation: Key + Copy + Owned>(
  before: Obstacles<Relation>,
  was_due: [Size],
  after: Obstacles<Relation>,
  due: [Size],
  needs: [(Query<Relation>, Size)],
) -> Bool {
  (every need in needs { after.deadline(need.0) >= need.1 })
    and (every query: Query<Relation> {
      after.deadline(query) == before.deadline(query) or any need in needs {
        need.0 == query and before.deadline(query) < need.1 and need.1 == after.deadline(query)
      }
    })
    and (every query: Query<Relation> {
      every ending: Size {
        after.is_waiting(query, ending)
          == (before.is_waiting(query, ending) and ending >= after.deadline(query))
      }
    })
    and every ending: Size {
      due.has(ending)
        == (was_due.has(ending) or any query: Query<Relation> {
          before.is_waiting(query, ending) and ending < after.deadline(query)
        })
    }
}

fn move_before(edit waiting: Heap<Size>, deadline: Size, edit due: List<Size>) {
  proved require is_heap(waiting.items(), is_earlier)
  claim is_heap(waiting.items(), is_earlier)
  claim every id: Size {
    waiting.items().has(id) == ((old waiting).items().has(id) and id >= deadline)
  }

  claim every id: Size {
    due.has(id) == ((old due).has(id) or ((old waiting).items().has(id) and id < deadline))
  }

  while waiting.peek() is some(first) and first < deadline {
    invariant every id in waiting.items() { (old waiting).items().has(id) }
    invariant every id in (old waiting).items() {
      waiting.items().has(id) or (id < deadline and due.has(id))
    }

    decreases waiting.size

    due.push(first)
    waiting.pop(is_earlier)
  }
}

// Notes the events that ended some queries' facts. Each is due once they have a later deadline.
pub fn Obstacles.add_endings(edit self, endings: [(Query<Relation>, Size)], edit due: List<Size>) {
  claim has_added_endings(old self, old due, self, due, endings)

  for at, (query, ending) in endings {
    invariant has_added_endings(old self, old due, self, due, endings[..at])

    edit watch = @watches.get_or_insert(query, Watch {})
    if ending < watch.deadline { due.push(ending) } else { watch.waiting.push(ending, is_earlier) }
  }
}

spec fn has_added_endings<Relation: Key + Copy + Owned>(
  before: Obstacles<Relation>,
  was_due: [Size],
  after: Obstacles<Relation>,
  due: [Size],
  endings: [(Query<Relation>, Size)],
) -> Bool {
  (every query: Query<Relation> { after.deadline(query) == before.deadline(query) })
    and (every query: Query<Relation> {
      every ending: Size {
        after.is_waiting(query, ending)
          == (before.is_waiting(query, ending)
            or (endings.has((query, ending)) and ending >= before.deadline(query)))
      }
    })
    and every ending: Size {
      due.has(ending)
        == (was_due.has(ending) or any query: Query<Relation> {
          endings.has((query, ending)) and ending < before.deadline(query)
        })
    }
}
