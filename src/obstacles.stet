// Pairs the obstacles that a thread shows with its events that lack them, whichever is found first.

import ./queries { Query }

pub type Obstacles<Relation: Key + Copy + Owned> { watches: Map<Query<Relation>, Watch> = Map() }

// What a thread has so far about the facts that one query covers.
type Watch {
  // Its latest event that lacks them.
  deadline: Size? = none,

  // The events that ended those which it shows, if they aren't before the deadline. That can rise
  // many times, so a heap saves going through them all each time.
  waiting: Heap<Size> = Heap(),
}

fn is_earlier(a: Size, b: Size) -> Bool { a < b }

pub fn Obstacles.new() -> Obstacles<Relation> { Obstacles {} }

// Returns the latest event that's known to lack the query's facts.
pub fn Obstacles.deadline(self, query: Query<Relation>) -> Size? {
  watch = try @watches.get(query)
  watch.deadline
}

// Notes an event that lacks the query's facts. The endings that were waiting for it become due.
pub fn Obstacles.add_lack(edit self, query: Query<Relation>, id: Size, edit due: List<Size>) {
  edit watch = @watches.get_or_insert(query, Watch {})
  watch.deadline = max(watch.deadline else id, id)
  while watch.waiting.peek() is some(ending) and ending < id {
    decreases watch.waiting.size

    due.push(ending)
    watch.waiting.pop(is_earlier)
  }
}

// Notes the event that ended one of the query's facts. It's due once a later event lacks them.
pub fn Obstacles.add_ending(edit self, query: Query<Relation>, ending: Size, edit due: List<Size>) {
  edit watch = @watches.get_or_insert(query, Watch {})
  if watch.deadline is some(deadline) and ending < deadline {
    due.push(ending)
  } else {
    watch.waiting.push(ending, is_earlier)
  }
}
