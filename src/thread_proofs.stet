// Why `mark_thread` finds every event that the rules call for, and no other.

part of threads

spec fn is_found(marks: [Bool], due: [Size], id: Size) -> Bool {
  is_marked(marks, id) or due.has(id)
}

// Every fact that the query covers is an obstacle to the event.
spec fn lacks_all<Kind: Key + Copy + Owned, Relation: Key + Copy + Owned>(
  world: World<Kind, Relation>,
  events: [Event<Kind, Relation>],
  id: Int,
  query: Query<Relation>,
) -> Bool {
  opaque

  0 <= id < events.size and every fact: Fact<Relation> {
    if query.covers(fact) { is_obstacle(world, events[id], fact) }
  }
}

// `since` shows a fact that the query covers, and `ending` is that fact's next removal.
spec fn is_ending<Kind: Key + Copy + Owned, Relation: Key + Copy + Owned>(
  index: ChangeIndex<Relation>,
  world: World<Kind, Relation>,
  events: [Event<Kind, Relation>],
  since: Int,
  query: Query<Relation>,
  ending: Size,
) -> Bool {
  opaque

  query.has_one_of(index.lacked_shapes) and any fact: Fact<Relation> {
    query.covers(fact)
      and shows(world, events, since, fact)
      and next_removal(events, fact, since) == ending
  }
}

// All that's been found belongs to the thread, and all that's noted of obstacles is from its
// events.
spec fn has_nothing_extra<Kind: Key + Copy + Owned, Relation: Key + Copy + Owned>(
  index: ChangeIndex<Relation>,
  world: World<Kind, Relation>,
  events: [Event<Kind, Relation>],
  outcome: Size,
  obstacles: Obstacles<Relation>,
  marks: [Bool],
  due: [Size],
) -> Bool {
  (every id: Size {
    if is_found(marks, due, id) { leads_to(world, events, id, outcome) }
  })
    and (every query: Query<Relation> {
      deadline = obstacles.deadline(query)
      deadline == -1 or (is_marked(marks, deadline) and lacks_all(world, events, deadline, query))
    })
    and every query: Query<Relation> {
      every ending: Size {
        if obstacles.is_waiting(query, ending) {
          any since: Size {
            is_marked(marks, since) and is_ending(index, world, events, since, query, ending)
          }
        }
      }
    }
}

// All that the marked events call for has been found, or is waiting for a later `lacks`.
spec fn is_followed_up<Kind: Key + Copy + Owned, Relation: Key + Copy + Owned>(
  index: ChangeIndex<Relation>,
  world: World<Kind, Relation>,
  events: [Event<Kind, Relation>],
  obstacles: Obstacles<Relation>,
  marks: [Bool],
  due: [Size],
) -> Bool {
  (every id, event in events {
    if is_marked(marks, id) {
      every cause in event.causes { is_found(marks, due, cause) }
    }
  })
    and (every id, mark in marks {
      if mark { is_lack_noted(index, world, events, obstacles, id) }
    })
    and every query: Query<Relation> {
      every ending: Size {
        (if obstacles.deadline(query) != -1 and is_ending(index, world, events, -1, query, ending) {
          is_found(marks, due, ending)
        })
          and every since: Size {
            if is_marked(marks, since) and is_ending(index, world, events, since, query, ending) {
              is_found(marks, due, ending) or obstacles.is_waiting(query, ending)
            }
          }
      }
    }
}

// Whatever has changed is explained by what this event lacks or shows.
spec fn adds_only_from<Kind: Key + Copy + Owned, Relation: Key + Copy + Owned>(
  index: ChangeIndex<Relation>,
  world: World<Kind, Relation>,
  events: [Event<Kind, Relation>],
  id: Size,
  before: Obstacles<Relation>,
  was_due: [Size],
  after: Obstacles<Relation>,
  due: [Size],
) -> Bool {
  (every query: Query<Relation> {
    after.deadline(query) == before.deadline(query)
      or (after.deadline(query) == id and lacks_all(world, events, id, query))
  })
    and (every query: Query<Relation> {
      every ending: Size {
        if after.is_waiting(query, ending) {
          before.is_waiting(query, ending) or is_ending(index, world, events, id, query, ending)
        }
      }
    })
    and every ending in due {
      was_due.has(ending) or any query: Query<Relation> {
        (after.deadline(query) != -1 and is_ending(index, world, events, -1, query, ending))
          or (ending < after.deadline(query)
            and (before.is_waiting(query, ending)
              or is_ending(index, world, events, id, query, ending)))
      }
    }
}

// Nothing has been dropped, and all that this event lacks or shows has been noted.
spec fn adds_all_from<Kind: Key + Copy + Owned, Relation: Key + Copy + Owned>(
  index: ChangeIndex<Relation>,
  world: World<Kind, Relation>,
  events: [Event<Kind, Relation>],
  id: Size,
  before: Obstacles<Relation>,
  was_due: [Size],
  after: Obstacles<Relation>,
  due: [Size],
) -> Bool {
  (every ending in was_due { due.has(ending) })
    and (every query: Query<Relation> { after.deadline(query) >= before.deadline(query) })
    and is_lack_noted(index, world, events, after, id)
    and every query: Query<Relation> {
      every ending: Size {
        (if before.deadline(query) == -1
            and after.deadline(query) != -1
            and is_ending(index, world, events, -1, query, ending) {
          due.has(ending)
        })
          and if before.is_waiting(query, ending)
              or is_ending(index, world, events, id, query, ending) {
                due.has(ending) or after.is_waiting(query, ending)
              }
      }
    }
}

spec fn is_lack_noted<Kind: Key + Copy + Owned, Relation: Key + Copy + Owned>(
  index: ChangeIndex<Relation>,
  world: World<Kind, Relation>,
  events: [Event<Kind, Relation>],
  obstacles: Obstacles<Relation>,
  id: Int,
) -> Bool {
  0 <= id < events.size and every fact: Fact<Relation> {
    if is_obstacle(world, events[id], fact) {
      any query: Query<Relation> {
        query.covers(fact)
          and query.has_one_of(index.lacked_shapes)
          and obstacles.deadline(query) >= id
      }
    }
  }
}

proof fn cause_joins<Kind: Key + Copy + Owned, Relation: Key + Copy + Owned>(
  world: World<Kind, Relation>,
  events: [Event<Kind, Relation>],
  outcome: Size,
  id: Size,
) {
  require id < events.size, leads_to(world, events, id, outcome)
  claim every cause in events[id].causes { leads_to(world, events, cause, outcome) }
}

proof fn ending_joins<Kind: Key + Copy + Owned, Relation: Key + Copy + Owned>(
  index: ChangeIndex<Relation>,
  world: World<Kind, Relation>,
  events: [Event<Kind, Relation>],
  outcome: Size,
  query: Query<Relation>,
  since: Int,
  ending: Size,
  id: Int,
) {
  about is_ending(index, world, events, since, query, ending), leads_to(world, events, id, outcome)
  claim if is_ending(index, world, events, since, query, ending)
      and (since == -1 or (leads_to(world, events, since, outcome) and ending < id))
      and lacks_all(world, events, id, query)
      and leads_to(world, events, id, outcome) {
    leads_to(world, events, ending, outcome)
  }
}

// An obstacle ends before the event that lacks it, so its ending can't still be waiting.
proof fn nothing_is_missing<Kind: Key + Copy + Owned, Relation: Key + Copy + Owned>(
  index: ChangeIndex<Relation>,
  world: World<Kind, Relation>,
  events: [Event<Kind, Relation>],
  obstacles: Obstacles<Relation>,
  marks: [Bool],
) {
  require is_history(world, events), is_followed_up(index, world, events, obstacles, marks, [])
  claim is_whole(world, events, marks)

  prove every id, event in events {
    every fact: Fact<Relation> {
      every since in -1..id {
        if is_obstacle(world, event, fact) and shows(world, events, since, fact) {
          next_removal(events, fact, since) is some(ending) and ending < id
        }
      }
    }
  } by {
    ends_before_its_lack(world, events, since, fact, id)
  }
}
