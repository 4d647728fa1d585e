// Why `mark_thread` finds every event that the rules call for, and no other.

part of threads

spec fn is_found(marks: [Bool], due: [Size], id: Size) -> Bool {
  is_marked(marks, id) or due.has(id)
}

// The event needs every fact that the query covers to have ended by the deadline.
spec fn needs_all_ended<Kind: Key + Copy + Owned, Relation: Key + Copy + Owned>(
  world: World<Kind, Relation>,
  start_date: Int,
  events: [Event<Kind, Relation>],
  id: Int,
  query: Query<Relation>,
  deadline: Int,
) -> Bool {
  opaque

  0 <= deadline <= id < events.size and every fact: Fact<Relation> {
    if query.covers(fact) { needs_ended(world, start_date, events, id, fact, deadline) }
  }
}

// `since` shows a fact that the query covers, and `ending` is that fact's next removal.
spec fn is_ending<Kind: Key + Copy + Owned, Relation: Key + Copy + Owned>(
  index: ChangeIndex<Relation>,
  world: World<Kind, Relation>,
  events: [Event<Kind, Relation>],
  since: Int,
  query: Query<Relation>,
  ending: Size,
) -> Bool {
  opaque

  query.has_one_of(index.watched_shapes) and any fact: Fact<Relation> {
    query.covers(fact)
      and shows(world, events, since, fact)
      and next_removal(events, fact, since) == ending
  }
}

// All that's been found belongs to the thread, and all that's noted of obstacles is from its
// events.
spec fn has_nothing_extra<Kind: Key + Copy + Owned, Relation: Key + Copy + Owned>(
  index: ChangeIndex<Relation>,
  world: World<Kind, Relation>,
  start_date: Int,
  events: [Event<Kind, Relation>],
  outcome: Size,
  obstacles: Obstacles<Relation>,
  marks: [Bool],
  due: [Size],
) -> Bool {
  (every id: Size {
    if is_found(marks, due, id) { leads_to(world, start_date, events, id, outcome) }
  })
    and (every query: Query<Relation> {
      deadline = obstacles.deadline(query)
      deadline == -1 or any id: Size {
        is_marked(marks, id) and needs_all_ended(world, start_date, events, id, query, deadline)
      }
    })
    and every query: Query<Relation> {
      every ending: Size {
        if obstacles.is_waiting(query, ending) {
          any since: Size {
            is_marked(marks, since) and is_ending(index, world, events, since, query, ending)
          }
        }
      }
    }
}

// All that the marked events call for has been found, or is waiting for a later deadline.
spec fn is_followed_up<Kind: Key + Copy + Owned, Relation: Key + Copy + Owned>(
  index: ChangeIndex<Relation>,
  world: World<Kind, Relation>,
  start_date: Int,
  events: [Event<Kind, Relation>],
  obstacles: Obstacles<Relation>,
  marks: [Bool],
  due: [Size],
) -> Bool {
  (every id, event in events {
    if is_marked(marks, id) {
      every cause in event.causes { is_found(marks, due, cause) }
    }
  })
    and (every id, mark in marks {
      if mark {
        are_deadlines_noted(index, world, start_date, events, obstacles, id)
      }
    })
    and every query: Query<Relation> {
      every ending: Size {
        (if obstacles.deadline(query) != -1
            and is_ending(index, world, events, the_start, query, ending) {
          is_found(marks, due, ending)
        })
          and every since: Size {
            if is_marked(marks, since) and is_ending(index, world, events, since, query, ending) {
              is_found(marks, due, ending) or obstacles.is_waiting(query, ending)
            }
          }
      }
    }
}

// Whatever has changed is explained by what this event needs ended or shows.
spec fn adds_only_from<Kind: Key + Copy + Owned, Relation: Key + Copy + Owned>(
  index: ChangeIndex<Relation>,
  world: World<Kind, Relation>,
  start_date: Int,
  events: [Event<Kind, Relation>],
  id: Size,
  before: Obstacles<Relation>,
  was_due: [Size],
  after: Obstacles<Relation>,
  due: [Size],
) -> Bool {
  (every query: Query<Relation> {
    after.deadline(query) == before.deadline(query)
      or needs_all_ended(world, start_date, events, id, query, after.deadline(query))
  })
    and (every query: Query<Relation> {
      every ending: Size {
        if after.is_waiting(query, ending) {
          before.is_waiting(query, ending) or is_ending(index, world, events, id, query, ending)
        }
      }
    })
    and every ending in due {
      was_due.has(ending) or any query: Query<Relation> {
        (after.deadline(query) != -1 and is_ending(index, world, events, the_start, query, ending))
          or (ending < after.deadline(query)
            and (before.is_waiting(query, ending)
              or is_ending(index, world, events, id, query, ending)))
      }
    }
}

// Nothing has been dropped, and all that this event needs ended or shows has been noted.
spec fn adds_all_from<Kind: Key + Copy + Owned, Relation: Key + Copy + Owned>(
  index: ChangeIndex<Relation>,
  world: World<Kind, Relation>,
  start_date: Int,
  events: [Event<Kind, Relation>],
  id: Size,
  before: Obstacles<Relation>,
  was_due: [Size],
  after: Obstacles<Relation>,
  due: [Size],
) -> Bool {
  (every ending in was_due { due.has(ending) })
    and (every query: Query<Relation> { after.deadline(query) >= before.deadline(query) })
    and are_deadlines_noted(index, world, start_date, events, after, id)
    and every query: Query<Relation> {
      every ending: Size {
        (if before.deadline(query) == -1
            and after.deadline(query) != -1
            and is_ending(index, world, events, the_start, query, ending) {
          due.has(ending)
        })
          and if before.is_waiting(query, ending)
              or is_ending(index, world, events, id, query, ending) {
                due.has(ending) or after.is_waiting(query, ending)
              }
      }
    }
}

spec fn are_deadlines_noted<Kind: Key + Copy + Owned, Relation: Key + Copy + Owned>(
  index: ChangeIndex<Relation>,
  world: World<Kind, Relation>,
  start_date: Int,
  events: [Event<Kind, Relation>],
  obstacles: Obstacles<Relation>,
  id: Int,
) -> Bool {
  every fact: Fact<Relation> {
    every deadline: Size {
      if needs_ended(world, start_date, events, id, fact, deadline) {
        any query: Query<Relation> {
          query.covers(fact)
            and query.has_one_of(index.watched_shapes)
            and obstacles.deadline(query) >= deadline
        }
      }
    }
  }
}

proof fn needs_a_shape<Kind: Key + Copy + Owned, Relation: Key + Copy + Owned>(
  index: ChangeIndex<Relation>,
  world: World<Kind, Relation>,
  start_date: Int,
  events: [Event<Kind, Relation>],
  id: Size,
) {
  require is_index_of(index, world, events), id < events.size
  claim if index.watched_shapes.is_empty() {
    every fact: Fact<Relation> {
      every deadline: Size {
        not needs_ended(world, start_date, events, id, fact, deadline)
      }
    }
  }
}

proof fn cause_joins<Kind: Key + Copy + Owned, Relation: Key + Copy + Owned>(
  world: World<Kind, Relation>,
  start_date: Int,
  events: [Event<Kind, Relation>],
  outcome: Size,
  id: Size,
) {
  require id < events.size, leads_to(world, start_date, events, id, outcome)
  claim every cause in events[id].causes { leads_to(world, start_date, events, cause, outcome) }
}

proof fn ending_joins<Kind: Key + Copy + Owned, Relation: Key + Copy + Owned>(
  index: ChangeIndex<Relation>,
  world: World<Kind, Relation>,
  start_date: Int,
  events: [Event<Kind, Relation>],
  outcome: Size,
  query: Query<Relation>,
  since: Int,
  ending: Size,
  id: Int,
  deadline: Int,
) {
  about is_ending(index, world, events, since, query, ending),
    leads_to(world, start_date, events, id, outcome),
    needs_all_ended(world, start_date, events, id, query, deadline)
  claim if is_ending(index, world, events, since, query, ending)
      and (since == the_start
        or (leads_to(world, start_date, events, since, outcome) and ending < deadline))
      and needs_all_ended(world, start_date, events, id, query, deadline)
      and leads_to(world, start_date, events, id, outcome) {
    leads_to(world, start_date, events, ending, outcome)
  }
}

proof fn nothing_is_missing<Kind: Key + Copy + Owned, Relation: Key + Copy + Owned>(
  index: ChangeIndex<Relation>,
  world: World<Kind, Relation>,
  start_date: Int,
  events: [Event<Kind, Relation>],
  obstacles: Obstacles<Relation>,
  marks: [Bool],
) {
  require is_history(world, events),
    is_followed_up(index, world, start_date, events, obstacles, marks, [])
  require every id, event in events { has_its_causes(world, start_date, events[..id], event) }
  claim is_whole(world, start_date, events, marks)

  prove every id in 0..events.size {
    every fact: Fact<Relation> {
      every deadline: Size {
        every since in the_start..deadline {
          if is_marked(marks, id)
              and needs_ended(world, start_date, events, id, fact, deadline)
              and (since == the_start or is_marked(marks, since))
              and shows(world, events, since, fact) {
            next_removal(events, fact, since) is some(ending) and is_marked(marks, ending)
          }
        }
      }
    }
  } by {
    ending_is_marked(index, world, start_date, events, obstacles, marks, since, fact, id, deadline)
  }
}

// A fact's ending is before its deadline, and so can't still be waiting, or else it's a cause.
proof fn ending_is_marked<Kind: Key + Copy + Owned, Relation: Key + Copy + Owned>(
  index: ChangeIndex<Relation>,
  world: World<Kind, Relation>,
  start_date: Int,
  events: [Event<Kind, Relation>],
  obstacles: Obstacles<Relation>,
  marks: [Bool],
  since: Int,
  fact: Fact<Relation>,
  id: Size,
  deadline: Size,
) {
  require is_history(world, events),
    is_followed_up(index, world, start_date, events, obstacles, marks, [])
  require id < events.size, has_its_causes(world, start_date, events[..id], events[id])
  require is_marked(marks, id), needs_ended(world, start_date, events, id, fact, deadline)
  require since == the_start or is_marked(marks, since),
    shows(world, events, since, fact),
    since < deadline
  claim next_removal(events, fact, since) is some(ending) and is_marked(marks, ending)

  ends_by_deadline(world, start_date, events, since, fact, id, deadline)
  if next_removal(events, fact, since) is some(ending) {
    if ending == deadline {
      prove events[id].causes.has(deadline)
    } else {
      prove are_deadlines_noted(index, world, start_date, events, obstacles, id)
      prove every query: Query<Relation> {
        if query.covers(fact) and query.has_one_of(index.watched_shapes) {
          is_ending(index, world, events, since, query, ending)
        }
      }
    }
  }
}
