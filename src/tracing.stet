// Finds the causes of an event as it's recorded, and the thread behind one afterward.

part of history

// Returns the events that led to this one, oldest first, and then the event itself. Those are its
// causes and theirs, and the events that ended each obstacle that the thread shows, or that let a
// fact be young again.
pub fn Chronicle.thread(self, outcome: Size) -> List<Event<Kind, Relation>> {
  require outcome < @events.size
  claim identical(
    result,
    @events[..outcome + 1].filter(
      event => leads_to(@world, @start_date, @events, event.id, outcome)
    ),
  )

  // It leaves out nothing that one of its events needed.
  claim could_stand_alone(@world, @start_date, result)

  marks = mark_thread(@index, @renewals, @world, @start_date, @events, outcome)
  proof whole_stands_alone(@world, @start_date, @events, marks, outcome + 1)
  @events[..outcome + 1].filter(event => marks[event.id])
}

// Returns the thread that says why a fact is true now, or why it no longer is. That's empty if no
// event has changed the fact.
pub fn Chronicle.explain(self, fact: Fact<Relation>) -> List<Event<Kind, Relation>> {
  claim if last_change(@events, fact) is some(id) {
    identical(result, @thread(id))
  } else {
    result.is_empty()
  }

  id = @index.last_change_to(fact) else return []
  @thread(id)
}

// The condition is one that the chronicle keeps track of, and the cast meets it on the date.
spec fn Chronicle.can_trace(self, condition: Condition<Relation>, cast: Cast, date: Int) -> Bool {
  @index.is_ready_for(condition)
    and @timing.is_ready_for(condition)
    and (every role in condition.pattern().roles { cast.has(role) == (role != anyone) })
    and is_met_after(@world.starting_facts, @events, condition, cast)
    and keeps_limits(@world, @start_date, @events, condition, cast, date)
}

fn Chronicle.causes_of(
  self,
  conditions: [Condition<Relation>],
  cast: Cast,
  date: Int,
) -> List<Size> {
  proved require every condition in conditions { @can_trace(condition, cast, date) }

  claim every id: Size {
    result.has(id) == any condition in conditions {
      is_cause(@world, @start_date, @events, condition, cast, date, id)
    }
  }

  claim every id in result { id < @events.size }
  claim result.all_distinct(id => id)

  var ids = List<Size>()
  for condition in conditions {
    if @cause_of(condition, cast, date) is some(id) { ids.push_unique(id) }
  }

  ids
}

// Returns the event that made a condition hold, or none if it has held from the start.
fn Chronicle.cause_of(self, condition: Condition<Relation>, cast: Cast, date: Int) -> Size? {
  proved require @can_trace(condition, cast, date)
  claim every id: Size {
    (result == id) == is_cause(@world, @start_date, @events, condition, cast, date, id)
  }

  claim if result is some(id) { id < @events.size }

  match condition {
    :holds(pattern) => @cause_of_holds(pattern, cast, date)
    :lacks(pattern) => @cause_of_lacks(pattern, cast, date)
  }
}

fn Chronicle.cause_of_holds(self, pattern: Pattern<Relation>, cast: Cast, date: Int) -> Size? {
  proved require @can_trace(:holds(pattern), cast, date)
  claim every id: Size {
    (result == id) == added_oldest_match(@world, @start_date, @events, pattern, cast, date, id)
  }

  if pattern.filled_by(cast) is some(fact) { return @index.last_change_to(fact) }
  since = if pattern.has_limits() {
    @timing.oldest(pattern, cast, Period.only(date))?.since
  } else {
    @index.oldest_under(query_for(pattern, cast), @present.all)?.since
  }

  Size.of(since else panic("some fact meets the condition"))  // The start is no event.
}

fn Chronicle.cause_of_lacks(self, pattern: Pattern<Relation>, cast: Cast, date: Int) -> Size? {
  proved require @can_trace(:lacks(pattern), cast, date)
  claim every id: Size {
    (result == id) == removed_last_match(@events, pattern, cast, id)
  }

  if pattern.filled_by(cast) is some(fact) {
    // The fact is false, so any last change to it was its removal.
    proof last_change_decides(@world.starting_facts, @events, fact)
    return @index.last_change_to(fact)
  }

  @timing.last_removal(pattern, cast)?.event
}

// Returns the cause of each `holds` that has a greatest age, with each matching fact that it added.
fn Chronicle.renewals_for(
  self,
  conditions: [Condition<Relation>],
  cast: Cast,
  date: Int,
) -> List<(Fact<Relation>, Size)> {
  proved require every condition in conditions { @can_trace(condition, cast, date) }
  claim every fact: Fact<Relation> {
    every cause: Size {
      result.has((fact, cause)) == any condition in conditions {
        renews(@world, @start_date, @events, condition, cast, date, fact, cause)
      }
    }
  }

  var renewals = List<(Fact<Relation>, Size)>()
  for at, condition in conditions {
    invariant every fact: Fact<Relation> {
      every cause: Size {
        renewals.has((fact, cause)) == any done in conditions[..at] {
          renews(@world, @start_date, @events, done, cast, date, fact, cause)
        }
      }
    }

    :holds(pattern) = condition else continue
    if pattern.max_age is none { continue }
    cause = @cause_of(condition, cast, date) else continue
    matches = @events[cause].added.filter(fact => pattern.matches(cast, fact))
    renewals.append(matches.map(fact => (copy fact, cause)))
  }

  renewals
}
