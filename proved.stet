// Claims that are about several calls, on functions that make them.

import random
import ./chronicles { Chronicle, Fact, Pacing, Refusal }
import ./src/events { is_true_after }
import ./src/limits { keeps_limits, true_since }
import ./src/retelling { could_stand_alone, would_be_met, would_be_true, would_be_true_since }

// A new chronicle of the same world accepts each event of a thread, if it has the same starting
// date. In a world with no limits, it only mustn't start too late.
pub fn retell_thread<Kind: Key + Copy + Owned, Relation: Key + Copy + Owned>(
  chronicle: Chronicle<Kind, Relation>,
  outcome: Size,
  start: Int,
) fails Refusal {
  require outcome < chronicle.events.size and start <= chronicle.events[0].date
  proved require start == chronicle.start_date or every _, template in chronicle.world.templates {
    every condition in template.conditions { condition.pattern().is_timeless() }
  }

  claim never fails

  world = chronicle.world
  thread = chronicle.thread(outcome)
  prove could_stand_alone(world, start, thread)
  var alone = Chronicle.new(world, start)
  for at, event in thread {
    invariant identical(alone.world, world)
      and alone.start_date == start
      and alone.events.size == at
    invariant every later in thread[at..] { alone.date <= later.date }
    invariant every fact: Fact<Relation> {
      is_true_after(world.starting_facts, alone.events, fact)
        == would_be_true(world, thread[..at], fact)
    }

    invariant every fact: Fact<Relation> {
      if would_be_true(world, thread[..at], fact) {
        true_since(world, start, alone.events, fact)
          == would_be_true_since(world, start, thread[..at], fact)
      }
    }

    invariant every id, retold in alone.events {
      retold.date == thread[id].date
        and every fact in retold.removed { would_be_true(world, thread[..id], fact) }
    }

    prove every condition in world.templates[event.kind].conditions {
      would_be_met(world, start, thread[..at], condition, event.cast, event.date)
    }

    prove every condition in world.templates[event.kind].conditions {
      keeps_limits(world, start, alone.events, condition, event.cast, event.date)
    }

    _ = alone.record(event.date, event.kind, event.cast)
  }
}

// One call of `grow`, which may have any generator.
pub data Call { rng: random.Rng, count: Size, pacing: Pacing, last_date: Int? }

// Returns how many events the call added, even if it then failed.
fn make<Kind: Key + Copy + Owned, Relation: Key + Copy + Owned>(
  call: Call,
  edit chronicle: Chronicle<Kind, Relation>,
) -> Int {
  before = chronicle.events.size
  var rng = copy call.rng
  _ = chronicle.grow(edit rng, call.count, call.pacing, call.last_date) catch _ {}
  chronicle.events.size - before
}

// After a stop at a last date, a call with the same gaps puts no event on or before that date. Any
// calls may come in between, so long as they add nothing. This returns the later call's dates.
pub fn carry_on<Kind: Key + Copy + Owned, Relation: Key + Copy + Owned>(
  edit chronicle: Chronicle<Kind, Relation>,
  stopping: Call,
  between: [Call],
  later: Call,
) -> List<Int> {
  require later.pacing.min_gap == stopping.pacing.min_gap
  require later.pacing.max_gap == stopping.pacing.max_gap
  claim every date in result { stopping.last_date is some(stop) and date > stop }

  last = stopping.last_date else return []
  if make(stopping, edit chronicle) == stopping.count { return [] }
  grown = chronicle.events.size
  for call in between {
    invariant chronicle.events.size == grown
    invariant chronicle.has_passed(last, (later.pacing.min_gap, later.pacing.max_gap))

    if make(call, edit chronicle) > 0 { return [] }
  }

  _ = make(later, edit chronicle)
  chronicle.events[grown..].map(event => event.date)
}
