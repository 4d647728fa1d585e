// Claims that are about several calls, on functions that make them.

import ./chronicles { Chronicle, Fact, Refusal }
import ./src/events { is_true_after }
import ./src/limits { keeps_limits, true_since }
import ./src/retelling { could_stand_alone, would_be_met, would_be_true, would_be_true_since }

// A new chronicle of the same world accepts each event of a thread, if it has the same starting
// date. In a world with no limits, it only mustn't start too late.
pub fn retell_thread<Kind: Key + Copy + Owned, Relation: Key + Copy + Owned>(
  chronicle: Chronicle<Kind, Relation>,
  outcome: Size,
  start: Int,
) fails Refusal {
  require outcome < chronicle.events.size and start <= chronicle.events[0].date
  proved require start == chronicle.start_date or every _, template in chronicle.world.templates {
    every condition in template.conditions { condition.pattern().is_timeless() }
  }

  claim never fails

  world = chronicle.world
  thread = chronicle.thread(outcome)
  prove could_stand_alone(world, start, thread)
  var alone = Chronicle.new(world, start)
  for at, event in thread {
    invariant identical(alone.world, world)
      and alone.start_date == start
      and alone.events.size == at
    invariant every later in thread[at..] { alone.date <= later.date }
    invariant every fact: Fact<Relation> {
      is_true_after(world.starting_facts, alone.events, fact)
        == would_be_true(world, thread[..at], fact)
    }

    invariant every fact: Fact<Relation> {
      if would_be_true(world, thread[..at], fact) {
        true_since(world, start, alone.events, fact)
          == would_be_true_since(world, start, thread[..at], fact)
      }
    }

    invariant every id, retold in alone.events {
      retold.date == thread[id].date
        and every fact in retold.removed { would_be_true(world, thread[..id], fact) }
    }

    prove every condition in world.templates[event.kind].conditions {
      would_be_met(world, start, thread[..at], condition, event.cast, event.date)
    }

    prove every condition in world.templates[event.kind].conditions {
      keeps_limits(world, start, alone.events, condition, event.cast, event.date)
    }

    _ = alone.record(event.date, event.kind, event.cast)
  }
}
