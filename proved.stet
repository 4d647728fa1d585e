// Claims that are about several calls, on functions that make them.

import ./chronicles { Chronicle, Fact, Refusal }
import ./src/events { is_true_after }
import ./src/retelling { would_be_true }

// A new chronicle of the same world accepts each event of a thread, unless it starts too late.
pub fn retell_thread<Kind: Key + Copy + Owned, Relation: Key + Copy + Owned>(
  chronicle: Chronicle<Kind, Relation>,
  outcome: Size,
  start: Int,
) fails Refusal {
  require outcome < chronicle.events.size and start <= chronicle.events[0].date
  claim never fails

  world = chronicle.world
  thread = chronicle.thread(outcome)
  var alone = Chronicle.new(world, start)
  for at, event in thread {
    invariant identical(alone.world, world)
    invariant every later in thread[at..] { alone.date <= later.date }
    invariant every fact: Fact<Relation> {
      is_true_after(world.starting_facts, alone.events, fact)
        == would_be_true(world, thread[..at], fact)
    }

    _ = alone.record(event.date, event.kind, event.cast)
  }
}
