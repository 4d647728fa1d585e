// A seed gives one history, however the growing is split into calls.

import chronicles { Chronicle, Event, Pacing, Template, World, adds, fact, holds, removes }
import fnv
import random
import ./support/court { alive, court, only }
import ./support/random_worlds {
  obstructed_world, random_pacing, random_world, restless_world, swept_world, thinned, timed_world,
}
import ./support/village { Deed, Tie, village }

// Worldbuilders keep their seeds, so a change that gives one another history has to be meant. The
// hash covers every part of every event, and the order of each list.
test "seeds keep their histories" {
  var told = ""
  for seed in 0..100 {
    var rng = random.new(seed)
    for world in [random_world(edit rng), obstructed_world(edit rng), restless_world(edit rng)] {
      var chronicle = Chronicle.new(world)
      _ = chronicle.grow(edit rng, 30, Pacing { min_gap: 0, max_gap: 3 })
      told.add("{chronicle.events}")
    }
  }

  expect fnv.hash_32(told) == 511_710_542
}

fn grown(seed: Int, counts: [Size]) -> List<Event<Deed, Tie>> {
  var chronicle = Chronicle.new(village(), 100), rng = random.new(seed)
  for count in counts {
    _ = chronicle.grow(edit rng, count, Pacing { min_gap: 2, max_gap: 4 })
  }

  chronicle.events
}

test "a seed gives one history, however it's split into calls" {
  expect grown(1, [40]) == grown(1, [15, 0, 25])
  expect grown(1, [40]) != grown(2, [40])
}

test "a seed gives one history, however it's split by last dates" (seed: Int) {
  pacing = Pacing { max_gap: 5 }
  var whole = court([(alive("Ann"), 0)]), whole_rng = random.new(seed)
  _ = whole.grow(edit whole_rng, 100, pacing)

  var split = court([(alive("Ann"), 0)]), rng = random.new(seed)
  for last in [1230, 1245] {
    _ = split.grow(edit rng, 100, pacing, last_date: last)
    expect split.events == whole.events.filter(event => event.date <= last)
  }

  _ = split.grow(edit rng, 100, pacing)
  expect split.events == whole.events
}

type Life = alive
type Fate = dies | born | feasts

const names: List<Text> = ["Ann", "Bo", "Cy"]

fn dynasty(living: [Text]) -> Chronicle<Fate, Life> {
  templates: List<Template<Fate, Life>> = [
    Template {
      kind: :dies,
      roles: ["K"],
      conditions: [holds(:alive, ["K"])],
      effects: [removes(:alive, ["K"])],
    },
    Template { kind: :born, roles: ["K"], effects: [adds(:alive, ["K"])], weight: 0 },
  ]
  Chronicle.new(World.new(names, living.map(name => fact(Life.alive, [name])), templates), 1200)
}

// Each call has a count and a last date.
const beginnings: List<List<(Size, Int?)>> = [
  [(100, 1299)],
  [(100, 1250), (100, 1299)],
  [(1, none)],
  [(100, none), (100, none)],
]

test "calls that find nothing more to add don't change what a seed gives afterward" {
  has_births = each(true, false)
  pacing = Pacing { max_gap: 10 }
  for seed in 0..100 {
    histories = beginnings.map(calls => {
      var chronicle = dynasty(names[..1]), rng = random.new(seed)
      for (count, last) in calls { _ = chronicle.grow(edit rng, count, pacing, last) }
      if has_births {
        for name in names[1..] { _ = chronicle.record(1300, :born, only(name)) }
      } else {
        chronicle = dynasty(names)
      }

      _ = chronicle.grow(edit rng, 100, pacing)
      chronicle.events
    })

    expect histories[0].size == if has_births { 5 } else { 3 }
    expect histories.all(events => events == histories[0])
  }
}

test "a step that finds nothing to add doesn't change what a seed gives afterward" {
  feast = Template<Fate, Life> {
    kind: :feasts,
    roles: ["K"],
    conditions: [holds(:alive, ["K"], min_age: 5)],
  }

  world = World.new(names, names.map(name => fact(Life.alive, [name])), [feast])
  pacing = Pacing { min_gap: 10, max_gap: 20 }
  for seed in 0..100 {
    var stepped = Chronicle.new(world, 1200), rng = random.new(seed)
    expect stepped.step(edit rng, 1204) is none
    expect stepped.grow(edit rng, 5, pacing) == 5

    var plain = Chronicle.new(world, 1200), plain_rng = random.new(seed)
    _ = plain.grow(edit plain_rng, 5, pacing)
    expect stepped.events == plain.events
  }
}

test "any world's history is the same if it's grown in two parts" (seed: Int) {
  var rng = random.new(seed)
  world = random_world(edit rng)
  first_part = rng.between(0, 20)
  pacing = Pacing { min_gap: 0, max_gap: 2, urgency: rng.below(4) }

  var whole = Chronicle.new(world), whole_rng = random.new(seed)
  _ = whole.grow(edit whole_rng, 20, pacing)
  var split = Chronicle.new(world), split_rng = random.new(seed)
  for count in [first_part, 20 - first_part] { _ = split.grow(edit split_rng, count, pacing) }
  expect split.events == whole.events
}

test "any world's history is the same however it's split by counts and last dates" (seed: Int) {
  var rng = random.new(seed)
  world = match each(0..3) {
    0 => random_world(edit rng)
    1 => timed_world(edit rng)
    else => swept_world(edit rng)
  }

  pacing = random_pacing(edit rng)
  var whole = Chronicle.new(world), whole_rng = random.new(seed)
  _ = whole.grow(edit whole_rng, 20, pacing)

  var split = Chronicle.new(world), split_rng = random.new(seed)
  for _ in 0..8 {
    done = split.events.size
    count = rng.between(0, 20 - done)
    last = split.date + rng.between(-1, 8)
    expect split.grow(edit split_rng, count, pacing, last_date: last)
      == min(count, whole.events[done..].count(event => event.date <= last))
  }

  _ = split.grow(edit split_rng, 20 - split.events.size, pacing)
  expect split.events == whole.events
}

// With few templates a history often ends, and near the calendar's end it often fails.
test "however a call ends, the generator is left as the last event left it" (seed: Int) {
  var rng = random.new(seed)
  world = thinned(timed_world(edit rng), edit rng)
  pacing = random_pacing(edit rng)
  start = Chronicle.new(world, each(0, Int.max_value() - 20))

  var split = copy start, split_rng = random.new(seed)
  for _ in 0..4 {
    last: Int? = if rng.chance(0.5) { start.date + rng.below(20) } else { none }
    _ = split.grow(edit split_rng, rng.below(8), pacing, last) catch _ {}
  }

  var exact = copy start, exact_rng = random.new(seed)
  _ = exact.grow(edit exact_rng, split.events.size, pacing)
  expect split.events == exact.events and split_rng.next() == exact_rng.next()
}
