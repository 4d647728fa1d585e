// Stopping and carrying on.

import chronicles { Chronicle, Pacing, Template, World, adds, fact, holds, removes }
import random
import ./court { only }

type Tie = alive
type Deed = feasts | dies | born

const names: List<Text> = ["Ann", "Bo", "Cy"]
const leisurely = Pacing { max_gap: 20 }

fn feasting() -> Chronicle<Deed, Tie> {
  Chronicle.new(World.new(names, [], [Template<Deed, Tie> { kind: :feasts, roles: ["K"] }]), 1200)
}

test "a game that grows a year at a time gets each event in its year" {
  var total = 0
  for seed in 0..100 {
    var chronicle = feasting(), rng = random.new(seed)
    for year in 1201..=2200 {
      done = chronicle.events.size
      total += chronicle.grow(edit rng, 100, leisurely, last_date: year)
      expect chronicle.events[done..].all(event => event.date == year)
      _ = rng.next()
    }
  }

  expect 9200 <= total <= 9800
}

test "an event that was put off keeps its date, whatever happens to the generator" {
  is_replaced = each(false, true)
  for seed in 0..100 {
    var whole = feasting(), whole_rng = random.new(seed)
    _ = whole.grow(edit whole_rng, 1, leisurely)

    var split = feasting(), rng = random.new(seed)
    expect split.grow(edit rng, 100, leisurely, last_date: whole.date - 1) == 0
    expect split.date == 1200
    if is_replaced {
      rng = random.new(seed + 100)
    } else {
      for _ in 0..2 { _ = rng.next() }
    }

    expect split.grow(edit rng, 1, leisurely) == 1 and split.date == whole.date
  }
}

test "after another event, or with other gaps, the gap is drawn afresh" {
  pacing = Pacing { min_gap: 10, max_gap: 20 }
  for seed in 0..100 {
    var stopped = feasting(), rng = random.new(seed)
    expect stopped.grow(edit rng, 100, pacing, last_date: 1205) == 0

    var recorded = copy stopped
    _ = recorded.record(1203, :feasts, only("Ann"))
    expect recorded.grow(edit rng, 1, pacing) == 1 and 1213 <= recorded.date <= 1223
    expect stopped.grow(edit rng, 1, Pacing { min_gap: 30, max_gap: 30 }) == 1
    expect stopped.date == 1230
  }
}

fn dynasty(living: [Text]) -> Chronicle<Deed, Tie> {
  templates: List<Template<Deed, Tie>> = [
    Template {
      kind: :dies,
      roles: ["K"],
      conditions: [holds(:alive, ["K"])],
      effects: [removes(:alive, ["K"])],
    },
    Template { kind: :born, roles: ["K"], effects: [adds(:alive, ["K"])], weight: 0 },
  ]
  Chronicle.new(World.new(names, living.map(name => fact(Tie.alive, [name])), templates), 1200)
}

// Each call has a count and a last date.
const beginnings: List<List<(Size, Int?)>> = [
  [(100, 1299)],
  [(100, 1250), (100, 1299)],
  [(1, none)],
  [(100, none), (100, none)],
]

test "calls that find nothing more to add don't change what a seed gives afterward" {
  has_births = each(true, false)
  pacing = Pacing { max_gap: 10 }
  for seed in 0..100 {
    histories = beginnings.map(calls => {
      var chronicle = dynasty(names[..1]), rng = random.new(seed)
      for (count, last) in calls { _ = chronicle.grow(edit rng, count, pacing, last) }
      if has_births {
        for name in names[1..] { _ = chronicle.record(1300, :born, only(name)) }
      } else {
        chronicle = dynasty(names)
      }

      _ = chronicle.grow(edit rng, 100, pacing)
      chronicle.events
    })

    expect histories[0].size == if has_births { 5 } else { 3 }
    expect histories.all(events => events == histories[0])
  }
}
