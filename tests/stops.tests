// Stopping at a last date, and carrying on.

import chronicles { Chronicle, Pacing, Template, World }
import random
import ./support/court { alive, court, only }
import ./support/random_worlds { random_pacing, random_world, timed_world }

type Tie = alive
type Deed = feasts

const names: List<Text> = ["Ann", "Bo", "Cy"]
const leisurely = Pacing { max_gap: 20 }
const stately = Pacing { min_gap: 10, max_gap: 20 }

fn feasting() -> Chronicle<Deed, Tie> {
  Chronicle.new(World.new(names, [], [Template<Deed, Tie> { kind: :feasts, roles: ["K"] }]), 1200)
}

test "growing stops before the first event that would fall after its last date" {
  var chronicle = court([(alive("Ann"), 0)]), rng = random.new(1)
  expect chronicle.grow(edit rng, 100, last_date: each(1215, 1100)) == 0
  expect chronicle.date == 1200
  expect chronicle.grow(edit rng, 100, last_date: 1220) == 5
  expect chronicle.grow(edit rng, 2, last_date: 1230) == 2
  expect chronicle.date == 1222
}

test "an event that falls early counts, even if its drawn date is after the last" (seed: Int) {
  var chronicle = court([(alive("Ann"), 58)]), rng = random.new(seed)
  expect chronicle.grow(edit rng, 1, Pacing { max_gap: 50 }, last_date: 1202) == 1
}

test "a game that grows a year at a time gets each event in its year" {
  var total = 0
  for seed in 0..100 {
    var chronicle = feasting(), rng = random.new(seed)
    for year in 1201..=2200 {
      done = chronicle.events.size
      total += chronicle.grow(edit rng, 100, leisurely, last_date: year)
      expect chronicle.events[done..].all(event => event.date == year)
      _ = rng.next()
    }
  }

  expect 9200 <= total <= 9800
}

test "an event that was put off keeps its date, whatever happens to the generator" {
  is_replaced = each(false, true)
  for seed in 0..100 {
    var whole = feasting(), whole_rng = random.new(seed)
    _ = whole.grow(edit whole_rng, 1, leisurely)

    var split = feasting(), rng = random.new(seed)
    expect split.grow(edit rng, 100, leisurely, last_date: whole.date - 1) == 0
    expect split.date == 1200
    if is_replaced {
      rng = random.new(seed + 100)
    } else {
      for _ in 0..2 { _ = rng.next() }
    }

    expect split.grow(edit rng, 1, leisurely) == 1 and split.date == whole.date
  }
}

test "after another event, or with other gaps, the gap is drawn afresh" {
  for seed in 0..100 {
    var stopped = feasting(), rng = random.new(seed)
    expect stopped.grow(edit rng, 100, stately, last_date: 1205) == 0

    var recorded = copy stopped
    _ = recorded.record(1203, :feasts, only("Ann"))
    expect recorded.grow(edit rng, 1, stately) == 1 and 1213 <= recorded.date <= 1223
    expect stopped.grow(edit rng, 1, Pacing { min_gap: 30, max_gap: 30 }) == 1
    expect stopped.date == 1230
  }
}

test "an event that was put off keeps its date across an idle call with other gaps" {
  for seed in 0..100 {
    var whole = feasting(), whole_rng = random.new(seed)
    _ = whole.grow(edit whole_rng, 1, stately)

    var split = feasting(), rng = random.new(seed)
    expect split.grow(edit rng, 100, stately, last_date: 1205) == 0
    expect split.grow(edit rng, 100, Pacing { min_gap: 30, max_gap: 40 }, last_date: 1225) == 0
    for _ in 0..2 { _ = rng.next() }
    expect split.grow(edit rng, 1, stately) == 1 and split.date == whole.date
  }
}

test "a call that reaches its count puts nothing off" {
  for seed in 0..100 {
    var limited = feasting(), rng = random.new(seed)
    expect limited.grow(edit rng, 1, stately, last_date: 1220) == 1
    expect limited.grow(edit rng, 0, stately, last_date: 1220) == 0
    _ = rng.next()
    expect limited.grow(edit rng, 5, stately) == 5

    var free = feasting(), free_rng = random.new(seed)
    _ = free.grow(edit free_rng, 1, stately)
    _ = free_rng.next()
    _ = free.grow(edit free_rng, 5, stately)
    expect limited.events == free.events
  }
}

// Two pacings take turns, so a stop with one is often followed by an idle call with the other.
test "no call goes back behind a stop that had its gaps, until an event is added" (seed: Int) {
  var rng = random.new(seed)
  world = if each(true, false) { random_world(edit rng) } else { timed_world(edit rng) }
  pacings = [random_pacing(edit rng), random_pacing(edit rng)]
  var chronicle = Chronicle.new(world), stops = List<(Pacing, Int)>()
  for _ in 0..30 {
    pacing = Pacing { ..pacings[rng.below(2)], urgency: rng.below(4) }
    last = chronicle.date + rng.below(8)
    done = chronicle.events.size
    count = chronicle.grow(edit rng, 3, pacing, last_date: last)
    if count > 0 {
      for (earlier, stop) in stops {
        has_same_gaps = earlier.min_gap == pacing.min_gap and earlier.max_gap == pacing.max_gap
        expect not has_same_gaps or chronicle.events[done].date > stop
      }

      stops.clear()
    }

    if count < 3 { stops.push((pacing, last)) }
  }
}

test "with no last date to stop at, growing fails at the calendar's end and says why" {
  var chronicle = Chronicle.new(feasting().world, Int.max_value()), rng = random.new(1)
  var complaint = ""
  _ = chronicle.grow(edit rng, 1) catch error { complaint = "{error}" }
  expect complaint == "the next event would fall after the last possible date"
}
