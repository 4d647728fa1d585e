import chronicles { CalendarEnds, Chronicle, Pacing, anyone, lacks }
import random
import ./support/court { Deed, Tie, alive, court, guards, only }
import ./support/helpers { act }

fn dates(chronicle: Chronicle<Deed, Tie>) -> List<Int> { chronicle.events.map(event => event.date) }

test "growing waits until something can happen, and stops when nothing ever can" (seed: Int) {
  var chronicle = court([(alive("Ann"), 0)]), rng = random.new(seed)
  expect chronicle.grow(edit rng, 100) == 45
  expect dates(chronicle) == List.filled_by(45, at => 1216 + at)
}

test "growing sits out a wait" {
  crowning = lacks(Tie.guards, [anyone], wait: 1_000_000_000)
  var chronicle = court(others: [guards("Ann")], crowning: crowning), rng = random.new(1)
  expect chronicle.grow(edit rng, 1) == 0
  act(edit chronicle, :leaves, ["Ann"], date: 1205)
  expect chronicle.grow(edit rng, 1) == 1 and chronicle.date == 1_000_001_205
}

test "an event falls before the drawn date if that's too late for it" (seed: Int) {
  var chronicle = court([(alive("Ann"), 58)]), rng = random.new(seed)
  expect chronicle.grow(edit rng, 1, Pacing { max_gap: 50 }) == 1
  expect chronicle.events[0].cast == only("Ann") and 1201 <= chronicle.date <= 1202
}

test "an event never falls before the smallest gap" (seed: Int) {
  var chronicle = court([(alive("Ann"), 60)]), rng = random.new(seed)
  expect chronicle.grow(edit rng, 1, Pacing { max_gap: 50 }) == 0
}

// Ann can be crowned until 1202, and Bo from 1216.
test "a drawn date is kept if something can happen on it, and else gives way to the first" (
  seed: Int,
) {
  var chronicle = court([(alive("Ann"), 58)], [alive("Bo")]), rng = random.new(seed)
  var preview = copy rng
  drawn = 1200 + preview.between(1, 30)
  expect chronicle.grow(edit rng, 1, Pacing { max_gap: 30 }) == 1
  expect chronicle.date == if 1202 < drawn < 1216 { 1201 } else { drawn }
}

// Ann starts at this age, ten years before the calendar ends.
fn near_the_end(age: Size) -> Chronicle<Deed, Tie> {
  Chronicle.new(court([(alive("Ann"), age)]).world, Int.max_value() - 10)
}

test "growing fails if it would have to wait past the calendar's end" {
  var in_time = near_the_end(6), too_young = near_the_end(5), rng = random.new(1)
  expect in_time.grow(edit rng, 2) fails CalendarEnds {}
  expect dates(in_time) == [Int.max_value()]
  expect too_young.grow(edit rng, 1) fails CalendarEnds {}
}

test "a drawn date that wouldn't fit is judged like any other" (seed: Int) {
  var dying = near_the_end(58), hale = near_the_end(20), rng = random.new(seed)
  expect dying.grow(edit rng, 1, Pacing { max_gap: 1000 }) == 1
  expect dying.grow(edit rng, 1, Pacing { min_gap: 11, max_gap: 1000 }) == 0
  expect hale.grow(edit rng, 1, Pacing { min_gap: 11, max_gap: 1000 }) fails CalendarEnds {}
}

test "an event that wouldn't fit the calendar is after any last date" {
  var chronicle = near_the_end(6), rng = random.new(1)
  expect chronicle.grow(edit rng, 2, last_date: Int.max_value()) == 1
}
