import chronicles { CalendarEnds, Chronicle, Pacing, Template, fact, lacks }
import random
import ./support/helpers { act }
import ./support/village { prospering, repaying, village }

test "the gaps between events cover the pacing's range" {
  var chronicle = Chronicle.new(village(), 100), rng = random.new(1)
  _ = chronicle.grow(edit rng, 100, Pacing { min_gap: 2, max_gap: 4 })
  dates = [100] + chronicle.events.map(event => event.date)
  expect Set.of(List.filled_by(100, at => dates[at + 1] - dates[at])) == Set.of([2, 3, 4])
}

test "growth stops when nothing can happen" {
  once_each = Template { ..prospering, conditions: [lacks(:rich, ["farmer"])] }
  var chronicle = Chronicle.new(village([repaying, once_each])), rng = random.new(1)
  expect chronicle.grow(edit rng, 10) == 2
  expect chronicle.step(edit rng, 50) is none
  expect chronicle.date == 2
}

test "a template with no weight happens only by hand, even if it would settle a matter" {
  world =
    village([Template { ..repaying, weight: 0 }], [fact(:rich, ["Bo"]), fact(:owes, ["Bo", "Ann"])])
  var chronicle = Chronicle.new(world), rng = random.new(1)
  expect chronicle.grow(edit rng, 10) == 0
  act(edit chronicle, :repays, ["Bo", "Ann"])
}

test "the lightest template still happens when the heaviest can't" (seed: Int) {
  heaviest: Size = 1 << 56
  var chronicle = Chronicle.new(village([Template { ..repaying, weight: heaviest }, prospering]))
  var rng = random.new(seed)
  expect chronicle.grow(edit rng, 3, Pacing { max_gap: heaviest, urgency: heaviest }) == 3
}

test "a step takes any date that isn't past" {
  var chronicle = Chronicle.new(village(), 100), rng = random.new(1)
  expect chronicle.step(edit rng, 130) == 0
  expect chronicle.events[0].date == 130
  expect chronicle.step(edit rng, 129) fails :date_is_past
}

test "a step keeps the world and the earlier events" (seed: Int) {
  var chronicle = Chronicle.new(village()), rng = random.new(seed)
  for id in 0..10 {
    earlier = chronicle.events
    expect chronicle.step(edit rng, id * 10) == id
    expect chronicle.events[..id] == earlier and chronicle.date == id * 10
  }

  expect chronicle.world.templates == village().templates
  expect chronicle.world.starting_facts == village().starting_facts
}

test "dates don't wrap around" {
  var chronicle = Chronicle.new(village(), Int.max_value() - 2), rng = random.new(1)
  expect chronicle.grow(edit rng, 5) fails CalendarEnds {}
  expect chronicle.events.size == 2 and chronicle.date == Int.max_value()
}

test "a history that's over doesn't run out of dates" {
  once_each = Template { ..prospering, conditions: [lacks(:rich, ["farmer"])] }
  var chronicle = Chronicle.new(village([once_each]), Int.max_value() - 2), rng = random.new(1)
  expect chronicle.grow(edit rng, 10) == 2
}
