import chronicles { CalendarEnds, Chronicle, Event, Pacing, Template, World, fact, lacks, removes }
import random
import ./helpers { act }
import ./village { Deed, Tie, lending, prospering, repaying, village }

fn grown(seed: Int, counts: [Size]) -> List<Event<Deed, Tie>> {
  var chronicle = Chronicle.new(village(), 100), rng = random.new(seed)
  for count in counts {
    _ = chronicle.grow(edit rng, count, Pacing { min_gap: 2, max_gap: 4 })
  }

  chronicle.events
}

test "a seed gives one history, however it's split into calls" {
  expect grown(1, [40]) == grown(1, [15, 0, 25])
  expect grown(1, [40]) != grown(2, [40])
}

test "the gaps between events cover the pacing's range" {
  dates = [100] + grown(1, [100]).map(event => event.date)
  expect Set.of(List.filled_by(100, at => dates[at + 1] - dates[at])) == Set.of([2, 3, 4])
}

test "growth stops when nothing can happen" {
  once_each = Template { ..prospering, conditions: [lacks(:rich, ["farmer"])] }
  var chronicle = Chronicle.new(village([repaying, once_each])), rng = random.new(1)
  expect chronicle.grow(edit rng, 10) == 2
  expect chronicle.step(edit rng, 50) is none
  expect chronicle.date == 2
}

test "a template with no weight happens only by hand, even if it would settle a matter" {
  world =
    village([Template { ..repaying, weight: 0 }], [fact(:rich, ["Bo"]), fact(:owes, ["Bo", "Ann"])])
  var chronicle = Chronicle.new(world), rng = random.new(1)
  expect chronicle.grow(edit rng, 10) == 0
  act(edit chronicle, :repays, ["Bo", "Ann"])
}

test "the lightest template still happens when the heaviest can't" (seed: Int) {
  heaviest: Size = 1 << 56
  var chronicle = Chronicle.new(village([Template { ..repaying, weight: heaviest }, prospering]))
  var rng = random.new(seed)
  expect chronicle.grow(edit rng, 3, Pacing { max_gap: heaviest, urgency: heaviest }) == 3
}

test "a step takes any date that isn't past" {
  var chronicle = Chronicle.new(village(), 100), rng = random.new(1)
  expect chronicle.step(edit rng, 130) == 0
  expect chronicle.events[0].date == 130
  expect chronicle.step(edit rng, 129) fails :date_is_past
}

test "a step keeps the world and the earlier events" (seed: Int) {
  var chronicle = Chronicle.new(village()), rng = random.new(seed)
  for id in 0..10 {
    earlier = chronicle.events
    expect chronicle.step(edit rng, id * 10) == id
    expect chronicle.events[..id] == earlier and chronicle.date == id * 10
  }

  expect chronicle.world.templates == village().templates
  expect chronicle.world.starting_facts == village().starting_facts
}

test "dates don't wrap around" {
  var chronicle = Chronicle.new(village(), Int.max_value() - 2), rng = random.new(1)
  expect chronicle.grow(edit rng, 5) fails CalendarEnds {}
  expect chronicle.events.size == 2 and chronicle.date == Int.max_value()
}

test "a history that's over doesn't run out of dates" {
  once_each = Template { ..prospering, conditions: [lacks(:rich, ["farmer"])] }
  var chronicle = Chronicle.new(village([once_each]), Int.max_value() - 2), rng = random.new(1)
  expect chronicle.grow(edit rng, 10) == 2
}

// Returns the first event of each of 2,000 histories. A count of them has a standard deviation of
// 22 at most, so the tests below allow about three.
fn first_events(world: World<Deed, Tie>, urgency: Size) -> List<Event<Deed, Tie>> {
  var rng = random.new(1)
  List.filled_by(2000, _ => {
    var chronicle = Chronicle.new(world)
    _ = chronicle.grow(edit rng, 1, Pacing { urgency })
    chronicle.events[0]
  })
}

test "weights set the odds among the templates that can be cast, however many casts each has" {
  world =
    village([Template { ..lending, weight: 3 }, prospering, Template { ..repaying, weight: 50 }])
  loans = first_events(world, 3).count(event => event.kind == :lends)
  expect (loans - 1500).abs() < 70
}

// Any of six couples can wed, and only one of those weddings would end a grudge. With no urgency
// that's 1/6 of 1 in 2, and with 4 it's 1/6 + 4 in 6.
test "urgency favors the casts that settle a matter" {
  (urgency, expected) = each((0, 167), (4, 1389))
  wedding = Template<Deed, Tie> {
    kind: :weds,
    roles: ["bride", "groom"],
    effects: [removes(:grudge, ["bride", "groom"]), removes(:rich, ["bride"])],
  }

  world = village([wedding, prospering], [fact(:grudge, ["Bo", "Cy"]), fact(:rich, ["Ann"])])
  settlements = first_events(world, urgency).count(event => not event.settled.is_empty())
  expect (settlements - expected).abs() < 70
}
