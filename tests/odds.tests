// The odds that README.md gives, worked out by hand. No test here depends on what a seed gives, so
// none needs rewriting when the search changes.

import chronicles { Chronicle, Event, Pacing, Template, adds, anyone, fact, holds, lacks, removes }
import random
import ./support/estates { dying, estates, free_lending, jubilee, owes }
import ./support/helpers { Call, add_events }
import ./support/village { Deed, Tie, lending, prospering, repaying, village }

const trials = 4000

// Tries the next event afresh many times.
fn next_events<Kind: Key + Copy + Owned, Relation: Key + Copy + Owned>(
  start: Chronicle<Kind, Relation>,
  call: Call,
  urgency: Size,
) -> List<Event<Kind, Relation>> {
  var rng = random.new(1)
  List.filled_by(trials, _ => {
    var chronicle = start
    add_events(edit chronicle, call, edit rng, 1, Pacing { urgency })
    chronicle.events[start.events.size]
  })
}

// A count of the trials has a standard deviation of 32 at most, and this allows four.
fn is_about(count: Int, shares: Int, out_of: Int) -> Bool {
  (count - trials * shares / out_of).abs() < 128
}

test "weights set the odds among the templates that can be cast, however many casts each has" {
  world =
    village([Template { ..lending, weight: 3 }, prospering, Template { ..repaying, weight: 50 }])
  events = next_events(Chronicle.new(world), each(Call.all), 3)
  expect is_about(events.count(event => event.kind == :lends), 3, 4)
}

// A repayment has its weight, and `urgency` times that again. The harvest always has 8.
test "urgency multiplies a template's weight" {
  (weight, urgency, shares) = each((2, 0, 2), (1, 1, 2), (1, 3, 4), (2, 3, 8), (4, 7, 32))
  world = village(
    [Template { ..repaying, weight }, Template { ..prospering, weight: 8 }],
    [fact(:rich, ["Bo"]), fact(:owes, ["Bo", "Ann"])],
  )
  events = next_events(Chronicle.new(world), each(Call.all), urgency)
  expect is_about(events.count(event => event.kind == :repays), shares, shares + 8)
}

// Any of six couples can wed, and only one of those weddings would end a grudge. With no urgency
// that's 1/6 of 1 in 2, and with 4 it's 1/6 + 4 in 6.
test "urgency favors the casts that settle a matter" {
  (urgency, shares) = each((0, 3), (4, 25))
  peace = Template<Deed, Tie> {
    kind: :weds,
    roles: ["bride", "groom"],
    effects: [removes(:grudge, ["bride", "groom"]), removes(:rich, ["bride"])],
  }

  world = village([peace, prospering], [fact(:grudge, ["Bo", "Cy"]), fact(:rich, ["Ann"])])
  events = next_events(Chronicle.new(world), each(Call.all), urgency)
  expect is_about(events.count(event => not event.settled.is_empty()), shares, 36)
}

const wedding = Template<Deed, Tie> {
  kind: :weds,
  roles: ["bride", "groom"],
  effects: [
    removes(:grudge, ["bride", "groom"]),
    adds(:grudge, ["groom", "bride"]),
    removes(:rich, ["bride"]),
    removes(:owes, ["bride", "groom"]),
  ],
}

// Of 24 shares, the harvest has 6, each of the six couples has 1, and each matter that's open adds
// 6 for its couple. Opening a matter earns nothing, and nor does ending Ann's wealth.
test "each effect that would settle a matter gains urgency, for its own casts" {
  world = village(
    [wedding, prospering],
    [fact(:rich, ["Ann"]), fact(:grudge, ["Bo", "Cy"]), fact(:owes, ["Cy", "Ann"])],
  )
  events = next_events(Chronicle.new(world), each(Call.all), 1)
  expect is_about(events.count(event => event.kind == :prospers), 6, 24)
  expect is_about(events.count(event => event.removed.has(fact(:grudge, ["Bo", "Cy"]))), 7, 24)
  expect is_about(events.count(event => event.removed.has(fact(:owes, ["Cy", "Ann"]))), 7, 24)
}

// Of 18 shares, the harvest has 6, each couple has 1, and only the debt adds 6.
test "an effect gains nothing while no matter of its own is open" {
  world = village([wedding, prospering], [fact(:owes, ["Cy", "Ann"])])
  events = next_events(Chronicle.new(world), each(Call.all), 1)
  expect is_about(events.count(event => event.kind == :prospers), 6, 18)
  expect is_about(events.count(event => not event.settled.is_empty()), 7, 18)
}

test "a removes of anyone is one effect, however many matters it would settle" {
  (count, shares) = each((0, 1), (1, 4), (3, 4))
  debts = [owes("Bo", "Ann"), owes("Cy", "Ann"), owes("Ann", "Bo")]
  events = next_events(estates(copy debts[..count], [free_lending, jubilee]), each(Call.all), 3)
  expect is_about(events.count(event => event.kind == :jubilee), shares, shares + 1)
}

// Of 15 shares, lending has 3, each of the three deaths has 1, and Ann's has 9 more.
test "a removes of anyone favors the casts for which it would settle something" {
  start = estates(
    [owes("Ann", "Bo"), owes("Ann", "Cy")],
    [free_lending, Template { ..dying, effects: [removes(:owes, ["K", anyone])] }],
  )
  events = next_events(start, each(Call.all), 3)
  expect is_about(events.count(event => event.kind == :lends), 3, 15)
  expect is_about(events.count(event => not event.settled.is_empty()), 10, 15)
}

// The first event has to be the insult. Then the wedding has 1 + 3 shares, and the feast has 4.
test "a matter is urgent in the very call of grow that opens it" {
  roles: List<Text> = ["victim", "boor"]
  grudge = holds(Tie.grudge, roles)
  world = village([
    Template {
      kind: :insults,
      roles,
      conditions: [lacks(:grudge, [anyone, anyone])],
      effects: [adds(:grudge, roles)],
    },
    Template { kind: :weds, roles, conditions: [grudge], effects: [removes(:grudge, roles)] },
    Template { kind: :feasts, roles, conditions: [grudge], weight: 4 },
  ])
  var rng = random.new(1)
  kinds = List.filled_by(trials, _ => {
    var chronicle = Chronicle.new(world)
    _ = chronicle.grow(edit rng, 2, Pacing { urgency: 3 })
    chronicle.events[1].kind
  })

  expect is_about(kinds.count(kind => kind == :weds), 4, 8)
}

test "grow has an urgency of 3 and gaps of 1 by default" (seed: Int) {
  var by_default = Chronicle.new(village()), rng = random.new(seed)
  var spelled_out = Chronicle.new(village()), same_rng = random.new(seed)
  _ = by_default.grow(edit rng, 50)
  _ = spelled_out.grow(edit same_rng, 50, Pacing { min_gap: 1, max_gap: 1, urgency: 3 })
  expect by_default.events == spelled_out.events
}

test "step has an urgency of 3 by default" (seed: Int) {
  var by_default = Chronicle.new(village()), rng = random.new(seed)
  var spelled_out = Chronicle.new(village()), same_rng = random.new(seed)
  for date in 0..50 {
    _ = by_default.step(edit rng, date)
    _ = spelled_out.step(edit same_rng, date, urgency: 3)
  }

  expect by_default.events == spelled_out.events
}

test "each gap in the pacing's range is as likely as the others" {
  var chronicle = Chronicle.new(village()), rng = random.new(1)
  expect chronicle.grow(edit rng, trials, Pacing { min_gap: 2, max_gap: 5 }) == trials
  dates = [0] + chronicle.events.map(event => event.date)
  gaps = List.filled_by(trials, at => dates[at + 1] - dates[at])
  for gap in 2..=5 { expect is_about(gaps.count(other => other == gap), 1, 4) }
}
