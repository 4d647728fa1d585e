// With limits too, an event mustn't cost more for coming late in a history, nor a thread the square
// of it. If they did, these would run out of time.

import chronicles {
  Chronicle, Fact, Span, Template, World, adds, anyone, fact, holds, lacks, removes,
}
import random
import ../support/court { alive, court }
import ../support/helpers { act, numbered }

type Tie = alive | grudge | guards | leads
type Deed = insults | forgives | avenges | crowns | judges | swears | leaves | strikes

const pair: List<Text> = ["first", "second"]

const insulting = Template<Deed, Tie> {
  kind: :insults,
  roles: pair,
  effects: [adds(:grudge, pair)],
}

test "a fresh grudge is found without going through those that have gone cold" {
  avenging = Template<Deed, Tie> {
    kind: :avenges,
    roles: pair,
    conditions: [holds(:grudge, pair, max_age: 2)],
  }

  names = numbered("person", 20_000)
  var chronicle =
    Chronicle.new(World.new(names, [], [Template { ..insulting, weight: 0 }, avenging]))
  var rng = random.new(1)
  for at in 0..20_000 {
    act(edit chronicle, :insults, [names[at], names[(at + 1) % names.size]], date: at * 10)
    expect chronicle.grow(edit rng, 3) == 2
  }
}

// Grudges that are too old, too young or over lie on both sides of the one that counts.
test "a cause is found without going through the facts of other ages, or those that have ended" {
  names = numbered("person", 300)
  var chronicle = Chronicle.new(
    World.new(
      names,
      [],
      [
        insulting,
        Template<Deed, Tie> { kind: :forgives, roles: pair, effects: [removes(:grudge, pair)] },
        Template<Deed, Tie> {
          kind: :judges,
          conditions: [holds(:grudge, [anyone, anyone], min_age: 1, max_age: 1)],
        },
      ],
    )
  )

  for at in 0..10_000 {
    act(edit chronicle, :insults, [names[at % 100], names[100 + at / 100]], date: 0)
  }

  for _ in 0..10_000 {
    act(edit chronicle, :insults, [names[0], names[1]], date: 1)
    act(edit chronicle, :forgives, [names[0], names[1]], date: 1)
  }

  act(edit chronicle, :insults, [names[0], names[1]], date: 1)
  for at in 0..10_000 {
    act(edit chronicle, :insults, [names[at % 100], names[200 + at / 100]], date: 2)
  }

  for _ in 0..60_000 { act(edit chronicle, :judges, date: 2) }
  expect chronicle.events[40_001..].all(event => event.causes == [30_000])
}

// Each is a thousand years younger than the one before, and the last is newborn.
fn heirs(count: Size, template: Template<Deed, Tie>) -> Chronicle<Deed, Tie> {
  names = numbered("heir", count)
  facts = names.map(name => fact(Tie.alive, [name]))
  ages: List<(Fact<Tie>, Span)> =
    List.filled_by(count, at => (facts[at], Span((count - 1 - at) * 1000)))
  Chronicle.new(World.new(names, facts, [template], ages: ages))
}

test "each of many heirs is waited for, without going through those who are younger" {
  age = 1_000_000_000
  var chronicle = heirs(100_000, Template {
    kind: :crowns,
    roles: ["heir"],
    conditions: [holds(:alive, ["heir"], min_age: age, max_age: age)],
  })

  var rng = random.new(1)
  expect chronicle.grow(edit rng, 200_000) == 100_000
  expect chronicle.events.all(event => event.date == age - (99_999 - event.id) * 1000)
}

test "the one heir who may be crowned is found without waiting for each of the others" {
  count = 20_000
  names = numbered("heir", count)
  facts = names.map(name => fact(Tie.alive, [name]))
  ages = List.filled_by(count, at => (facts[at], Span(at)))
  barred = names[1..].map(name => fact(Tie.grudge, [name]))
  crowning = Template<Deed, Tie> {
    kind: :crowns,
    roles: ["heir"],
    conditions: [holds(:alive, ["heir"], min_age: count), lacks(:grudge, ["heir"])],
  }

  var chronicle = Chronicle.new(World.new(names, facts + barred, [crowning], ages: ages))
  var rng = random.new(1)
  expect chronicle.grow(edit rng, 1) == 1 and chronicle.date == count
}

test "a billion years are no trouble to wait" {
  years = each(1_000_000_000, 1 << 62)
  var chronicle = court([(alive("Ann"), 0)], crowning: holds(:alive, ["K"], min_age: years))
  var rng = random.new(1)
  expect chronicle.grow(edit rng, 100) == 100
  expect chronicle.events[0].date == 1200 + years
}

test "a wait is sat out as quickly after many others" {
  var chronicle = Chronicle.new(
    World.new(
      [],
      [],
      [
        Template<Deed, Tie> {
          kind: :swears,
          conditions: [lacks(:guards, [], wait: 1_000_000)],
          effects: [adds(:guards, [])],
        },
        Template<Deed, Tie> {
          kind: :leaves,
          conditions: [holds(:guards, [], min_age: 1_000_000)],
          effects: [removes(:guards, [])],
        },
      ],
    )
  )

  var rng = random.new(1)
  expect chronicle.grow(edit rng, 60_000) == 60_000
  expect chronicle.events.all(event => event.date == 1 + event.id * 1_000_000)
}

test "that twelve are never of an age to sit together is found without trying every seating" {
  size = each(11, 12)
  jurors = numbered("juror", 12)
  age = 1_000_000
  conditions =
    jurors.map(juror => holds(Tie.alive, [juror], min_age: age, max_age: age + (size - 1) * 1000))
  var chronicle = heirs(200, Template { kind: :judges, roles: jurors, conditions })
  var rng = random.new(1)
  expect chronicle.grow(edit rng, 1) == if size == 12 { 1 } else { 0 }
}

// Each strike needs the one before it, and a guard who has sworn and left many times.
test "a thread is quick, however often its facts are renewed" {
  count = 50_000
  var chronicle = Chronicle.new(
    World.new(
      ["Ann", "Bo"],
      [fact(Tie.leads, ["Ann"])],
      [
        Template<Deed, Tie> { kind: :swears, effects: [adds(:guards, [])] },
        Template<Deed, Tie> { kind: :leaves, effects: [removes(:guards, [])] },
        Template<Deed, Tie> {
          kind: :strikes,
          roles: pair,
          conditions: [holds(:leads, ["first"]), holds(:guards, [], max_age: 0)],
          effects: [removes(:leads, ["first"]), adds(:leads, ["second"])],
        },
      ],
    )
  )

  for date in 0..count {
    act(edit chronicle, :swears, date: date)
    act(
      edit chronicle,
      :strikes,
      if date % 2 == 0 { ["Ann", "Bo"] } else { ["Bo", "Ann"] },
      date: date,
    )
    act(edit chronicle, :leaves, date: date)
  }

  expect chronicle.thread(3 * count - 2).size == 3 * count - 1
}
