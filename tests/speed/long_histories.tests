// An event mustn't cost more for coming late in a history. If it did, these would run out of time.

import chronicles { Cast, Chronicle, Pattern, Template, World, adds, anyone, holds, lacks, removes }
import ../support/helpers { act, crowd, numbered }
import ../support/model { fits }
import ../support/village { Deed, Tie, feuding }

type Dealing = signs | cancels | with_pact(List<Text>) | without_pact(List<Text>)

const pact = 0
const roles: List<Text> = ["first", "second", "third"]

// Every way to put `anyone` in place of some of the roles.
const patterns: List<List<Text>> = List.filled_by(8, bits => {
  List.filled_by(3, place => if (bits >> place) % 2 == 1 { copy anyone } else { roles[place] })
})

fn cast_of(people: [Int]) -> Cast {
  Map.of_pairs(List.filled_by(3, place => (roles[place], "person {people[place]}")))
}

// Person 0 has a great many pacts that stand. Person 1 has made and ended one over and over, and so
// has person 4.
fn busy_chronicle() -> Chronicle<Dealing, Int> {
  var templates: List<Template<Dealing, Int>> = [
    Template { kind: :signs, roles, effects: [adds(pact, roles)] },
    Template { kind: :cancels, roles, effects: [removes(pact, roles)] },
  ]
  for pattern in patterns {
    about = Pattern { relation: pact, roles: pattern }
    templates.push(Template { kind: :with_pact(pattern), roles, conditions: [:holds(about)] })
    templates.push(Template { kind: :without_pact(pattern), roles, conditions: [:lacks(about)] })
  }

  var chronicle = Chronicle.new(World.new(numbered("person", 300), [], templates))
  for at in 0..10_000 {
    _ = chronicle.record(0, :signs, cast_of([0, 100 + at % 100, 200 + at / 100]))
    fleeting = cast_of(if at % 2 == 0 { [1, 2, 3] } else { [4, 5, 6] })
    _ = chronicle.record(0, :signs, fleeting)
    _ = chronicle.record(0, :cancels, fleeting)
  }

  chronicle
}

test "a condition is quick to judge and to trace, wherever it has anyone" {
  var chronicle = busy_chronicle()
  past = chronicle.events
  for cast in [cast_of([0, 150, 3]), cast_of([1, 5, 6])] {
    for pattern in patterns {
      about = Pattern { relation: pact, roles: pattern }
      oldest = past.find_where(event => {
        event.added.any(fact => fits(about, cast, fact) and chronicle.facts().has(fact))
      })

      cause = oldest
        else past.find_last_where(event => event.removed.any(fact => fits(about, cast, fact)))

      kind: Dealing = if oldest is none { :without_pact(pattern) } else { :with_pact(pattern) }
      for _ in 0..4000 {
        id = chronicle.record(0, kind, cast)
        expect chronicle.events[id].causes.first() == cause
      }
    }
  }
}

test "the oldest of many grudges is found without going through them all" {
  var chronicle = crowd<Deed, Tie>(200, [
    feuding[0],
    Template { kind: :feasts, conditions: [holds(:grudge, [anyone, anyone])] },
  ])
  for at in 0..10_000 {
    act(edit chronicle, :insults, ["{at % 100}", "{100 + at / 100}"])
  }

  for _ in 0..20_000 { act(edit chronicle, :feasts) }
  expect chronicle.events[10_000..].all(event => event.causes == [0])
}

test "the oldest grudge is found without going through those that have ended" {
  var chronicle = crowd(200, feuding)
  for _ in 0..30_000 {
    act(edit chronicle, :insults, ["0", "1"])
    act(edit chronicle, :weds, ["0", "1"])
  }

  act(edit chronicle, :insults, ["0", "1"])
  for _ in 0..60_000 { act(edit chronicle, :prospers, ["0"]) }
  expect chronicle.events[60_001..].all(event => event.causes == [60_000])
}

test "that two people never had a debt is found without going through their other debts" {
  loan: List<Text> = ["debtor", "lender", "witness"]
  var chronicle = crowd<Deed, Tie>(200, [
    Template { kind: :lends, roles: loan, effects: [adds(:owes, loan)] },
    Template { kind: :repays, roles: loan, effects: [removes(:owes, loan)] },
    Template {
      kind: :weds,
      roles: ["bride", "groom"],
      conditions: [lacks(:owes, ["bride", "groom", anyone])],
    },
  ])
  for _ in 0..15_000 {
    act(edit chronicle, :lends, ["0", "1", "2"])
    act(edit chronicle, :repays, ["0", "1", "2"])
  }

  for _ in 0..30_000 { act(edit chronicle, :weds, ["0", "3"]) }
  expect chronicle.events.all(event => event.causes.is_empty())
}

test "that a page owes the king nothing is found without going through the king's other debtors" {
  loan: List<Text> = ["lender", "debtor", "witness"]
  var chronicle = crowd<Deed, Tie>(200, [
    Template { kind: :lends, roles: loan, effects: [adds(:owes, loan)] },
    Template {
      kind: :weds,
      roles: ["bride", "groom"],
      conditions: [lacks(:owes, ["bride", "groom", anyone])],
    },
  ])
  for at in 0..9801 {
    act(edit chronicle, :lends, ["0", "{2 + at % 99}", "{101 + at / 99}"])
  }

  for _ in 0..100_000 { act(edit chronicle, :weds, ["0", "1"]) }
  expect chronicle.events.size == 109_801
}
