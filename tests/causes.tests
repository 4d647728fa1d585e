import chronicles { Chronicle, Template, adds, anyone, fact, holds, lacks, removes }
import ./helpers { act, crowd }
import ./village { Deed, Tie, village }

test "a cause is the event that made a fact true, or that ended one" {
  var chronicle = Chronicle.new(village())
  act(edit chronicle, :lends, ["Ann", "Bo"])
  act(edit chronicle, :prospers, ["Bo"])
  act(edit chronicle, :prospers, ["Bo"])  // Bo was rich already, so this makes nothing possible.
  act(edit chronicle, :repays, ["Bo", "Ann"])
  act(edit chronicle, :lends, ["Ann", "Bo"])
  act(edit chronicle, :prospers, ["Bo"])
  act(edit chronicle, :repays, ["Bo", "Ann"])
  expect chronicle.events.map(event => event.causes) == [[], [], [], [1, 0], [3], [], [5, 4]]
}

const feuding: List<Template<Deed, Tie>> = [
  Template {
    kind: :insults,
    roles: ["victim", "boor"],
    effects: [adds(:grudge, ["victim", "boor"])],
  },
  Template {
    kind: :weds,
    roles: ["bride", "groom"],
    effects: [removes(:grudge, ["bride", "groom"])],
  },
  Template { kind: :prospers, roles: ["farmer"], conditions: [holds(:grudge, ["farmer", anyone])] },
  Template { kind: :feasts, conditions: [lacks(:grudge, [anyone, anyone])] },
]

test "if several facts would do, the cause is what added the oldest" {
  var chronicle = Chronicle.new(village(feuding))
  act(edit chronicle, :insults, ["Ann", "Bo"])
  act(edit chronicle, :insults, ["Ann", "Cy"])
  act(edit chronicle, :prospers, ["Ann"])
  act(edit chronicle, :weds, ["Ann", "Bo"])
  act(edit chronicle, :prospers, ["Ann"])
  expect chronicle.events[2].causes == [0] and chronicle.events[4].causes == [1]
}

test "what was possible from the start has no cause" {
  var chronicle = Chronicle.new(village(feuding, [fact(:grudge, ["Ann", "Bo"])]))
  act(edit chronicle, :insults, ["Ann", "Cy"])
  act(edit chronicle, :prospers, ["Ann"])
  expect chronicle.events[1].causes.is_empty()
}

test "if several facts stood in the way, the cause is what removed the last" {
  var chronicle =
    Chronicle.new(village(feuding, [fact(:grudge, ["Ann", "Bo"]), fact(:grudge, ["Cy", "Bo"])]))
  act(edit chronicle, :weds, ["Cy", "Bo"])
  act(edit chronicle, :weds, ["Ann", "Bo"])
  act(edit chronicle, :weds, ["Ann", "Cy"])
  act(edit chronicle, :feasts)
  expect chronicle.events[3].causes == [1]
}

test "the oldest of many grudges is found without going through them all" {
  var chronicle = crowd<Deed, Tie>(200, [
    feuding[0],
    Template { kind: :feasts, conditions: [holds(:grudge, [anyone, anyone])] },
  ])
  for at in 0..10_000 {
    act(edit chronicle, :insults, ["{at % 100}", "{100 + at / 100}"])
  }

  for _ in 0..20_000 { act(edit chronicle, :feasts) }
  expect chronicle.events[10_000..].all(event => event.causes == [0])
}

test "the oldest grudge is found without going through those that have ended" {
  var chronicle = crowd(200, feuding)
  for _ in 0..30_000 {
    act(edit chronicle, :insults, ["0", "1"])
    act(edit chronicle, :weds, ["0", "1"])
  }

  act(edit chronicle, :insults, ["0", "1"])
  for _ in 0..60_000 { act(edit chronicle, :prospers, ["0"]) }
  expect chronicle.events[60_001..].all(event => event.causes == [60_000])
}

test "that two people never had a debt is found without going through their other debts" {
  loan: List<Text> = ["debtor", "lender", "witness"]
  var chronicle = crowd<Deed, Tie>(200, [
    Template { kind: :lends, roles: loan, effects: [adds(:owes, loan)] },
    Template { kind: :repays, roles: loan, effects: [removes(:owes, loan)] },
    Template {
      kind: :weds,
      roles: ["bride", "groom"],
      conditions: [lacks(:owes, ["bride", "groom", anyone])],
    },
  ])
  for _ in 0..15_000 {
    act(edit chronicle, :lends, ["0", "1", "2"])
    act(edit chronicle, :repays, ["0", "1", "2"])
  }

  for _ in 0..30_000 { act(edit chronicle, :weds, ["0", "3"]) }
  expect chronicle.events.all(event => event.causes.is_empty())
}

test "that a page owes the king nothing is found without going through the king's other debtors" {
  loan: List<Text> = ["lender", "debtor", "witness"]
  var chronicle = crowd<Deed, Tie>(200, [
    Template { kind: :lends, roles: loan, effects: [adds(:owes, loan)] },
    Template {
      kind: :weds,
      roles: ["bride", "groom"],
      conditions: [lacks(:owes, ["bride", "groom", anyone])],
    },
  ])
  for at in 0..9801 {
    act(edit chronicle, :lends, ["0", "{2 + at % 99}", "{101 + at / 99}"])
  }

  for _ in 0..100_000 { act(edit chronicle, :weds, ["0", "1"]) }
  expect chronicle.events.size == 109_801
}
