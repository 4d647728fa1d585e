// Times long histories among many characters.

import chronicles { Chronicle, Template, World, adds, anyone, holds, lacks, removes, replay }
import random

type Tie = rich | owes | grudge
type Deed = prospers | lends | repays | defaults | mediates

const templates: List<Template<Deed, Tie>> = [
  Template { kind: :prospers, roles: ["farmer"], effects: [adds(:rich, ["farmer"])] },
  Template {
    kind: :lends,
    roles: ["lender", "debtor"],
    conditions: [holds(:rich, ["lender"]), lacks(:owes, ["debtor", anyone])],
    effects: [removes(:rich, ["lender"]), adds(:owes, ["debtor", "lender"])],
  },
  Template {
    kind: :repays,
    roles: ["debtor", "lender"],
    conditions: [holds(:rich, ["debtor"]), holds(:owes, ["debtor", "lender"])],
    effects: [removes(:owes, ["debtor", "lender"])],
  },
  Template {
    kind: :defaults,
    roles: ["debtor", "lender"],
    conditions: [lacks(:rich, ["debtor"]), holds(:owes, ["debtor", "lender"])],
    effects: [removes(:owes, ["debtor", "lender"]), adds(:grudge, ["lender", "debtor"])],
  },
  Template {
    kind: :mediates,
    roles: ["judge", "victim", "foe"],
    conditions: [
      lacks(:grudge, ["judge", anyone]),
      holds(:grudge, ["victim", "foe"]),
      holds(:rich, ["foe"]),
    ],
    effects: [removes(:grudge, ["victim", "foe"])],
  },
]

fn main() {
  for (people, count) in [(10, 100_000), (1000, 100_000), (10_000, 100_000), (1000, 1_000_000)] {
    world = World.new(List.filled_by(people, at => "Person {at}"), [], templates, matters: [
      :owes,
      :grudge,
    ])
    var chronicle = Chronicle.new(world), rng = random.new(1)
    start = Clock.monotonic()
    added = chronicle.grow(edit rng, count)
    grown = Clock.monotonic()
    Console.print("{added} events among {people} characters took {grown - start}")

    thread = chronicle.thread(added - 1)
    facts = replay(chronicle.world, chronicle.events)
    Console.print(
      "  a thread of {thread.size} and a replay to {facts.size} facts took {Clock.monotonic() - grown}"
    )
  }
}
