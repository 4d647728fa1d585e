// A world for testing limits. A crowning needs someone of age, a sack needs the guards to be long
// gone, and a strike needs a new guard. Only the crowning has a weight, so only that is ever grown.

import chronicles {
  Cast, Chronicle, Condition, Fact, Span, Template, World, adds, anyone, fact, holds, lacks,
  removes,
}

pub type Tie = alive | guards
pub type Deed = born | crowned | swears | leaves | sacks | strikes

const templates: List<Template<Deed, Tie>> = [
  Template { kind: :born, roles: ["K"], effects: [adds(:alive, ["K"])], weight: 0 },
  Template { kind: :swears, roles: ["K"], effects: [adds(:guards, ["K"])], weight: 0 },
  Template {
    kind: :leaves,
    roles: ["K"],
    conditions: [holds(:guards, ["K"])],
    effects: [removes(:guards, ["K"])],
    weight: 0,
  },
  Template {
    kind: :sacks,
    roles: ["K"],
    conditions: [lacks(:guards, [anyone], wait: 10)],
    weight: 0,
  },
  Template {
    kind: :strikes,
    roles: ["K"],
    conditions: [holds(:guards, [anyone], max_age: 2)],
    weight: 0,
  },
]

pub fn alive(name: Str) -> Fact<Tie> { fact(:alive, [name]) }
pub fn guards(name: Str) -> Fact<Tie> { fact(:guards, [name]) }

// It starts with the facts that have an age, and then the others.
pub fn court(
  ages: List<(Fact<Tie>, Span)> = [],
  others: List<Fact<Tie>> = [],
  crowning: Condition<Tie> = holds(:alive, ["K"], min_age: 16, max_age: 60),
) -> Chronicle<Deed, Tie> {
  facts = ages.map(((aged, _)) => copy aged) + others
  crowned = Template<Deed, Tie> { kind: :crowned, roles: ["K"], conditions: [crowning] }
  Chronicle.new(
    World.new(["Ann", "Bo", "Cy"], facts, templates + [crowned], matters: [:guards], ages: ages),
    1200,
  )
}

pub fn only(name: Str) -> Cast { Map.of_pairs([("K", name)]) }
