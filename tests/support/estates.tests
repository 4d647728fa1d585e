// A world for testing a `removes` of `anyone`. A death ends the debts of the dead and those owed to
// them, a jubilee ends every debt, and a usurper ends every reign.

import chronicles {
  Chronicle, Fact, Matter, Template, World, adds, anyone, fact, holds, lacks, removes,
}

pub type Tie = alive | owes | rules
pub type Deed = lends | dies | jubilee | usurps | feasts | celebrates

pub const free_lending = Template<Deed, Tie> {
  kind: :lends,
  roles: ["K", "D"],
  effects: [adds(:owes, ["D", "K"])],
}

pub const dying = Template<Deed, Tie> {
  kind: :dies,
  roles: ["K"],
  conditions: [holds(:alive, ["K"])],
  effects: [removes(:alive, ["K"]), removes(:owes, ["K", anyone]), removes(:owes, [anyone, "K"])],
}

pub const jubilee = Template<Deed, Tie> {
  kind: :jubilee,
  effects: [removes(:owes, [anyone, anyone])],
}

pub const usurping = Template<Deed, Tie> {
  kind: :usurps,
  roles: ["K"],
  effects: [removes(:rules, [anyone]), adds(:rules, ["K"])],
}

const feasting = Template<Deed, Tie> {
  kind: :feasts,
  roles: ["K"],
  conditions: [lacks(:owes, [anyone, "K"], wait: 5)],
}

pub fn alive(name: Str) -> Fact<Tie> { fact(:alive, [name]) }
pub fn owes(debtor: Str, lender: Str) -> Fact<Tie> { fact(:owes, [debtor, lender]) }
pub fn rules(name: Str) -> Fact<Tie> { fact(:rules, [name]) }

pub fn matter(take open: Fact<Tie>, opened_by: Size?) -> Matter<Tie> {
  Matter { fact: open, opened_by }
}

// Everyone is alive at the start, and these facts are true too.
pub fn estates(
  facts: List<Fact<Tie>> = [],
  templates: [Template<Deed, Tie>] = [free_lending, dying, jubilee, usurping, feasting],
  names: List<Text> = ["Ann", "Bo", "Cy"],
) -> Chronicle<Deed, Tie> {
  world =
    World.new(names, names.map(name => alive(name)) + facts, templates, matters: [:owes, :rules])
  Chronicle.new(world, 1200)
}
