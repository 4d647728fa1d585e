// A small world that the tests share.

import chronicles { Chronicle, Fact, Template, World, adds, anyone, fact, holds, lacks, removes }

pub type Tie = rich | owes | grudge | married
pub type Deed = lends | repays | prospers | insults | weds | feasts

pub const lending = Template<Deed, Tie> {
  kind: :lends,
  roles: ["lender", "debtor"],
  conditions: [holds(:rich, ["lender"]), lacks(:owes, ["debtor", anyone])],
  effects: [adds(:owes, ["debtor", "lender"])],
}

pub const repaying = Template<Deed, Tie> {
  kind: :repays,
  roles: ["debtor", "lender"],
  conditions: [holds(:rich, ["debtor"]), holds(:owes, ["debtor", "lender"])],
  effects: [removes(:owes, ["debtor", "lender"]), removes(:rich, ["debtor"])],
}

pub const prospering = Template<Deed, Tie> {
  kind: :prospers,
  roles: ["farmer"],
  effects: [adds(:rich, ["farmer"])],
}

pub fn village(
  templates: [Template<Deed, Tie>] = [lending, repaying, prospering],
  facts: List<Fact<Tie>> = [fact(:rich, ["Ann"])],
) -> World<Deed, Tie> {
  World.new(["Ann", "Bo", "Cy"], facts, templates, matters: [:owes, :grudge])
}

// Records an event a year after the last, with these characters in its roles, in order.
pub fn act(edit chronicle: Chronicle<Deed, Tie>, deed: Deed, names: List<Text>) {
  var cast = Map<Text, Text>()
  for at, name in names { cast[chronicle.world.templates[deed].roles[at]] = name }
  _ = chronicle.record(chronicle.date + 1, deed, cast)
}
