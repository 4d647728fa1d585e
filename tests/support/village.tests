// A small world of loans and repayments, which has no limits.

import chronicles { Fact, Template, World, adds, anyone, fact, holds, lacks, removes }

pub type Tie = rich | owes | grudge | married
pub type Deed = lends | repays | prospers | insults | weds | feasts

pub const lending = Template<Deed, Tie> {
  kind: :lends,
  roles: ["lender", "debtor"],
  conditions: [holds(:rich, ["lender"]), lacks(:owes, ["debtor", anyone])],
  effects: [adds(:owes, ["debtor", "lender"])],
}

pub const repaying = Template<Deed, Tie> {
  kind: :repays,
  roles: ["debtor", "lender"],
  conditions: [holds(:rich, ["debtor"]), holds(:owes, ["debtor", "lender"])],
  effects: [removes(:owes, ["debtor", "lender"]), removes(:rich, ["debtor"])],
}

pub const prospering = Template<Deed, Tie> {
  kind: :prospers,
  roles: ["farmer"],
  effects: [adds(:rich, ["farmer"])],
}

// Grudges come and go, and two conditions are about `anyone`.
pub const feuding: List<Template<Deed, Tie>> = [
  Template {
    kind: :insults,
    roles: ["victim", "boor"],
    effects: [adds(:grudge, ["victim", "boor"])],
  },
  Template {
    kind: :weds,
    roles: ["bride", "groom"],
    effects: [removes(:grudge, ["bride", "groom"])],
  },
  Template { kind: :prospers, roles: ["farmer"], conditions: [holds(:grudge, ["farmer", anyone])] },
  Template { kind: :feasts, conditions: [lacks(:grudge, [anyone, anyone])] },
]

pub fn village(
  templates: [Template<Deed, Tie>] = [lending, repaying, prospering],
  facts: List<Fact<Tie>> = [fact(:rich, ["Ann"])],
) -> World<Deed, Tie> {
  World.new(["Ann", "Bo", "Cy"], facts, templates, matters: [:owes, :grudge])
}
