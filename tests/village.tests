// A small world of loans and repayments, which has no limits.

import chronicles { Fact, Template, World, adds, anyone, fact, holds, lacks, removes }

pub type Tie = rich | owes | grudge | married
pub type Deed = lends | repays | prospers | insults | weds | feasts

pub const lending = Template<Deed, Tie> {
  kind: :lends,
  roles: ["lender", "debtor"],
  conditions: [holds(:rich, ["lender"]), lacks(:owes, ["debtor", anyone])],
  effects: [adds(:owes, ["debtor", "lender"])],
}

pub const repaying = Template<Deed, Tie> {
  kind: :repays,
  roles: ["debtor", "lender"],
  conditions: [holds(:rich, ["debtor"]), holds(:owes, ["debtor", "lender"])],
  effects: [removes(:owes, ["debtor", "lender"]), removes(:rich, ["debtor"])],
}

pub const prospering = Template<Deed, Tie> {
  kind: :prospers,
  roles: ["farmer"],
  effects: [adds(:rich, ["farmer"])],
}

pub fn village(
  templates: [Template<Deed, Tie>] = [lending, repaying, prospering],
  facts: List<Fact<Tie>> = [fact(:rich, ["Ann"])],
) -> World<Deed, Tie> {
  World.new(["Ann", "Bo", "Cy"], facts, templates, matters: [:owes, :grudge])
}
