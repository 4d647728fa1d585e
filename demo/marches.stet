// A border country, where nobles borrow to build towers and then fall out over the debts.

import chronicles { Event, Fact, Template, World, adds, anyone, fact, holds, lacks, removes }

pub type Tie = in_power | rich | unbuilt | ruined | owns | married | child_of | owes | grudge | dead

pub type Deed =
  | prospers
  | borrows
  | repays
  | defaults
  | builds
  | seizes
  | burns
  | duels
  | weds
  | comes_home
  | inherits_tower
  | inherits_debt
  | inherits_grudge

const founders: List<Text> = ["Aldric", "Berrin", "Cateline", "Doran", "Edda"]
const heirs: List<Text> = ["Alys", "Bram", "Corin", "Della", "Emeric"]
pub const towers: List<Text> = ["Crow Tower", "Fen Tower", "Salt Tower", "Thorn Tower"]

const templates: List<Template<Deed, Tie>> = [
  Template {
    kind: :prospers,
    roles: ["noble"],
    conditions: [holds(:in_power, ["noble"]), lacks(:rich, ["noble"])],
    effects: [adds(:rich, ["noble"])],
    weight: 2,
  },
  Template {
    kind: :borrows,
    roles: ["debtor", "lender"],
    conditions: [
      holds(:in_power, ["debtor"]),
      lacks(:rich, ["debtor"]),
      lacks(:owes, ["debtor", anyone]),
      holds(:rich, ["lender"]),
      lacks(:owes, ["lender", anyone]),
      lacks(:grudge, ["lender", "debtor"]),
      lacks(:married, ["lender", "debtor"]),
    ],
    effects: [
      removes(:rich, ["lender"]),
      adds(:rich, ["debtor"]),
      adds(:owes, ["debtor", "lender"]),
    ],
    weight: 8,
  },
  Template {
    kind: :repays,
    roles: ["debtor", "lender"],
    conditions: [
      holds(:owes, ["debtor", "lender"]),
      holds(:rich, ["debtor"]),
      holds(:in_power, ["lender"]),
    ],
    effects: [
      removes(:rich, ["debtor"]),
      adds(:rich, ["lender"]),
      removes(:owes, ["debtor", "lender"]),
    ],
  },
  Template {
    kind: :defaults,
    roles: ["debtor", "lender"],
    conditions: [
      holds(:owes, ["debtor", "lender"]),
      lacks(:rich, ["debtor"]),
      holds(:in_power, ["debtor"]),
      holds(:in_power, ["lender"]),
    ],
    effects: [removes(:owes, ["debtor", "lender"]), adds(:grudge, ["lender", "debtor"])],
  },
  Template {
    kind: :builds,
    roles: ["noble", "tower"],
    conditions: [
      holds(:rich, ["noble"]),
      lacks(:owns, ["noble", anyone]),
      holds(:unbuilt, ["tower"]),
    ],
    effects: [
      removes(:rich, ["noble"]),
      removes(:unbuilt, ["tower"]),
      adds(:owns, ["noble", "tower"]),
    ],
    weight: 8,
  },
  Template {
    kind: :seizes,
    roles: ["lender", "debtor", "tower"],
    conditions: [
      holds(:owes, ["debtor", "lender"]),
      holds(:owns, ["debtor", "tower"]),
      holds(:in_power, ["debtor"]),
      holds(:in_power, ["lender"]),
    ],
    effects: [
      removes(:owes, ["debtor", "lender"]),
      removes(:owns, ["debtor", "tower"]),
      adds(:owns, ["lender", "tower"]),
      adds(:grudge, ["debtor", "lender"]),
    ],
  },
  Template {
    kind: :burns,
    roles: ["avenger", "foe", "tower"],
    conditions: [
      holds(:grudge, ["avenger", "foe"]),
      holds(:owns, ["foe", "tower"]),
      holds(:in_power, ["avenger"]),
      holds(:in_power, ["foe"]),
    ],
    effects: [
      removes(:grudge, ["avenger", "foe"]),
      removes(:owns, ["foe", "tower"]),
      adds(:ruined, ["tower"]),
      adds(:grudge, ["foe", "avenger"]),
    ],
  },
  Template {
    kind: :duels,
    roles: ["avenger", "foe"],
    conditions: [
      holds(:grudge, ["avenger", "foe"]),
      holds(:in_power, ["avenger"]),
      holds(:in_power, ["foe"]),
    ],
    effects: [
      removes(:in_power, ["avenger"]),
      removes(:rich, ["avenger"]),
      adds(:dead, ["avenger"]),
    ],
    weight: 4,
  },
  Template {
    kind: :weds,
    roles: ["avenger", "foe"],
    conditions: [
      holds(:grudge, ["avenger", "foe"]),
      holds(:in_power, ["avenger"]),
      holds(:in_power, ["foe"]),
      lacks(:married, ["avenger", anyone]),
      lacks(:married, ["foe", anyone]),
    ],
    effects: [
      removes(:grudge, ["avenger", "foe"]),
      removes(:grudge, ["foe", "avenger"]),
      adds(:married, ["avenger", "foe"]),
      adds(:married, ["foe", "avenger"]),
    ],
  },
  Template {
    kind: :comes_home,
    roles: ["heir", "parent"],
    conditions: [
      holds(:child_of, ["heir", "parent"]),
      holds(:dead, ["parent"]),
      lacks(:in_power, ["heir"]),
      lacks(:dead, ["heir"]),
    ],
    effects: [adds(:in_power, ["heir"])],
    weight: 40,
  },
  inheritance(:inherits_tower, :owns, "tower"),
  inheritance(:inherits_debt, :owes, "lender"),
  inheritance(:inherits_grudge, :grudge, "foe"),
]

// An heir takes over a dead parent's tie to something or someone.
fn inheritance(kind: Deed, tie: Tie, role: Text) -> Template<Deed, Tie> {
  Template {
    kind,
    roles: ["heir", "parent", role],
    conditions: [
      holds(:child_of, ["heir", "parent"]),
      holds(:in_power, ["heir"]),
      holds(tie, ["parent", role]),
    ],
    effects: [removes(tie, ["parent", role]), adds(tie, ["heir", role])],
    weight: 40,
  }
}

pub fn world() -> World<Deed, Tie> {
  var facts = towers.map(tower => fact(Tie.unbuilt, [tower]))
  for house, founder in founders {
    facts.push(fact(:in_power, [founder]))
    facts.push(fact(:child_of, [heirs[house], founder]))
  }

  World.new(founders + heirs + towers, facts, templates, matters: [:owes, :grudge])
}

pub fn sentence(event: Event<Deed, Tie>) -> Text {
  cast = event.cast
  match event.kind {
    :prospers => "{cast["noble"]} grew rich on wool."
    :borrows => "{cast["debtor"]} borrowed a fortune from {cast["lender"]}."
    :repays => "{cast["debtor"]} repaid {cast["lender"]}."
    :defaults => "{cast["debtor"]} swore never to repay {cast["lender"]}."
    :builds => "{cast["noble"]} spent everything to raise {cast["tower"]}."
    :seizes => "{cast["lender"]} seized {cast["tower"]} for {cast["debtor"]}'s debt."
    :burns => "{cast["avenger"]} burned {cast["tower"]} to spite {cast["foe"]}."
    :duels => "{cast["avenger"]} challenged {cast["foe"]}, and was slain."
    :weds => "{cast["avenger"]} and {cast["foe"]} ended their feud by marrying."
    :comes_home => "{cast["heir"]} came home to bury {cast["parent"]}."
    :inherits_tower => "{cast["heir"]} inherited {cast["tower"]}."
    :inherits_debt => "{cast["heir"]} was left with {cast["parent"]}'s debt to {cast["lender"]}."
    :inherits_grudge => "{cast["heir"]} took up {cast["parent"]}'s grudge against {cast["foe"]}."
  }
}
