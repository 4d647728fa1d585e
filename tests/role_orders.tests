// One couple among many is quick to find or to rule out, however the roles are listed. A search
// that did it afresh for each candidate for another role would run out of time here.

import chronicles { Chronicle, Condition, Fact, Template, World, adds, fact, holds, lacks, removes }
import random
import ./model { numbered }

type Tie = alive | loves | grudge
type Deed = weds | falls

const in_love: List<Condition<Tie>> = [
  holds(:loves, ["bride", "groom"]),
  holds(:loves, ["groom", "bride"]),
]

// One of the six orders of the couple and a third role.
fn listed_with(third: Str, order: Int) -> List<Text> {
  var roles: List<Text> = if order < 3 { ["bride", "groom"] } else { ["groom", "bride"] }
  roles.insert(order % 3, third)
  roles
}

test "weddings are quick wherever the witness is listed" {
  names = numbered("person", each(200, 1000))
  wedding = Template<Deed, Tie> {
    kind: :weds,
    roles: listed_with("witness", each(0..6)),
    conditions: in_love + [holds(:alive, ["witness"]), lacks(:grudge, ["witness", "groom"])],
    effects: [removes(:loves, ["bride", "groom"]), removes(:loves, ["groom", "bride"])],
  }

  falling = Template<Deed, Tie> {
    kind: :falls,
    roles: ["A", "B"],
    effects: [adds(:loves, ["A", "B"])],
  }

  living = names.map(name => fact(Tie.alive, [name]))
  var chronicle = Chronicle.new(World.new(names, living, [wedding, falling]), 1200)
  var rng = random.new(1)
  expect chronicle.grow(edit rng, 2000) == 2000
}
