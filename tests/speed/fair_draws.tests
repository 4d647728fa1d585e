// Going through the facts for each draw, to count each character once, would run out of time here.

import chronicles { Chronicle, Pacing, Template, World, anyone, fact, holds }
import random
import ../support/helpers { numbered }

type Tie = grudge
type Deed = acts

test "a fair draw is quick, whether many facts name one character or many" {
  names = numbered("person", 20_000)
  avengers = each(1, 10_000)
  facts = List.filled_by(10_000, at => fact(Tie.grudge, [names[at % avengers], names[10_000 + at]]))
  oath = Template<Deed, Tie> {
    kind: :acts,
    roles: ["avenger"],
    conditions: [holds(:grudge, ["avenger", anyone])],
  }

  var chronicle = Chronicle.new(World.new(names, facts, [oath])), rng = random.new(1)
  expect chronicle.grow(edit rng, 50_000, Pacing { min_gap: 0, max_gap: 0 }) == 50_000
}
