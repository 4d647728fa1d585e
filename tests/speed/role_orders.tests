// One couple among many is quick to find or to rule out, however the roles are listed. A search
// that did it afresh for each candidate for another role would run out of time here.

import chronicles {
  Chronicle, Condition, Fact, Template, World, adds, anyone, fact, holds, lacks, removes,
}
import random
import ../support/helpers { numbered }

type Tie = alive | loves | grudge | knows | rules
type Deed = weds | falls

const in_love: List<Condition<Tie>> = [
  holds(:loves, ["bride", "groom"]),
  holds(:loves, ["groom", "bride"]),
]

// One of the six orders of the couple and a third role.
fn listed_with(third: Str, order: Int) -> List<Text> {
  var roles: List<Text> = if order < 3 { ["bride", "groom"] } else { ["groom", "bride"] }
  roles.insert(order % 3, third)
  roles
}

test "weddings are quick wherever the witness is listed" {
  names = numbered("person", each(200, 1000))
  wedding = Template<Deed, Tie> {
    kind: :weds,
    roles: listed_with("witness", each(0..6)),
    conditions: in_love + [holds(:alive, ["witness"]), lacks(:grudge, ["witness", "groom"])],
    effects: [removes(:loves, ["bride", "groom"]), removes(:loves, ["groom", "bride"])],
  }

  falling = Template<Deed, Tie> {
    kind: :falls,
    roles: ["A", "B"],
    effects: [adds(:loves, ["A", "B"])],
  }

  living = names.map(name => fact(Tie.alive, [name]))
  var chronicle = Chronicle.new(World.new(names, living, [wedding, falling]), 1200)
  var rng = random.new(1)
  expect chronicle.grow(edit rng, 2000) == 2000
}

// Each loves the next, and the last loves the first. If there's a couple, it's the sixth and
// seventh.
fn loves_among(names: [Text], has_couple: Bool) -> List<Fact<Tie>> {
  var facts =
    List.filled_by(names.size, at => fact(Tie.loves, [names[at], names[(at + 1) % names.size]]))
  if has_couple { facts.push(fact(:loves, [names[6], names[5]])) }
  facts
}

fn expect_weddings(chronicle: Chronicle<Deed, Tie>, has_couple: Bool, edit rng: random.Rng) {
  couple = Set<Text>.of(["person 5", "person 6"])
  for _ in 0..3 {
    drawn = chronicle.draw_cast(edit rng, :weds)
    expect drawn.map(cast => Set.of([cast["bride"], cast["groom"]]))
      == if has_couple { couple } else { none }
  }

  if not has_couple { expect chronicle.casts(:weds).is_empty() }
}

// Fewer may be alive than in love, so the witness often has the smallest pool.
test "a couple is ruled out just once, however their witness is tied to them" (seed: Int) {
  var rng = random.new(seed)
  names = numbered("person", 6000)
  has_couple = rng.chance(0.25)
  var wedding = Template<Deed, Tie> {
    kind: :weds,
    roles: listed_with("witness", rng.below(6)),
    conditions: in_love + [holds(:alive, ["witness"])],
  }

  for spouse in rng.sample<Text>(["bride", "groom"], rng.between(1, 2)) {
    wedding.conditions.push(lacks(:grudge, rng.sample<Text>(["witness", spouse], 2)))
  }

  rng.shuffle(edit wedding.conditions)
  living = rng.sample(names, names.size - rng.below(2) * rng.below(1000))
  facts = loves_among(names, has_couple) + living.map(name => fact(Tie.alive, [name]))
  expect_weddings(Chronicle.new(World.new(names, facts, [wedding])), has_couple, edit rng)
}

test "a couple whom nobody would witness is ruled out just once" {
  names = numbered("person", 10_000)
  wedding = Template<Deed, Tie> {
    kind: :weds,
    roles: listed_with("witness", each(0..6)),
    conditions: in_love + [lacks(:grudge, ["witness", "groom"])],
  }

  grudges = names[5..7].flat_map(hated => names.map(name => fact(Tie.grudge, [name, hated])))
  chronicle = Chronicle.new(World.new(names, loves_among(names, true) + grudges, [wedding]))
  var rng = random.new(1)
  expect_weddings(chronicle, false, edit rng)
}

// The king has one friend, so each dead end costs next to nothing.
test "couples aren't gone through at all if their witness narrows them down" {
  names = numbered("person", 10_000)
  wedding = Template<Deed, Tie> {
    kind: :weds,
    roles: listed_with("king", each(0..6)),
    conditions: in_love + [holds(:alive, ["king"]), holds(:knows, ["king", "groom"])],
  }

  friendships = List.filled_by(names.size, at => fact(Tie.knows, [names[at], names[9999 - at]]))
  facts = loves_among(names, false) + friendships + [fact(:alive, [names[0]])]
  chronicle = Chronicle.new(World.new(names, facts, [wedding]))
  var rng = random.new(1)
  for _ in 0..20_000 { expect chronicle.draw_cast(edit rng, :weds) is none }
}

test "a wedding before the king is quick wherever he is listed" {
  names = numbered("person", 10_000)
  wedding = Template<Deed, Tie> {
    kind: :weds,
    roles: listed_with("king", each(0..6)),
    conditions: [holds(Tie.rules, ["king", anyone])] + in_love,
  }

  facts = names[1..].map(name => fact(Tie.rules, [names[0], name])) + loves_among(names, true)
  var chronicle = Chronicle.new(World.new(names, facts, [wedding]), 1200), rng = random.new(1)
  expect chronicle.grow(edit rng, 20) == 20
  for event in chronicle.events {
    expect event.cast["king"] == names[0]
    expect Set.of([event.cast["bride"], event.cast["groom"]]) == Set.of(names[5..7])
  }
}

// Only one can be king, but it takes a pass over many characters or facts to be sure of that.
test "no role's candidates are gone through for each bride" (seed: Int) {
  var rng = random.new(seed)
  names = numbered("person", 6000)
  has_couple = rng.chance(0.75)
  var wedding = Template<Deed, Tie> {
    kind: :weds,
    roles: ["king", "bride", "groom"] + numbered("guest", rng.below(3)),
    conditions: in_love,
  }

  wedding.conditions.push(match rng.below(3) {
    0 => holds(:rules, ["king", anyone])
    1 => holds(:rules, ["king", anyone], max_age: 20)
    else => lacks(:rules, [anyone, "king"])
  })

  if rng.chance(0.5) { wedding.conditions.push(lacks(:grudge, ["king", "groom"])) }
  rng.shuffle(edit wedding.roles)
  rng.shuffle(edit wedding.conditions)
  facts = names[1..].map(name => fact(Tie.rules, [names[0], name])) + loves_among(names, has_couple)
  expect_weddings(Chronicle.new(World.new(names, facts, [wedding])), has_couple, edit rng)
}
