import chronicles { Cast, Chronicle, Fact, Template, World, fact, holds, lacks }
import random
import ./model { plain_casts, random_world }
import ./village { Deed, Tie, village }

test "only the rich lend, and only to those with no debt" {
  chronicle = Chronicle.new(village(facts: [fact(:rich, ["Ann"]), fact(:owes, ["Bo", "Cy"])]))
  expected: Cast = Map.of_pairs([("lender", "Ann"), ("debtor", "Cy")])
  expect chronicle.casts(:lends) == [expected]
  expect chronicle.casts(each(:repays, :weds)).is_empty()
}

test "the search finds what trying everything finds" (seed: Int) {
  var rng = random.new(seed)
  world = random_world(edit rng)
  chronicle = Chronicle.new(world)
  for kind, template in world.templates {
    expected = plain_casts(template, world.characters, world.starting_facts)
    found = chronicle.casts(kind)
    expect found.size == expected.size and expected.all(cast => found.has(cast))

    drawn = chronicle.draw_cast(edit rng, kind)
    expect if drawn is some(cast) { expected.has(cast) } else { expected.is_empty() }
  }
}

test "casts that are alike are drawn about equally often" {
  chronicle = Chronicle.new(village(facts: [fact(:rich, ["Ann"]), fact(:rich, ["Bo"])]))
  var rng = random.new(1)
  drawn = List.filled_by(1000, _ => chronicle.draw_cast(edit rng, :lends))
  counts = chronicle.casts(:lends).map(cast => drawn.count(other => other == cast))
  expect counts.size == 4 and counts.all(count => 200 <= count <= 300)
}

// A crowd of 1,000, who are named by their numbers.
fn crowd(template: Template<Deed, Tie>, facts: List<Fact<Tie>>) -> Chronicle<Deed, Tie> {
  Chronicle.new(World.new(List.filled_by(1000, at => "{at}"), facts, [template]))
}

test "a shortage of guests is found without trying every seating" {
  rich_count = each(19, 20)
  roles = List.filled_by(20, at => "guest {at}")
  feast = Template<Deed, Tie> {
    kind: :feasts,
    roles,
    conditions: roles.map(role => holds(Tie.rich, [role])),
  }

  chronicle = crowd(feast, List.filled_by(rich_count, at => fact(Tie.rich, ["{at}"])))
  var rng = random.new(1)
  expect (chronicle.draw_cast(edit rng, :feasts) is none) == (rich_count == 19)
}

test "a wedding that no couple can have is ruled out before its witnesses are chosen" {
  wedding = Template<Deed, Tie> {
    kind: :weds,
    roles: ["priest", "witness", "fiddler", "bride", "groom"],
    conditions: [holds(:owes, ["bride", "groom"]), lacks(:grudge, ["bride", "groom"])],
  }

  couples = List.filled_by(1000, at => ["{at}", "{999 - at}"].list())
  chronicle =
    crowd(wedding, couples.flat_map(couple => [fact(Tie.owes, couple), fact(Tie.grudge, couple)]))
  var rng = random.new(1)
  expect chronicle.draw_cast(edit rng, :weds) is none and chronicle.casts(:weds).is_empty()
}
