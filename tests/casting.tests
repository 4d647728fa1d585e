import chronicles { Cast, Chronicle, fact }
import random
import ./model { plain_casts, random_world }
import ./village { village }

test "only the rich lend, and only to those with no debt" {
  chronicle = Chronicle.new(village(facts: [fact(:rich, ["Ann"]), fact(:owes, ["Bo", "Cy"])]))
  expected: Cast = Map.of_pairs([("lender", "Ann"), ("debtor", "Cy")])
  expect chronicle.casts(:lends) == [expected]
  expect chronicle.casts(each(:repays, :weds)).is_empty()
}

test "the search finds what trying everything finds" (seed: Int) {
  var rng = random.new(seed)
  world = random_world(edit rng)
  chronicle = Chronicle.new(world)
  for kind, template in world.templates {
    expected = plain_casts(template, world.characters, world.starting_facts)
    found = chronicle.casts(kind)
    expect found.size == expected.size and expected.all(cast => found.has(cast))

    drawn = chronicle.draw_cast(edit rng, kind)
    expect if drawn is some(cast) { expected.has(cast) } else { expected.is_empty() }
  }
}

test "casts that are alike are drawn about equally often" {
  chronicle = Chronicle.new(village(facts: [fact(:rich, ["Ann"]), fact(:rich, ["Bo"])]))
  var rng = random.new(1)
  drawn = List.filled_by(1000, _ => chronicle.draw_cast(edit rng, :lends))
  counts = chronicle.casts(:lends).map(cast => drawn.count(other => other == cast))
  expect counts.size == 4 and counts.all(count => 200 <= count <= 300)
}
