import chronicles { Cast, Chronicle, Condition, Pattern, Template, World, anyone, fact }
import random
import ./support/helpers { numbered }
import ./support/model { is_met, plain_casts }
import ./support/random_worlds { random_facts, random_patterns, random_world, tight_world }
import ./support/village { village }

test "only the rich lend, and only to those with no debt" {
  chronicle = Chronicle.new(village(facts: [fact(:rich, ["Ann"]), fact(:owes, ["Bo", "Cy"])]))
  expected: Cast = Map.of_pairs([("lender", "Ann"), ("debtor", "Cy")])
  expect chronicle.casts(:lends) == [expected]
  expect chronicle.casts(each(:repays, :weds)).is_empty()
}

// Compares the search with trying every cast, at the start and after each of some random events.
fn compare_as_it_grows(world: World<Int, Int>, count: Size, edit rng: random.Rng) {
  var chronicle = Chronicle.new(world)
  for date in 0..=count {
    var can_happen = false
    for kind, template in world.templates {
      expected = plain_casts(template, world.characters, chronicle.facts().keys())
      expect in_order(chronicle.casts(kind)) == in_order(expected)

      drawn = chronicle.draw_cast(edit rng, kind)
      expect if drawn is some(cast) { expected.has(cast) } else { expected.is_empty() }
      if template.weight > 0 and not expected.is_empty() { can_happen = true }
    }

    expect (chronicle.step(edit rng, date) is not none) == can_happen
    if not can_happen { return }
  }
}

fn in_order(casts: [Cast]) -> List<List<(Text, Text)>> {
  casts.map(cast => cast.map((role, character) => (copy role, copy character)).sorted()).sorted()
}

test "the search finds what trying everything finds" (seed: Int) {
  var rng = random.new(seed)
  compare_as_it_grows(random_world(edit rng), 8, edit rng)
}

test "it does so for up to six roles, with barely anyone to spare" (seed: Int) {
  var rng = random.new(seed)
  compare_as_it_grows(tight_world(edit rng), 2, edit rng)
}

test "the tight worlds have templates with no cast, with a few and with many" {
  var rng = random.new(1)
  counts = List
    .filled_by(25, _ => Chronicle.new(tight_world(edit rng)))
    .flat_map(chronicle => chronicle.world.templates.map((kind, _) => chronicle.casts(kind).size))
  expect counts.count(count => count == 0) >= 15
  expect counts.count(count => 1 <= count <= 20) >= 15
  expect counts.count(count => count > 20) >= 15
}

// There are too many casts to try them all, so this makes up conditions that a chosen one meets.
test "a cast of ten is found among thirty characters" (seed: Int) {
  var rng = random.new(seed)
  names = numbered("person", 30)
  roles = numbered("role", 10)
  chosen = rng.sample(names, roles.size)
  planted: Cast = Map.of_pairs(List.filled_by(roles.size, at => (roles[at], chosen[at])))
  var facts = random_facts(edit rng, names, 60) + random_facts(edit rng, chosen, 60)
  var patterns = random_patterns(edit rng, roles + [anyone], 40)

  // Each role calls for a trade that three have at most, or there could be billions of casts to
  // list.
  for at, role in roles {
    trade = 100 + at
    patterns.push(Pattern { relation: trade, roles: [role] })
    for name in rng.sample(names, 2) + [chosen[at]] { facts.push(fact(trade, [name])) }
  }

  conditions = patterns.map(pattern => {
    condition = Condition<Int>.holds(pattern)
    if is_met(condition, planted, facts) { condition } else { :lacks(pattern) }
  })

  template = Template<Int, Int> { kind: 0, roles, conditions }
  chronicle = Chronicle.new(World.new(names, facts, [template]))
  found = chronicle.casts(0)
  expect found.has(planted)
  expect found.all(cast => conditions.all(condition => is_met(condition, cast, facts)))
  expect chronicle.draw_cast(edit rng, 0) is some(cast) and found.has(cast)
}

// These templates have 24 casts at most, so one that has a chance turns up long before the limit.
test "each cast has a chance of being drawn" (seed: Int) {
  var rng = random.new(seed)
  chronicle = Chronicle.new(random_world(edit rng))
  for kind, _ in chronicle.world.templates {
    var unseen = chronicle.casts(kind), draws = 0
    while not unseen.is_empty() {
      expect draws < 10_000
      drawn = chronicle.draw_cast(edit rng, kind)
      unseen.retain(cast => cast != drawn)
      draws += 1
    }
  }
}

test "a kind that has no template has no casts" {
  var rng = random.new(1)
  chronicle = Chronicle.new(village())
  expect chronicle.casts(:weds).is_empty() and chronicle.draw_cast(edit rng, :weds) is none
}

test "casts that are alike are drawn about equally often" {
  chronicle = Chronicle.new(village(facts: [fact(:rich, ["Ann"]), fact(:rich, ["Bo"])]))
  var rng = random.new(1)
  drawn = List.filled_by(1000, _ => chronicle.draw_cast(edit rng, :lends))
  counts = chronicle.casts(:lends).map(cast => drawn.count(other => other == cast))
  expect counts.size == 4 and counts.all(count => 200 <= count <= 300)
}
