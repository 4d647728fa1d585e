// Makers of random worlds, each sort of which makes some kind of mistake likely to show.

import chronicles { Condition, Effect, Fact, Pacing, Pattern, Span, Template, World, anyone }
import random
import ./helpers { numbered }

// How many characters each relation has. A relation is its position here.
const sizes = [0, 1, 1, 2, 2, 3]
const matter_relations = [0, 1, 3, 5]  // One of each size.
const all_names: List<Text> = ["Ann", "Bo", "Cy", "Di"]

// One role has a character's name, to catch a mix-up of the two.
const all_roles: List<Text> = ["first", "Ann", "third"]

pub fn random_world(edit rng: random.Rng) -> World<Int, Int> {
  names = rng.sample(all_names, rng.below(8))
  facts = random_facts(edit rng, names, rng.below(25))
  templates = List.filled_by(rng.below(16), kind => random_template(edit rng, kind))
  World.new(names, facts, templates, matters: matter_relations)
}

fn random_template(edit rng: random.Rng, kind: Int) -> Template<Int, Int> {
  roles = rng.sample(all_roles, rng.below(5))
  var template = Template<Int, Int> { kind, roles, weight: rng.below(4) }
  for pattern in random_patterns(edit rng, roles + [anyone], rng.below(4)) {
    template.conditions.push(if rng.chance(0.5) { :holds(pattern) } else { :lacks(pattern) })
  }

  for pattern in Set.of(random_patterns(edit rng, roles, rng.below(9))) {
    template.effects.push(if rng.chance(0.5) { :adds(pattern) } else { :removes(pattern) })
  }

  template
}

// Its templates have four to six roles, and there's barely anyone to spare. So a search has to back
// out of dead ends, and often meets a shortage.
pub fn tight_world(edit rng: random.Rng) -> World<Int, Int> {
  names = numbered("person", rng.between(5, 6))
  templates = List.filled_by(4, kind => {
    roles = numbered("role", rng.between(4, 6))
    var template = Template<Int, Int> { kind, roles }
    for pattern in random_patterns(edit rng, roles + [anyone], rng.between(2, 6)) {
      template.conditions.push(if rng.chance(0.7) { :holds(pattern) } else { :lacks(pattern) })
    }

    for pattern in Set.of(random_patterns(edit rng, roles, 4)) {
      template.effects.push(if rng.chance(0.5) { :adds(pattern) } else { :removes(pattern) })
    }

    template
  })

  World.new(names, random_facts(edit rng, names, 40), templates, matters: matter_relations)
}

// Most of its templates end a fact, and many have a `lacks` of `anyone` that's met only now and
// then. So the event that ends one obstacle often shows another, or has obstacles of its own.
pub fn obstructed_world(edit rng: random.Rng) -> World<Int, Int> {
  names = all_names[..3]
  roles = all_roles[..2]
  templates = List.filled_by(12, kind => {
    var template = Template<Int, Int> { kind, roles: copy roles }
    for pattern in random_patterns(edit rng, [roles[0], anyone], rng.below(3)) {
      template.conditions.push(if rng.chance(0.2) { :holds(pattern) } else { :lacks(pattern) })
    }

    for at, pattern in Set.of(random_patterns(edit rng, roles, 4)).keys() {
      template.effects.push(if at == 1 { :adds(pattern) } else { :removes(pattern) })
    }

    template
  })

  World.new(copy names, random_facts(edit rng, names, rng.below(12)), templates)
}

// Its facts' ages are so spread out that those within a condition's limits are a small part of
// them.
pub fn crowded_world(edit rng: random.Rng) -> World<Int, Int> {
  names = numbered("person", 16)
  roles = all_roles[..2]
  templates = List.filled_by(3, kind => {
    conditions = random_patterns(edit rng, roles + [anyone], rng.between(1, 2)).map(pattern => {
      least = rng.between(longest_limit, 30)
      Condition<Int>.holds(Pattern { ..pattern, min_age: least, max_age: least + rng.below(3) })
    })

    effects = random_patterns(edit rng, roles, 2).map(pattern => Effect<Int>.adds(pattern))
    Template<Int, Int> { kind, roles: copy roles, conditions, effects }
  })

  facts = Set.of(random_facts(edit rng, names, 120)).keys()
  ages = facts.map(fact => (copy fact, Span(rng.below(30))))
  World.new(names, facts, templates, ages: ages)
}

// Nothing in a world from `with_limits` changes by itself after this long.
pub const longest_limit = 12

// Gives limits to most of a world's conditions, and ages to most of its starting facts.
fn with_limits(world: World<Int, Int>, edit rng: random.Rng) -> World<Int, Int> {
  var templates = world.templates.values()
  for edit template in templates {
    template.conditions = template.conditions.map(condition => limited(condition, edit rng))
  }

  var ages = List<(Fact<Int>, Span)>()
  for fact in Set.of(world.starting_facts) {
    if rng.chance(0.7) { ages.push((fact, rng.below(longest_limit))) }
  }

  World.new(
    world.characters.keys(),
    world.starting_facts,
    templates,
    matters: world.matters.keys(),
    ages: ages,
  )
}

fn limited(condition: Condition<Int>, edit rng: random.Rng) -> Condition<Int> {
  least = if rng.chance(0.6) { rng.below(longest_limit / 2 + 1) } else { 0 }
  match condition {
    :holds(pattern) => {
      max_age: Span? = if rng.chance(0.6) { least + rng.below(longest_limit / 2) } else { none }
      :holds(Pattern { ..pattern, min_age: least, max_age })
    }
    :lacks(pattern) => :lacks(Pattern { ..pattern, wait: least })
  }
}

// Its facts come and go often, and most events need one to be young. So a thread often shows a fact
// before the event that renews it.
pub fn restless_world(edit rng: random.Rng) -> World<Int, Int> {
  world = obstructed_world(edit rng)
  var templates = world.templates.values()
  for edit template in templates {
    template.conditions = template.conditions.map(condition => {
      if rng.chance(0.6) { :holds(condition.pattern()) } else { copy condition }
    })
  }

  with_limits(World.new(world.characters.keys(), world.starting_facts, templates), edit rng)
}

// Puts `anyone` in some places of a world's `removes`, and gives them more facts to end. Some
// `adds` also gain a `removes` of `anyone` that matches their fact, so that it begins afresh.
fn with_sweeps(world: World<Int, Int>, edit rng: random.Rng) -> World<Int, Int> {
  var templates = world.templates.values()
  for edit template in templates {
    template.effects = template.effects.flat_map(effect => {
      pattern = effect.pattern()
      roles = pattern.roles.map(role => if rng.chance(0.4) { copy anyone } else { copy role })
      sweep = Effect<Int>.removes(Pattern { ..pattern, roles })
      match effect {
        :removes(_) => [sweep].list()
        :adds(_) if roles.has(anyone) and rng.chance(0.5) => rng.sample([copy effect, sweep], 2)
        :adds(_) => [copy effect].list()
      }
    })
  }

  names = world.characters.keys()
  World.new(
    names,
    world.starting_facts + random_facts(edit rng, names, rng.below(20)),
    templates,
    matters: matter_relations,
    ages: world.starting_ages.map((fact, age) => (copy fact, age)),
  )
}

// One of several sorts of world that have limits.
pub fn timed_world(edit rng: random.Rng) -> World<Int, Int> {
  match rng.below(3) {
    0 => with_limits(random_world(edit rng), edit rng)
    1 => with_limits(obstructed_world(edit rng), edit rng)
    else => restless_world(edit rng)
  }
}

// One of several sorts of world whose effects remove facts about anyone.
pub fn swept_world(edit rng: random.Rng) -> World<Int, Int> {
  world = match rng.below(4) {
    0 => random_world(edit rng)
    1 => obstructed_world(edit rng)
    else => timed_world(edit rng)
  }

  with_sweeps(world, edit rng)
}

// With few templates, there's often nothing to do but wait.
pub fn thinned(world: World<Int, Int>, edit rng: random.Rng) -> World<Int, Int> {
  few = rng.sample(world.templates.values(), rng.between(1, 5))
  ages = world.starting_ages.map((fact, age) => (copy fact, age))
  World.new(world.characters.keys(), world.starting_facts, few, ages: ages)
}

pub fn random_pacing(edit rng: random.Rng) -> Pacing {
  min_gap = rng.below(3)
  Pacing { min_gap, max_gap: min_gap + rng.below(8), urgency: rng.below(4) }
}

pub fn random_facts(edit rng: random.Rng, names: [Text], count: Size) -> List<Fact<Int>> {
  random_patterns(edit rng, names, count)
    .map(pattern => Fact { relation: pattern.relation, characters: pattern.roles })
}

pub fn random_patterns(edit rng: random.Rng, words: [Text], count: Size) -> List<Pattern<Int>> {
  List.filled_by(count, _ => {
    relation = if words.is_empty() { 0 } else { rng.below(sizes.size) }
    Pattern {
      relation,
      roles: List.filled_by(sizes[relation], _ => copy words[rng.below(words.size)]),
    }
  })
}
