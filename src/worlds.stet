// What a worldbuilder supplies, checked for the slips that would silently spoil a history.

import ./facts { Fact, Pattern, Span }
import ./templates { Condition, Flaw, Template }

pub type World<Kind: Key + Copy + Owned, Relation: Key + Copy + Owned> {
  pub readonly characters: Set<Text>,
  pub readonly starting_facts: List<Fact<Relation>>,
  pub readonly templates: Map<Kind, Template<Kind, Relation>>,
  pub readonly matters: Set<Relation>,
  pub readonly starting_ages: Map<Fact<Relation>, Span>,
}
  claim every kind, template in @templates { template.kind == kind and template.is_sound() }
  claim every fact in @starting_facts { fact.is_about(@characters) }

pub type WorldError<Kind, Relation> =
  | duplicate_character(Text)
  | unknown_character(Text)
  | duplicate_kind(Kind)
  | flawed_template(Kind, Flaw)
  | mixed_sizes(Relation)
  | two_ages(Relation, List<Text>)
  | age_without_fact(Relation, List<Text>)

WorldError<Kind: Shown, Relation: Shown> is Shown {
  fn text(self) -> Text {
    match self {
      :duplicate_character(name) => "two characters are named \"{name}\""
      :unknown_character(name) => "a starting fact names \"{name}\", who isn't a character"
      :duplicate_kind(kind) => "there are two templates for {kind}"
      :flawed_template(kind, flaw) => "the template for {kind} {flaw}"
      :mixed_sizes(relation) => "{relation} is used with different numbers of characters"
      :two_ages(relation, names) => "{relation}({names.join(", ")}) is given two different ages"
      :age_without_fact(relation, names) =>
        "{relation}({names.join(", ")}) is given an age, but isn't a starting fact"
    }
  }
}

// A character is anything that can fill a role, so a tower is one too. `matters` lists the
// relations whose facts are open matters for as long as they hold, such as a debt. `ages` says
// how old some of the starting facts are on a chronicle's starting date, and the rest are aged 0.
pub fn World.new(
  characters: List<Text>,
  take starting_facts: List<Fact<Relation>>,
  templates: [Template<Kind, Relation>],
  matters: [Relation] = [],
  ages: [(Fact<Relation>, Span)] = [],
) -> World<Kind, Relation> fails WorldError<Kind, Relation> {
  // It refuses just the worlds that have a mistake.
  claim succeeds
    == (characters.all_distinct(name => name)
      and (every fact in old starting_facts {
        every name in fact.characters { characters.has(name) }
      })
      and templates.all_distinct(template => template.kind)
      and (every template in templates { template.is_sound() })
      and (every relation: Relation {
        not has_mixed_sizes(old starting_facts, templates, relation)
      })
      and are_ages_of(old starting_facts, ages))

  claim if succeeds {
    result.starting_facts == old starting_facts
      and (every name: Text { result.characters.has(name) == characters.has(name) })
      and (every template in templates { result.templates.get(template.kind) == template })
      and (every _, template in result.templates { templates.has(template) })
      and (every relation: Relation { result.matters.has(relation) == matters.has(relation) })
      and (every given in ages { result.starting_ages.get(given.0) == given.1 })
      and every fact, age in result.starting_ages { ages.has((fact, age)) }
  }

  var names = Set<Text>()
  for name in characters {
    if not names.add(name) { fail :duplicate_character(name) }
  }

  prove every name: Text { names.has(name) == characters.has(name) }
  for at, fact in starting_facts {
    invariant every done in starting_facts[..at] { done.is_about(names) }

    for name in fact.characters {
      if not names.has(name) { fail :unknown_character(name) }
    }
  }

  var by_kind = Map<Kind, Template<Kind, Relation>>()
  for at, template in templates {
    // Stated, since the search takes long to find it.
    invariant every kind, kept in by_kind { kept.kind == kind and kept.is_sound() }
    invariant every _, kept in by_kind { templates[..at].has(kept) }

    if by_kind.has(template.kind) { fail :duplicate_kind(template.kind) }
    if template.flaw() is some(flaw) { fail :flawed_template(template.kind, flaw) }
    by_kind[template.kind] = template
  }

  if relation_of_mixed_sizes(starting_facts, templates) is some(relation) {
    fail :mixed_sizes(relation)
  }

  starting_ages = ages_by_fact<Kind, Relation>(starting_facts, ages)
  World {
    characters: names,
    starting_facts,
    templates: by_kind,
    matters: Set.of(matters),
    starting_ages,
  }
}

fn ages_by_fact<Kind: Key + Copy + Owned, Relation: Key + Copy + Owned>(
  facts: [Fact<Relation>],
  ages: [(Fact<Relation>, Span)],
) -> Map<Fact<Relation>, Span> fails WorldError<Kind, Relation> {
  claim succeeds == are_ages_of(facts, ages)
  claim if succeeds {
    (every given in ages { result.get(given.0) == given.1 })
      and every fact, age in result { ages.has((fact, age)) }
  }

  var by_fact = Map<Fact<Relation>, Span>()
  if ages.is_empty() { return by_fact }
  known = Set.of(facts)
  for at, (fact, age) in ages {
    invariant every given in ages[..at] { facts.has(given.0) and by_fact.get(given.0) == given.1 }
    invariant every done, kept in by_fact { ages[..at].has((done, kept)) }

    if not known.has(fact) { fail :age_without_fact(fact.relation, fact.characters) }
    if by_fact.get_or_insert(fact, age) != age { fail :two_ages(fact.relation, fact.characters) }
  }

  by_fact
}

// Each age is for one of the facts, and no fact has two that differ.
spec fn are_ages_of<Relation: Key + Copy + Owned>(
  facts: [Fact<Relation>],
  ages: [(Fact<Relation>, Span)],
) -> Bool {
  every given in ages {
    facts.has(given.0) and every other in ages { other.0 != given.0 or other.1 == given.1 }
  }
}

// A pattern that leaves out a role would never match its relation's facts.
fn relation_of_mixed_sizes<Kind: Key + Copy + Owned, Relation: Key + Copy + Owned>(
  facts: [Fact<Relation>],
  templates: [Template<Kind, Relation>],
) -> Relation? {
  claim if result is some(relation) {
    has_mixed_sizes(facts, templates, relation)
  } else {
    every relation: Relation { not has_mixed_sizes(facts, templates, relation) }
  }

  var sizes = Map<Relation, Size>()
  for at, fact in facts {
    invariant every relation, size in sizes { uses_size(facts, templates, relation, size) }
    invariant every done in facts[..at] { sizes.get(done.relation) == done.characters.size }

    size = fact.characters.size
    prove uses_size(facts, templates, fact.relation, size)
    if sizes.get_or_insert(fact.relation, size) != size { return fact.relation }
  }

  patterns = templates.flat_map(template => template.patterns())
  prove every pattern: Pattern<Relation> {
    patterns.has(pattern) == any template in templates { template.mentions(pattern) }
  }

  for at, pattern in patterns {
    invariant every relation, size in sizes { uses_size(facts, templates, relation, size) }
    invariant every fact in facts { sizes.get(fact.relation) == fact.characters.size }
    invariant every done in patterns[..at] { sizes.get(done.relation) == done.roles.size }

    size = pattern.roles.size
    prove uses_size(facts, templates, pattern.relation, size)
    if sizes.get_or_insert(pattern.relation, size) != size { return pattern.relation }
  }

  none
}

// The relation has this many characters in a starting fact, a condition or an effect.
spec fn uses_size<Kind: Key + Copy + Owned, Relation: Key + Copy + Owned>(
  facts: [Fact<Relation>],
  templates: [Template<Kind, Relation>],
  relation: Relation,
  size: Size,
) -> Bool {
  (any fact in facts { fact.relation == relation and fact.characters.size == size })
    or any template in templates {
      any pattern: Pattern<Relation> {
        template.mentions(pattern) and pattern.relation == relation and pattern.roles.size == size
      }
    }
}

spec fn has_mixed_sizes<Kind: Key + Copy + Owned, Relation: Key + Copy + Owned>(
  facts: [Fact<Relation>],
  templates: [Template<Kind, Relation>],
  relation: Relation,
) -> Bool {
  any size: Size {
    any other: Size {
      size != other
        and uses_size(facts, templates, relation, size)
        and uses_size(facts, templates, relation, other)
    }
  }
}

pub fn World.is_matter(self, fact: Fact<Relation>) -> Bool { @matters.has(fact.relation) }

// The age that a starting fact has on a chronicle's starting date.
pub fn World.starting_age(self, fact: Fact<Relation>) -> Span { @starting_ages.get(fact) else 0 }

// The conditions of all its templates.
pub fn World.conditions(self) -> List<Condition<Relation>> {
  claim every _, template in @templates {
    every condition in template.conditions { result.has(condition) }
  }

  @templates.values().flat_map(template => copy template.conditions)
}
