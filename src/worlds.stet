// What a worldbuilder supplies, checked for the slips that would silently spoil a history.

import ./facts { Fact }
import ./templates { Flaw, Template }

pub type World<Kind: Key + Copy + Owned, Relation: Key + Copy + Owned> {
  pub readonly characters: Set<Text>,
  pub readonly starting_facts: List<Fact<Relation>>,
  pub readonly templates: Map<Kind, Template<Kind, Relation>>,
  pub readonly matters: Set<Relation>,
}
  claim every kind, template in @templates { template.kind == kind and template.is_sound() }

pub type WorldError<Kind, Relation> =
  | duplicate_character(Text)
  | unknown_character(Text)
  | duplicate_kind(Kind)
  | flawed_template(Kind, Flaw)
  | mixed_sizes(Relation)

WorldError<Kind: Shown, Relation: Shown> is Shown {
  fn text(self) -> Text {
    match self {
      :duplicate_character(name) => "two characters are named \"{name}\""
      :unknown_character(name) => "a starting fact names \"{name}\", who isn't a character"
      :duplicate_kind(kind) => "there are two templates for {kind}"
      :flawed_template(kind, flaw) => "the template for {kind} {flaw}"
      :mixed_sizes(relation) => "{relation} is used with different numbers of characters"
    }
  }
}

// A character is anything that can fill a role, so a tower is one too. `matters` lists the
// relations whose facts are open matters for as long as they hold, such as a debt.
pub fn World.new(
  characters: List<Text>,
  take starting_facts: List<Fact<Relation>>,
  templates: [Template<Kind, Relation>],
  matters: [Relation] = [],
) -> World<Kind, Relation> fails WorldError<Kind, Relation> {
  claim if succeeds {
    result.starting_facts == old starting_facts
      and (every name: Text { result.characters.has(name) == characters.has(name) })
      and (every template in templates { result.templates.get(template.kind) == template })
      and every relation: Relation { result.matters.has(relation) == matters.has(relation) }
  }

  var names = Set<Text>()
  for name in characters {
    if not names.add(name) { fail :duplicate_character(name) }
  }

  for fact in starting_facts {
    for name in fact.characters {
      if not names.has(name) { fail :unknown_character(name) }
    }
  }

  var by_kind = Map<Kind, Template<Kind, Relation>>()
  for template in templates {
    // Stated, since the search takes long to find it.
    invariant every kind, kept in by_kind { kept.kind == kind and kept.is_sound() }

    if by_kind.has(template.kind) { fail :duplicate_kind(template.kind) }
    if template.flaw() is some(flaw) { fail :flawed_template(template.kind, flaw) }
    by_kind[template.kind] = template
  }

  if relation_of_mixed_sizes(starting_facts, templates) is some(relation) {
    fail :mixed_sizes(relation)
  }

  World { characters: names, starting_facts, templates: by_kind, matters: Set.of(matters) }
}

// A pattern that leaves out a role would never match its relation's facts.
fn relation_of_mixed_sizes<Kind: Key + Copy + Owned, Relation: Key + Copy + Owned>(
  facts: [Fact<Relation>],
  templates: [Template<Kind, Relation>],
) -> Relation? {
  var sizes = Map<Relation, Size>()
  for fact in facts {
    size = fact.characters.size
    if sizes.get_or_insert(fact.relation, size) != size { return fact.relation }
  }

  for pattern in templates.flat_map(template => template.patterns()) {
    size = pattern.roles.size
    if sizes.get_or_insert(pattern.relation, size) != size { return pattern.relation }
  }

  none
}

pub fn World.is_matter(self, fact: Fact<Relation>) -> Bool { @matters.has(fact.relation) }
