// The facts that are true at one moment, indexed for matching.

import ./facts { Cast, Fact, Pattern }
import ./headings { Heading, headings_of }
import ./templates { Condition }

pub type FactSet<Relation: Key + Copy + Owned> {
  pub readonly all: Set<Fact<Relation>> = Set(),
  filed: Map<Heading<Relation>, Set<Fact<Relation>>> = Map(),

  // Who is in each place of a relation's facts.
  named: Map<(Relation, Size), Set<Text>> = Map(),
}
  // The index is never stale.
  claim every heading: Heading<Relation> {
    every fact: Fact<Relation> {
      is_filed(@filed, heading, fact) == (@all.has(fact) and heading.covers(fact))
    }
  }
  claim is_roster_of(@named, @filed)

spec fn is_filed<Relation: Key + Copy + Owned>(
  filed: Map<Heading<Relation>, Set<Fact<Relation>>>,
  heading: Heading<Relation>,
  fact: Fact<Relation>,
) -> Bool {
  filed.get(heading) is some(facts) and facts.has(fact)
}

spec fn is_roster_of<Relation: Key + Copy + Owned>(
  named: Map<(Relation, Size), Set<Text>>,
  filed: Map<Heading<Relation>, Set<Fact<Relation>>>,
) -> Bool {
  every key: (Relation, Size) {
    every name: Text {
      (named.get(key) is some(names) and names.has(name))
        == (filed.get(:place(key.0, key.1, name)) is some(facts) and not facts.is_empty())
    }
  }
}

pub fn FactSet.new(facts: [Fact<Relation>]) -> FactSet<Relation> {
  claim every fact: Fact<Relation> { result.all.has(fact) == facts.has(fact) }

  var set = FactSet<Relation> {}
  for fact in facts { set.add(fact) }
  set
}

pub fn FactSet.apply(edit self, added: [Fact<Relation>], removed: [Fact<Relation>]) {
  claim every fact: Fact<Relation> {
    @all.has(fact) == (added.has(fact) or (not removed.has(fact) and (old @all).has(fact)))
  }

  for fact in removed { @remove(fact) }
  for fact in added { @add(fact) }
}

fn FactSet.add(edit self, fact: Fact<Relation>) {
  claim every other: Fact<Relation> { @all.has(other) == (other == fact or (old @all).has(other)) }

  @all.add(fact)
  headings = headings_of(fact)
  for at, heading in headings {
    invariant is_roster_of(@named, @filed)
    invariant every key: Heading<Relation> {
      every other: Fact<Relation> {
        is_filed(@filed, key, other)
          == (is_filed(old @filed, key, other) or (other == fact and headings[..at].has(key)))
      }
    }

    edit facts = @filed.get_or_insert(heading, Set())
    if facts.is_empty() and heading is :place(relation, place, character) {
      @named.get_or_insert((relation, place), Set()).add(character)
    }

    facts.add(fact)
  }
}

fn FactSet.remove(edit self, fact: Fact<Relation>) {
  claim every other: Fact<Relation> { @all.has(other) == (other != fact and (old @all).has(other)) }

  @all.swap_remove(fact)
  headings = headings_of(fact)
  for at, heading in headings {
    invariant is_roster_of(@named, @filed)
    invariant every key: Heading<Relation> {
      every other: Fact<Relation> {
        is_filed(@filed, key, other)
          == (is_filed(old @filed, key, other) and not (other == fact and headings[..at].has(key)))
      }
    }

    edit facts = @filed.get(heading) else continue
    facts.swap_remove(fact)
    if facts.is_empty() and heading is :place(relation, place, character) {
      if edit @named.get((relation, place)) is some(names) { names.swap_remove(character) }
    }
  }
}

// Returns a set that has every fact that the pattern matches, and perhaps some others.
pub fn FactSet.near(self, pattern: Pattern<Relation>, cast: Cast) -> read Set<Fact<Relation>>? {
  from self
  claim every fact: Fact<Relation> {
    if @all.has(fact) and pattern.describes(cast, fact) {
      result is some(facts) and facts.has(fact)
    }
  }

  claim if result is some(facts) {
    every fact in facts { @all.has(fact) }
  }

  // Each filled role gives such a set. A king may be in many facts where his page is in few.
  var smallest: read Set<Fact<Relation>>? = none
  for place, role in pattern.roles {
    character = cast.get(role) else continue
    facts = try @filed.get(:place(pattern.relation, place, character))
    if not (smallest is some(other) and other.size <= facts.size) { smallest = facts }
  }

  smallest else @filed.get(:relation(pattern.relation))
}

// How many of the relation's facts are true.
pub fn FactSet.count_of(self, relation: Relation) -> Size {
  @filed.get(:relation(relation))?.size else 0
}

// Returns everyone who is in this place of one of the relation's facts.
pub fn FactSet.named_in(self, relation: Relation, place: Size) -> read Set<Text>? {
  from self
  claim every name: Text {
    (result is some(names) and names.has(name)) == any fact in @all {
      fact.relation == relation and fact.characters.get(place) == name
    }
  }

  @named.get((relation, place))
}

pub fn FactSet.has_match(self, pattern: Pattern<Relation>, cast: Cast) -> Bool {
  claim result == any fact: Fact<Relation> { @all.has(fact) and pattern.describes(cast, fact) }

  if pattern.filled_by(cast) is some(fact) { return @all.has(fact) }
  @near(pattern, cast) is some(facts) and facts.any(fact => pattern.matches(cast, fact))
}

pub fn FactSet.matches_of(self, pattern: Pattern<Relation>, cast: Cast) -> List<Fact<Relation>> {
  claim every fact: Fact<Relation> {
    result.has(fact) == (@all.has(fact) and pattern.describes(cast, fact))
  }

  if pattern.filled_by(cast) is some(fact) {
    return if @all.has(fact) { [fact] } else { [] }
  }

  facts = @near(pattern, cast) else return []
  facts.filter_map(fact => if pattern.matches(cast, fact) { copy fact } else { none })
}

pub fn FactSet.meets(self, condition: Condition<Relation>, cast: Cast) -> Bool {
  @has_match(condition.pattern(), cast) == (condition is :holds(_))
}
