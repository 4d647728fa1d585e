// Patterns that a cast has filled in, which are the keys for looking up a condition's cause.

import ./facts { Cast, Fact, Pattern, anyone }

// Stands for the facts that have these characters in these places. A none matches every character.
pub data Query<Relation: Key + Copy + Owned> { relation: Relation, characters: List<Text?> }

// Which places a query names a character for. A fact is covered by just one query of each shape.
pub data Shape<Relation: Key + Copy + Owned> { relation: Relation, is_named: List<Bool> }

pub spec fn Query.covers(self, fact: Fact<Relation>) -> Bool {
  @relation == fact.relation
    and @characters.size == fact.characters.size
    and every place, character in @characters {
      character is none or character == fact.characters[place]
    }
}

pub spec fn Query.has_shape(self, shape: Shape<Relation>) -> Bool {
  @relation == shape.relation
    and @characters.size == shape.is_named.size
    and every place, character in @characters { (character is not none) == shape.is_named[place] }
}

pub spec fn Query.has_one_of(self, shapes: [Shape<Relation>]) -> Bool {
  any shape in shapes { @has_shape(shape) }
}

pub fn shape_of<Relation: Key + Copy + Owned>(pattern: Pattern<Relation>) -> Shape<Relation> {
  Shape { relation: pattern.relation, is_named: pattern.roles.map(role => role != anyone) }
}

// The shape of the queries that each stand for just one of the pattern's facts.
pub fn exact_shape_of<Relation: Key + Copy + Owned>(pattern: Pattern<Relation>) -> Shape<Relation> {
  Shape { relation: pattern.relation, is_named: pattern.roles.map(_ => true) }
}

pub fn exact_query_for<Relation: Key + Copy + Owned>(fact: Fact<Relation>) -> Query<Relation> {
  claim every other: Fact<Relation> { result.covers(other) == (other == fact) }
  claim every pattern: Pattern<Relation> {
    if pattern.relation == fact.relation and pattern.roles.size == fact.characters.size {
      result.has_shape(exact_shape_of(pattern))
    }
  }

  Query { relation: fact.relation, characters: fact.characters.map(name => some(copy name)) }
}

pub spec fn Query.is_for(self, pattern: Pattern<Relation>, cast: Cast) -> Bool {
  @relation == pattern.relation
    and @characters.size == pattern.roles.size
    and every place, role in pattern.roles { @characters[place] == cast.get(role) }
}

pub fn query_for<Relation: Key + Copy + Owned>(
  pattern: Pattern<Relation>,
  cast: Cast,
) -> Query<Relation> {
  claim every fact: Fact<Relation> { result.covers(fact) == pattern.describes(cast, fact) }
  claim every query: Query<Relation> { query.is_for(pattern, cast) == (query == result) }
  claim if every role in pattern.roles { cast.has(role) == (role != anyone) } {
    result.has_shape(shape_of(pattern))
  }

  Query { relation: pattern.relation, characters: pattern.roles.map(role => copy cast.get(role)) }
}

// Returns the queries of these shapes that cover the fact.
pub fn queries_covering<Relation: Key + Copy + Owned>(
  fact: Fact<Relation>,
  shapes: [Shape<Relation>],
) -> List<Query<Relation>> {
  claim every query: Query<Relation> {
    result.has(query) == (query.covers(fact) and query.has_one_of(shapes))
  }

  shapes.filter_map(shape => shape.query_covering(fact))
}

pub spec fn is_grouped<Relation: Key + Copy + Owned>(
  groups: Map<Query<Relation>, List<Fact<Relation>>>,
  query: Query<Relation>,
  fact: Fact<Relation>,
) -> Bool {
  groups.get(query) is some(facts) and facts.has(fact)
}

// Files each fact under the queries of these shapes that cover it.
pub fn group_by_query<Relation: Key + Copy + Owned>(
  facts: [Fact<Relation>],
  shapes: [Shape<Relation>],
) -> Map<Query<Relation>, List<Fact<Relation>>> {
  claim every query: Query<Relation> {
    every fact: Fact<Relation> {
      is_grouped(result, query, fact)
        == (facts.has(fact) and query.covers(fact) and query.has_one_of(shapes))
    }
  }

  var groups = Map<Query<Relation>, List<Fact<Relation>>>()
  places =
    facts.flat_map(fact => queries_covering(fact, shapes).map(query => (copy query, copy fact)))
  for at, (key, member) in places {
    invariant every query: Query<Relation> {
      every fact: Fact<Relation> {
        is_grouped(groups, query, fact) == places[..at].has((query, fact))
      }
    }

    groups.get_or_insert(key, []).push(member)
  }

  groups
}

fn Shape.query_covering(self, fact: Fact<Relation>) -> Query<Relation>? {
  claim every query: Query<Relation> {
    (result == query) == (query.covers(fact) and query.has_shape(self))
  }

  if @relation != fact.relation or @is_named.size != fact.characters.size { return none }
  characters = List.filled_by(@is_named.size, place => {
    if @is_named[place] { some(copy fact.characters[place]) } else { none }
  })

  Query { relation: @relation, characters }
}
