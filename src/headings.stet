// The keys that facts are filed under, so that a pattern needn't be tried on all of them.

import ./facts { Fact }

// All the facts of a relation, or just those that have some character in some place.
pub type Heading<Relation: Key + Copy + Owned> = relation(Relation) | place(Relation, Size, Text)

pub spec fn Heading.covers(self, fact: Fact<Relation>) -> Bool {
  match self {
    :relation(relation) => fact.relation == relation
    :place(relation, place, character) => fact.relation == relation
      and place < fact.characters.size
      and fact.characters[place] == character
  }
}

pub fn headings_of<Relation: Key + Copy + Owned>(fact: Fact<Relation>) -> List<Heading<Relation>> {
  claim every heading: Heading<Relation> { result.has(heading) == heading.covers(fact) }

  var headings: List<Heading<Relation>> = [:relation(fact.relation)]
  for place, character in fact.characters { headings.push(:place(fact.relation, place, character)) }

  headings
}
