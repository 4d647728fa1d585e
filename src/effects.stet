// Works out what a template's effects would change.

import ./fact_sets { FactSet }
import ./facts { Cast, Fact }
import ./templates { Template }

// Returns the facts that the template's effects would make true, and those that they would end.
// Removals come first, so a fact can be among both.
pub fn changes<Kind: Key + Copy + Owned, Relation: Key + Copy + Owned>(
  template: Template<Kind, Relation>,
  cast: Cast,
  facts: FactSet<Relation>,
) -> (List<Fact<Relation>>, List<Fact<Relation>>) {
  claim every fact: Fact<Relation> {
    result.0.has(fact)
      == (template.adds(cast, fact) and (not facts.all.has(fact) or template.removes(cast, fact)))
  }

  claim every fact: Fact<Relation> {
    result.1.has(fact) == (template.removes(cast, fact) and facts.all.has(fact))
  }

  claim result.0.all_distinct(fact => fact) and result.1.all_distinct(fact => fact)

  // One effect may end a great many facts, so a list would be too slow to check for repeats.
  var removed = Set<Fact<Relation>>()
  for at, effect in template.effects {
    invariant every fact: Fact<Relation> {
      removed.has(fact)
        == (facts.all.has(fact) and any done in template.effects[..at] {
          done is :removes(pattern) and pattern.describes(cast, fact)
        })
    }

    if effect is :removes(pattern) { removed.extend(facts.matches_of(pattern, cast)) }
  }

  var added = List<Fact<Relation>>()
  for at, effect in template.effects {
    invariant every fact: Fact<Relation> {
      added.has(fact)
        == ((not facts.all.has(fact) or removed.has(fact)) and any done in template.effects[..at] {
          done is :adds(pattern) and pattern.describes(cast, fact)
        })
    }

    :adds(pattern) = effect else continue
    fact = pattern.filled_by(cast) else panic("a cast fills every role that an `adds` has")
    if not facts.all.has(fact) or removed.has(fact) { added.push_unique(fact) }
  }

  (added, removed.into_list())
}
