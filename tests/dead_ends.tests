// Templates with far too many ways to go wrong for a search to try them all. Such a search would
// run out of time here.

import chronicles { Chronicle, Fact, Template, World, fact, holds, lacks }
import random
import ./helpers { numbered }
import ./model { is_met }

// The other relations are trades, and each role calls for its own.
const at_odds = -1

// Several parties gather, each with a leader and some followers who mustn't be at odds with them.
// Nor may some other pairs be, which ties the parties into chains and webs.
// In one party, each who could lead is at odds with all who could fill one of the other roles,
// except perhaps for one peacemaker.
test "one party's obstacle is found, whatever the other roles are" (
  seed: Int,
  has_peacemaker: Bool,
) {
  var rng = random.new(seed)
  parties = List.filled_by(rng.between(1, 4), at => numbered("party {at}", rng.between(2, 5)))
  var template = Template<Int, Int> { kind: 0, roles: parties.join([]) }
  rng.shuffle(edit template.roles)

  var candidates = Map<Text, List<Text>>(), facts = List<Fact<Int>>()
  for trade, role in template.roles {
    candidates[role] = numbered(role, rng.between(5, 12))
    template.conditions.push(holds(trade, [role]))
    for name in candidates[role] { facts.push(fact(trade, [name])) }
  }

  for party in parties {
    for follower in party[1..] {
      template.conditions.push(lacks(at_odds, [party[0], follower]))
    }
  }

  for _ in 0..rng.below(template.roles.size) {
    template.conditions.push(lacks(at_odds, rng.sample(template.roles, 2)))
  }

  troubled = parties[rng.below(parties.size)]
  leaders = candidates[troubled[0]]
  peacemaker = leaders[rng.below(leaders.size)]
  for leader in leaders {
    if has_peacemaker and leader == peacemaker { continue }
    follower = troubled[rng.between(1, troubled.size - 1)]
    for name in candidates[follower] { facts.push(fact(at_odds, [leader, name])) }
  }

  chronicle = Chronicle.new(World.new(candidates.values().join([]), facts, [template]))
  drawn = chronicle.draw_cast(edit rng, 0)
  if has_peacemaker {
    expect drawn is some(cast)
      and cast[troubled[0]] == peacemaker
      and template.conditions.all(condition => is_met(condition, cast, facts))
  } else {
    expect drawn is none and chronicle.casts(0).is_empty()
  }
}

test "a feud at the foot of a table is found without trying every seating at its head" {
  seats = numbered("seat", 12)
  names = numbered("person", 40)
  conditions = List.filled_by(11, at => lacks(at, [seats[at], seats[at + 1]]))
  feuds = names.flat_map(name => names.map(other => fact(10, [name, other])))
  feast = Template<Int, Int> { kind: 0, roles: seats, conditions }
  chronicle = Chronicle.new(World.new(names, feuds, [feast]))
  var rng = random.new(1)
  expect chronicle.draw_cast(edit rng, 0) is none and chronicle.casts(0).is_empty()
}
