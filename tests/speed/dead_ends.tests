// Templates with far too many ways to go wrong for a search to try them all. Such a search would
// run out of time here.

import chronicles { Chronicle, Fact, Template, World, anyone, fact, holds, lacks }
import random
import ../support/helpers { crowd, numbered }
import ../support/model { is_met }
import ../support/village { Deed, Tie }

// The other relations are trades, and each role calls for its own.
const at_odds = -1

// Several parties gather, each with a leader and some followers who mustn't be at odds with them.
// Nor may some other pairs be, which ties the parties into chains and webs.
// In one party, each who could lead is at odds with all who could fill one of the other roles,
// except perhaps for one peacemaker.
test "one party's obstacle is found, whatever the other roles are" (
  seed: Int,
  has_peacemaker: Bool,
) {
  var rng = random.new(seed)
  parties = List.filled_by(rng.between(1, 4), at => numbered("party {at}", rng.between(2, 5)))
  var template = Template<Int, Int> { kind: 0, roles: parties.join([]) }
  rng.shuffle(edit template.roles)

  var candidates = Map<Text, List<Text>>(), facts = List<Fact<Int>>()
  for trade, role in template.roles {
    candidates[role] = numbered(role, rng.between(5, 12))
    template.conditions.push(holds(trade, [role]))
    for name in candidates[role] { facts.push(fact(trade, [name])) }
  }

  for party in parties {
    for follower in party[1..] {
      template.conditions.push(lacks(at_odds, [party[0], follower]))
    }
  }

  for _ in 0..rng.below(template.roles.size) {
    template.conditions.push(lacks(at_odds, rng.sample(template.roles, 2)))
  }

  troubled = parties[rng.below(parties.size)]
  leaders = candidates[troubled[0]]
  peacemaker = leaders[rng.below(leaders.size)]
  for leader in leaders {
    if has_peacemaker and leader == peacemaker { continue }
    follower = troubled[rng.between(1, troubled.size - 1)]
    for name in candidates[follower] { facts.push(fact(at_odds, [leader, name])) }
  }

  chronicle = Chronicle.new(World.new(candidates.values().join([]), facts, [template]))
  drawn = chronicle.draw_cast(edit rng, 0)
  if has_peacemaker {
    expect drawn is some(cast)
      and cast[troubled[0]] == peacemaker
      and template.conditions.all(condition => is_met(condition, cast, facts))
  } else {
    expect drawn is none and chronicle.casts(0).is_empty()
  }
}

test "a feud at the foot of a table is found without trying every seating at its head" {
  seats = numbered("seat", 12)
  names = numbered("person", 40)
  conditions = List.filled_by(11, at => lacks(at, [seats[at], seats[at + 1]]))
  feuds = names.flat_map(name => names.map(other => fact(10, [name, other])))
  feast = Template<Int, Int> { kind: 0, roles: seats, conditions }
  chronicle = Chronicle.new(World.new(names, feuds, [feast]))
  var rng = random.new(1)
  expect chronicle.draw_cast(edit rng, 0) is none and chronicle.casts(0).is_empty()
}

test "a shortage of guests is found without trying every seating" {
  rich_count = each(19, 20)
  roles = List.filled_by(20, at => "guest {at}")
  feast = Template<Deed, Tie> {
    kind: :feasts,
    roles,
    conditions: roles.map(role => holds(Tie.rich, [role])),
  }

  chronicle = crowd(1000, [feast], List.filled_by(rich_count, at => fact(Tie.rich, ["{at}"])))
  var rng = random.new(1)
  expect (chronicle.draw_cast(edit rng, :feasts) is none) == (rich_count == 19)
}

test "a wedding that no couple can have is ruled out before its witnesses are chosen" {
  wedding = Template<Deed, Tie> {
    kind: :weds,
    roles: ["priest", "witness", "fiddler", "bride", "groom"],
    conditions: [holds(:owes, ["bride", "groom"]), lacks(:grudge, ["bride", "groom"])],
  }

  couples = List.filled_by(1000, at => ["{at}", "{999 - at}"].list())
  chronicle = crowd(1000, [wedding], couples.flat_map(couple => [
    fact(Tie.owes, couple),
    fact(Tie.grudge, couple),
  ]))
  var rng = random.new(1)
  expect chronicle.draw_cast(edit rng, :weds) is none and chronicle.casts(:weds).is_empty()
}

test "a wedding that no couple can have is ruled out before the married guests are chosen" {
  var wedding = Template<Deed, Tie> {
    kind: :weds,
    roles: ["bride", "groom"],
    conditions: [holds(:owes, ["bride", "groom"]), lacks(:grudge, ["bride", "groom"])],
  }

  for at in 0..4 {
    wedding.roles.append(["wife {at}", "husband {at}"])
    wedding.conditions.push(holds(:married, ["wife {at}", "husband {at}"]))
  }

  couples = List.filled_by(200, at => ["{at}", "{999 - at}"].list())
  facts = couples.flat_map(couple => [fact(Tie.owes, couple), fact(Tie.grudge, couple)])
    + couples[..100].map(couple => fact(Tie.married, couple))
  chronicle = crowd(1000, [wedding], facts)
  var rng = random.new(1)
  expect chronicle.draw_cast(edit rng, :weds) is none and chronicle.casts(:weds).is_empty()
}

// All twelve of the rich are needed, and one of them has a grudge against every debtor.
test "a trial that no jury could hear is ruled out without trying every seating" {
  jurors = numbered("juror", 12)
  trial = Template<Deed, Tie> {
    kind: :feasts,
    roles: jurors + ["accused"],
    conditions: [holds(Tie.owes, ["accused", anyone])]
      + jurors.flat_map(juror => [holds(Tie.rich, [juror]), lacks(Tie.grudge, [juror, "accused"])]),
  }

  var facts = List.filled_by(12, at => fact(Tie.rich, ["{at}"]))
  for at in 20..40 {
    facts.append([fact(:owes, ["{at}", "1"]), fact(:grudge, ["0", "{at}"])])
  }

  chronicle = crowd(1000, [trial], facts)
  var rng = random.new(1)
  expect chronicle.draw_cast(edit rng, :feasts) is none and chronicle.casts(:feasts).is_empty()
}
