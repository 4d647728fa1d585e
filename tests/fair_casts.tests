// Where no two of a template's casts have the same character in the same role, its casts are
// equally likely.

import chronicles {
  Cast, Chronicle, Fact, Pacing, Span, Template, World, anyone, fact, holds, lacks,
}
import random
import ./support/helpers { Call, add_events, numbered }

type Tie = grudge | barred
type Deed = acts

// A cast is drawn by itself, or for an event.
type Source = draw_cast | event(Call)

const sources: List<Source> = [:draw_cast, :event(:step), :event(:grow)]

// The template has no effects, and no time passes, so each draw has the same casts to choose from.
fn draw(
  take chronicle: Chronicle<Deed, Tie>,
  source: Source,
  count: Size,
  seed: Int,
) -> List<Cast> {
  var rng = random.new(seed)
  match source {
    :draw_cast => List.filled_by(count, _ => {
      chronicle.draw_cast(edit rng, :acts) else panic("the template can be cast")
    })
    :event(call) => {
      add_events(edit chronicle, call, edit rng, count, Pacing { min_gap: 0, max_gap: 0 })
      chronicle.events.map(event => copy event.cast)
    }
  }
}

// Ten characters each have a fresh grudge, and the first also has 60 that have gone cold.
fn expect_even_avengers(template: Template<Deed, Tie>, source: Source) {
  names = numbered("person", 200)
  fresh = List.filled_by(10, at => fact(Tie.grudge, [names[at], names[at + 10]]))
  cold = names[100..160].map(name => fact(Tie.grudge, [names[0], name]))
  ages = cold.map(grudge => (copy grudge, Span(50)))
  world = World.new(names, fresh + cold, [template], ages: ages)
  casts = draw(Chronicle.new(world, 1200), source, 5000, 1)
  for name in names[..10] {
    expect 400 <= casts.count(cast => cast["avenger"] == name) <= 600
  }
}

test "grudges that have gone cold don't decide who fights" {
  var duel = Template<Deed, Tie> {
    kind: :acts,
    roles: ["avenger", "foe"],
    conditions: [holds(:grudge, ["avenger", "foe"], max_age: 20)],
  }

  if each(false, true) { duel.roles.reverse() }
  expect_even_avengers(duel, each(sources))
}

test "having more grudges makes nobody likelier to swear an oath" {
  max_age: Span? = if each(true, false) { 20 } else { none }
  oath = Template<Deed, Tie> {
    kind: :acts,
    roles: ["avenger"],
    conditions: [holds(:grudge, ["avenger", anyone], max_age: max_age)],
  }

  expect_even_avengers(oath, each(sources))
}

// Each party is a cast, and has nobody in common with another. Some are in many more facts than
// others: for many reasons, or too old to count, or with someone who's barred. The sizes vary, so
// that candidates come from all the characters, from a relation's facts, or from its fresh ones.
fn lopsided_world(parties: [List<Text>], edit rng: random.Rng) -> World<Deed, Tie> {
  roles = numbered("role", parties[0].size)
  extras = numbered("extra", if rng.chance(0.3) { 40 } else { 2000 })
  var facts = List<Fact<Tie>>(), cold = Set<Fact<Tie>>()
  for party in parties {
    for reason in extras[..1 + rng.below(2) * rng.below(10)] {
      facts.push(fact(:grudge, party + [reason]))
    }

    for extra in extras[10..10 + rng.below(2) * rng.below(30)] {
      var near_miss = party + [extra]
      near_miss[rng.below(near_miss.size)] = extra
      if near_miss[..party.size] == party or rng.chance(0.5) { cold.add(fact(:grudge, near_miss)) }
      facts.push(fact(:grudge, near_miss))
    }
  }

  if rng.chance(0.5) {
    for extra in extras[..extras.size / 2] {
      padding = fact(Tie.grudge, List.filled(roles.size + 1, extra))
      facts.push(padding)
      cold.add(padding)
    }
  }

  facts.append(extras[10..40].map(extra => fact(Tie.barred, [extra])))
  rng.shuffle(edit facts)
  template = Template<Deed, Tie> {
    kind: :acts,
    roles: rng.sample(roles, roles.size),
    conditions: [holds(Tie.grudge, roles + [anyone], max_age: 20)]
      + roles.map(role => lacks(Tie.barred, [role])),
  }

  ages = cold.map(grudge => (copy grudge, Span(50)))
  World.new(parties.join([]) + extras, facts, [template], ages: ages)
}

// A cast's count has a standard deviation of 15 at most, and this allows six.
test "casts that share nobody are equally likely, whatever facts there are" (
  seed: Int,
  source: Source,
) {
  var rng = random.new(seed)
  size = rng.between(1, 3)
  parties = List.filled_by(rng.between(2, 5), at => numbered("party {at}", size))
  chronicle = Chronicle.new(lopsided_world(parties, edit rng))
  casts = chronicle.casts(:acts)
  expect casts.size == parties.size

  drawn = draw(chronicle, source, 900, seed)
  for cast in casts {
    expect (drawn.count(other => other == cast) - 900 / casts.size).abs() < 90
  }
}
