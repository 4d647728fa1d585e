// Where no two of a template's casts have the same character in the same role, its casts are
// equally likely.

import chronicles { Cast, Chronicle, Fact, Pacing, Span, Template, World, anyone, fact, holds }
import random
import ./model { numbered }

type Tie = grudge
type Deed = acts

// The calls that draw a cast.
type Call = draw_cast | step | grow

// The template has no effects, and no time passes, so each draw has the same casts to choose from.
fn draw(take chronicle: Chronicle<Deed, Tie>, call: Call, count: Size, seed: Int) -> List<Cast> {
  var rng = random.new(seed)
  match call {
    :draw_cast => return List.filled_by(count, _ => {
      chronicle.draw_cast(edit rng, :acts) else panic("the template can be cast")
    })
    :step => for _ in 0..count { _ = chronicle.step(edit rng, chronicle.date) }
    :grow => _ = chronicle.grow(edit rng, count, Pacing { min_gap: 0, max_gap: 0 })
  }

  chronicle.events.map(event => copy event.cast)
}

// Ten characters each have a fresh grudge, and the first also has 60 that have gone cold.
fn expect_even_avengers(template: Template<Deed, Tie>, call: Call) {
  names = numbered("person", 200)
  fresh = List.filled_by(10, at => fact(Tie.grudge, [names[at], names[at + 10]]))
  cold = names[100..160].map(name => fact(Tie.grudge, [names[0], name]))
  ages = cold.map(grudge => (copy grudge, Span(50)))
  world = World.new(names, fresh + cold, [template], ages: ages)
  casts = draw(Chronicle.new(world, 1200), call, 5000, 1)
  for name in names[..10] {
    expect 400 <= casts.count(cast => cast["avenger"] == name) <= 600
  }
}

test "grudges that have gone cold don't decide who fights" {
  var duel = Template<Deed, Tie> {
    kind: :acts,
    roles: ["avenger", "foe"],
    conditions: [holds(:grudge, ["avenger", "foe"], max_age: 20)],
  }

  if each(false, true) { duel.roles.reverse() }
  expect_even_avengers(duel, each(Call.all))
}

test "having more grudges makes nobody likelier to swear an oath" {
  max_age: Span? = if each(true, false) { 20 } else { none }
  oath = Template<Deed, Tie> {
    kind: :acts,
    roles: ["avenger"],
    conditions: [holds(:grudge, ["avenger", anyone], max_age: max_age)],
  }

  expect_even_avengers(oath, each(Call.all))
}
