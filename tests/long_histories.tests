// An event mustn't cost more for coming late in a history. If it did, this would run out of time.

import chronicles { Cast, Chronicle, Pattern, Template, World, adds, anyone, removes }
import ./helpers { numbered }
import ./model { fits }

type Deed = signs | cancels | with_pact(List<Text>) | without_pact(List<Text>)

const pact = 0
const roles: List<Text> = ["first", "second", "third"]

// Every way to put `anyone` in place of some of the roles.
const patterns: List<List<Text>> = List.filled_by(8, bits => {
  List.filled_by(3, place => if (bits >> place) % 2 == 1 { copy anyone } else { roles[place] })
})

fn cast_of(people: [Int]) -> Cast {
  Map.of_pairs(List.filled_by(3, place => (roles[place], "person {people[place]}")))
}

// Person 0 has a great many pacts that stand. Person 1 has made and ended one over and over, and so
// has person 4.
fn busy_chronicle() -> Chronicle<Deed, Int> {
  var templates: List<Template<Deed, Int>> = [
    Template { kind: :signs, roles, effects: [adds(pact, roles)] },
    Template { kind: :cancels, roles, effects: [removes(pact, roles)] },
  ]
  for pattern in patterns {
    about = Pattern { relation: pact, roles: pattern }
    templates.push(Template { kind: :with_pact(pattern), roles, conditions: [:holds(about)] })
    templates.push(Template { kind: :without_pact(pattern), roles, conditions: [:lacks(about)] })
  }

  var chronicle = Chronicle.new(World.new(numbered("person", 300), [], templates))
  for at in 0..10_000 {
    _ = chronicle.record(0, :signs, cast_of([0, 100 + at % 100, 200 + at / 100]))
    fleeting = cast_of(if at % 2 == 0 { [1, 2, 3] } else { [4, 5, 6] })
    _ = chronicle.record(0, :signs, fleeting)
    _ = chronicle.record(0, :cancels, fleeting)
  }

  chronicle
}

test "a condition is quick to judge and to trace, wherever it has anyone" {
  var chronicle = busy_chronicle()
  past = chronicle.events
  for cast in [cast_of([0, 150, 3]), cast_of([1, 5, 6])] {
    for pattern in patterns {
      about = Pattern { relation: pact, roles: pattern }
      oldest = past.find_where(event => {
        event.added.any(fact => fits(about, cast, fact) and chronicle.facts().has(fact))
      })

      cause = oldest
        else past.find_last_where(event => event.removed.any(fact => fits(about, cast, fact)))

      kind: Deed = if oldest is none { :without_pact(pattern) } else { :with_pact(pattern) }
      for _ in 0..4000 {
        id = chronicle.record(0, kind, cast)
        expect chronicle.events[id].causes.first() == cause
      }
    }
  }
}
