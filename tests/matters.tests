import chronicles { Chronicle, Matter, Template, World, adds, fact, removes }
import ./support/helpers { act }
import ./support/village { Tie, lending, repaying, village }

fn debt(debtor: Str, lender: Str, opened_by: Size?) -> Matter<Tie> {
  Matter { fact: fact(:owes, [debtor, lender]), opened_by }
}

test "a matter is open until an event settles it, and can then be opened afresh" {
  var chronicle = Chronicle.new(village())
  act(edit chronicle, :lends, ["Ann", "Bo"])
  act(edit chronicle, :prospers, ["Bo"])
  expect chronicle.events.map(event => event.opened) == [[debt("Bo", "Ann", 0)], []]
  expect chronicle.open_matters() == [debt("Bo", "Ann", 0)]

  act(edit chronicle, :repays, ["Bo", "Ann"])
  expect chronicle.events[2].settled == [debt("Bo", "Ann", 0)]
  expect chronicle.open_matters().is_empty()

  act(edit chronicle, :lends, ["Ann", "Bo"])
  expect chronicle.open_matters() == [debt("Bo", "Ann", 3)]
}

test "a matter can be older than the chronicle, and the oldest is listed first" {
  var chronicle = Chronicle.new(village(facts: [fact(:rich, ["Ann"]), fact(:owes, ["Ann", "Cy"])]))
  act(edit chronicle, :lends, ["Ann", "Bo"])
  act(edit chronicle, :lends, ["Ann", "Cy"])
  expect chronicle.open_matters()[0] == debt("Ann", "Cy", none)

  act(edit chronicle, :repays, ["Ann", "Cy"])
  expect chronicle.events[2].settled == [debt("Ann", "Cy", none)]
  expect chronicle.open_matters() == [debt("Bo", "Ann", 0), debt("Cy", "Ann", 1)]
}

// Ending a fact moves the newest one into its place among the facts, ahead of those in between.
test "matters stay in order when an older fact ends" {
  world = village(
    [Template { ..lending, conditions: [] }, repaying],
    [fact(:rich, ["Ann"]), fact(:owes, ["Ann", "Bo"]), fact(:owes, ["Ann", "Cy"])],
  )
  var chronicle = Chronicle.new(world)
  act(edit chronicle, :lends, ["Ann", "Bo"])
  act(edit chronicle, :lends, ["Ann", "Cy"])
  act(edit chronicle, :lends, ["Bo", "Cy"])
  act(edit chronicle, :repays, ["Ann", "Bo"])
  expect chronicle.open_matters()
    == [debt("Ann", "Cy", none), debt("Bo", "Ann", 0), debt("Cy", "Ann", 1), debt("Cy", "Bo", 2)]
}

test "a matter is settled once, even if its template says so twice" {
  twice = Template { ..repaying, effects: repaying.effects + repaying.effects }
  var chronicle = Chronicle.new(village([twice], [fact(:rich, ["Bo"]), fact(:owes, ["Bo", "Ann"])]))
  act(edit chronicle, :repays, ["Bo", "Ann"])
  expect chronicle.events[0].settled == [debt("Bo", "Ann", none)]
  expect chronicle.events[0].removed == [fact(:owes, ["Bo", "Ann"]), fact(:rich, ["Bo"])]
}

test "a matter that's already open isn't opened again" {
  var chronicle = Chronicle.new(village([Template { ..lending, conditions: [] }]))
  for _ in 0..2 { act(edit chronicle, :lends, ["Ann", "Bo"]) }
  expect chronicle.events[1].opened.is_empty()
  expect chronicle.open_matters() == [debt("Bo", "Ann", 0)]
}

type Realm = interregnum
type Succession = king_dies | heir_is_crowned

test "a matter that names no character is opened, listed and settled" {
  templates: List<Template<Succession, Realm>> = [
    Template { kind: :king_dies, effects: [adds(:interregnum, [])] },
    Template { kind: :heir_is_crowned, effects: [removes(:interregnum, [])] },
  ]
  var chronicle = Chronicle.new(World.new(["Ann"], [], templates, matters: [:interregnum]))
  matter = Matter { fact: fact(Realm.interregnum, []), opened_by: 0 }

  _ = chronicle.record(0, :king_dies, Map())
  expect chronicle.events[0].opened == [matter]
  expect chronicle.open_matters() == [matter]

  _ = chronicle.record(1, :heir_is_crowned, Map())
  expect chronicle.events[1].settled == [matter]
  expect chronicle.open_matters().is_empty()
}
