// Follows a debt through its matters, causes and threads. The kinds of facts and events are text.

import chronicles { Chronicle, Fact, Matter, Template, World, adds, anyone, fact, holds, removes }
import ./support/helpers { act }

const templates: List<Template<Text, Text>> = [
  Template { kind: "lends", roles: ["K", "D"], effects: [adds("owes", ["D", "K"])] },
  Template { kind: "dies", roles: ["K"], effects: [removes("owes", ["K", anyone])] },
  Template {
    kind: "inherits",
    roles: ["H", "D", "K"],
    conditions: [holds("owes", ["D", "K"])],
    effects: [removes("owes", ["D", "K"]), adds("owes", ["H", "K"])],
  },
]

fn owes(debtor: Str, lender: Str) -> Fact<Text> { fact<Text>("owes", [debtor, lender]) }

fn debt(debtor: Str, lender: Str, opened_by: Size?) -> Matter<Text> {
  Matter { fact: owes(debtor, lender), opened_by }
}

fn debt_free() -> Chronicle<Text, Text> {
  Chronicle.new(World.new(["Ann", "Bo", "Cy"], [], templates, matters: ["owes"]), 1200)
}

test "a death explains a settled debt by itself, and settles nothing when it's retold" {
  var chronicle = debt_free()
  act(edit chronicle, "lends", ["Ann", "Bo"], date: 1201)
  act(edit chronicle, "dies", ["Bo"], date: 1202)
  death = chronicle.events[1]
  expect chronicle.events[0].opened == [debt("Bo", "Ann", 0)]
  expect death.settled == [debt("Bo", "Ann", 0)]
  expect chronicle.explain(owes("Bo", "Ann")) == [death]

  var alone = debt_free()
  expect alone.record(death.date, death.kind, death.cast) == 0
  expect alone.events[0].settled.is_empty()
}

test "an inherited debt goes back to the first of two loans" {
  var chronicle = debt_free()
  act(edit chronicle, "lends", ["Ann", "Bo"], date: 1201)
  act(edit chronicle, "lends", ["Ann", "Bo"], date: 1202)
  act(edit chronicle, "inherits", ["Cy", "Bo", "Ann"], date: 1203)
  inheritance = chronicle.events[2]
  expect inheritance.causes == [0]
  expect inheritance.settled == [debt("Bo", "Ann", 0)]
  expect inheritance.opened == [debt("Cy", "Ann", 2)]
  expect chronicle.open_matters() == [debt("Cy", "Ann", 2)]
  expect chronicle.explain(owes("Cy", "Ann")).map(event => event.id) == [0, 2]
}

test "a debt that's listed twice is one matter, and a character named * isn't anyone" {
  facts = [owes("*", "Ann"), owes("*", "Ann"), owes("", "Ann")]
  world = World.new(["Ann", "*", ""], facts, templates, matters: ["owes", "owes"])
  var chronicle = Chronicle.new(world, 1200)
  expect chronicle.open_matters() == [debt("*", "Ann", none), debt("", "Ann", none)]

  act(edit chronicle, "dies", ["*"])
  expect chronicle.events[0].settled == [debt("*", "Ann", none)]
  expect chronicle.open_matters() == [debt("", "Ann", none)]
}
