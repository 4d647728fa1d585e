// A world of guarded towers, whose threads have to show how each guard's watch ended.

import chronicles { Chronicle, Template, World, adds, anyone, fact, holds, lacks, removes }
import ./support/helpers { act }

type Tie = guards | key | ruined
type Deed = swears | leaves | relieves | renews | bribes | sacks | robs

const templates: List<Template<Deed, Tie>> = [
  Template {
    kind: :swears,
    roles: ["knight", "tower"],
    effects: [adds(:guards, ["knight", "tower"])],
  },
  Template {
    kind: :leaves,
    roles: ["knight", "tower"],
    conditions: [holds(:guards, ["knight", "tower"])],
    effects: [removes(:guards, ["knight", "tower"])],
  },
  Template {
    kind: :relieves,
    roles: ["knight", "other", "tower"],
    conditions: [holds(:guards, ["other", "tower"])],
    effects: [removes(:guards, ["other", "tower"]), adds(:guards, ["knight", "tower"])],
  },
  Template {
    kind: :renews,
    roles: ["knight", "tower"],
    effects: [adds(:guards, ["knight", "tower"]), adds(:key, ["knight", "tower"])],
  },
  Template {
    kind: :bribes,
    roles: ["raider", "knight", "tower"],
    conditions: [holds(:guards, ["knight", "tower"])],
    effects: [adds(:key, ["raider", "tower"])],
  },
  Template {
    kind: :sacks,
    roles: ["raider", "tower"],
    conditions: [lacks(:guards, [anyone, "tower"])],
    effects: [adds(:ruined, ["tower"])],
  },
  Template {
    kind: :robs,
    roles: ["raider", "tower"],
    conditions: [holds(:key, ["raider", "tower"]), lacks(:guards, [anyone, "tower"])],
  },
]

// The ids in the thread of the last event.
fn last_thread(chronicle: Chronicle<Deed, Tie>) -> List<Size> {
  chronicle.thread(chronicle.events.size - 1).map(event => event.id)
}

fn guarded_by(at_fen: List<Text>, at_crow: List<Text> = []) -> Chronicle<Deed, Tie> {
  facts = at_fen.map(name => fact(Tie.guards, [name, "Fen"]))
    + at_crow.map(name => fact(Tie.guards, [name, "Crow"]))
  Chronicle.new(World.new(["Ann", "Bo", "Cy", "Di", "Fen", "Crow"], facts, templates))
}

test "a sack's thread has the leaving of each guard that its tower started with" {
  var chronicle = guarded_by(["Ann", "Bo", "Cy"], at_crow: ["Di"])
  act(edit chronicle, :leaves, ["Ann", "Fen"])
  act(edit chronicle, :leaves, ["Di", "Crow"])
  act(edit chronicle, :leaves, ["Bo", "Fen"])
  act(edit chronicle, :leaves, ["Cy", "Fen"])
  act(edit chronicle, :sacks, ["Di", "Fen"])
  expect last_thread(chronicle) == [0, 2, 3, 4]
  expect chronicle.explain(fact(:ruined, ["Fen"])).map(event => event.id) == [0, 2, 3, 4]
  expect chronicle.events[4].causes == [3]
}

test "a guard whom the thread never shows brings nothing in" {
  var chronicle = guarded_by([])
  act(edit chronicle, :swears, ["Ann", "Fen"])
  act(edit chronicle, :swears, ["Bo", "Fen"])
  act(edit chronicle, :leaves, ["Ann", "Fen"])
  act(edit chronicle, :leaves, ["Bo", "Fen"])
  act(edit chronicle, :sacks, ["Di", "Fen"])
  expect last_thread(chronicle) == [1, 3, 4]
}

test "a guard who is shown for another reason has to leave" {
  var chronicle = guarded_by([])
  act(edit chronicle, :swears, ["Ann", "Fen"])
  act(edit chronicle, :swears, ["Bo", "Fen"])
  act(edit chronicle, :bribes, ["Di", "Ann", "Fen"])
  act(edit chronicle, :leaves, ["Ann", "Fen"])
  act(edit chronicle, :leaves, ["Bo", "Fen"])
  act(edit chronicle, :robs, ["Di", "Fen"])
  expect last_thread(chronicle) == [0, 1, 2, 3, 4, 5]
}

test "an event shows a guard even if she was on guard already" {
  var chronicle = guarded_by([])
  act(edit chronicle, :swears, ["Ann", "Fen"])
  act(edit chronicle, :renews, ["Ann", "Fen"])
  act(edit chronicle, :swears, ["Bo", "Fen"])
  act(edit chronicle, :leaves, ["Ann", "Fen"])
  act(edit chronicle, :leaves, ["Bo", "Fen"])
  act(edit chronicle, :robs, ["Ann", "Fen"])
  expect last_thread(chronicle) == [0, 1, 2, 3, 4, 5]
}

test "a starting guard's first leaving is in the thread, and not her later ones" {
  var chronicle = guarded_by(["Ann"])
  act(edit chronicle, :leaves, ["Ann", "Fen"])
  act(edit chronicle, :swears, ["Ann", "Fen"])
  act(edit chronicle, :leaves, ["Ann", "Fen"])
  act(edit chronicle, :swears, ["Bo", "Fen"])
  act(edit chronicle, :leaves, ["Bo", "Fen"])
  act(edit chronicle, :sacks, ["Di", "Fen"])
  expect last_thread(chronicle) == [0, 3, 4, 5]
}

test "an event that ends one watch can show another" {
  var chronicle = guarded_by(["Ann", "Bo"])
  act(edit chronicle, :relieves, ["Cy", "Ann", "Fen"])
  act(edit chronicle, :leaves, ["Cy", "Fen"])
  act(edit chronicle, :leaves, ["Bo", "Fen"])
  act(edit chronicle, :sacks, ["Di", "Fen"])
  expect last_thread(chronicle) == [0, 1, 2, 3]
}
