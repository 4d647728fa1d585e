// A thread mustn't cost the square of the history. If it did, this would run out of time.

import chronicles { Chronicle, Template, World, adds, anyone, fact, holds, lacks, removes }
import ../support/helpers { act, numbered }

type Tie = guards | besieges | leads
type Deed = arrives | ousts | leaves | attacks | withdraws | sacks

const templates: List<Template<Deed, Tie>> = [
  Template {
    kind: :arrives,
    roles: ["knight"],
    effects: [adds(:guards, ["knight"]), adds(:leads, ["knight"])],
  },
  Template {
    kind: :ousts,
    roles: ["knight", "rival"],
    conditions: [lacks(:besieges, [anyone])],
    effects: [removes(:guards, ["rival"]), adds(:guards, ["knight"])],
  },
  Template { kind: :leaves, roles: ["knight"], effects: [removes(:guards, ["knight"])] },
  Template {
    kind: :attacks,
    roles: ["knight", "rival"],
    conditions: [holds(:leads, ["rival"])],
    effects: [removes(:leads, ["rival"]), adds(:leads, ["knight"]), adds(:besieges, ["knight"])],
  },
  Template { kind: :withdraws, roles: ["knight"], effects: [removes(:besieges, ["knight"])] },
  Template {
    kind: :sacks,
    roles: ["knight"],
    conditions: [holds(:leads, ["knight"]), lacks(:guards, [anyone])],
  },
]

fn rivals(turn: Int) -> List<Text> {
  if turn % 2 == 0 { ["Bo", "Ann"] } else { ["Ann", "Bo"] }
}

test "a thread is quick, however its obstacles are linked" {
  count = 150_000
  army = numbered("soldier", count)
  facts = army.map(name => fact(Tie.besieges, [name]))
  var chronicle = Chronicle.new(World.new(army + ["Ann", "Bo"], facts, templates))

  // These starting facts are in the way of every ousting.
  for name in army { act(edit chronicle, :withdraws, [name], date: 0) }

  // Each ousting joins only because the one before it shows a guard.
  act(edit chronicle, :arrives, ["Ann"], date: 0)
  for turn in 0..count { act(edit chronicle, :ousts, rivals(turn), date: 0) }
  act(edit chronicle, :leaves, ["Ann"], date: 0)

  // The thread shows these sieges, but they come after every ousting, so it leaves out their ends.
  var left_out = Set<Size>()
  for turn in 0..count {
    act(edit chronicle, :attacks, rivals(turn), date: 0)
    left_out.add(chronicle.events.size)
    act(edit chronicle, :withdraws, [rivals(turn)[0]], date: 0)
  }

  act(edit chronicle, :sacks, ["Ann"], date: 0)
  thread = chronicle.thread(chronicle.events.size - 1)
  expect thread.size == chronicle.events.size - count
  expect not thread.any(event => left_out.has(event.id))
}
