import chronicles { Chronicle, Flaw, Pattern, Template, World, anyone, holds }
import random
import ./support/court { Deed, Tie, alive, court, guards, only }
import ./support/helpers { act }

fn last_causes(chronicle: Chronicle<Deed, Tie>) -> List<Size> {
  copy chronicle.events[chronicle.events.size - 1].causes
}

test "casts are those that could be recorded on the date" {
  chronicle = court([(alive("Ann"), 50)], [alive("Bo")])
  var rng = random.new(1)
  expect chronicle.casts(:crowned) == [only("Ann")]
  expect chronicle.draw_cast(edit rng, :crowned) == only("Ann")

  (date, name) = each((1210, "Ann"), (1216, "Bo"))
  expect chronicle.casts(:crowned, date) == [only(name)]
  expect chronicle.draw_cast(edit rng, :crowned, date) == only(name)

  barren = each(1211, 1215, 1199)
  expect chronicle.casts(:crowned, barren).is_empty()
  expect chronicle.draw_cast(edit rng, :crowned, barren) is none
}

test "a step judges limits on its date" {
  var chronicle = court([(alive("Ann"), 50)], [alive("Bo")]), rng = random.new(1)
  expect chronicle.step(edit rng, 1213) is none
  expect chronicle.events.is_empty() and chronicle.date == 1200
  expect chronicle.step(edit rng, 1216) == 0
  expect chronicle.events[0].cast == only("Bo")
}

test "an age counts from when the fact became true, and limits include their ends" {
  var chronicle = court()
  act(edit chronicle, :born, ["Cy"], date: 1200)
  act(edit chronicle, :born, ["Cy"], date: 1210)
  expect act(edit chronicle, :crowned, ["Cy"], date: each(1215, 1261)) fails :unmet_condition(0)
  act(edit chronicle, :crowned, ["Cy"], date: each(1216, 1260))
  expect last_causes(chronicle) == [0]
}

test "a wait counts from the last removal" {
  var chronicle = court([(guards("Ann"), 3), (guards("Bo"), 9)])
  act(edit chronicle, :leaves, ["Ann"], date: 1201)
  expect act(edit chronicle, :sacks, ["Cy"], date: 1300) fails :unmet_condition(0)
  act(edit chronicle, :leaves, ["Bo"], date: 1205)
  expect act(edit chronicle, :sacks, ["Cy"], date: 1214) fails :unmet_condition(0)
  act(edit chronicle, :sacks, ["Cy"], date: 1215)
  expect last_causes(chronicle) == [1]
  expect chronicle.thread(2).map(event => event.id) == [0, 1, 2]
}

test "there's no wait if no such fact was ever true" {
  var chronicle = court()
  expect act(edit chronicle, :sacks, ["Cy"], date: 1200) succeeds
}

test "the cause is the longest-standing of the facts that are within the limits" {
  var chronicle = court()
  act(edit chronicle, :swears, ["Ann"], date: 1200)
  act(edit chronicle, :swears, ["Bo"], date: 1204)
  act(edit chronicle, :swears, ["Cy"], date: 1205)
  act(edit chronicle, :strikes, ["Ann"], date: 1206)
  expect last_causes(chronicle) == [1]
  expect chronicle.thread(3).map(event => event.id) == [1, 3]

  expect act(edit chronicle, :strikes, ["Ann"], date: 1208) fails :unmet_condition(0)
  act(edit chronicle, :strikes, ["Ann"], date: 1207)
  expect last_causes(chronicle) == [2]
}

test "a thread shows how a fact came to be young again" {
  var chronicle = court(others: [guards("Ann")])
  act(edit chronicle, :leaves, ["Ann"], date: 1203)
  act(edit chronicle, :swears, ["Ann"], date: 1210)
  act(edit chronicle, :strikes, ["Cy"], date: 1211)
  expect last_causes(chronicle) == [1]
  expect chronicle.thread(2).map(event => event.id) == [0, 1, 2]
}

test "an earlier watch that the thread never shows brings nothing in" {
  var chronicle = court()
  act(edit chronicle, :swears, ["Ann"], date: 1200)
  act(edit chronicle, :leaves, ["Ann"], date: 1203)
  act(edit chronicle, :swears, ["Ann"], date: 1210)
  act(edit chronicle, :strikes, ["Cy"], date: 1211)
  expect chronicle.thread(3).map(event => event.id) == [2, 3]
}

test "a thread needn't show why a fact was old enough" {
  var chronicle = court(others: [guards("Ann")], crowning: holds(:guards, ["K"], min_age: 1))
  act(edit chronicle, :leaves, ["Ann"], date: 1203)
  act(edit chronicle, :swears, ["Ann"], date: 1210)
  act(edit chronicle, :crowned, ["Ann"], date: 1211)
  expect chronicle.thread(2).map(event => event.id) == [1, 2]
}

test "a starting fact gives no cause while it's within the limits" {
  var chronicle = court(others: [guards("Cy")])
  act(edit chronicle, :swears, ["Ann"], date: 1200)
  act(edit chronicle, :swears, ["Bo"], date: 1202)
  act(edit chronicle, :strikes, ["Ann"], date: 1202)
  act(edit chronicle, :strikes, ["Ann"], date: 1203)
  expect chronicle.events[2..].map(event => event.causes) == [[], [1]]
}

test "one fact has to be within both limits" {
  crowning = holds(Tie.alive, [anyone], min_age: 16, max_age: 60)
  var chronicle = court([(alive("Ann"), 15), (alive("Bo"), 61)], crowning: crowning)
  expect act(edit chronicle, :crowned, ["Cy"], date: 1200) fails :unmet_condition(0)
}

test "an age can be more than an Int holds" {
  most = Int.max_value()
  var old_enough = Chronicle.new(
    court([(alive("Ann"), most)], crowning: holds(:alive, ["K"], min_age: most)).world,
    Int.min_value(),
  )
  expect act(edit old_enough, :crowned, ["Ann"], date: each(Int.min_value(), most)) succeeds

  var too_old = Chronicle.new(
    court([(alive("Ann"), most)], crowning: holds(:alive, ["K"], max_age: most)).world,
    Int.min_value(),
  )
  expect act(
    edit too_old,
    :crowned,
    ["Ann"],
    date: each(Int.min_value() + 1, most),
  ) fails :unmet_condition(0)
}

test "a least age can't be above its greatest" {
  expect court(crowning: holds(:alive, ["K"], min_age: 60, max_age: 60)) succeeds
  expect court(crowning: holds(:alive, ["K"], min_age: 61, max_age: 60)) fails :flawed_template(
    :crowned, :min_age_above_max,
  )
  expect "{Flaw.min_age_above_max}" == "has a least age above its greatest"
}

test "a limit that would have no meaning is refused" {
  plain = Pattern<Tie> { relation: :alive, roles: [] }
  aged = each(Pattern { ..plain, min_age: 1 }, Pattern { ..plain, max_age: 0 })
  awaited = Pattern { ..plain, wait: 1 }
  template = each(
    Template<Deed, Tie> { kind: :born, conditions: [:holds(awaited)] },
    Template<Deed, Tie> { kind: :born, conditions: [:lacks(aged)] },
    Template<Deed, Tie> { kind: :born, effects: [:adds(aged)] },
    Template<Deed, Tie> { kind: :born, effects: [:removes(awaited)] },
  )
  expect World.new([], [], [template]) fails :flawed_template(:born, :misplaced_limit)
  expect "{Flaw.misplaced_limit}" == "has an age outside a `holds`, or a wait outside a `lacks`"
}
