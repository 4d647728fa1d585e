import chronicles { Template, adds, anyone, holds, removes, replay }
import ./support/estates { Deed, Tie, alive, estates, matter, owes, rules, usurping }
import ./support/helpers { act }

// The order of an event's removals is free.
fn has_just<T: Key + Copy + Owned>(found: [T], expected: List<T>) -> Bool {
  found.size == expected.size and Set.of(found) == Set.of(expected)
}

test "a death settles the debts of the dead and those owed to them, and no other" {
  var chronicle = estates([owes("Bo", "Ann"), owes("Bo", "Cy")])
  act(edit chronicle, :lends, ["Ann", "Cy"], date: 1200)
  act(edit chronicle, :lends, ["Bo", "Ann"], date: 1200)
  act(edit chronicle, :dies, ["Ann"], date: 1200)
  death = chronicle.events[2]
  expect has_just(death.removed, [
    alive("Ann"),
    owes("Bo", "Ann"),
    owes("Cy", "Ann"),
    owes("Ann", "Bo"),
  ])
  expect has_just(death.settled, [
    matter(owes("Bo", "Ann"), none),
    matter(owes("Cy", "Ann"), 0),
    matter(owes("Ann", "Bo"), 1),
  ])
  expect chronicle.open_matters() == [matter(owes("Bo", "Cy"), none)]
}

test "a fact that two effects match is listed once" {
  var chronicle = estates([owes("Ann", "Ann"), owes("Ann", "Bo")])
  act(edit chronicle, :dies, ["Ann"], date: 1200)
  death = chronicle.events[0]
  expect has_just(death.removed, [alive("Ann"), owes("Ann", "Ann"), owes("Ann", "Bo")])
  expect has_just(death.settled, [
    matter(owes("Ann", "Ann"), none),
    matter(owes("Ann", "Bo"), none),
  ])
}

test "an effect that matches nothing changes nothing, and starts no wait" {
  var chronicle = estates()
  act(edit chronicle, :jubilee, date: 1200)
  expect chronicle.events[0].removed.is_empty()
  act(edit chronicle, :feasts, ["Ann"], date: 1200)
  expect chronicle.events[1].causes.is_empty()
}

test "each removal starts a wait, is a cause and explains its fact" {
  var chronicle = estates([owes("Bo", "Ann"), owes("Cy", "Ann")])
  act(edit chronicle, :jubilee, date: 1203)
  expect act(edit chronicle, :feasts, ["Ann"], date: 1207) fails :unmet_condition(0)
  act(edit chronicle, :feasts, ["Ann"], date: 1208)
  expect chronicle.events[1].causes == [0]
  expect chronicle.explain(owes("Cy", "Ann")).map(event => event.id) == [0]
}

test "a thread has the deaths that ended its obstacles" {
  var chronicle = estates([owes("Bo", "Ann")])
  act(edit chronicle, :lends, ["Ann", "Cy"], date: 1201)
  act(edit chronicle, :dies, ["Bo"], date: 1202)
  act(edit chronicle, :dies, ["Cy"], date: 1203)
  act(edit chronicle, :feasts, ["Ann"], date: 1208)
  expect chronicle.events[3].causes == [2]
  expect chronicle.thread(3).map(event => event.id) == [1, 2, 3]
}

const usurping_backward = Template { ..usurping, effects: usurping.effects.reversed() }

test "a usurper ends the old reign and not their own, whichever effect comes first" {
  var chronicle = estates([rules("Ann")], [each(usurping, usurping_backward)])
  act(edit chronicle, :usurps, ["Bo"], date: 1200)
  act(edit chronicle, :usurps, ["Cy"], date: 1200)
  expect chronicle.events[1].removed == [rules("Bo")] and chronicle.events[1].added == [rules("Cy")]
  expect chronicle.open_matters() == [matter(rules("Cy"), 1)]
}

test "a ruler who usurps ends their reign and begins another" {
  var chronicle = estates([rules("Ann")], [each(usurping, usurping_backward)])
  act(edit chronicle, :usurps, ["Ann"], date: 1200)
  event = chronicle.events[0]
  expect event.removed == [rules("Ann")] and event.added == [rules("Ann")]
  expect event.settled == [matter(rules("Ann"), none)] and event.opened == [matter(rules("Ann"), 0)]
  expect chronicle.open_matters() == event.opened
  expect chronicle.facts().has(rules("Ann"))
  expect replay(chronicle.world, chronicle.events) == chronicle.facts()
}

test "a reign that has begun afresh is young again, in its thread too" {
  celebrating = Template<Deed, Tie> {
    kind: :celebrates,
    conditions: [holds(:rules, [anyone], max_age: 1)],
  }

  var chronicle = estates([rules("Ann")], [usurping, celebrating])
  act(edit chronicle, :usurps, ["Ann"], date: 1205)
  expect act(edit chronicle, :celebrates, date: 1210) fails :unmet_condition(0)
  act(edit chronicle, :usurps, ["Ann"], date: 1210)
  act(edit chronicle, :celebrates, date: 1211)
  expect chronicle.events[2].causes == [1]
  expect chronicle.thread(2).map(event => event.id) == [0, 1, 2]
}

test "an effect can't add a fact about anyone" {
  template = Template<Deed, Tie> {
    kind: :lends,
    roles: ["K"],
    effects: [adds(:owes, ["K", anyone])],
  }

  expect estates([], [template]) fails :flawed_template(:lends, :anyone_in_effect)
}

test "a template still can't name a fact that it both adds and removes" {
  template = Template { ..usurping, effects: usurping.effects + [removes(Tie.rules, ["K"])] }
  expect estates([], [template]) fails :flawed_template(:usurps, :adds_what_it_removes)
}
