import chronicles { Cast, Chronicle, Refusal, Template, fact, replay }
import ./support/helpers { act }
import ./support/village { prospering, village }

test "an event changes the facts, and a replay follows it" {
  var chronicle = Chronicle.new(village(), 1200)
  act(edit chronicle, :lends, ["Ann", "Bo"])
  act(edit chronicle, :prospers, ["Bo"])
  act(edit chronicle, :repays, ["Bo", "Ann"])

  expect chronicle.events.map(event => event.date) == [1201, 1202, 1203]
  expect chronicle.events[0].cast["debtor"] == "Bo"
  expect chronicle.events[0].added == [fact(:owes, ["Bo", "Ann"])]
  expect chronicle.events[2].removed == [fact(:owes, ["Bo", "Ann"]), fact(:rich, ["Bo"])]
  expect chronicle.facts().keys() == [fact(:rich, ["Ann"])]
  expect replay(chronicle.world, chronicle.events) == chronicle.facts()
  expect replay(chronicle.world, chronicle.events[..1]).keys()
    == [fact(:rich, ["Ann"]), fact(:owes, ["Bo", "Ann"])]
}

test "an event lists only what it really changed, and lists that once" {
  twice = Template { ..prospering, effects: prospering.effects + prospering.effects }
  var chronicle = Chronicle.new(village([twice]))
  act(edit chronicle, :prospers, ["Ann"])
  act(edit chronicle, :prospers, ["Bo"])
  expect chronicle.events.map(event => event.added.size) == [0, 1]
}

test "an event that breaks a rule is refused, and changes nothing" {
  var chronicle = Chronicle.new(village(), 10)
  ann: Cast = Map.of_pairs([("farmer", "Ann")])
  expect chronicle.record(9, :prospers, ann) fails :date_is_past
  expect chronicle.record(10, :weds, ann) fails :unknown_kind
  expect chronicle.record(10, :lends, ann) fails :unknown_role("farmer")
  expect act(edit chronicle, :lends, ["Ann"]) fails :unfilled_role("debtor")
  expect act(edit chronicle, :lends, ["Ann", "Di"]) fails :unknown_character("Di")
  expect act(edit chronicle, :lends, ["Ann", "Ann"]) fails :fills_two_roles("Ann")
  expect act(edit chronicle, :lends, ["Bo", "Cy"]) fails :unmet_condition(0)
  expect chronicle.events.is_empty() and chronicle.date == 10 and chronicle.facts().size == 1
}

test "a refusal is put into words" {
  expect "{Refusal.date_is_past}" == "the chronicle has already passed that date"
  expect "{Refusal.unknown_kind}" == "the world has no template for that kind of event"
  expect "{Refusal.unfilled_role("debtor")}" == `nobody fills the role "debtor"`
  expect "{Refusal.unknown_role("farmer")}" == `the template has no role "farmer"`
  expect "{Refusal.unknown_character("Di")}" == `"Di" isn't a character`
  expect "{Refusal.fills_two_roles("Ann")}" == `"Ann" fills two roles`
  expect "{Refusal.unmet_condition(1)}" == "the template's conditions[1] doesn't hold"
}

test "a debt to anyone rules out another loan" {
  var chronicle = Chronicle.new(village(facts: [fact(:rich, ["Ann"]), fact(:owes, ["Bo", "Cy"])]))
  expect act(edit chronicle, :lends, ["Ann", "Bo"]) fails :unmet_condition(1)
  act(edit chronicle, :lends, ["Ann", "Cy"])
}

test "events may share a date, which may be any number" {
  date = each(Int.min_value(), -300, Int.max_value())
  var chronicle = Chronicle.new(village(), date)
  expect chronicle.record(date, :prospers, Map.of_pairs([("farmer", "Bo")])) == 0
  expect chronicle.record(date, :prospers, Map.of_pairs([("farmer", "Cy")])) == 1
}
