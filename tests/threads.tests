import chronicles { Chronicle, fact }
import ./support/helpers { act }
import ./support/village { Deed, Tie, village }

fn two_loans() -> Chronicle<Deed, Tie> {
  var chronicle = Chronicle.new(village())
  act(edit chronicle, :lends, ["Ann", "Bo"])
  act(edit chronicle, :prospers, ["Cy"])
  act(edit chronicle, :prospers, ["Bo"])
  act(edit chronicle, :repays, ["Bo", "Ann"])
  act(edit chronicle, :lends, ["Cy", "Ann"])
  act(edit chronicle, :lends, ["Ann", "Bo"])
  chronicle
}

test "a thread follows causes all the way back, and leaves out the rest" {
  chronicle = two_loans()
  expect chronicle.thread(5).map(event => event.id) == [0, 2, 3, 5]
  expect chronicle.thread(4).map(event => event.kind) == [:prospers, :lends]
  expect chronicle.thread(0) == [chronicle.events[0]]
}

test "a fact is explained by the event that last changed it" {
  chronicle = two_loans()
  expect chronicle.explain(fact(:owes, ["Bo", "Ann"])) == chronicle.thread(5)
  expect chronicle.explain(fact(:rich, ["Bo"])) == chronicle.thread(3)
}

test "a fact that never changed has no thread" {
  expect two_loans().explain(each(fact(:rich, ["Ann"]), fact(:owes, ["Cy", "Bo"]))).is_empty()
}
