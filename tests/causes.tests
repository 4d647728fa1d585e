import chronicles { Chronicle, fact }
import ./support/helpers { act }
import ./support/village { feuding, village }

test "a cause is the event that made a fact true, or that ended one" {
  var chronicle = Chronicle.new(village())
  act(edit chronicle, :lends, ["Ann", "Bo"])
  act(edit chronicle, :prospers, ["Bo"])
  act(edit chronicle, :prospers, ["Bo"])  // Bo was rich already, so this makes nothing possible.
  act(edit chronicle, :repays, ["Bo", "Ann"])
  act(edit chronicle, :lends, ["Ann", "Bo"])
  act(edit chronicle, :prospers, ["Bo"])
  act(edit chronicle, :repays, ["Bo", "Ann"])
  expect chronicle.events.map(event => event.causes) == [[], [], [], [1, 0], [3], [], [5, 4]]
}

test "if several facts would do, the cause is what added the oldest" {
  var chronicle = Chronicle.new(village(feuding))
  act(edit chronicle, :insults, ["Ann", "Bo"])
  act(edit chronicle, :insults, ["Ann", "Cy"])
  act(edit chronicle, :prospers, ["Ann"])
  act(edit chronicle, :weds, ["Ann", "Bo"])
  act(edit chronicle, :prospers, ["Ann"])
  expect chronicle.events[2].causes == [0] and chronicle.events[4].causes == [1]
}

test "what was possible from the start has no cause" {
  var chronicle = Chronicle.new(village(feuding, [fact(:grudge, ["Ann", "Bo"])]))
  act(edit chronicle, :insults, ["Ann", "Cy"])
  act(edit chronicle, :prospers, ["Ann"])
  expect chronicle.events[1].causes.is_empty()
}

test "if several facts stood in the way, the cause is what removed the last" {
  var chronicle =
    Chronicle.new(village(feuding, [fact(:grudge, ["Ann", "Bo"]), fact(:grudge, ["Cy", "Bo"])]))
  act(edit chronicle, :weds, ["Cy", "Bo"])
  act(edit chronicle, :weds, ["Ann", "Bo"])
  act(edit chronicle, :weds, ["Ann", "Cy"])
  act(edit chronicle, :feasts)
  expect chronicle.events[3].causes == [1]
}
