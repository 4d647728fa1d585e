// A removes of anyone mustn't cost more for coming late in a history, nor the square of the facts
// that it ends. If it did, these would run out of time.

import random
import ../support/estates { dying, estates, free_lending, jubilee, owes }
import ../support/helpers { act, numbered }

test "a death is quick among many debts of others" {
  names = numbered("person", 60_000)
  var chronicle = estates(names: names)
  for at in 0..names.size - 1 {
    act(edit chronicle, :lends, [names[at], names[at + 1]], date: 1200)
  }

  for name in names[1..] { act(edit chronicle, :dies, [name], date: 1200) }
  expect chronicle.open_matters().is_empty()
}

test "one event ends a great many debts, and they cost later events nothing" {
  debtors = numbered("person", 150_000)
  debts = debtors.map(name => owes(name, "Ann"))
  var chronicle = estates(debts, names: debtors + ["Ann", "Bo"])
  act(edit chronicle, :dies, ["Ann"], date: 1200)
  expect chronicle.events[0].settled.size == debts.size

  for _ in 0..30_000 {
    act(edit chronicle, :lends, ["Ann", "Bo"], date: chronicle.date)
    act(edit chronicle, :jubilee, date: chronicle.date)
    act(edit chronicle, :feasts, ["Ann"], date: chronicle.date + 5)
  }

  last = chronicle.events.size - 1
  expect chronicle.thread(last).map(event => event.id) == [0, last - 1, last]
}

test "a long history of loans, deaths and jubilees is quick to grow" {
  var chronicle = estates([], [free_lending, dying, jubilee], numbered("person", 20))
  var rng = random.new(1)
  expect chronicle.grow(edit rng, 100_000) == 100_000
}
