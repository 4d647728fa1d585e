import chronicles { World, WorldError }
import ./support/court { Deed, Tie, alive, court, guards }
import ./support/helpers { act }

test "a starting fact has the age that it's given, or 0" {
  world = court([(alive("Ann"), 50), (alive("Ann"), 50)], [alive("Bo")]).world
  expect world.starting_age(alive("Ann")) == 50 and world.starting_age(alive("Bo")) == 0
}

test "an age is for a starting fact, which can't have two" {
  expect court([(alive("Ann"), 50), (alive("Ann"), 51)]) fails :two_ages(:alive, ["Ann"])
  expect World<Deed, Tie>.new(["Ann", "Bo"], [alive("Ann")], [], ages: [
    (alive("Bo"), 0),
  ]) fails :age_without_fact(:alive, ["Bo"])
  expect "{WorldError<Deed, Tie>.two_ages(:alive, ["Ann"])}"
    == "alive(Ann) is given two different ages"
  expect "{WorldError<Deed, Tie>.age_without_fact(:guards, ["Bo", "Cy"])}"
    == "guards(Bo, Cy) is given an age, but isn't a starting fact"
}

test "starting matters are listed oldest first, until they're opened afresh" {
  var chronicle =
    court([(guards("Ann"), 3), (guards("Bo"), each(9, Int.max_value()))], [guards("Cy")])
  expect chronicle.open_matters().map(matter => matter.fact)
    == [guards("Bo"), guards("Ann"), guards("Cy")]

  act(edit chronicle, :leaves, ["Bo"], date: 1200)
  act(edit chronicle, :swears, ["Bo"], date: 1200)
  expect chronicle.open_matters().map(matter => matter.fact)
    == [guards("Ann"), guards("Cy"), guards("Bo")]
}
