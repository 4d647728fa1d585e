import ./facts { anyone }

type Tie = owes | loves
type Name = ann | bo | cy
data Change { is_added: Bool, tie: Tie, first: Name, second: Name }

test "matching agrees with a plain list" (
  changes: List<Change>,
  tie: Tie,
  first: Name?,
  second: Name?,
) {
  var set = FactSet<Tie>.new([]), model = List<(Tie, Name, Name)>(), cast = Map<Text, Text>()
  if first is some(name) { cast["first"] = name.name }
  if second is some(name) { cast["second"] = name.name }
  pattern = Pattern<Tie> { relation: tie, roles: ["first", "second"] }
  for change in changes {
    fact = Fact<Tie> { relation: change.tie, characters: [change.first.name, change.second.name] }
    row = (change.tie, change.first, change.second)
    model.retain(other => other != row)
    if change.is_added { model.push(row) }
    if change.is_added { set.add(fact) } else { set.remove(fact) }

    expected = model.any(((t, a, b)) => t == tie and (first else a) == a and (second else b) == b)
    expect set.all.size == model.size
    expect set.meets(:holds(pattern), cast) == expected
    expect set.meets(:lacks(pattern), cast) != expected
  }
}

test "each anyone matches by itself" {
  set = FactSet<Tie>.new([Fact { relation: :owes, characters: ["Ann", "Bo"] }])
  expect set.has_match(Pattern { relation: :owes, roles: [anyone, anyone] }, Map())
}
