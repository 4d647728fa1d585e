type Name = ann | bo | cy
type Date = Int where 0 <= it < 5
data Change { is_added: Bool, date: Date, names: (Name, Name, Name) }

test "the facts of a period are those that a plain list gives" (
  changes: List<Change>,
  first: Name?,
  second: Name?,
  from: Date,
  to: Date,
) {
  var ages = Ages<Int>.new(), model = List<(Int, Int, List<Text>)>(), cast = Map<Text, Text>()
  if first is some(name) { cast["first"] = name.name }
  if second is some(name) { cast["second"] = name.name }
  pattern = Pattern<Int> { relation: 0, roles: ["first", "second", "third"] }
  period = Period { first: from, last: to }
  for event, change in changes {
    (a, b, c) = change.names
    fact = Fact<Int> { relation: 0, characters: [a.name, b.name, c.name] }
    if change.is_added {
      ages.add(fact, change.date, event)
      if not model.any(row => row.2 == fact.characters) {
        model.push((change.date, event, fact.characters))
      }
    } else {
      ages.remove(fact)
      model.retain(row => row.2 != fact.characters)
    }

    expected = model.sorted().filter(((date, _, names)) => {
      from <= date <= to
        and not (first is some(name) and name.name != names[0])
        and not (second is some(name) and name.name != names[1])
    })

    expect ages.oldest(pattern, cast, period)?.since == expected.first()?.1
    expect ages.characters_in(2, pattern, cast, period, 27) == expected.map(row => copy row.2[2])
    if not expected.is_empty() {
      expect ages.characters_in(2, pattern, cast, period, expected.size - 1) is none
    }
  }
}
