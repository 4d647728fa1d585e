type Id = Int where 0 <= it < 10
type Step = deadline(Bool, Id) | ending(Bool, Id)

fn query_of(relation: Bool) -> Query<Bool> { Query { relation, characters: [none] } }

test "an ending is due once its fact has a later deadline, in any order" (steps: List<Step>) {
  var obstacles = Obstacles<Bool>.new(), due = List<Size>()
  for step in steps {
    match step {
      :deadline(relation, id) => obstacles.add_deadlines([(query_of(relation), Size(id))], edit due)
      :ending(relation, id) => obstacles.add_endings([(query_of(relation), Size(id))], edit due)
    }
  }

  var expected = List<Size>()
  for step in steps {
    :ending(relation, ending) = step else continue
    if steps.any(other => other is :deadline(watched, id) and watched == relation and id > ending) {
      expected.push(ending)
    }
  }

  expect due.sorted() == expected.sorted()
}
