type Tie = owes | loves

const debt = Pattern<Tie> { relation: :owes, roles: ["debtor", "lender"] }

test "a filled pattern stands for one fact" {
  cast: Cast = Map.of_pairs([("lender", "Bo"), ("debtor", "Ann")])
  expect debt.filled_by(cast) == Fact<Tie> { relation: :owes, characters: ["Ann", "Bo"] }
  expect debt.matches(cast, Fact { relation: :owes, characters: ["Ann", "Bo"] })
  expect not debt.matches(cast, Fact { relation: :owes, characters: ["Bo", "Ann"] })
  expect not debt.matches(cast, Fact { relation: :loves, characters: ["Ann", "Bo"] })
  expect not debt.matches(cast, Fact { relation: :owes, characters: ["Ann"] })
}

test "an unfilled role matches every character" {
  cast: Cast = Map.of_pairs([("debtor", "Ann")])
  expect debt.filled_by(cast) is none
  expect debt.matches(cast, Fact { relation: :owes, characters: ["Ann", each("Ann", "Bo")] })
  expect not debt.matches(cast, Fact { relation: :owes, characters: ["Cy", "Bo"] })
}
