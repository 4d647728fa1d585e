type Name = ann | bo | cy | di | ed
type Shortlists = List<List<Name>> where it.size <= 6

fn can_all_pick(shortlists: [List<Name>], taken: List<Name>) -> Bool {
  first = shortlists.first() else return true
  first.any(name => not taken.has(name) and can_all_pick(shortlists[1..], taken + [name]))
}

fn as_sets(shortlists: [List<Name>]) -> List<Set<Text>> {
  shortlists.map(names => Set.of(names.map(name => copy name.name)))
}

test "a shortage is spotted just when trying every pick fails" (shortlists: Shortlists) {
  expect has_shortage(as_sets(shortlists)) != can_all_pick(shortlists, [])
}

test "a shortage can be among some of the roles, and run through a chain of them" {
  expect has_shortage(as_sets([[:ann], [:ann, :bo], [:cy, :di, :ed], [:bo, :cy], [:cy]]))
  expect not has_shortage(as_sets([[:ann], [:ann, :bo], [:cy, :di, :ed], [:bo, :cy], [:di]]))
}
