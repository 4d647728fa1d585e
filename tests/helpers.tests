// Helpers that suit any world.

import chronicles { Chronicle }

// Records an event with these characters in its roles, in order. Unless it's given a date, it falls
// a year after the last.
pub fn act<Kind: Key + Copy + Owned, Relation: Key + Copy + Owned>(
  edit chronicle: Chronicle<Kind, Relation>,
  kind: Kind,
  names: List<Text> = [],
  date: Int? = none,
) {
  var cast = Map<Text, Text>()
  for at, name in names { cast[chronicle.world.templates[kind].roles[at]] = name }
  _ = chronicle.record(date else (chronicle.date + 1), kind, cast)
}
