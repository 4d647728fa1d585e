// Helpers that suit any world.

import chronicles { Chronicle, Fact, Pacing, Template, World }
import random

// Records an event with these characters in its roles, in order. Unless it's given a date, it falls
// a year after the last.
pub fn act<Kind: Key + Copy + Owned, Relation: Key + Copy + Owned>(
  edit chronicle: Chronicle<Kind, Relation>,
  kind: Kind,
  names: List<Text> = [],
  date: Int? = none,
) {
  var cast = Map<Text, Text>()
  for at, name in names { cast[chronicle.world.templates[kind].roles[at]] = name }
  _ = chronicle.record(date else (chronicle.date + 1), kind, cast)
}

pub fn numbered(word: Str, count: Size) -> List<Text> { List.filled_by(count, at => "{word} {at}") }

// A chronicle of many characters, who are named by their numbers.
pub fn crowd<Kind: Key + Copy + Owned, Relation: Key + Copy + Owned>(
  size: Size,
  templates: [Template<Kind, Relation>],
  facts: List<Fact<Relation>> = [],
) -> Chronicle<Kind, Relation> {
  Chronicle.new(World.new(List.filled_by(size, at => "{at}"), facts, templates))
}

// The two calls that add a random event.
pub type Call = grow | step

// Adds random events by that call. Steps are the pacing's smallest gap apart.
pub fn add_events<Kind: Key + Copy + Owned, Relation: Key + Copy + Owned>(
  edit chronicle: Chronicle<Kind, Relation>,
  call: Call,
  edit rng: random.Rng,
  count: Size,
  pacing: Pacing,
) {
  match call {
    :grow => _ = chronicle.grow(edit rng, count, pacing)
    :step => for _ in 0..count {
      _ = chronicle.step(edit rng, chronicle.date + pacing.min_gap, pacing.urgency)
    }
  }
}
