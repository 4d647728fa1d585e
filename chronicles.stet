// Grows a history by casting characters into event templates whose effects enable later events, and
// extracts the causal thread behind any outcome.

pub module

import ./src/facts

pub type Fact<Relation> = facts.Fact<Relation>
pub type Pattern<Relation> = facts.Pattern<Relation>
pub type Cast = facts.Cast

// In a condition, this stands in place of a role, and matches every character.
pub const anyone: Str = facts.anyone

// Makes a fact, as in `fact(:owes, ["Ann", "Bo"])`.
pub fn fact<Relation: Key + Copy + Owned>(
  take relation: Relation,
  take characters: List<Text>,
) -> Fact<Relation> {
  Fact { relation, characters }
}
