// Grows a history by casting characters into event templates whose effects enable later events, and
// extracts the causal thread behind any outcome.

pub module

import ./src/events
import ./src/facts
import ./src/history
import ./src/pacing
import ./src/refusals
import ./src/templates
import ./src/worlds

pub type Fact<Relation> = facts.Fact<Relation>
pub type Pattern<Relation> = facts.Pattern<Relation>
pub type Cast = facts.Cast
pub type Span = facts.Span
pub type Condition<Relation> = templates.Condition<Relation>
pub type Effect<Relation> = templates.Effect<Relation>
pub type Template<Kind, Relation> = templates.Template<Kind, Relation>
pub type Flaw = templates.Flaw
pub type World<Kind, Relation> = worlds.World<Kind, Relation>
pub type WorldError<Kind, Relation> = worlds.WorldError<Kind, Relation>
pub type Event<Kind, Relation> = events.Event<Kind, Relation>
pub type Matter<Relation> = events.Matter<Relation>
pub type Chronicle<Kind, Relation> = history.Chronicle<Kind, Relation>
pub type Refusal = refusals.Refusal
pub type CalendarEnds = history.CalendarEnds
pub type Pacing = pacing.Pacing

// In a condition or a `removes`, this stands in place of a role, and matches every character.
pub const anyone: Str = facts.anyone

// Makes a fact, as in `fact(:owes, ["Ann", "Bo"])`.
pub fn fact<Relation: Key + Copy + Owned>(
  take relation: Relation,
  take characters: List<Text>,
) -> Fact<Relation> {
  Fact { relation, characters }
}

// The condition that a fact is true, as in `holds(:owes, ["debtor", "lender"])`. The fact's age may
// be limited, as in `holds(:alive, ["heir"], min_age: 16, max_age: 60)`, which includes both ends.
pub fn holds<Relation: Key + Copy + Owned>(
  take relation: Relation,
  take roles: List<Text>,
  min_age: Span = 0,
  max_age: Span? = none,
) -> Condition<Relation> {
  :holds(Pattern { relation, roles, min_age, max_age })
}

// The condition that no such fact is true, as in `lacks(:married, ["bride", anyone])`. With a
// wait, the last removal of one has to be at least that long ago.
pub fn lacks<Relation: Key + Copy + Owned>(
  take relation: Relation,
  take roles: List<Text>,
  wait: Span = 0,
) -> Condition<Relation> {
  :lacks(Pattern { relation, roles, wait })
}

// The effect of making a fact true. If the fact is a matter, this opens it.
pub fn adds<Relation: Key + Copy + Owned>(
  take relation: Relation,
  take roles: List<Text>,
) -> Effect<Relation> {
  :adds(Pattern { relation, roles })
}

// The effect of ending a fact, or every one that matches, as in `removes(:owes, ["heir", anyone])`.
// If a fact is a matter, this settles it.
pub fn removes<Relation: Key + Copy + Owned>(
  take relation: Relation,
  take roles: List<Text>,
) -> Effect<Relation> {
  :removes(Pattern { relation, roles })
}

// Returns the facts that are true after these events. Pass the first few of a chronicle's events to
// see the world as it was then.
pub fn replay<Kind: Key + Copy + Owned, Relation: Key + Copy + Owned>(
  world: World<Kind, Relation>,
  past: [Event<Kind, Relation>],
) -> Set<Fact<Relation>> {
  claim every sought: Fact<Relation> {
    result.has(sought) == events.is_true_after(world.starting_facts, past, sought)
  }

  events.replay(world.starting_facts, past)
}
