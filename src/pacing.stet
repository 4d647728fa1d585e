// Decides how likely each kind of event is, and how far apart events fall.

import ./templates { Condition }
import ./worlds { World }

pub const default_urgency = 3

pub data Pacing {
  // The time from one event to the next is drawn evenly from this range, which includes both ends.
  min_gap: Size = 1,
  max_gap: Size = 1,

  // A template gains this many times its weight for each of its effects that could settle an open
  // matter. At 0, matters get no favor.
  urgency: Size = default_urgency,
} where min_gap <= max_gap

// One way to pick the next event: a template, and the conditions to cast it under.
pub data Prospect<Kind: Key + Copy + Owned, Relation: Key + Copy + Owned> {
  kind: Kind,
  conditions: List<Condition<Relation>>,
  weight: F64,
}

// Each template is a prospect as it stands. It's one again for each matter that it removes, with
// the further condition that the matter is open. That favors the very casts that would settle
// something, and not just their template.
pub fn prospects_in<Kind: Key + Copy + Owned, Relation: Key + Copy + Owned>(
  world: World<Kind, Relation>,
  urgency: Size,
) -> List<Prospect<Kind, Relation>> {
  var prospects = List<Prospect<Kind, Relation>>()
  for kind, template in world.templates {
    weight = F64(template.weight)
    prospects.push(Prospect { kind, conditions: template.conditions, weight })
    for effect in template.effects {
      if effect is :removes(pattern) and world.matters.has(pattern.relation) {
        conditions = template.conditions + [:holds(pattern)]
        prospects.push(Prospect { kind, conditions, weight: weight * F64(urgency) })
      }
    }
  }

  prospects
}
