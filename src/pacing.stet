// Decides how likely each kind of event is, and how far apart events fall.

import ./templates { Condition, Template }
import ./worlds { World }

pub const default_urgency = 3

pub data Pacing {
  // The time from one event to the next is drawn evenly from this range, which includes both ends.
  // If nothing can happen on that date, it's the shortest time from `min_gap` up that lets
  // something.
  min_gap: Size = 1,
  max_gap: Size = 1,

  // A template gains this many times its weight for each of its effects that could settle an open
  // matter. At 0, matters get no favor.
  urgency: Size = default_urgency,
} where min_gap <= max_gap

// The smallest and the largest time from one event to the next.
internal data Gaps { min: Size, max: Size }

internal fn Pacing.gaps(self) -> Gaps { Gaps { min: @min_gap, max: @max_gap } }

// One way to pick the next event: a template, and the conditions to cast it under.
pub data Prospect<Kind: Key + Copy + Owned, Relation: Key + Copy + Owned> {
  kind: Kind,
  conditions: List<Condition<Relation>>,
  weight: F64,
}

pub fn prospects_in<Kind: Key + Copy + Owned, Relation: Key + Copy + Owned>(
  world: World<Kind, Relation>,
  urgency: Size,
) -> List<Prospect<Kind, Relation>> {
  claim are_prospects_in(world, result)

  var prospects = List<Prospect<Kind, Relation>>()
  for _, template in world.templates {
    invariant every done, earlier in world.templates {
      _rest.has(done) or is_offered(earlier, prospects)
    }

    prospects.append(prospects_for(template, world.matters, urgency))
  }

  prospects
}

// A template is a prospect as it stands. It's one again for each matter that it removes, with
// the further condition that the matter is open. That favors the very casts that would settle
// something, and not just their template.
fn prospects_for<Kind: Key + Copy + Owned, Relation: Key + Copy + Owned>(
  template: Template<Kind, Relation>,
  matters: Set<Relation>,
  urgency: Size,
) -> List<Prospect<Kind, Relation>> {
  proved require template.is_sound()
  claim is_offered(template, result)
  claim every prospect in result { prospect.follows(template) }

  kind = template.kind
  weight = F64(template.weight)
  var prospects: List<Prospect<Kind, Relation>> = [
    Prospect { kind, conditions: template.conditions, weight },
  ]
  for effect in template.effects {
    if effect is :removes(pattern) and matters.has(pattern.relation) {
      conditions = template.conditions + [:holds(pattern)]
      prospects.push(Prospect { kind, conditions, weight: weight * F64(urgency) })
    }
  }

  prospects
}

pub spec fn are_prospects_in<Kind: Key + Copy + Owned, Relation: Key + Copy + Owned>(
  world: World<Kind, Relation>,
  prospects: [Prospect<Kind, Relation>],
) -> Bool {
  (every _, template in world.templates { is_offered(template, prospects) })
    and every prospect in prospects { prospect.is_from(world) }
}

// If the template has a weight, it can be picked with no further condition.
spec fn is_offered<Kind: Key + Copy + Owned, Relation: Key + Copy + Owned>(
  template: Template<Kind, Relation>,
  prospects: [Prospect<Kind, Relation>],
) -> Bool {
  template.weight == 0 or any prospect in prospects {
    prospect.kind == template.kind
      and prospect.conditions == template.conditions
      and prospect.weight > 0.0
  }
}

spec fn Prospect.is_from(self, world: World<Kind, Relation>) -> Bool {
  world.templates.get(@kind) is some(template) and @follows(template)
}

// It keeps the template's conditions, and can be picked only if the template has a weight.
spec fn Prospect.follows(self, template: Template<Kind, Relation>) -> Bool {
  @kind == template.kind
    and (every condition in template.conditions { @conditions.has(condition) })
    and (every condition in @conditions { condition.is_within(template.roles) })
    and if @weight > 0.0 { template.weight > 0 }
}
