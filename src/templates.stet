// Event templates, and the mistakes that can be found in one by itself.

import ./facts { Cast, Fact, Pattern, anyone }

// `holds` needs some fact that matches its pattern, and `lacks` needs there to be none.
pub type Condition<Relation: Key + Copy + Owned> =
  | holds(Pattern<Relation>)
  | lacks(Pattern<Relation>)

pub fn Condition.pattern(self) -> read Pattern<Relation> {
  match self {
    :holds(pattern) | :lacks(pattern) => pattern
  }
}

pub spec fn Condition.is_within(self, roles: [Text]) -> Bool {
  every role in @pattern().roles { role == anyone or roles.has(role) }
}

// It has only the limits that its kind can have, and some age is within them.
spec fn Condition.has_sound_limits(self) -> Bool {
  match self {
    :holds(pattern) =>
      pattern.wait == 0 and not (pattern.max_age is some(most) and most < pattern.min_age)
    :lacks(pattern) => pattern.min_age == 0 and pattern.max_age is none
  }
}

pub type Effect<Relation: Key + Copy + Owned> = adds(Pattern<Relation>) | removes(Pattern<Relation>)

pub fn Effect.pattern(self) -> read Pattern<Relation> {
  match self {
    :adds(pattern) | :removes(pattern) => pattern
  }
}

// The rule for one kind of event. `Kind` is the caller's own type.
pub data Template<Kind: Key + Copy + Owned, Relation: Key + Copy + Owned> {
  kind: Kind,
  roles: List<Text> = [],
  conditions: List<Condition<Relation>> = [],
  effects: List<Effect<Relation>> = [],

  // How often it's picked, against the other templates that can be cast. At 0, it only happens when
  // the caller records it.
  weight: Size = 1,
}

pub type Flaw =
  | duplicate_role(Text)
  | unknown_role(Text)
  | anyone_as_role
  | anyone_in_effect  // Only an `adds` can have this flaw, since a `removes` may use `anyone`.
  | adds_what_it_removes
  | min_age_above_max
  | misplaced_limit

Flaw is Shown {
  fn text(self) -> Text {
    match self {
      :duplicate_role(role) => "lists the role \"{role}\" twice"
      :unknown_role(role) => "uses the role \"{role}\" without listing it"
      :anyone_as_role => "lists `anyone` as a role"
      :anyone_in_effect => "uses `anyone` in an effect that adds a fact"
      :adds_what_it_removes => "adds and removes the same fact"
      :min_age_above_max => "has a least age above its greatest"
      :misplaced_limit => "has an age outside a `holds`, or a wait outside a `lacks`"
    }
  }
}

pub fn Template.flaw(self) -> Flaw? {
  claim (result is none) == @is_sound()

  if @roles.has(anyone) { return :anyone_as_role }
  for at, role in @roles {
    if @roles[..at].has(role) { return :duplicate_role(role) }
  }

  for condition in @conditions {
    for role in condition.pattern().roles {
      if role != anyone and not @roles.has(role) { return :unknown_role(role) }
    }

    if condition.flaw_in_limits() is some(flaw) { return flaw }
  }

  for effect in @effects {
    if effect.pattern().has_limits() { return :misplaced_limit }
    for role in effect.pattern().roles {
      if role == anyone and effect is :adds(_) { return :anyone_in_effect }
      if role != anyone and not @roles.has(role) { return :unknown_role(role) }
    }

    if effect is :adds(pattern) and @effects.has(:removes(pattern)) { return :adds_what_it_removes }
  }

  none
}

fn Condition.flaw_in_limits(self) -> Flaw? {
  claim (result is none) == @has_sound_limits()

  match self {
    :holds(pattern) if pattern.wait > 0 => :misplaced_limit
    :holds(pattern) if pattern.max_age is some(most) and most < pattern.min_age =>
      :min_age_above_max
    :lacks(pattern) if pattern.min_age > 0 or pattern.max_age is not none => :misplaced_limit
    else => none
  }
}

pub spec fn Template.is_sound(self) -> Bool {
  not @roles.has(anyone)
    and (every at, role in @roles { not @roles[..at].has(role) })
    and (every condition in @conditions {
      condition.is_within(@roles) and condition.has_sound_limits()
    })
    and every effect in @effects {
      (every role in effect.pattern().roles {
        @roles.has(role) or (role == anyone and effect is :removes(_))
      })
        and effect.pattern().is_timeless()
        and not (effect is :adds(pattern) and @effects.has(:removes(pattern)))
    }
}

pub fn Template.patterns(self) -> List<Pattern<Relation>> {
  claim every pattern: Pattern<Relation> { result.has(pattern) == @mentions(pattern) }

  @conditions.map(condition => copy condition.pattern())
    + @effects.map(effect => copy effect.pattern())
}

pub spec fn Template.mentions(self, pattern: Pattern<Relation>) -> Bool {
  (any condition in @conditions { condition.pattern() == pattern })
    or any effect in @effects { effect.pattern() == pattern }
}

pub spec fn Template.adds(self, cast: Cast, fact: Fact<Relation>) -> Bool {
  any effect in @effects { effect is :adds(pattern) and pattern.describes(cast, fact) }
}

pub spec fn Template.removes(self, cast: Cast, fact: Fact<Relation>) -> Bool {
  any effect in @effects {
    effect is :removes(pattern) and pattern.describes(cast, fact)
  }
}

// It has a `removes` for the fact that doesn't use `anyone`.
pub spec fn Template.removes_by_name(self, cast: Cast, fact: Fact<Relation>) -> Bool {
  any effect in @effects {
    effect is :removes(pattern) and not pattern.roles.has(anyone) and pattern.describes(cast, fact)
  }
}

pub spec fn Template.is_filled(self, cast: Cast, characters: Set<Text>) -> Bool {
  fills(cast, @roles, characters)
}

// The cast has just these roles, and a different one of the characters in each.
pub spec fn fills(cast: Cast, roles: [Text], characters: Set<Text>) -> Bool {
  (every role in roles { cast.has(role) })
    and (every role, character in cast { roles.has(role) and characters.has(character) })
    and every role, character in cast {
      every other_role, other in cast { other_role == role or other != character }
    }
}

// Nobody fills two roles, so different patterns without `anyone` give different facts.
pub proof fn never_adds_what_it_removes_by_name<Kind: Key + Copy + Owned, Relation: Key + Copy + Owned>(
  template: Template<Kind, Relation>,
  cast: Cast,
  characters: Set<Text>,
) {
  require template.is_sound(), template.is_filled(cast, characters)
  claim every fact: Fact<Relation> {
    not (template.adds(cast, fact) and template.removes_by_name(cast, fact))
  }
}
