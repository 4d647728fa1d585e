// Facts, and the patterns that stand for them in a template.

// Something that's true of some characters, in order, such as that Ann owes Bo. `Relation` is the
// caller's own type. A fact with no characters is about the whole world.
pub data Fact<Relation: Key + Copy + Owned> { relation: Relation, characters: List<Text> }

pub spec fn Fact.is_about(self, characters: Set<Text>) -> Bool {
  every name in @characters { characters.has(name) }
}

// A length of time, in the unit of the dates.
pub type Span = Int where it >= 0

// A fact that has roles in place of characters.
pub data Pattern<Relation: Key + Copy + Owned> {
  relation: Relation,
  roles: List<Text>,

  // The limits of a `holds`, and then of a `lacks`. They aren't cases of Condition, since a new
  // case would break each caller that matches on one.
  min_age: Span = 0,
  max_age: Span? = none,
  wait: Span = 0,
}

pub fn Pattern.has_limits(self) -> Bool {
  claim result != @is_timeless()

  @min_age > 0 or @max_age is not none or @wait > 0
}

pub spec fn Pattern.is_timeless(self) -> Bool { @min_age == 0 and @max_age is none and @wait == 0 }

// The character who fills each role, by the role's name.
pub type Cast = Map<Text, Text>

// In a condition or a `removes`, this stands in place of a role, and matches every character.
pub const anyone = "*"

// Whether the pattern stands for this fact. A role that the cast leaves unfilled matches every
// character, and no cast fills `anyone`.
pub fn Pattern.matches(self, cast: Cast, fact: Fact<Relation>) -> Bool {
  claim result == @describes(cast, fact)

  if @relation != fact.relation or @roles.size != fact.characters.size { return false }
  for place, role in @roles {
    if cast.get(role) is some(character) and character != fact.characters[place] { return false }
  }

  true
}

pub spec fn Pattern.describes(self, cast: Cast, fact: Fact<Relation>) -> Bool {
  @relation == fact.relation
    and @roles.size == fact.characters.size
    and every place, role in @roles {
      if cast.get(role) is some(character) { character == fact.characters[place] }
    }
}

// Returns the one fact that the pattern stands for, or none if a role is unfilled.
pub fn Pattern.filled_by(self, cast: Cast) -> Fact<Relation>? {
  claim (result is not none) == @roles.all(role => cast.has(role))
  claim if result is some(filled) {
    every fact: Fact<Relation> { @describes(cast, fact) == (fact == filled) }
  }

  if not @roles.all(role => cast.has(role)) { return none }
  Fact { relation: @relation, characters: @roles.map(role => cast[role]) }
}
