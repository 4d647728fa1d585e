// Why an event can't be recorded, and the check that its cast fills the roles properly.

import ./facts { Cast }
import ./templates { Template }

// Why an event can't be recorded.
pub type Refusal =
  | date_is_past
  | unknown_kind
  | unfilled_role(Text)
  | unknown_role(Text)
  | unknown_character(Text)
  | fills_two_roles(Text)
  | unmet_condition(Size)  // Its position in the template's conditions.

Refusal is Shown {
  fn text(self) -> Text {
    match self {
      :date_is_past => "the chronicle has already passed that date"
      :unknown_kind => "the world has no template for that kind of event"
      :unfilled_role(role) => "nobody fills the role \"{role}\""
      :unknown_role(role) => "the template has no role \"{role}\""
      :unknown_character(name) => "\"{name}\" isn't a character"
      :fills_two_roles(name) => "\"{name}\" fills two roles"
      :unmet_condition(at) => "the template's conditions[{at}] doesn't hold"
    }
  }
}

pub fn check_cast<Kind: Key + Copy + Owned, Relation: Key + Copy + Owned>(
  template: Template<Kind, Relation>,
  cast: Cast,
  characters: Set<Text>,
) fails Refusal {
  claim succeeds == template.is_filled(cast, characters)

  for role, character in cast {
    if not template.roles.has(role) { fail :unknown_role(role) }
    if not characters.has(character) { fail :unknown_character(character) }
    if cast.any((other_role, other) => other == character and other_role != role) {
      fail :fills_two_roles(character)
    }
  }

  for role in template.roles {
    if not cast.has(role) { fail :unfilled_role(role) }
  }
}
