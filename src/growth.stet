// Finds what could happen next in a chronicle.

part of history

// Returns every way to fill a template's roles now. Three roles that anybody can fill have about n³
// casts among n characters, so use `draw_cast` if one will do.
pub fn Chronicle.casts(self, kind: Kind) -> List<Cast> {
  template = @world.templates.get(kind) else return []
  @casting(template.roles, template.conditions).every_cast()
}

// Returns one of the `casts` at random, or none if there are none.
pub fn Chronicle.draw_cast(self, edit rng: random.Rng, kind: Kind) -> Cast? {
  template = try @world.templates.get(kind)
  @casting(template.roles, template.conditions).draw(edit rng)
}

fn Chronicle.casting(self, roles: [Text], conditions: [Condition<Relation>]) -> Casting<Relation> {
  Casting { roles, conditions, characters: @world.characters, facts: @present }
}
