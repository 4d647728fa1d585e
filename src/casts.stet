// Finds who could fill a template in a chronicle, by setting up a search of its present facts.

part of history

// Returns every way to fill a template's roles that `record` would accept on a date, which is the
// chronicle's by default. Three roles that anybody can fill have about n³ casts among n characters,
// so use `draw_cast` if one will do.
pub fn Chronicle.casts(self, kind: Kind, date: Int? = none) -> List<Cast> {
  claim every cast: Cast {
    if @accepts(kind, cast, date else @date) { result.has(cast) }
  }

  claim every cast in result { @accepts(kind, cast, date else @date) }
  claim result.all_distinct(cast => cast)

  chosen = date else @date
  template = @world.templates.get(kind) else return []
  if chosen < @date { return [] }
  @casting(kind, template.conditions, Period.only(chosen)).every_cast()
}

// Returns one of the `casts` at random, or none if there are none.
pub fn Chronicle.draw_cast(self, edit rng: random.Rng, kind: Kind, date: Int? = none) -> Cast? {
  claim if result is some(cast) {
    @accepts(kind, cast, date else @date)
  } else {
    every cast: Cast { not @accepts(kind, cast, date else @date) }
  }

  chosen = date else @date
  template = try @world.templates.get(kind)
  if chosen < @date { return none }
  @draw_on(edit rng, kind, template.conditions, chosen)
}

fn Chronicle.draw_on(
  self,
  edit rng: random.Rng,
  kind: Kind,
  conditions: [Condition<Relation>],
  date: i128,
) -> Cast? {
  proved require @can_search(kind, conditions)
  claim if result is some(cast) {
    is_possible(@world, @events, kind, cast)
      and is_timely(@world, @start_date, @events, kind, cast, date)
  } else {
    conditions != @world.templates[kind].conditions or not @can_cast(kind, date)
  }

  @casting(kind, conditions, Period.only(date)).draw(edit rng)
}

// These are a template's own conditions, and perhaps some more about its roles.
spec fn Chronicle.can_search(self, kind: Kind, conditions: [Condition<Relation>]) -> Bool {
  @world.templates.get(kind) is some(template)
    and (every condition in template.conditions { conditions.has(condition) })
    and every condition in conditions { condition.is_within(template.roles) }
}

fn Chronicle.casting(
  self,
  kind: Kind,
  conditions: [Condition<Relation>],
  period: Period,
) -> Casting<Relation> {
  proved require @can_search(kind, conditions)
  claim result.is_sound()
  claim every cast: Cast {
    if result.allows(cast) {
      is_possible(@world, @events, kind, cast)
        and (every condition in conditions { @timing.keeps(condition, cast, period) })
        and if period.first == period.last {
          is_timely(@world, @start_date, @events, kind, cast, period.first)
        }
    }
  } by {
    if period.first == period.last { @judges_limits(kind, cast, period, period.first) }
  }

  claim every cast: Cast {
    every date: i128 {
      if conditions == @world.templates[kind].conditions
          and period.has(date)
          and is_possible(@world, @events, kind, cast)
          and is_timely(@world, @start_date, @events, kind, cast, date) {
        result.allows(cast)
      }
    }
  } by {
    @judges_limits(kind, cast, period, date)
  }

  Casting {
    roles: @world.templates[kind].roles,
    conditions,
    characters: @world.characters,
    facts: @present,
    timing: @timing,
    period,
  }
}
