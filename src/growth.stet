// Finds what could happen next in a chronicle, and picks what does.

part of history

// The next event's date wouldn't fit in an Int.
pub data CalendarEnds {}

CalendarEnds is Shown {
  fn text(self) -> Text { "the next event would fall after the last possible date" }
}

// Adds `count` random events, or fewer if nothing more can happen, and returns how many it added.
// If it fails, the events that it has added so far are kept.
pub fn Chronicle.grow(
  edit self,
  edit rng: random.Rng,
  count: Size,
  pacing: Pacing = Pacing {},
) -> Size fails CalendarEnds {
  claim old @events.size <= @events.size <= old @events.size + count
  claim identical(@events[..old @events.size], old @events) and identical(@world, old @world)
  claim if succeeds { result == @events.size - old @events.size }

  // It stops early only when nothing can happen, and never picks a template that has no weight.
  claim if succeeds and result < count { nothing_can_happen(@world, @events) }
  claim every id in old @events.size..@events.size { @world.templates[@events[id].kind].weight > 0 }

  // Each new event comes one of the pacing's gaps after the last, and it fails only if one of those
  // gaps wouldn't fit.
  claim every id in old @events.size..@events.size {
    previous = if id == old @events.size { old @date } else { @events[id - 1].date }
    pacing.min_gap <= @events[id].date - previous <= pacing.max_gap
  }

  claim @date
    == if @events.size == old @events.size { old @date } else { @events[@events.size - 1].date }
  claim if fails { @date + pacing.max_gap > Int.max_value() }

  // A history that's over needs no more dates.
  claim if fails { not nothing_can_happen(@world, @events) }

  prospects = prospects_in(@world, pacing.urgency)
  for added in 0..count {
    date = @date.checked_add(rng.between(pacing.min_gap, pacing.max_gap)) else {
      if @is_over(edit rng) { return added }
      fail CalendarEnds {}
    }

    if @record_one_of(edit rng, prospects, date) is none { return added }
  }

  count
}

fn Chronicle.is_over(self, edit rng: random.Rng) -> Bool {
  claim result == nothing_can_happen(@world, @events)

  for kind, template in @world.templates {
    if template.weight > 0 and @draw_cast(edit rng, kind) is not none { return false }
  }

  true
}

// Adds one random event on a date that the caller chooses. Returns its id, or none if nothing can
// happen. `urgency` is as in `Pacing`.
pub fn Chronicle.step(
  edit self,
  edit rng: random.Rng,
  date: Int,
  urgency: Size = default_urgency,
) -> Size? fails Refusal {
  claim fails == (date < old @date)
  claim if succeeds and result is some(id) {
    id == old @events.size and @events.size == id + 1 and @events[id].date == date and @date == date
  } else {
    identical(self, old self)
  }

  claim identical(@events[..old @events.size], old @events) and identical(@world, old @world)

  // As in `grow`, it gives up only when nothing can happen, and picks only what has a weight.
  claim if succeeds { (result is none) == nothing_can_happen(@world, old @events) }
  claim if succeeds and result is some(id) { @world.templates[@events[id].kind].weight > 0 }

  if date < @date { fail :date_is_past }
  @record_one_of(edit rng, prospects_in(@world, urgency), date)
}

// Draws prospects until one can be cast. That gives the same odds as first finding all those that
// can, and searches far fewer.
fn Chronicle.record_one_of(
  edit self,
  edit rng: random.Rng,
  prospects: [Prospect<Kind, Relation>],
  date: Int,
) -> Size? {
  proved require are_prospects_in(@world, prospects)
  claim if result is some(id) {
    id == old @events.size and @events.size == id + 1 and @events[id].date == date and @date == date
  } else {
    identical(self, old self)
  }

  claim identical(@events[..old @events.size], old @events) and identical(@world, old @world)
  claim if result is none { nothing_can_happen(@world, @events) }
  claim if result is some(id) { @world.templates[@events[id].kind].weight > 0 }

  var weights = prospects.map(prospect => prospect.weight)
  while weights.any(weight => weight > 0.0) {
    decreases weights.count(weight => weight > 0.0)  // No prospect is drawn twice.
    invariant identical(self, old self) and weights.size == prospects.size
    invariant every at, prospect in prospects {
      if weights[at] > 0.0 { prospect.weight > 0.0 }
    }

    invariant every at, prospect in prospects {
      if prospect.weight > 0.0
          and not (weights[at] > 0.0)
          and prospect.conditions == @world.templates[prospect.kind].conditions {
        every cast: Cast { not is_possible(@world, @events, prospect.kind, cast) }
      }
    }

    at = rng.weighted(weights) else panic("one of the weights is positive, and their sum is finite")
    prospect = prospects[at]
    roles = @world.templates[prospect.kind].roles
    if @casting(roles, prospect.conditions, Period.only(date)).draw(edit rng) is some(cast) {
      // This shows that `record` accepts the cast, and that the panic is never reached.
      prove is_possible(@world, @events, prospect.kind, cast)
      return @record(date, prospect.kind, cast) catch _ { panic("a cast that was found is valid") }
    }

    weights[at] = 0.0
  }

  none
}

// Returns every way to fill a template's roles that `record` would accept on a date, which is the
// chronicle's by default. Three roles that anybody can fill have about n³ casts among n characters,
// so use `draw_cast` if one will do.
pub fn Chronicle.casts(self, kind: Kind, date: Int? = none) -> List<Cast> {
  claim every cast: Cast {
    if @accepts(kind, cast, date else @date) { result.has(cast) }
  }

  claim every cast in result { @accepts(kind, cast, date else @date) }
  claim result.all_distinct(cast => cast)

  casting = @casting_on(kind, date else @date) else return []
  casting.every_cast()
}

// Returns one of the `casts` at random, or none if there are none.
pub fn Chronicle.draw_cast(self, edit rng: random.Rng, kind: Kind, date: Int? = none) -> Cast? {
  claim if result is some(cast) {
    @accepts(kind, cast, date else @date)
  } else {
    every cast: Cast { not @accepts(kind, cast, date else @date) }
  }

  casting = try @casting_on(kind, date else @date)
  casting.draw(edit rng)
}

// Returns none if the world has no such template, or the date is past.
fn Chronicle.casting_on(self, kind: Kind, date: i128) -> Casting<Relation>? {
  if date < @date { return none }
  template = try @world.templates.get(kind)
  @casting(template.roles, template.conditions, Period.only(date))
}

fn Chronicle.casting(
  self,
  roles: [Text],
  conditions: [Condition<Relation>],
  period: Period,
) -> Casting<Relation> {
  Casting {
    roles,
    conditions,
    characters: @world.characters,
    facts: @present,
    timing: @timing,
    period,
  }
}
