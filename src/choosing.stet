// Picks what happens next in a chronicle, and when. Nothing here changes the chronicle.

part of history

// An event that has been picked, and could be recorded next.
data Choice<Kind: Key + Copy + Owned> { date: Int, kind: Kind, cast: Cast }

type Next<Kind: Key + Copy + Owned> = chosen(Choice<Kind>) | past_the_calendar

// Picks an event for the drawn date, or else for the first date from `earliest` on that has one.
fn Chronicle.next_from(
  self,
  edit rng: random.Rng,
  prospects: [Prospect<Kind, Relation>],
  drawn: i128,
  earliest: i128,
) -> Next<Kind>? {
  proved require are_prospects_in(@world, prospects), @date <= earliest <= drawn
  claim if result is some(next) {
    any date: i128 { @is_due(date, drawn, earliest) and @falls_on(next, date) }
  } else {
    @is_quiet(earliest, end_of_time)
  }

  if @next_on(edit rng, prospects, drawn) is some(next) { return next }
  date = try @first_date_from(earliest)
  @next_on(edit rng, prospects, date) else panic("something can happen on that date")
}

// The date is the drawn one if something can happen then, and otherwise the first when it can.
spec fn Chronicle.is_due(self, date: Int, drawn: Int, earliest: Int) -> Bool {
  not @is_quiet(date, date)
    and if @is_quiet(drawn, drawn) {
      date >= earliest and @is_quiet(earliest, date - 1)
    } else {
      date == drawn
    }
}

spec fn Chronicle.falls_on(self, next: Next<Kind>, date: Int) -> Bool {
  match next {
    :chosen(choice) => choice.date == date and @can_pick(choice)
    :past_the_calendar => date > Int.max_value()
  }
}

spec fn Chronicle.can_pick(self, choice: Choice<Kind>) -> Bool {
  @accepts(choice.kind, choice.cast, choice.date)
    and @world.templates.get(choice.kind) is some(template)
    and template.weight > 0
}

fn Chronicle.next_on(
  self,
  edit rng: random.Rng,
  prospects: [Prospect<Kind, Relation>],
  date: i128,
) -> Next<Kind>? {
  proved require are_prospects_in(@world, prospects), date >= @date
  claim (result is none) == @is_quiet(date, date)
  claim if result is some(next) { @falls_on(next, date) }

  if Int.of(date) is some(fitting) { return :chosen(try @choose(edit rng, prospects, fitting)) }
  if @is_barren(edit rng, date) { none } else { :past_the_calendar }
}

// Whether no template that has a weight can be cast on the date.
fn Chronicle.is_barren(self, edit rng: random.Rng, date: i128) -> Bool {
  claim result == @is_quiet(date, date)

  for kind, template in @world.templates {
    invariant every done, earlier in @world.templates {
      _rest.has(done) or earlier.weight == 0 or not @can_cast(done, date)
    }

    if template.weight > 0 and @draw_on(edit rng, kind, template.conditions, date) is not none {
      return false
    }
  }

  true
}

// Draws prospects until one can be cast. That gives the same odds as first finding all those that
// can, and searches far fewer.
fn Chronicle.choose(
  self,
  edit rng: random.Rng,
  prospects: [Prospect<Kind, Relation>],
  date: Int,
) -> Choice<Kind>? {
  proved require are_prospects_in(@world, prospects), date >= @date
  claim (result is none) == @is_quiet(date, date)
  claim if result is some(choice) { choice.date == date and @can_pick(choice) }

  var weights = prospects.map(prospect => prospect.weight)
  while weights.any(weight => weight > 0.0) {
    decreases weights.count(weight => weight > 0.0)  // No prospect is drawn twice.
    invariant every at, prospect in prospects {
      if weights[at] > 0.0 { prospect.weight > 0.0 }
    }

    invariant every at, prospect in prospects {
      if prospect.weight > 0.0
          and not (weights[at] > 0.0)
          and prospect.conditions == @world.templates[prospect.kind].conditions {
        not @can_cast(prospect.kind, date)
      }
    }

    at = rng.weighted(weights) else panic("one of the weights is positive, and their sum is finite")
    prospect = prospects[at]
    if @draw_on(edit rng, prospect.kind, prospect.conditions, date) is some(cast) {
      return Choice { date, kind: prospect.kind, cast }
    }

    weights[at] = 0.0
  }

  none
}
