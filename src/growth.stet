// Adds random events to a chronicle.

part of history

// The next event's date wouldn't fit in an Int.
pub data CalendarEnds {}

CalendarEnds is Shown {
  fn text(self) -> Text { "the next event would fall after the last possible date" }
}

// Adds `count` random events, or fewer if nothing more can happen, and returns how many it added.
// With a last date, it also stops before the first event that would fall after that. That event
// keeps its date for a later call with the same gaps, unless another is added first. If it fails,
// the events that it has added are kept.
pub fn Chronicle.grow(
  edit self,
  edit rng: random.Rng,
  count: Size,
  pacing: Pacing = Pacing {},
  last_date: Int? = none,
) -> Size fails CalendarEnds {
  claim old @events.size <= @events.size <= old @events.size + count
  claim identical(@events[..old @events.size], old @events) and identical(@world, old @world)
  claim @start_date == old @start_date
  claim if succeeds { result == @events.size - old @events.size }

  // It stops early only when nothing can happen, or at its last date, which it never passes.
  claim if succeeds and result < count {
    @is_quiet(@date + pacing.min_gap, end_of_time)
      or (last_date is some(last) and @could_fall_after(last, pacing))
  }

  claim every id in old @events.size..@events.size {
    if last_date is some(last) { @events[id].date <= last }
  }

  // It never picks a template that has no weight.
  claim every id in old @events.size..@events.size { @world.templates[@events[id].kind].weight > 0 }

  // Each new event comes one of the pacing's gaps after the last, or else as soon as it can.
  claim every id in old @events.size..@events.size {
    previous = if id == old @events.size { old @date } else { @events[id - 1].date }
    is_paced(@world, @start_date, @events[..id], pacing, previous, @events[id].date)
  }

  claim @date
    == if @events.size == old @events.size { old @date } else { @events[@events.size - 1].date }

  // It fails only for an event that wouldn't fit, so a history that's over needs no more dates.
  claim if fails {
    last_date is none and @could_fall_after(Int.max_value(), pacing)
  }

  // A stop holds for its gaps until an event is added, and that event falls after it.
  claim if succeeds and result < count and last_date is some(last) {
    @has_passed(last, pacing.gaps())
  }

  claim @keeps_stops_of(old self, pacing.gaps())

  // Only an event that's added uses up any of the generator, however the call ends.
  claim if @events.size == old @events.size { identical(rng, old rng) }

  prospects = prospects_in(@world, pacing.urgency)
  spec before = self
  for added in 0..count {
    invariant @keeps_stops_of(before, pacing.gaps())

    // A gap is drawn even if it isn't needed, so that a stop doesn't change what a seed gives.
    undrawn = copy rng
    gap = rng.between(pacing.min_gap, pacing.max_gap)
    drawn = @put_off.get(pacing.gaps()) else (i128(@date) + gap)
    next = @next_from(edit rng, prospects, drawn, i128(@date) + pacing.min_gap)
    if next is some(:chosen(choice)) and not (last_date is some(last) and choice.date > last) {
      _ = @record_choice(choice)
      continue
    }

    rng = undrawn
    if next is none { return added }
    if last_date is none { fail CalendarEnds {} }
    @put_off[pacing.gaps()] = drawn
    return added
  }

  count
}

// If the next event is grown with these gaps, it can't fall on or before `last`.
pub spec fn Chronicle.has_passed(self, last: Int, gaps: (Size, Size)) -> Bool {
  @is_quiet(@date + gaps.0, last)
    or (@put_off.get(gaps) is some(drawn) and drawn > last and not @is_quiet(drawn, drawn))
}

// Growing with these gaps has added no event on a date that had been passed. If it has added none
// at all, each such date is still passed, whatever its gaps.
pub spec fn Chronicle.keeps_stops_of(
  self,
  before: Chronicle<Kind, Relation>,
  gaps: (Size, Size),
) -> Bool {
  every last: Int {
    if @events.get(before.events.size) is some(next) {
      if before.has_passed(last, gaps) { next.date > last }
    } else {
      every other: (Size, Size) {
        if before.has_passed(last, other) { @has_passed(last, other) }
      }
    }
  }
}

spec fn is_paced<Kind: Key + Copy + Owned, Relation: Key + Copy + Owned>(
  world: World<Kind, Relation>,
  start_date: Int,
  earlier: [Event<Kind, Relation>],
  pacing: Pacing,
  previous: Int,
  date: Int,
) -> Bool {
  earliest = previous + pacing.min_gap
  date >= earliest
    and (date <= previous + pacing.max_gap
      or nothing_can_happen(world, start_date, earlier, earliest, date - 1))
}

// Something can happen after `last`, either at one of the pacing's gaps or with nothing before it.
spec fn Chronicle.could_fall_after(self, last: Int, pacing: Pacing) -> Bool {
  earliest = @date + pacing.min_gap
  not @is_quiet(max(earliest, last + 1), @date + pacing.max_gap)
    or (@is_quiet(earliest, last) and not @is_quiet(earliest, end_of_time))
}

// Adds one random event on a date that the caller chooses. Returns its id, or none if nothing can
// happen on that date. `urgency` is as in `Pacing`.
pub fn Chronicle.step(
  edit self,
  edit rng: random.Rng,
  date: Int,
  urgency: Size = default_urgency,
) -> Size? fails Refusal {
  claim fails == (date < old @date)
  claim if succeeds and result is some(id) {
    id == old @events.size and @events.size == id + 1 and @events[id].date == date and @date == date
  } else {
    identical(self, old self) and identical(rng, old rng)
  }

  claim identical(@events[..old @events.size], old @events) and identical(@world, old @world)
  claim @start_date == old @start_date

  // As in `grow`, it gives up only when nothing can happen, and picks only what has a weight.
  claim if succeeds { (result is none) == (old self).is_quiet(date, date) }
  claim if succeeds and result is some(id) { @world.templates[@events[id].kind].weight > 0 }

  if date < @date { fail :date_is_past }
  var used = copy rng
  choice = try @choose(edit used, prospects_in(@world, urgency), date)
  rng = used
  @record_choice(choice)
}

fn Chronicle.record_choice(edit self, take choice: Choice<Kind>) -> Size {
  // This shows that `record` accepts it, and that the panic is never reached.
  proved require @accepts(choice.kind, choice.cast, choice.date)
  claim result == old @events.size and @events.size == result + 1
  claim @events[result].kind == old choice.kind
  claim @events[result].date == old choice.date and @date == old choice.date
  claim identical(@events[..result], old @events)
  claim identical(@world, old @world) and @start_date == old @start_date

  @record(choice.date, choice.kind, choice.cast) catch _ { panic("a cast that was found is valid") }
}
