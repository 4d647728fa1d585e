// Adds random events to a chronicle.

part of history

// Adds `count` random events, or fewer if nothing more can happen, and returns how many it added.
// With a last date, it also stops before the first event that would fall after that. That event
// keeps its date for a later call with the same gaps, unless another is added first. If it fails,
// the events that it has added are kept.
pub fn Chronicle.grow(
  edit self,
  edit rng: random.Rng,
  count: Size,
  pacing: Pacing = Pacing {},
  last_date: Int? = none,
) -> Size fails CalendarEnds {
  claim old @events.size <= @events.size <= old @events.size + count
  claim identical(@events[..old @events.size], old @events) and identical(@world, old @world)
  claim @start_date == old @start_date
  claim if succeeds { result == @events.size - old @events.size }

  // It stops early only when nothing can happen, or at its last date, which it never passes.
  claim if succeeds and result < count {
    @is_quiet(@date + pacing.min_gap, end_of_time)
      or (last_date is some(last) and @could_fall_after(last, pacing))
  }

  claim every id in old @events.size..@events.size {
    if last_date is some(last) { @events[id].date <= last }
  }

  // It never picks a template that has no weight.
  claim every id in old @events.size..@events.size { @world.templates[@events[id].kind].weight > 0 }

  // Each new event comes one of the pacing's gaps after the last, or else as soon as it can.
  claim every id in old @events.size..@events.size {
    previous = if id == old @events.size { old @date } else { @events[id - 1].date }
    is_paced(@world, @start_date, @events[..id], pacing, previous, @events[id].date)
  }

  claim @date
    == if @events.size == old @events.size { old @date } else { @events[@events.size - 1].date }

  // It fails only for an event that wouldn't fit, so a history that's over needs no more dates.
  claim if fails {
    last_date is none and @could_fall_after(Int.max_value(), pacing)
  }

  // A stop holds for its gaps until an event is added, and that event falls after it.
  spec gaps = (pacing.min_gap, pacing.max_gap)
  claim if succeeds and result < count and last_date is some(last) { @has_passed(last, gaps) }

  claim @keeps_stops_of(old self, gaps)

  // Only an event that's added uses up any of the generator, however the call ends.
  claim if @events.size == old @events.size { identical(rng, old rng) }

  prospects = prospects_in(@world, pacing.urgency)
  spec before = self
  for added in 0..count {
    invariant @keeps_stops_of(before, gaps)

    var used = copy rng
    match @plan_next(edit used, prospects, pacing, last_date) {
      :add(choice) => _ = @record_choice(choice, used, edit rng)
      :put_off(drawn) => {
        @put_off[pacing.gaps()] = drawn
        return added
      }
      :end => return added
    }
  }

  count
}

spec fn is_paced<Kind: Key + Copy + Owned, Relation: Key + Copy + Owned>(
  world: World<Kind, Relation>,
  start_date: Int,
  earlier: [Event<Kind, Relation>],
  pacing: Pacing,
  previous: Int,
  date: Int,
) -> Bool {
  earliest = previous + pacing.min_gap
  date >= earliest
    and (date <= previous + pacing.max_gap
      or nothing_can_happen(world, start_date, earlier, earliest, date - 1))
}

// Adds one random event on a date that the caller chooses. Returns its id, or none if nothing can
// happen on that date. `urgency` is as in `Pacing`.
pub fn Chronicle.step(
  edit self,
  edit rng: random.Rng,
  date: Int,
  urgency: Size = default_urgency,
) -> Size? fails Refusal {
  claim fails == (date < old @date)
  claim if succeeds and result is some(id) {
    id == old @events.size and @events.size == id + 1 and @events[id].date == date and @date == date
  } else {
    identical(self, old self) and identical(rng, old rng)
  }

  claim identical(@events[..old @events.size], old @events) and identical(@world, old @world)
  claim @start_date == old @start_date

  // As in `grow`, it gives up only when nothing can happen, and picks only what has a weight.
  claim if succeeds { (result is none) == (old self).is_quiet(date, date) }
  claim if succeeds and result is some(id) { @world.templates[@events[id].kind].weight > 0 }

  if date < @date { fail :date_is_past }
  var used = copy rng
  choice = try @choose(edit used, prospects_in(@world, urgency), date)
  @record_choice(choice, used, edit rng)
}

// A choice is drawn with a copy of the caller's generator, which is now `used`. Only here does the
// caller's catch up, so a call that adds nothing can't change what a seed gives afterward.
fn Chronicle.record_choice(
  edit self,
  take choice: Choice<Kind>,
  take used: random.Rng,
  edit rng: random.Rng,
) -> Size {
  // This shows that `record` accepts it, and that the panic is never reached.
  proved require @accepts(choice.kind, choice.cast, choice.date)
  claim result == old @events.size and @events.size == result + 1
  claim @events[result].kind == old choice.kind
  claim @events[result].date == old choice.date and @date == old choice.date
  claim identical(@events[..result], old @events)
  claim identical(@world, old @world) and @start_date == old @start_date

  rng = used
  @record(choice.date, choice.kind, choice.cast) catch _ { panic("a cast that was found is valid") }
}
