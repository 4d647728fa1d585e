// Finds the first date on which something can happen, without trying each date in turn.

part of history

// No limit reaches this far.
const end_of_time = i128.max_value()

// No template that has a weight can be cast on any date from `first` to `last`.
spec fn Chronicle.is_quiet(self, first: Int, last: Int) -> Bool {
  nothing_can_happen(@world, @start_date, @events, first, last)
}

spec fn Chronicle.can_cast(self, kind: Kind, date: Int) -> Bool {
  can_happen(@world, @start_date, @events, kind, date)
}

// Returns the first date, from `earliest` on, when a template that has a weight can be cast.
fn Chronicle.first_date_from(self, earliest: i128) -> i128? {
  proved require any date: i128 { @is_quiet(date, date) }
  claim if result is some(date) {
    date >= earliest and @is_quiet(earliest, date - 1) and not @is_quiet(date, date)
  } else {
    @is_quiet(earliest, end_of_time)
  }

  kinds = @kinds_worth_waiting_for()

  // The draws decide only how soon the date is found, so they leave the caller's generator alone.
  var rng = random.new(0)

  // The next coming of age usually ends the wait, and then the facts that are younger still, which
  // can pile up as a history grows, needn't be looked at.
  if @next_coming_of_age(kinds, earliest) is some(soon) {
    date = @first_date_in(Period { first: earliest, last: soon }, kinds, edit rng)
    if date is not none { return date }
  }

  @first_date_in(Period { first: earliest, last: end_of_time }, kinds, edit rng)
}

fn Chronicle.kinds_worth_waiting_for(self) -> List<Kind> {
  proved require any date: i128 { @is_quiet(date, date) }
  claim every kind in result {
    @world.templates.get(kind) is some(template) and template.weight > 0
  }

  claim every kind, template in @world.templates {
    every date: i128 {
      if template.weight > 0 and @can_cast(kind, date) { result.has(kind) }
    }
  }

  // A template with no limits has just failed on another date, so it would fail on all.
  @world.templates.filter_map((kind, template) => {
    has_limits = template.conditions.any(condition => condition.pattern().has_limits())
    if template.weight > 0 and has_limits { copy kind } else { none }
  })
}

fn Chronicle.next_coming_of_age(self, kinds: [Kind], date: i128) -> i128? {
  claim if result is some(next) { next > date }

  var soonest: i128? = none
  for kind in kinds {
    for condition in @world.templates[kind].conditions {
      next = @timing.next_coming_of_age(condition, date) else continue
      soonest = min(next, soonest else next)
    }
  }

  soonest
}

// Returns the first date of the period on which one of these templates can be cast. It splits the
// period at a date when some random cast stops waiting, so as with quicksort's pivots, the work
// depends on how many such dates there are, and not on how far apart they lie.
fn Chronicle.first_date_in(self, period: Period, kinds: [Kind], edit rng: random.Rng) -> i128? {
  proved require period.first <= period.last
  claim if result is some(date) {
    period.has(date) and any kind in kinds { @can_cast(kind, date) }
  }

  claim every kind in kinds {
    every date: i128 {
      if period.has(date) and @can_cast(kind, date) { result is some(first) and first <= date }
    }
  }

  var first = period.first
  loop {
    invariant period.has(first)
    invariant every kind in kinds {
      every date: i128 { not (period.first <= date < first and @can_cast(kind, date)) }
    }

    decreases period.last - first

    rest = Period { first, last: period.last }
    var hopeful = List<Kind>(), split = period.last
    for at, kind in kinds {
      invariant if hopeful.is_empty() { split == period.last } else { first < split <= period.last }
      invariant every other in hopeful { kinds.has(other) }
      invariant every done in kinds[..at] {
        hopeful.has(done) or every date: i128 { not (rest.has(date) and @can_cast(done, date)) }
      }

      date = @guess_date(kind, rest, edit rng) else continue
      if date == first { return date }
      hopeful.push(kind)
      split = min(split, date)
    }

    if hopeful.is_empty() { return none }

    // allow(may-not-terminate): each level has a shorter period, with about half the casts.
    earlier = @first_date_in(Period { first, last: split - 1 }, hopeful, edit rng)
    if earlier is not none { return earlier }
    first = split
  }
}

// Draws a cast that keeps each of its limits at some time in the period, and returns the date by
// which it has kept them all. Unless that's the period's first, some may have lapsed by then.
fn Chronicle.guess_date(self, kind: Kind, period: Period, edit rng: random.Rng) -> i128? {
  proved require period.first <= period.last
  claim if result is some(date) {
    period.has(date) and if date == period.first { @can_cast(kind, date) }
  } else {
    every date: i128 { not (period.has(date) and @can_cast(kind, date)) }
  }

  template = try @world.templates.get(kind)
  cast = try @casting(kind, template.conditions, period).draw(edit rng)
  var latest = period.first
  for at, condition in template.conditions {
    invariant period.has(latest)
    invariant if latest == period.first {
      every done in template.conditions[..at] {
        @timing.keeps(done, cast, Period.only(period.first))
      }
    }

    date = @timing.first_date(condition, cast, period) else panic("the cast keeps each limit")
    latest = max(latest, date)
  }

  proof @judges_limits(kind, cast, Period.only(period.first), period.first)
  latest
}
