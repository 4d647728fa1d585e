// Decides whether `grow` goes on or stops, and says what a stop promises to later calls.

part of history

// The next event's date wouldn't fit in an Int.
pub data CalendarEnds {}

CalendarEnds is Shown {
  fn text(self) -> Text { "the next event would fall after the last possible date" }
}

// What `grow` should do next.
type Plan<Kind: Key + Copy + Owned> =
  | add(Choice<Kind>)
  | put_off(i128)  // The next event would fall after the last date, and this was drawn for it.
  | end            // Nothing more can happen.

fn Chronicle.plan_next(
  self,
  edit rng: random.Rng,
  prospects: [Prospect<Kind, Relation>],
  pacing: Pacing,
  last_date: Int?,
) -> Plan<Kind> fails CalendarEnds {
  proved require are_prospects_in(@world, prospects)

  // A gap is drawn even if it isn't needed, so that a stop doesn't change what a seed gives.
  gap = rng.between(pacing.min_gap, pacing.max_gap)
  drawn = @put_off.get(pacing.gaps()) else (i128(@date) + gap)
  next = @next_from(edit rng, prospects, drawn, i128(@date) + pacing.min_gap) else return :end
  match next {
    :chosen(choice) if last_date is some(last) and choice.date > last => :put_off(drawn)
    :chosen(choice) => :add(choice)
    :past_the_calendar if last_date is not none => :put_off(drawn)
    :past_the_calendar => fail CalendarEnds {}
  }
}

// If the next event is grown with this smallest and largest gap, it can't fall on or before `last`.
// This and `keeps_stops_of` take a pair and not a Gaps, since a caller's claims can name them.
pub spec fn Chronicle.has_passed(self, last: Int, gaps: (Size, Size)) -> Bool {
  @is_quiet(@date + gaps.0, last)
    or (@put_off.get(Gaps { min: gaps.0, max: gaps.1 }) is some(drawn)
      and drawn > last
      and not @is_quiet(drawn, drawn))
}

// Growing with these gaps has added no event on a date that had been passed. If it has added none
// at all, each such date is still passed, whatever its gaps.
pub spec fn Chronicle.keeps_stops_of(
  self,
  before: Chronicle<Kind, Relation>,
  gaps: (Size, Size),
) -> Bool {
  every last: Int {
    if @events.get(before.events.size) is some(next) {
      if before.has_passed(last, gaps) { next.date > last }
    } else {
      every other: (Size, Size) {
        if before.has_passed(last, other) { @has_passed(last, other) }
      }
    }
  }
}

// Something can happen after `last`, either at one of the pacing's gaps or with nothing before it.
spec fn Chronicle.could_fall_after(self, last: Int, pacing: Pacing) -> Bool {
  earliest = @date + pacing.min_gap
  not @is_quiet(max(earliest, last + 1), @date + pacing.max_gap)
    or (@is_quiet(earliest, last) and not @is_quiet(earliest, end_of_time))
}
