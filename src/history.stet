// The chronicle itself. Every event gets into one through `record`, whoever chose it.

part casts, choosing, growth, matters, stops, tracing, waiting

import random
import ./ages { Period }
import ./casting { Casting }
import ./causes { added_oldest_match, has_its_causes, is_cause, removed_last_match }
import ./change_index { ChangeIndex, add_last, is_index_of }
import ./effects { changes }
import ./events {
  Event, Matter, can_follow, is_met_after, is_possible, is_true_after, last_change,
  last_change_decides,
}
import ./fact_sets { FactSet }
import ./facts { Cast, Fact, Pattern, anyone }
import ./limits { can_happen, is_timely, keeps_limits, nothing_can_happen }
import ./pacing { Gaps, Pacing, Prospect, are_prospects_in, default_urgency, prospects_in }
import ./queries { query_for }
import ./refusals { Refusal, check_cast }
import ./renewals { Renewals, are_renewals_of, is_renewal, renewals_stay_right, renews }
import ./retelling { could_stand_alone, whole_stands_alone }
import ./templates { Condition, Template, never_adds_what_it_removes_by_name }
import ./thread_rules { leads_to }
import ./threads { mark_thread }
import ./timing { Timing, is_timing_of, timing_agrees }
import ./worlds { World }

pub type Chronicle<Kind: Key + Copy + Owned, Relation: Key + Copy + Owned> {
  pub readonly world: World<Kind, Relation>,
  pub readonly events: List<Event<Kind, Relation>>,
  pub readonly start_date: Int,

  // The date of the last event, or the starting date if there's none.
  pub readonly date: Int,
  present: FactSet<Relation>,
  index: ChangeIndex<Relation>,
  timing: Timing<Relation>,
  renewals: Renewals<Relation> = Map(),

  // The date that was drawn for the next event, by the gaps of each call of `grow` that has stopped
  // at a last date since the last event.
  put_off: Map<Gaps, i128> = Map(),
}
  // Every event's conditions held when it happened, and nobody filled two of its roles.
  claim every id, event in @events { event.id == id and can_follow(@world, @events[..id], event) }

  // Every event kept its limits on its date.
  claim every id, event in @events {
    is_timely(@world, @start_date, @events[..id], event.kind, event.cast, event.date)
  }
  claim is_timing_of(@timing, @world, @start_date, @events)

  // Replaying the events gives exactly the present facts.
  claim every fact: Fact<Relation> {
    @present.all.has(fact) == is_true_after(@world.starting_facts, @events, fact)
  }

  // No fact names a stranger.
  claim every fact in @present.all { fact.is_about(@world.characters) }

  // An event's causes are just the earlier events that made its conditions hold.
  claim every id, event in @events { has_its_causes(@world, @start_date, @events[..id], event) }
  claim every id, event in @events {
    every cause in event.causes { cause < id }
  }
  claim is_index_of(@index, @world, @events)
  claim are_renewals_of(@renewals, @world, @start_date, @events)

  // No event opens or settles a matter without saying so.
  claim every id, event in @events { lists_its_matters(@world, @events[..id], event) }

  // No event lists anything twice, so a caller who counts its matters gets the right number.
  claim every event in @events { event.has_no_repeats() }

  // Dates never go backward.
  claim @start_date <= @date
  claim every id, event in @events {
    @start_date <= event.date <= @date
      and every earlier in 0..id { @events[earlier].date <= event.date }
  }

  // No date is left over from before the last event.
  claim every gaps, drawn in @put_off { @date + gaps.min <= drawn <= @date + gaps.max }

// Starts a chronicle that has no events. Dates count years, days or any other unit that you choose.
pub fn Chronicle.new(
  take world: World<Kind, Relation>,
  date: Int = 0,
) -> Chronicle<Kind, Relation> {
  claim result.events.is_empty() and result.date == date and identical(result.world, old world)
  claim result.start_date == date

  present = FactSet.new(world.starting_facts)
  index = ChangeIndex.new(world)
  timing = Timing.new(world, date)
  Chronicle { world, events: [], start_date: date, date, present, index, timing }
}

// The facts that are true now.
pub fn Chronicle.facts(self) -> read Set<Fact<Relation>> {
  claim every fact: Fact<Relation> {
    result.has(fact) == is_true_after(@world.starting_facts, @events, fact)
  }

  @present.all
}

// The date isn't past, and the cast fills the template's roles and meets its conditions on that
// date, limits included.
pub spec fn Chronicle.accepts(self, kind: Kind, cast: Cast, date: Int) -> Bool {
  date >= @date
    and is_possible(@world, @events, kind, cast)
    and is_timely(@world, @start_date, @events, kind, cast, date)
}

// Adds an event that the caller has chosen, and returns its id.
pub fn Chronicle.record(edit self, date: Int, take kind: Kind, take cast: Cast) -> Size
    fails Refusal {
  // It refuses only what breaks a rule.
  claim succeeds == (old self).accepts(old kind, old cast, date)

  claim if succeeds {
    result == old @events.size
      and @events.size == result + 1
      and identical(@events[..result], old @events)
      and @events[result].kind == old kind
      and identical(@events[result].cast, old cast)
      and @events[result].date == date
      and @date == date
  } else {
    identical(self, old self)
  }

  claim identical(@world, old @world) and @start_date == old @start_date

  // No effect is lost to another: afterward all that the template adds is true, and all that it
  // removes is false, unless it took `anyone` to match a fact that's also added.
  claim if succeeds and @world.templates.get(old kind) is some(rule) {
    every fact: Fact<Relation> {
      (if rule.adds(old cast, fact) { @facts().has(fact) })
        and if rule.removes(old cast, fact) {
          @facts().has(fact)
            == (rule.adds(old cast, fact) and not rule.removes_by_name(old cast, fact))
        }
    }
  }

  // Nothing ends unless a `removes` names its relation, and in each place has either `anyone` or
  // the role of the character who's there.
  claim if succeeds and @world.templates.get(old kind) is some(rule) {
    every fact: Fact<Relation> {
      if @events[result].removed.has(fact)
          or ((old self).facts().has(fact) and not @facts().has(fact)) {
        any effect in rule.effects {
          effect is :removes(pattern)
            and pattern.relation == fact.relation
            and pattern.roles.size == fact.characters.size
            and every place, role in pattern.roles {
              role == anyone or (old cast).get(role) == fact.characters[place]
            }
        }
      }
    }
  }

  if date < @date { fail :date_is_past }
  template = @world.templates.get(kind) else fail :unknown_kind
  check_cast(template, cast, @world.characters)
  proof @judges_limits(kind, cast, Period.only(date), date)
  for at, condition in template.conditions {
    if not (@present.meets(condition, cast)
        and @timing.permits(condition, cast, Period.only(date))) {
      fail :unmet_condition(at)
    }
  }

  proof never_adds_what_it_removes_by_name(template, cast, @world.characters)
  renewals = @renewals_for(template.conditions, cast, date)
  @append(@next_event(date, template, cast), renewals)
  @events.size - 1
}

// Works out what an event would change, and why it's possible.
fn Chronicle.next_event(
  self,
  date: Int,
  template: Template<Kind, Relation>,
  take cast: Cast,
) -> Event<Kind, Relation> {
  proved require every condition in template.conditions { @can_trace(condition, cast, date) }

  id = @events.size
  (added, removed) = changes(template, cast, @present)
  causes = @causes_of(template.conditions, cast, date)
  opened = @matters_opened(added, id)
  settled = @matters_among(removed)
  Event { id, date, kind: template.kind, cast, added, removed, causes, opened, settled }
}

fn Chronicle.append(
  edit self,
  take event: Event<Kind, Relation>,
  take renewals: List<(Fact<Relation>, Size)>,
) {
  proved require event.id == @events.size and event.date >= @date
  proved require can_follow(@world, @events, event)
  proved require is_timely(@world, @start_date, @events, event.kind, event.cast, event.date)
  proved require has_its_causes(@world, @start_date, @events, event)
    and every cause in event.causes { cause < event.id }
  proved require lists_its_matters(@world, @events, event) and event.has_no_repeats()
  proved require every fact: Fact<Relation> {
    every cause: Size {
      renewals.has((fact, cause)) == is_renewal(@world, @start_date, @events, event, fact, cause)
    }
  }

  claim identical(@events, old @events + [old event])
  claim @date == old event.date and identical(@world, old @world) and @start_date == old @start_date

  @date = event.date
  @put_off = Map()
  @present.apply(event.added, event.removed)
  if not renewals.is_empty() { @renewals[event.id] = renewals }
  @events.push(event)

  // Stated, since the search takes long to find it.
  proof renewals_stay_right(
    old @renewals,
    @renewals,
    @world,
    @start_date,
    @events,
    old @events.size,
  )
  add_last(edit @index, @world, @events, @present.all)
  @timing.add_last(@world, @start_date, @events)
}

// The timing judges each of the template's conditions as the whole history would.
proof fn Chronicle.judges_limits(self, kind: Kind, cast: Cast, period: Period, date: Int) {
  require period.has(date)
  claim if @world.templates.get(kind) is some(template)
      and template.is_filled(cast, @world.characters) {
    is_kept = every condition in template.conditions { @timing.keeps(condition, cast, period) }
    if is_timely(@world, @start_date, @events, kind, cast, date) {
      is_kept
    } else {
      not is_kept or period.first < period.last
    }
  }

  if @world.templates.get(kind) is some(template) and template.is_filled(cast, @world.characters) {
    prove every condition in template.conditions {
      is_kept = @timing.keeps(condition, cast, period)
      if keeps_limits(@world, @start_date, @events, condition, cast, date) {
        is_kept
      } else {
        not is_kept or period.first < period.last
      }
    } by {
      timing_agrees(@timing, @world, @start_date, @events, condition, cast, period, date)
    }
  }
}
