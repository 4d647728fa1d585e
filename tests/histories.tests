// Grows histories in random worlds, and audits each from just its events' kinds and casts.

import chronicles { Chronicle, Matter, Pacing, World, replay }
import random
import ./support/model {
  Facts, after, casts_on, outlasts, plain_casts, plain_cause, plain_date, plain_thread,
}
import ./support/random_worlds {
  crowded_world, longest_limit, obstructed_world, random_pacing, random_world, swept_world, thinned,
  timed_world,
}

// Checks each event, and returns the facts at every moment.
fn audit_events(chronicle: Chronicle<Int, Int>) -> List<Facts> {
  world = chronicle.world
  var moments: List<Facts> = [world.starting_facts]
  for event in chronicle.events {
    template = world.templates[event.kind]
    expect template.weight > 0
    expect casts_on(chronicle, moments, event.kind, event.date).has(event.cast)

    causes =
      template.conditions.filter_map(condition => plain_cause(chronicle, moments, condition, event))
    expect event.causes.map(id => Int(id)) == Set.of(causes).keys()
    moments.push(after(moments[event.id], template, event.cast))

    for (listed, moment) in [(event.removed, event.id), (event.added, event.id + 1)] {
      changed =
        Set.of(moments[moment].filter(fact => not outlasts(chronicle, moments, event.id, fact)))
      expect Set.of(listed) == changed and listed.size == changed.size
    }
  }

  moments
}

fn audit_threads(chronicle: Chronicle<Int, Int>, moments: [Facts]) {
  for event in chronicle.events {
    expect chronicle.thread(event.id).map(link => Int(link.id))
      == plain_thread(chronicle, moments, event.id)
  }
}

fn audit_matters(chronicle: Chronicle<Int, Int>, moments: [Facts]) {
  world = chronicle.world
  var open = Set.of(
    world.starting_facts
      .filter(fact => world.matters.has(fact.relation))
      .map(fact => Matter { fact, opened_by: none })
  ).keys()
  for event in chronicle.events {
    for matter in event.settled {
      expect open.has(matter)
      open.retain(other => other != matter)
    }

    for matter in event.opened {
      expect not open.has(matter)
      open.push(matter)
    }

    expect Set.of(open.map(matter => matter.fact))
      == Set.of(moments[event.id + 1].filter(fact => world.matters.has(fact.relation)))
  }

  // The oldest come first. Those that one event opened may be in any order.
  listed = chronicle.open_matters()
  expect Set.of(listed) == Set.of(open)
  expect listed.map(matter => matter.opened_by) == open.map(matter => matter.opened_by)
  starting = listed.filter(matter => matter.opened_by is none)
  expect starting.map(matter => world.starting_ages.get(matter.fact) else 0).reversed().is_sorted()
}

fn grow_and_audit(world: World<Int, Int>, edit rng: random.Rng) {
  var chronicle = Chronicle.new(world, -10)
  _ = chronicle.grow(edit rng, 30, random_pacing(edit rng))

  moments = audit_events(chronicle)
  audit_threads(chronicle, moments)
  audit_matters(chronicle, moments)
  expect chronicle.facts() == Set.of(moments[chronicle.events.size])
  expect replay(world, chronicle.events) == chronicle.facts()
  for outcome in chronicle.events {
    var alone = Chronicle.new(world, -10)
    for event in chronicle.thread(outcome.id) {
      expect alone.record(event.date, event.kind, event.cast) succeeds
    }
  }
}

test "a grown history keeps every rule" (seed: Int) {
  var rng = random.new(seed)
  world = random_world(edit rng)
  var chronicle = Chronicle.new(world, -10)
  count = chronicle.grow(edit rng, 30, Pacing { min_gap: 0, max_gap: 2, urgency: rng.below(4) })

  moments = audit_events(chronicle)
  audit_threads(chronicle, moments)
  audit_matters(chronicle, moments)
  expect chronicle.events.map(event => event.date).is_sorted()
  expect chronicle.facts() == Set.of(moments[count])
  for id, facts in moments {
    expect replay(world, chronicle.events[..id]) == Set.of(facts)
  }

  if count < 30 {
    for _, template in world.templates {
      expect template.weight == 0
        or plain_casts(template, world.characters, moments[count]).is_empty()
    }
  }
}

test "among many obstacles, a thread has what the rules call for and no more" (seed: Int) {
  var rng = random.new(seed)
  var chronicle = Chronicle.new(obstructed_world(edit rng))
  _ = chronicle.grow(edit rng, 30)
  audit_threads(chronicle, audit_events(chronicle))
}

// A thread that left out something which its outcome needed couldn't happen by itself.
test "a thread could have happened with no other events" (seed: Int) {
  var rng = random.new(seed)
  world = if each(true, false) { random_world(edit rng) } else { obstructed_world(edit rng) }
  var chronicle = Chronicle.new(world)
  _ = chronicle.grow(edit rng, 30)
  for outcome in chronicle.events {
    var alone = Chronicle.new(world)
    for event in chronicle.thread(outcome.id) {
      expect alone.record(event.date, event.kind, event.cast) succeeds
    }
  }
}

test "the random worlds are lively enough to test with" {
  lively = List.filled_by(100, seed => {
    var rng = random.new(seed)
    var chronicle = Chronicle.new(random_world(edit rng))
    _ = chronicle.grow(edit rng, 30)
    chronicle.events.any(event => not event.causes.is_empty())
      and chronicle.events.any(event => not event.settled.is_empty())
  })

  expect lively.count(is_lively => is_lively) >= 25
}

test "with limits, a grown history keeps every rule, and each thread stands alone" (seed: Int) {
  var rng = random.new(seed)
  grow_and_audit(timed_world(edit rng), edit rng)
}

test "with removals about anyone, a history keeps every rule, and threads stand alone" (seed: Int) {
  var rng = random.new(seed)
  grow_and_audit(swept_world(edit rng), edit rng)
}

test "the swept worlds often end many facts at once, and begin some afresh" {
  var rng = random.new(1)
  histories = List.filled_by(100, _ => {
    var chronicle = Chronicle.new(swept_world(edit rng))
    _ = chronicle.grow(edit rng, 30)
    chronicle.events
  })

  expect histories.count(events => events.any(event => event.removed.size >= 4)) >= 25
  expect histories.count(
    events => events.any(event => Set.of(event.added).has_any(Set.of(event.removed)))
  ) >= 25
}

test "each event falls on its drawn date, or else on the first that has one" (seed: Int) {
  var rng = random.new(seed)
  world = timed_world(edit rng)
  pacing = random_pacing(edit rng)

  var chronicle = Chronicle.new(thinned(world, edit rng))
  for _ in 0..12 {
    var preview = copy rng
    gap = preview.between(pacing.min_gap, pacing.max_gap)
    expected = plain_date(chronicle, audit_events(chronicle), pacing, gap)
    if chronicle.grow(edit rng, 1, pacing) == 0 {
      expect expected is none
      return
    }

    expect chronicle.date == expected
  }
}

test "the casts for a date are those that trying everything finds, and that can be recorded" (
  seed: Int,
) {
  var rng = random.new(seed)
  world = if each(true, false) { crowded_world(edit rng) } else { timed_world(edit rng) }
  var chronicle = Chronicle.new(world)
  _ = chronicle.grow(edit rng, rng.below(10), random_pacing(edit rng))
  moments = audit_events(chronicle)
  for kind, template in world.templates {
    date = chronicle.date + rng.below(longest_limit)
    expected = casts_on(chronicle, moments, kind, date)
    found = chronicle.casts(kind, date)
    expect found.size == expected.size and expected.all(cast => found.has(cast))

    drawn = chronicle.draw_cast(edit rng, kind, date)
    expect if drawn is some(cast) { expected.has(cast) } else { expected.is_empty() }

    for cast in rng.sample(plain_casts(template, world.characters, chronicle.facts().keys()), 4) {
      var trial = copy chronicle
      if expected.has(cast) {
        expect trial.record(date, kind, cast) succeeds
      } else {
        expect trial.record(date, kind, cast) fails :unmet_condition(_)
      }
    }
  }
}
