// Grows histories in random worlds, and audits each from just its events' kinds and casts.

import chronicles {
  Cast, Chronicle, Condition, Event, Fact, Matter, Pacing, Template, World, anyone, replay,
}
import random
import ./model { fits, obstructed_world, plain_casts, random_world }

// The facts at one moment. `moments[id]` is from just before that event.
type Facts = List<Fact<Int>>

fn after(before: Facts, template: Template<Int, Int>, cast: Cast) -> Facts {
  var facts = before
  for effect in template.effects {
    pattern = effect.pattern()
    fact = Fact { relation: pattern.relation, characters: pattern.roles.map(role => cast[role]) }
    facts.retain(other => other != fact)
    if effect is :adds(_) { facts.push(fact) }
  }

  facts
}

// The event since which a fact has been true.
fn since(moments: [Facts], fact: Fact<Int>) -> Int? {
  moments.find_last_where(facts => not facts.has(fact))
}

fn plain_cause(moments: [Facts], condition: Condition<Int>, cast: Cast) -> Int? {
  match condition {
    :holds(pattern) => {
      matches = moments[moments.size - 1].filter(fact => fits(pattern, cast, fact))
      since(moments, try matches.min_by(fact => since(moments, fact) else -1))
    }
    :lacks(pattern) =>
      moments.find_last_where(facts => facts.any(fact => fits(pattern, cast, fact)))
  }
}

// Checks each event, and returns the facts at every moment.
fn audit_events(chronicle: Chronicle<Int, Int>) -> List<Facts> {
  world = chronicle.world
  var moments: List<Facts> = [world.starting_facts]
  for event in chronicle.events {
    template = world.templates[event.kind]
    expect template.weight > 0
    expect plain_casts(template, world.characters, moments[event.id]).has(event.cast)

    causes =
      template.conditions.filter_map(condition => plain_cause(moments, condition, event.cast))
    expect event.causes.map(id => Int(id)) == Set.of(causes).keys()
    moments.push(after(moments[event.id], template, event.cast))
  }

  moments
}

// The facts that an event has an `adds` for.
fn shown_by(world: World<Int, Int>, event: Event<Int, Int>) -> Facts {
  after([], world.templates[event.kind], event.cast)
}

// The events that ended this one's obstacles, wherever the thread shows them before it.
fn plain_endings(
  chronicle: Chronicle<Int, Int>,
  moments: [Facts],
  thread: Set<Int>,
  event: Event<Int, Int>,
) -> List<Int> {
  world = chronicle.world
  var endings = List<Int>()
  for condition in world.templates[event.kind].conditions {
    :lacks(pattern) = condition else continue
    if not pattern.roles.has(anyone) { continue }
    for since in [-1] + thread.keys().filter(id => id < event.id) {
      shown = if since < 0 { moments[0] } else { shown_by(world, chronicle.events[since]) }
      for fact in shown.filter(fact => fits(pattern, event.cast, fact)) {
        var ending = since + 1
        while moments[ending + 1].has(fact) { ending += 1 }
        endings.push(ending)
      }
    }
  }

  endings
}

// Adds what the rules call for, until they call for nothing more.
fn plain_thread(chronicle: Chronicle<Int, Int>, moments: [Facts], outcome: Int) -> List<Int> {
  var thread = Set.of([outcome])
  loop {
    size = thread.size
    for id in thread.keys() {
      event = chronicle.events[id]
      thread.extend(event.causes.map(cause => Int(cause)))
      thread.extend(plain_endings(chronicle, moments, thread, event))
    }

    if thread.size == size { return thread.keys().sorted() }
  }
}

fn audit_threads(chronicle: Chronicle<Int, Int>, moments: [Facts]) {
  for event in chronicle.events {
    expect chronicle.thread(event.id).map(link => Int(link.id))
      == plain_thread(chronicle, moments, event.id)
  }
}

fn audit_matters(chronicle: Chronicle<Int, Int>, moments: [Facts]) {
  world = chronicle.world
  var open = Set.of(
    world.starting_facts
      .filter(fact => world.matters.has(fact.relation))
      .map(fact => Matter { fact, opened_by: none })
  ).keys()
  for event in chronicle.events {
    for matter in event.settled {
      expect open.has(matter)
      open.retain(other => other != matter)
    }

    for matter in event.opened {
      expect not open.has(matter)
      open.push(matter)
    }

    expect Set.of(open.map(matter => matter.fact))
      == Set.of(moments[event.id + 1].filter(fact => world.matters.has(fact.relation)))
  }

  // The oldest come first. Those that one event opened may be in any order.
  listed = chronicle.open_matters()
  expect Set.of(listed) == Set.of(open)
  expect listed.map(matter => matter.opened_by) == open.map(matter => matter.opened_by)
}

test "a grown history keeps every rule" (seed: Int) {
  var rng = random.new(seed)
  world = random_world(edit rng)
  var chronicle = Chronicle.new(world, -10)
  count = chronicle.grow(edit rng, 30, Pacing { min_gap: 0, max_gap: 2, urgency: rng.below(4) })

  moments = audit_events(chronicle)
  audit_threads(chronicle, moments)
  audit_matters(chronicle, moments)
  expect chronicle.events.map(event => event.date).is_sorted()
  expect chronicle.facts() == Set.of(moments[count])
  for id, facts in moments {
    expect replay(world, chronicle.events[..id]) == Set.of(facts)
  }

  if count < 30 {
    for _, template in world.templates {
      expect template.weight == 0
        or plain_casts(template, world.characters, moments[count]).is_empty()
    }
  }
}

test "among many obstacles, a thread has what the rules call for and no more" (seed: Int) {
  var rng = random.new(seed)
  var chronicle = Chronicle.new(obstructed_world(edit rng))
  _ = chronicle.grow(edit rng, 30)
  audit_threads(chronicle, audit_events(chronicle))
}

// A thread that left out something which its outcome needed couldn't happen by itself.
test "a thread could have happened with no other events" (seed: Int) {
  var rng = random.new(seed)
  world = if each(true, false) { random_world(edit rng) } else { obstructed_world(edit rng) }
  var chronicle = Chronicle.new(world)
  _ = chronicle.grow(edit rng, 30)
  for outcome in chronicle.events {
    var alone = Chronicle.new(world)
    for event in chronicle.thread(outcome.id) {
      expect alone.record(event.date, event.kind, event.cast) succeeds
    }
  }
}

test "any world's history is the same if it's grown in two parts" (seed: Int) {
  var rng = random.new(seed)
  world = random_world(edit rng)
  first_part = rng.between(0, 20)
  pacing = Pacing { min_gap: 0, max_gap: 2, urgency: rng.below(4) }

  var whole = Chronicle.new(world), whole_rng = random.new(seed)
  _ = whole.grow(edit whole_rng, 20, pacing)
  var split = Chronicle.new(world), split_rng = random.new(seed)
  for count in [first_part, 20 - first_part] { _ = split.grow(edit split_rng, count, pacing) }
  expect split.events == whole.events
}

test "the random worlds are lively enough to test with" {
  lively = List.filled_by(100, seed => {
    var rng = random.new(seed)
    var chronicle = Chronicle.new(random_world(edit rng))
    _ = chronicle.grow(edit rng, 30)
    chronicle.events.any(event => not event.causes.is_empty())
      and chronicle.events.any(event => not event.settled.is_empty())
  })

  expect lively.count(is_lively => is_lively) >= 25
}
