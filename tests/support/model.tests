// A slow, plain reading of the rules, which calls none of the package's logic.

import chronicles {
  Cast, Chronicle, Condition, Event, Fact, Pacing, Pattern, Template, World, anyone,
}
import ./random_worlds { longest_limit }

pub fn fits(pattern: Pattern<Int>, cast: Cast, fact: Fact<Int>) -> Bool {
  if pattern.relation != fact.relation { return false }
  for place, role in pattern.roles {
    if role != anyone and cast[role] != fact.characters[place] { return false }
  }

  true
}

pub fn is_met(condition: Condition<Int>, cast: Cast, facts: [Fact<Int>]) -> Bool {
  match condition {
    :holds(pattern) => facts.any(fact => fits(pattern, cast, fact))
    :lacks(pattern) => not facts.any(fact => fits(pattern, cast, fact))
  }
}

// Tries every way to give the roles to different characters.
pub fn plain_casts(
  template: Template<Int, Int>,
  names: Set<Text>,
  facts: [Fact<Int>],
) -> List<Cast> {
  var casts: List<Cast> = [Map()]
  for role in template.roles {
    casts = casts.flat_map(
      cast => names.keys().filter(name => not cast.values().has(name)).map(name => {
        var longer = cast
        longer[role] = name
        longer
      })
    )
  }

  casts.filter(cast => template.conditions.all(condition => is_met(condition, cast, facts)))
}

// The facts at one moment. `moments[id]` is from just before that event.
pub type Facts = List<Fact<Int>>

fn is_swept(template: Template<Int, Int>, cast: Cast, fact: Fact<Int>) -> Bool {
  template.effects.any(effect => effect is :removes(pattern) and fits(pattern, cast, fact))
}

pub fn after(before: Facts, template: Template<Int, Int>, cast: Cast) -> Facts {
  var facts = before.filter(fact => not is_swept(template, cast, fact))
  for effect in template.effects {
    :adds(pattern) = effect else continue
    facts.push_unique(Fact {
      relation: pattern.relation,
      characters: pattern.roles.map(role => cast[role]),
    })
  }

  facts
}

// The fact was true before the event, which didn't end it, even to begin it afresh.
pub fn outlasts(
  chronicle: Chronicle<Int, Int>,
  moments: [Facts],
  id: Int,
  fact: Fact<Int>,
) -> Bool {
  event = chronicle.events[id]
  moments[id].has(fact) and not is_swept(chronicle.world.templates[event.kind], event.cast, fact)
}

// The event since which a fact of the last moment has been true.
fn since(chronicle: Chronicle<Int, Int>, moments: [Facts], fact: Fact<Int>) -> Int? {
  chronicle.events[..moments.size - 1].find_last_where(
    event => not outlasts(chronicle, moments, event.id, fact)
  )
}

// The last event before which some matching fact was true.
fn last_ending(moments: [Facts], pattern: Pattern<Int>, cast: Cast) -> Int? {
  moments.find_last_where(facts => facts.any(fact => fits(pattern, cast, fact)))
}

// The matching facts of the last moment that are within the pattern's ages on the date.
fn of_age(
  chronicle: Chronicle<Int, Int>,
  moments: [Facts],
  pattern: Pattern<Int>,
  cast: Cast,
  date: Int,
) -> Facts {
  moments[moments.size - 1].filter(fact => {
    if not fits(pattern, cast, fact) { return false }
    age = if since(chronicle, moments, fact) is some(id) {
      date - chronicle.events[id].date
    } else {
      date - chronicle.start_date + (chronicle.world.starting_ages.get(fact) else 0)
    }

    pattern.min_age <= age <= (pattern.max_age else age)
  })
}

// Every cast that could be recorded on the date, after the last moment.
pub fn casts_on(
  chronicle: Chronicle<Int, Int>,
  moments: [Facts],
  kind: Int,
  date: Int,
) -> List<Cast> {
  template = chronicle.world.templates[kind]
  plain_casts(template, chronicle.world.characters, moments[moments.size - 1]).filter(cast => {
    template.conditions.all(condition => match condition {
      :holds(pattern) => not of_age(chronicle, moments, pattern, cast, date).is_empty()
      :lacks(pattern) => not (last_ending(moments, pattern, cast) is some(id)
        and date - chronicle.events[id].date < pattern.wait)
    })
  })
}

// The date of the next event, by trying each date in turn.
pub fn plain_date(
  chronicle: Chronicle<Int, Int>,
  moments: [Facts],
  pacing: Pacing,
  gap: Int,
) -> Int? {
  gaps = [gap] + List.filled_by(longest_limit, at => pacing.min_gap + at)
  gaps.map(tried => chronicle.date + tried).first_where(date => {
    chronicle.world.templates.any((kind, template) => {
      template.weight > 0 and not casts_on(chronicle, moments, kind, date).is_empty()
    })
  })
}

pub fn plain_cause(
  chronicle: Chronicle<Int, Int>,
  moments: [Facts],
  condition: Condition<Int>,
  event: Event<Int, Int>,
) -> Int? {
  before = moments[..event.id + 1]
  match condition {
    :holds(pattern) => {
      matches = of_age(chronicle, before, pattern, event.cast, event.date)
      since(chronicle, before, try matches.min_by(fact => since(chronicle, before, fact) else -1))
    }
    :lacks(pattern) => last_ending(before, pattern, event.cast)
  }
}

// The facts that an event has an `adds` for.
fn shown_by(world: World<Int, Int>, event: Event<Int, Int>) -> Facts {
  after([], world.templates[event.kind], event.cast)
}

// The first later removal of each wanted fact, wherever the thread shows it before the deadline.
fn endings_before(
  chronicle: Chronicle<Int, Int>,
  moments: [Facts],
  thread: Set<Int>,
  deadline: Int,
  is_wanted: fn(Fact<Int>) -> Bool,
) -> List<Int> {
  var endings = List<Int>()
  for since in [-1] + thread.keys().filter(id => id < deadline) {
    shown = if since < 0 { moments[0] } else { shown_by(chronicle.world, chronicle.events[since]) }
    for fact in shown.filter(fact => is_wanted(fact)) {
      var ending = since + 1
      while outlasts(chronicle, moments, ending, fact) { ending += 1 }
      endings.push(ending)
    }
  }

  endings
}

// The events that ended this one's obstacles, and the earlier lives of the facts that it needs
// young.
fn plain_endings(
  chronicle: Chronicle<Int, Int>,
  moments: [Facts],
  thread: Set<Int>,
  event: Event<Int, Int>,
) -> List<Int> {
  chronicle.world.templates[event.kind].conditions.flat_map(condition => match condition {
    :lacks(pattern) if pattern.roles.has(anyone) =>
      endings_before(chronicle, moments, thread, event.id, fact => fits(pattern, event.cast, fact))
    :holds(pattern) if pattern.max_age is not none => {
      cause = plain_cause(chronicle, moments, condition, event) else return []
      endings_before(chronicle, moments, thread, cause, fact => {
        fits(pattern, event.cast, fact)
          and moments[cause + 1].has(fact)
          and not outlasts(chronicle, moments, cause, fact)
      })
    }
    else => []
  })
}

// Adds what the rules call for, until they call for nothing more.
pub fn plain_thread(chronicle: Chronicle<Int, Int>, moments: [Facts], outcome: Int) -> List<Int> {
  var thread = Set.of([outcome])
  loop {
    size = thread.size
    for id in thread.keys() {
      event = chronicle.events[id]
      thread.extend(event.causes.map(cause => Int(cause)))
      thread.extend(plain_endings(chronicle, moments, thread, event))
    }

    if thread.size == size { return thread.keys().sorted() }
  }
}
