// Keeps account of a chronicle's matters. The claims read the world's list of them, and don't ask
// `is_matter` as the code does, so that a slip there can't pass.

part of history

// The matters that no event has settled, oldest first.
pub fn Chronicle.open_matters(self) -> List<Matter<Relation>> {
  claim every matter: Matter<Relation> {
    result.has(matter)
      == (@world.matters.has(matter.fact.relation)
        and is_true_after(@world.starting_facts, @events, matter.fact)
        and matter.opened_by == last_change(@events, matter.fact))
  }

  // Each matter that an event opens is either settled later or listed here, and never both.
  claim every id, event in @events {
    every matter in event.opened {
      result.has(matter) != any later in id + 1..@events.size { @events[later].settled.has(matter) }
    }
  } by {
    open_or_settled(@world, @events, id, matter)
  }

  // None is listed twice, or ahead of an older one.
  claim result.all_distinct(matter => matter)
  claim every at, matter in result {
    if matter.opened_by is some(id) {
      every later in at + 1..result.size { result[later].opened_by is some(next) and id <= next }
    }
  }

  claim every at, matter in result {
    every later in at + 1..result.size {
      if result[later].opened_by is none {
        (@world.starting_ages.get(result[later].fact) else 0)
          <= (@world.starting_ages.get(matter.fact) else 0)
      }
    }
  }

  @matters_among(@facts().keys())
    .sorted_by(matter => matter.opened_by else (-1 - @world.starting_age(matter.fact)))
}

// Picks out the matters among some facts that are true now.
fn Chronicle.matters_among(self, facts: [Fact<Relation>]) -> List<Matter<Relation>> {
  claim every matter: Matter<Relation> {
    result.has(matter)
      == (facts.has(matter.fact)
        and @world.matters.has(matter.fact.relation)
        and matter.opened_by == last_change(@events, matter.fact))
  }

  claim if facts.all_distinct(fact => fact) { result.all_distinct(matter => matter) }

  facts
    .filter(fact => @world.is_matter(fact))
    .map(fact => Matter { fact, opened_by: @index.last_change_to(fact) })
}

// Picks out the matters among the facts that an event is about to add.
fn Chronicle.matters_opened(self, added: [Fact<Relation>], id: Size) -> List<Matter<Relation>> {
  claim every matter: Matter<Relation> {
    result.has(matter)
      == (added.has(matter.fact)
        and @world.matters.has(matter.fact.relation)
        and matter.opened_by == id)
  }

  claim if added.all_distinct(fact => fact) { result.all_distinct(matter => matter) }

  added.filter(fact => @world.is_matter(fact)).map(fact => Matter { fact, opened_by: id })
}

spec fn lists_its_matters<Kind: Key + Copy + Owned, Relation: Key + Copy + Owned>(
  world: World<Kind, Relation>,
  earlier: [Event<Kind, Relation>],
  event: Event<Kind, Relation>,
) -> Bool {
  every matter: Matter<Relation> {
    fact = matter.fact
    is_listed = world.matters.has(fact.relation)
    event.opened.has(matter)
        == (is_listed and event.added.has(fact) and matter.opened_by == earlier.size)
      and event.settled.has(matter)
        == (is_listed
          and event.removed.has(fact)
          and matter.opened_by == last_change(earlier, fact))
  }
}

// A true fact is added only if it's removed first, so the next change to an open matter's fact
// settles it.
proof fn open_or_settled<Kind: Key + Copy + Owned, Relation: Key + Copy + Owned>(
  world: World<Kind, Relation>,
  events: [Event<Kind, Relation>],
  id: Int,
  matter: Matter<Relation>,
) {
  require 0 <= id < events.size, events[id].opened.has(matter)
  require every at, event in events {
    can_follow(world, events[..at], event) and lists_its_matters(world, events[..at], event)
  }

  claim if last_change(events, matter.fact) == id {
    is_true_after(world.starting_facts, events, matter.fact)
  }

  claim (last_change(events, matter.fact) == id)
    != any later in id + 1..events.size { events[later].settled.has(matter) }

  if id < events.size - 1 {
    open_or_settled(world, events[..events.size - 1], id, matter)
  }
}
