// Finds who could fill a template's roles, by filling one role at a time and backing out of dead
// ends.

part pools, shortcuts

import graph
import random
import ./ages { Period }
import ./fact_sets { FactSet }
import ./facts { Cast, Fact, anyone }
import ./shortages { has_shortage, rules_out }
import ./templates { Condition, fills }
import ./timing { Timing, onsets_for }

pub data Casting<Relation: Key + Copy + Owned> {
  roles: [Text],
  conditions: [Condition<Relation>],
  characters: read Set<Text>,
  facts: read FactSet<Relation>,
  timing: read Timing<Relation>,

  // Each condition's limits have to be kept on one of these dates, though not all on the same one.
  period: Period,
}

// The cast fills every role properly, and meets every condition.
pub spec fn Casting.allows(self, cast: Cast) -> Bool {
  fills(cast, @roles, @characters) and every condition in @conditions {
    @facts.meets(condition, cast) and @timing.keeps(condition, cast, @period)
  }
}

// `full` is allowed, and leaves everyone in the roles that `cast` has given them.
spec fn Casting.completes(self, full: Cast, cast: Cast) -> Bool {
  @allows(full) and every role, character in cast { full.get(role) == character }
}

// What the search takes for granted, all of which a Chronicle ensures.
pub spec fn Casting.is_sound(self) -> Bool {
  not @roles.has(anyone)
    and @roles.all_distinct(role => role)
    and (every condition in @conditions { condition.is_within(@roles) })
    and (every fact in @facts.all { fact.is_about(@characters) })
    and every fact, _ in @timing.ages.onsets { fact.is_about(@characters) }
}

// These are the roles that the cast has yet to fill.
spec fn Casting.is_left(self, cast: Cast, unfilled: [Text]) -> Bool {
  unfilled.all_distinct(role => role) and every role: Text {
    unfilled.has(role) == (@roles.has(role) and not cast.has(role))
  }
}

// These are some of those roles.
spec fn Casting.are_unfilled(self, cast: Cast, roles: [Text]) -> Bool {
  roles.all_distinct(role => role)
    and every role in roles { @roles.has(role) and not cast.has(role) }
}

// The roles that have been filled so far break no rule.
spec fn Casting.is_fine_so_far(self, cast: Cast) -> Bool {
  (every role, character in cast {
    @roles.has(role)
      and @characters.has(character)
      and every other_role, other in cast { other_role == role or other != character }
  }) and every condition in @conditions { @is_met_so_far(condition, cast) }
}

// A condition isn't judged until all of its roles are filled.
spec fn Casting.is_met_so_far(self, condition: Condition<Relation>, cast: Cast) -> Bool {
  (any role in condition.pattern().roles { role != anyone and not cast.has(role) })
    or (@timing.keeps(condition, cast, @period)
      and (condition is :holds(_)) == any fact: Fact<Relation> {
        @facts.all.has(fact) and condition.pattern().describes(cast, fact)
      })
}

pub fn Casting.every_cast(self) -> List<Cast> {
  proved require @is_sound()
  claim every cast: Cast {
    if @allows(cast) { result.has(cast) }
  }

  claim every cast in result { @allows(cast) }
  claim result.all_distinct(cast => cast)

  var cast: Cast = Map(), found = List<Cast>()
  if @can_begin() { @add_completions(edit cast, @roles, edit found) }
  found
}

fn Casting.add_completions(self, edit cast: Cast, unfilled: [Text], edit found: List<Cast>) {
  decreases unfilled.size
  proved require @is_sound(), @is_left(cast, unfilled), @is_fine_so_far(cast)
  claim cast.entry_list() == (old cast).entry_list()
  claim every full: Cast {
    if (old found).has(full) or @completes(full, old cast) { found.has(full) }
  }

  claim old found.size <= found.size and identical(found[..old found.size], old found)
  claim every at in old found.size..found.size {
    @completes(found[at], old cast)
      and every earlier in old found.size..at { found[earlier] != found[at] }
  }

  if not @has_enough_for(edit cast, unfilled) { return }
  (role, rest) = @next_role(cast, unfilled) else return found.push(cast)
  pool = @pool(role, cast)
  found_before = found.size
  var tried = Set<Text>()
  for at in 0..pool.size() {
    invariant cast.entry_list() == (old cast).entry_list()
    invariant old found.size <= found.size and identical(found[..old found.size], old found)
    invariant every place in old found.size..found.size {
      @completes(found[place], old cast)
        and tried.has(found[place][role])
        and every earlier in old found.size..place { found[earlier] != found[place] }
    }

    invariant every full: Cast {
      if @completes(full, old cast)
          and (tried.has(full[role]) or pool.listed()[..at].has(full[role])) {
        found.has(full)
      }
    }

    character = pool.character(at)
    if tried.has(character) or not @try_fill(edit cast, role, character) { continue }
    tried.add(character)

    // allow(deep-input): it goes one level deeper for each of a template's roles.
    @add_completions(edit cast, rest, edit found)
    cast.swap_remove(role)
    if found.size == found_before and @should_give_up(edit cast, unfilled, role, tried) { return }
  }
}

// Returns one of the casts without listing them, or none if there are none. Each has a chance. All
// who could have the role that's filled first are equally likely to get it, and so the casts are
// too, if none of those characters has that role in two of them.
pub fn Casting.draw(self, edit rng: random.Rng) -> Cast? {
  proved require @is_sound()
  claim if result is some(cast) {
    @allows(cast)
  } else {
    every cast: Cast { not @allows(cast) }
  }

  var cast: Cast = Map()
  if @can_begin() and @complete(edit cast, @roles, edit rng) { cast } else { none }
}

// Fills the remaining roles, or returns false and leaves the cast as it was.
fn Casting.complete(self, edit cast: Cast, unfilled: [Text], edit rng: random.Rng) -> Bool {
  decreases unfilled.size
  proved require @is_sound(), @is_left(cast, unfilled), @is_fine_so_far(cast)
  claim if result {
    @completes(cast, old cast)
  } else {
    cast.entry_list() == (old cast).entry_list() and every full: Cast { not @completes(full, cast) }
  }

  if not @has_enough_for(edit cast, unfilled) { return false }
  (role, rest) = @next_role(cast, unfilled) else return true
  pool = if cast.is_empty() { @opening_pool(role) } else { @pool(role, cast) }
  var untried = List.filled_by(pool.size(), at => at), tried = Set<Text>()
  while not untried.is_empty() {
    invariant cast.entry_list() == (old cast).entry_list()
    invariant every full: Cast {
      if @completes(full, cast) {
        not tried.has(full[role]) and any at in untried { pool.listed().get(at) == full[role] }
      }
    }

    // Stated, since the search takes long to find it.
    prove @is_fine_so_far(cast)
    character = pool.character(untried.swap_remove(rng.below(untried.size)))
    if tried.has(character) or not @try_fill(edit cast, role, character) { continue }
    prove @characters.has(character)
    tried.add(character)

    // allow(deep-input): it goes one level deeper for each of a template's roles.
    if @complete(edit cast, rest, edit rng) { return true }
    cast.swap_remove(role)
    if @should_give_up(edit cast, unfilled, role, tried) { return false }
  }

  false
}

// This is where a condition that names no role gets tested.
fn Casting.can_begin(self) -> Bool { @conditions.all(condition => @may_meet(condition, Map())) }

// Puts the character in the role, unless they have another or a condition rules them out.
fn Casting.try_fill(self, edit cast: Cast, role: Text, character: Str) -> Bool {
  proved require @is_sound(), @roles.has(role), not cast.has(role)
  claim if result {
    cast.entry_list() == (old cast).entry_list() + [MapEntry { key: role, value: character }]
  } else {
    cast.entry_list() == (old cast).entry_list()
  }

  claim every full: Cast {
    if @completes(full, old cast) and full.get(role) == character {
      result and @completes(full, cast)
    }
  }

  claim if result and @is_fine_so_far(old cast) and @characters.has(character) {
    @is_fine_so_far(cast)
  }

  if cast.any((_, other) => other == character) { return false }
  cast[role] = character
  fits = @conditions.all(
    condition => not condition.pattern().roles.has(role) or @may_meet(condition, cast)
  )
  if not fits { cast.swap_remove(role) }
  fits
}

// An unfilled role matches every character. That can only help a `holds`, so one is tested at once,
// while a `lacks` has to wait for all of its roles.
fn Casting.may_meet(self, condition: Condition<Relation>, cast: Cast) -> Bool {
  claim every full: Cast {
    if @completes(full, cast) and @conditions.has(condition) and not @roles.has(anyone) { result }
  }

  claim if result { @is_met_so_far(condition, cast) }

  must_wait = condition is :lacks(pattern) and pattern.roles.any(role => is_unfilled(role, cast))
  must_wait or (@timing.permits(condition, cast, @period) and @facts.meets(condition, cast))
}

fn is_unfilled(role: Str, cast: Cast) -> Bool { role != anyone and not cast.has(role) }

// Returns the role to fill next, and the rest. Only a role that shares a condition with another can
// lead to a dead end, so those go first. Of them, the one with the smallest pool leaves the least
// to back out of, and among equals, the one that shares the most meets an obstacle soonest.
fn Casting.next_role(self, cast: Cast, unfilled: [Text]) -> (Text, List<Text>)? {
  claim (result is none) == unfilled.is_empty()
  claim if result is some((first, others)) {
    any at, role in unfilled { role == first and others == unfilled.without(at) }
  }

  claim if result is some((_, others)) { others.size < unfilled.size }

  at = try unfilled.find_min_by(role => {
    shared_count = @count_shared_conditions(role, cast)
    (shared_count == 0, @pool(role, cast).size(), -shared_count)
  })

  var rest = copy unfilled
  role = rest.remove(at)
  (role, rest)
}

// How many conditions the role shares with others that are unfilled.
fn Casting.count_shared_conditions(self, role: Text, cast: Cast) -> Int {
  @conditions.count(condition => {
    roles = condition.pattern().roles
    roles.has(role) and roles.any(other => other != role and is_unfilled(other, cast))
  })
}
