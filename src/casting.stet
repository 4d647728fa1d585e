// Finds who could fill a template's roles, by filling one role at a time and backing out of dead
// ends.

import graph
import random
import ./ages { Period }
import ./fact_sets { FactSet }
import ./facts { Cast, Fact, anyone }
import ./shortages { has_shortage, rules_out }
import ./templates { Condition, fills }
import ./timing { Timing, onsets_for }

pub data Casting<Relation: Key + Copy + Owned> {
  roles: [Text],
  conditions: [Condition<Relation>],
  characters: read Set<Text>,
  facts: read FactSet<Relation>,
  timing: read Timing<Relation>,

  // Each condition's limits have to be kept on one of these dates, though not all on the same one.
  period: Period,
}

// The cast fills every role properly, and meets every condition.
pub spec fn Casting.allows(self, cast: Cast) -> Bool {
  fills(cast, @roles, @characters) and every condition in @conditions {
    @facts.meets(condition, cast) and @timing.keeps(condition, cast, @period)
  }
}

// `full` is allowed, and leaves everyone in the roles that `cast` has given them.
spec fn Casting.completes(self, full: Cast, cast: Cast) -> Bool {
  @allows(full) and every role, character in cast { full.get(role) == character }
}

// What the search takes for granted, all of which a Chronicle ensures.
pub spec fn Casting.is_sound(self) -> Bool {
  not @roles.has(anyone)
    and @roles.all_distinct(role => role)
    and (every condition in @conditions { condition.is_within(@roles) })
    and (every fact in @facts.all { fact.is_about(@characters) })
    and every fact, _ in @timing.ages.onsets { fact.is_about(@characters) }
}

// These are the roles that the cast has yet to fill.
spec fn Casting.is_left(self, cast: Cast, unfilled: [Text]) -> Bool {
  unfilled.all_distinct(role => role) and every role: Text {
    unfilled.has(role) == (@roles.has(role) and not cast.has(role))
  }
}

// These are some of those roles.
spec fn Casting.are_unfilled(self, cast: Cast, roles: [Text]) -> Bool {
  roles.all_distinct(role => role)
    and every role in roles { @roles.has(role) and not cast.has(role) }
}

// The roles that have been filled so far break no rule.
spec fn Casting.is_fine_so_far(self, cast: Cast) -> Bool {
  (every role, character in cast {
    @roles.has(role)
      and @characters.has(character)
      and every other_role, other in cast { other_role == role or other != character }
  }) and every condition in @conditions { @is_met_so_far(condition, cast) }
}

// A condition isn't judged until all of its roles are filled.
spec fn Casting.is_met_so_far(self, condition: Condition<Relation>, cast: Cast) -> Bool {
  (any role in condition.pattern().roles { role != anyone and not cast.has(role) })
    or (@timing.keeps(condition, cast, @period)
      and (condition is :holds(_)) == any fact: Fact<Relation> {
        @facts.all.has(fact) and condition.pattern().describes(cast, fact)
      })
}

// The characters worth trying in a role: all of a set, or those in one place of some facts. A pool
// may have the same character several times.
type Pool<Relation: Key + Copy + Owned> =
  | all_of(read Set<Text>)
  | named_in(read Set<Fact<Relation>>, Size)
  | few(List<Text>)
  | nobody

fn Pool.size(self) -> Size {
  claim result == @listed().size

  match self {
    :all_of(characters) => characters.size
    :named_in(facts, _) => facts.size
    :few(names) => names.size
    :nobody => 0
  }
}

fn Pool.character(self, at: Size) -> Str {
  claim at < @listed().size and result == @listed()[at]

  match self {
    :all_of(characters) => characters.key_at(at)
    :named_in(facts, place) => facts.key_at(at).characters[place]
    :few(names) => names[at]
    :nobody => panic("an empty pool has no characters")
  }
}

// The pool's characters, in order. No fact is too short for its place, so the "" is never used.
spec fn Pool.listed(self) -> [Text] {
  match self {
    :all_of(characters) => characters.keys()
    :named_in(facts, place) => facts.keys().map(fact => fact.characters.get(place) else "")
    :few(names) => names
    :nobody => []
  }
}

spec fn Pool.is_among(self, characters: Set<Text>) -> Bool {
  match self {
    :all_of(names) => every name in names { characters.has(name) }
    :named_in(facts, _) => every fact in facts { fact.is_about(characters) }
    :few(names) => every name in names { characters.has(name) }
    :nobody => true
  }
}

pub fn Casting.every_cast(self) -> List<Cast> {
  proved require @is_sound()
  claim every cast: Cast {
    if @allows(cast) { result.has(cast) }
  }

  claim every cast in result { @allows(cast) }
  claim result.all_distinct(cast => cast)

  var cast: Cast = Map(), found = List<Cast>()
  if @can_begin() { @add_completions(edit cast, @roles, edit found) }
  found
}

fn Casting.add_completions(self, edit cast: Cast, unfilled: [Text], edit found: List<Cast>) {
  decreases unfilled.size
  proved require @is_sound(), @is_left(cast, unfilled), @is_fine_so_far(cast)
  claim cast.entry_list() == (old cast).entry_list()
  claim every full: Cast {
    if (old found).has(full) or @completes(full, old cast) { found.has(full) }
  }

  claim old found.size <= found.size and identical(found[..old found.size], old found)
  claim every at in old found.size..found.size {
    @completes(found[at], old cast)
      and every earlier in old found.size..at { found[earlier] != found[at] }
  }

  if not @has_enough_for(edit cast, unfilled) { return }
  (role, rest) = @next_role(cast, unfilled) else return found.push(cast)
  pool = @pool(role, cast)
  found_before = found.size
  var tried = Set<Text>()
  for at in 0..pool.size() {
    invariant cast.entry_list() == (old cast).entry_list()
    invariant old found.size <= found.size and identical(found[..old found.size], old found)
    invariant every place in old found.size..found.size {
      @completes(found[place], old cast)
        and tried.has(found[place][role])
        and every earlier in old found.size..place { found[earlier] != found[place] }
    }

    invariant every full: Cast {
      if @completes(full, old cast)
          and (tried.has(full[role]) or pool.listed()[..at].has(full[role])) {
        found.has(full)
      }
    }

    character = pool.character(at)
    if tried.has(character) or not @try_fill(edit cast, role, character) { continue }
    tried.add(character)

    // allow(deep-input): it goes one level deeper for each of a template's roles.
    @add_completions(edit cast, rest, edit found)
    cast.swap_remove(role)
    if found.size == found_before and @should_give_up(edit cast, unfilled, role, tried) { return }
  }
}

// Returns one of the casts without listing them, or none if there are none. Each has a chance. All
// who could have the role that's filled first are equally likely to get it, and so the casts are
// too, if none of those characters has that role in two of them.
pub fn Casting.draw(self, edit rng: random.Rng) -> Cast? {
  proved require @is_sound()
  claim if result is some(cast) {
    @allows(cast)
  } else {
    every cast: Cast { not @allows(cast) }
  }

  var cast: Cast = Map()
  if @can_begin() and @complete(edit cast, @roles, edit rng) { cast } else { none }
}

// Fills the remaining roles, or returns false and leaves the cast as it was.
fn Casting.complete(self, edit cast: Cast, unfilled: [Text], edit rng: random.Rng) -> Bool {
  decreases unfilled.size
  proved require @is_sound(), @is_left(cast, unfilled), @is_fine_so_far(cast)
  claim if result {
    @completes(cast, old cast)
  } else {
    cast.entry_list() == (old cast).entry_list() and every full: Cast { not @completes(full, cast) }
  }

  if not @has_enough_for(edit cast, unfilled) { return false }
  (role, rest) = @next_role(cast, unfilled) else return true
  pool = @pool_to_draw(role, cast)
  var untried = List.filled_by(pool.size(), at => at), tried = Set<Text>()
  while not untried.is_empty() {
    invariant cast.entry_list() == (old cast).entry_list()
    invariant every full: Cast {
      if @completes(full, cast) {
        not tried.has(full[role]) and any at in untried { pool.listed().get(at) == full[role] }
      }
    }

    character = pool.character(untried.swap_remove(rng.below(untried.size)))
    if tried.has(character) or not @try_fill(edit cast, role, character) { continue }
    prove @characters.has(character)
    tried.add(character)

    // allow(deep-input): it goes one level deeper for each of a template's roles.
    if @complete(edit cast, rest, edit rng) { return true }
    cast.swap_remove(role)
    if @should_give_up(edit cast, unfilled, role, tried) { return false }
  }

  false
}

// This is where a condition that names no role gets tested.
fn Casting.can_begin(self) -> Bool { @conditions.all(condition => @may_meet(condition, Map())) }

// A dead end may have nothing to do with the role that was just filled, and then its other
// candidates would all meet the same one. So this asks whether there's any hope. Each of those who
// were tried in the role has led to a dead end.
fn Casting.should_give_up(
  self,
  edit cast: Cast,
  unfilled: [Text],
  role: Text,
  tried: Set<Text>,
) -> Bool {
  proved require @is_sound(), @are_unfilled(cast, unfilled)
  claim cast.entry_list() == (old cast).entry_list()
  claim if result {
    every full: Cast { not @completes(full, cast) }
  }

  // It takes four roles to make two groups that have ties.
  if unfilled.size > 3 {
    return tried.size == 1 and not @has_hope_for(edit cast, unfilled)
  }

  if unfilled.size < 3 or not tried.size.is_power_of_two() { return false }

  // The other two may be hopeless by themselves, as a couple can be whoever their witness is. But
  // if this role narrows their pools, finding that out can cost far more than a dead end. So it
  // waits until the dead ends have cost as much, going by the latest each time that they double.
  pair = unfilled.filter(other => other != role)
  var dead_end = copy cast
  dead_end[role] = tried.key_at(tried.size - 1)
  tried.size * @least_to_try(pair, dead_end) >= @least_to_try(pair, cast)
    and not @has_hope_for(edit cast, pair)
}

// It takes at least this many candidates to rule out two roles.
fn Casting.least_to_try(self, pair: [Text], cast: Cast) -> Size {
  min(@pool(pair[0], cast).size(), @pool(pair[1], cast).size())
}

// Whether each group of these roles could be filled, if it's judged apart from the others. Filling
// one role can split its group, so the groups' costs add up where a search's would multiply. The
// cast is left as it was.
fn Casting.has_hope_for(self, edit cast: Cast, unfilled: [Text]) -> Bool {
  decreases 2 * unfilled.size + 1
  proved require @is_sound(), @are_unfilled(cast, unfilled)
  claim cast.entry_list() == (old cast).entry_list()
  claim if not result {
    every full: Cast { not @completes(full, cast) }
  }

  if not @has_enough_for(edit cast, unfilled) { return false }

  // A group with few candidates is the quickest to rule out.
  var judged = Set<Text>()
  for role in unfilled.sorted_by(role => @pool(role, cast).size()) {
    invariant cast.entry_list() == (old cast).entry_list()

    if judged.has(role) { continue }
    tied = graph.reachable([role], member => @ties_of(member, unfilled))
    judged.add_all(tied)

    // allow(deep-input): it goes one level deeper for each of a template's roles.
    if not @has_hope_for_group(edit cast, unfilled.filter(member => tied.has(member))) {
      return false
    }
  }

  true
}

fn Casting.has_hope_for_group(self, edit cast: Cast, group: [Text]) -> Bool {
  decreases 2 * group.size
  proved require @is_sound(), @are_unfilled(cast, group)
  claim cast.entry_list() == (old cast).entry_list()
  claim if not result {
    every full: Cast { not @completes(full, cast) }
  }

  hub = group.find_min_by(role => @cost_per_tie(role, group, cast)) else return true
  var rest = copy group
  role = rest.remove(hub)
  pool = @pool(role, cast)
  var tried = Set<Text>()
  for at in 0..pool.size() {
    invariant cast.entry_list() == (old cast).entry_list()
    invariant every full: Cast {
      if @completes(full, cast) {
        not tried.has(full[role]) and not pool.listed()[..at].has(full[role])
      }
    }

    character = pool.character(at)
    if tried.has(character) or not @try_fill(edit cast, role, character) { continue }
    tried.add(character)
    has_hope = @has_hope_for(edit cast, rest)
    cast.swap_remove(role)
    if has_hope { return true }

    // If the rest are hopeless even with this role left empty, no other candidate can help.
    if tried.size == 1 and not @has_hope_for(edit cast, rest) { return false }
  }

  false
}

// Filling a role multiplies the work by the size of its pool, and cuts its ties. So a trial's
// accused goes before its jurors, who then have no ties left.
fn Casting.cost_per_tie(self, role: Text, group: [Text], cast: Cast) -> F64 {
  F64(@pool(role, cast).size() + 1).ln() / F64(@ties_of(role, group).size + 1)
}

// Whether the unfilled roles could each have a different character, if each is judged by itself.
// Without this, a jury of twelve would try every order of its eleven candidates before giving up.
// The cast is left as it was.
fn Casting.has_enough_for(self, edit cast: Cast, unfilled: [Text]) -> Bool {
  proved require @is_sound(), @are_unfilled(cast, unfilled)
  claim cast.entry_list() == (old cast).entry_list()
  claim if not result {
    every full: Cast { not @completes(full, cast) }
  }

  if unfilled.size <= 1 { return true }  // Searching for the last role is just as quick.

  // Ruling a role out takes its whole pool, so the smallest go first. Otherwise a large one would
  // be gone through at each dead end, however little it had to do with them.
  pools = unfilled.map(role => @pool(role, cast))
  order = List.filled_by(pools.size, at => at).sorted_by(at => pools[at].size())
  var shortlists = List<Set<Text>>()
  for done, at in order {
    invariant cast.entry_list() == (old cast).entry_list() and shortlists.size == done
    invariant every place, shortlist in shortlists {
      every full: Cast {
        if @completes(full, cast) and shortlist.size < unfilled.size {
          shortlist.has(full[unfilled[order[place]]])
        }
      }
    }

    // A role with this many candidates has one left, whomever the other roles take.
    shortlist = @shortlist(edit cast, unfilled[at], pools[at], unfilled.size)
    if shortlist.is_empty() { return false }
    shortlists.push(shortlist)
  }

  if not has_shortage(shortlists) { return true }
  prove every full: Cast { not @completes(full, cast) } by {
    if @completes(full, cast) {
      prove rules_out(shortlists, order.map(at => full[unfilled[at]]))
    }
  }

  false
}

// Returns some of the role's pool who could fill it next, and stops once it has `count` of them.
fn Casting.shortlist(
  self,
  edit cast: Cast,
  role: Text,
  pool: Pool<Relation>,
  count: Size,
) -> Set<Text> {
  proved require @is_sound(), @roles.has(role), not cast.has(role)
  proved require every full: Cast {
    if @completes(full, cast) { pool.listed().has(full[role]) }
  }

  claim cast.entry_list() == (old cast).entry_list()
  claim every full: Cast {
    if @completes(full, cast) and result.size != count { result.has(full[role]) }
  }

  var found = Set<Text>()
  for at in 0..pool.size() {
    invariant cast.entry_list() == (old cast).entry_list()
    invariant every full: Cast {
      if @completes(full, cast) and pool.listed()[..at].has(full[role]) { found.has(full[role]) }
    }

    character = pool.character(at)
    if not @try_fill(edit cast, role, character) { continue }
    cast.swap_remove(role)
    found.add(character)
    if found.size == count { break }
  }

  found
}

// Puts the character in the role, unless they have another or a condition rules them out.
fn Casting.try_fill(self, edit cast: Cast, role: Text, character: Str) -> Bool {
  proved require @is_sound(), @roles.has(role), not cast.has(role)
  claim if result {
    cast.entry_list() == (old cast).entry_list() + [MapEntry { key: role, value: character }]
  } else {
    cast.entry_list() == (old cast).entry_list()
  }

  claim every full: Cast {
    if @completes(full, old cast) and full.get(role) == character {
      result and @completes(full, cast)
    }
  }

  claim if result and @is_fine_so_far(old cast) and @characters.has(character) {
    @is_fine_so_far(cast)
  }

  if cast.any((_, other) => other == character) { return false }
  cast[role] = character
  fits = @conditions.all(
    condition => not condition.pattern().roles.has(role) or @may_meet(condition, cast)
  )
  if not fits { cast.swap_remove(role) }
  fits
}

// An unfilled role matches every character. That can only help a `holds`, so one is tested at once,
// while a `lacks` has to wait for all of its roles.
fn Casting.may_meet(self, condition: Condition<Relation>, cast: Cast) -> Bool {
  claim every full: Cast {
    if @completes(full, cast) and @conditions.has(condition) and not @roles.has(anyone) { result }
  }

  claim if result { @is_met_so_far(condition, cast) }

  must_wait = condition is :lacks(pattern) and pattern.roles.any(role => is_unfilled(role, cast))
  must_wait or (@timing.permits(condition, cast, @period) and @facts.meets(condition, cast))
}

fn is_unfilled(role: Str, cast: Cast) -> Bool { role != anyone and not cast.has(role) }

// Returns the role to fill next, and the rest. Only a role that's tied to another can lead to a
// dead end, so those go first. Of them, the one with the smallest pool leaves the least to back out
// of, and among equals, the one with the most ties meets an obstacle soonest.
fn Casting.next_role(self, cast: Cast, unfilled: [Text]) -> (Text, List<Text>)? {
  claim (result is none) == unfilled.is_empty()
  claim if result is some((first, others)) {
    any at, role in unfilled { role == first and others == unfilled.without(at) }
  }

  claim if result is some((_, others)) { others.size < unfilled.size }

  at = try unfilled.find_min_by(role => {
    ties = @tie_count(role, cast)
    (ties == 0, @pool(role, cast).size(), -ties)
  })

  var rest = copy unfilled
  role = rest.remove(at)
  (role, rest)
}

// How many conditions the role shares with others that are unfilled.
fn Casting.tie_count(self, role: Text, cast: Cast) -> Int {
  @conditions.count(condition => {
    roles = condition.pattern().roles
    roles.has(role) and roles.any(other => other != role and is_unfilled(other, cast))
  })
}

// Returns those of the group that share a condition with the role.
fn Casting.ties_of(self, role: Text, group: [Text]) -> List<Text> {
  var ties = List<Text>()
  for condition in @conditions {
    roles = condition.pattern().roles
    if not roles.has(role) { continue }
    for other in roles {
      if other != role and group.has(other) { ties.push_unique(other) }
    }
  }

  ties
}

// Returns the smallest pool that any one of the role's conditions gives.
fn Casting.pool(self, role: Text, cast: Cast) -> Pool<Relation> {
  from self
  claim every full: Cast {
    if @completes(full, cast) and @roles.has(role) { result.listed().has(full[role]) }
  }

  claim if @is_sound() { result.is_among(@characters) }

  var smallest: Pool<Relation> = :all_of(@characters)
  for condition in @conditions {
    :holds(pattern) = condition else continue
    place = pattern.roles.find(role) else continue
    facts = @facts.near(pattern, cast) else return :nobody
    if facts.size < smallest.size() { smallest = :named_in(facts, place) }
  }

  // Facts that are too old or too young can pile up as a history grows. The rest have to be copied
  // to make a pool, which pays only if they're a small part of it.
  for condition in @conditions {
    :holds(pattern) = condition else continue
    if not pattern.has_limits() { continue }
    place = pattern.roles.find(role) else continue
    onsets = onsets_for(pattern, @period)
    names =
      @timing.ages.characters_in(place, pattern, cast, onsets, smallest.size() / 8) else continue
    smallest = :few(names)
  }

  smallest
}

// Returns a pool to draw from. For the role that's filled first it has nobody twice, so that being
// in many facts gives nobody an edge.
fn Casting.pool_to_draw(self, role: Text, cast: Cast) -> Pool<Relation> {
  from self
  claim if cast.is_empty() { result.listed().all_distinct(name => name) }
  claim every full: Cast {
    if @completes(full, cast) and @roles.has(role) { result.listed().has(full[role]) }
  }

  claim if @is_sound() { result.is_among(@characters) }

  pool = @pool(role, cast)
  if not cast.is_empty() { return pool }
  if pool is :few(names) { return :few(Set.of(names).into_list()) }
  var fewest = @characters
  for condition in @conditions {
    :holds(pattern) = condition else continue
    place = pattern.roles.find(role) else continue
    names = @facts.named_in(pattern.relation, place) else return :nobody
    if names.size < fewest.size { fewest = names }
  }

  :all_of(fewest)
}
