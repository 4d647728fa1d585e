// Narrows down who is worth trying in a role.

part of casting

// The characters worth trying in a role: all of a set, or those in one place of some facts. A pool
// may have the same character several times.
type Pool<Relation: Key + Copy + Owned> =
  | all_of(read Set<Text>)
  | named_in(read Set<Fact<Relation>>, Size)
  | few(List<Text>)
  | nobody

fn Pool.size(self) -> Size {
  claim result == @listed().size

  match self {
    :all_of(characters) => characters.size
    :named_in(facts, _) => facts.size
    :few(names) => names.size
    :nobody => 0
  }
}

fn Pool.character(self, at: Size) -> Str {
  claim at < @listed().size and result == @listed()[at]

  match self {
    :all_of(characters) => characters.key_at(at)
    :named_in(facts, place) => facts.key_at(at).characters[place]
    :few(names) => names[at]
    :nobody => panic("an empty pool has no characters")
  }
}

// The pool's characters, in order. No fact is too short for its place, so the "" is never used.
spec fn Pool.listed(self) -> [Text] {
  match self {
    :all_of(characters) => characters.keys()
    :named_in(facts, place) => facts.keys().map(fact => fact.characters.get(place) else "")
    :few(names) => names
    :nobody => []
  }
}

spec fn Pool.is_among(self, characters: Set<Text>) -> Bool {
  match self {
    :all_of(names) => every name in names { characters.has(name) }
    :named_in(facts, _) => every fact in facts { fact.is_about(characters) }
    :few(names) => every name in names { characters.has(name) }
    :nobody => true
  }
}

// Returns the smallest pool that any one of the role's conditions gives.
fn Casting.pool(self, role: Text, cast: Cast) -> Pool<Relation> {
  from self
  claim every full: Cast {
    if @completes(full, cast) and @roles.has(role) { result.listed().has(full[role]) }
  }

  claim if @is_sound() { result.is_among(@characters) }

  var smallest: Pool<Relation> = :all_of(@characters)
  for condition in @conditions {
    :holds(pattern) = condition else continue
    place = pattern.roles.find(role) else continue
    facts = @facts.near(pattern, cast) else return :nobody
    if facts.size < smallest.size() { smallest = :named_in(facts, place) }
  }

  if @few_of_age(role, cast, smallest.size()) is some(names) { :few(names) } else { smallest }
}

// Returns the pool to draw from while no role is filled. It has nobody twice, so that being in many
// facts gives nobody an edge.
fn Casting.opening_pool(self, role: Text) -> Pool<Relation> {
  from self
  claim result.listed().all_distinct(name => name)
  claim every full: Cast {
    if @allows(full) and @roles.has(role) { result.listed().has(full[role]) }
  }

  claim if @is_sound() { result.is_among(@characters) }

  var fewest = @characters, pool_size = @characters.size
  for condition in @conditions {
    :holds(pattern) = condition else continue
    place = pattern.roles.find(role) else continue
    names = @facts.named_in(pattern.relation, place) else return :nobody
    if names.size < fewest.size { fewest = names }
    pool_size = min(pool_size, @facts.count_of(pattern.relation))
  }

  of_age = @few_of_age(role, Map(), pool_size) else return :all_of(fewest)
  :few(Set.of(of_age).into_list())
}

// Facts that are too old or too young can pile up as a history grows, so this returns who has the
// role in the rest. They have to be copied, which pays only if they're a small part of the pool
// that they would replace. Otherwise it gives none.
fn Casting.few_of_age(self, role: Text, cast: Cast, pool_size: Size) -> List<Text>? {
  claim if result is some(names) {
    every full: Cast {
      if @completes(full, cast) and @roles.has(role) { names.has(full[role]) }
    }
  }

  claim if @is_sound() and result is some(names) {
    every name in names { @characters.has(name) }
  }

  var fewest: List<Text>? = none
  for condition in @conditions {
    :holds(pattern) = condition else continue
    if not pattern.has_limits() { continue }
    place = pattern.roles.find(role) else continue
    onsets = onsets_for(pattern, @period)
    most = (fewest?.size else pool_size) / 8
    names = @timing.ages.characters_in(place, pattern, cast, onsets, most) else continue
    fewest = names
  }

  fewest
}
