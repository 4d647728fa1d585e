// Cuts a search short where it's sure to find nothing. No cast is lost, but a draw that ends sooner
// uses less of the generator, so a change here can give a seed another history.

part of casting

// A dead end may have nothing to do with the role that was just filled, and then its other
// candidates would all meet the same one. So this asks whether there's any hope. Each of those who
// were tried in the role has led to a dead end.
fn Casting.should_give_up(
  self,
  edit cast: Cast,
  unfilled: [Text],
  role: Text,
  tried: Set<Text>,
) -> Bool {
  proved require @is_sound(), @are_unfilled(cast, unfilled)
  claim cast.entry_list() == (old cast).entry_list()
  claim if result {
    every full: Cast { not @completes(full, cast) }
  }

  @finds_hopeless_group(edit cast, unfilled, tried.size)
    or @finds_hopeless_pair(edit cast, unfilled, role, tried)
}

// The unfilled roles may fall into groups that have no ties between them, as a couple and a jury
// do, and one group may be hopeless. That's the same at every dead end, so only the first looks.
fn Casting.finds_hopeless_group(self, edit cast: Cast, unfilled: [Text], dead_ends: Size) -> Bool {
  proved require @is_sound(), @are_unfilled(cast, unfilled)
  claim cast.entry_list() == (old cast).entry_list()
  claim if result {
    every full: Cast { not @completes(full, cast) }
  }

  // It takes four roles to make two groups that each have ties within them.
  unfilled.size >= 4 and dead_ends == 1 and not @has_hope_for(edit cast, unfilled)
}

// Where just two roles are left besides this one, they may be hopeless by themselves, as a couple
// can be whoever their witness is.
fn Casting.finds_hopeless_pair(
  self,
  edit cast: Cast,
  unfilled: [Text],
  role: Text,
  tried: Set<Text>,
) -> Bool {
  proved require @is_sound(), @are_unfilled(cast, unfilled)
  claim cast.entry_list() == (old cast).entry_list()
  claim if result {
    every full: Cast { not @completes(full, cast) }
  }

  // If this role narrows their pools, finding that out can cost far more than a dead end. So it
  // waits until the dead ends have cost as much, going by the latest each time that they double.
  if unfilled.size != 3 or not tried.size.is_power_of_two() { return false }
  pair = unfilled.filter(other => other != role)
  var dead_end = copy cast
  dead_end[role] = tried.key_at(tried.size - 1)
  tried.size * @least_to_try(pair, dead_end) >= @least_to_try(pair, cast)
    and not @has_hope_for(edit cast, pair)
}

// It takes at least this many candidates to rule out two roles.
fn Casting.least_to_try(self, pair: [Text], cast: Cast) -> Size {
  min(@pool(pair[0], cast).size(), @pool(pair[1], cast).size())
}

// Whether each group of these roles could be filled, if it's judged apart from the others. Filling
// one role can split its group, so the groups' costs add up where a search's would multiply. The
// cast is left as it was.
fn Casting.has_hope_for(self, edit cast: Cast, unfilled: [Text]) -> Bool {
  decreases 2 * unfilled.size + 1
  proved require @is_sound(), @are_unfilled(cast, unfilled)
  claim cast.entry_list() == (old cast).entry_list()
  claim if not result {
    every full: Cast { not @completes(full, cast) }
  }

  if not @has_enough_for(edit cast, unfilled) { return false }

  // A group with few candidates is the quickest to rule out.
  var judged = Set<Text>()
  for role in unfilled.sorted_by(role => @pool(role, cast).size()) {
    invariant cast.entry_list() == (old cast).entry_list()

    if judged.has(role) { continue }
    tied = graph.reachable([role], member => @ties_of(member, unfilled))
    judged.add_all(tied)

    // allow(deep-input): it goes one level deeper for each of a template's roles.
    if not @has_hope_for_group(edit cast, unfilled.filter(member => tied.has(member))) {
      return false
    }
  }

  true
}

fn Casting.has_hope_for_group(self, edit cast: Cast, group: [Text]) -> Bool {
  decreases 2 * group.size
  proved require @is_sound(), @are_unfilled(cast, group)
  claim cast.entry_list() == (old cast).entry_list()
  claim if not result {
    every full: Cast { not @completes(full, cast) }
  }

  hub = group.find_min_by(role => @cost_per_tie(role, group, cast)) else return true
  var rest = copy group
  role = rest.remove(hub)
  pool = @pool(role, cast)
  var tried = Set<Text>()
  for at in 0..pool.size() {
    invariant cast.entry_list() == (old cast).entry_list()
    invariant every full: Cast {
      if @completes(full, cast) {
        not tried.has(full[role]) and not pool.listed()[..at].has(full[role])
      }
    }

    character = pool.character(at)
    if tried.has(character) or not @try_fill(edit cast, role, character) { continue }
    tried.add(character)
    has_hope = @has_hope_for(edit cast, rest)
    cast.swap_remove(role)
    if has_hope { return true }

    // If the rest are hopeless even with this role left empty, no other candidate can help.
    if tried.size == 1 and not @has_hope_for(edit cast, rest) { return false }
  }

  false
}

// Filling a role multiplies the work by the size of its pool, and cuts its ties. So a trial's
// accused goes before its jurors, who then have no ties left.
fn Casting.cost_per_tie(self, role: Text, group: [Text], cast: Cast) -> F64 {
  F64(@pool(role, cast).size() + 1).ln() / F64(@ties_of(role, group).size + 1)
}

// Returns the role's ties, which are the other roles of the group that share a condition with it.
fn Casting.ties_of(self, role: Text, group: [Text]) -> List<Text> {
  var ties = List<Text>()
  for condition in @conditions {
    roles = condition.pattern().roles
    if not roles.has(role) { continue }
    for other in roles {
      if other != role and group.has(other) { ties.push_unique(other) }
    }
  }

  ties
}

// Whether the unfilled roles could each have a different character, if each is judged by itself.
// Without this, a jury of twelve would try every order of its eleven candidates before giving up.
// The cast is left as it was.
fn Casting.has_enough_for(self, edit cast: Cast, unfilled: [Text]) -> Bool {
  proved require @is_sound(), @are_unfilled(cast, unfilled)
  claim cast.entry_list() == (old cast).entry_list()
  claim if not result {
    every full: Cast { not @completes(full, cast) }
  }

  if unfilled.size <= 1 { return true }  // Searching for the last role is just as quick.

  // Ruling a role out takes its whole pool, so the smallest go first. Otherwise a large one would
  // be gone through at each dead end, however little it had to do with them.
  pools = unfilled.map(role => @pool(role, cast))
  order = List.filled_by(pools.size, at => at).sorted_by(at => pools[at].size())
  var shortlists = List<Set<Text>>()
  for done, at in order {
    invariant cast.entry_list() == (old cast).entry_list() and shortlists.size == done
    invariant every place, shortlist in shortlists {
      every full: Cast {
        if @completes(full, cast) and shortlist.size < unfilled.size {
          shortlist.has(full[unfilled[order[place]]])
        }
      }
    }

    // A role with this many candidates has one left, whomever the other roles take.
    shortlist = @shortlist(edit cast, unfilled[at], pools[at], unfilled.size)
    if shortlist.is_empty() { return false }
    shortlists.push(shortlist)
  }

  if not has_shortage(shortlists) { return true }
  prove every full: Cast { not @completes(full, cast) } by {
    if @completes(full, cast) {
      prove rules_out(shortlists, order.map(at => full[unfilled[at]]))
    }
  }

  false
}

// Returns some of the role's pool who could fill it next, and stops once it has `count` of them.
fn Casting.shortlist(
  self,
  edit cast: Cast,
  role: Text,
  pool: Pool<Relation>,
  count: Size,
) -> Set<Text> {
  proved require @is_sound(), @roles.has(role), not cast.has(role)
  proved require every full: Cast {
    if @completes(full, cast) { pool.listed().has(full[role]) }
  }

  claim cast.entry_list() == (old cast).entry_list()
  claim every full: Cast {
    if @completes(full, cast) and result.size != count { result.has(full[role]) }
  }

  var found = Set<Text>()
  for at in 0..pool.size() {
    invariant cast.entry_list() == (old cast).entry_list()
    invariant every full: Cast {
      if @completes(full, cast) and pool.listed()[..at].has(full[role]) { found.has(full[role]) }
    }

    character = pool.character(at)
    if not @try_fill(edit cast, role, character) { continue }
    cast.swap_remove(role)
    found.add(character)
    if found.size == count { break }
  }

  found
}
