// Spots when some roles have too few candidates between them.

import graph

// Each role has a shortlist. Returns whether it's impossible to give each a different character
// from its own.
pub fn has_shortage(shortlists: [Set<Text>]) -> Bool {
  claim if result {
    every picks: List<Text> { rules_out(shortlists, picks) }
  }

  // The count decides, so a mistake in finding the rivals could slow a search but never lose a
  // cast.
  rivals = find_rivals(shortlists).keys()
  var candidates = Set<Text>()
  for role in rivals { candidates.add_all(shortlists[role]) }

  if candidates.size >= rivals.size { return false }
  prove every picks: List<Text> { rules_out(shortlists, picks) } by {
    too_few_for(shortlists, rivals, candidates, picks)
  }

  true
}

// If each role picks a different character, one of them isn't on their role's shortlist. A
// shortlist that has as many candidates as there are roles doesn't count, since it may have been
// cut short.
pub spec fn rules_out(shortlists: [Set<Text>], picks: [Text]) -> Bool {
  if picks.size != shortlists.size or not picks.all_distinct(pick => pick) { return true }
  any role, shortlist in shortlists {
    shortlist.size < shortlists.size and not shortlist.has(picks[role])
  }
}

proof fn too_few_for(shortlists: [Set<Text>], rivals: [Int], candidates: Set<Text>, picks: [Text]) {
  require candidates.size < rivals.size, rivals.all_distinct(role => role)
  require every role in rivals {
    0 <= role < shortlists.size
      and every character in shortlists[role] { candidates.has(character) }
  }

  claim rules_out(shortlists, picks)

  if picks.size != shortlists.size or not picks.all_distinct(pick => pick) { return }
  pigeonhole_in_range(rivals, role => role, 0, shortlists.size)
  if rivals.first_where(role => not shortlists[role].has(picks[role])) is some(role) {
    pigeonhole(shortlists[role].keys(), character => character, candidates.keys())
  } else {
    pigeonhole(rivals, role => picks[role], candidates.keys())
  }
}

// Returns some roles that have too few candidates between them, or no roles if all can be filled.
fn find_rivals(shortlists: [Set<Text>]) -> Set<Int> {
  // The nodes are the roles, and then the candidates.
  var nodes = Map<Text, Size>(), edges = List<(Int, Int)>()
  for role, shortlist in shortlists {
    for character in shortlist {
      next_node = shortlists.size + nodes.size
      edges.push((role, nodes.get_or_insert(character, next_node)))
    }
  }

  network = graph.Network.undirected(shortlists.size + nodes.size, edges)
    else panic("each edge joins two of the nodes")
  partners = network.maximum_matching()
  left_out = partners[..shortlists.size].find_where(partner => partner is none) else return Set()

  // Its rivals are the roles that took its candidates, those that took theirs, and so on.
  graph.reachable([left_out], role => {
    shortlists[role].filter_map(character => partners[nodes[character]].map(rival => Int(rival)))
  })
}
