// A side's stand-in for a node that it removes is one that it adds with the same neighbors, in the
// same directions. Only neighbors that the side kept from the base count, and there has to be one.

import ../links { Neighbor }
import ../network { Graph, Id }
import ./fork { Branch, Fork }

// The nodes that both sides remove, for which either has a stand-in, and they have none in common.
pub fn with_different_stand_ins(fork: Fork) -> List<Id> {
  removed =
    fork.ours.area_of.keys().filter(id => fork.removes(:ours, id) and fork.removes(:theirs, id))
  if removed.is_empty() { return [] }
  (ours, theirs) = (groups(fork.base, fork.ours), groups(fork.base, fork.theirs))
  overlapping = Set.of(ours.added.filter_map((id, group) => (group, try theirs.added.get(id))))
  removed.filter(id => match (ours.replaced.get(id), theirs.replaced.get(id)) {
    (none, none) => false
    (some(one), some(other)) => not overlapping.has((one, other))
    else => true
  })
}

// A side's new nodes that have the same neighbors form a numbered group. Thousands of twins may all
// stand in for thousands of others, so a removed node just has the number of its stand-ins' group.
type Groups { added: Map<Id, Int> = Map(), replaced: Map<Id, Int> = Map() }

fn groups(base: Graph, side: Branch) -> Groups {
  around = kept_neighbors(base, side)
  var found = Groups {}, numbers = Map<List<Neighbor<Int>>, Int>()
  for id, neighbors in around {
    if not base.nodes.has(id) {
      found.added[id] = numbers.get_or_insert(neighbors, numbers.size)
    }
  }

  for id, neighbors in around {
    if base.nodes.has(id) and numbers.get(neighbors) is some(group) { found.replaced[id] = group }
  }

  found
}

// The sorted neighbors of each node that the side adds or removes, if it has any. All of such a
// node's edges are edits. Each neighbor is given by its position in the base.
fn kept_neighbors(base: Graph, side: Branch) -> Map<Id, List<Neighbor<Int>>> {
  var found = Map<Id, List<Neighbor<Int>>>()
  for step in side.edits {
    (from, to) = step.ends()
    match (kept_position(from, base, side), kept_position(to, base, side)) {
      (none, some(other)) =>
        found.get_or_insert(from, []).push(Neighbor { is_outgoing: true, other })
      (some(other), none) =>
        found.get_or_insert(to, []).push(Neighbor { is_outgoing: false, other })
      else => {}
    }
  }

  for _, edit neighbors in found {
    neighbors.sort_by(neighbor => (neighbor.other, neighbor.is_outgoing))
    neighbors.dedup()
  }

  found
}

fn kept_position(id: Id, base: Graph, side: Branch) -> Int? {
  if side.graph.nodes.has(id) { base.nodes.position(id) } else { none }
}
