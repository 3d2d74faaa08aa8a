// Finds splits, where a node's edges were shared out among parts, and mergers. One is the other
// read backwards, so `sign` says which graph has the parts. The comments here speak of a split.

import ../changes { Division }
import ../links { Neighbor }
import ../network { Edge, Graph, Id, Node }
import ./ledger { Ledger, Sign }
import ./losers { Losers }

// The edges that were unexplained when the search began.
type Scene {
  sign: Sign,
  undivided: read Graph,
  divided: read Graph,
  gained: Map<Id, Map<Neighbor<Id>, List<Edge>>>,  // Just the new nodes' neighbors.
  lost: Map<Id, Map<Neighbor<Id>, List<Edge>>>,    // Just the neighbors that some new node gained.
  losers: Losers,
}

pub fn record_divisions(edit ledger: Ledger, sign: Sign, before: Graph, after: Graph) {
  claim ledger.continues(old ledger)

  scene = Scene(ledger, sign, before, after)
  var heirs = Map<Id, List<Id>>()

  // This saves a crowd of twins from repeating one search.
  var origins = Map<List<Neighbor<Id>>, Id?>()
  for node in ledger.nodes(sign) {
    neighbors = scene.gained.get(node.id) else continue
    taken = neighbors.keys().filter(neighbor => scene.losers.count(neighbor) > 0)
    if origins.get_or_insert_by(taken, () => scene.origin(taken)) is some(whole) {
      heirs.get_or_insert(whole, []).push(node.id)
    }
  }

  former = neighbors_by_node(
    scene.undivided.edges.filter(edge => heirs.has(edge.from) or heirs.has(edge.to)).keys(),
    (id, _) => heirs.has(id),
  )
  for whole, candidates in heirs {
    had = Set.of(former[whole].keys())
    parts = candidates.filter(part => scene.is_part(part, whole, had))
    if scene.is_division(whole, parts, former[whole]) {
      scene.record(edit ledger, whole, parts, had)
    }
  }
}

fn Scene.new(ledger: Ledger, sign: Sign, before: Graph, after: Graph) -> Scene {
  from before, after

  new = Set.of(ledger.nodes(sign).map(node => node.id))
  gained = neighbors_by_node(ledger.edges(sign), (id, _) => new.has(id))
  var wanted = Set<Neighbor<Id>>()
  for _, neighbors in gained {
    for neighbor, _ in neighbors { wanted.add(neighbor) }
  }

  lost = neighbors_by_node(ledger.edges(sign.opposite()), (_, neighbor) => wanted.has(neighbor))
  Scene {
    sign,
    undivided: if sign is :added { before } else { after },
    divided: if sign is :added { after } else { before },
    losers: Losers(lost.map((id, neighbors) => (id, neighbors.keys()))),
    gained,
    lost,
  }
}

fn neighbors_by_node(
  edges: [Edge],
  keeps: fn(Id, Neighbor<Id>) -> Bool,
) -> Map<Id, Map<Neighbor<Id>, List<Edge>>> {
  var neighbors = Map<Id, Map<Neighbor<Id>, List<Edge>>>()
  for edge in edges {
    for (id, neighbor) in [
      (edge.from, Neighbor { is_outgoing: true, other: edge.to }),
      (edge.to, Neighbor { is_outgoing: false, other: edge.from }),
    ] {
      if keeps(id, neighbor) {
        neighbors.get_or_insert(id, Map()).get_or_insert(neighbor, []).push(edge)
      }
    }
  }

  neighbors
}

fn Scene.is_in_both(self, id: Id) -> Bool { @undivided.nodes.has(id) and @divided.nodes.has(id) }

// `taken` are the neighbors of a new node that other nodes lost. Returns the node that lost all of
// them, apart from itself, if just one did.
fn Scene.origin(self, taken: [Neighbor<Id>]) -> Id? {
  if taken.is_empty() { return none }
  var neighbors = copy taken
  neighbors.sort_by_int(neighbor => @losers.count(neighbor))  // The rarest rule a node out soonest.
  var wholes = @losers.first_two(neighbors, loser => @accounts_for(loser, neighbors))

  // A whole that's next to its part needn't have lost itself as a neighbor.
  for neighbor in neighbors {
    if wholes.size < 2 and @accounts_for(neighbor.other, neighbors) { wholes.add(neighbor.other) }
  }

  if wholes.size == 1 { wholes.key_at(0) } else { none }
}

fn Scene.accounts_for(self, whole: Id, taken: [Neighbor<Id>]) -> Bool {
  lost = @lost.get(whole) else return false
  taken.any(neighbor => neighbor.other != whole)
    and taken.all(neighbor => neighbor.other == whole or lost.has(neighbor))
}

// Most of a part's neighbors in the rest of the graph have to be ones that the whole had.
fn Scene.is_part(self, part: Id, whole: Id, had: Set<Neighbor<Id>>) -> Bool {
  outside =
    @gained[part].keys().filter(neighbor => neighbor.other != whole and @is_in_both(neighbor.other))
  inherited = outside.filter(neighbor => had.has(neighbor))
  if 2 * inherited.size <= outside.size { return false }
  if not @is_in_both(whole) { return true }

  // Beside a node that stays, it takes more to tell a part from a splice or a redirected edge.
  taken = inherited.filter(neighbor => @lost[whole].has(neighbor))
  took_both_ways =
    taken.any(neighbor => neighbor.is_outgoing) and taken.any(neighbor => not neighbor.is_outgoing)
  stands_apart = outside.size == @gained[part].size
  took_both_ways
    or (stands_apart and (inherited.size >= 2 or @divided.nodes[part] == @undivided.nodes[whole]))
}

// A node that stays has to keep an edge. One that goes has to leave most of its neighbors to its
// parts.
fn Scene.is_division(self, whole: Id, parts: [Id], had: Map<Neighbor<Id>, List<Edge>>) -> Bool {
  if @is_in_both(whole) {
    return not parts.is_empty()
      and had.any((_, edges) => edges.any(edge => @divided.edges.has(edge)))
  }

  inherited =
    Set.of(parts.flat_map(part => @gained[part].keys())).count(neighbor => had.has(neighbor))
  parts.size >= 2 and 2 * inherited > had.count((neighbor, _) => @is_in_both(neighbor.other))
}

// The change takes the edges that were handed on, and those among the parts. Edges that were
// dropped, or are altogether new, are left for other changes.
fn Scene.record(self, edit ledger: Ledger, whole: Id, new_parts: [Id], had: Set<Neighbor<Id>>) {
  claim ledger.continues(old ledger)

  stays = @is_in_both(whole)
  var parts = Set<Id>(), gained = Set<Edge>(), lost = Set<Edge>()
  if stays { parts.add(whole) }
  parts.extend(new_parts)
  for part in new_parts {
    for neighbor, edges in @gained[part] {
      if had.has(neighbor) or parts.has(neighbor.other) { gained.extend(edges) }
      if neighbor.other != whole and @lost[whole].get(neighbor) is some(former) {
        lost.extend(former)
      }
    }
  }

  var steps = ledger.unexplained_edges(@sign.opposite(), lost.keys())
    .map(edge => @sign.opposite().edge_edit(edge))
  if not stays {
    steps.push(@sign.opposite().node_edit(Node { id: whole, label: @undivided.nodes[whole] }))
  }

  for id in new_parts {
    steps.push(@sign.node_edit(Node { id, label: @divided.nodes[id] }))
  }

  for edge in gained { steps.push(@sign.edge_edit(edge)) }

  // A division is told whole or not at all, so it gives way if an earlier one took any of its
  // edits.
  if not steps.all(step => ledger.is_unexplained(step)) { return }
  division = Division { whole, parts: parts.keys() }
  ledger.record(if @sign is :added { :split(division) } else { :merge(division) }, steps)
}
