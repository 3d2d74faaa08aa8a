// Edges, as one of their ends sees them.

import ./network { Edge, Id }

// What an edge connects a node to, whatever the edge's label. Parallel edges give one neighbor, but
// a node that's both before and after this one counts twice. Each stage has its own way to name the
// other end, such as by its id or its position.
pub data Neighbor<End> { is_outgoing: Bool, other: End }

// One edge to or from a neighbor, with its label.
pub data Link<End, Label> { is_outgoing: Bool, other: End, label: Label }

// Each listed node has just those of the edges that are at it.
pub spec fn are_by_node(found: Map<Id, List<Edge>>, edges: [Edge]) -> Bool {
  every id, own in found {
    every edge: Edge { own.has(edge) == (edges.has(edge) and edge.is_at(id)) }
  }
}

// The edges at each of these nodes. A self-loop is listed twice.
pub fn edges_by_node(ids: [Id], take edges: List<Edge>) -> Map<Id, List<Edge>> {
  claim every id: Id { result.has(id) == ids.has(id) }
  claim are_by_node(result, old edges)

  var found = Map.of(ids, id => (id, List<Edge>()))
  for at, edge in take edges {
    invariant are_by_node(found, (old edges)[..at])

    if edit found.get(edge.from) is some(own) { own.push(edge) }
    if edit found.get(edge.to) is some(own) { own.push(edge) }
  }

  found
}
