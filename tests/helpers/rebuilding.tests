// Builds a graph again, with other ids or in another order.

import ../../src/network { Graph, Id }

pub fn with_ids(graph: Graph, new_id: fn(Id) -> Id) -> Graph {
  var rebuilt = Graph()
  for id, label in graph.nodes { rebuilt.add(new_id(id), label) }
  for edge in graph.edges {
    rebuilt.connect(new_id(edge.from), new_id(edge.to), edge.label)
  }

  rebuilt
}

// An equal graph, whose nodes and edges were added in the opposite order.
pub fn built_backwards(graph: Graph) -> Graph {
  nodes = Map.of(graph.nodes.keys().reversed(), id => (id, graph.nodes[id]))
  Graph.of(nodes, Set.of(graph.edges.keys().reversed()))
}

// The graph as its file might give it after being reordered, with two nodes' ids exchanged.
pub fn swapped(graph: Graph, one: Id, other: Id) -> Graph {
  with_ids(built_backwards(graph), id => if id == one {
    other
  } else if id == other {
    one
  } else {
    id
  })
}

// Adds `shift` to each keyless node's number.
pub fn shifted(graph: Graph, shift: Int) -> Graph {
  with_ids(graph, id => if id is :keyless(number) { :keyless(number + shift) } else { id })
}
