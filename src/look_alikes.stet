// Tells a keyless node from its look-alikes, which are the keyless nodes that have its label.

import json { Json }
import ./network { Edge, Graph, Id, Node }

// What a patch remembers of a keyless node of the first graph, to know it again by.
pub data Surroundings {
  had_look_alike: Bool,
  edges: Set<Edge>,
  // The keyless ends of those edges. One that the patch renames is here with both of its labels,
  // since its area may already have been applied.
  neighbors: Set<Node>,
}

pub Surroundings is Json

// What one pass over a graph finds, so that it isn't searched again for each node.
pub type Census { pub readonly graph: read Graph, look_alikes: Set<Id>, edges: Map<Id, List<Edge>> }

// Only the keyless nodes among `ids` can be asked about.
pub fn Census.new(graph: Graph, ids: [Id]) -> Census {
  from graph

  Census { graph, look_alikes: look_alikes(graph), edges: edges_by_node(graph, ids) }
}

fn look_alikes(graph: Graph) -> Set<Id> {
  var found = Set<Id>(), latest = Map<Str, Id>()
  for id, label in graph.nodes {
    if id is :keyless(_) and latest.put(label, id) is some(other) { found.extend([other, id]) }
  }

  found
}

fn edges_by_node(graph: Graph, ids: [Id]) -> Map<Id, List<Edge>> {
  var edges = Map<Id, List<Edge>>()
  for id in ids {
    if id is :keyless(_) { edges[id] = [] }
  }

  for edge in graph.edges {
    if edge.from is :keyless(_) and edit edges.get(edge.from) is some(own) { own.push(edge) }
    if edge.to is :keyless(_) and edit edges.get(edge.to) is some(own) { own.push(edge) }
  }

  edges
}

// `before` is of the first graph, and `after` has to use the same id for the same node.
internal fn Surroundings.new(id: Id, before: Census, after: Graph) -> Surroundings {
  // Sorting keeps a stored patch from depending on the order in which the graph was built.
  edges = Set.of(before.edges[id].sorted_by(edge => edge.order()))
  var neighbors = Set<Node>()
  for edge in edges {
    other = edge.other_end(id)
    if other is :key(_) { continue }
    neighbors.add(Node { id: other, label: before.graph.nodes[other] })
    if after.nodes.get(other) is some(label) { neighbors.add(Node { id: other, label }) }
  }

  Surroundings { had_look_alike: before.look_alikes.has(id), edges, neighbors }
}

// Whether the node with this number can be taken for the one that's remembered. That takes the same
// edges, if it has a look-alike in either graph.
internal fn Surroundings.confirm(self, id: Id, census: Census) -> Bool {
  if not @had_look_alike and not census.look_alikes.has(id) { return true }
  census.edges[id].all(edge => @edges.has(edge))
    and @edges.all(
      edge => census.graph.edges.has(edge) and @allow(edge.other_end(id), census.graph)
    )
}

fn Surroundings.allow(self, neighbor: Id, graph: Graph) -> Bool {
  neighbor is :key(_)
    or (graph.nodes.get(neighbor) is some(label) and @neighbors.has(Node { id: neighbor, label }))
}
