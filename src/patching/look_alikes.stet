// Tells a keyless node from its look-alikes, which are the keyless nodes that have its label.

import json { Json }
import ../links { are_by_node, edges_by_node }
import ../network { Edge, Graph, Id, Node }

// What a patch remembers of a keyless node of the first graph, to know it again by.
pub data Surroundings {
  had_look_alike: Bool,
  edges: Set<Edge>,
  // The keyless ends of those edges. One that the patch renames is here with both of its labels,
  // since its area may already have been applied.
  neighbors: Set<Node>,
}

pub Surroundings is Json

pub spec fn has_look_alike(graph: Graph, id: Id) -> Bool {
  id is :keyless(_) and graph.nodes.has(id) and any other: Id {
    other is :keyless(_) and other != id and graph.nodes.get(other) == graph.nodes.get(id)
  }
}

// Whether these are the node's surroundings in `before`, for a patch that leads to `after`.
pub spec fn Surroundings.are_of(self, id: Id, before: Graph, after: Graph) -> Bool {
  @had_look_alike == has_look_alike(before, id)
    and (every edge: Edge {
      @edges.has(edge) == (before.edges.has(edge) and edge.is_at(id))
    })
    and every node: Node {
      @neighbors.has(node)
        == (node.id is :keyless(_)
          and (any edge in @edges { edge.other_end(id) == node.id })
          and (before.nodes.get(node.id) == node.label or after.nodes.get(node.id) == node.label))
    }
}

// Whether the graph's node with this id can be taken for the one that's remembered.
pub spec fn Surroundings.fit(self, id: Id, graph: Graph) -> Bool {
  if @had_look_alike or has_look_alike(graph, id) {
    (every edge in graph.edges {
      if edge.is_at(id) { @edges.has(edge) }
    })
      and every edge in @edges {
        end = if edge.from == id { edge.to } else { edge.from }
        graph.edges.has(edge)
          and if end is :keyless(_) {
            graph.nodes.get(end) is some(label) and @neighbors.has(Node { id: end, label })
          }
      }
  }
}

// What one pass over a graph finds, so that it isn't searched again for each node.
pub type Census { pub readonly graph: read Graph, look_alikes: Set<Id>, edges: Map<Id, List<Edge>> }
  claim every id: Id { @look_alikes.has(id) == has_look_alike(@graph, id) }
  claim are_by_node(@edges, @graph.edges.keys())

// Whether it can be asked about this node.
pub spec fn Census.covers(self, id: Id) -> Bool { @edges.has(id) }

pub fn Census.new(graph: Graph, ids: [Id]) -> Census {
  from graph
  claim identical(result.graph, graph)
  claim every id in ids { id is :key(_) or result.covers(id) }

  // The graph may be large and the nodes few, so only their edges are copied.
  wanted = Set.of(ids.filter(id => id is :keyless(_)))
  edges = graph.edges.filter_map(edge => {
    if is_wanted(edge.from, wanted) or is_wanted(edge.to, wanted) { edge } else { none }
  })

  Census { graph, look_alikes: look_alikes(graph), edges: edges_by_node(wanted.into_list(), edges) }
}

// Testing the kind first saves hashing every key in the graph.
fn is_wanted(id: Id, wanted: Set<Id>) -> Bool { id is :keyless(_) and wanted.has(id) }

fn look_alikes(graph: Graph) -> Set<Id> {
  claim every id: Id { result.has(id) == has_look_alike(graph, id) }

  var found = Set<Id>(), latest = Map<Str, Id>()
  for id, label in graph.nodes {
    invariant every done in found { has_look_alike(graph, done) }
    invariant every its, done in latest {
      done is :keyless(_) and not _rest.has(done) and graph.nodes.get(done) == its
    }

    invariant every done, its in graph.nodes {
      if done is :keyless(_) and not _rest.has(done) {
        latest.get(its) is some(last) and (last == done or (found.has(done) and found.has(last)))
      }
    }

    if id is :keyless(_) and latest.put(label, id) is some(other) { found.extend([other, id]) }
  }

  found
}

// `before` is of the first graph, and `after` has to use the same id for the same node.
internal fn Surroundings.new(id: Id, before: Census, after: Graph) -> Surroundings {
  claim result.are_of(id, before.graph, after)

  // Sorting keeps a stored patch from depending on the order in which the graph was built.
  edges = Set.of(before.edges[id].sorted_by(edge => edge.order()))
  var neighbors = Set<Node>()
  for edge in edges {
    invariant every node: Node {
      neighbors.has(node)
        == (node.id is :keyless(_)
          and (any done in edges { not _rest.has(done) and done.other_end(id) == node.id })
          and (before.graph.nodes.get(node.id) == node.label
            or after.nodes.get(node.id) == node.label))
    }

    other = edge.other_end(id)
    if other is :key(_) { continue }
    neighbors.add(Node { id: other, label: before.graph.nodes[other] })
    if after.nodes.get(other) is some(label) { neighbors.add(Node { id: other, label }) }
  }

  Surroundings { had_look_alike: before.look_alikes.has(id), edges, neighbors }
}

// A node that has a look-alike in either graph has to have the same edges in both.
internal fn Surroundings.confirm(self, id: Id, census: Census) -> Bool {
  proved require census.covers(id)

  claim result == @fit(id, census.graph)

  if not @had_look_alike and not census.look_alikes.has(id) { return true }
  census.edges[id].all(edge => @edges.has(edge))
    and @edges.all(
      edge => census.graph.edges.has(edge) and @allow(edge.other_end(id), census.graph)
    )
}

fn Surroundings.allow(self, neighbor: Id, graph: Graph) -> Bool {
  neighbor is :key(_)
    or (graph.nodes.get(neighbor) is some(label) and @neighbors.has(Node { id: neighbor, label }))
}
