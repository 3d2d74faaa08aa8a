// Lays one side's edits over a graph that may already have some of the other's.

import ../edits { Edit, collide_at, is_difference, node_edit }
import ../network { Edge, Graph, Id }

// The edits are whole areas of the side, and collide with nothing that was done to the graph.
pub spec fn can_overlay(graph: Graph, steps: Set<Edit>, base: Graph, side: Graph) -> Bool {
  every step in steps {
    is_difference(step, base, side) and every other: Edit {
      every id: Id {
        (if is_difference(other, base, side) and step.touches(id) and other.touches(id) {
          steps.has(other)
        }) and not (is_difference(other, base, graph) and collide_at(id, step, other))
      }
    }
  }
}

// An edit that's already been made changes nothing. Unlike `edited`, this works in place, so that
// thousands of clashes can be settled one at a time.
pub fn overlay(
  take graph: Graph,
  steps: Set<Edit>,
  base: ProofOnly<Graph>,
  side: ProofOnly<Graph>,
) -> Graph {
  proved require can_overlay(graph, steps, base, side)

  claim every step: Edit {
    is_difference(step, base, result) == (is_difference(step, base, old graph) or steps.has(step))
  }

  spec start = graph
  var (nodes, edges) = graph.into_parts()
  for step in steps {
    invariant every id: Id {
      own = node_edit(id, base, side)
      nodes.get(id)
        == if steps.has(own) and not _rest.has(own) {
          side.nodes.get(id)
        } else {
          start.nodes.get(id)
        }
    }

    invariant every edge: Edge {
      own = if side.edges.has(edge) { Edit.add_edge(edge) } else { Edit.remove_edge(edge) }
      edges.has(edge)
        == if steps.has(own) and not _rest.has(own) {
          side.edges.has(edge)
        } else {
          start.edges.has(edge)
        }
    }

    match step {
      :add_node(node) => nodes[node.id] = node.label
      :remove_node(node) => nodes.swap_remove(node.id)
      :rename_node(rename) => nodes[rename.id] = rename.to
      :add_edge(edge) => edges.add(edge)
      :remove_edge(edge) => edges.swap_remove(edge)
    }
  }

  prove every edge in edges { nodes.has(edge.from) and nodes.has(edge.to) } by {
    end_stays(edge, edge.from, start, steps, base, side)
    end_stays(edge, edge.to, start, steps, base, side)
  }

  prove every id: Id {
    if steps.has(node_edit(id, base, side)) {
      start.nodes.get(id) == base.nodes.get(id) or start.nodes.get(id) == side.nodes.get(id)
    }
  } by {
    prove not is_difference(node_edit(id, base, start), base, start)
      or not collide_at(id, node_edit(id, base, side), node_edit(id, base, start))
  }

  Graph.of_parts(nodes, edges)
}

// An edge that's added or kept has this end afterward.
proof fn end_stays(edge: Edge, id: Id, graph: Graph, steps: Set<Edit>, base: Graph, side: Graph) {
  require can_overlay(graph, steps, base, side), edge.is_at(id)
  require steps.has(:add_edge(edge))
    or (graph.edges.has(edge) and not steps.has(:remove_edge(edge)))

  claim if steps.has(node_edit(id, base, side)) { side.nodes.has(id) } else { graph.nodes.has(id) }

  (own, made) = (node_edit(id, base, side), node_edit(id, base, graph))
  prove own.touches(id) and Edit.add_edge(edge).touches(id) and Edit.remove_edge(edge).touches(id)
  prove if steps.has(:add_edge(edge)) {
    not (is_difference(made, base, graph) and collide_at(id, :add_edge(edge), made))
  }

  // Areas are taken whole, so a node is never removed without its edges.
  prove if steps.has(own) and is_difference(:remove_edge(edge), base, side) {
    steps.has(:remove_edge(edge))
  }
}
