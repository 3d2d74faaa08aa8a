// Lays one side's edits over a graph that may already have some of the other's.

import ./edits { Edit }
import ./network { Graph }

// An edit that's already been made changes nothing. Unlike `edited`, this works in place, so that
// thousands of clashes can be settled one at a time.
pub fn overlay(take graph: Graph, steps: Set<Edit>) -> Graph {
  var (nodes, edges) = graph.into_parts()
  for step in steps {
    match step {
      :add_node(node) => nodes[node.id] = node.label
      :remove_node(node) => nodes.swap_remove(node.id)
      :rename_node(rename) => nodes[rename.id] = rename.to
      :add_edge(edge) => edges.add(edge)
      :remove_edge(edge) => edges.swap_remove(edge)
    }
  }

  Graph.of_parts(nodes, edges)
}
