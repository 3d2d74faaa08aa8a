// The package's laws. This file is only here for its proofs, and users can't import it.

import ./graphdiff { Edit, Graph, Id, Node, compare }
import ./src/areas { times_listed }

// The patch fits the first graph, and turns it into exactly the second.
pub fn patch_gives_the_second_graph(before: Graph, after: Graph) -> Graph {
  claim succeeds and result == after

  compare(before, after).apply(before)
}

// So does one that watches nodes.
pub fn watching_changes_nothing(before: Graph, after: Graph, first: [Id], second: [Id]) -> Graph? {
  claim succeeds and (result is none or result == after)

  patch = compare(before, after, first, second) catch _ { return none }
  patch.apply(before)
}

// `compare` claims to list every raw difference. This adds that nothing is ever listed twice.
pub proof fn nothing_is_told_twice(before: Graph, after: Graph, step: Edit) {
  claim if compare(before, after) returns patch { times_listed(step, patch.areas) <= 1 }
}

// A keyed node is removed or added exactly when the other graph lacks its key, so it's paired
// exactly when both have it. And it's never turned into another node.
pub proof fn keyed_nodes_pair_by_key(before: Graph, after: Graph, node: Node) {
  require node.id is :key(_)

  claim if compare(before, after) returns patch {
    patch.id_after(node.id) == node.id
      and times_listed(:remove_node(node), patch.areas) == Int(has_alone(before, node, after))
      and times_listed(:add_node(node), patch.areas) == Int(has_alone(after, node, before))
  }
}

spec fn has_alone(graph: Graph, node: Node, other: Graph) -> Bool {
  graph.nodes.get(node.id) == node.label and not other.nodes.has(node.id)
}
