// Defines a changed key, for claims. The graphs have to use the same id for the same node.

import ../changes { KeyChange }
import ../network { Edge, Graph, Id }

// The nodes match, and neither has a second match.
pub spec fn is_changed_key(keys: KeyChange, before: Graph, after: Graph) -> Bool {
  is_match(keys.from, keys.to, before, after) and every other: Text {
    (other == keys.to or not is_match(keys.from, other, before, after))
      and (other == keys.from or not is_match(other, keys.to, before, after))
  }
}

// Each key is only in its own graph, and the nodes have the same label and the same edges.
pub spec fn is_match(from: Text, to: Text, before: Graph, after: Graph) -> Bool {
  are_namesakes(:key(from), :key(to), before, after)
    and keeps_edges(:key(from), :key(to), before, after)
    and keeps_edges(:key(to), :key(from), after, before)
}

pub spec fn keeps_edges(node: Id, heir: Id, before: Graph, after: Graph) -> Bool {
  every edge in before.edges {
    if edge.is_at(node) {
      any new in after.edges { is_same_edge(edge, new, node, heir, before, after) }
    }
  }
}

// The heir is wherever the node was, which covers the direction and self-loops.
pub spec fn is_same_edge(
  edge: Edge,
  new: Edge,
  node: Id,
  heir: Id,
  before: Graph,
  after: Graph,
) -> Bool {
  edge.label == new.label
    and (edge.from == node) == (new.from == heir)
    and (edge.to == node) == (new.to == heir)
    and (edge.from == node or is_same_end(edge.from, new.from, before, after))
    and (edge.to == node or is_same_end(edge.to, new.to, before, after))
}

spec fn is_same_end(one: Id, other: Id, before: Graph, after: Graph) -> Bool {
  one == other
    or (are_namesakes(one, other, before, after)
      and has_unique_label(one, before)
      and has_unique_label(other, after))
}

spec fn are_namesakes(one: Id, other: Id, before: Graph, after: Graph) -> Bool {
  is_key_only_in(one, before, after)
    and is_key_only_in(other, after, before)
    and before.nodes.get(one) == after.nodes.get(other)
}

pub spec fn is_key_only_in(id: Id, graph: Graph, other: Graph) -> Bool {
  id is :key(_) and graph.nodes.has(id) and not other.nodes.has(id)
}

pub spec fn has_unique_label(id: Id, graph: Graph) -> Bool {
  every other: Id { other == id or graph.nodes.get(other) != graph.nodes.get(id) }
}
