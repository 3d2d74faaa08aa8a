// Why areas of the two sides clash.

import ./fork { Side }
import ./network { Edge, Id }

pub type Reason =
  // Both sides add or rename the node, and give it these labels.
  | different_labels(node: Id, ours: Text, theirs: Text)
  // One side removes the node, and the other renames it or adds this edge to it.
  | removed_and_renamed(node: Id, remover: Side)
  | removed_and_connected(node: Id, remover: Side, edge: Edge)
  // Both sides remove it, and a change that does so adds something that the other area doesn't.
  | node_replaced(Id)
  | edge_replaced(Edge)
  // Both sides add keyless nodes with one label, which this node leads to, or which lead to it.
  | alike_after(neighbor: Id, added: Additions)
  | alike_before(neighbor: Id, added: Additions)
  // Both sides remove these keyless nodes, and at least one adds others with their label.
  | alike_replaced(removed: List<Id>, added: Additions)

// Each side's new keyless nodes that have this label and aren't shared.
pub data Additions { label: Text, ours: List<Id> = [], theirs: List<Id> = [] }

// The areas that clash for this reason are those, of either side, that touch these nodes.
internal fn Reason.nodes(self) -> List<Id> {
  match self {
    :different_labels(node, _, _) | :node_replaced(node) => [node]
    :removed_and_renamed(node, _) | :removed_and_connected(node, _, _) => [node]
    :edge_replaced(edge) => [edge.from]
    :alike_after(neighbor, _) | :alike_before(neighbor, _) => [neighbor]
    :alike_replaced(removed, added) => removed + added.ours + added.theirs
  }
}
