// Why areas of the two sides clash.

import ../network { Edge, Id }
import ../wording { listed, quoted }
import ./fork { Side }

pub type Reason =
  // Both sides add or rename the node, and give it these labels.
  | different_labels(node: Id, ours: Text, theirs: Text)
  // One side removes the node, and the other renames it or adds this edge to it.
  | removed_and_renamed(node: Id, remover: Side)
  | removed_and_connected(node: Id, remover: Side, edge: Edge)
  // Both sides remove it, and a change that does so adds something that the other area doesn't.
  // A node also clashes if either side has a stand-in for it, and they have none in common.
  | node_replaced(Id)
  | edge_replaced(Edge)
  // Both sides add keyless nodes with one label, which this node leads to, or which lead to it.
  | alike_after(neighbor: Id, added: Additions)
  | alike_before(neighbor: Id, added: Additions)
  // Both sides remove these keyless nodes, and at least one adds others with their label.
  | alike_replaced(removed: List<Id>, added: Additions)
  // Each side has a change that places the node, and that adds an edge that the other area doesn't.
  | different_places(Id)

// Each side's new keyless nodes that have this label and aren't shared.
pub data Additions { label: Text, ours: List<Id> = [], theirs: List<Id> = [] }

// Whether one of the reasons says that this node's label or its removal is disputed.
pub spec fn dispute(reasons: [Reason], id: Id) -> Bool {
  any reason in reasons { reason.disputes(id) }
}

pub spec fn Reason.disputes(self, id: Id) -> Bool {
  match self {
    :different_labels(node, _, _)
      | :removed_and_renamed(node, _)
      | :removed_and_connected(node, _, _) => node == id
    else => false
  }
}

// The areas that clash for this reason are those, of either side, that touch these nodes.
internal fn Reason.nodes(self) -> List<Id> {
  claim every id: Id {
    if @disputes(id) { result == [id] }
  }

  match self {
    :different_labels(node, _, _) | :node_replaced(node) | :different_places(node) => [node]
    :removed_and_renamed(node, _) | :removed_and_connected(node, _, _) => [node]
    :edge_replaced(edge) => [edge.from]
    :alike_after(neighbor, _) | :alike_before(neighbor, _) => [neighbor]
    :alike_replaced(removed, added) => removed + added.ours + added.theirs
  }
}

// Puts a reason in words, with `name` choosing what each node is called.
internal fn Reason.in_words(self, name: fn(Id) -> Text) -> Text {
  match self {
    :different_labels(node, ours, theirs) =>
      "ours labels {name(node)} {quoted(ours)}, and theirs {quoted(theirs)}"
    :removed_and_renamed(node, remover) =>
      "{remover} removes {name(node)}, and {remover.other()} renames it"
    :removed_and_connected(node, remover, edge) =>
      "{remover} removes {name(node)}, and {remover.other()} adds {edge.in_words(name)}"
    :node_replaced(node) => "both remove {name(node)}, and differ on what replaces it"
    :edge_replaced(edge) => "both remove {edge.in_words(name)}, and differ on what replaces it"
    :alike_after(neighbor, added) => "after {name(neighbor)}, {added.in_words(name)}"
    :alike_before(neighbor, added) => "before {name(neighbor)}, {added.in_words(name)}"
    :alike_replaced(removed, added) =>
      "both remove {listed(removed.map(name))}, but {added.in_words(name)}"
    :different_places(node) => "both place {name(node)}, and differ on where"
  }
}

fn Additions.in_words(self, name: fn(Id) -> Text) -> Text {
  var parts = List<Text>()
  if not @ours.is_empty() { parts.push("ours adds {listed(@ours.map(name))}") }
  if not @theirs.is_empty() { parts.push("theirs adds {listed(@theirs.map(name))}") }
  parts.join(", and ")
}

pub Reason is Shown {
  fn text(self) -> Text { @in_words(id => "{id}") }
}
