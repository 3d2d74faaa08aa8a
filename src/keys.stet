// Finds the nodes whose key changed, and whose label and edges didn't.

import ./changes { KeyChange }
import ./ledger { Ledger, Side }
import ./network { Edge, Graph, Id }

// A keyed node that only one graph has, apart from its key. The links are sorted, so that two nodes
// match if their outlines are equal.
data Outline { label: Text, links: List<Link> }

// An edge, as one of its ends sees it.
data Link { is_outgoing: Bool, other: End, label: Text }

type End =
  | itself
  | node(Id)
  | labeled(Text)  // A keyed node that only this graph has, and whose label is unique in it.

// This has to come before any move is recorded, since it only sees unexplained differences.
pub fn changed_keys(ledger: Ledger, before: Graph, after: Graph) -> List<KeyChange> {
  (removed, added) = (keyed_labels(ledger, :removed), keyed_labels(ledger, :added))
  if removed.is_empty() or added.is_empty() { return [] }
  sole_matches(outlines(ledger, :removed, removed, before), outlines(ledger, :added, added, after))
}

// The label of each key that only this side's graph has.
fn keyed_labels(ledger: Ledger, side: Side) -> Map<Text, Text> {
  var labels = Map<Text, Text>()
  for node in ledger.nodes(side) {
    if node.id is :key(key) { labels[key] = node.label }
  }

  labels
}

fn outlines(
  ledger: Ledger,
  side: Side,
  labels: Map<Text, Text>,
  graph: Graph,
) -> Map<Text, Outline> {
  unique = unique_labels(labels, graph)
  var links = Map<Text, List<Link>>()
  for edge in ledger.edges(side) {
    if edge.from is :key(key) and labels.has(key) {
      links.get_or_insert(key, []).push(Link(edge, edge.from, unique))
    }

    if edge.to != edge.from and edge.to is :key(key) and labels.has(key) {
      links.get_or_insert(key, []).push(Link(edge, edge.to, unique))
    }
  }

  var found = Map<Text, Outline>()
  for key, label in labels {
    var own = links.swap_remove(key) else []
    own.sort_by(link => link.order())
    found[key] = Outline { label, links: own }
  }

  found
}

// Keeps the keys whose label no other node of the graph has.
fn unique_labels(labels: Map<Text, Text>, graph: Graph) -> Map<Text, Text> {
  holders = sole_holders(graph.nodes)
  labels.filter((_, label) => holders[label] is not none)
}

// A key that both graphs have mustn't be in `unique`. If such a node passed its label on, an edge
// that moved with the label would seem unchanged.
fn Link.new(edge: Edge, id: Id, unique: Map<Text, Text>) -> Link {
  other: End = match edge.other_end(id) {
    end if end == id => :itself
    :key(key) if unique.has(key) => :labeled(unique[key])
    end => :node(end)
  }

  Link { is_outgoing: edge.from == id, other, label: edge.label }
}

// A sort key, on which no two links tie.
fn Link.order(self) -> (Bool, Str, Int, (Bool, Str, Int)) {
  match @other {
    :itself => (@is_outgoing, @label, 0, (false, "", 0))
    :node(id) => (@is_outgoing, @label, 1, id.order())
    :labeled(label) => (@is_outgoing, @label, 2, (false, label, 0))
  }
}

// Pairs the keys whose outline no third node has.
fn sole_matches(removed: Map<Text, Outline>, added: Map<Text, Outline>) -> List<KeyChange> {
  new_keys = sole_holders(added)
  sole_holders(removed).filter_map((outline, from) => {
    KeyChange { from: try from, to: try (try new_keys.get(outline)) }
  })
}

// Maps each value to the key that has it, or to none if several do.
fn sole_holders<K: Key + Copy + Owned, V: Key + Copy + Owned>(values: Map<K, V>) -> Map<V, K?> {
  var holders = Map<V, K?>()
  for key, value in values {
    holders[value] = if holders.has(value) { none } else { some(key) }
  }

  holders
}
