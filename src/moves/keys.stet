// Finds the nodes whose key changed, and whose label and edges didn't.

import ../changes { KeyChange }
import ../edits { Edit, is_difference }
import ../links { Link, edges_by_node }
import ../network { Edge, Graph, Id, Node }
import ./key_rule {
  has_unique_label, is_changed_key, is_key_only_in, is_match, is_same_edge, keeps_edges,
}
import ./ledger { Ledger, Sign }

// A keyed node that only one graph has, apart from its key. The links are sorted, so that two nodes
// match if their outlines are equal.
data Outline { label: Text, links: List<Link<End, Text>> }

// A link's other end, in terms that mean the same in both graphs.
type End =
  | itself
  | node(Id)
  | labeled(Text)  // A keyed node that only this graph has, and whose label is unique in it.

// This has to come before any move is recorded, since it only sees unexplained differences.
pub fn changed_keys(ledger: Ledger, before: Graph, after: Graph) -> Set<KeyChange> {
  proved require every step: Edit {
    ledger.is_unexplained(step) == is_difference(step, before, after)
  }

  claim every keys: KeyChange { result.has(keys) == is_changed_key(keys, before, after) }

  (removed, added) = (keyed_labels(ledger, :removed), keyed_labels(ledger, :added))
  prove are_labels(removed, before, after) by {
    prove every id, label in before.nodes {
      after.nodes.has(id) or ledger.is_unexplained(:remove_node(Node { id, label }))
    }
  }

  prove are_labels(added, after, before) by {
    prove every id, label in after.nodes {
      before.nodes.has(id) or ledger.is_unexplained(:add_node(Node { id, label }))
    }
  }

  if removed.is_empty() or added.is_empty() { return Set() }
  gone = outlines(removed, ledger.edges(:removed), before, proof_only(after))
  new = outlines(added, ledger.edges(:added), after, proof_only(before))
  prove every from: Text {
    every to: Text {
      is_match(from, to, before, after) == (gone.has(from) and gone.get(from) == new.get(to))
    }
  } by {
    equal_outlines_match(from, to, gone, new, before, after)
  }

  sole_matches(gone, new)
}

// It has the label of each key that only `graph` has.
spec fn are_labels(labels: Map<Text, Text>, graph: Graph, other: Graph) -> Bool {
  every key: Text {
    labels.get(key) == if other.nodes.has(:key(key)) { none } else { graph.nodes.get(:key(key)) }
  }
}

fn keyed_labels(ledger: Ledger, sign: Sign) -> Map<Text, Text> {
  claim every key, label in result {
    ledger.is_unexplained(sign.node_edit(Node { id: :key(key), label }))
  }

  claim every node: Node {
    if node.id is :key(key) and ledger.is_unexplained(sign.node_edit(node)) { result.has(key) }
  }

  var labels = Map<Text, Text>()
  for node in ledger.nodes(sign) {
    if node.id is :key(key) { labels[key] = node.label }
  }

  labels
}

spec fn are_outlines(found: Map<Text, Outline>, graph: Graph, other: Graph) -> Bool {
  (every key: Text { found.has(key) == is_key_only_in(:key(key), graph, other) })
    and every key, outline in found { outline.is_of(:key(key), graph, other) }
}

spec fn Outline.is_of(self, id: Id, graph: Graph, other: Graph) -> Bool {
  graph.nodes.get(id) == @label and are_in_order(@links) and every link: Link<End, Text> {
    @links.has(link)
      == any edge in graph.edges { edge.is_at(id) and link == seen_from(id, edge, graph, other) }
  }
}

spec fn are_in_order(links: [Link<End, Text>]) -> Bool {
  links.strictly_sorted((a, b) => order(a) < order(b))
}

spec fn seen_from(id: Id, edge: Edge, graph: Graph, other: Graph) -> Link<End, Text> {
  end = if edge.from == id { edge.to } else { edge.from }
  Link {
    is_outgoing: edge.from == id,
    label: edge.label,
    other: if end == id {
      :itself
    } else if is_key_only_in(end, graph, other) and has_unique_label(end, graph) {
      :labeled(graph.nodes[end])
    } else {
      :node(end)
    },
  }
}

fn outlines(
  labels: Map<Text, Text>,
  edges: [Edge],
  graph: Graph,
  other: ProofOnly<Graph>,
) -> Map<Text, Outline> {
  proved require are_labels(labels, graph, other)
  proved require every edge: Edge {
    edges.has(edge) == is_difference(:remove_edge(edge), graph, other)
  }

  claim are_outlines(result, graph, other)

  unique = unique_labels(labels, graph)
  by_node = edges_by_node(labels.map((key, _) => Id.key(key)), edges)
  var found = Map<Text, Outline>()
  for key, label in labels {
    invariant every done: Text {
      found.has(done) == (labels.has(done) and not _rest.has(done))
    }

    invariant every done, outline in found { outline.is_of(:key(done), graph, other) }

    id = Id.key(key)
    own = by_node[id]
    prove every edge: Edge { own.has(edge) == (graph.edges.has(edge) and edge.is_at(id)) }
    prove every edge in own {
      link_of(edge, id, unique) == seen_from(id, edge, graph, other)
    }

    outline = Outline { label, links: sorted_links(id, own, unique) }
    prove outline.is_of(id, graph, other)
    found[key] = outline
  }

  found
}

fn sorted_links(id: Id, edges: [Edge], unique: Map<Text, Text>) -> List<Link<End, Text>> {
  claim are_in_order(result)
  claim every link: Link<End, Text> {
    result.has(link) == any edge in edges { link == link_of(edge, id, unique) }
  }

  Set.of(edges.map(edge => link_of(edge, id, unique))).into_list().sorted_by(link => order(link))
}

// Keeps the keys whose label no other node of the graph has.
fn unique_labels(labels: Map<Text, Text>, graph: Graph) -> Map<Text, Text> {
  proved require every key, label in labels { graph.nodes.get(:key(key)) == label }

  claim every key: Text {
    result.get(key) == if has_unique_label(:key(key), graph) { labels.get(key) } else { none }
  }

  wanted = Set.of(labels.values())
  alike = graph.nodes.filter((_, label) => wanted.has(label))
  holders = sole_holders(alike)
  prove every key, label in labels { holders.has(label) == has_unique_label(:key(key), graph) } by {
    prove wanted.has(label)
    prove holds_alone(Id.key(key), label, alike) == has_unique_label(:key(key), graph)
  }

  labels.filter((_, label) => holders.has(label))
}

// A key that both graphs have mustn't be in `unique`. If such a node passed its label on, an edge
// that moved with the label would seem unchanged.
fn link_of(edge: Edge, id: Id, unique: Map<Text, Text>) -> Link<End, Text> {
  other: End = match edge.other_end(id) {
    end if end == id => :itself
    :key(key) if unique.has(key) => :labeled(unique[key])
    end => :node(end)
  }

  Link { is_outgoing: edge.from == id, other, label: edge.label }
}

// A sort key, on which no two links tie.
fn order(link: Link<End, Text>) -> (Bool, Str, Int, (Bool, Str, Int)) {
  match link.other {
    :itself => (link.is_outgoing, link.label, 0, (false, "", 0))
    :node(id) => (link.is_outgoing, link.label, 1, id.order())
    :labeled(label) => (link.is_outgoing, link.label, 2, (false, label, 0))
  }
}

proof fn equal_outlines_match(
  from: Text,
  to: Text,
  gone: Map<Text, Outline>,
  new: Map<Text, Outline>,
  before: Graph,
  after: Graph,
) {
  require are_outlines(gone, before, after), are_outlines(new, after, before)

  claim is_match(from, to, before, after) == (gone.has(from) and gone.get(from) == new.get(to))

  if gone.get(from) is some(one) and new.get(to) is some(other) {
    links_stand_for_edges(:key(from), :key(to), one, other, before, after)
    links_stand_for_edges(:key(to), :key(from), other, one, after, before)
    if is_match(from, to, before, after) {
      same_members_sorted(one.links, other.links, (a, b) => order(a) < order(b))
    }
  }
}

proof fn links_stand_for_edges(
  node: Id,
  heir: Id,
  one: Outline,
  other: Outline,
  before: Graph,
  after: Graph,
) {
  require one.is_of(node, before, after), other.is_of(heir, after, before)

  claim keeps_edges(node, heir, before, after) == every link in one.links { other.links.has(link) }

  prove every edge in before.edges {
    every new in after.edges {
      if edge.is_at(node) {
        is_same_edge(edge, new, node, heir, before, after)
          == (new.is_at(heir)
            and seen_from(node, edge, before, after) == seen_from(heir, new, after, before))
      }
    }
  }
}

// Pairs the keys whose outline no third node has.
fn sole_matches(removed: Map<Text, Outline>, added: Map<Text, Outline>) -> Set<KeyChange> {
  claim every keys: KeyChange {
    result.has(keys)
      == (removed.get(keys.from) is some(outline)
        and holds_alone(keys.from, outline, removed)
        and holds_alone(keys.to, outline, added))
  }

  (old_keys, new_keys) = (sole_holders(removed), sole_holders(added))
  var found = Set<KeyChange>()
  for outline, from in old_keys {
    invariant every keys: KeyChange {
      found.has(keys)
        == (removed.get(keys.from) is some(its)
          and not _rest.has(its)
          and old_keys.get(its) == keys.from
          and new_keys.get(its) == keys.to)
    }

    if new_keys.get(outline) is some(to) { found.add(KeyChange { from, to }) }
  }

  found
}

spec fn holds_alone<K: Key, V: Key>(key: K, value: V, values: Map<K, V>) -> Bool {
  values.get(key) == value and every other: K { other == key or values.get(other) != value }
}

// Maps each value that just one key has to that key.
fn sole_holders<K: Key + Copy + Owned, V: Key + Copy + Owned>(values: Map<K, V>) -> Map<V, K> {
  claim every key: K {
    every value: V {
      (result.get(value) == key) == holds_alone(key, value, values)
    }
  }

  var holders = Map<V, K>(), repeated = Set<V>()
  for key, value in values {
    invariant every its, done in holders { values.get(done) == its and not _rest.has(done) }
    invariant every done, its in values {
      _rest.has(done) or holders.get(its) == done or repeated.has(its)
    }

    invariant every its in repeated {
      every other: K { not holds_alone(other, its, values) }
    }

    if holders.put(value, key) is not none { repeated.add(value) }
  }

  holders.retain((value, _) => not repeated.has(value))
  holders
}
