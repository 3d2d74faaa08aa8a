// A directed graph whose nodes and edges have labels.

import json { Json }
import ./wording { quoted, quoted_if_odd }

// A key names the same node in every version of a graph. A keyless node's number only tells it
// from the other keyless nodes of one version, so any will do, such as its position in a file.
pub type Id = key(Text) | keyless(Int)

pub data Node { id: Id, label: Text }
pub data Edge { from: Id, to: Id, label: Text = "" }

// Two graphs are equal if they have the same nodes and edges, in any order.
pub type Graph { pub readonly nodes: Map<Id, Text>, pub readonly edges: Set<Edge> }
  claim every edge in @edges { @nodes.has(edge.from) and @nodes.has(edge.to) }

pub type GraphError = duplicate_node(Id) | duplicate_edge(Edge) | unknown_node(Id)

pub Graph is Equal
pub Id is Json
pub Node is Json
pub Edge is Json

// What `==` means, in a form that proofs can use.
pub spec fn Graph.matches(self, other: Graph) -> Bool {
  (every id: Id { @nodes.get(id) == other.nodes.get(id) })
    and every edge: Edge { @edges.has(edge) == other.edges.has(edge) }
}

pub fn Graph.new() -> Graph {
  claim result.nodes.is_empty() and result.edges.is_empty()

  Graph { nodes: Map(), edges: Set() }
}

// Makes a graph of the given nodes and edges, or fails if an edge names a node that isn't there.
pub fn Graph.of(take nodes: Map<Id, Text>, take edges: Set<Edge>) -> Graph fails GraphError {
  claim succeeds == every edge in edges { nodes.has(edge.from) and nodes.has(edge.to) }
  claim if fails :unknown_node(id) { not nodes.has(id) }
  claim if succeeds {
    identical(result.nodes, nodes) and identical(result.edges, edges)
  }

  for edge in edges {
    if not nodes.has(edge.from) { fail :unknown_node(edge.from) }
    if not nodes.has(edge.to) { fail :unknown_node(edge.to) }
  }

  Graph { nodes, edges }
}

// Like `Graph.of`, for a caller that can prove what that would check.
internal fn Graph.of_parts(take nodes: Map<Id, Text>, take edges: Set<Edge>) -> Graph {
  proved require every edge in edges { nodes.has(edge.from) and nodes.has(edge.to) }

  Graph { nodes, edges }
}

internal fn Graph.into_parts(take self) -> (Map<Id, Text>, Set<Edge>) { (@nodes, @edges) }

// Adds a node, and returns its id for use in `connect`.
pub fn Graph.add(edit self, id: Id, label: Str) -> ignorable Id fails GraphError {
  claim fails == (old @nodes).has(id)
  claim if succeeds { result == id and @nodes.get(id) == label } else { identical(self, old self) }
  claim every other: Id { other == id or @nodes.get(other) == (old @nodes).get(other) }
  claim identical(@edges, old @edges)

  if @nodes.has(id) { fail :duplicate_node(id) }
  @nodes[id] = label
  id
}

// Adds an edge. Parallel edges need different labels: an exact repeat is refused, since merging it
// with the first would hide it from a comparison.
pub fn Graph.connect(edit self, from: Id, to: Id, label: Str = "") fails GraphError {
  spec added = Edge { from, to, label }

  claim succeeds == (@nodes.has(from) and @nodes.has(to) and not (old @edges).has(added))
  claim every edge: Edge {
    @edges.has(edge) == ((old @edges).has(edge) or (succeeds and edge == added))
  }

  claim identical(@nodes, old @nodes)

  if not @nodes.has(from) { fail :unknown_node(from) }
  if not @nodes.has(to) { fail :unknown_node(to) }
  edge = Edge { from, to, label }
  if not @edges.add(edge) { fail :duplicate_edge(edge) }
}

// A node's position in `nodes`.
internal fn Graph.position(self, id: Id) -> Int {
  @nodes.position(id) else panic("the node is in the graph")
}

// A sort key: keys come first, and then numbers.
internal fn Id.order(self) -> (Bool, Str, Int) {
  match self {
    :key(key) => (false, key, 0)
    :keyless(number) => (true, "", number)
  }
}

// A sort key, on which no two edges tie.
internal fn Edge.order(self) -> ((Bool, Str, Int), (Bool, Str, Int), Str) {
  (@from.order(), @to.order(), @label)
}

pub spec fn Edge.is_at(self, id: Id) -> Bool { @from == id or @to == id }

internal fn Edge.other_end(self, id: Id) -> read Id {
  if @from == id { @to } else { @from }
}

internal fn Edge.in_words(self, name: fn(Id) -> Text) -> Text {
  arrow = if @label.is_empty() { "->" } else { "-[{quoted_if_odd(@label)}]->" }
  "{name(@from)} {arrow} {name(@to)}"
}

pub Id is Shown {
  fn text(self) -> Text {
    match self {
      :key(key) => quoted_if_odd(key)
      :keyless(number) => "#{number}"
    }
  }
}

pub Node is Shown {
  fn text(self) -> Text { "{@id} {quoted(@label)}" }
}

pub Edge is Shown {
  fn text(self) -> Text { @in_words(id => "{id}") }
}

pub GraphError is Shown {
  fn text(self) -> Text {
    match self {
      :duplicate_node(id) => "there is already a node {id}"
      :duplicate_edge(edge) => "there is already an edge {edge}"
      :unknown_node(id) => "there is no node {id}"
    }
  }
}
