// The notation in which the tests and README.md write graphs.

import ../../src/network { Edge, Graph, Id }

// Reads paths such as "a b c, b -no d=Stop #1=End". A word is a key or a keyless node's #number,
// with a label after = if it isn't just the key. A word that starts with - labels the next edge.
pub fn draw(paths: Str) -> Graph {
  var nodes = Map<Id, Text>(), edges = Set<Edge>()
  for path in paths.split(',') {
    var previous: Id? = none, edge_label = ""
    for word in path.words() {
      if word.strip_prefix("-") is some(label) {
        edge_label = label
        continue
      }

      (name, label) = word.cut('=')
      to = id(name)
      if label is not none or not nodes.has(to) { nodes[to] = label else name }
      if previous is some(from) { edges.add(Edge { from, to, label: edge_label }) }
      previous = to
      edge_label = ""
    }
  }

  Graph.of(nodes, edges)
}

pub fn id(name: Str) -> Id {
  number = name.strip_prefix("#") else return :key(name)
  :keyless(number.to_int() else panic("a number follows #"))
}
