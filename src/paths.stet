// Finds which nodes have a path to each of a batch of targets, with a bit for each target.

import graph
import ./bits { has_bit, only, union, word_size }
import ./network { Edge, Graph, Id }

// Defines a path of one or more edges.
pub spec fn has_path(source: Graph, from: Id, to: Id) -> Bool {
  any length: Length { has_path_within(source, from, to, length.edges) }
}

pub spec data Length { edges: Int }

pub spec fn has_path_within(source: Graph, from: Id, to: Id, edges: Int) -> Bool {
  decreases max(edges, 0)

  edges > 0 and any edge in source.edges {
    edge.from == from and (edge.to == to or has_path_within(source, edge.to, to, edges - 1))
  }
}

// A graph's edges, with each node given as its position.
pub type Paths {
  pub readonly source: read Graph,
  edges: List<(Int, Int)>,
  order: List<Int>,  // The edges to follow first. Only speed depends on it.
}
  claim are_edges_of(@edges, @source)

spec fn are_edges_of(edges: [(Int, Int)], source: Graph) -> Bool {
  edges.size == source.edges.size and every at, edge in source.edges.keys() {
    source.nodes.position(edge.from) == edges[at].0
      and source.nodes.position(edge.to) == edges[at].1
  }
}

pub fn Paths.new(source: Graph) -> Paths {
  claim identical(result.source, source)

  edges = source.edges.map(edge => (source.position(edge.from), source.position(edge.to)))
  Paths { source, order: quick_order(source.nodes.size, edges), edges }
}

// An order of the edges in which one pass finds every path. Each component follows those that it
// leads to. Within one, the bits are gathered at its root, and then spread back from there.
fn quick_order(node_count: Size, edges: [(Int, Int)]) -> List<Int> {
  numbered = graph.Network.from_edges(node_count, edges) else {
    panic("connections can be watched in up to 2^30 nodes and edges")
  }

  components = numbered.graph.strongly_connected_components()
  labels = components.labels
  roots = List
    .filled_by(components.count, at => components.members(at))
    .filter_map(members => if members.size > 1 { Int(try members.last()) } else { none })
  inward =
    numbered.graph.filter_edges((from, edge) => labels[from] == labels[edge.target]).reversed()

  // allow(slow-guard): checking the roots takes less than the search from them.
  var nodes = components.order + inward.reachable(roots), order = List<Int>()
  nodes.sort_by_int(node => labels[node])
  for node in nodes {
    for edge in numbered.out_edges(node) { order.push(edge) }
  }

  order
}

// For each of the starts, a bit for each of the targets that it has a path to.
pub fn Paths.between(self, starts: [Id], targets: [Id]) -> List<u64> {
  require targets.size <= word_size

  claim result.size == starts.size
  claim every at in 0..starts.size {
    every bit in 0..targets.size {
      has_bit(result[at], bit) == has_path(@source, starts[at], targets[bit])
    }
  }

  marks = marked(@source, targets)
  var words = List.filled(marks.size, u64(0)), due = copy @order
  loop {
    invariant words.size == marks.size and are_true(words, @source, targets)

    for at in due { @follow(at, edit words, marks, proof_only(targets)) }

    due = @edges_due(words, marks)
    if due.is_empty() { break }
  }

  prove every id: Id {
    every bit in 0..targets.size {
      if has_path(@source, id, targets[bit]) { is_flagged(words, @source, id, bit) }
    }
  } by {
    no_path_is_missed(words, @source, id, targets[bit], bit)
  }

  starts.map(id => if @source.nodes.position(id) is some(node) { words[node] } else { 0 })
}

// A word for each node, in which a target has its own bit.
fn marked(source: Graph, targets: [Id]) -> List<u64> {
  require targets.size <= word_size

  claim result.size == source.nodes.size and are_marks(result, source, targets)

  var marks = List.filled(source.nodes.size, u64(0))
  for at, target in targets {
    invariant every id: Id {
      every bit in 0..targets.size {
        is_flagged(marks, source, id, bit)
          == (bit < at and source.nodes.has(id) and id == targets[bit])
      }
    }

    if source.nodes.position(target) is some(node) { marks[node] = union(marks[node], only(at)) }
  }

  marks
}

// The edges that still have a bit to pass back.
fn Paths.edges_due(self, words: [u64], marks: [u64]) -> List<Int> {
  claim if result.is_empty() {
    every edge in @source.edges {
      every bit: Int {
        if is_flagged(words, @source, edge.to, bit) or is_flagged(marks, @source, edge.to, bit) {
          is_flagged(words, @source, edge.from, bit)
        }
      }
    }
  }

  var found = List<Int>()
  for at, edge in @edges {
    invariant if found.is_empty() {
      every done in 0..at {
        passed_back(@edges[done], words, marks) == words[@edges[done].0]
      }
    }

    if passed_back(edge, words, marks) != words[edge.0] { found.push(at) }
  }

  found
}

inline fn passed_back(edge: (Int, Int), words: [u64], marks: [u64]) -> u64 {
  union(words[edge.0], union(words[edge.1], marks[edge.1]))
}

// Passes bits back along one edge.
inline fn Paths.follow(
  self,
  at: Int,
  edit words: List<u64>,
  marks: [u64],
  targets: ProofOnly<List<Id>>,
) {
  proved require are_marks(marks, @source, targets), are_true(words, @source, targets)

  claim words.size == old words.size and are_true(words, @source, targets)

  (from, to) = @edges[at]
  spec edge = @source.edges.keys()[at]
  prove @source.nodes.position(edge.from) == from and @source.nodes.position(edge.to) == to
  prove every target in targets {
    if edge.to == target or has_path(@source, edge.to, target) {
      has_path(@source, edge.from, target)
    }
  } by {
    edge_extends_path(@source, edge, target)
  }

  words[from] = passed_back((from, to), words, marks)
}

spec fn is_flagged(words: [u64], source: Graph, id: Id, bit: Int) -> Bool {
  source.nodes.position(id) is some(node) and words.get(node) is some(word) and has_bit(word, bit)
}

spec fn are_marks(marks: [u64], source: Graph, targets: [Id]) -> Bool {
  every id: Id {
    every bit in 0..targets.size {
      is_flagged(marks, source, id, bit) == (source.nodes.has(id) and id == targets[bit])
    }
  }
}

// Each bit that's set stands for a real path.
spec fn are_true(words: [u64], source: Graph, targets: [Id]) -> Bool {
  every id: Id {
    every bit in 0..targets.size {
      if is_flagged(words, source, id, bit) { has_path(source, id, targets[bit]) }
    }
  }
}

// No edge has the target's bit left to pass back.
spec fn is_closed(words: [u64], source: Graph, target: Id, bit: Int) -> Bool {
  every edge in source.edges {
    if edge.to == target or is_flagged(words, source, edge.to, bit) {
      is_flagged(words, source, edge.from, bit)
    }
  }
}

proof fn edge_extends_path(source: Graph, edge: Edge, to: Id) {
  require source.edges.has(edge), edge.to == to or has_path(source, edge.to, to)

  claim has_path(source, edge.from, to)

  if edge.to == to { is_path(source, edge.from, to, Length { edges: 1 }) }
  prove every length: Length {
    if has_path_within(source, edge.to, to, length.edges) { has_path(source, edge.from, to) }
  } by {
    is_path(source, edge.from, to, Length { edges: length.edges + 1 })
  }
}

proof fn is_path(source: Graph, from: Id, to: Id, length: Length) {
  require has_path_within(source, from, to, length.edges)

  claim has_path(source, from, to)
}

proof fn no_path_is_missed(words: [u64], source: Graph, from: Id, to: Id, bit: Int) {
  require is_closed(words, source, to, bit), has_path(source, from, to)

  claim is_flagged(words, source, from, bit)

  prove every length: Length {
    if has_path_within(source, from, to, length.edges) { is_flagged(words, source, from, bit) }
  } by {
    no_short_path_is_missed(words, source, from, to, bit, length.edges)
  }
}

proof fn no_short_path_is_missed(
  words: [u64],
  source: Graph,
  from: Id,
  to: Id,
  bit: Int,
  edges: Int,
) {
  require is_closed(words, source, to, bit), has_path_within(source, from, to, edges)
  decreases max(edges, 0)

  claim is_flagged(words, source, from, bit)

  prove every edge in source.edges {
    if has_path_within(source, edge.to, to, edges - 1) { is_flagged(words, source, edge.to, bit) }
  } by {
    no_short_path_is_missed(words, source, edge.to, to, bit, edges - 1)
  }
}
