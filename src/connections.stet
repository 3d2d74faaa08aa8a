// Finds the paths between watched nodes that one graph has and the other lacks.

import graph
import json { Json }
import ./network { Graph, Id }

// There's a path of one or more edges between the nodes. If they're the same node, it's on a cycle.
pub data Connection { from: Id, to: Id }

pub Connection is Json

// Both lists are in the order of the watched nodes, by source and then by target.
pub data Connections { gained: List<Connection> = [], lost: List<Connection> = [] }

// One pass over a graph finds the paths to as many nodes as a word has bits.
const batch_size = 64

// The graphs have to use the same id for the same node. A node has no paths in a graph that lacks
// it.
pub fn changed_connections(before: Graph, after: Graph, watched: [Id]) -> Connections {
  if watched.is_empty() { return Connections {} }
  old_paths = Paths(before, watched)
  new_paths = Paths(after, watched)
  var gained = List<(Int, Int)>(), lost = List<(Int, Int)>()
  for start in 0..watched.size by batch_size {
    had = old_paths.to_batch(start)
    has = new_paths.to_batch(start)
    for from in 0..watched.size {
      add_pairs(edit gained, from, start, has[from] & ~had[from])
      add_pairs(edit lost, from, start, had[from] & ~has[from])
    }
  }

  Connections { gained: named(gained, watched), lost: named(lost, watched) }
}

fn add_pairs(edit pairs: List<(Int, Int)>, from: Int, start: Int, bits: u64) {
  if bits == 0 { return }
  for bit in 0..batch_size {
    if ((bits >> bit) & 1) == 1 { pairs.push((from, start + bit)) }
  }
}

fn named(pairs: [(Int, Int)], watched: [Id]) -> List<Connection> {
  pairs.sorted().map(((from, to)) => Connection { from: watched[from], to: watched[to] })
}

// A graph whose nodes are numbered by their positions, and the positions of the watched ones.
type Paths { digraph: graph.Graph, components: graph.Components, watched: List<Int?> }

fn Paths.new(source: Graph, watched: [Id]) -> Paths {
  edges = source.edges.map(edge => (source.position(edge.from), source.position(edge.to)))
  digraph = graph.Graph.from_edges(source.nodes.size, edges) else {
    panic("connections can be watched in up to 2^30 nodes and edges")
  }

  components = digraph.strongly_connected_components()
  Paths { digraph, components, watched: watched.map(id => source.nodes.position(id)) }
}

// For each watched node, a bit for each watched node from `start` on that it has a path to.
fn Paths.to_batch(self, start: Int) -> List<u64> {
  var marks = List.filled(@digraph.node_count, u64(0))
  for bit, target in @watched[start..].first_items(batch_size) {
    if target is some(node) { marks[node] = u64(1) << bit }
  }

  // These bits include a node's own, so a path of at least one edge starts from its successors.
  reached = @digraph.gather_bits(@components, marks)
  @watched.map(source => {
    var bits: u64 = 0
    if source is some(node) {
      for next in @digraph.successors(node) { bits |= reached[next] }
    }

    bits
  })
}

pub Connection is Shown {
  fn text(self) -> Text { "{@from} to {@to}" }
}
