// Builds large graphs, for the scripts.

import graphdiff { Edge, Graph, Id }
import random

pub type Edges = List<(Id, Id)>

pub fn key(prefix: Str, number: Int) -> Id { :key("{prefix}{number}") }

pub fn labeled(edges: Edges, label: fn(Id) -> Text) -> Graph {
  var nodes = Map<Id, Text>()
  for (from, to) in edges {
    for id in [from, to] { nodes[id] = label(id) }
  }

  Graph.of(nodes, Set.of(edges.map(((from, to)) => Edge { from, to })))
}

// Giving every node the same label makes pairing as hard as it can be.
pub fn uniform(edges: Edges) -> Graph { labeled(edges, _ => "Step") }

// A version of a build, in which each job has edges to the first few of its own shuffle of 30
// libraries. The jobs' keys and labels have the version in them.
pub fn build(version: Int, jobs: Int, libraries_of: fn(Int) -> Int) -> Graph {
  var rng = random.new(1), edges: Edges = []
  var libraries = List.filled_by(30, at => key("lib", at))
  for job in 0..jobs {
    rng.shuffle(edit libraries)
    for library in libraries[..libraries_of(job)] { edges.push((key("j{job}v", version), library)) }
  }

  labeled(edges, id => "{id}")
}

// An end of an edge, as one stage of a pipeline sees it. The nodes are keyless.
pub type End = node(Int) | next(Int) | hub(Int)

// A pipeline whose stages all have the same edges. Only the first stage's nodes have keys.
pub fn repeated(stage: [(End, End)], count: Int) -> Graph {
  var edges: Edges = []
  for at in 0..count {
    for (from, to) in stage { edges.push((from.in_stage(at), to.in_stage(at))) }
  }

  uniform(edges)
}

pub const most_nodes = 4

fn End.in_stage(self, at: Int) -> Id {
  match self {
    :node(number) => if at == 0 { key("start", number) } else { :keyless(at * most_nodes + number) }
    :next(number) => :keyless((at + 1) * most_nodes + number)
    :hub(number) => key("hub", number)
  }
}
