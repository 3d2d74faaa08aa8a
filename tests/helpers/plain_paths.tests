// A slow model of paths, which shares no code with the package's search.

import graphdiff { Graph, Id }

pub fn ends_of_paths(graph: Graph, from: Id?) -> Set<Id> {
  var reached = Set<Id>()
  loop {
    size = reached.size
    for edge in graph.edges {
      if edge.from == from or reached.has(edge.from) { reached.add(edge.to) }
    }

    if reached.size == size { return reached }
  }
}
