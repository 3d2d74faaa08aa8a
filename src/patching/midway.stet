// Lemmas about a graph to which only some of a patch's areas have been applied.

import ../changes { times_told }
import ../edits {
  Edit, all_fit, are_independent, is_difference, is_outcome, node_edit, would_have_node,
}
import ../network { Edge, Graph, Id }
import ./areas { Area, agree, are_apart, times_listed }

// Each node and edge is as it is in one of the two graphs.
pub spec fn is_midway(graph: Graph, before: Graph, after: Graph) -> Bool {
  (every id: Id {
    graph.nodes.get(id) == before.nodes.get(id) or graph.nodes.get(id) == after.nodes.get(id)
  })
    and every edge: Edge {
      graph.edges.has(edge) == before.edges.has(edge)
        or graph.edges.has(edge) == after.edges.has(edge)
    }
}

// These nodes, and their edges, are the same in both graphs.
pub spec fn agree_at(nodes: Map<Id, Text>, graph: Graph, other: Graph) -> Bool {
  (every id: Id {
    if nodes.has(id) { graph.nodes.get(id) == other.nodes.get(id) }
  })
    and every edge: Edge {
      if nodes.has(edge.from) or nodes.has(edge.to) {
        graph.edges.has(edge) == other.edges.has(edge)
      }
    }
}

// The edits are the differences that touch these nodes, and they touch no others.
spec fn is_closed(steps: Set<Edit>, nodes: Map<Id, Text>, before: Graph, after: Graph) -> Bool {
  every step: Edit {
    steps.has(step) == (is_difference(step, before, after) and nodes.has(step.ends().0))
      and steps.has(step) == (is_difference(step, before, after) and nodes.has(step.ends().1))
  }
}

pub proof fn area_is_closed(areas: [Area], at: Int, steps: Set<Edit>, before: Graph, after: Graph) {
  require 0 <= at < areas.size, are_apart(areas)
  require every step: Edit {
    times_listed(step, areas) == Int(is_difference(step, before, after))
  }

  require every step: Edit { steps.has(step) == (times_told(step, areas[at].changes) > 0) }

  claim is_closed(steps, areas[at].nodes, before, after)

  prove every area in areas {
    every step: Edit {
      if times_told(step, area.changes) > 0 {
        area.nodes.has(step.ends().0) and area.nodes.has(step.ends().1)
      }
    }
  }
}

pub proof fn fits_midway(area: Area, steps: Set<Edit>, graph: Graph, before: Graph, after: Graph) {
  require is_closed(steps, area.nodes, before, after),
    agree(area.nodes, before),
    area.remembers(before, after)
  require is_midway(graph, before, after), agree_at(area.nodes, graph, before)

  claim are_independent(steps) and all_fit(steps, graph)
  claim area.recognizes(graph) and area.tells_apart(graph)

  prove every id: Id {
    would_have_node(steps, graph, id)
      == if area.nodes.has(id) { after.nodes.has(id) } else { graph.nodes.has(id) }
  } by {
    prove before.nodes.get(id) == after.nodes.get(id)
      or steps.has(node_edit(id, before, after)) == area.nodes.has(id)
  }
}

pub proof fn stays_midway(
  nodes: Map<Id, Text>,
  steps: Set<Edit>,
  graph: Graph,
  next: Graph,
  before: Graph,
  after: Graph,
) {
  require is_closed(steps, nodes, before, after),
    are_independent(steps),
    is_outcome(steps, graph, next)
  require is_midway(graph, before, after), agree_at(nodes, graph, before)

  claim agree_at(nodes, next, after) and is_midway(next, before, after)
  claim every id: Id { nodes.has(id) or next.nodes.get(id) == graph.nodes.get(id) }
  claim every edge: Edge {
    (nodes.has(edge.from) and nodes.has(edge.to)) or next.edges.has(edge) == graph.edges.has(edge)
  }

  prove every id: Id {
    before.nodes.get(id) == after.nodes.get(id)
      or steps.has(node_edit(id, before, after)) == nodes.has(id)
  }

  prove every edge: Edge {
    if nodes.has(edge.from) or nodes.has(edge.to) {
      steps.has(:add_edge(edge)) == is_difference(:add_edge(edge), before, after)
        and steps.has(:remove_edge(edge)) == is_difference(:remove_edge(edge), before, after)
    }
  }
}

pub proof fn areas_cover(areas: [Area], graph: Graph, before: Graph, after: Graph) {
  require are_apart(areas), is_midway(graph, before, after)
  require every step: Edit {
    times_listed(step, areas) == Int(is_difference(step, before, after))
  }

  claim if every area in areas { agree_at(area.nodes, graph, after) } { graph.matches(after) }

  prove every step: Edit {
    if is_difference(step, before, after) {
      any area in areas { area.nodes.has(step.ends().0) }
    }
  }

  prove every id: Id {
    before.nodes.get(id) == after.nodes.get(id)
      or (is_difference(node_edit(id, before, after), before, after)
        and any area in areas { area.nodes.has(id) })
  }

  prove every edge: Edge {
    if is_difference(:add_edge(edge), before, after)
        or is_difference(:remove_edge(edge), before, after) {
      any area in areas { area.nodes.has(edge.from) }
    }
  }
}
