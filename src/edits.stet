// The raw differences between two graphs whose nodes are identified by their ids alone.

import json { Json }
import ./network { Edge, Graph, GraphError, Id, Node }
import ./wording { quoted }

pub type Edit =
  | add_node(Node)
  | remove_node(Node)
  | rename_node(Rename)
  | add_edge(Edge)
  | remove_edge(Edge)

pub Edit is Json

pub data Rename { id: Id, from: Text, to: Text }

// Why a patch doesn't fit a graph.
pub type Conflict =
  | stale(Edit)         // The graph lacks what the edit changes, or has what it adds.
  | wrong_node(Node)    // The graph gives this keyless node's number to one with another label.
  | look_alike(Node)    // Another keyless node has this one's label, and this one's edges differ.
  | extra_node(Node)    // The graph has this keyless node, which the patch doesn't know.
  | broken(GraphError)  // The result wouldn't be a graph, as when a removed node still has edges.

// The nodes at the ends of an edge's edit. A node's edit gives that node twice.
internal fn Edit.ends(self) -> (read Id, read Id) {
  match self {
    :add_node(node) | :remove_node(node) => (node.id, node.id)
    :rename_node(rename) => (rename.id, rename.id)
    :add_edge(edge) | :remove_edge(edge) => (edge.from, edge.to)
  }
}

// A sort key, on which no two differences between the same graphs tie.
internal fn Edit.order(self) -> (Bool, (Bool, Str, Int), (Bool, Str, Int), Str) {
  (from, to) = @ends()
  match self {
    :add_edge(edge) | :remove_edge(edge) => (true, from.order(), to.order(), edge.label)
    else => (false, from.order(), to.order(), "")
  }
}

// Defines a raw difference.
pub spec fn is_difference(step: Edit, before: Graph, after: Graph) -> Bool {
  match step {
    :add_node(node) => not before.nodes.has(node.id) and after.nodes.get(node.id) == node.label
    :remove_node(node) => before.nodes.get(node.id) == node.label and not after.nodes.has(node.id)
    :rename_node(rename) => rename.from != rename.to
      and before.nodes.get(rename.id) == rename.from
      and after.nodes.get(rename.id) == rename.to
    :add_edge(edge) => not before.edges.has(edge) and after.edges.has(edge)
    :remove_edge(edge) => before.edges.has(edge) and not after.edges.has(edge)
  }
}

pub spec fn are_differences(steps: Set<Edit>, before: Graph, after: Graph) -> Bool {
  every step: Edit { steps.has(step) == is_difference(step, before, after) }
}

pub proof fn same_differences_match(base: Graph, one: Graph, other: Graph) {
  require every step: Edit {
    is_difference(step, base, one) == is_difference(step, base, other)
  }

  claim one.matches(other)

  prove every id: Id { one.nodes.get(id) == other.nodes.get(id) } by {
    prove is_difference(node_edit(id, base, one), base, one)
      == (base.nodes.get(id) != one.nodes.get(id))
    prove is_difference(node_edit(id, base, other), base, other)
      == (base.nodes.get(id) != other.nodes.get(id))
  }

  prove every edge: Edge { one.edges.has(edge) == other.edges.has(edge) } by {
    prove is_difference(:add_edge(edge), base, one) == is_difference(:add_edge(edge), base, other)
    prove is_difference(:remove_edge(edge), base, one)
      == is_difference(:remove_edge(edge), base, other)
  }
}

pub fn differences(before: Graph, after: Graph) -> Set<Edit> {
  claim are_differences(result, before, after)

  var steps = Set<Edit>()
  for id, label in before.nodes {
    invariant every step: Edit {
      steps.has(step)
        == (is_difference(step, before, after) and match step {
          :remove_node(node) => not _rest.has(node.id)
          :rename_node(rename) => not _rest.has(rename.id)
          else => false
        })
    }

    if after.nodes.get(id) is some(new_label) {
      if new_label != label {
        steps.add(:rename_node(Rename { id, from: label, to: new_label }))
      }
    } else {
      steps.add(:remove_node(Node { id, label }))
    }
  }

  for id, label in after.nodes {
    invariant every step: Edit {
      steps.has(step)
        == (is_difference(step, before, after) and match step {
          :add_node(node) => not _rest.has(node.id)
          :add_edge(_) | :remove_edge(_) => false
          else => true
        })
    }

    if not before.nodes.has(id) { steps.add(:add_node(Node { id, label })) }
  }

  for edge in before.edges {
    invariant every step: Edit {
      steps.has(step)
        == (is_difference(step, before, after) and match step {
          :remove_edge(removed) => not _rest.has(removed)
          :add_edge(_) => false
          else => true
        })
    }

    if not after.edges.has(edge) { steps.add(:remove_edge(edge)) }
  }

  for edge in after.edges {
    invariant every step: Edit {
      steps.has(step)
        == (is_difference(step, before, after)
          and not (step is :add_edge(added) and _rest.has(added)))
    }

    if not before.edges.has(edge) { steps.add(:add_edge(edge)) }
  }

  steps
}

// Whether the edit adds, removes or renames this node.
pub spec fn Edit.is_about(self, id: Id) -> Bool {
  match self {
    :add_node(node) | :remove_node(node) => node.id == id
    :rename_node(rename) => rename.id == id
    :add_edge(_) | :remove_edge(_) => false
  }
}

// Whether the edit is about this node or one of its edges.
pub spec fn Edit.touches(self, id: Id) -> Bool {
  match self {
    :add_edge(edge) | :remove_edge(edge) => edge.is_at(id)
    else => @is_about(id)
  }
}

// Two sides' edits can't both be made, because of this node.
pub spec fn collide_at(id: Id, one: Edit, other: Edit) -> Bool {
  (one.is_about(id) and other.is_about(id) and one != other) or match (one, other) {
    (:remove_node(node), :add_edge(edge)) | (:add_edge(edge), :remove_node(node)) =>
      node.id == id and edge.is_at(id)
    else => false
  }
}

// The graph has what the edit changes, or lacks what it adds.
pub spec fn Edit.fits(self, nodes: Map<Id, Text>, edges: Set<Edge>) -> Bool {
  match self {
    :add_node(node) => not nodes.has(node.id)
    :remove_node(node) => nodes.get(node.id) == node.label
    :rename_node(rename) => nodes.get(rename.id) == rename.from
    :add_edge(edge) => not edges.has(edge)
    :remove_edge(edge) => edges.has(edge)
  }
}

pub spec fn Edit.is_made(self, nodes: Map<Id, Text>, edges: Set<Edge>) -> Bool {
  match self {
    :add_node(node) => nodes.get(node.id) == node.label
    :remove_node(node) => not nodes.has(node.id)
    :rename_node(rename) => nodes.get(rename.id) == rename.to
    :add_edge(edge) => edges.has(edge)
    :remove_edge(edge) => not edges.has(edge)
  }
}

// No node or edge has two edits. That's so in a patch from `compare`, and in each of its areas.
pub spec fn are_independent(steps: Set<Edit>) -> Bool {
  (every id: Id {
    every one in steps {
      every other in steps {
        if one.is_about(id) and other.is_about(id) { one == other }
      }
    }
  })
    and every edge: Edge {
      not (steps.has(:add_edge(edge)) and steps.has(:remove_edge(edge)))
    }
}

pub spec fn would_have_node(steps: Set<Edit>, graph: Graph, id: Id) -> Bool {
  if graph.nodes.get(id) is some(label) {
    not steps.has(:remove_node(Node { id, label }))
  } else {
    any step in steps { step is :add_node(node) and node.id == id }
  }
}

pub spec fn would_have_edge(steps: Set<Edit>, graph: Graph, edge: Edge) -> Bool {
  if graph.edges.has(edge) { not steps.has(:remove_edge(edge)) } else { steps.has(:add_edge(edge)) }
}

// Each edit fits, and together they'd leave no edge without its nodes.
pub spec fn all_fit(steps: Set<Edit>, graph: Graph) -> Bool {
  (every step in steps { step.fits(graph.nodes, graph.edges) }) and every edge: Edge {
    if would_have_edge(steps, graph, edge) {
      would_have_node(steps, graph, edge.from) and would_have_node(steps, graph, edge.to)
    }
  }
}

// Whatever has no edit is the same in `changed` as in `graph`, and independent edits are all made.
pub spec fn is_outcome(steps: Set<Edit>, graph: Graph, changed: Graph) -> Bool {
  (every id: Id {
    changed.nodes.get(id) == graph.nodes.get(id) or any step in steps { step.is_about(id) }
  })
    and (every edge: Edge {
      changed.edges.has(edge) == graph.edges.has(edge)
        or steps.has(:add_edge(edge))
        or steps.has(:remove_edge(edge))
    })
    and if are_independent(steps) {
      every step in steps { step.is_made(changed.nodes, changed.edges) }
    }
}

// Returns the graph with the edits made. Edges are only checked against nodes at the end, so the
// order of independent edits doesn't matter.
pub fn edited(graph: Graph, steps: Set<Edit>) -> Graph fails Conflict {
  claim every goal: Graph {
    if are_differences(steps, graph, goal) { succeeds and result.matches(goal) }
  }

  claim if are_independent(steps) { succeeds == all_fit(steps, graph) }
  claim if succeeds { is_outcome(steps, graph, result) }
  claim if fails :broken(:unknown_node(id)) {
    if are_independent(steps) { not would_have_node(steps, graph, id) }
  }

  var nodes = copy graph.nodes, edges = copy graph.edges
  for step in steps {
    invariant every id: Id {
      nodes.get(id) == graph.nodes.get(id)
        or any done in steps { not _rest.has(done) and done.is_about(id) }
    }

    invariant every edge: Edge {
      edges.has(edge) == graph.edges.has(edge)
        or (steps.has(:add_edge(edge)) and not _rest.has(:add_edge(edge)))
        or (steps.has(:remove_edge(edge)) and not _rest.has(:remove_edge(edge)))
    }

    invariant if are_independent(steps) {
      every done in steps {
        _rest.has(done) or (done.fits(graph.nodes, graph.edges) and done.is_made(nodes, edges))
      }
    }

    invariant every goal: Graph {
      if are_differences(steps, graph, goal) {
        (every id: Id {
          nodes.get(id)
            == if _rest.has(node_edit(id, graph, goal)) {
              graph.nodes.get(id)
            } else {
              goal.nodes.get(id)
            }
        })
          and every edge: Edge {
            edges.has(edge)
              == (_rest.has(:remove_edge(edge))
                or (goal.edges.has(edge) and not _rest.has(:add_edge(edge))))
          }
      }
    }

    fits = match step {
      :add_node(node) => nodes.put(node.id, node.label) is none
      :remove_node(node) => nodes.swap_remove(node.id) == node.label
      :rename_node(rename) => nodes.put(rename.id, rename.to) == rename.from
      :add_edge(edge) => edges.add(edge)
      :remove_edge(edge) => edges.swap_remove(edge)
    }

    if not fits { fail :stale(step) }
  }

  prove if are_independent(steps) {
    every id: Id { nodes.has(id) == would_have_node(steps, graph, id) }
  }

  prove if are_independent(steps) {
    every edge: Edge { edges.has(edge) == would_have_edge(steps, graph, edge) }
  }

  Graph.of(nodes, edges) catch error { fail :broken(error) }
}

// The only edit of this node that could be a difference between the graphs.
pub spec fn node_edit(id: Id, before: Graph, after: Graph) -> Edit {
  from = before.nodes.get(id) else return :add_node(Node { id, label: after.nodes.get(id) else "" })
  to = after.nodes.get(id) else return :remove_node(Node { id, label: from })
  :rename_node(Rename { id, from, to })
}

pub Edit is Shown {
  fn text(self) -> Text {
    match self {
      :add_node(node) => "+ {node}"
      :remove_node(node) => "- {node}"
      :rename_node(rename) =>
        "~ {Node { id: rename.id, label: rename.from }} to {quoted(rename.to)}"
      :add_edge(edge) => "+ {edge}"
      :remove_edge(edge) => "- {edge}"
    }
  }
}

pub Conflict is Shown {
  fn text(self) -> Text {
    match self {
      :stale(step) => "this edit doesn't fit the graph: {step}"
      :wrong_node(node) => "the graph has another node in place of {node}"
      :look_alike(node) => "{node} has a look-alike, and its edges differ from the first graph's"
      :extra_node(node) => "the patch doesn't know {node}"
      :broken(error) => "the patch would break the graph: {error}"
    }
  }
}
