// Translates the numbers of keyless nodes.
//
// Two graphs are aligned by giving each paired node of the second its number in the first, and each
// new one a number that the first doesn't use. So each id then means one node, in both versions.

import ./edits { Conflict, Edit, Rename, is_difference }
import ./network { Edge, Graph, Id, Node }
import ./paths { Length, has_path, has_path_within }

// A one-to-one map of numbers.
pub type Numbering { forward: Map<Int, Int>, backward: Map<Int, Int> }
  claim every from, to in @forward { @backward.get(to) == from }
  claim every to, from in @backward { @forward.get(from) == to }

pub Numbering is Equal

// Only one direction is written.
pub Numbering is StandIn {
  fn stand_in(self) -> Map<Int, Int> { @forward }

  rejection = "must not give two nodes the same number"

  fn from_stand_in(take numbers: Map<Int, Int>) -> Numbering? {
    var numbering = Numbering { forward: Map(), backward: Map() }
    for from, to in numbers {
      if numbering.backward.has(to) { return none }
      numbering.assign(from, to)
    }

    numbering
  }
}

// Leads from the second graph's own numbers to the aligned ones. It takes each graph's numbers, and
// `partners` maps each paired one of the second to its partner in the first. A new node keeps its
// number if that's free, and the others get spare ones, in the order of `second`.
internal fn Numbering.aligning(
  first: Set<Int>,
  second: Set<Int>,
  partners: Map<Int, Int>,
) -> Numbering {
  claim every number, partner in partners {
    if second.has(number) { result.forward.get(number) == partner }
  }

  var numbering = Numbering { forward: Map(), backward: Map() }, spare = 0
  for number in second {
    invariant every done, partner in partners {
      if second.has(done) and not _rest.has(done) { numbering.forward.get(done) == partner }
    }

    if partners.get(number) is some(partner) {
      numbering.assign(number, partner)
    } else if not first.has(number) {
      numbering.assign(number, number)
    } else {
      while first.has(spare) or second.has(spare) { spare += 1 }
      numbering.assign(number, spare)
      spare += 1
    }
  }

  numbering
}

// The reverse of `aligning`, as a patch holds it. It's only here because it's exported.
pub fn Numbering.new(before: Graph, after: Graph, partners: Map<Int, Int>) -> Numbering {
  claim every number, partner in partners {
    if after.nodes.has(:keyless(number)) { result.forward.get(partner) == number }
  }

  Numbering.aligning(keyless_numbers(before), keyless_numbers(after), partners).reversed()
}

// They're listed from the lowest up.
internal fn keyless_numbers(graph: Graph) -> Set<Int> {
  claim every number: Int { result.has(number) == graph.nodes.has(:keyless(number)) }

  numbers = graph.nodes.filter_map((id, _) => if id is :keyless(number) { number } else { none })
  Set.of(numbers.sorted())
}

fn Numbering.assign(edit self, from: Int, to: Int) {
  require not @forward.has(from), not @backward.has(to)

  @forward[from] = to
  @backward[to] = from
}

pub fn Numbering.reversed(self) -> Numbering {
  Numbering { forward: @backward, backward: @forward }
}

// This numbering followed by the next, which has to have all the numbers that this one gives.
internal fn Numbering.then(self, next: Numbering) -> Numbering {
  claim result.joins(self, next)

  var both = Numbering { forward: Map(), backward: Map() }
  for from, to in @forward {
    invariant every done: Int {
      both.forward.get(done)
        == if @forward.get(done) is some(middle) and not _rest.has(done) {
          next.forward.get(middle)
        } else {
          none
        }
    }

    both.assign(from, next.forward[to])
  }

  both
}

spec fn Numbering.joins(self, first: Numbering, next: Numbering) -> Bool {
  every number: Int {
    @forward.get(number)
      == if first.forward.get(number) is some(middle) { next.forward.get(middle) } else { none }
  }
}

// A key stays as it is. The result is none for a number that isn't in the map.
pub fn Numbering.translate(self, id: Id) -> Id? {
  if id is :keyless(number) { :keyless(try @forward.get(number)) } else { id }
}

// These three are only for nodes that are known to be in the map.
internal fn Numbering.new_id(self, id: Id) -> Id { @translate(id) else panic("it has a number") }

internal fn Numbering.new_edge(self, edge: Edge) -> Edge {
  Edge { from: @new_id(edge.from), to: @new_id(edge.to), label: edge.label }
}

internal fn Numbering.new_edit(self, step: Edit) -> Edit {
  claim result == @translate_edit(step)

  match step {
    :add_node(node) => :add_node(Node { ..node, id: @new_id(node.id) })
    :remove_node(node) => :remove_node(Node { ..node, id: @new_id(node.id) })
    :rename_node(rename) => :rename_node(Rename { ..rename, id: @new_id(rename.id) })
    :add_edge(edge) => :add_edge(@new_edge(edge))
    :remove_edge(edge) => :remove_edge(@new_edge(edge))
  }
}

pub spec fn Numbering.translate_edit(self, step: Edit) -> Edit? {
  (from, to) = (try @translate(step.ends().0), try @translate(step.ends().1))
  match step {
    :add_node(node) => :add_node(Node { ..node, id: from })
    :remove_node(node) => :remove_node(Node { ..node, id: from })
    :rename_node(rename) => :rename_node(Rename { ..rename, id: from })
    :add_edge(edge) => :add_edge(Edge { ..edge, from, to })
    :remove_edge(edge) => :remove_edge(Edge { ..edge, from, to })
  }
}

pub spec fn Numbering.keeps(self, graph: Graph) -> Bool {
  every id, _ in graph.nodes { @translate(id) == id }
}

// If only new nodes are renumbered, the differences from the base are renumbered with them.
pub proof fn renumbering_keeps_differences(
  numbering: Numbering,
  base: Graph,
  graph: Graph,
  renumbered: Graph,
  step: Edit,
) {
  require numbering.turns(graph, renumbered)
  require numbering.keeps(base)

  claim if is_difference(step, base, graph) {
    numbering.translate_edit(step) is some(new) and is_difference(new, base, renumbered)
  }

  claim if is_difference(step, base, renumbered) {
    numbering.reversed().translate_edit(step) is some(source)
      and is_difference(source, base, graph)
      and numbering.translate_edit(source) == step
  }
}

spec fn Numbering.source(self, id: Id) -> Id? {
  if id is :keyless(number) { :keyless(try @backward.get(number)) } else { id }
}

// Whether `renumbered` is `graph` with this numbering's new numbers.
pub spec fn Numbering.turns(self, graph: Graph, renumbered: Graph) -> Bool {
  (every id, _ in graph.nodes { @translate(id) is not none })
    and (every id: Id {
      renumbered.nodes.get(id)
        == if @source(id) is some(source) { graph.nodes.get(source) } else { none }
    })
    and every edge: Edge {
      renumbered.edges.has(edge)
        == (@source(edge.from) is some(from)
          and @source(edge.to) is some(to)
          and graph.edges.has(Edge { from, to, label: edge.label }))
    }
}

pub proof fn reversal_undoes(numbering: Numbering, graph: Graph, renumbered: Graph) {
  require numbering.turns(graph, renumbered)

  claim numbering.reversed().turns(renumbered, graph)
}

pub proof fn turns_twice(
  first: Numbering,
  next: Numbering,
  both: Numbering,
  start: Graph,
  middle: Graph,
  end: Graph,
) {
  require first.turns(start, middle), next.turns(middle, end), both.joins(first, next)

  claim both.turns(start, end)

  prove every number: Int {
    both.backward.get(number)
      == if next.backward.get(number) is some(earlier) { first.backward.get(earlier) } else { none }
  }

  prove every id: Id {
    both.source(id) == if next.source(id) is some(earlier) { first.source(earlier) } else { none }
  }
}

pub proof fn renumbering_keeps_paths(
  numbering: Numbering,
  graph: Graph,
  renumbered: Graph,
  from: Id,
  to: Id,
) {
  require numbering.turns(graph, renumbered)

  claim has_path(graph, from, to)
    == (numbering.translate(from) is some(start)
      and numbering.translate(to) is some(end)
      and has_path(renumbered, start, end))

  prove every length: Length {
    has_path_within(graph, from, to, length.edges)
      == (numbering.translate(from) is some(start)
        and numbering.translate(to) is some(end)
        and has_path_within(renumbered, start, end, length.edges))
  } by {
    renumbering_keeps_lengths(numbering, graph, renumbered, from, to, length.edges)
  }
}

proof fn renumbering_keeps_lengths(
  numbering: Numbering,
  graph: Graph,
  renumbered: Graph,
  from: Id,
  to: Id,
  edges: Int,
) {
  require numbering.turns(graph, renumbered)
  decreases max(edges, 0)

  claim has_path_within(graph, from, to, edges)
    == (numbering.translate(from) is some(start)
      and numbering.translate(to) is some(end)
      and has_path_within(renumbered, start, end, edges))

  if edges > 0 {
    prove every next: Id {
      has_path_within(graph, next, to, edges - 1)
        == (numbering.translate(next) is some(start)
          and numbering.translate(to) is some(end)
          and has_path_within(renumbered, start, end, edges - 1))
    } by {
      renumbering_keeps_lengths(numbering, graph, renumbered, next, to, edges - 1)
    }

    prove every edge in graph.edges {
      numbering.translate(edge.from) is some(start)
        and numbering.translate(edge.to) is some(end)
        and renumbered.edges.has(Edge { from: start, to: end, label: edge.label })
    }
  }
}

// Returns the same graph with its keyless nodes renumbered. If any have no new number, it fails
// with the lowest.
pub fn Numbering.apply(self, graph: Graph) -> Graph fails Conflict {
  claim succeeds == every id, _ in graph.nodes { @translate(id) is not none }
  claim if succeeds { @turns(graph, result) } else { fails :extra_node(_) }

  var nodes = Map<Id, Text>(), edges = Set<Edge>()
  for id, label in graph.nodes {
    invariant every new_id: Id {
      nodes.get(new_id)
        == if @source(new_id) is some(source) and not _rest.has(source) {
          graph.nodes.get(source)
        } else {
          none
        }
    }

    nodes[@translate(id) else fail :extra_node(@lowest_unknown(graph))] = label
  }

  for edge in graph.edges {
    invariant every new_edge: Edge {
      edges.has(new_edge)
        == (@source(new_edge.from) is some(from)
          and @source(new_edge.to) is some(to)
          and graph.edges.has(Edge { from, to, label: new_edge.label })
          and not _rest.has(Edge { from, to, label: new_edge.label }))
    }

    edges.add(@new_edge(edge))
  }

  Graph.of_parts(nodes, edges)
}

fn Numbering.lowest_unknown(self, graph: Graph) -> Node {
  number = keyless_numbers(graph).keys().first_where(number => not @forward.has(number))
    else panic("a node has no number")
  Node { id: :keyless(number), label: graph.nodes[:keyless(number)] }
}
