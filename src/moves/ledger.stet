// Keeps track of which raw differences have been explained, so that each goes to just one change.

import ../changes { Change, KeyChange, Move, tells_key, times_told }
import ../edits { Edit }
import ../network { Edge, Node }

// Whether a node or an edge is only in the second graph, or only in the first.
pub type Sign = added | removed

pub fn Sign.opposite(self) -> Sign {
  if self is :added { :removed } else { :added }
}

pub fn Sign.node_edit(self, node: Node) -> Edit {
  if self is :added { :add_node(node) } else { :remove_node(node) }
}

pub fn Sign.edge_edit(self, edge: Edge) -> Edit {
  if self is :added { :add_edge(edge) } else { :remove_edge(edge) }
}

pub type Ledger {
  pub readonly all: List<Edit>,
  unexplained: Map<Edit, Int>,  // With each one's position in `all`.
  is_open: List<Bool>,          // The same by position, so that listing them takes no lookups.
  changes: List<Change>,
}
  claim are_consistent(@all, @unexplained, @is_open)
  claim every step: Edit {
    times_told(step, @changes) + Int(@unexplained.has(step)) == Int(@all.has(step))
  }

spec fn are_consistent(all: [Edit], unexplained: Map<Edit, Int>, is_open: [Bool]) -> Bool {
  is_open.size == all.size
    and (every step, at in unexplained { 0 <= at < all.size and all[at] == step and is_open[at] })
    and every at, step in all { not is_open[at] or unexplained.get(step) == at }
}

pub fn Ledger.new(take steps: Set<Edit>) -> Ledger {
  claim every step: Edit { result.all.has(step) == steps.has(step) }
  claim every keys: KeyChange { not result.tells(keys) }

  // Sorting keeps the description from depending on the order in which the graphs were built.
  var all = steps.into_list()
  all.sort_by(step => step.order())
  var unexplained = Map<Edit, Int>(), is_open = List<Bool>()
  unexplained.reserve(all.size)
  for at, step in all {
    invariant are_consistent(all[..at], unexplained, is_open)

    is_open.push(unexplained.get_or_insert(step, at) == at)
  }

  Ledger { all, unexplained, is_open, changes: [] }
}

pub fn Ledger.is_unexplained(self, step: Edit) -> Bool { @unexplained.has(step) }

pub spec fn Ledger.tells(self, keys: KeyChange) -> Bool { tells_key(keys, @changes) }

// It has the same differences and the same changed keys as it had earlier.
pub spec fn Ledger.continues(self, earlier: Ledger) -> Bool {
  identical(@all, earlier.all) and every keys: KeyChange { @tells(keys) == earlier.tells(keys) }
}

// The unexplained nodes that have this sign.
pub fn Ledger.nodes(self, sign: Sign) -> List<Node> {
  claim every node: Node { result.has(node) == @is_unexplained(sign.node_edit(node)) }

  var found = List<Node>()
  for at, step in @all {
    invariant every node: Node {
      found.has(node) == (@unexplained.get(sign.node_edit(node)) is some(own) and own < at)
    }

    if @is_open[at] and (sign, step) is (:added, :add_node(node)) | (:removed, :remove_node(node)) {
      found.push(node)
    }
  }

  found
}

// The unexplained edges that have this sign.
pub fn Ledger.edges(self, sign: Sign) -> List<Edge> {
  claim every edge: Edge { result.has(edge) == @is_unexplained(sign.edge_edit(edge)) }

  var found = List<Edge>()
  for at, step in @all {
    invariant every edge: Edge {
      found.has(edge) == (@unexplained.get(sign.edge_edit(edge)) is some(own) and own < at)
    }

    if @is_open[at] and (sign, step) is (:added, :add_edge(edge)) | (:removed, :remove_edge(edge)) {
      found.push(edge)
    }
  }

  found
}

pub fn Ledger.unexplained_edges(self, sign: Sign, edges: [Edge]) -> List<Edge> {
  claim every edge in result { @is_unexplained(sign.edge_edit(edge)) }

  edges.filter(edge => @is_unexplained(sign.edge_edit(edge)))
}

// Records a change. Its caller has to prove that no other change has taken its edits. One that's
// listed twice is told once.
pub fn Ledger.record(edit self, take move: Move, take steps: List<Edit>) {
  proved require every step in steps { @is_unexplained(step) }

  claim never panics
  claim identical(@all, old @all)
  claim every step: Edit {
    @is_unexplained(step) == ((old self).is_unexplained(step) and not (old steps).has(step))
  }

  claim every keys: KeyChange {
    @tells(keys) == ((old self).tells(keys) or (old move is :change_key(told) and told == keys))
  }

  var at = 0
  while at < steps.size {
    invariant 0 <= at <= steps.size and are_consistent(@all, @unexplained, @is_open)
    invariant every other: Edit {
      steps[..at].count(each => each == other) + Int(@unexplained.has(other))
        == Int((old @unexplained).has(other))
    }

    invariant every other: Edit { steps.has(other) == (old steps).has(other) }

    if @unexplained.swap_remove(steps[at]) is some(position) {
      @is_open[position] = false
      at += 1
    } else {
      steps.remove(at)
    }
  }

  @changes.push(Change { move, edits: steps })
}

// Returns the changes, with one more for each difference that's still unexplained.
pub fn Ledger.finish(take self) -> List<Change> {
  claim every step: Edit { times_told(step, result) == Int((old @all).has(step)) }
  claim every keys: KeyChange { tells_key(keys, result) == (old self).tells(keys) }

  leftovers = @all.filter(step => @is_unexplained(step))
  for at, step in leftovers {
    invariant every other: Edit {
      if @unexplained.has(other) { leftovers[at..].has(other) }
    }

    if @is_unexplained(step) { @record(plain_move(step), [step]) }
  }

  @changes
}

fn plain_move(step: Edit) -> Move {
  match step {
    :add_node(node) => :add_node(node.id)
    :remove_node(node) => :remove_node(node.id)
    :rename_node(rename) => :rename(rename)
    :add_edge(edge) => :connect(edge)
    :remove_edge(edge) => :disconnect(edge)
  }
}
