// Compares two sides with their base, and gives each node one id across all three graphs.

import ./areas { Area, divide }
import ./changes { Change }
import ./describe { describe }
import ./edits { Edit }
import ./network { Graph, Id }
import ./newcomers { shared_numbers }
import ./numbering { Numbering, keyless_numbers }
import ./pairing { pair_keyless }

pub type Side = ours | theirs

pub fn Side.other(self) -> Side {
  if self is :ours { :theirs } else { :ours }
}

pub type Fork { pub readonly base: Graph, pub readonly ours: Branch, pub readonly theirs: Branch }

// One side, in the combined graph's ids.
pub type Branch {
  pub readonly graph: Graph,
  pub readonly numbering: Numbering,  // This leads from the side's own numbers.
  pub readonly edits: Set<Edit>,
  pub readonly areas: List<Area>,
  pub readonly area_of: Map<Id, Int>,  // The position of each touched node's area.
}

// A side in the base's numbers, and its changes from the base.
type Comparison { graph: Graph, numbering: Numbering, changes: List<Change> }

pub fn Fork.new(take base: Graph, ours: Graph, theirs: Graph) -> Fork {
  // Numbers can decide between two moves, and moves can decide a clash. So each side is described
  // before the other has any say in its numbers.
  our_side = Comparison(base, ours)
  their_side = Comparison(base, theirs)
  beside_ours = their_side.renumbered(joint_numbering(base, our_side.graph, their_side.graph))
  Fork { ours: Branch(base, our_side), theirs: Branch(base, beside_ours), base }
}

pub fn Fork.branch(self, side: Side) -> read Branch {
  if side is :ours { @ours } else { @theirs }
}

pub fn Fork.removes(self, side: Side, id: Id) -> Bool {
  @base.nodes.has(id) and not @branch(side).graph.nodes.has(id)
}

// The position of the area that has this edit, if the side makes it.
pub fn Branch.area_making(self, step: Edit) -> Int? {
  if @edits.has(step) { @area_of[step.ends().0] } else { none }
}

fn Comparison.new(base: Graph, side: Graph) -> Comparison {
  // Pairing would leave ties unpaired even in an untouched side.
  partners = if side == base { own_partners(base) } else { pair_keyless(base, side) }
  numbering = Numbering(base, side, partners).reversed()
  graph = numbering.apply(side) catch _ { panic("each keyless node has a number") }
  Comparison { changes: describe(base, graph), graph, numbering }
}

fn own_partners(graph: Graph) -> Map<Int, Int> {
  Map.of(keyless_numbers(graph), number => (number, number))
}

// Leads from their numbers to the combined graph's. It only changes those of their new nodes that
// are shared, or whose numbers ours uses.
fn joint_numbering(base: Graph, ours: Graph, theirs: Graph) -> Numbering {
  var partners = shared_numbers(base, ours, theirs)
  for number in keyless_numbers(base) { partners[number] = number }
  Numbering(keyless_nodes(base, ours), keyless_nodes(base, theirs), partners).reversed()
}

// The keyless nodes of both graphs, with no edges.
fn keyless_nodes(base: Graph, side: Graph) -> Graph {
  var nodes = base.nodes.filter((id, _) => id is :keyless(_))
  for id, label in side.nodes {
    if id is :keyless(_) { nodes[id] = label }
  }

  Graph.of(nodes, Set()) catch _ { panic("there are no edges") }
}

fn Comparison.renumbered(self, next: Numbering) -> Comparison {
  Comparison {
    graph: next.apply(@graph) catch _ { panic("each keyless node has a number") },
    numbering: @numbering.then(next),
    changes: @changes.map(change => change.renumbered(next)),
  }
}

fn Branch.new(base: Graph, take side: Comparison) -> Branch {
  areas = divide(side.changes, base, side.graph)
  var edits = Set<Edit>(), area_of = Map<Id, Int>()
  for at, area in areas {
    edits.add_all(area.edits())
    for id, _ in area.nodes { area_of[id] = at }
  }

  Branch { graph: side.graph, numbering: side.numbering, edits, areas, area_of }
}
