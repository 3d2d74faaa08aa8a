// The result of combining two sides.

import ./areas { Area }
import ./clash_rules { clash_reasons }
import ./clashes { Clash, ClashNumbers, gather_clashes }
import ./connections { Connections, surprises }
import ./edits { Edit }
import ./fork { Fork, Side }
import ./network { Graph, Id }
import ./overlay { overlay }

pub type Combination {
  // The base, with the edits of each area that's in no clash, or on the side that won its clash.
  pub readonly graph: Graph,
  pub readonly clashes: List<Clash>,  // Those that are open, in the order of their numbers.
  // Paths between watched nodes that `graph` has and neither side has, or that only it lacks.
  pub readonly surprises: Connections,
  fork: Frozen<Fork>,
  watched: List<Id>,
}

pub Combination is Equal

// No clash has this number, or it has been settled already.
pub data NotOpen { number: Int }

pub fn assemble(take fork: Fork, take watched: List<Id>) -> Combination {
  reasons = clash_reasons(fork)
  numbers = ClashNumbers(fork, reasons)
  var steps = Set<Edit>()
  for side in Side.all {
    for at, area in fork.branch(side).areas {
      if numbers.of_side(side)[at] is none { steps.add_all(area.edits()) }
    }
  }

  graph = overlay(fork.base, steps)
  Combination {
    surprises: surprises(graph, fork.ours.graph, fork.theirs.graph, watched),
    graph,
    clashes: gather_clashes(fork, reasons, numbers),
    fork: Frozen.of(fork),
    watched,
  }
}

// Returns the combination in which the clash is closed, and the winner's areas in it are taken.
pub fn Combination.settle(take self, number: Int, winner: Side) -> Combination fails NotOpen {
  at = @clashes.find_where(clash => clash.number == number) else fail NotOpen { number }
  settled = @clashes.remove(at)
  var steps = Set<Edit>()
  for area in settled.areas(winner) { steps.add_all(area.edits()) }

  @graph = overlay(@graph, steps)
  @surprises = surprises(@graph, @fork.ours.graph, @fork.theirs.graph, @watched)
  self
}

// The combined graph's id for a side's node, or none if either of those graphs lacks the node.
pub fn Combination.id_of(self, side: Side, id: Id) -> Id? {
  branch = @fork.branch(side)
  combined = try branch.numbering.translate(id)
  if branch.graph.nodes.has(combined) and @graph.nodes.has(combined) { combined } else { none }
}

pub Combination is Shown {
  fn text(self) -> Text {
    (@clashes.map(clash => "{clash}") + @surprises.lines()).join("\n")
  }
}

pub NotOpen is Shown {
  fn text(self) -> Text { "there is no open clash {@number}" }
}
