// The result of combining two sides.

import ./areas { Area }
import ./clash_rules { clash_reasons }
import ./clashes { Clash, ClashNumbers, gather_clashes }
import ./edits { Edit, edited }
import ./fork { Fork, Side }
import ./network { Graph, Id }

pub type Combination {
  // The base, with the edits of each area that's in no clash.
  pub readonly graph: Graph,
  pub readonly clashes: List<Clash>,
  fork: Frozen<Fork>,
}

pub Combination is Equal

pub fn assemble(take fork: Fork) -> Combination {
  reasons = clash_reasons(fork)
  numbers = ClashNumbers(fork, reasons)
  var steps = Set<Edit>()
  for side in Side.all {
    for at, area in fork.branch(side).areas {
      if numbers.of_side(side)[at] is none { steps.add_all(area.edits()) }
    }
  }

  Combination {
    graph: edited(fork.base, steps) catch _ { panic("areas that don't clash fit together") },
    clashes: gather_clashes(fork, reasons, numbers),
    fork: Frozen.of(fork),
  }
}

// The combined graph's id for a side's node, or none if either of those graphs lacks the node.
pub fn Combination.id_of(self, side: Side, id: Id) -> Id? {
  branch = @fork.branch(side)
  combined = try branch.numbering.translate(id)
  if branch.graph.nodes.has(combined) and @graph.nodes.has(combined) { combined } else { none }
}
