// Brings a second graph into the first one's numbers, so that a node has the same id in both.

import ../network { Graph }
import ../numbering { Numbering, keyless_numbers }

pub data Alignment {
  graph: Graph,          // The second graph, renumbered.
  numbering: Numbering,  // This leads from its own numbers to those.
}

// `partners` maps the number of each paired node in the second graph to its number in the first.
pub fn Alignment.new(before: Graph, after: Graph, partners: Map<Int, Int>) -> Alignment {
  claim result.numbering.turns(after, result.graph)

  numbering = Numbering.aligning(keyless_numbers(before), keyless_numbers(after), partners)
  graph = numbering.apply(after) catch _ { panic("each keyless node has a number") }
  Alignment { graph, numbering }
}
