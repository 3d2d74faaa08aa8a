// Compares two versions of a directed graph, and describes the change in larger moves.

pub module

import ./src/areas
import ./src/changes
import ./src/edits
import ./src/network
import ./src/numbering { Numbering, reversal_undoes }
import ./src/pairing { pair_keyless }
import ./src/patch

pub type Graph = network.Graph
pub type GraphError = network.GraphError
pub type Id = network.Id
pub type Node = network.Node
pub type Edge = network.Edge

pub type Patch = patch.Patch
pub type Area = areas.Area
pub type Change = changes.Change
pub type Move = changes.Move
pub type Replacement = changes.Replacement
pub type Detour = changes.Detour
pub type Division = changes.Division
pub type Edit = edits.Edit
pub type Rename = edits.Rename
pub type Conflict = edits.Conflict

// Returns the patch that turns `before` into `after`.
pub fn compare(before: Graph, after: Graph) -> Patch {
  claim result.is_between(before, after)

  numbering = Numbering(before, after, pair_keyless(before, after))
  aligned = numbering.reversed().apply(after) catch _ { panic("each keyless node has a number") }
  proof reversal_undoes(numbering, after, aligned)
  patch.assemble(before, aligned, numbering)
}
