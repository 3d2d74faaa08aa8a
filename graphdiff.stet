// Compares two versions of a directed graph, and describes the change in larger moves. It also
// combines two versions that were edited separately.

pub module

import ./src/changes
import ./src/combining/clashes
import ./src/combining/combination
import ./src/combining/fork
import ./src/combining/reasons
import ./src/connections
import ./src/edits
import ./src/network
import ./src/numbering { reversal_undoes }
import ./src/pairing/alignment { Alignment }
import ./src/pairing/pairing { pair_keyless }
import ./src/patching/areas
import ./src/patching/look_alikes
import ./src/patching/patch

pub type Graph = network.Graph
pub type GraphError = network.GraphError
pub type Id = network.Id
pub type Node = network.Node
pub type Edge = network.Edge

pub type Patch = patch.Patch
pub type Area = areas.Area
pub type Surroundings = look_alikes.Surroundings
pub type Change = changes.Change
pub type Move = changes.Move
pub type Replacement = changes.Replacement
pub type Detour = changes.Detour
pub type Division = changes.Division
pub type KeyChange = changes.KeyChange
pub type Edit = edits.Edit
pub type Rename = edits.Rename
pub type Connections = connections.Connections
pub type Connection = connections.Connection
pub type Conflict = edits.Conflict

pub type Combination = combination.Combination
pub type Side = fork.Side
pub type Clash = clashes.Clash
pub type Reason = reasons.Reason
pub type Additions = reasons.Additions
pub type NotOpen = combination.NotOpen

// These four aren't meant for callers. The terms that the claims use, `Combination.branch` and
// `Clash.is_in`, lead to them, and Stet needs an alias for each type that a public one exposes.
pub type ClashNumbers = clashes.ClashNumbers
pub type Numbering = numbering.Numbering
pub type Branch = fork.Branch
pub type Fork = fork.Fork

// Returns the patch that turns `before` into `after`.
//
// The patch also has the connections that were gained or lost among the watched nodes. `watching`
// takes keys from either graph, and numbers from the first. `watching_after` takes numbers from the
// second, for keyless nodes that may be new. An id that names no node fails with `:unknown_node`,
// since a misspelled one would otherwise look like a node whose connections never change.
pub fn compare(before: Graph, after: Graph, watching: [Id] = [], watching_after: [Id] = []) -> Patch
    fails GraphError {
  claim succeeds == every id in watching + watching_after {
    if id is :key(_) {
      before.nodes.has(id) or after.nodes.has(id)
    } else {
      (not watching.has(id) or before.nodes.has(id))
        and (not watching_after.has(id) or after.nodes.has(id))
    }
  }

  claim if succeeds { result.is_between(before, after) }
  claim if succeeds {
    result.reports_paths(before, after, watching, watching_after)
  }

  claim if succeeds {
    any aligned: Graph {
      result.leads(before, aligned)
        and result.renumbers(aligned, after)
        and result.has_changed_keys(before, aligned)
    }
  }

  if watching.first_where(id => not is_known(id, before, after)) is some(id) {
    fail :unknown_node(id)
  }

  if watching_after.first_where(id => not is_known(id, after, before)) is some(id) {
    fail :unknown_node(id)
  }

  aligned = Alignment(before, after, pair_keyless(before, after))
  proof reversal_undoes(aligned.numbering, after, aligned.graph)

  var watched = Set.of(watching)
  for at, id in watching_after {
    invariant every own: Id {
      watched.has(own)
        == (watching.has(own)
          or (aligned.numbering.reversed().translate(own) is some(second)
            and watching_after[..at].has(second)))
    }

    watched.add(aligned.numbering.translate(id) else panic("it has a number"))
  }

  found = patch.assemble(before, aligned, watched.keys())
  proof patch.paths_carry_over(
    found,
    before,
    aligned.graph,
    after,
    watched.keys(),
    watching,
    watching_after,
  )
  found
}

// Combines two graphs that were each edited from `base`, and leaves out the areas that clash.
//
// The result also has the surprising connections among the watched nodes. `watching` takes keys
// from any of the three graphs, and numbers from the base. Any other id fails with `:unknown_node`.
pub fn combine(base: Graph, ours: Graph, theirs: Graph, watching: [Id] = []) -> Combination
    fails GraphError {
  claim succeeds == every id in watching {
    base.nodes.has(id) or (id is :key(_) and (ours.nodes.has(id) or theirs.nodes.has(id)))
  }

  claim if succeeds {
    result.is_of(base, ours, theirs)
      and result.watches(watching)
      and every number: Int { result.winner_of(number) is none }
  }

  // Equal sides give that side, apart from its keyless numbers, with no clash.
  claim if succeeds and ours == theirs {
    result.clashes.is_empty() and result.branch(:ours).numbering.turns(ours, result.graph)
  }

  for id in watching {
    if not is_known(id, base, ours) and not is_known(id, base, theirs) { fail :unknown_node(id) }
  }

  combination.assemble(Fork(base, ours, theirs), Set.of(watching).into_list())
}

fn is_known(id: Id, graph: Graph, other: Graph) -> Bool {
  graph.nodes.has(id) or (id is :key(_) and other.nodes.has(id))
}
