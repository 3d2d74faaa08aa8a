// The package's laws. This file is only here for its proofs, and users can't import it.

import ./graphdiff {
  Area, Combination, Edge, Edit, Graph, Id, KeyChange, Node, Patch, Side, compare,
}
import ./src/changes { times_told }
import ./src/edits {
  all_fit, are_differences, are_independent, is_difference, is_outcome, node_edit,
}
import ./src/moves/key_rule { is_changed_key }
import ./src/patching/areas { agree, first_graph_fits, lists_key, times_listed }
import ./src/patching/look_alikes { has_look_alike }
import ./src/patching/midway {
  agree_at, area_is_closed, areas_cover, fits_midway, is_midway, stays_midway,
}

// The patch fits the first graph, and turns it into exactly the second.
pub fn patch_gives_the_second_graph(before: Graph, after: Graph) -> Graph {
  claim succeeds and result == after

  compare(before, after).apply(before)
}

// So does one that watches nodes.
pub fn watching_changes_nothing(before: Graph, after: Graph, first: [Id], second: [Id]) -> Graph? {
  claim succeeds and (result is none or result == after)

  patch = compare(before, after, first, second) catch _ { return none }
  patch.apply(before)
}

// `compare` claims to list every raw difference. This adds that nothing is ever listed twice.
pub proof fn nothing_is_told_twice(before: Graph, after: Graph, step: Edit) {
  claim if compare(before, after) returns patch { times_listed(step, patch.areas) <= 1 }
}

// A keyed node is removed or added exactly when the other graph lacks its key, so it's paired
// exactly when both have it. And it's never turned into another node.
pub proof fn keyed_nodes_pair_by_key(before: Graph, after: Graph, node: Node) {
  require node.id is :key(_)

  claim if compare(before, after) returns patch {
    patch.id_after(node.id) == node.id
      and times_listed(:remove_node(node), patch.areas) == Int(has_alone(before, node, after))
      and times_listed(:add_node(node), patch.areas) == Int(has_alone(after, node, before))
  }
}

spec fn has_alone(graph: Graph, node: Node, other: Graph) -> Bool {
  graph.nodes.get(node.id) == node.label and not other.nodes.has(node.id)
}

// A changed key never hides a change to the node's label or edges. `aligned` is the second graph in
// the patch's numbers, of which `compare` claims `has_changed_keys`.
pub proof fn a_changed_key_hides_nothing(
  patch: Patch,
  before: Graph,
  aligned: Graph,
  keys: KeyChange,
) {
  require patch.has_changed_keys(before, aligned), lists_key(keys, patch.areas)

  claim before.nodes.get(:key(keys.from)) is some(label)
    and aligned.nodes.get(:key(keys.to)) == label
  claim loses_no_edge(:key(keys.from), :key(keys.to), before, aligned)
  claim loses_no_edge(:key(keys.to), :key(keys.from), aligned, before)
}

spec fn loses_no_edge(node: Id, heir: Id, graph: Graph, other: Graph) -> Bool {
  every edge in graph.edges {
    if edge.from == node or edge.to == node {
      any kept in other.edges {
        kept.label == edge.label
          and (if edge.from == node {
            kept.from == heir
          } else {
            is_counterpart(kept.from, edge.from, graph, other)
          })
          and (if edge.to == node {
            kept.to == heir
          } else {
            is_counterpart(kept.to, edge.to, graph, other)
          })
      }
    }
  }
}

// A node that stays is its own counterpart. For one that went, it's any new node with its label.
spec fn is_counterpart(new: Id, end: Id, graph: Graph, other: Graph) -> Bool {
  if other.nodes.has(end) {
    new == end
  } else {
    not graph.nodes.has(new) and other.nodes.get(new) == graph.nodes.get(end)
  }
}

// Given the pairing of keyless nodes, the same keys changed the other way round.
pub proof fn changed_keys_reverse(before: Graph, aligned: Graph, from: Text, to: Text) {
  claim is_changed_key(KeyChange { from, to }, before, aligned)
    == is_changed_key(KeyChange { from: to, to: from }, aligned, before)
}

// Some claims of `Patch.apply` and `Area.apply` need independent edits. Like the laws below, this
// covers every patch from `compare`, which claims `is_between`.
pub proof fn edits_are_independent(patch: Patch, before: Graph, after: Graph) {
  require patch.is_between(before, after)

  claim are_independent(patch.edits())
  claim every area in patch.areas {
    if area.edits() returns steps { are_independent(steps) }
  } by {
    prove every step: Edit {
      times_told(step, area.changes) <= times_listed(step, patch.areas)
    }
  }
}

// Any one area fits the first graph, without the others.
pub proof fn each_area_applies_alone(patch: Patch, before: Graph, after: Graph, at: Int) {
  require patch.is_between(before, after), 0 <= at < patch.areas.size

  claim patch.areas[at].apply(before) succeeds

  if patch.areas[at].edits() returns steps {
    edits_are_independent(patch, before, after)
    prove every aligned: Graph {
      if patch.leads(before, aligned) { all_fit(steps, before) }
    } by {
      area_is_closed(patch.areas, at, steps, before, aligned)
      fits_midway(patch.areas[at], steps, before, before, aligned)
    }
  }

  prove every aligned: Graph {
    if patch.leads(before, aligned) { patch.areas[at].tells_apart(before) }
  } by {
    first_graph_fits(patch.areas[at], before, aligned)
  }
}

// So do any of them, one after another in any order, and all of them give the second graph.
// `aligned` is that graph in the patch's numbers, which `is_between` says there is.
pub fn areas_apply_in_any_order(
  patch: Patch,
  before: Graph,
  aligned: Graph,
  order: Set<Int>,
) -> Graph {
  proved require patch.leads(before, aligned)
  proved require every at in order { 0 <= at < patch.areas.size }

  claim succeeds
  claim if every at in 0..patch.areas.size { order.has(at) } {
    succeeds and result.matches(aligned)
  }

  var graph = before
  for at in order {
    invariant is_midway(graph, before, aligned)
    invariant every other in 0..patch.areas.size {
      is_done = order.has(other) and not _rest.has(other)
      agree_at(patch.areas[other].nodes, graph, if is_done { aligned } else { before })
    }

    steps = patch.areas[at].edits()
    proof area_is_closed(patch.areas, at, steps, before, aligned)
    proof fits_midway(patch.areas[at], steps, graph, before, aligned)
    next = patch.areas[at].apply(graph)
    proof stays_midway(patch.areas[at].nodes, steps, graph, next, before, aligned)
    graph = next
  }

  proof areas_cover(patch.areas, graph, before, aligned)
  graph
}

// Applied to a graph that has drifted, a patch never overwrites what was done there to a keyed node
// or to an edge between two, and never drops its own change to one.
pub proof fn no_work_is_lost(patch: Patch, before: Graph, after: Graph, drifted: Graph) {
  require patch.is_between(before, after)

  claim if patch.apply(drifted) returns patched {
    keeps_work(before, drifted, patched) and keeps_work(before, after, patched)
  }

  if patch.apply(drifted) returns patched {
    prove every aligned: Graph {
      every changed: Graph {
        if patch.leads(before, aligned)
            and patch.renumbers(aligned, after)
            and is_outcome(patch.edits(), drifted, changed)
            and patch.renumbers(changed, patched) {
          keeps_work(before, drifted, patched) and keeps_work(before, after, patched)
        }
      }
    } by {
      edits_are_independent(patch, before, after)
      edits_keep_work(patch.edits(), before, aligned, drifted, changed)
    }
  }
}

spec fn keeps_work(base: Graph, version: Graph, merged: Graph) -> Bool {
  (every id: Id {
    if id is :key(_) and version.nodes.get(id) != base.nodes.get(id) {
      merged.nodes.get(id) == version.nodes.get(id)
    }
  })
    and every edge: Edge {
      if edge.from is :key(_)
          and edge.to is :key(_)
          and version.edges.has(edge) != base.edges.has(edge) {
        merged.edges.has(edge) == version.edges.has(edge)
      }
    }
}

proof fn edits_keep_work(
  steps: Set<Edit>,
  before: Graph,
  after: Graph,
  drifted: Graph,
  changed: Graph,
) {
  require are_differences(steps, before, after)
  require all_fit(steps, drifted), is_outcome(steps, drifted, changed)

  claim keeps_work(before, drifted, changed) and keeps_work(before, after, changed)

  prove are_independent(steps)
  prove every id: Id {
    before.nodes.get(id) == after.nodes.get(id) or steps.has(node_edit(id, before, after))
  }
}

// Neither a patch nor one of its areas ever touches a look-alike whose edges aren't those that it
// had in the first graph.
pub proof fn no_look_alike_is_mistaken(
  patch: Patch,
  before: Graph,
  after: Graph,
  drifted: Graph,
  id: Id,
) {
  require patch.is_between(before, after)
  require is_look_alike(id, before, drifted), not has_old_edges(id, patch, before, after, drifted)

  claim if patch.apply(drifted) returns _ { leaves_alone(patch.edits(), id) }
  claim every area in patch.areas {
    if area.apply(drifted) returns _ { leaves_alone(area.edits(), id) }
  }

  edits_are_independent(patch, before, after)
  prove every aligned: Graph {
    every area in patch.areas {
      if patch.leads(before, aligned)
          and patch.renumbers(aligned, after)
          and area.recognizes(drifted)
          and area.tells_apart(drifted)
          and drifted.nodes.has(id) {
        not area.nodes.has(id)
      }
    }
  } by {
    doubt_is_noticed(area, patch, before, aligned, after, drifted, id)
  }

  prove every area in patch.areas {
    every step: Edit {
      if times_told(step, area.changes) > 0 and step.touches(id) { area.nodes.has(id) }
    }
  }

  prove every step: Edit {
    if times_listed(step, patch.areas) > 0 and step is :add_node(node) { node.id != id }
  }

  prove every area in patch.areas {
    every step: Edit {
      times_told(step, area.changes) <= times_listed(step, patch.areas)
    }
  }

  prove every step: Edit {
    if times_listed(step, patch.areas) > 0 {
      any area in patch.areas { times_told(step, area.changes) > 0 }
    }
  }

  prove every steps: Set<Edit> {
    if all_fit(steps, drifted)
        and not drifted.nodes.has(id)
        and every step in steps { not (step is :add_node(node) and node.id == id) } {
      leaves_alone(steps, id)
    }
  }
}

proof fn doubt_is_noticed(
  area: Area,
  patch: Patch,
  before: Graph,
  aligned: Graph,
  after: Graph,
  drifted: Graph,
  id: Id,
) {
  require area.remembers(before, aligned),
    agree(area.nodes, before),
    patch.renumbers(aligned, after)
  require area.recognizes(drifted), area.tells_apart(drifted), drifted.nodes.has(id)
  require is_look_alike(id, before, drifted), not has_old_edges(id, patch, before, after, drifted)

  claim not area.nodes.has(id)

  if area.nodes.has(id) {
    known = area.surroundings[id]
    prove known.are_of(id, before, aligned) and known.fit(id, drifted)
    prove drifted.nodes.get(id) == before.nodes.get(id)
    prove known.had_look_alike or has_look_alike(drifted, id)
    prove every other: Id {
      if aligned.nodes.has(other) {
        patch.id_after(other) is some(second)
          and after.nodes.get(second) == aligned.nodes.get(other)
      }
    }

    prove has_old_edges(id, patch, before, after, drifted)
  }
}

spec fn leaves_alone(steps: Set<Edit>, id: Id) -> Bool {
  every step in steps { not step.touches(id) }
}

spec fn is_look_alike(id: Id, before: Graph, drifted: Graph) -> Bool {
  id is :keyless(_) and before.nodes.get(id) is some(label) and any other: Id {
    other is :keyless(_)
      and other != id
      and (before.nodes.get(other) == label or drifted.nodes.get(other) == label)
  }
}

// Each keyless end also has to have its old label, or the one that the patch gives it.
spec fn has_old_edges(id: Id, patch: Patch, before: Graph, after: Graph, drifted: Graph) -> Bool {
  every edge: Edge {
    if edge.from == id or edge.to == id {
      other = if edge.from == id { edge.to } else { edge.from }
      label = drifted.nodes.get(other)
      drifted.edges.has(edge) == before.edges.has(edge)
        and if before.edges.has(edge) and other is :keyless(_) {
          label == before.nodes.get(other)
            or (patch.id_after(other) is some(second) and label == after.nodes.get(second))
        }
    }
  }
}

// However its clashes were settled, a combined graph differs from the base by exactly the edits of
// the areas taken. `combine` claims `is_of`, and `settle` keeps it.
pub proof fn just_the_taken_areas_are_made(
  found: Combination,
  base: Graph,
  ours: Graph,
  theirs: Graph,
  step: Edit,
) {
  require found.is_of(base, ours, theirs)

  claim is_difference(step, base, found.graph)
    == (is_in_taken_area(step, found, :ours) or is_in_taken_area(step, found, :theirs))
}

spec fn is_in_taken_area(step: Edit, found: Combination, side: Side) -> Bool {
  any at, area in found.branch(side).areas {
    is_taken(found, side, at) and times_told(step, area.changes) > 0
  }
}

spec fn is_taken(found: Combination, side: Side, at: Int) -> Bool {
  if found.clash_of(side, at) is some(number) { found.winner_of(number) == side }
}

// Each area is taken, was settled against, or is whole in one open clash and no part of another.
pub proof fn each_area_is_accounted_for(found: Combination, side: Side, at: Int) {
  require 0 <= at < found.branch(side).areas.size

  claim (any clash in found.clashes { clash.number == found.clash_of(side, at) })
    == (found.clash_of(side, at) is some(number) and found.winner_of(number) is none)
  claim every clash in found.clashes {
    every step: Edit {
      if times_told(step, found.branch(side).areas[at].changes) > 0 {
        (times_listed(step, clash.areas(side)) > 0) == (clash.number == found.clash_of(side, at))
      }
    }
  }
}

// Whatever a side did is in the combined graph or in an open clash, until that side loses a clash.
pub proof fn no_edit_vanishes(
  found: Combination,
  base: Graph,
  ours: Graph,
  theirs: Graph,
  side: Side,
  step: Edit,
) {
  require found.is_of(base, ours, theirs), is_difference(step, base, found.branch(side).graph)
  require every number: Int { found.winner_of(number) != side.other() }

  claim step.is_made(found.graph.nodes, found.graph.edges) or any clash in found.clashes {
    times_listed(step, if side is :ours { clash.ours } else { clash.theirs }) > 0
  }

  if found.branch(side).area_making(step) is some(at) {
    each_area_is_accounted_for(found, side, at)
  }
}

// The surprises are always those of the graph beside them, whatever has been settled.
pub proof fn surprises_are_current(found: Combination, watching: [Id]) {
  require found.watches(watching)

  claim if found.surprises() returns paths {
    paths.are_surprises(
      found.graph,
      found.branch(:ours).graph,
      found.branch(:theirs).graph,
      watching,
    )
  }
}
