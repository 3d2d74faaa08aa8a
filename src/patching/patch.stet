// The result of a comparison.

import json { Json }
import ../changes { KeyChange }
import ../connections { Connection, Connections, changed_connections }
import ../edits {
  Conflict, Edit, all_fit, are_independent, edited, is_difference, is_outcome, would_have_node,
}
import ../moves/find_changes { find_changes }
import ../moves/key_rule { is_changed_key }
import ../network { Graph, Id }
import ../numbering { Numbering, renumbering_keeps_paths }
import ../pairing/alignment { Alignment }
import ../paths { has_path }
import ./areas {
  Area, agree, are_apart, divide, edits_of, first_graph_fits, lists_key, times_listed,
}
import ./look_alikes { Census }

// A patch calls a keyless node by its number in the first graph. A new keyless node has a number
// that the first graph doesn't use, and `id_after` finds any node in the second graph.
pub type Patch {
  pub readonly areas: List<Area>,
  // Those between watched nodes that the whole patch changes.
  pub readonly connections: Connections,
  numbering: Numbering,  // This undoes the alignment, so it leads to the second graph's numbers.
}

pub Patch is Equal, Json

pub fn assemble(before: Graph, aligned: Alignment, watched: [Id]) -> Patch {
  claim result.leads(before, aligned.graph)
    and identical(result.numbering, aligned.numbering.reversed())
  claim result.connections.are_between(before, aligned.graph, watched)
  claim result.has_changed_keys(before, aligned.graph)

  Patch {
    areas: divide(find_changes(before, aligned.graph), before, aligned.graph),
    connections: changed_connections(before, aligned.graph, watched),
    numbering: aligned.numbering.reversed(),
  }
}

// Whether this is a patch from `before` to `after`, once their keyless nodes are numbered alike.
pub spec fn Patch.is_between(self, before: Graph, after: Graph) -> Bool {
  any aligned: Graph { @leads(before, aligned) and @renumbers(aligned, after) }
}

// The connections are just the paths between watched nodes that only one of the graphs has.
pub spec fn Patch.reports_paths(
  self,
  before: Graph,
  after: Graph,
  watching: [Id],
  watching_after: [Id],
) -> Bool {
  every path: Connection {
    is_watched =
      @watches(path.from, watching, watching_after) and @watches(path.to, watching, watching_after)
    had = has_path(before, path.from, path.to)
    has = @id_after(path.from) is some(from)
      and @id_after(path.to) is some(to)
      and has_path(after, from, to)
    @connections.gained.has(path) == (is_watched and has and not had)
      and @connections.lost.has(path) == (is_watched and had and not has)
  }
}

pub spec fn Patch.watches(self, id: Id, watching: [Id], watching_after: [Id]) -> Bool {
  watching.has(id) or (@id_after(id) is some(second) and watching_after.has(second))
}

pub proof fn paths_carry_over(
  patch: Patch,
  before: Graph,
  aligned: Graph,
  after: Graph,
  watched: [Id],
  watching: [Id],
  watching_after: [Id],
) {
  require patch.renumbers(aligned, after), patch.connections.are_between(before, aligned, watched)
  require every id: Id {
    watched.has(id) == patch.watches(id, watching, watching_after)
  }

  claim patch.reports_paths(before, after, watching, watching_after)

  prove every path: Connection {
    has_path(aligned, path.from, path.to)
      == (patch.id_after(path.from) is some(from)
        and patch.id_after(path.to) is some(to)
        and has_path(after, from, to))
  } by {
    renumbering_keeps_paths(patch.numbering, aligned, after, path.from, path.to)
  }
}

// Whether `renumbered` is `graph`, with the patch's numbers changed to the second graph's.
pub spec fn Patch.renumbers(self, graph: Graph, renumbered: Graph) -> Bool {
  @numbering.turns(graph, renumbered)
}

// The patch lists each raw difference between the graphs once, and lists nothing else, in areas
// that share no node and have the first graph's labels and surroundings.
pub spec fn Patch.leads(self, before: Graph, aligned: Graph) -> Bool {
  (every step: Edit {
    times_listed(step, @areas) == Int(is_difference(step, before, aligned))
  })
    and are_apart(@areas)
    and every area in @areas {
      agree(area.nodes, before) and area.remembers(before, aligned)
    }
}

// Its `:change_key` moves are exactly the keys that changed between the graphs.
pub spec fn Patch.has_changed_keys(self, before: Graph, aligned: Graph) -> Bool {
  every keys: KeyChange {
    lists_key(keys, @areas) == is_changed_key(keys, before, aligned)
  }
}

// Turns the first graph into exactly the second, down to the numbers of its keyless nodes. It also
// accepts a graph that has since changed in other places, as long as it has no new keyless nodes.
pub fn Patch.apply(self, graph: Graph) -> Graph fails Conflict {
  claim every goal: Graph {
    if @is_between(graph, goal) { succeeds and result.matches(goal) }
  }

  // It's refused exactly when it doesn't fit, can't confirm a keyless node that it touches, or
  // would leave one that it doesn't know.
  claim if are_independent(@edits()) {
    succeeds
      == (all_fit(@edits(), graph)
        and (every area in @areas { area.recognizes(graph) and area.tells_apart(graph) })
        and every id: Id {
          if would_have_node(@edits(), graph, id) { @id_after(id) is not none }
        })
  }

  // A node is only said to be missing if the edits would leave the graph without it.
  claim if fails :broken(:unknown_node(id)) {
    if are_independent(@edits()) { not would_have_node(@edits(), graph, id) }
  }

  // It makes its edits and renumbers the keyless nodes, and does nothing else.
  claim if succeeds {
    @edits() returns _ and any changed: Graph {
      is_outcome(@edits(), graph, changed) and @renumbers(changed, result)
    }
  }

  for area in @areas { area.check_keyless_nodes(graph) }
  changed = edited(graph, @edits())
  renumbered = @numbering.apply(changed)
  prove every area in @areas { area.recognizes(graph) }
  prove if are_independent(@edits()) {
    every id: Id {
      if would_have_node(@edits(), graph, id) { @id_after(id) is not none }
    }
  }

  prove every aligned: Graph {
    if @leads(graph, aligned) {
      every area in @areas { area.tells_apart(graph) }
    }
  } by {
    prove every area in @areas { area.tells_apart(graph) } by {
      first_graph_fits(area, graph, aligned)
    }
  }

  census = Census(graph, @areas.flat_map(area => area.surroundings.keys()))
  for area in @areas { area.check_look_alikes(census) }
  prove every area in @areas { area.tells_apart(graph) }

  renumbered
}

// All of the raw differences.
pub fn Patch.edits(self) -> Set<Edit> {
  claim every step: Edit { result.has(step) == (times_listed(step, @areas) > 0) }

  edits_of(@areas)
}

pub fn Patch.is_empty(self) -> Bool { @areas.is_empty() }

// The second graph's id for a node of the first graph or of the patch. A key is always itself, and
// a keyless node that was removed gives none.
pub fn Patch.id_after(self, id: Id) -> Id? { @numbering.translate(id) }

pub Patch is Shown {
  fn text(self) -> Text {
    var lines = List<Text>()
    for at, area in @areas {
      lines.push("area {at + 1}")
      for change in area.changes { lines.push("  {area.describe(change)}") }
    }

    lines.append(@connections.lines())
    lines.join("\n")
  }
}
