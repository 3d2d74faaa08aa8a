// Reads patches through their public calls.

import graphdiff { Edit, Graph, Id, Patch }

pub fn touched(steps: [Edit]) -> List<Id> {
  steps.flat_map(step => match step {
    :add_node(node) | :remove_node(node) => [node.id]
    :rename_node(rename) => [rename.id]
    :add_edge(edge) | :remove_edge(edge) => [edge.from, edge.to]
  })
}

// The patch's ids for all the nodes of both graphs. Some are listed twice.
pub fn known_ids(patch: Patch, before: Graph) -> List<Id> {
  before.nodes.keys() + patch.areas.flat_map(area => area.nodes.keys())
}

// The inverse of `id_after`, which leads from the second graph's ids to the patch's.
pub fn patch_ids(patch: Patch, before: Graph) -> Map<Id, Id> {
  Map.of_pairs(known_ids(patch, before).filter_map(id => (try patch.id_after(id), id)))
}
