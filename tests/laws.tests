// The rules of NOTES.md, tried on generated graphs through the package's public calls.

import graphdiff { Area, Edit, Id, Patch, compare }
import json
import random
import ./helpers/drawing { draw }
import ./helpers/generators { Versions }
import ./helpers/patches { touched }
import ./helpers/rebuilding { built_backwards, with_ids }

test "the patch turns the first graph into the second" (versions: Versions) {
  (before, after) = versions.graphs()
  expect compare(before, after).apply(before) == after
}

test "areas share no node, and each hangs together" (versions: Versions) {
  (before, after) = versions.graphs()
  var seen = Set<Id>()
  for area in compare(before, after).areas {
    nodes = Set.of(area.changes.flat_map(change => touched(change.edits)))
    expect nodes == Set.of(area.nodes.keys()) and not seen.has_any(nodes)
    expect is_connected(area)
    seen.add_all(nodes)
  }
}

test "each area applies alone, and all of them do in any order" (versions: Versions, seed: u32) {
  (before, after) = versions.graphs()
  patch = compare(before, after)
  var graph = before, shuffled = copy patch.areas, rng = random.new(seed)
  rng.shuffle(edit shuffled)
  for area in each(patch.areas.reversed(), shuffled) {
    expect area.apply(before) != before
    graph = area.apply(graph)
  }

  second_id = Map.of(graph.nodes.keys(), id => (id, patch.id_after(id) else panic("it's kept")))
  expect with_ids(graph, id => second_id[id]) == after
}

test "the order in which the graphs were built doesn't matter" (versions: Versions) {
  (before, after) = versions.graphs()
  (patch, rebuilt) =
    (compare(before, after), compare(built_backwards(before), built_backwards(after)))
  expect rebuilt == patch and json.encode(rebuilt) == json.encode(patch)
}

test "a patch reads back from JSON" (versions: Versions) {
  (before, after) = versions.graphs()
  patch = compare(before, after, before.nodes.keys())
  expect json.decode<Patch>(json.encode(patch)) == patch
}

test "a stored patch can't give two nodes one number" {
  graph = draw("#0=A #1=B")
  stored = json.encode(compare(graph, graph))
  expect stored.contains("[[0,0],[1,1]]")
  expect json.decode<Patch>(stored.replace("[1,1]", "[1,0]")) fails json.Error { .. }
}

fn is_connected(area: Area) -> Bool {
  var reached = Set.of(touched(area.changes[0].edits))
  for _ in area.changes {
    for change in area.changes {
      nodes = Set.of(touched(change.edits))
      if reached.has_any(nodes) { reached.add_all(nodes) }
    }
  }

  reached.size == area.nodes.size
}
