// Applies patches to graphs that have changed since the comparison, and checks the outcome against
// a three-way merge that never reads the patch's edits.

import graphdiff { Conflict, Edge, Graph, Id, Node, Patch, compare }
import random
import ./helpers/drawing { draw }
import ./helpers/generators { Versions, slot_count, slot_id }
import ./helpers/patches { known_ids, patch_ids }
import ./helpers/rebuilding { swapped, with_ids }

test "a graph that has drifted is patched or refused, as a plain merge says" (
  versions: Versions,
  seed: u32,
) {
  _ = checked_outcome(versions, seed)
}

test "drifted graphs are patched or refused as a plain merge says, on a run with every outcome" {
  var outcomes = Set<Text>()
  for seed in 0..1000 {
    outcomes.add(checked_outcome(:seeded(u32(seed)), u32(seed + 1)))
  }

  expect outcomes.keys().sorted()
    == ["accepted", "broken", "extra node", "look-alike", "stale", "undrifted", "wrong node"]
}

test "the reason for a refusal is true of the graph" (versions: Versions, seed: u32) {
  (before, after) = versions.graphs()
  patch = compare(before, after)
  for offset in u32(0)..8 {
    graph = drifted(drifted(before, seed ^ offset), ~seed ^ offset)
    _ = patch.apply(graph) catch conflict { expect is_true(conflict, patch, before, graph) }
    for area in patch.areas {
      _ = area.apply(graph) catch conflict { expect is_true(conflict, patch, before, graph) }
    }
  }
}

fn is_true(conflict: Conflict, patch: Patch, before: Graph, graph: Graph) -> Bool {
  match conflict {
    :stale(step) => patch.edits().has(step) and match step {
      :add_node(node) => graph.nodes.has(node.id)
      :remove_node(node) => graph.nodes.get(node.id) != node.label
      :rename_node(rename) => graph.nodes.get(rename.id) != rename.from
      :add_edge(edge) => graph.edges.has(edge)
      :remove_edge(edge) => not graph.edges.has(edge)
    }
    :wrong_node(node) => graph.nodes.get(node.id) is some(label)
      and label != node.label
      and (before.nodes.get(node.id) == node.label or patch.edits().has(:add_node(node)))
    :look_alike(node) => before.nodes.get(node.id) == node.label
      and (has_namesake(node.id, node.label, before) or has_namesake(node.id, node.label, graph))
    :extra_node(node) => graph.nodes.get(node.id) == node.label
      and node.id is :keyless(number)
      and graph.nodes
          .filter_map((id, _) => {
            is_known = before.nodes.has(id) or patch.areas.any(area => area.nodes.has(id))
            if id is :keyless(other) and not is_known { other } else { none }
          })
          .min()
        == number
    :broken(error) => error is :unknown_node(id)
      and if graph.nodes.get(id) is some(label) {
        patch.edits().has(:remove_node(Node { id, label }))
      } else {
        patch.edits().any(step => step is :add_edge(edge) and (edge.from == id or edge.to == id))
      }
  }
}

test "a refusal says what's wrong" {
  patch = compare(draw("a b, #0=Log"), draw("a #0=Log"))
  (graph, message) = each(
    ("a, b, #0=Log", "this edit doesn't fit the graph: - a -> b"),
    ("a b, #0=End", `the graph has another node in place of #0 "Log"`),
    ("a b a, #0=Log", "the patch would break the graph: there is no node b"),
  )
  expect ("{patch.apply(draw(graph)).nodes}" catch conflict { "{conflict}" }) == message
}

test "a keyless node that the patch doesn't know is named, and the lowest of several" {
  patch = compare(draw("a b, c #0=End"), draw("a x b, c #0=End"))
  graph = draw("a b, c #0=End, c #4=Memo, c #1=Note")
  expect ("{patch.apply(graph).nodes}" catch conflict { "{conflict}" })
    == `the patch doesn't know #1 "Note"`

  [area] = patch.areas else panic("there's one area")
  expect area.apply(graph) == draw("a x b, c #0=End, c #4=Memo, c #1=Note")
}

// Checks each area and then the whole patch, and says what became of the whole patch.
fn checked_outcome(versions: Versions, seed: u32) -> Text {
  (before, after) = versions.graphs()
  patch = compare(before, after)
  graph = drifted(before, seed)
  (known, in_patch) = (known_ids(patch, before), patch_ids(patch, before))
  goal = with_ids(after, id => in_patch[id])
  for area in patch.areas {
    expected = merged(before, goal, graph, Set.of(area.nodes.keys()))
    _ = checked(() => area.apply(graph), expected, doubtful(before, goal, graph, area.nodes.keys()))
  }

  expected = renumbered(merged(before, goal, graph, Set.of(known)), patch)
  outcome = checked(() => patch.apply(graph), expected, doubtful(before, goal, graph, known))
  if outcome == "accepted" and graph == before { "undrifted" } else { outcome }
}

// A look-alike is only given as the reason if the merge has no other conflict.
fn checked(apply: fn() -> Graph fails Conflict, expected: Graph?, doubts: [Node]) -> Text {
  patched = apply() catch conflict {
    if conflict is :look_alike(node) {
      expect expected is not none and doubts.has(node)
    } else {
      expect expected is none
    }

    return kind(conflict)
  }

  expect patched == expected and doubts.is_empty()
  "accepted"
}

table kind(conflict: Conflict) -> Str {
  :stale(_)      => "stale"
  :wrong_node(_) => "wrong node"
  :look_alike(_) => "look-alike"
  :extra_node(_) => "extra node"
  :broken(_)     => "broken"
}

// Makes `graph` like `goal` wherever that differs from `base` among the nodes in `scope`. The
// result is none if `graph` differs from `base` there too, or if an edge would lack a node.
fn merged(base: Graph, goal: Graph, graph: Graph, scope: Set<Id>) -> Graph? {
  var nodes = copy graph.nodes, edges = copy graph.edges
  for id in scope {
    if base.nodes.get(id) == goal.nodes.get(id) { continue }
    if graph.nodes.get(id) != base.nodes.get(id) { return none }
    if goal.nodes.get(id) is some(label) { nodes[id] = label } else { nodes.swap_remove(id) }
  }

  for edge in base.edges.union(goal.edges).difference(base.edges.intersection(goal.edges)) {
    if not scope.has(edge.from) { continue }
    if graph.edges.has(edge) != base.edges.has(edge) { return none }
    for end in [edge.from, edge.to] {
      if end is :keyless(_)
          and graph.nodes.has(end)
          and graph.nodes.get(end) != base.nodes.get(end) {
        return none
      }
    }

    if goal.edges.has(edge) { edges.add(edge) } else { edges.swap_remove(edge) }
  }

  if edges.any(edge => not nodes.has(edge.from) or not nodes.has(edge.to)) { return none }
  Graph.of(nodes, edges)
}

// The look-alikes in `scope` that the change from `base` to `goal` touches, and that don't have the
// same edges in `graph` as in `base`.
fn doubtful(base: Graph, goal: Graph, graph: Graph, scope: [Id]) -> List<Node> {
  scope.filter_map(id => {
    label = try base.nodes.get(id)
    edges = edges_of(id, base)
    is_touched = goal.nodes.get(id) != label or edges_of(id, goal) != edges
    is_look_alike =
      id is :keyless(_) and (has_namesake(id, label, base) or has_namesake(id, label, graph))
    has_same_ends = edges.keys().flat_map(edge => [edge.from, edge.to]).all(end => {
      found = graph.nodes.get(end)
      end is :key(_) or found == base.nodes.get(end) or found == goal.nodes.get(end)
    })

    is_same = edges_of(id, graph) == edges and has_same_ends
    if is_touched and is_look_alike and not is_same { Node { id, label } } else { none }
  })
}

fn edges_of(id: Id, graph: Graph) -> Set<Edge> {
  graph.edges.filter(edge => edge.from == id or edge.to == id)
}

fn has_namesake(id: Id, label: Str, graph: Graph) -> Bool {
  graph.nodes.any((other, its) => other is :keyless(_) and other != id and its == label)
}

fn renumbered(merge: Graph?, patch: Patch) -> Graph? {
  graph = try merge
  var ids = Map<Id, Id>()
  for id, _ in graph.nodes { ids[id] = try patch.id_after(id) }

  with_ids(graph, id => ids[id])
}

// The graph after one or two random edits. Sometimes two keyless nodes have swapped numbers too.
fn drifted(graph: Graph, seed: u32) -> Graph {
  var rng = random.new(seed), nodes = copy graph.nodes, edges = copy graph.edges
  for _ in 0..=rng.below(2) {
    ids = nodes.keys()
    id = rng.choice(ids) else break
    match rng.below(7) {
      0 => nodes[slot_id(rng.below(slot_count))] = "red"
      1 => nodes[id] = "green"
      2 => edges.add(Edge { from: id, to: ids[rng.below(ids.size)] })
      3 => edges.retain(edge => edge.from != id)
      4 => edges = Set.of(edges.map(edge => {
        if edge.from == id { Edge { ..edge, label: "no" } } else { edge }
      }))
      5 => edges = Set.of(edges.map(edge => {
        if edge.from == id { Edge { ..edge, from: edge.to, to: id } } else { edge }
      }))
      else => {
        nodes.swap_remove(id)
        edges.retain(edge => edge.from != id and edge.to != id)
      }
    }
  }

  changed = Graph.of(nodes, edges)
  keyless = nodes.keys().filter(id => id is :keyless(_))
  if keyless.is_empty() or rng.below(4) > 0 { return changed }
  swapped(changed, keyless[rng.below(keyless.size)], keyless[rng.below(keyless.size)])
}
