// Judges the pairs in a patch by README.md's words, sharing no code with the search.

import graphdiff { Graph, Id, compare }
import random
import ./helpers/drawing { draw }
import ./helpers/generators { Versions }
import ./helpers/plain_pairing { Model, plain_pairs }
import ./helpers/rebuilding { built_backwards, with_ids }

test "no paired keyless node has a rival" (versions: Versions) {
  (before, after) = versions.graphs()
  expect_no_rivals(before, after)
}

test "no paired keyless node has a rival, on a long run of graphs" {
  for seed in 0..1500 {
    (before, after) = Versions.seeded(u32(seed)).graphs()
    expect_no_rivals(before, after)
  }
}

test "the pairs are exactly those that a plain model makes" (versions: Versions) {
  (before, after) = versions.graphs()
  expect partners(before, after) == plain_pairs(before, after)
}

test "the pairs are the plain model's among look-alikes, where many are withdrawn" {
  (before, after) = Versions.alike(u32(each(0..600))).graphs()
  expect partners(before, after) == plain_pairs(before, after)
  expect_no_rivals(before, after)
}

test "the pairs are the plain model's where some nodes are hubs" {
  seed = each(0..150)
  var rng = random.new(seed)
  (first, second) = Versions.alike(u32(seed)).graphs()
  (before, after) = (with_hubs(edit rng, first), with_hubs(edit rng, second))
  expect partners(before, after) == plain_pairs(before, after)
}

// Repeats one edge with other labels, until its ends have about as many edges as a hub needs.
fn with_hubs(edit rng: random.Rng, take graph: Graph) -> Graph {
  edge = copy graph.edges.key_at(rng.below(graph.edges.size))
  for number in 0..61 { graph.connect(edge.from, edge.to, "{number}") }

  graph
}

test "every node of a flowchart is found again, if its branch has its own label" (
  seed: u32,
  is_logged: Bool,
) {
  var rng = random.new(seed), before = draw("start")
  for number in 1..=30 {
    earlier = before.nodes.keys()
    parent = earlier[rng.below(number)]
    node = before.add(:keyless(number), "Step")
    before.connect(parent, node, "case {before.edges.count(edge => edge.from == parent)}")
    if rng.below(3) == 0 { before.connect(node, earlier[rng.below(number)]) }
  }

  // With an edge to a new log, no node has the same edges as before.
  var after = with_ids(built_backwards(before), negated)
  if is_logged {
    log = after.add(:key("log"), "Log")
    for id, _ in before.nodes { after.connect(negated(id), log) }
  }

  expect partners(before, after) == Map.of(before.nodes.keys(), id => (id, negated(id)))
}

test "no tie is broken by a node's number, or by which graph came first" (versions: Versions) {
  (before, after) = versions.graphs()
  found = partners(before, after)
  expect partners(after, before) == Map.of_pairs(found.map((first, second) => (second, first)))
  expect partners(with_ids(built_backwards(before), negated), after)
    == Map.of_pairs(found.map((first, second) => (negated(first), second)))
}

fn negated(id: Id) -> Id {
  if id is :keyless(number) { :keyless(-number) } else { id }
}

fn partners(before: Graph, after: Graph) -> Map<Id, Id> {
  patch = compare(before, after)
  var found = Map<Id, Id>()
  for id, _ in before.nodes {
    if patch.id_after(id) is some(partner) and after.nodes.has(partner) { found[id] = partner }
  }

  found
}

fn expect_no_rivals(before: Graph, after: Graph) {
  found = partners(before, after)
  expect found.all((first, second) => if first is :key(_) {
    second == first
  } else {
    second is :keyless(_)
  })

  expect Model { before, after, found }.doubtful() == []
}
