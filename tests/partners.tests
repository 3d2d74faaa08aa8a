// Judges the pairs in a patch by README.md's words, sharing no code with the search.

import graphdiff { Graph, Id, compare }
import ./drawing { Versions, renamed }

test "no paired keyless node has a rival" (versions: Versions) {
  (before, after) = versions.graphs()
  expect_no_rivals(before, after)
}

test "nor does one in any of a long run of graphs" {
  for seed in 0..1500 {
    (before, after) = Versions.seeded(u32(seed)).graphs()
    expect_no_rivals(before, after)
  }
}

test "no tie is broken by a node's number, or by which graph came first" (versions: Versions) {
  (before, after) = versions.graphs()
  found = partners(before, after)
  expect partners(after, before) == Map.of_pairs(found.map((first, second) => (second, first)))
  expect partners(renamed(before, negated), after)
    == Map.of_pairs(found.map((first, second) => (negated(first), second)))
}

fn negated(id: Id) -> Id {
  if id is :keyless(number) { :keyless(-number) } else { id }
}

fn partners(before: Graph, after: Graph) -> Map<Id, Id> {
  patch = compare(before, after)
  var found = Map<Id, Id>()
  for id, _ in before.nodes {
    if patch.id_after(id) is some(partner) and after.nodes.has(partner) { found[id] = partner }
  }

  found
}

fn expect_no_rivals(before: Graph, after: Graph) {
  found = partners(before, after)
  for first, second in found {
    if first is :key(_) {
      expect second == first
      continue
    }

    score = goodness(before, first, after, second, found)
    expect second is :keyless(_)
    expect score.0
      or 2 * score.1 > max(neighbors(before, first).size, neighbors(after, second).size)

    // Any other candidate is worse, or has a partner of its own that suits it better.
    for other, _ in before.nodes {
      if other is :key(_) or other == first { continue }
      offer = goodness(before, other, after, second, found)
      expect offer < score
        or (found.get(other) is some(own) and offer < goodness(before, other, after, own, found))
    }

    for other, _ in after.nodes {
      if other is :key(_) or other == second { continue }
      offer = goodness(before, first, after, other, found)
      expect offer < score
        or found.any(
          (own, its) => its == other and offer < goodness(before, own, after, its, found)
        )
    }
  }
}

fn goodness(
  before: Graph,
  first: Id,
  after: Graph,
  second: Id,
  found: Map<Id, Id>,
) -> (Bool, Int, Int, Bool) {
  (
    before.nodes[first] == after.nodes[second],
    neighbors(before, first).count(((way, other)) => {
      found.get(other) is some(partner) and neighbors(after, second).has((way, partner))
    }),
    links(before, first).count(((way, other, label)) => {
      other != first
        and found.get(other) is some(partner)
        and partner != second
        and links(after, second).has((way, partner, label))
    }),
    surroundings(before, first) == surroundings(after, second),
  )
}

fn links(graph: Graph, id: Id) -> List<(Text, Id, Text)> {
  var found = List<(Text, Id, Text)>()
  for edge in graph.edges {
    if edge.from == id { found.push(("to", edge.to, edge.label)) }
    if edge.to == id { found.push(("from", edge.from, edge.label)) }
  }

  found
}

fn neighbors(graph: Graph, id: Id) -> Set<(Text, Id)> {
  Set.of(links(graph, id).filter(link => link.1 != id).map(link => (link.0, link.1)))
}

fn surroundings(graph: Graph, id: Id) -> List<Text> {
  links(graph, id)
    .map(((way, other, label)) => match other {
      :key(key) => "{label} {way} key {key}"
      :keyless(_) if other == id => "{label} {way} itself"
      :keyless(_) => "{label} {way} label {graph.nodes[other]}"
    })
    .sorted()
}
