import graphdiff { Connection, Edge, Graph, Id, compare }
import random
import ./helpers/drawing { draw, id }
import ./helpers/generators { Versions }
import ./helpers/patches { patch_ids }
import ./helpers/plain_paths { ends_of_paths }
import ./helpers/rebuilding { built_backwards, shifted }
import ./helpers/words { gained_and_lost }

fn report(before: Str, after: Str, watching: Str) -> (List<Text>, List<Text>) {
  gained_and_lost(compare(draw(before), draw(after), watching.words().map(id)).connections)
}

test "a connection is a path of any length" {
  expect report("a x b, c", "a x c, b", "a b c") == (["a to c"], ["a to b"])
  expect report("a b", "a x y b", "a b") == ([], [])
  expect report("a x b, a y b", "a x b", "a b") == ([], [])
}

test "a patch prints its connections last" {
  expect "{compare(draw("a b, c"), draw("a c, b"), "a b c".words().map(id))}" == """
    area 1
      redirect a -> b to c
    gained a path from a to c
    lost every path from a to b
    """
}

test "a watched node can be new or removed, or be listed twice" {
  expect report("a x", "a y", "a x y a") == (["a to y"], ["a to x"])
}

test "a new cycle connects a node to itself" {
  expect report("a b", "a b a", "a") == (["a to a"], [])
}

test "a keyless node is followed to its new number" {
  (before, after) = (draw("a #0=Out, b"), draw("a #0=Log, b #1=Out, #0 b"))
  patch = compare(before, after, [id("b"), id("#0")], watching_after: [id("#0"), id("#1")])
  expect patch.connections.gained.map(path => "{path}") == ["b to #0", "#2 to b", "#2 to #0"]
  expect patch.id_after(id("#2")) == id("#0")
}

test "watching a node that isn't there is refused" {
  (before, after) = (draw("a #0"), draw("b #1"))
  expect compare(before, after, [id("c")]) fails :unknown_node(:key("c"))
  expect compare(before, after, [id("#1")]) fails :unknown_node(:keyless(1))
  expect compare(before, after, watching_after: [id("#0")]) fails :unknown_node(:keyless(0))
}

test "more nodes can be watched than one pass covers" {
  names = List.filled_by(150, at => "n{at}")
  before = draw(names.join(" "))
  after = draw("{names[..70].join(" ")}, {names[70..].join(" ")}")
  watched = names.map(name => id(name))
  found = compare(before, after, watched).connections
  expect found.gained == []
  expect found.lost
    == watched[..70].flat_map(from => watched[70..].map(to => Connection { from, to }))
}

test "the connections are those that a plain search finds" (versions: Versions, seed: u32) {
  (before, after) = versions.graphs()
  expect_plain_connections(before, after, seed)
}

test "the connections are a plain search's, on a long run of graphs" {
  seed = u32(each(0..300))
  (before, after) = Versions.seeded(seed).graphs()
  expect_plain_connections(before, after, seed)
}

test "the connections are a plain search's, in graphs that have cycles and take several passes" {
  seed = u32(each(0..6))
  var rng = random.new(seed)
  edges = List.filled_by(230, _ => {
    Edge { from: :key("n{rng.below(160)}"), to: :key("n{rng.below(160)}") }
  })

  expect_plain_connections(of_edges(edges[..215]), of_edges(edges[15..]), seed)
}

fn of_edges(edges: [Edge]) -> Graph { draw(edges.map(edge => "{edge.from} {edge.to}").join(",")) }

// Watches some of each graph's nodes. The second is renumbered, so that its numbers can't be mixed
// up with the first's unnoticed.
fn expect_plain_connections(before: Graph, second: Graph, seed: u32) {
  after = shifted(built_backwards(second), 1)
  var rng = random.new(seed)
  watching = some_nodes(edit rng, before, after)
  watching_after = some_nodes(edit rng, after, before)
  patch = compare(before, after, watching, watching_after)

  in_patch = patch_ids(patch, before)
  watched = Set.of(watching + watching_after.map(node => in_patch[node]))

  var gained = List<Connection>(), lost = List<Connection>()
  for from in watched {
    old_ends = ends_of_paths(before, from)
    new_ends = ends_of_paths(after, patch.id_after(from))
    for to in watched {
      had = old_ends.has(to)
      has = patch.id_after(to) is some(end) and new_ends.has(end)
      if has and not had { gained.push(Connection { from, to }) }
      if had and not has { lost.push(Connection { from, to }) }
    }
  }

  expect patch.connections.gained == gained and patch.connections.lost == lost
}

// Some or all of the graph's nodes and the other's keys, in any order, and perhaps with repeats.
fn some_nodes(edit rng: random.Rng, graph: Graph, other: Graph) -> List<Id> {
  var nodes = graph.nodes.keys() + other.nodes.keys().filter(node => node is :key(_))
  rng.shuffle(edit nodes)
  nodes.truncate(rng.below(2 * nodes.size + 1))
  nodes
}
