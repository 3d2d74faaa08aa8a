// Checks that each move is true of its edits, and that a planted move is found.

import graphdiff { Change, Detour, Division, Edge, Graph, Id, Move, compare }
import random
import ./helpers/drawing { draw }
import ./helpers/generators { Versions, wired }

test "each move says what its edits do" (versions: Versions) {
  (before, after) = versions.graphs()
  for area in compare(before, after).areas {
    for change in area.changes { expect_truthful(change) }
  }
}

test "each move says what its edits do, on a long run of graphs with every kind of move" {
  var kinds = Set<Text>()
  for seed in 0..1500 {
    (before, after) = Versions.seeded(u32(seed)).graphs()
    for area in compare(before, after).areas {
      for change in area.changes {
        expect_truthful(change)
        kinds.add(area.describe(change).cut(' ').0)
      }
    }
  }

  expect kinds.keys().sorted().join(" ")
    == "add bypass change connect disconnect merge redirect remove rename splice split"
}

// What one change adds, or what it removes.
type Piece { nodes: Set<Id> = Set(), edges: Set<Edge> = Set() }

fn expect_truthful(change: Change) {
  var added = Piece {}, removed = Piece {}
  for step in change.edits {
    match step {
      :add_node(node) => added.nodes.add(node.id)
      :remove_node(node) => removed.nodes.add(node.id)
      :add_edge(edge) => added.edges.add(edge)
      :remove_edge(edge) => removed.edges.add(edge)
      :rename_node(rename) => expect change.move == :rename(rename)
    }
  }

  match change.move {
    :rename(rename) => expect change.edits == [:rename_node(rename)]
    :connect(edge) => expect change.edits == [:add_edge(edge)]
    :disconnect(edge) => expect change.edits == [:remove_edge(edge)]
    :add_node(id) => expect_lone_node(id, added, removed)
    :remove_node(id) => expect_lone_node(id, removed, added)
    :splice(detour) => expect_detour(detour, added, removed)
    :bypass(detour) => expect_detour(detour, removed, added)
    :split(division) => expect_division(division, added, removed)
    :merge(division) => expect_division(division, removed, added)
    :change_key(keys) => {
      expect_lone_node(:key(keys.from), removed, Piece {})
      expect_lone_node(:key(keys.to), added, Piece {})
      expect added.edges.map(edge => edge.label).sorted()
        == removed.edges.map(edge => edge.label).sorted()
    }
    :rename_edge(edge) => {
      expect change.edits == [:remove_edge(edge.before), :add_edge(edge.after)]
      expect edge.after.from == edge.before.from and edge.after.to == edge.before.to
    }
    :redirect(edge) => {
      expect change.edits == [:remove_edge(edge.before), :add_edge(edge.after)]
      expect edge.after.label == edge.before.label
      expect (edge.after.from == edge.before.from) != (edge.after.to == edge.before.to)
    }
  }
}

fn expect_lone_node(id: Id, own: Piece, other: Piece) {
  expect own.nodes.keys() == [id] and other == Piece {}
  expect own.edges.all(edge => edge.from == id or edge.to == id)
}

fn expect_detour(detour: Detour, route: Piece, direct: Piece) {
  nodes = Set.of(detour.nodes)
  expect not detour.edges.is_empty() and direct == Piece { edges: Set.of(detour.edges) }
  expect route.nodes == nodes or (route.nodes.is_empty() and nodes.size == 1)
  for edge in route.edges {
    expect nodes.has(edge.from) or direct.edges.any(replaced => replaced.from == edge.from)
    expect nodes.has(edge.to) or direct.edges.any(replaced => replaced.to == edge.to)
  }

  for replaced in detour.edges {
    var reached = Set.of([replaced.from])
    for _ in nodes {
      for edge in route.edges {
        if reached.has(edge.from) and nodes.has(edge.to) { reached.add(edge.to) }
      }
    }

    expect reached.has_all(nodes)
    expect route.edges.any(edge => nodes.has(edge.from) and edge.to == replaced.to)
  }
}

fn expect_division(division: Division, parts: Piece, whole: Piece) {
  stays = division.parts[0] == division.whole
  expect division.parts.size >= 2
  expect parts.nodes == Set.of(division.parts[Int(stays)..])
  expect whole.nodes.keys() == if stays { [] } else { [division.whole] }
  expect parts.edges.all(edge => parts.nodes.has(edge.from) or parts.nodes.has(edge.to))
  for former in whole.edges {
    expect parts.edges.any(edge => {
      (former.from == division.whole and parts.nodes.has(edge.from) and edge.to == former.to)
        or (former.to == division.whole and parts.nodes.has(edge.to) and edge.from == former.from)
    })
  }
}

// A random pipeline, in which each node follows one or two earlier ones. One in three is keyless.
fn pipeline(edit rng: random.Rng, size: Int) -> Graph {
  var graph = Graph()
  for at in 0..size {
    id = graph.add(if at % 3 == 1 { :keyless(at) } else { :key("n{at}") }, "Step {at}")
    if at == 0 { continue }
    for earlier in Set.of([rng.below(at), rng.below(at)]) {
      graph.connect(graph.nodes.key_at(earlier), id)
    }
  }

  graph
}

test "a splice anywhere in a pipeline is found as one change" (seed: u32, is_keyed: Bool) {
  var rng = random.new(seed)
  before = pipeline(edit rng, 20)
  edge = before.edges.key_at(rng.below(before.edges.size))
  var after = Graph.of(before.nodes, before.edges.filter(other => other != edge))
  new = after.add(if is_keyed { :key("new") } else { :keyless(99) }, "New")
  after.connect(edge.from, new)
  after.connect(new, edge.to)

  detour = Detour { nodes: [new], edges: [edge] }
  expect moves(before, after) == [:splice(detour)] and moves(after, before) == [:bypass(detour)]
}

test "a split of a node's inputs from its outputs is found as one change" (seed: u32) {
  var rng = random.new(seed)
  before = pipeline(edit rng, 20)
  whole =
    before.edges.keys().map(edge => edge.from).filter(id => id != :key("n0")).last() else return

  parts: List<Id> = [:key("inputs"), :key("outputs")]
  var after = Graph.of(before.nodes.filter((id, _) => id != whole), Set())
  for part in parts { after.add(part, "Part") }
  after.connect(parts[0], parts[1])
  for edge in before.edges {
    after.connect(
      if edge.from == whole { parts[1] } else { edge.from },
      if edge.to == whole { parts[0] } else { edge.to },
    )
  }

  division = Division { whole, parts }
  expect moves(before, after) == [:split(division)] and moves(after, before) == [:merge(division)]
}

test "a node that hands any of its edges to a namesake is split, exactly if it keeps one" (
  seed: u32,
) {
  // A neighbor may be split or merged at the same time.
  (first, second) = each(("", ""), ("x y c", "x q c, x r c"), ("x q c, x r c", "x y c"))
  var rng = random.new(seed)
  var before = draw("a, b, x, {first}"), after = draw("a, b, x, p=x, {second}")
  (whole, part) = (Id.key("x"), Id.key("p"))
  var owners = Set<Id>()
  for number in 0..=rng.below(6) {
    other = Id.key(["a", "b"][rng.below(2)])
    owner = [whole, part][rng.below(2)]
    owners.add(owner)
    if rng.below(2) == 0 {
      before.connect(whole, other, "{number}")
      after.connect(owner, other, "{number}")
    } else {
      before.connect(other, whole, "{number}")
      after.connect(other, owner, "{number}")
    }
  }

  division = Division { whole, parts: [whole, part] }
  expect moves(before, after).has(:split(division)) == (owners.size == 2)
  expect moves(after, before).has(:merge(division)) == (owners.size == 2)
}

test "no splice or bypass is left among the plainer moves" {
  for seed in 0..2000 {
    var rng = random.new(seed)
    before = wired(edit rng, "a b c d e f", density: 3)
    after = wired(edit rng, "a b c d p q r s t u", density: 3)
    var added = Set<Id>(), removed = Set<Id>(), plain = Set<Edge>()
    for move in moves(before, after) {
      match move {
        :add_node(id) => added.add(id)
        :remove_node(id) => removed.add(id)
        :connect(edge) | :disconnect(edge) => plain.add(edge)
        :redirect(edge) => plain.extend([edge.before, edge.after])
        else => {}
      }
    }

    expect plain
        .filter(edge => if before.edges.has(edge) {
          has_route(after, edge, added)
        } else {
          has_route(before, edge, removed)
        })
        .keys()
      == []
  }
}

// Whether a path through one or more of the nodes joins the ends of `direct`.
fn has_route(graph: Graph, direct: Edge, nodes: Set<Id>) -> Bool {
  var reached = Set<Id>()
  for _ in nodes {
    for edge in graph.edges {
      if (edge.from == direct.from or reached.has(edge.from)) and nodes.has(edge.to) {
        reached.add(edge.to)
      }
    }
  }

  graph.edges.any(edge => reached.has(edge.from) and edge.to == direct.to)
}

fn moves(before: Graph, after: Graph) -> List<Move> {
  compare(before, after).areas.flat_map(area => area.changes.map(change => change.move))
}
