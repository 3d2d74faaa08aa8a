import graphdiff { Connection, Graph, Id, compare }
import ./drawing { Versions, draw, id }

fn report(before: Str, after: Str, watching: Str) -> (List<Text>, List<Text>) {
  found = compare(draw(before), draw(after), watching.words().map(id)).connections
  (found.gained.map(path => "{path}"), found.lost.map(path => "{path}"))
}

test "a connection is a path of any length" {
  expect report("a x b, c", "a x c, b", "a b c") == (["a to c"], ["a to b"])
  expect report("a b", "a x y b", "a b") == ([], [])
  expect report("a x b, a y b", "a x b", "a b") == ([], [])
}

test "a watched node can be new or removed, or be listed twice" {
  expect report("a x", "a y", "a x y a") == (["a to y"], ["a to x"])
}

test "a new cycle connects a node to itself" {
  expect report("a b", "a b a", "a") == (["a to a"], [])
}

test "a keyless node is followed to its new number" {
  (before, after) = (draw("a #0=Out, b"), draw("a #0=Log, b #1=Out, #0 b"))
  patch = compare(before, after, [id("b"), id("#0")], watching_after: [id("#0"), id("#1")])
  expect patch.connections.gained.map(path => "{path}") == ["b to #0", "#2 to b", "#2 to #0"]
  expect patch.id_after(id("#2")) == id("#0")
}

test "watching a node that isn't there is refused" {
  (before, after) = (draw("a #0"), draw("b #1"))
  expect compare(before, after, [id("c")]) fails :unknown_node(:key("c"))
  expect compare(before, after, [id("#1")]) fails :unknown_node(:keyless(1))
  expect compare(before, after, watching_after: [id("#0")]) fails :unknown_node(:keyless(0))
}

test "more nodes can be watched than one pass covers" {
  names = List.filled_by(150, at => "n{at}")
  before = draw(names.join(" "))
  after = draw("{names[..70].join(" ")}, {names[70..].join(" ")}")
  watched = names.map(name => id(name))
  found = compare(before, after, watched).connections
  expect found.gained == []
  expect found.lost
    == watched[..70].flat_map(from => watched[70..].map(to => Connection { from, to }))
}

test "the connections are those that a plain search finds" (versions: Versions, skip: u8) {
  (before, after) = versions.graphs()
  watched = before.nodes.keys().last_items(max(before.nodes.size - Int(skip % 4), 0))
  patch = compare(before, after, watched)
  var gained = List<Connection>(), lost = List<Connection>()
  for from in watched {
    for to in watched {
      had = leads_to(before, from, to)
      has = patch.id_after(from) is some(start)
        and patch.id_after(to) is some(end)
        and leads_to(after, start, end)
      if has and not had { gained.push(Connection { from, to }) }
      if had and not has { lost.push(Connection { from, to }) }
    }
  }

  expect patch.connections.gained == gained and patch.connections.lost == lost
}

fn leads_to(graph: Graph, from: Id, to: Id) -> Bool {
  var reached = Set<Id>()
  loop {
    size = reached.size
    for edge in graph.edges {
      if edge.from == from or reached.has(edge.from) { reached.add(edge.to) }
    }

    if reached.size == size { return reached.has(to) }
  }
}
