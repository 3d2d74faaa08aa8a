// Combines large graphs of awkward shapes, settles every clash in turn, and checks that each of
// those takes only a few comparisons' time. An argument sets the graphs' size.

import graphdiff { Combination, Graph, Id, Side, combine, compare }
import ./shapes { Edges, build, key, labeled, uniform }
import ./timing { tries }

// The limit is four times the two sides' comparisons together.
const allowance = 4

fn run(name: Str, base: Graph, ours: Graph, theirs: Graph, clashes: Int, watching: [Id] = []) {
  for _ in 0..tries {
    start = Clock.monotonic()
    areas = compare(base, ours, watching).areas.size + compare(base, theirs, watching).areas.size
    compared = Clock.monotonic()
    var found = combine(base, ours, theirs, watching)
    combined = Clock.monotonic()
    if found.clashes.size != clashes { panic("{name} has {found.clashes.size} clashes") }
    lines = "{found}".lines().size
    for number in 1..=clashes { found = found.settle(number, Side.all[number % 2]) }
    (comparing, combining, rest) =
      (compared - start, combined - compared, Clock.monotonic() - combined)
    Console.print("{name}: {areas} areas, {lines} lines, {found.graph.nodes.size} nodes at the end")
    Console.print(
      "  compared in {comparing.ms()} ms, combined in {combining.ms()}, printed and settled in {rest.ms()}"
    )
    if max(combining, rest) < comparing * allowance { return }
  }

  panic("{name} is too slow")
}

fn pairs(size: Int, from: Str, to: Str) -> Edges {
  List.filled_by(size, at => (key(from, at), key(to, at)))
}

fn spokes(size: Int, end: fn(Int) -> Id) -> Edges {
  List.filled_by(size, at => (key("hub", 0), end(at)))
}

// The same edges and an unrelated one, since equal sides never reach the rules on clashes.
fn nearly(edges: Edges) -> Graph { uniform(edges + pairs(1, "other", "edge")) }

fn keyed(size: Int) {
  direct = pairs(size, "a", "b")
  (by_x, by_y) =
    (pairs(size, "a", "x") + pairs(size, "x", "b"), pairs(size, "a", "y") + pairs(size, "y", "b"))
  run("a clash at every edge", uniform(direct), uniform(by_x), uniform(by_y), size)
  watching = List.filled_by(100, at => key("a", at))
  run("the same, with 100 watched", uniform(direct), uniform(by_x), uniform(by_y), size, watching)
  run(
    "no clash, with 100 watched",
    uniform(direct),
    uniform(by_x),
    uniform(direct + pairs(size, "b", "y")),
    0,
    watching,
  )

  run(
    "one small clash",
    uniform(direct),
    uniform(direct[1..]),
    uniform(direct + pairs(1, "a", "x")),
    1,
  )

  // Each area clashes with two of the other side's.
  staggered = List.filled_by(size, at => (key("b", at), key("a", (at + 1) % size)))
  (ours, theirs) = (
    labeled(direct + pairs(size, "b", "a"), _ => "Ours"),
    labeled(direct + staggered, _ => "Theirs"),
  )
  run("a ring of areas", uniform(direct), ours, theirs, 1)

  // One change removes every spoke, and adds as many edges.
  fan = spokes(size, at => key("n", at))
  routed = fan.map(edge => (key("router", 0), edge.1)) + [(key("hub", 0), key("router", 0))]
  run("the same router", uniform(fan), uniform(routed), nearly(routed), 0)
  more = spokes(2 * size, at => key("n", at))
  run("a removed hub that gains spokes", uniform(fan), Graph(), uniform(more), 1)

  // One change places a whole chain.
  chain = List.filled_by(size, at => (key("n", at), key("n", at + 1)))
  routes = [0, 1].map(
    at => chain + [(key("a", at), key("n", 0)), (key("n", size), key("b", at)), direct[1 - at]]
  )
  run(
    "a chain in two places",
    uniform(pairs(2, "a", "b")),
    uniform(routes[0]),
    uniform(routes[1]),
    1,
  )

  versions = [1, 2, 3].map(version => build(version, size, _ => 10))
  run("jobs replaced in two ways", versions[0], versions[1], versions[2], 1)

  // Each new spoke stands in for every old one, and the sides have just one in common.
  (lower, upper) = (spokes(size, at => key("m", at)), spokes(size, at => key("m", size - 1 + at)))
  run("a crowd of stand-ins", uniform(fan), uniform(lower), uniform(upper), 0)
}

fn keyless(size: Int) {
  direct = pairs(size, "a", "b")
  logs = List.filled_by(size, at => (key("a", at), Id.keyless(at)))
  run(
    "a shared node at every edge",
    uniform(direct),
    uniform(direct + logs),
    nearly(direct + logs),
    0,
  )
  twins = spokes(size, at => :keyless(at))
  run("new twins", Graph(), uniform(twins), nearly(twins), 1)
  run("equal sides", Graph(), uniform(twins), uniform(twins), 0)
  ties = logs + List.filled_by(size, at => (key("a", at), Id.keyless(size + at)))
  run(
    "a tie in every area",
    uniform(ties),
    uniform(ties + pairs(1, "x", "y")),
    uniform(ties + pairs(1, "y", "x")),
    1,
  )
}

fn main() {
  size = if Env.args() is [arg] { arg.to_int() else panic("the size is a number") } else { 5000 }
  keyed(size)
  keyless(size)
}
