// Compares large graphs of awkward shapes, and prints how long each took. An argument sets their
// size, which has to be a multiple of 1,000.

import graphdiff { Graph, Id, compare }
import random
import ./shapes { Edges, key, labeled, uniform }
import ./timing { Timing, timed }

// Each node follows one of the 25 before it, and one of the 25 before those.
fn pipeline(size: Int, seed: Int, id: fn(Int) -> Id) -> Edges {
  var rng = random.new(seed)
  List.filled_by(2 * size, at => (id(at / 2 - 1 - 25 * (at % 2) - rng.below(25)), id(at / 2)))
}

// Splices a new node into one edge in a thousand.
fn spliced(edges: Edges) -> Edges {
  var changed: Edges = []
  for at, (from, to) in edges {
    if at % 1000 == 500 {
      changed.extend([(from, key("new", at)), (key("new", at), to)])
    } else {
      changed.push((from, to))
    }
  }

  changed
}

fn run(name: Str, before: Graph, after: Graph, expected: Int? = none, watching: [Id] = []) {
  Timing { comparing, changes, .. } = timed(before, after, watching)
  Console.print("{name}: {changes} changes in {comparing.ms()} ms")
  if expected is some(count) and changes != count { panic("there should be {count} changes") }
}

fn pipelines(size: Int) {
  splices = size / 500
  keyed = pipeline(size, 1, at => key("n", at))
  watching = List.filled_by(1000, at => key("n", at * (size / 1000)))
  run("keyed, with 1,000 watched", uniform(keyed), uniform(spliced(keyed)), splices, watching)
  two_way = keyed + keyed.map(((from, to)) => (to, from))
  run(
    "two-way, with 1,000 watched",
    uniform(two_way),
    uniform(spliced(two_way)),
    2 * splices,
    watching,
  )
  run("rewired throughout", uniform(keyed), uniform(pipeline(size, 2, at => key("n", at))))

  replaced = pipeline(size, 2, at => key(if at % 2 == 0 { "n" } else { "m" }, at))
  run("half replaced", uniform(keyed), uniform(replaced))

  prefixed = pipeline(size, 1, at => key("new n", at))
  named = labeled(keyed, unprefixed)
  run("a new prefix", named, labeled(prefixed, unprefixed), named.nodes.size)

  mixed = pipeline(size, 1, at => if at % 5 == 0 { :keyless(at) } else { key("n", at) })
  run("a fifth keyless", uniform(mixed), uniform(spliced(mixed)), splices)

  keyless = pipeline(size, 1, at => :keyless(at))
  run("all keyless", uniform(keyless), uniform(spliced(keyless)))
  run("all keyless and unrelated", uniform(keyless), uniform(pipeline(size, 2, at => :keyless(at))))

  // Pairs spread from the keys at the start, and some are in doubt at the end.
  (first, second) = (pipeline(size, 1, keyed_at_start), pipeline(size, 2, keyed_at_start))
  shaken = List.filled_by(first.size, at => if at % 51 == 0 { second[at] } else { first[at] })
  run("keyless and partly rewired", uniform(first), uniform(shaken))
}

fn unprefixed(id: Id) -> Text { "{id}".trim_prefix("new ") }

fn keyed_at_start(at: Int) -> Id {
  if at < 0 { key("n", at) } else { :keyless(at) }
}

fn chains(size: Int) {
  chain = List.filled_by(size, at => (Id.keyless(at), Id.keyless(at + 1)))
  run("a keyless chain", uniform(chain), uniform(chain), 0)

  to_hub = chain.map(edge => (edge.0, Id.keyless(-1)))
  run("a keyless chain that loses its hub", uniform(chain + to_hub), uniform(chain), 1)

  (start, end) = (key("start", 0), key("end", 0))
  route = chain + [(start, Id.keyless(0)), (Id.keyless(size), end)]
  run("a chain spliced into one edge", uniform([(start, end)]), uniform(route), 1)
}

fn hubs(size: Int) {
  hub = key("hub", 0)
  twins = List.filled_by(size, at => (hub, Id.keyless(at)))
  run("twins", uniform(twins), uniform(twins), 2 * size)

  on_both = twins + twins.map(edge => (key("hub", 1), edge.1))
  on_either = List.filled_by(size, at => (key("hub", at % 2), Id.keyless(at)))
  run("twins that each lose one of two hubs", uniform(on_both), uniform(on_either), 2 * size)

  spokes = List.filled_by(size, at => (hub, key("n", at)))
  inner = List.filled_by(size, at => (hub, key("m", at)))
  outer = List.filled_by(size, at => (key("m", at), key("n", at)))
  run("a splice in every spoke", uniform(spokes), uniform(inner + outer), size)
}

fn main() {
  size = if Env.args() is [arg] { arg.to_int() else panic("the size is a number") } else { 20_000 }
  pipelines(size)
  chains(size)
  hubs(size)
}
