// Checks that the time to compare and patch these shapes grows about as fast as their size.

import graphdiff { Graph, Id }
import ./shapes { Edges, End, build, key, labeled, repeated, uniform }
import ./timing { scales }

// A router is spliced into all of a node's edges, and gets a parallel edge for each topic.
fn routed(size: Int) -> (Graph, Graph) {
  var before = Graph(), after = Graph()
  source = before.add(:key("source"), "Source")
  after.add(source, "Source")
  router = after.add(:key("router"), "Router")
  for at in 0..size {
    before.connect(source, before.add(key("n", at), "Reader"), "topic {at}")
    after.connect(source, router, "topic {at}")
    after.connect(router, after.add(key("n", at), "Reader"), "topic {at}")
  }

  (before, after)
}

// Each node of a chain has its own error exit, the first has two, and they're all merged.
fn exits_merged(size: Int) -> (Graph, Graph) {
  var chain: Edges = [(key("start", 0), :keyless(0))]
  chain.append(List.filled_by(size, at => (Id.keyless(at), Id.keyless(at + 1))))
  own = List.filled_by(size + 1, at => (Id.keyless(at % size), Id.keyless(-1 - at)))
  merged = List.filled_by(size, at => (Id.keyless(at), Id.keyless(-1)))
  (labeled(chain + own, step_or_error), labeled(chain + merged, step_or_error))
}

fn step_or_error(id: Id) -> Text {
  if id is :keyless(number) and number < 0 { "Error" } else { "Step" }
}

// Each job has a keyless node that reports to a hub, and half of those move to another.
fn half_moved(size: Int) -> (Graph, Graph) {
  jobs = List.filled_by(size, at => (key("job", at), Id.keyless(at)))
  to_one = List.filled_by(size, at => (Id.keyless(at), key("hub", 0)))
  to_two = List.filled_by(size, at => (Id.keyless(at), key("hub", at % 2)))
  (uniform(jobs + to_one), uniform(jobs + to_two))
}

// Each stage can only be paired once a pair in the one before it has been withdrawn.
fn withdrawn_in_turn(size: Int) -> (Graph, Graph) {
  common: List<(End, End)> = [
    (:node(0), :next(2)),
    (:node(1), :next(1)),
    (:node(1), :next(2)),
    (:node(2), :node(0)),
    (:node(2), :next(1)),
  ]
  (repeated(common + [(:node(2), :node(1))], size), repeated(common + [(:node(0), :node(2))], size))
}

// A crowd of nodes has the same tie, and the tied candidates are paired one at a time.
fn tied_in_turn(size: Int) -> (Graph, Graph) {
  common: List<(End, End)> = [(:node(1), :node(1)), (:node(1), :next(0)), (:node(0), :next(1))]
  (repeated(common + [(:node(0), :next(0))], size), repeated(common + [(:node(1), :next(1))], size))
}

// Each job's keyless node gets an edge back, so each look-alike is checked by an area of its own.
fn retried(size: Int) -> (Graph, Graph) {
  jobs = List.filled_by(size, at => (key("job", at), Id.keyless(at)))
  (uniform(jobs), uniform(jobs + jobs.map(((job, node)) => (node, job))))
}

// A hub's key changes, and so does that of each job's node. They all have the same label.
fn rekeyed(size: Int) -> (Graph, Graph) { (jobs_between("old", size), jobs_between("new", size)) }

fn jobs_between(prefix: Str, size: Int) -> Graph {
  spokes = List.filled_by(size, at => (key(prefix, -1), key("job", at)))
  uniform(spokes + List.filled_by(size, at => (key("job", at), key(prefix, at))))
}

// Each job of a build is replaced, by one that drops some of its libraries.
fn replaced(size: Int, dropped: Int, libraries_of: fn(Int) -> Int) -> (Graph, Graph) {
  (build(1, size, libraries_of), build(2, size, job => libraries_of(job) - dropped))
}

fn check<E>(name: Str, size: Int, versions: fn(Int) -> (Graph, Graph) fails E) -> Bool {
  is_quick = scales(size, versions)
  Console.print("{name}: {if is_quick { "ok" } else { "too slow" }}")
  is_quick
}

fn main() -> u8 {
  results = [
    check("a router", 500, routed),
    check("merged exits", 400, exits_merged),
    check("half moved to another hub", 2000, half_moved),
    check("withdrawn in turn", 60, withdrawn_in_turn),
    check("tied in turn", 400, tied_in_turn),
    check("a look-alike in each area", 1000, retried),
    check("changed keys with one label", 1000, rekeyed),
    check("replaced jobs", 1000, size => replaced(size, 0, _ => 10)),
    check("the same, each with a library less", 1000, size => replaced(size, 1, _ => 10)),
    check("the same, with 5 to 15 libraries", 1000, size => replaced(size, 0, job => 5 + job % 11)),
  ]
  if results.has(false) { 1 } else { 0 }
}
