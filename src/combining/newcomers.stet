// Finds the keyless nodes that a side adds to the base, and those that both sides add.

import ../links { Link }
import ../network { Edge, Graph, Id }

// A new keyless node, apart from its number. The lists are sorted, so that two with the same label
// and edges are equal.
pub data Newcomer {
  label: Text,
  links: List<Link<Id, Text>> = [],  // Its edges to and from other nodes.
  loops: List<Text> = [],            // The labels of its edges to itself.
}

// The side's new keyless nodes, in the order of their numbers. The graphs have to use the same id
// for the same node.
pub fn newcomers(base: Graph, side: Graph) -> Map<Int, Newcomer> {
  numbers = side.nodes.filter_map((id, _) => new_number(id, base)).sorted()
  var found = Map.of(numbers, number => (number, Newcomer { label: side.nodes[:keyless(number)] }))
  for edge in side.edges {
    Edge { from, to, label } = edge
    if new_number(from, base) is some(number) {
      if from == to {
        found[number].loops.push(label)
        continue
      }

      found[number].links.push(Link { is_outgoing: true, other: to, label })
    }

    if new_number(to, base) is some(number) {
      found[number].links.push(Link { is_outgoing: false, other: from, label })
    }
  }

  for _, edit newcomer in found {
    newcomer.links.sort_by(link => (link.is_outgoing, link.other.order(), link.label[..]))
    newcomer.loops.sort()
  }

  found
}

fn new_number(id: Id, base: Graph) -> Int? {
  if id is :keyless(number) and not base.nodes.has(id) { number } else { none }
}

fn is_new(id: Id, base: Graph) -> Bool { new_number(id, base) is not none }

// Maps their number for each shared node to ours.
pub fn shared_numbers(base: Graph, ours: Graph, theirs: Graph) -> Map<Int, Int> {
  our_twins = candidates(base, ours)
  var shared = Map<Int, Int>()
  for newcomer, their_twins in candidates(base, theirs) {
    if their_twins is [their_number] and our_twins.get(newcomer) is some([our_number]) {
      shared[their_number] = our_number
    }
  }

  shared
}

// The numbers of the newcomers that have no new keyless neighbor, with equal ones together.
fn candidates(base: Graph, side: Graph) -> Map<Newcomer, List<Int>> {
  var twins = Map<Newcomer, List<Int>>()
  for number, newcomer in newcomers(base, side) {
    if not newcomer.links.any(link => is_new(link.other, base)) {
      twins.get_or_insert(newcomer, []).push(number)
    }
  }

  twins
}
