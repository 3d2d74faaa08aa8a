// An index of the nodes that lost edges, for finding those that lost all of some neighbors.
//
// Such a node lost either just those neighbors, which takes one lookup, or more than that. So a
// search never reads the thousands of nodes that each lost as many of the same few hubs.

import ../bits { only, word_size }
import ../links { Neighbor }
import ../network { Id }

// A neighbor's number is its position in `of_neighbor`.
pub type Losers {
  ids: List<Id> = [],
  // Those that lost the most neighbors come first.
  of_neighbor: Map<Neighbor<Id>, List<Loser>> = Map(),
  of_just: Map<List<Int>, List<Loser>> = Map(),  // By the sorted numbers of all that they lost.
}

type Loser { at: Int, neighbor_count: Int, fingerprint: u64 }

// A bit for each neighbor. Two can share a bit, so this can only show that one is missing.
fn fingerprint_of(numbers: [Int]) -> u64 {
  var bits = u64(0)
  for number in numbers { bits |= only(number % word_size) }

  bits
}

pub fn Losers.new(take losses: List<(Id, List<Neighbor<Id>>)>) -> Losers {
  losses.sort_by_int(((_, neighbors)) => -neighbors.size)
  var index = Losers {}
  for at, (id, neighbors) in losses {
    numbers = neighbors.map(neighbor => index.of_neighbor.position_or_insert(neighbor, [])).sorted()
    loser = Loser { at, neighbor_count: numbers.size, fingerprint: fingerprint_of(numbers) }
    index.ids.push(id)
    index.of_just.get_or_insert(numbers, []).push(loser)
    for number in numbers { index.of_neighbor.value_at(number).push(loser) }
  }

  index
}

pub fn Losers.count(self, neighbor: Neighbor<Id>) -> Int { @of_neighbor.get(neighbor)?.size else 0 }

// Up to two of the nodes that `confirms` accepts, which has to check that they lost the neighbors.
// It's offered each node that did, and few others. Each neighbor has to have a loser, and the
// search is quickest if the first has the fewest.
pub fn Losers.first_two(self, neighbors: [Neighbor<Id>], confirms: fn(Id) -> Bool) -> Set<Id> {
  numbers =
    neighbors.map(neighbor => @of_neighbor.position(neighbor) else panic("a node lost it")).sorted()
  wanted = fingerprint_of(numbers)
  of_first = @of_neighbor[neighbors[0]]
  with_more = of_first[..of_first.partition_point(loser => loser.neighbor_count > neighbors.size)]
  with_same: [Loser] = @of_just.get(numbers) else []
  var found = Set<Id>()
  for candidates in [with_same, with_more] {
    for loser in candidates {
      if (loser.fingerprint & wanted) == wanted and confirms(@ids[loser.at]) {
        found.add(@ids[loser.at])
        if found.size == 2 { return found }
      }
    }
  }

  found
}
