// An index of the nodes that lost links, for finding those that lost all of some links.
//
// Such a node lost either just those links, which takes one lookup, or more than that. So a search
// never reads the thousands of nodes that lost as many links to the same few hubs.

import ../bits { only, word_size }
import ../network { Id }

// What a node's edge connects it to, whatever the edge's label.
pub data Link { is_outgoing: Bool, other: Id }

// A link's number is its position in `of_link`.
pub type Losers {
  ids: List<Id> = [],
  of_link: Map<Link, List<Loser>> = Map(),       // Those that lost the most links come first.
  of_just: Map<List<Int>, List<Loser>> = Map(),  // By the sorted numbers of all that they lost.
}

type Loser { at: Int, link_count: Int, fingerprint: u64 }

// A bit for each link. Links can share a bit, so this can only show that one is missing.
fn fingerprint_of(numbers: [Int]) -> u64 {
  var bits = u64(0)
  for number in numbers { bits |= only(number % word_size) }

  bits
}

pub fn Losers.new(take losses: List<(Id, List<Link>)>) -> Losers {
  losses.sort_by_int(((_, links)) => -links.size)
  var index = Losers {}
  for at, (id, links) in losses {
    numbers = links.map(link => index.of_link.position_or_insert(link, [])).sorted()
    loser = Loser { at, link_count: numbers.size, fingerprint: fingerprint_of(numbers) }
    index.ids.push(id)
    index.of_just.get_or_insert(numbers, []).push(loser)
    for number in numbers { index.of_link.value_at(number).push(loser) }
  }

  index
}

pub fn Losers.count(self, link: Link) -> Int { @of_link.get(link)?.size else 0 }

// Up to two of the nodes that `confirms` accepts, which has to check that they lost the links. It's
// offered each node that did, and few others. Each link has to have a loser, and the search is
// quickest if the first has the fewest.
pub fn Losers.first_two(self, links: [Link], confirms: fn(Id) -> Bool) -> Set<Id> {
  numbers = links.map(link => @of_link.position(link) else panic("a node lost it")).sorted()
  wanted = fingerprint_of(numbers)
  of_first = @of_link[links[0]]
  with_more = of_first[..of_first.partition_point(loser => loser.link_count > links.size)]
  with_same: [Loser] = @of_just.get(numbers) else []
  var found = Set<Id>()
  for candidates in [with_same, with_more] {
    for loser in candidates {
      if (loser.fingerprint & wanted) == wanted and confirms(@ids[loser.at]) {
        found.add(@ids[loser.at])
        if found.size == 2 { return found }
      }
    }
  }

  found
}
