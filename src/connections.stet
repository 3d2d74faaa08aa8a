// Finds the paths between watched nodes that one graph has and the other lacks.

import json { Json }
import ./bits { has_bit, is_set, word_size }
import ./network { Graph, Id }
import ./paths { Paths, has_path }

// There's a path of one or more edges between the nodes. If they're the same node, it's on a cycle.
pub data Connection { from: Id, to: Id }

pub Connection is Json

// Both lists are in the order of the watched nodes, by source and then by target.
pub data Connections { gained: List<Connection> = [], lost: List<Connection> = [] }

// `found` has just the paths between watched nodes that `one` has and `other` lacks.
pub spec fn are_only_in(found: [Connection], one: Graph, other: Graph, watched: [Id]) -> Bool {
  every path: Connection {
    found.has(path)
      == (watched.has(path.from)
        and watched.has(path.to)
        and has_path(one, path.from, path.to)
        and not has_path(other, path.from, path.to))
  }
}

pub spec fn Connections.are_between(self, before: Graph, after: Graph, watched: [Id]) -> Bool {
  are_only_in(@gained, after, before, watched) and are_only_in(@lost, before, after, watched)
}

// The graphs have to use the same id for the same node. A node has no paths in a graph that lacks
// it.
pub fn changed_connections(before: Graph, after: Graph, watched: [Id]) -> Connections {
  claim result.are_between(before, after, watched)

  if watched.is_empty() { return Connections {} }
  old_paths = Paths(before)
  new_paths = Paths(after)
  var gained = List<(Int, Int)>(), lost = List<(Int, Int)>(), start = 0
  while start < watched.size {
    invariant 0 <= start <= watched.size
    invariant are_found_below(start, gained, after, before, watched)
    invariant are_found_below(start, lost, before, after, watched)

    targets = watched[start..].first_items(word_size)
    had = old_paths.between(watched, targets)
    has = new_paths.between(watched, targets)
    add_pairs(edit gained, start, targets.size, has, had)
    add_pairs(edit lost, start, targets.size, had, has)
    start += targets.size
  }

  Connections { gained: named(gained, watched), lost: named(lost, watched) }
}

pub spec fn Connections.are_surprises(
  self,
  combined: Graph,
  ours: Graph,
  theirs: Graph,
  watched: [Id],
) -> Bool {
  every path: Connection {
    is_watched = watched.has(path.from) and watched.has(path.to)
    has = has_path(combined, path.from, path.to)
    sides = Int(has_path(ours, path.from, path.to)) + Int(has_path(theirs, path.from, path.to))
    @gained.has(path) == (is_watched and has and sides == 0)
      and @lost.has(path) == (is_watched and not has and sides == 2)
  }
}

// The connections that `combined` has and neither side has, and those that only it lacks.
pub fn surprises(combined: Graph, ours: Graph, theirs: Graph, watched: [Id]) -> Connections {
  claim result.are_surprises(combined, ours, theirs, watched)

  since_ours = changed_connections(ours, combined, watched)
  since_theirs = changed_connections(theirs, combined, watched)
  Connections {
    gained: in_both(since_ours.gained, since_theirs.gained),
    lost: in_both(since_ours.lost, since_theirs.lost),
  }
}

fn in_both(ones: [Connection], others: [Connection]) -> List<Connection> {
  claim every path: Connection { result.has(path) == (ones.has(path) and others.has(path)) }

  known = Set.of(others)
  ones.filter(path => known.has(path))
}

// Like `are_only_in`, by positions in `watched`, and for the targets before `end`.
spec fn are_found_below(
  end: Int,
  pairs: [(Int, Int)],
  one: Graph,
  other: Graph,
  watched: [Id],
) -> Bool {
  every from: Int {
    every to: Int {
      pairs.has((from, to))
        == (0 <= from < watched.size
          and 0 <= to < min(end, watched.size)
          and has_path(one, watched[from], watched[to])
          and not has_path(other, watched[from], watched[to]))
    }
  }
}

// Adds a pair for each of the first `count` bits that's set in `ones` and not in `others`.
fn add_pairs(edit pairs: List<(Int, Int)>, start: Size, count: Size, ones: [u64], others: [u64]) {
  require count <= word_size, ones.size == others.size

  claim every from: Int {
    every to: Int {
      pairs.has((from, to))
        == ((old pairs).has((from, to))
          or (0 <= from < ones.size
            and start <= to < start + count
            and has_bit(ones[from], to - start)
            and not has_bit(others[from], to - start)))
    }
  }

  for at, word in ones {
    if word == others[at] { continue }
    spec earlier = pairs
    for bit in 0..count {
      invariant every from: Int {
        every to: Int {
          pairs.has((from, to))
            == (earlier.has((from, to))
              or (from == at
                and start <= to < start + bit
                and has_bit(word, to - start)
                and not has_bit(others[at], to - start)))
        }
      }

      if is_set(word, bit) and not is_set(others[at], bit) { pairs.push((at, start + bit)) }
    }
  }
}

fn named(pairs: [(Int, Int)], watched: [Id]) -> List<Connection> {
  claim every pair in pairs {
    watched.get(pair.0) is some(from)
      and watched.get(pair.1) is some(to)
      and result.has(Connection { from, to })
  }

  claim every path in result {
    any pair in pairs {
      watched.get(pair.0) == path.from and watched.get(pair.1) == path.to
    }
  }

  pairs.sorted().map(((from, to)) => Connection { from: watched[from], to: watched[to] })
}

internal fn Connections.lines(self) -> List<Text> {
  @gained.map(path => "gained a path from {path}")
    + @lost.map(path => "lost every path from {path}")
}

pub Connection is Shown {
  fn text(self) -> Text { "{@from} to {@to}" }
}
