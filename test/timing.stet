// Times comparisons, for the scripts.

import graphdiff { Graph, Id, compare }

pub data Timing { comparing: Duration, applying: Duration, changes: Int }

// Panics unless the patch gives the second graph.
pub fn timed(before: Graph, after: Graph, watching: [Id] = []) -> Timing {
  start = Clock.monotonic()
  patch = compare(before, after, watching)
  compared = Clock.monotonic()
  patched = patch.apply(before)
  applied = Clock.monotonic()
  if patched != after { panic("the patch doesn't give the second graph") }
  Timing {
    comparing: compared - start,
    applying: applied - compared,
    changes: patch.areas.sum(area => area.changes.size),
  }
}

fn Timing.total(self) -> Duration { @comparing + @applying }

// A limit on time gets several tries, since a busy machine can spoil one.
pub const tries = 3

// Whether 16 times the size takes less than 80 times as long, where quadratic time would take 256.
pub fn scales<E>(size: Int, versions: fn(Int) -> (Graph, Graph) fails E) -> Bool {
  (small, large) = (versions(size), versions(16 * size))
  for _ in 0..tries {
    if timed(large.0, large.1).total() < timed(small.0, small.1).total() * 80 { return true }
  }

  false
}
