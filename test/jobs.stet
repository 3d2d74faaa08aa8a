// Gives each of 25,000 jobs a new key and label, and checks that comparing takes under 10 s.

import graphdiff { compare }
import ./shapes { build }

const jobs = 25_000

fn main() -> u8 {
  (before, after) = (build(1, jobs, _ => 10), build(2, jobs, _ => 10))

  // There are three tries, since a busy machine can spoil one.
  for _ in 0..3 {
    start = Clock.monotonic()
    patch = compare(before, after)
    took = Clock.monotonic() - start
    Console.print("{jobs} replaced jobs: {took.ms()} ms")
    if patch.apply(before) != after { panic("the patch doesn't give the second graph") }
    if patch.areas.sum(area => area.changes.size) != 2 * jobs { panic("each job is two changes") }
    if took < 10s { return 0 }
  }

  1
}
