// Gives each of 25,000 jobs a new key and label, and checks that comparing takes under 10 s.

import ./shapes { build }
import ./timing { Timing, timed, tries }

const jobs = 25_000

fn main() -> u8 {
  (before, after) = (build(1, jobs, _ => 10), build(2, jobs, _ => 10))
  for _ in 0..tries {
    Timing { comparing, changes, .. } = timed(before, after)
    Console.print("{jobs} replaced jobs: {comparing.ms()} ms")
    if changes != 2 * jobs { panic("each job is two changes") }
    if comparing < 10s { return 0 }
  }

  1
}
