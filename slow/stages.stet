// Draws pipelines that repeat one random stage, changes that stage, and checks that the time to
// compare them grows about as fast as their length. Whatever is done once for each stage, and reads
// the whole graph, shows up here. It takes a few minutes, so build it with `stet build`.

import random
import ../test/shapes { End, most_nodes, repeated }
import ../test/timing { scales }

fn edges(edit rng: random.Rng, width: Int, count: Int) -> List<(End, End)> {
  List.filled_by(count, _ => {
    to: End = match rng.below(7) {
      0 => :hub(rng.below(2))
      1..=3 => :node(rng.below(width))
      else => :next(rng.below(width))
    }

    (End.node(rng.below(width)), to)
  })
}

fn main() -> u8 {
  var slow_seeds = List<Int>()
  for seed in 0..2000 {
    var rng = random.new(seed)
    width = 2 + rng.below(most_nodes - 1)
    common = edges(edit rng, width, width + rng.below(2 * width))
    first = common + edges(edit rng, width, rng.below(3))
    second = common + edges(edit rng, width, rng.below(3))
    if not scales(60, size => (repeated(first, size), repeated(second, size))) {
      slow_seeds.push(seed)
    }
  }

  Console.print("seeds that are too slow: {slow_seeds}")
  if slow_seeds.is_empty() { 0 } else { 1 }
}
