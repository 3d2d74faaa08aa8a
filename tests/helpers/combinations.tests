// Makes and reads combinations through their public calls.

import graphdiff { Clash, Combination, Graph, Side, combine }
import ./drawing { draw, id }
import ./rebuilding { with_ids }

pub fn combined(base: Str, ours: Str, theirs: Str, watching: Str = "") -> Combination {
  combine(draw(base), draw(ours), draw(theirs), watching.words().map(id))
}

// Settles every open clash for one side.
pub fn settled(found: Combination, winner: Side) -> Combination {
  var done = found
  for clash in found.clashes { done = done.settle(clash.number, winner) }

  done
}

// A side's graph in the combined ids. The combined graph has to have all of its nodes.
pub fn in_combined_ids(own: Graph, side: Side, found: Combination) -> Graph {
  with_ids(own, node => found.id_of(side, node) else panic("it's there"))
}

// The graphs have one clash and give the base, and settled for either side they give that side.
pub fn whole_clash(base: Str, ours: Str, theirs: Str) -> Clash {
  found = combined(base, ours, theirs)
  expect found.clashes.size == 1 and found.graph == draw(base)
  (side, own) = each((Side.ours, draw(ours)), (Side.theirs, draw(theirs)))
  won = found.settle(1, side)
  expect won.graph == in_combined_ids(own, side, won)
  found.clashes[0]
}
