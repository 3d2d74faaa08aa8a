// What holds of every combination, tried on generated graphs through the package's public calls.

import graphdiff { Area, Clash, Combination, Graph, Id, Side, combine }
import random
import ./helpers/combinations { in_combined_ids, settled }
import ./helpers/generators { Forked }
import ./helpers/rebuilding { built_backwards, with_ids }

// Every new node of a side is there once it has won all of its clashes.
fn swapped_ids(
  base: Graph,
  own: Graph,
  side: Side,
  found: Combination,
  swapped: Combination,
) -> List<(Id, Id)> {
  (here, there) = (settled(found, side), settled(swapped, side.other()))
  base.nodes.map((id, _) => (id, id))
    + own.nodes.filter_map((id, _) => (try here.id_of(side, id), try there.id_of(side.other(), id)))
}

fn words(areas: [Area], new_id: fn(Id) -> Id) -> List<List<Text>> {
  areas.map(area => area.changes.map(change => change.move.in_words(id => "{new_id(id)}")))
}

fn expect_same_when_swapped(forked: Forked, seed: u32) {
  (base, ours, theirs) = forked.graphs()
  var found = combine(base, ours, theirs, base.nodes.keys())
  var swapped = combine(base, theirs, ours, base.nodes.keys())
  ids = Map.of_pairs(
    swapped_ids(base, ours, :ours, found, swapped)
      + swapped_ids(base, theirs, :theirs, found, swapped)
  )
  expect Set.of(ids.values()).size == ids.size
  var rng = random.new(seed)
  loop {
    expect with_ids(found.graph, id => ids[id]) == swapped.graph
    expect found.surprises() == swapped.surprises() and found.clashes.size == swapped.clashes.size
    clash = found.clashes.first() else break
    twin = swapped.clashes.first_where(other => Side.all.all(side => {
      words(clash.areas(side), id => ids[id]) == words(other.areas(side.other()), id => id)
    })) else panic("the clash is there too")

    expect twin.reasons.size == clash.reasons.size

    winner = Side.all[rng.below(2)]
    found = found.settle(clash.number, winner)
    swapped = swapped.settle(twin.number, winner.other())
  }
}

test "swapping the sides gives the same graph, clashes and surprises" (forked: Forked, seed: u32) {
  expect_same_when_swapped(forked, seed)
}

test "swapping the sides gives the same combination, on a long run of graphs" {
  seed = u32(each(1000..1500))
  expect_same_when_swapped(each(Forked.seeded(seed), Forked.reworked(seed)), seed)
}

test "the order in which the graphs were built doesn't affect a combination" (forked: Forked) {
  (base, ours, theirs) = forked.graphs()
  rebuilt = [base, ours, theirs].map(graph => built_backwards(graph))
  found = combine(base, ours, theirs, base.nodes.keys())
  again = combine(rebuilt[0], rebuilt[1], rebuilt[2], base.nodes.keys())
  expect again == found and "{again}" == "{found}"
}

test "if just one side was edited, the combined graph is that side" (forked: Forked) {
  (base, own, _) = forked.graphs()
  (side, found) =
    each((Side.ours, combine(base, own, base)), (Side.theirs, combine(base, base, own)))
  expect found.clashes == []
  expect found.graph == in_combined_ids(own, side, found)
}

test "a clash's areas apply to the base, as a patch's do" (forked: Forked) {
  (base, ours, theirs) = forked.graphs()
  side = each(Side.all)
  var graph = base
  for clash in combine(base, ours, theirs).clashes {
    for area in clash.areas(side) {
      graph = area.apply(graph)
      expect graph != base
    }
  }
}
