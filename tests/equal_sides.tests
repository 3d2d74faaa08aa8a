// Combining equal sides gives that side, apart from keyless numbers, with no clash.

import graphdiff { Combination, Side, combine }
import ./helpers/combinations { combined, in_combined_ids }
import ./helpers/drawing { draw, id }
import ./helpers/generators { Forked }
import ./helpers/rebuilding { built_backwards }

fn agreed(base: Str, side: Str) -> Combination {
  found = combined(base, side, side)
  expect found.clashes == []
  found
}

test "equal sides share new keyless nodes that are next to each other" {
  found = agreed("a b", "a b, #0=P #1=Q")
  expect found.graph == draw("a b, #0=P #1=Q")
  expect found.id_of(each(Side.all), id("#0")) == id("#0")
}

test "equal sides don't clash over a chain of new keyless nodes" {
  expect agreed("a b", "a b #0=Log #1=End").graph == draw("a b #0=Log #1=End")
}

test "equal sides don't clash over a tie" {
  found = agreed("s #0=Job, s #1=Job, a", "s #0=Job, s #1=Job, a=A")
  expect found.graph == draw("s #2=Job, s #3=Job, a=A")
  expect found.id_of(each(Side.all), id("#0")) == id("#2")
}

test "sides that differ at all, even in their numbers, don't share a chain of new keyless nodes" {
  (base, ours) = (draw("a b"), draw("a b, #0=P #1=Q"))
  expect combine(base, ours, draw("a b, #2=P #3=Q")).graph == draw("a b, #0=P #1=Q, #2=P #3=Q")
  expect combine(base, ours, draw("a b c, #0=P #1=Q")).graph == draw("a b c, #0=P #1=Q, #2=P #3=Q")
}

test "any equal sides give that side, in whatever order they were built" (forked: Forked) {
  (base, own, _) = forked.graphs()
  found = combine(base, own, built_backwards(own), base.nodes.keys())
  expect found.clashes == [] and "{found}" == ""
  side = each(Side.all)
  expect found.graph == in_combined_ids(own, side, found)
}
