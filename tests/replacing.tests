// A node that both sides remove mustn't be replaced twice, or by just one side, without a clash.

import ./helpers/combinations { combined, whole_clash }
import ./helpers/drawing { draw, id }

test "replacing a node clashes with removing it, and with replacing it by another" {
  clash = whole_clash("a x=Clean b", "a y=Wash b", each("a z=Scrub b", "a, b"))
  expect clash.reasons == [:node_replaced(id("x"))]
}

test "replacing a chain of nodes clashes with removing it, and with replacing it by another" {
  expect whole_clash("s a=Job b=Job t", "s pa=Job pb=Job t", "s, t").reasons
    == [:node_replaced(id("a")), :node_replaced(id("b"))]
  expect whole_clash("a #0=P #1=Q b", "a #0=P1 #1=Q1 b", "a #0=P2 #1=Q2 b").reasons
    == [:node_replaced(id("#0")), :node_replaced(id("#1"))]
}

test "there's no clash if the sides have a stand-in in common" {
  (base, ours, theirs) = each(
    ("a x=Clean b", "a y=Wash b", "a y=Wash b c"),
    ("a x=Clean", "a y=Clean", "a y=Clean, a z"),
  )
  found = combined(base, ours, theirs)
  expect found.clashes == [] and found.graph == draw(theirs)
}

test "a stand-in needs just the same neighbors, in the same directions, and at least one" {
  (base, ours, theirs) = each(
    ("a x b", "a z, b", "a, b"),
    ("a x b", "b z a", "a, b"),
    ("a x b, c", "a z b, z c", "a, b, c"),
    ("w x", "y z", ""),
    ("x x", "y y", ""),
  )
  found = combined(base, ours, theirs)
  expect found.clashes == [] and found.graph == draw(ours)
}

const cut_out = "a, b"
const side_by_side = "a s b, a t b"

// What a side may leave between a and b, in place of the nodes that were there.
const replacements: List<Text> = [
  cut_out,
  "a y=Wash b",
  "a -no z=Scrub -done b",
  "a w=Clean b",
  "a r=Retry b, r r",
  "a m=Soak b, m log",
  "a p q b",
  side_by_side,
  "a #5=Rinse #6=Dry b",
]

test "however nodes are replaced, the result is never a blend of two replacements" {
  (base, is_chain) = each(
    ("a x=Clean b", false),
    ("a -yes x=Clean -ok b, x x", false),
    ("a x=Job v=Job b", true),
    ("a #0=P #1=Q #2=R b", true),
  )
  (ours, theirs) = (each(replacements), each(replacements))
  if is_chain and Set.of([ours, theirs]) == Set<Text>.of([cut_out, side_by_side]) {
    // This is a limit of the rule. Neither new node has the neighbors of any one old node.
    found = combined(base, ours, theirs)
    expect found.clashes == [] and found.graph == draw(side_by_side)
  } else if ours != theirs {
    _ = whole_clash(base, ours, theirs)
  }
}
