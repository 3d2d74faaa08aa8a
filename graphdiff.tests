import ./tests/helpers/drawing { draw, id }

test "equal graphs give an empty patch" {
  graph = draw("a b c a, b -no d")
  expect compare(graph, graph).is_empty()
  expect compare(Graph(), Graph()).apply(Graph()) == Graph()
}

test "a patch prints as its areas" {
  expect "{compare(draw("a b, c"), draw("a=A, b, c #0=End"))}" == """
    area 1
      add "End"#0
    area 2
      rename a to "A"
      disconnect a -> b
    """
}

test "a label or a key can't be mistaken for another part of the report" {
  var after = draw("#0=Log")
  after.add(:key("a"), "Ship\"\nlost every path from a to b")
  after.add(:key("#0"), "Issue")
  after.connect(:key("#0"), id("#0"), "two\nlines")
  expect "{compare(draw("a, #0=Log"), after, [:key("#0"), id("#0")])}".lines() == [
    "area 1",
    `  add "#0"`,
    "area 2",
    `  rename a to "Ship\"\nlost every path from a to b"`,
    `gained a path from "#0" to #0`,
  ]
}

test "a new keyless node gets its own number back" {
  (before, after) = (draw("a #0=Old, b"), draw("a, b #0=New"))
  found = compare(before, after)
  expect found.edits().has(:add_node(Node { id: id("#1"), label: "New" }))
  expect found.id_after(id("#1")) == id("#0") and found.id_after(id("#0")) is none
  expect found.apply(before) == after
}

test "a patch fits a graph that changed elsewhere, but not one that changed under it" {
  found = compare(draw("a b, c"), draw("a, b, c"))
  expect found.apply(draw("a b, c d")) == draw("a, b, c d")
  expect found.apply(draw("a, b, c")) fails :stale(:remove_edge(_))
  expect found.apply(draw("a b, c #0")) fails :extra_node(Node { id: :keyless(0), .. })
}

test "keyless nodes that only changed their numbers aren't a change" {
  (before, after) = (draw("a #0=Log #1=End"), draw("a #1=Log #0=End"))
  expect compare(before, after).is_empty()
  expect compare(before, after).apply(before) == after
}

test "a keyless node can be renamed" {
  expect "{compare(draw("a #0=Check b"), draw("a #4=Verify b")).areas[0]}"
    == `rename "Check"#0 to "Verify"`
}

test "a keyless node with two equally good partners is split, and isn't paired with either" {
  found = compare(draw("a #0=End, b #0"), draw("a #1=End, b #2=End"))
  expect "{found.areas[0]}" == `split "End"#0 into "End"#1 and "End"#2`
  expect found.id_after(id("#0")) is none
}

test "a graph with a tie differs from itself, and keys cure that" {
  (tied, keyed) = (draw("a #0=End, a #1=End"), draw("a x=End, a y=End"))
  expect not compare(tied, tied).is_empty() and compare(keyed, keyed).is_empty()
}
