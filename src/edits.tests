import ../tests/helpers/drawing { draw }
import ../tests/helpers/generators { Versions }

test "each kind of raw difference is found" {
  steps = differences(draw("a b c"), draw("a b=B -yes d"))
  expect steps.map(step => "{step}")
    == [`~ b "b" to "B"`, `- c "c"`, `+ d "d"`, "- b -> c", "+ b -[yes]-> d"]
}

test "making the differences gives the second graph" (versions: Versions) {
  (before, after) = versions.graphs()
  expect edited(before, differences(before, after)) == after
}

test "an edit is refused by a graph that it doesn't fit" {
  steps = differences(draw("a b, c, e"), draw("b=B a, d, e"))
  drifted = each("a b, c, d, e", "a b, e", "a b, c=C, e", "a b=X, c, e", "a, b, c, e", "a b a, c")
  expect edited(draw(drifted), steps) fails :stale(_)
}

test "an edge is never left without its nodes" {
  removal = differences(draw("a, b"), draw("a"))
  expect edited(draw("a b"), removal) fails :broken(:unknown_node(:key("b")))

  connection = differences(draw("a, b"), draw("a b"))
  expect edited(draw("b"), connection) fails :broken(:unknown_node(:key("a")))
}
