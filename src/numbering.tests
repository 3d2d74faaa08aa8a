import ../tests/helpers/drawing { draw }
import ../tests/helpers/generators { Versions }

test "a paired node takes its old number, and a new one avoids every old number" {
  before = draw("a #0=Log #1=Gone")
  after = draw("a #5=Log #1=New #2=Newer")
  numbering = Numbering(before, after, Map.of_pairs([(5, 0)]))
  expect numbering.reversed().apply(after) == draw("a #0=Log #3=New #2=Newer")
}

test "any Int can be a number" {
  graph = draw("#{Int.min_value()}=Low #{Int.max_value()}=High")
  expect Numbering(graph, graph, Map()).reversed().apply(graph) == draw("#0=Low #1=High")
}

test "a keyless node that the numbering doesn't know is refused" {
  numbering = Numbering(draw(""), draw("#0"), Map())
  expect numbering.apply(draw("#0 #1")) fails :extra_node(Node { id: :keyless(1), .. })
}

test "renumbering can be undone" (versions: Versions) {
  (before, after) = versions.graphs()
  numbering = Numbering(before, after, Map())
  expect numbering.apply(numbering.reversed().apply(after)) == after
}
