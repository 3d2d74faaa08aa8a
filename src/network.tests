test "a graph refuses a repeated node, a repeated edge and an edge to nowhere" {
  var graph = Graph.new()
  ask = graph.add(:key("ask"), "Ask")
  end = graph.add(:keyless(0), "End")
  graph.connect(ask, end, "yes")
  graph.connect(ask, end, "no")
  graph.connect(ask, ask)

  expect graph.add(ask, "Again") fails :duplicate_node(:key("ask"))
  expect graph.connect(ask, end, "no") fails :duplicate_edge(_)
  expect graph.connect(ask, :key("0")) fails :unknown_node(:key("0"))
  expect graph.connect(:keyless(1), ask) fails :unknown_node(:keyless(1))
  expect graph.nodes.size == 2 and graph.edges.size == 3
}

test "the order in which a graph was built doesn't affect equality" {
  var first = Graph.new(), second = Graph.new()
  for key in ["a", "b"] { first.add(:key(key), "Step") }
  for key in ["b", "a"] { second.add(:key(key), "Step") }
  expect first == second

  second.connect(:key("a"), :key("b"))
  expect first != second
}

test "errors name the node or the edge" {
  edge = Edge { from: :key("ask"), to: :keyless(3), label: "no" }
  expect "{GraphError.duplicate_edge(edge)}" == "there is already an edge ask -[no]-> #3"
  expect "{GraphError.duplicate_node(edge.from)}" == "there is already a node ask"
  expect "{GraphError.unknown_node(edge.to)}" == "there is no node #3"
}
