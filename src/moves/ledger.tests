test "an edit that a move lists twice is told once, and what's left is told plainly" {
  (a, b) = (Node { id: :key("a"), label: "A" }, Node { id: :key("b"), label: "B" })
  edge = Edge { from: a.id, to: a.id }
  var ledger = Ledger(Set.of([Edit.add_node(a), :remove_node(b), :add_edge(edge)]))
  ledger.record(:connect(edge), [:add_edge(edge), :add_edge(edge)])
  expect ledger.finish() == [
    Change { move: :connect(edge), edits: [:add_edge(edge)] },
    Change { move: :add_node(a.id), edits: [:add_node(a)] },
    Change { move: :remove_node(b.id), edits: [:remove_node(b)] },
  ]
}
