import ../../tests/helpers/drawing { draw, id }
import ../network { Edge }

fn reasons(base: Str, ours: Str, theirs: Str) -> List<Reason> {
  clash_reasons(Fork(draw(base), draw(ours), draw(theirs)))
}

fn edge(from: Str, to: Str) -> Edge { Edge { from: id(from), to: id(to) } }

fn added(label: Str, ours: Str, theirs: Str) -> Additions {
  Additions { label, ours: ours.words().map(id), theirs: theirs.words().map(id) }
}

test "a node can't be given two labels" {
  expect reasons(each("a", ""), "a=One", "a=Two") == [:different_labels(id("a"), "One", "Two")]
  expect reasons(each("a", ""), "a=One", "a=One b") == []
  expect reasons("a #0=Old", "a #1=One", "a #2=Two") == [:different_labels(id("#0"), "One", "Two")]
}

test "a removed node can't be renamed or connected" {
  expect reasons("a, b", "a", "a, b=B") == [:removed_and_renamed(id("b"), :ours)]
  (from, to) = each(("a", "b"), ("b", "a"), ("b", "b"))
  expect reasons("a, b", "a, {from} {to}", "a")
    == [:removed_and_connected(id("b"), :theirs, edge(from, to))]
}

test "what both sides remove can't be replaced in different ways" {
  expect reasons("a b", "a x b", each("a y b", "a, b", "a -no b"))
    == [:edge_replaced(edge("a", "b"))]
  expect reasons("a x b", "a, b", "a b")
    == [:node_replaced(id("x")), :edge_replaced(edge("a", "x")), :edge_replaced(edge("x", "b"))]
}

test "replacements are compared by the change that removes, and by the whole of the other area" {
  expect reasons("a b, c", "a x b c", "a x b, c") == []

  // Ours is a redirect. Theirs has two edges that could be, so it's told as three changes.
  expect reasons("a b, c, d", "a c, b, d", "a c, a d, b") == []
}

test "replacements differ even if the other side makes the addition in another area" {
  expect reasons("a b", "a x b", "a, b, x") == [:edge_replaced(edge("a", "b"))]
}

test "unshared nodes with one label can't have a neighbor in common" {
  ours = "a #0=Log, a -no #0, a #1=Log"
  expect reasons("a", ours, "a #2=Log") == []  // Theirs is shared with our #1.
  expect reasons("a", ours, "a -yes #2=Log") == [:alike_after(id("a"), added("Log", "#0 #1", "#2"))]
  expect reasons("", "#0=Log x", "#0=Log -no x")
    == [:alike_before(id("x"), added("Log", "#0", "#1"))]
  expect reasons("a", "a #0=Log", each("#0=Log a", "a #0=Note", "a #3=Log")) == []
}

test "a keyless node that both sides remove can't have an unshared namesake" {
  base = "a #0=Job, a #1=Job"
  expect reasons(base, "a", "a, #5=Job")
    == [:alike_replaced([id("#0"), id("#1")], added("Job", "", "#5"))]
  expect reasons(base, "a, #4=Job", "a, #5=Job") == []
  expect reasons(base, "a", "a, #5=Note") == []
  expect reasons(base, base, "a, #5=Job") == []
  expect reasons("a x=Job", "a", "a, #5=Job") == []
}
