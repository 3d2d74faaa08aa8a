// Whatever the keys and labels hold, what's printed keeps its shape.

import graphdiff { Conflict, Graph, Id, combine, compare }
import ./helpers/combinations { combined }
import ./helpers/drawing { draw }

test "each change, edit and refusal prints as one line" (start: Text, end: Text) {
  odd = start + each("\n", "\r", "\u{1b}", "\u{85}", "\u{2028}", "\u{202e}") + end
  var before = Graph(), after = Graph()
  keyed = before.add(:key(odd), odd)
  before.connect(keyed, keyed, odd)
  after.add(keyed, "new {odd}")
  after.connect(keyed, keyed, "new {odd}")
  after.connect(keyed, after.add(:keyless(0), odd))

  patch = compare(before, after, watching_after: after.nodes.keys())
  lines = "{patch}".lines()
  expect lines.size == 5 and lines.all(is_one_line)
  expect patch.edits().all(step => is_one_line("{Conflict.stale(step)}"))
}

fn is_one_line(text: Str) -> Bool { not text.char_list().any(char => char.is_unsafe_to_print()) }

test "no key prints like another id" (id: Id) {
  mimic = Id.key("{id}")
  expect mimic == id or "{mimic}" != "{id}"
}

test "a combination prints its open clashes, and then its surprises" {
  (base, ours, theirs) =
    (draw("a b, c, d, e"), draw("a x b=B, c d, e=One"), draw("a y b, d c, e=Two"))
  found = combine(base, ours, theirs, [:key("c")])
  rest = """
    clash 2
      both remove a -> b, and differ on what replaces it
      ours
        splice x into a -> b
        rename b to "B"
      theirs
        splice y into a -> b
    gained a path from c to c
    """
  expect "{found}" == """
    clash 1
      ours labels e "One", and theirs "Two"
      ours
        rename e to "One"
      theirs
        rename e to "Two"
    {rest}
    """
  expect "{found.settle(1, :ours)}" == rest
  expect "{combine(base, ours, base)}" == ""
}

test "each kind of reason has its words" {
  (base, ours, theirs, words) = each(
    ("a", "a=A", "", "theirs removes a, and ours renames it"),
    ("a, #0=End", "a", "a #1=End", `ours removes "End"#0, and theirs adds a -> "End"#0`),
    ("a x b", "a b", "a, b", "both remove x, and differ on what replaces it"),
    ("a", "a #0=Log", "a -no #0=Log", `after a, ours adds "Log"#0, and theirs adds "Log"#1`),
    ("a", "#0=Log a", "#0=Log -no a", `before a, ours adds "Log"#0, and theirs adds "Log"#1`),
    ("#0=X, #1=X", "", "#2=X", `both remove "X"#0 and "X"#1, but theirs adds "X"#2`),
    ("a b, c d", "a x b, c d", "a b, c x d", "both place x, and differ on where"),
  )
  expect "{combined(base, ours, theirs)}".lines()[1] == "  {words}"
}

test "each reason prints as one line" (start: Text, end: Text) {
  odd = start + each("\n", "\r", "\u{1b}", "\u{85}", "\u{2028}", "\u{202e}") + end
  sides = ["ours {odd}", "theirs {odd}"].map(label => {
    var graph = Graph()
    graph.connect(graph.add(:key(odd), label), graph.add(:keyless(0), odd), label)
    graph
  })

  found = combine(Graph(), sides[0], sides[1])
  lines = "{found}".lines()
  expect lines.size == 9 and lines.all(is_one_line)
  expect found.clashes[0].reasons.all(reason => is_one_line("{reason}"))
}
