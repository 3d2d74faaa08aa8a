// A node that the sides put in different places mustn't end up in both.

import ./helpers/combinations { combined, whole_clash }
import ./helpers/drawing { draw }

test "a node that's moved to two places is a clash" {
  clash = whole_clash("a x b, c d, e f", "a b, c x d, e f", "a b, c d, e x f")
  expect clash.reasons.map(reason => "{reason}") == ["both place x, and differ on where"]
}

test "one new key for two nodes is a clash" {
  clash = whole_clash("a x=Job b, c w=Job d", "a y=Job b, c w=Job d", "a x=Job b, c y=Job d")
  expect clash.reasons.map(reason => "{reason}") == ["both place y, and differ on where"]
}

test "edges that don't place a node can come from both sides" {
  (base, ours, theirs, both) = each(
    ("a b, c, d", "a x b, x c, d", "a x b, c, x d", "a x b, x c, x d"),
    ("a, b", "a x, b", "a, b x", "a x, b x"),
    ("a b, c", "a x b, c", "a b, c x", "a x b, c x"),
  )
  found = combined(base, ours, theirs)
  expect found.clashes == [] and found.graph == draw(both)
}

// What lies between a flow's ends before and after a move that puts n there. A ? is the flow's
// number.
const placings: List<(Text, Text)> = [
  ("", "n=N"),
  ("", "m? n=N"),
  ("old?=N", "n=N"),
  ("whole?", "n=N part?"),
  ("whole?", "part? n=N"),
  ("p? q?", "n=N"),
]

fn flow(number: Int, middle: Str) -> Text { "start? {middle} end?".replace("?", "{number}") }

test "whichever moves put one node in two flows, the flows are never joined" {
  (one, other) = (each(placings), each(placings))
  clash = whole_clash(
    "{flow(1, one.0)}, {flow(2, other.0)}",
    "{flow(1, one.1)}, {flow(2, other.0)}",
    "{flow(1, one.0)}, {flow(2, other.1)}",
  )
  expect clash.reasons == [:different_places(:key("n"))]
}
