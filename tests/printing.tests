// Whatever the keys and labels hold, what's printed keeps its shape.

import graphdiff { Conflict, Graph, Id, compare }

test "each change, edit and refusal prints as one line" (start: Text, end: Text) {
  odd = start + each("\n", "\r", "\u{1b}", "\u{85}", "\u{2028}", "\u{202e}") + end
  var before = Graph(), after = Graph()
  keyed = before.add(:key(odd), odd)
  before.connect(keyed, keyed, odd)
  after.add(keyed, "new {odd}")
  after.connect(keyed, keyed, "new {odd}")
  after.connect(keyed, after.add(:keyless(0), odd))

  patch = compare(before, after, watching_after: after.nodes.keys())
  lines = "{patch}".lines()
  expect lines.size == 5 and lines.all(is_one_line)
  expect patch.edits().all(step => is_one_line("{Conflict.stale(step)}"))
}

fn is_one_line(text: Str) -> Bool { not text.char_list().any(char => char.is_unsafe_to_print()) }

test "no key prints like another id" (id: Id) {
  mimic = Id.key("{id}")
  expect mimic == id or "{mimic}" != "{id}"
}
