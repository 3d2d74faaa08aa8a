import ../tests/drawing { draw }

fn story(before: Str, after: Str) -> List<Text> {
  describe(draw(before), draw(after)).map(change => change.move.in_words(id => "{id}"))
}

expect story("a b", "a b") == []
expect story("a b", "a b=B") == [`rename b to "B"`]
expect story("a b, c", "a, b, c -no c") == ["disconnect a -> b", "connect c -[no]-> c"]

test "a node comes and goes with its edges" {
  changes = describe(draw("a x, b"), draw("a, b n m b"))
  expect changes.map(change => change.edits.map(step => "{step}").join(", "))
    == [`+ m "m", + m -> b`, `+ n "n", + b -> n, + n -> m`, `- x "x", - a -> x`]

  expect story("a x, b", "a, b n m b") == ["add m", "add n", "remove x"]
}
