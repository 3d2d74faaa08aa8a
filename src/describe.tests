import ../tests/drawing { draw }

fn story(before: Str, after: Str) -> List<Text> {
  describe(draw(before), draw(after)).map(change => change.move.in_words(id => "{id}"))
}

expect story("a b", "a b") == []
expect story("a b", "a b=B") == [`rename b to "B"`]
expect story("a b, c", "a, b, c -no c") == ["disconnect a -> b", "connect c -[no]-> c"]

test "a node comes and goes with its edges" {
  changes = describe(draw("a x, b"), draw("a, b n m b"))
  expect changes.map(change => change.edits.map(step => "{step}").join(", "))
    == [`+ m "m", + m -> b`, `+ n "n", + b -> n, + n -> m`, `- x "x", - a -> x`]

  expect story("a x, b", "a, b n m b") == ["add m", "add n", "remove x"]
}

test "an edge with a new label, target or source is one change" {
  expect story("a -yes b", "a -no b") == [`rename a -[yes]-> b to "no"`]
  expect story("a b, c", "a c, b") == ["redirect a -> b to c"]
  expect story("a b, c", "a, c b") == ["redirect a -> b to come from c"]
}

test "swapped branches are two redirects" {
  expect story("a -yes b, a -no c", "a -yes c, a -no b")
    == ["redirect a -[yes]-> b to c", "redirect a -[no]-> c to b"]
}

test "an edge can be redirected to a new node, or away from a removed one" {
  expect story("a b", "a n, b") == ["redirect a -> b to n", "add n"]
  expect story("a x, b", "a b") == ["redirect a -> x to b", "remove x"]
}

test "a node whose key changed is replaced, edges and all" {
  expect story("a x=Step b", "a y=Step b") == ["add y", "remove x"]
}

test "it isn't guessed which of several edges went where" {
  expect story("a b, c, d", "a c, a d, b")
    == ["disconnect a -> b", "connect a -> c", "connect a -> d"]
}
