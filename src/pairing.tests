import ../tests/drawing { draw }

// The pairs, as (first graph's number, second graph's number).
fn pairs(before: Str, after: Str) -> List<(Int, Int)> {
  pair_keyless(draw(before), draw(after)).map((second, first) => (first, second)).sorted()
}

test "a label that's unique in each graph pairs its nodes, wherever they are" {
  expect pairs("a #0=Log, #1=End", "a, #0=End #1=Log") == [(0, 1), (1, 0)]
}

test "a keyless node never pairs with a keyed one" {
  expect pairs("a #0=x b", "a x b") == []
  expect pairs("a x b", "a #0=x b") == []
}

test "a node with two equally good partners is left unpaired" {
  expect pairs("a #0=Log b", "a #0=Log b, a #1=Log b") == []
  expect pairs("a #0=Log b, a #1=Log b", "a #0=Log b") == []
  expect pairs("#0=Log, #1=Log", "#0=Log, #1=Log") == []
}
