import ../../tests/helpers/drawing { draw }

// Each side is the base with these paths added.
fn shared(ours: Str, theirs: Str) -> List<(Int, Int)> {
  base = "a, b, #9=Old"
  shared_numbers(draw(base), draw("{base}, {ours}"), draw("{base}, {theirs}")).into_list()
}

test "new keyless nodes with the same label and edges are shared" {
  expect shared("a #0=Check b, #0 -no a", "#7=Check -no a, #7 b, a #7") == [(7, 0)]
  expect shared("#0=Note", "#1=Note") == [(1, 0)]
  expect shared("a #0=Log, b #1=Log", "a #1=Log, b #0=Log") == [(0, 1), (1, 0)]
}

test "a shared node's neighbors may be new keyed nodes, or old keyless ones" {
  expect shared("x #0=Log #9", "x #1=Log #9") == [(1, 0)]
}

test "nodes are shared whatever their numbers, and in whatever order their edges were made" {
  expect shared("#9 #0=Log a", "#20=Log a, #9 #20") == [(20, 0)]
  expect shared("#0=Log -x #0 -y #0 -x a, #0 -y a", "#1=Log -y #1 -x #1 -y a, #1 -x a") == [(1, 0)]
}

test "new keyless nodes aren't shared if their labels or their edges differ at all" {
  theirs = each("a #0=Note", "a -yes #0=Log", "#0=Log a", "b #0=Log", "a #0=Log b", "a #0=Log #0")
  expect shared("a #0=Log", theirs) == []
}

test "a node isn't shared if it has a new keyless neighbor, or a second match" {
  expect shared("a #0=Log #1=End", "a #0=Log #1=End") == []
  expect shared("a #0=Log, a #1=Log", "a #0=Log") == []
  expect shared("a #0=Log", "a #0=Log, a #1=Log") == []
}

test "a self-loop doesn't make a node its own neighbor" {
  expect shared("a #0=Retry -again #0", "a #1=Retry -again #1") == [(1, 0)]
  expect shared("a #0=Retry -again #0", "a #1=Retry #1") == []
}
