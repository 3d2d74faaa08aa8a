import ../../tests/helpers/drawing { draw }
import ../../tests/helpers/generators { Versions }

// The pairs, as (first graph's number, second graph's number).
fn pairs(before: Str, after: Str) -> List<(Int, Int)> {
  pair_keyless(draw(before), draw(after)).map((second, first) => (first, second)).sorted()
}

test "a label that's unique in each graph pairs its nodes, wherever they are" {
  expect pairs("a #0=Log, #1=End", "a, #0=End #1=Log") == [(0, 1), (1, 0)]
}

test "a keyless node never pairs with a keyed one" {
  expect pairs("a #0=x b", "a x b") == []
  expect pairs("a x b", "a #0=x b") == []
}

test "a node with two equally good partners is left unpaired" {
  expect pairs("a #0=Log b", "a #0=Log b, a #1=Log b") == []
  expect pairs("a #0=Log b, a #1=Log b", "a #0=Log b") == []
  expect pairs("#0=Log, #1=Log", "#0=Log, #1=Log") == []
}

test "nodes with the same label are told apart by their neighbors" {
  expect pairs("a #0=End, b #1=End", "b #0=End, a #1=End") == [(0, 1), (1, 0)]
  expect pairs("a #0=Log b", "a #0=Log c, a #1=Log b") == [(0, 1)]
  expect pairs("a #0=Log, #1=Log a", "#0=Log a, a #1=Log") == [(0, 1), (1, 0)]
}

test "nodes with the same label are told apart by the labels of their edges" {
  expect pairs("a -yes #0=End, a -no #1=End", "a -no #0=End, a -yes #1=End b") == [(0, 1), (1, 0)]
}

test "two candidates that each share one of a node's neighbors are a tie" {
  expect pairs("a #0=Log b", "a #0=Log, #1=Log b") == []
}

test "each pair helps with the next, along a chain" {
  expect pairs("a #0=S #1=S #2=S", "a #3=S #2=S #1=S #0=S") == [(0, 3), (1, 2), (2, 1)]
}

test "a chain with no keys is paired from its ends, and a ring not at all" {
  expect pairs("#0=S #1=S #2=S #3=S", "#3=S #2=S #1=S #0=S") == [(0, 3), (1, 2), (2, 1), (3, 0)]
  expect pairs("#0=S #1=S #2=S #0", "#0=S #1=S #2=S #0") == []
}

test "a candidate that has a better partner is no longer a rival" {
  expect pairs("a #0=S, a #1=S b", "a #0=S c, a #1=S b") == [(0, 0), (1, 1)]
}

test "a candidate that could only find a worse partner is still a rival" {
  before = "a #0=S #1=S b, #1 #9={each("Note", "S")}"
  after = "a #10=S #11=S #12=S b"
  expect pairs(before, after) == [(0, 10)] and pairs(after, before) == [(10, 0)]
}

test "a candidate whose own partner is just as good is still a rival" {
  common = "a #0=S, b #1=S, c #2=Step, d #3=Step"
  expect pairs("{common}, #2 #0, #3 #1", "{common}, #2 #1 z, #3 #0 z") == [(2, 2), (3, 3)]
}

test "a node with a new label pairs if most of its neighbors are the same" {
  expect pairs("a #0=Check b", "a #5=Verify b") == [(0, 5)]
  expect pairs("a #0=Check b", "a #5=Verify b, #5 c") == [(0, 5)]
  expect pairs("a #0=Check b", "a #5=Verify c, b") == []
  expect pairs("#0=Check", "#5=Verify") == []
  expect pairs("a #0=Check b", "a #5=Verify b, a #6=Test b") == []
}

test "a tie counts even if it only shows once other nodes are paired" {
  before = "a #0=Log, b #1=Step #0, c #2=Step"
  expect pairs(before, "a #0=Log, b #1=Step #3=Log, c #2=Step") == [(1, 1), (2, 2)]
}

test "a tie that shows late unpairs a node with a new label, whatever its rival's label is" {
  steps = "b #1=Step, c #2=Step"
  (before, after) = each(
    ("a #0=Check z, #1 #0", "a #0=Verify z, #1 #3=Test z"),
    ("a #0=Log, #1 #3=Log, p #3 q", "a #0=Log, #1 #0, p #3=Note q"),
  )
  expect pairs("{steps}, {before}", "{steps}, {after}") == [(1, 1), (2, 2)]
}

test "hubs are paired once their neighbors are" {
  spokes = List.filled_by(2 * hub_edges, at => "#{at + 2}=S #{at % 2}=Hub").join(", ")
  chain = List.filled_by(2 * hub_edges, at => "#{at + 2}=S").join(" ")
  graph = "a {chain}, {spokes}"
  expect pairs(graph, graph) == List.filled_by(2 * hub_edges + 2, at => (at, at))
}

test "the rounds leave no two nodes that choose each other" (versions: Versions) {
  (before, after) = versions.graphs()
  entries = survey(before, after)
  var pool = Pool(entries), rounds = Rounds(pool)
  loop {
    _ = rounds.run(edit pool)
    var fresh = Rounds { ..Rounds(pool), withdrawn: rounds.withdrawn }
    expect fresh.run(edit pool) == []

    // Nor do they after a withdrawal.
    pair = pool.pairs().first() else break
    _ = rounds.withdraw(edit pool, [pair])
  }
}

test "the doubts that changes raise are those that the full check finds" (versions: Versions) {
  (before, after) = versions.graphs()
  entries = survey(before, after)
  var pool = Pool(entries), rounds = Rounds(pool), doubts = Doubts(pool), changed = List<Int>()
  loop {
    changed.append(rounds.run(edit pool))
    doubtful = doubtful_pairs(pool)
    expect doubts.raised_by(pool, changed, Int.max_value())?.sorted() == doubtful

    // Sound pairs are withdrawn too, to make the runs long.
    sound = pool.pairs().first() else break
    changed = rounds.withdraw(edit pool, if doubtful.is_empty() { [sound] } else { doubtful })
  }
}
