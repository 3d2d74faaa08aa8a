import ../../tests/helpers/drawing { draw }
import ../../tests/helpers/generators { Versions }
import ./survey { survey }

test "likeness counts the label, the paired neighbors and the edges' labels" {
  entries = survey(draw("#0=Log a, #0 -yes b, c #0"), draw("#0=Log a, #0 -no b, #0 c, #1=Log"))
  expect Pool(entries).likeness(0, 4) == Likeness { has_same_label: true, neighbors: 2, edges: 1 }
}

test "pairing two nodes tells their neighbors" {
  graph = draw("#0=Step #1=Step")
  entries = survey(graph, graph)
  var pool = Pool(entries)
  expect pool.likeness(1, 3) == Likeness { has_same_label: true, profile: 1 }
  expect pool.pair(0, 2) == [1, 3] and pool.unpaired() == [1, 3]
  expect pool.likeness(1, 3).neighbors == 1
}

test "a loop isn't a clue, and parting a pair takes back the clues that it gave" {
  graph = draw("#0=Step #0 #1=Step")
  entries = survey(graph, graph)
  var pool = Pool(entries)
  _ = pool.pair(0, 2)
  expect pool.clues[0] == Pool(entries).clues[0]
  expect pool.unpair(0, 2) == [1, 3]
  expect pool.clues == Pool(entries).clues and pool.unpaired() == [0, 1, 2, 3]
}

test "the search finds what trying every node would" (versions: Versions, picks: [(u8, u8)]) {
  (before, after) = versions.graphs()
  entries = survey(before, after)
  var pool = Pool(entries)
  expect_best_choices(pool)
  for (first, second) in picks {
    firsts = pool.unpaired().filter(node => entries[node].is_before)
    seconds = pool.unpaired().filter(node => not entries[node].is_before)
    if firsts.is_empty() or seconds.is_empty() { break }
    _ = pool.pair(firsts[Int(first) % firsts.size], seconds[Int(second) % seconds.size])
    expect_best_choices(pool)
  }

  for (first, second) in pool.pairs() {
    _ = pool.unpair(first, second)
    expect_best_choices(pool)
  }

  expect pool.clues == Pool(entries).clues
}

fn expect_best_choices(pool: Pool) {
  var choices = Choices()
  for node in pool.unpaired() {
    others =
      pool.unpaired().filter(other => pool.entries[other].is_before != pool.entries[node].is_before)
    top = others.map(other => pool.likeness(node, other)).max()
    best = others.filter(other => pool.likeness(node, other) == top)
    match choices.of(pool, node) {
      :nobody => expect best.is_empty()
      :only(other, likeness) => expect best == [other] and likeness == top
      :tie(one, other, likeness) => {
        expect one != other and best.has(one) and best.has(other) and likeness == top
      }
    }
  }
}
