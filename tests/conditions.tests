// A splice, a bypass, a split or a merger says so if it changes the labels of edges.

import graphdiff { Change, Edge, Graph, Id, Patch, combine, compare }
import json
import random
import ./helpers/drawing { draw, id }
import ./helpers/generators { wired }
import ./helpers/words { story }

test "a splice or a bypass tells of a changed label on its way in" {
  expect story("a -yes pay", "a -no log pay")
    == ["splice log into a -[yes]-> pay, changing a -[yes]-> pay to a -[no]-> log"]
  expect story("a -no log pay", "a -yes pay")
    == ["bypass log with a -[yes]-> pay, changing a -[no]-> log to a -[yes]-> pay"]
  expect story("a -yes pay", "a log -yes pay")
    == ["splice log into a -[yes]-> pay, changing a -[yes]-> pay to a -> log"]
}

test "a split or a merger tells of a changed label on its way in or out" {
  expect story("a -yes x -ok b", "a -yes p q -fail b")
    == ["split x into p and q, changing x -[ok]-> b to q -[fail]-> b"]
  expect story("a -yes p q -fail b", "a -yes x -ok b")
    == ["merge p and q into x, changing q -[fail]-> b to x -[ok]-> b"]
  expect story("a -yes x -ok b", "a -yes p -ok b, a -no q -ok b")
    == ["split x into p and q, changing a -[yes]-> x to a -[yes]-> p and a -[no]-> q"]
}

test "labels that stay get no clause" {
  expect story("a -yes pay", each("a -yes log pay", "a -yes log -done pay"))
    == ["splice log into a -[yes]-> pay"]
  expect story("a -yes x -ok b", each("a -yes p q -ok b", "a -yes p -ok b, a -yes q -ok b"))
    == ["split x into p and q"]
}

test "clauses for the ways in come first, and each kind goes by its node" {
  from = each("a", "b", "c")
  expect story("{from} -yes x -ok b", "{from} -no p q -fail b") == [
    "split x into p and q, changing {from} -[yes]-> x to {from} -[no]-> p"
      + ", changing x -[ok]-> b to q -[fail]-> b",
  ]
  expect story("b -no c, a -yes c", "b -yes n c, a -no n") == [
    "splice n into a -[yes]-> c and b -[no]-> c, changing a -[yes]-> c to a -[no]-> n"
      + ", changing b -[no]-> c to b -[yes]-> n",
  ]
}

test "clauses put keys before keyless numbers" {
  expect story("#0=Ask -yes c, z -yes c", "#0=Ask -no n c, z -no n") == [
    `splice n into z -[yes]-> c and "Ask"#0 -[yes]-> c, changing z -[yes]-> c to z -[no]-> n`
      + `, changing "Ask"#0 -[yes]-> c to "Ask"#0 -[no]-> n`,
  ]
}

test "a stored patch and a clash tell of a changed label" {
  (before, after) = (draw("a -yes pay"), draw("a -no #0=Log pay"))
  line = `splice "Log"#0 into a -[yes]-> pay, changing a -[yes]-> pay to a -[no]-> "Log"#0`
  expect "{json.decode<Patch>(json.encode(compare(before, after)))}" == "area 1\n  {line}"
  expect "{combine(before, draw("a, pay"), after)}".lines().last() == "    {line}"
}

test "a new label on any way into a move shows in the patch's words, whichever graph has it" {
  // Each ? is the label of a way in.
  (plain, moved) = each(
    ("a -yes b", "a -? n b"),
    ("a -yes a", "a -? n a"),
    ("a -yes b, c -yes b", "a -? #0=N #1=M b, c -? #0"),
    ("a -yes b, a -yes c", "a -? n b, a -? n c"),
    ("a -yes b, c x d", "a -? x b, c d"),
    ("a -yes x b, c -yes x", "a -? p q b, c -? p"),
    ("a -yes x b", "a -? p b, a -? q b, a -? r b"),
    ("a -yes x a", "a -? p q a"),
    ("a x c, b -yes x d", "a x c, b -? p d"),
  )
  pieces = moved.split('?').list()
  ways = each(1..(1 << (pieces.size - 1)))
  var paths: Text = pieces[0]
  for at, piece in pieces[1..] { paths += ["yes", "reversed"][(ways >> at) & 1] + piece }
  expect story(plain, paths).any(line => line.contains("-[reversed]->"))
  expect story(paths, plain).any(line => line.contains("-[reversed]->"))
}

const keys = "a b c p q r x y"

// README.md's rule, tried at every node.
fn plain_clauses(change: Change) -> Text {
  var clauses = ""
  for is_leaving in [true, false] {
    for node in keys.words().map(id) {
      counts = match change.move {
        :splice(detour) | :bypass(detour) =>
          is_leaving and detour.edges.any(edge => edge.from == node)
        :split(division) | :merge(division) =>
          node != division.whole and not division.parts.has(node)
        else => false
      }

      var removed = List<Edge>(), added = List<Edge>()
      for step in change.edits {
        if step is :remove_edge(edge) and is_at(edge, node, is_leaving) { removed.push(edge) }
        if step is :add_edge(edge) and is_at(edge, node, is_leaving) { added.push(edge) }
      }

      if counts and removed.size > 0 and added.size > 0 and labels(removed) != labels(added) {
        clauses += ", changing {in_a_list(removed)} to {in_a_list(added)}"
      }
    }
  }

  clauses
}

fn is_at(edge: Edge, node: Id, is_leaving: Bool) -> Bool {
  node == if is_leaving { edge.from } else { edge.to }
}

fn labels(edges: [Edge]) -> Set<Text> { Set.of(edges.map(edge => edge.label)) }

fn in_a_list(edges: [Edge]) -> Text {
  words = edges.sorted_by(edge => "{edge.from} {edge.to} {edge.label}").map(edge => "{edge}")
  (most, last) = (words[..words.size - 1], words[words.size - 1])
  if most.is_empty() { last } else { "{most.join(", ")} and {last}" }
}

test "each change has just the clauses that the plain rule gives, on a long run of graphs" {
  var kinds = Set<Text>()
  for seed in 0..4000 {
    var rng = random.new(seed)
    one = wired(edit rng, "a b c x y", density: 2, labels: ["yes", "no"])
    other = wired(edit rng, "a b c p q r", density: 2, labels: ["yes", "no"])
    for area in compare(one, other).areas + compare(other, one).areas {
      for change in area.changes {
        (move, clauses) = (change.move.in_words(node => "{node}"), plain_clauses(change))
        expect area.describe(change) == move + clauses
        expect area.describe(Change { ..change, edits: change.edits.reversed() }) == move + clauses
        if clauses != "" { kinds.add(move.cut(' ').0) }
      }
    }
  }

  expect kinds.keys().sorted() == ["bypass", "merge", "splice", "split"]
}

test "a way in that a split only adds has no clause, as README.md warns" {
  expect story("a -yes x b", "a -yes x, a -no p b") == ["split x into x and p"]
  expect story("a x=X -yes y=Y b", "a x=X -no q=Y, p=X -yes y=Y b")
    == ["split x into x and p", "split y into y and q"]
}
