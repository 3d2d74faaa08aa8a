// A splice, a bypass, a split or a merger says so if it changes the labels of edges.

import graphdiff { Patch, combine, compare }
import json
import ./drawing { draw }

fn story(before: Str, after: Str) -> Text {
  compare(draw(before), draw(after)).areas.map(area => "{area}").join("\n")
}

test "a splice or a bypass tells of a changed label on its way in" {
  expect story("a -yes pay", "a -no log pay")
    == "splice log into a -[yes]-> pay, changing a -[yes]-> pay to a -[no]-> log"
  expect story("a -no log pay", "a -yes pay")
    == "bypass log with a -[yes]-> pay, changing a -[no]-> log to a -[yes]-> pay"
  expect story("a -yes pay", "a log -yes pay")
    == "splice log into a -[yes]-> pay, changing a -[yes]-> pay to a -> log"
}

test "a split or a merger tells of one on its way in or out" {
  expect story("a -yes x -ok b", "a -yes p q -fail b")
    == "split x into p and q, changing x -[ok]-> b to q -[fail]-> b"
  expect story("a -yes p q -fail b", "a -yes x -ok b")
    == "merge p and q into x, changing q -[fail]-> b to x -[ok]-> b"
  expect story("a -yes x -ok b", "a -yes p -ok b, a -no q -ok b")
    == "split x into p and q, changing a -[yes]-> x to a -[yes]-> p and a -[no]-> q"
}

test "labels that stay get no clause" {
  expect story("a -yes pay", each("a -yes log pay", "a -yes log -done pay"))
    == "splice log into a -[yes]-> pay"
  expect story("a -yes x -ok b", each("a -yes p q -ok b", "a -yes p -ok b, a -yes q -ok b"))
    == "split x into p and q"
}

test "the ways in come first, and then the clauses go by their nodes" {
  from = each("a", "b", "c")
  expect story("{from} -yes x -ok b", "{from} -no p q -fail b")
    == "split x into p and q, changing {from} -[yes]-> x to {from} -[no]-> p"
      + ", changing x -[ok]-> b to q -[fail]-> b"
  expect story("b -no c, a -yes c", "b -yes n c, a -no n")
    == "splice n into a -[yes]-> c and b -[no]-> c, changing a -[yes]-> c to a -[no]-> n"
      + ", changing b -[no]-> c to b -[yes]-> n"
}

test "a stored patch and a clash have the clause too" {
  (before, after) = (draw("a -yes pay"), draw("a -no #0=Log pay"))
  line = `splice "Log"#0 into a -[yes]-> pay, changing a -[yes]-> pay to a -[no]-> "Log"#0`
  expect "{json.decode<Patch>(json.encode(compare(before, after)))}" == "area 1\n  {line}"
  expect "{combine(before, draw("a, pay"), after)}".lines().last() == "    {line}"
}
