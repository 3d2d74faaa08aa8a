// Examples of changed keys.

import graphdiff { KeyChange, Patch, compare }
import json
import ./helpers/drawing { draw, id }
import ./helpers/words { story, story_by_area }

fn changed(before: Str, after: Str) -> List<Text> {
  story(before, after).filter_map(line => { copy try line.strip_prefix("change key ") })
}

test "a changed key is one move, which has both keys" {
  (before, after) = (draw("a clean=Clean -ok b"), draw("a tidy=Clean -ok b"))
  fresh = compare(before, after)
  patch = each(fresh, json.decode<Patch>(json.encode(fresh)))
  expect "{patch}" == "area 1\n  change key clean to tidy"
  expect patch.areas[0].changes[0].move == :change_key(KeyChange { from: "clean", to: "tidy" })
  expect patch.apply(before) == after
}

test "edges tell apart nodes with one label, and a renamed neighbor is still the same node" {
  expect story_by_area("a f=Filter b, c g=Filter d", "a h=Filter b=B, c i=Filter d")
    == [["change key f to h", `rename b to "B"`], ["change key g to i"]]
}

test "a node whose key changed may have a self-loop, a keyless neighbor or no edges" {
  expect story_by_area("x=Retry x #0=End", "y=Retry y #5=End") == [["change key x to y"]]
  expect story_by_area("x=Note", "y=Note") == [["change key x to y"]]
}

test "a node that also changed its label or its edges is removed, and another is added" {
  after = each("a y=Wash b", "a y=Clean -ok b", "b y=Clean a", "a y=Clean, b", "a y=Clean y b")
  expect story_by_area("a x=Clean b", after) == [["add y", "remove x"]]
  expect story_by_area(after, "a x=Clean b") == [["add x", "remove y"]]
}

test "a node that lost or gained a key is removed, and another is added" {
  expect story_by_area("a x=Clean b", "a #0=Clean b") == [[`add "Clean"#0`, "remove x"]]
  expect story_by_area("a #0=Clean b", "a x=Clean b") == [["add x", `remove "Clean"#0`]]
}

test "no changed key is guessed if either node has a second match" {
  expect story_by_area("a x=Job b", "a y=Job b, a z=Job b") == [["split x into y and z"]]
  expect story_by_area("a y=Job b, a z=Job b", "a x=Job b") == [["merge y and z into x"]]
  expect changed("v=Job, w=Job, x=Job", each("y=Job", "y=Job, z=Job")) == []
}

test "a twin that kept its key is no second match" {
  expect story_by_area("a x=Job b, a z=Job b", "a y=Job b, a z=Job b") == [["change key x to y"]]
}

test "a changed key comes before any other move" {
  expect story_by_area("a x=Job b", "a y=Job b, a z=Log b") == [["change key x to y", "add z"]]
  expect story_by_area("a x=Job b, a b", "a y=Job b")
    == [["change key x to y", "disconnect a -> b"]]
}

test "a keyless other end is only the same if it's paired" {
  expect changed("x=A #0=End, p=B #1=End", "y=A #0=End, q=B #1=End") == []
}

test "a whole pipeline can get a new prefix, and each edge goes with its source" {
  patch = compare(draw("a=Read b=Clean -ok c=Save"), draw("v2a=Read v2b=Clean -ok v2c=Save"))
  [area] = patch.areas else panic("there's one area")
  expect "{area}" == "change key a to v2a\nchange key b to v2b\nchange key c to v2c"
  expect area.changes[1].edits.map(step => "{step}")
    == [`- b "Clean"`, "- b -[ok]-> c", `+ v2b "Clean"`, "+ v2b -[ok]-> v2c"]
}

test "other ends with different keys need one label, which no other node of either graph has" {
  (one, other) = each(
    ("p=Read x=X", "q=Load y=X"),
    ("p=Read x=X", "#0=Read y=X"),
    ("p=Read x=X", "q=Read y=X, r=Read"),
    ("p=Read x=X", "q=Read y=X, #0=Read"),
    ("p=Read x=X, r", "q=Read y=X, r=Read"),
  )
  expect not changed(one, other).has("x to y") and not changed(other, one).has("y to x")
}

test "under a new prefix, the neighbors of nodes that share a label aren't recognized" {
  expect changed("a=Read b=Job c=Check d=Job", "p=Read q=Job r=Check s=Job") == ["b to q", "d to s"]
}

test "an other end with a new key and a unique label is the same, even if its own edges changed" {
  expect story_by_area("a p=Read x=X", "a -ok q=Read y=X")
    == [["change key x to y", "add q", "remove p"]]
}

test "an edge that moved to or from a node that stays isn't hidden, though a label moved too" {
  (one, other) =
    each(("p=Read x=X, q=Load", "p=Load, q=Read y=X"), ("p=Read x=X", "p=Load, q=Read y=X"))
  expect changed(one, other) == [] and changed(other, one) == []
}

test "an edge that stayed is the same, though its other end's label moved" {
  expect changed("p=Read x=X, q=Load", "p=Load y=X, q=Read") == ["x to y"]
}

test "odd keys are quoted" {
  var after = draw("")
  after.add(:key("#0\n"), "Note")
  expect "{compare(draw("=Note"), after).areas[0]}" == `change key "" to "#0\n"`
}

test "the old key and the new are still different nodes" {
  patch = compare(draw("a x=Clean"), draw("a y=Clean"), "a x y".words().map(id))
  expect patch.id_after(id("x")) == id("x")
  expect "{patch}".lines()[1..]
    == ["  change key x to y", "gained a path from a to y", "lost every path from a to x"]
}

test "a patch that was stored before this move existed still opens" {
  patch = json.decode<Patch>(concat([
    `{"areas":[{"changes":[{"move":{"add_node":{"key":"y"}},`,
    `"edits":[{"add_node":{"id":{"key":"y"},"label":"Clean"}},`,
    `{"add_edge":{"from":{"key":"a"},"to":{"key":"y"},"label":""}}]},`,
    `{"move":{"remove_node":{"key":"x"}},`,
    `"edits":[{"remove_node":{"id":{"key":"x"},"label":"Clean"}},`,
    `{"remove_edge":{"from":{"key":"a"},"to":{"key":"x"},"label":""}}]}],`,
    `"nodes":[[{"key":"y"},"Clean"],[{"key":"a"},"a"],[{"key":"x"},"Clean"]],"surroundings":[]}],`,
    `"connections":{"gained":[],"lost":[]},"numbering":[]}`,
  ]))
  expect "{patch}" == "area 1\n  add y\n  remove x"
  expect patch.apply(draw("a x=Clean")) == draw("a y=Clean")
}
