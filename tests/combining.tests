// Examples of combining.

import graphdiff { Additions, Area, Combination, Edge, NotOpen, Side, combine }
import ./helpers/combinations { combined }
import ./helpers/drawing { draw, id }
import ./helpers/words { gained_and_lost }

fn words(areas: [Area]) -> List<Text> { areas.map(area => "{area}") }

const jobs = "s #0=Job, s #1=Job"

test "touching the same node is no clash" {
  found = combined("a b c", "a x b=B c", "a b=B y c")
  expect found.clashes == [] and found.graph == draw("a x b=B y c")
}

test "the base's keyless nodes keep its numbers, and a side's can be looked up" {
  found =
    combined("a #0=End, b #1=End, c", "a #1=End, b #0=End, c #1", "a #5=End, b #6=End, c #0=Note")
  expect found.clashes == [] and found.graph == draw("a #0=End, b #1=End, c #0, c #2=Note")
  expect found.id_of(:ours, id("#1")) == id("#0") and found.id_of(:theirs, id("#5")) == id("#0")
  expect found.id_of(:theirs, id("#0")) == id("#2") and found.id_of(:ours, id("a")) == id("a")
}

test "a node that was removed is absent, and so is one that the side never had" {
  found = combined("a, b #0=End", "a, b #3=End", "b x")
  expect found.graph == draw("b x")
  expect found.id_of(:ours, id(each("a", "#3", "#0", "x"))) is none
}

test "areas that clash are left out whole" {
  found = combined("a b, c d", "a x b=B, c d", "a y b, c d e")
  expect found.graph == draw("a b, c d e") and found.id_of(:ours, id("x")) is none
  [clash] = found.clashes else panic("there's one clash")
  expect clash.number == 1
  expect clash.reasons == [:edge_replaced(Edge { from: id("a"), to: id("b") })]
  expect words(clash.ours) == ["splice x into a -> b\nrename b to \"B\""]
  expect words(clash.theirs) == ["splice y into a -> b"]
}

test "clashes that share no area are separate" {
  found = combined("a, b c, d", "a=One, b, d", "a=Two, b c, d c")
  expect found.graph == draw("a, b c, d")
  expect found.clashes.map(clash => (clash.number, clash.reasons)) == [
    (1, [:different_labels(id("a"), "One", "Two")]),
    (2, [:removed_and_connected(id("c"), :ours, Edge { from: id("d"), to: id("c") })]),
  ]
}

test "areas that clash through another form one clash" {
  [clash] = combined("a, b", "a=A1 b=B1", "a=A2, b=B2").clashes else panic("there's one clash")
  expect (clash.ours.size, clash.theirs.size, clash.reasons.size) == (1, 2, 2)
}

test "a clash lists all of its reasons, in order" {
  found = combined("a b, c d", "a x=One b, c d", "a b, c x=Two d")
  expect found.graph == draw("a b, c d")
  expect found.clashes.map(clash => clash.reasons.map(reason => "{reason}"))
    == [[`ours labels x "One", and theirs "Two"`, "both place x, and differ on where"]]
}

test "clashes are numbered by their first reasons" {
  found = combined("a b, c d, z", "a x b, c d, z=One", "a b, c x d, z=Two")
  expect found.clashes.map(clash => (clash.number, clash.reasons))
    == [(1, [:different_labels(id("z"), "One", "Two")]), (2, [:different_places(id("x"))])]
  expect found.settle(1, :ours).settle(2, :theirs).graph == draw("a b, c x d, z=One")
}

test "a bypass clashes with a plain removal, and a smaller removal doesn't" {
  bypassed = combined("a x b", "a b", "a, b")
  expect bypassed.clashes.size == 1 and bypassed.graph == draw("a x b")
  cut = combined("a x b", "a, x b", "a, b")
  expect cut.clashes == [] and cut.graph == draw("a, b")
}

test "new keyless nodes are shared, are kept apart or clash" {
  shared = combined("a b", "a #0=Check b", "a #7=Check b")
  expect shared.clashes == [] and shared.graph == draw("a #0=Check b")
  expect shared.id_of(:theirs, id("#7")) == id("#0")
  apart = combined("a b", "a b #0=Log", "a b, a #0=Log")
  expect apart.clashes == [] and apart.graph == draw("a b #0=Log, a #1=Log")
  alike = combined("a b", "a b #0=Log", "a b -error #0=Log")
  expect alike.clashes.size == 1 and alike.graph == draw("a b")
  expect words(alike.clashes[0].ours + alike.clashes[0].theirs) == [`add "Log"#0`, `add "Log"#1`]
}

test "a tie clashes though untouched, unless a side is the base or the nodes have keys" {
  tied = combined("{jobs}, a, b", "{jobs}, a=A, b", "{jobs}, a, b=B")
  expect tied.graph == draw("{jobs}, a=A, b=B")
  added = Additions { label: "Job", ours: [id("#2"), id("#3")], theirs: [id("#4"), id("#5")] }
  expect tied.clashes.map(clash => clash.reasons) == [
    [
      :node_replaced(id("#0")),
      :node_replaced(id("#1")),
      :alike_after(id("s"), added),
      :alike_replaced([id("#0"), id("#1")], added),
    ],
  ]

  one_sided = combined("{jobs}, a, b", "{jobs}, a=A, b", "{jobs}, a, b")
  expect one_sided.clashes == [] and one_sided.graph == draw("s #2=Job, s #3=Job, a=A, b")

  keyed = "s x=Job, s y=Job"
  expect combined("{keyed}, a, b", "{keyed}, a=A, b", "{keyed}, a, b=B").clashes == []
}

test "empty graphs and extreme numbers combine" {
  expect combined("", "", "").graph == draw("")
  (low, high) = ("#{Int.min_value()}", "#{Int.max_value()}")
  expect combined("{low}=Old", "{high}=Old {low}=A", "{low}=Old {high}=B").graph
    == draw("{low}=Old #0=A, {low} {high}=B")
}

test "settling takes one side's areas whole, and leaves the old result as it was" {
  found = combined("a b, c d", "a x b=B, c d", "a y b, c d e")
  for_ours = found.settle(1, :ours)
  expect for_ours.graph == draw("a x b=B, c d e") and for_ours.clashes == []
  expect for_ours.id_of(:ours, id("x")) == id("x") and for_ours.id_of(:theirs, id("y")) is none
  expect found.settle(1, :theirs).graph == draw("a y b, c d e")
  expect found.graph == draw("a b, c d e") and found.clashes.size == 1
}

test "only an open clash can be settled" {
  found = combined("a b, c d", "a x b=B, c d", "a y b, c d e")
  side = each(Side.all)
  expect found.settle(2, side) fails NotOpen { number: 2 }
  expect found.settle(each(0, -1, Int.min_value()), side) fails NotOpen { .. }
  expect found.settle(1, :ours).settle(1, side) fails NotOpen { number: 1 }
  expect "{NotOpen { number: 2 }}" == "there is no open clash 2"
}

test "settling one clash leaves the others open, with their numbers" {
  found = combined("a, b c, d", "a=One, b, d", "a=Two, b c, d c")
  half = found.settle(1, :theirs)
  expect half.graph == draw("a=Two, b c, d") and half.clashes == [found.clashes[1]]
  whole = half.settle(2, :ours)
  expect whole.graph == draw("a=Two, b, d") and whole.clashes == []
  expect whole == found.settle(2, :ours).settle(1, :theirs)
}

test "a tie that's settled either way has its two nodes" {
  tied = combined("{jobs}, a, b", "{jobs}, a=A, b", "{jobs}, a, b=B")
  expect tied.settle(1, :ours).graph == draw("s #2=Job, s #3=Job, a=A, b=B")
  expect tied.settle(1, :theirs).graph == draw("s #4=Job, s #5=Job, a=A, b=B")
}

test "an edit of both sides is made once if either of its areas is taken" {
  found = combined("a, b", "a=One b=B", "a=Two, b=B")
  expect found.graph == draw("a, b=B")
  expect found.settle(1, :ours).graph == draw("a=One b=B")
  expect found.settle(1, :theirs).graph == draw("a=Two, b=B")
}

test "two harmless edits can make a loop, which is listed once and in watched order" {
  looped = combined("a, b", "a b", "b a", "a b")
  expect looped.clashes == [] and gained_and_lost(looped.surprises()) == (["a to a", "b to b"], [])
  expect gained_and_lost(combined("a, b", "a b", "b a", "b a b").surprises())
    == (["b to b", "a to a"], [])
}

test "two harmless edits can cut the last route" {
  cut = combined("s p t, s q t", "s p, s q t", "s p t, s q", "s t")
  expect cut.clashes == [] and gained_and_lost(cut.surprises()) == ([], ["s to t"])
}

test "any graph's keys can be watched, and the base's keyless nodes, and nothing else" {
  (base, ours, theirs) = ("a, #0=End, old", "x a, #1=End", "a #2=End y")
  expect gained_and_lost(combined(base, ours, theirs, "x y #0 old").surprises())
    == (["x to y", "x to #0"], [])
  expect combined(base, ours, theirs, "a #1") fails :unknown_node(:keyless(1))
  expect combined("s p t, s q t", "s p, s q t", "s p t, s q", "z") fails :unknown_node(:key("z"))
}

test "after settling, the surprises are those of the new graph" {
  found = combined("a, b, c", "a=One b, c", "a=Two, b c", "a c")
  expect gained_and_lost(found.surprises()) == ([], [])
    and gained_and_lost(found.settle(1, :theirs).surprises()) == ([], [])
  expect gained_and_lost(found.settle(1, :ours).surprises()) == (["a to c"], [])

  held_back = combined("a, b", "a=One b", "a=Two b", "a b")
  expect gained_and_lost(held_back.surprises()) == ([], ["a to b"])
  expect gained_and_lost(held_back.settle(1, each(Side.all)).surprises()) == ([], [])
}

test "changing one key in two ways is a clash, and the same way isn't" {
  found = combined("a x=Clean b", "a y=Clean b", "a z=Clean b")
  [clash] = found.clashes else panic("there's one clash")
  expect words(clash.ours + clash.theirs) == ["change key x to y", "change key x to z"]
  expect found.graph == draw("a x=Clean b")
  expect found.settle(1, :theirs).graph == draw("a z=Clean b")
  agreed = combined("a x=Clean b", "a y=Clean b", "a y=Clean b c")
  expect agreed.clashes == [] and agreed.graph == draw("a y=Clean b c")
}

test "a changed key clashes with removing, renaming or connecting that node" {
  theirs = each("a, b", "a x=Wash b", "a x=Clean b, x c")
  found = combined("a x=Clean b", "a y=Clean b", theirs)
  expect found.clashes.size == 1 and found.graph == draw("a x=Clean b")
  expect found.settle(1, :theirs).graph == draw(theirs)
}

test "both sides can give a pipeline the same prefix" {
  found = combined("a=A b=B c=C, d", "p=A q=B r=C, d", "p=A q=B r=C, d=D")
  expect found.clashes == [] and found.graph == draw("p=A q=B r=C, d=D")
}

test "the poor combinations among README.md's limits have no clash" {
  (base, ours, theirs, outcome) = each(
    ("s a=Job b=Job t", "s pa=Job pb=Job t", "s a=Job, b=Job t", "s pa=Job pb=Job t"),
    ("a x b, c", "a y b, y c", "a, b, c", "a y b, y c"),
    (
      "s #0=Step -one #1=Step -two #2=Step, z",
      "s #3=Step #0=Step -one #1=Step -two #2=Step, z",
      "s #0=Step -one #1=Step -two #2=Step, #1 z",
      "s #0=Step #1=Step -one #2=Step -two #4=Step, #1 z",
    ),
    (
      "a #0=End, a #1=End, b #1",
      "a #0=End, a #1=End, b",
      "#0=End, a #1=End, b #1",
      "a #2=End, a #3=End, b",
    ),
  )
  found = combined(base, ours, theirs)
  expect found.clashes == [] and found.graph == draw(outcome)
}
