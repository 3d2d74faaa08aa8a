import ../../graphdiff { compare }
import ../../tests/helpers/drawing { draw, id }
import ../../tests/helpers/generators { Versions }

test "both sides get the base's numbers, and new nodes get numbers of their own" {
  fork = Fork(draw("a #0=End, b"), draw("a #1=End, b #0=Log"), draw("a #5=End, b #2=Note"))
  expect fork.ours.graph == draw("a #0=End, b #2=Log")
  expect fork.theirs.graph == draw("a #0=End, b #1=Note")
  expect fork.theirs.numbering.translate(id("#2")) == id("#1")
  expect "{fork.theirs.areas[0]}" == `add "Note"#1`
}

test "a new node doesn't get the number of one that both sides removed" {
  fork = Fork(draw("a, b, #0=Old"), draw("a #1=Log, b"), draw("a, b #1=Note"))
  expect fork.theirs.graph == draw("a, b #2=Note")
}

test "a shared node has one number" {
  fork = Fork(draw("a b"), draw("a #0=Check b"), draw("a #7=Check b"))
  expect fork.ours.areas == fork.theirs.areas
}

test "a side that equals the base has no areas, even with a tie" {
  tied = draw("a #0=End, a #1=End")
  fork = Fork(tied, tied, draw("a #0=End, a #2=End"))
  expect fork.ours.areas == [] and fork.ours.graph == tied and fork.theirs.areas.size == 1
}

test "their areas are those of a comparison, renumbered in every kind of move" {
  (base, theirs) = Versions.seeded(u32(each(0..400))).graphs()
  if base == theirs { return }
  patch = compare(base, theirs)

  // Ours takes the number of each of their new nodes.
  var ours = copy base
  for step in patch.edits() {
    if step is :add_node(node) { ours.add(node.id, "Ours") }
  }

  branch = Fork(base, ours, theirs).theirs
  expect branch.areas.size == patch.areas.size
  var graph = base
  for at, area in branch.areas {
    graph = area.apply(graph)
    expect area.changes.map(change => change.move.in_words(id => "{id}"))
      == patch.areas[at].changes.map(change => change.move.in_words(id => {
        own = patch.id_after(id) else return "{id}"
        "{branch.numbering.translate(own) else panic("it's their node")}"
      }))
  }

  expect graph == branch.graph
}
