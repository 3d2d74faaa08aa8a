import ../../tests/helpers/drawing { draw }
import ../moves/find_changes { find_changes }

fn areas_between(first: Str, second: Str) -> List<Area> {
  (before, after) = (draw(first), draw(second))
  divide(find_changes(before, after), before, after)
}

test "changes that touch the same node are in one area" {
  areas = areas_between("a, b, c, d", "a=A, d=D, a b, b c, c d")
  expect areas.size == 1 and areas[0].changes.size == 5
  expect areas[0].nodes.get(:key("a")) == "a"
}

test "an edge that didn't change doesn't join two areas" {
  areas = areas_between("a b #0=End", "a=A b #0=End #0")
  expect areas.map(area => "{area}") == [`rename a to "A"`, `connect "End"#0 -> "End"#0`]
}

test "areas can be applied alone, and in either order" {
  before = draw("a b, c d")
  [first, second] = areas_between("a b, c d", "a, b, c d=D") else panic("there are two areas")
  expect first.apply(before) == draw("a b, c d=D")
  expect second.apply(before) == draw("a, b, c d")
  expect first.apply(second.apply(before)) == second.apply(first.apply(before))
}

test "a keyless node is confirmed by its label, and a keyed one by its key alone" {
  area = areas_between("a, #0=Keep, #1=Drop", "a #0=Keep, #1=Drop")[0]
  expect area.apply(draw("a, #0=Drop, #1=Keep")) fails :wrong_node(Node { label: "Keep", .. })
  expect area.apply(draw("a=A, #0=Keep")) == draw("a=A #0=Keep")
}
