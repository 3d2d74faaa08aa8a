// A patch mustn't mistake a keyless node for another that has the same label.

import graphdiff { Graph, Node, Patch, compare }
import json
import ./helpers/drawing { draw }
import ./helpers/generators { Versions }
import ./helpers/rebuilding { swapped }

const two_ends = "a #0=End, b #1=End, c"
const end_differs = `#0 "End" has a look-alike, and its edges differ from the first graph's`

test "a look-alike is refused if it has other edges" {
  patch = connecting_c(two_ends)
  graph = draw(each("a #1=End, b #0=End, c", "{two_ends}, z #0"))
  expect patch.areas.size == 1
  expect refusal(() => patch.apply(graph)) == end_differs
  expect refusal(() => patch.areas[0].apply(graph)) == end_differs
}

test "a look-alike is accepted if the graph changed elsewhere" {
  patch = connecting_c(two_ends)
  (graph, patched) = (draw("{two_ends}, b z"), draw("{two_ends}, b z, c #0"))
  expect patch.apply(graph) == patched and patch.areas[0].apply(graph) == patched
}

test "a look-alike is refused if a keyless neighbor has another label, by a stored patch too" {
  fresh = connecting_c("#2=Pay #0=End, #3=Refund #1=End, c")
  patch = each(fresh, json.decode<Patch>(json.encode(fresh)))
  expect refusal(() => patch.apply(draw("#3=Pay #1=End, #2=Refund #0=End, c"))) == end_differs
}

test "a node can become a look-alike in the graph that's patched" {
  patch = connecting_c("a #0=End, b, c")
  expect patch.areas.size == 1
  expect refusal(() => patch.areas[0].apply(draw("a #1=End, b #0=End, c"))) == end_differs
}

test "a node that's no look-alike may have other edges" {
  patch = connecting_c("a #0=End, b, c")
  (graph, patched) = (draw("a #0=End, b #0, c"), draw("a #0=End, b #0, c #0"))
  expect patch.apply(graph) == patched and patch.areas[0].apply(graph) == patched
}

test "another area may already have renamed a look-alike's neighbor" {
  (before, after) =
    (draw("a #2=Pay #0=End, b #1=End, c"), draw("a #2=Charge #0=End, b #1=End, c #0"))
  [first, second] = compare(before, after).areas else panic("there are two areas")
  expect second.apply(first.apply(before)) == after and first.apply(second.apply(before)) == after
}

test "look-alikes that were renumbered along with look-alike neighbors can still be mistaken" {
  reordered = "a #3=Log #1=End, b #2=Log #0=End, c"
  expect connecting_c("a #2=Log #0=End, b #3=Log #1=End, c").apply(draw(reordered))
    == draw("{reordered} #0")
}

test "only an area can mistake a look-alike whose neighbor is being renamed to another's label" {
  patch = compare(
    draw("a #2=Pay #0=End, b #3=Refund #1=End, c"),
    draw("a #2=Refund #0=End, b #3=Refund #1=End, c #0"),
  )
  reordered = "a #3=Pay #1=End, b #2=Refund #0=End, c"
  [connection, _] = patch.areas.sorted_by(area => "{area}") else panic("there are two areas")
  expect connection.apply(draw(reordered)) == draw("{reordered} #0")
  expect patch.apply(draw(reordered)) fails :wrong_node(_)
}

test "of several look-alikes with other edges, the first that the patch touches is named" {
  patch = compare(draw("{two_ends}, d"), draw("{two_ends} #1, d #0"))
  expect patch.apply(draw("a #1=End, b #0=End, c, d")) fails :look_alike(Node {
    id: :keyless(1),
    ..,
  })
}

test "a patch that was stored without its look-alikes' edges still opens, and checks labels" {
  edge = `{"from":{"key":"c"},"to":{"keyless":0},"label":""}`
  patch = json.decode<Patch>(concat([
    `{"areas":[{"changes":[{"move":{"connect":`,
    edge,
    `},"edits":[{"add_edge":`,
    edge,
    `}]}],`,
    `"nodes":[[{"key":"c"},"c"],[{"keyless":0},"End"]]}],`,
    `"connections":{"gained":[],"lost":[]},"numbering":[[0,0],[1,1]]}`,
  ]))
  paths = each(two_ends, "a #1=End, b #0=End, c")
  expect patch.apply(draw(paths)) == draw("{paths} #0")
  expect patch.areas[0].apply(draw(paths)) == draw("{paths} #0")
  expect patch.apply(draw("a #0=Log, b #1=End, c")) fails :wrong_node(_)
}

test "if a touched node has swapped numbers with another, the wrong one is never changed" (
  versions: Versions,
) {
  (before, after) = versions.graphs()
  patch = compare(before, after)
  keyless = before.nodes.keys().filter(id => id is :keyless(_))
  for area in patch.areas {
    for touched in keyless.filter(id => area.nodes.has(id)) {
      for other in keyless {
        // Swapping exact twins gives the same graph, so neither is the wrong one.
        graph = swapped(before, touched, other)
        if graph == before { continue }
        expect area.apply(graph) fails _
        expect patch.apply(graph) fails _
      }
    }
  }
}

// The patch that adds an edge from c to #0.
fn connecting_c(paths: Str) -> Patch { compare(draw(paths), draw("{paths}, c #0")) }

fn refusal<E: Shown>(apply: fn() -> Graph fails E) -> Text? {
  _ = apply() catch conflict { return "{conflict}" }
  none
}
