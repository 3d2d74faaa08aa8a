// Checks changed keys against a slow, plain model of README.md's rules, which tries every pair of
// nodes, and checks the rules that NOTES.md has for them.

import graphdiff { Edge, Graph, Id, Patch, compare }
import ./helpers/generators { Versions }
import ./helpers/patches { patch_ids, touched }
import ./helpers/rebuilding { with_ids }

// The graphs use the same id for the same node.
data Model { before: Graph, after: Graph }

fn Model.new(before: Graph, after: Graph, patch: Patch) -> Model {
  in_patch = patch_ids(patch, before)
  Model { before, after: with_ids(after, id => in_patch[id]) }
}

fn Model.changed_keys(self) -> Map<Id, Id> {
  matches = @before.nodes.keys()
    .flat_map(from => @after.nodes.keys().map(to => (from, to)))
    .filter(((from, to)) => @are_namesakes(from, to) and @have_same_edges(from, to))
  Map.of_pairs(
    matches.filter(pair => matches.count(rival => rival.0 == pair.0 or rival.1 == pair.1) == 1)
  )
}

fn Model.are_namesakes(self, from: Id, to: Id) -> Bool {
  (from, to) is (:key(_), :key(_))
    and not @after.nodes.has(from)
    and not @before.nodes.has(to)
    and @before.nodes[from] == @after.nodes[to]
}

fn Model.have_same_edges(self, from: Id, to: Id) -> Bool {
  (had, has) = (links(@before, from), links(@after, to))
  had.all(one => has.any(other => @is_same(one, other)))
    and has.all(other => had.any(one => @is_same(one, other)))
}

data Link { way: Text, end: Id, label: Text }

fn links(graph: Graph, id: Id) -> List<Link> {
  graph.edges.filter(edge => edge.from == id or edge.to == id).map(edge => Link {
    way: if edge.from == edge.to { "loop" } else if edge.from == id { "out" } else { "in" },
    end: if edge.from == id { edge.to } else { edge.from },
    label: edge.label,
  })
}

fn Model.is_same(self, one: Link, other: Link) -> Bool {
  if one.way != other.way or one.label != other.label { return false }
  if one.way == "loop" or one.end == other.end { return true }
  labels = @before.nodes.values() + @after.nodes.values()
  @are_namesakes(one.end, other.end) and labels.count(label => label == @before.nodes[one.end]) == 2
}

fn new_keys(patch: Patch) -> Map<Id, Id> {
  var found = Map<Id, Id>()
  for area in patch.areas {
    for change in area.changes {
      if change.move is :change_key(keys) {
        expect found.put(:key(keys.from), :key(keys.to)) is none
      }
    }
  }

  found
}

// Reads a node as the patch's words lead a user to. One that's told as removed or added only has
// its label to go by.
fn as_read(graph: Graph, id: Id, told: fn(Id) -> Id?) -> (Text, List<Text>) {
  edges = links(graph, id).map(link => {
    end = if told(link.end) is some(same) { "node {same}" } else { "some {graph.nodes[link.end]}" }
    "{link.way} {link.label} {end}"
  })

  (graph.nodes[id], edges.sorted())
}

fn Model.expect_nothing_hidden(self, found: Map<Id, Id>) {
  for from, to in found {
    expect as_read(@before, from, id => if @after.nodes.has(id) { id } else { found.get(id) })
      == as_read(@after, to, id => if @before.nodes.has(id) or found.values().has(id) {
        id
      } else {
        none
      })
  }
}

fn expect_no_other_move_touches(ids: Set<Id>, patch: Patch) {
  for area in patch.areas {
    for change in area.changes.filter(change => change.move is not :change_key(_)) {
      expect not ids.has_any(Set.of(touched(change.edits)))
    }
  }
}

// Returns how many keys changed.
fn expect_plain_keys(versions: Versions) -> ignorable Int {
  (before, after) = versions.graphs()
  patch = compare(before, after)
  (model, found) = (Model(before, after, patch), new_keys(patch))
  expect found == model.changed_keys()
  model.expect_nothing_hidden(found)
  expect_no_other_move_touches(Set.of(found.keys() + found.values()), patch)
  expect new_keys(compare(after, before)) == Map.of_pairs(found.map((from, to) => (to, from)))
  found.size
}

test "changed keys are the plain model's, hide nothing, and reverse" (versions: Versions) {
  expect_plain_keys(versions)
}

test "changed keys are the plain model's, on a long run of graphs in which many change" {
  var count = 0
  for seed in 0..2000 { count += expect_plain_keys(:rekeyed(u32(seed))) }
  expect count > 1000
}
