// Divides changes into connected areas.

import graph { UnionFind }
import json { Json }
import ../changes { Change, KeyChange, tells_key, times_told }
import ../edits { Conflict, Edit, all_fit, are_independent, edited, is_outcome }
import ../network { Graph, Id, Node }
import ../wording { quoted }
import ./look_alikes { Census, Surroundings }

// Changes that are linked by the nodes that they touch. No node is in two areas of a patch.
//
// `nodes` has each touched node's label in the first graph, or for a new node, in the second.
// `surroundings` has those that are keyless nodes of the first graph, unless the patch was stored
// by a version that didn't record them.
pub data Area {
  changes: List<Change>,
  nodes: Map<Id, Text>,
  surroundings: Map<Id, Surroundings> = Map(),
}

pub Area is Json

// How many of the areas' edits are this one.
pub spec fn times_listed(step: Edit, areas: [Area]) -> Int {
  areas.sum(area => times_told(step, area.changes))
}

pub spec fn lists_key(keys: KeyChange, areas: [Area]) -> Bool {
  any area in areas { tells_key(keys, area.changes) }
}

// Each area lists all the nodes that its edits touch, and no two areas list the same node.
pub spec fn are_apart(areas: [Area]) -> Bool {
  (every area in areas { area.lists_its_nodes() }) and every j in 0..areas.size {
    every i in 0..j {
      every id: Id { not (areas[i].nodes.has(id) and areas[j].nodes.has(id)) }
    }
  }
}

spec fn Area.lists_its_nodes(self) -> Bool {
  every change in @changes {
    every id: Id {
      if touches(change.edits, id) { @nodes.has(id) }
    }
  }
}

spec fn touches(steps: [Edit], id: Id) -> Bool {
  any step in steps { step.ends().0 == id or step.ends().1 == id }
}

pub fn divide(changes: [Change], before: Graph, after: Graph) -> List<Area> {
  claim every step: Edit { times_listed(step, result) == times_told(step, changes) }
  claim every area in result { agree(area.nodes, before) }
  claim every area in result { area.remembers(before, after) }
  claim are_apart(result)
  claim every keys: KeyChange { lists_key(keys, result) == tells_key(keys, changes) }

  area_numbers = number_areas(changes)
  census = Census(before, area_numbers.keys())
  var areas = Map<Int, Area>()
  for at, change in changes {
    invariant every step: Edit {
      times_listed(step, areas.values()) == times_told(step, changes[..at])
    }

    invariant every keys: KeyChange {
      lists_key(keys, areas.values()) == tells_key(keys, changes[..at])
    }

    invariant every _, area in areas { agree(area.nodes, before) }
    invariant every _, area in areas { area.lists_its_nodes() }
    invariant every own, area in areas {
      every id: Id {
        if area.nodes.has(id) { area_numbers.get(id) == own }
      }
    }

    number = area_numbers[change.edits[0].ends().0]
    edit area = areas.get_or_insert(number, Area { changes: [], nodes: Map() })
    area.changes.push(change)
    note_labels(edit area.nodes, change, before, after)
  }

  var divided = areas.values()
  for edit area in divided {
    area.surroundings = surroundings_of(area.nodes, census, after)
  }

  divided
}

fn surroundings_of(nodes: Map<Id, Text>, before: Census, after: Graph) -> Map<Id, Surroundings> {
  claim are_recorded(result, nodes, before.graph, after)

  var found = Map<Id, Surroundings>()
  for id, _ in nodes {
    if id is :keyless(_) and before.graph.nodes.has(id) {
      found[id] = Surroundings(id, before, after)
    }
  }

  found
}

pub spec fn Area.remembers(self, before: Graph, after: Graph) -> Bool {
  are_recorded(@surroundings, @nodes, before, after)
}

// Just the keyless nodes of the first graph have surroundings, and those are true.
spec fn are_recorded(
  surroundings: Map<Id, Surroundings>,
  nodes: Map<Id, Text>,
  before: Graph,
  after: Graph,
) -> Bool {
  (every id: Id {
    surroundings.has(id) == (nodes.has(id) and id is :keyless(_) and before.nodes.has(id))
  }) and every id, known in surroundings { known.are_of(id, before, after) }
}

// Gives each touched node a number, which it shares with just the nodes of its area.
fn number_areas(changes: [Change]) -> Map<Id, Int> {
  claim every change in changes {
    every one: Id {
      every other: Id {
        if touches(change.edits, one) and touches(change.edits, other) {
          result.get(one) == result.get(other)
        }
      }
    }
  }

  var first_changes = Map<Id, Int>(), linked = UnionFind()
  for at, change in changes {
    invariant every done in 0..at { are_linked(changes[done].edits, done, first_changes, linked) }

    for count, step in change.edits {
      invariant every done in 0..at { are_linked(changes[done].edits, done, first_changes, linked) }
      invariant are_linked(change.edits[..count], at, first_changes, linked)

      (from, to) = step.ends()
      _ = linked.union(at, first_changes.get_or_insert(from, at))
      _ = linked.union(at, first_changes.get_or_insert(to, at))
    }
  }

  spec sets = linked
  var numbers = Map<Id, Int>()
  for id, first_change in first_changes {
    invariant linked.has_same_roots(sets)
    invariant every done: Id {
      numbers.get(done)
        == if first_changes.get(done) is some(first) and not _rest.has(done) {
          sets.smallest_in_set(first)
        } else {
          none
        }
    }

    numbers[id] = linked.find(first_change)
  }

  numbers
}

// The change at `at` is linked with the first change to touch each node of these edits.
spec fn are_linked(steps: [Edit], at: Int, first_changes: Map<Id, Int>, linked: UnionFind) -> Bool {
  every id: Id {
    if touches(steps, id) {
      first_changes.get(id) is some(first)
        and linked.smallest_in_set(first) == linked.smallest_in_set(at)
    }
  }
}

fn note_labels(edit labels: Map<Id, Text>, change: Change, before: Graph, after: Graph) {
  claim if agree(old labels, before) { agree(labels, before) }
  claim every id: Id {
    labels.has(id) == ((old labels).has(id) or touches(change.edits, id))
  }

  for step in change.edits {
    (from, to) = step.ends()
    for id in [from, to] { labels[id] = before.nodes.get(id) else after.nodes[id] }
  }
}

pub spec fn agree(labels: Map<Id, Text>, graph: Graph) -> Bool {
  every id, label in labels { not graph.nodes.has(id) or graph.nodes.get(id) == label }
}

// Makes just this area's changes. Keyless nodes keep the patch's numbers, so any other areas can be
// applied to the result, in any order.
pub fn Area.apply(self, graph: Graph) -> Graph fails Conflict {
  claim if are_independent(@edits()) {
    succeeds == (@recognizes(graph) and all_fit(@edits(), graph) and @tells_apart(graph))
  }

  claim if succeeds { is_outcome(@edits(), graph, result) }

  @check_keyless_nodes(graph)
  changed = edited(graph, @edits())
  @check_look_alikes(Census(graph, @surroundings.keys()))
  changed
}

// This area's raw differences.
pub fn Area.edits(self) -> Set<Edit> {
  claim every step: Edit { result.has(step) == (times_told(step, @changes) > 0) }

  var steps = Set<Edit>()
  for change in @changes { steps.extend(change.edits) }

  steps
}

pub fn edits_of(areas: [Area]) -> Set<Edit> {
  claim every step: Edit { result.has(step) == (times_listed(step, areas) > 0) }

  var steps = Set<Edit>()
  for area in areas { steps.add_all(area.edits()) }

  steps
}

// No keyless node that the area touches has another label in this graph.
pub spec fn Area.recognizes(self, graph: Graph) -> Bool {
  every id, label in @nodes {
    id is :key(_) or not graph.nodes.has(id) or graph.nodes.get(id) == label
  }
}

// A number is a weak name, so a label has to confirm it. Otherwise an edge could be attached to the
// wrong node of a graph that was numbered differently.
internal fn Area.check_keyless_nodes(self, graph: Graph) fails Conflict {
  claim if @recognizes(graph) { succeeds } else { fails :wrong_node(_) }

  for id, label in @nodes {
    if id is :keyless(_) and graph.nodes.get(id) is some(found) and found != label {
      fail :wrong_node(Node { id, label })
    }
  }
}

// Each look-alike that the area touches has its old edges in this graph.
pub spec fn Area.tells_apart(self, graph: Graph) -> Bool {
  every id, known in @surroundings {
    if id is :keyless(_) and @nodes.has(id) { known.fit(id, graph) }
  }
}

pub proof fn first_graph_fits(area: Area, before: Graph, after: Graph) {
  require area.remembers(before, after)

  claim area.tells_apart(before)
}

// A label can't confirm a node that shares it with another, so its edges have to. This check comes
// last, since any other conflict says more exactly what's wrong.
internal fn Area.check_look_alikes(self, census: Census) fails Conflict {
  proved require every id, _ in @surroundings { id is :key(_) or census.covers(id) }

  claim if @tells_apart(census.graph) { succeeds } else { fails :look_alike(_) }

  for id, label in @nodes {
    if id is :keyless(_)
        and @surroundings.get(id) is some(known)
        and not known.confirm(id, census) {
      fail :look_alike(Node { id, label })
    }
  }
}

// Puts one of this area's changes in words, such as `connect build -> "Report"#2`.
pub fn Area.describe(self, change: Change) -> Text { change.in_words(id => node_name(id, @nodes)) }

// A keyless node is called by its label as well as its number.
pub fn node_name(id: Id, labels: Map<Id, Text>) -> Text {
  if id is :keyless(_) and labels.get(id) is some(label) { "{quoted(label)}{id}" } else { "{id}" }
}

pub Area is Shown {
  fn text(self) -> Text { @changes.map(change => @describe(change)).join("\n") }
}
