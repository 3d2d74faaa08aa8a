// Checks combining against a slow, plain model of README.md's rules, which tries every pair of
// areas.

import graphdiff {
  Additions, Change, Combination, Connection, Connections, Edge, Edit, Graph, Id, Node, Reason,
  Side, combine, compare,
}
import random
import ./helpers/combinations { settled }
import ./helpers/generators { Forked }
import ./helpers/plain_paths { ends_of_paths }
import ./helpers/rebuilding { with_ids }

// A side's areas as lists of changes, and the combined id of each node.
data Version { graph: Graph, areas: List<List<PlainChange>>, ids: Map<Id, Id> }
data PlainChange { edits: List<Edit>, placed: List<Id> }

// The side in the combined ids. Any numbers would do for new nodes, so those are `found`'s.
fn version(base: Graph, own: Graph, found: Combination, side: Side) -> Version {
  if own == base {
    return Version { graph: base, areas: [], ids: Map.of(base.nodes.keys(), id => (id, id)) }
  }

  won = settled(found, side)
  patch = compare(base, own)
  var from_patch = Map.of(base.nodes.keys(), id => (id, id)), ids = Map<Id, Id>()
  for step in patch.edits() {
    if step is :add_node(node) {
      id = won.id_of(side, patch.id_after(node.id) else panic("it's new")) else panic("it's taken")
      expect not base.nodes.has(id)
        and (id == node.id or (id, node.id) is (:keyless(_), :keyless(_)))
      from_patch[node.id] = id
    }
  }

  for id, combined in from_patch {
    if patch.id_after(id) is some(its) and own.nodes.has(its) { ids[its] = combined }
  }

  areas = patch.areas.map(area => area.changes.map(change => PlainChange {
    edits: change.edits.map(step => moved(step, from_patch)),
    placed: placed(change).map(id => from_patch[id]),
  }))

  Version { graph: with_ids(own, id => ids[id]), areas, ids }
}

fn placed(change: Change) -> List<Id> {
  if change.move is :splice(detour) { return detour.nodes }
  if change.move is not :change_key(_) | :split(_) | :merge(_) { return [] }
  change.edits.filter_map(step => if step is :add_node(node) { node.id } else { none })
}

fn moved(step: Edit, ids: Map<Id, Id>) -> Edit {
  match step {
    :add_node(node) => :add_node(Node { ..node, id: ids[node.id] })
    :add_edge(edge) => :add_edge(Edge { ..edge, from: ids[edge.from], to: ids[edge.to] })
    else => step
  }
}

data Work { side: Side, changes: List<PlainChange>, edits: Set<Edit> }
data Model { base: Graph, ours: Version, theirs: Version, works: List<Work> }

fn Model.new(base: Graph, ours: Version, theirs: Version) -> Model {
  var works = List<Work>()
  for (side, own) in [(Side.ours, ours), (Side.theirs, theirs)] {
    for changes in own.areas {
      works.push(Work { side, changes, edits: Set.of(changes.flat_map(change => change.edits)) })
    }
  }

  Model { base, ours, theirs, works }
}

fn Model.is_new(self, id: Id) -> Bool { id is :keyless(_) and not @base.nodes.has(id) }

// Each edge's direction, other end and label. A self-loop has no other end.
fn links(graph: Graph, id: Id) -> Set<(Bool, Id?, Text)> {
  var found = Set<(Bool, Id?, Text)>()
  for edge in graph.edges {
    if edge.from == id and edge.to == id {
      found.add((true, none, edge.label))
    } else if edge.from == id {
      found.add((true, edge.to, edge.label))
    } else if edge.to == id {
      found.add((false, edge.from, edge.label))
    }
  }

  found
}

fn Model.shared(self) -> Set<(Id, Id)> {
  (ours, theirs) = (@ours.graph, @theirs.graph)
  var matches = Set<(Id, Id)>()
  for one, label in ours.nodes.filter((id, _) => @is_new(id)) {
    for other, _ in theirs.nodes.filter((id, its) => @is_new(id) and its == label) {
      (ones, others) = (links(ours, one), links(theirs, other))
      if ones == others and not ones.any(link => link.1 is some(id) and @is_new(id)) {
        matches.add((one, other))
      }
    }
  }

  matches.filter(pair => matches.count(rival => rival.0 == pair.0 or rival.1 == pair.1) == 1)
}

fn Model.unshared(self, work: Work, label: Str) -> List<Id> {
  work.edits
    .filter_map(step => if step is :add_node(node) and node.label == label {
      node.id
    } else {
      none
    })
    .filter(id => @is_new(id) and @ours.graph.nodes.has(id) != @theirs.graph.nodes.has(id))
}

fn Model.differ_on(self, removed: Id) -> Bool {
  (ours, theirs) = (@stand_ins(@ours.graph, removed), @stand_ins(@theirs.graph, removed))
  ours.size + theirs.size > 0 and not ours.any(id => theirs.has(id))
}

fn Model.stand_ins(self, side: Graph, removed: Id) -> List<Id> {
  kept = @base.nodes.keys().filter(id => side.nodes.has(id))
  had = neighbors(@base, removed, kept)
  side.nodes.keys().filter(id => {
    not @base.nodes.has(id) and had.size > 0 and neighbors(side, id, kept) == had
  })
}

fn neighbors(graph: Graph, id: Id, among: [Id]) -> Set<(Bool, Id?)> {
  Set.of(links(graph, id).map(link => (link.0, link.1)))
    .filter(link => link.1 is some(other) and among.has(other))
}

// The reasons for which these two clash that start from one of the first's edits.
fn Model.reasons(self, one: Work, other: Work) -> List<Reason> {
  var found = List<Reason>()
  for change in one.changes {
    adds_more =
      change.edits.any(step => step is :add_node(_) | :add_edge(_) and not other.edits.has(step))
    for step in change.edits {
      for rival in other.edits {
        reason: Reason? = match (step, rival) {
          (:add_node(a), :add_node(b)) if one.side is :ours and a.id == b.id and a != b =>
            :different_labels(a.id, a.label, b.label)
          (:rename_node(a), :rename_node(b)) if one.side is :ours and a.id == b.id and a != b =>
            :different_labels(a.id, a.to, b.to)
          (:remove_node(a), :rename_node(b)) if a.id == b.id => :removed_and_renamed(a.id, one.side)
          (:remove_node(a), :add_edge(b)) if a.id == b.from or a.id == b.to =>
            :removed_and_connected(a.id, one.side, b)
          (:remove_node(a), :remove_node(b)) if a == b and (adds_more or @differ_on(a.id)) =>
            :node_replaced(a.id)
          (:remove_edge(a), :remove_edge(b)) if a == b and adds_more => :edge_replaced(a)
          else => none
        }

        if reason is some(its) { found.push(its) }
      }
    }
  }

  if one.side is :ours { found + @alike(one, other) + places(one, other) } else { found }
}

fn places(ours: Work, theirs: Work) -> List<Reason> {
  var found = List<Reason>()
  for one in ours.changes {
    for other in theirs.changes {
      if one.edits.any(step => step is :add_edge(_) and not theirs.edits.has(step))
          and other.edits.any(step => step is :add_edge(_) and not ours.edits.has(step)) {
        for id in one.placed {
          if other.placed.has(id) { found.push(:different_places(id)) }
        }
      }
    }
  }

  found
}

fn Model.alike(self, ours: Work, theirs: Work) -> List<Reason> {
  var found = List<Reason>()
  for label in Set.of(@ours.graph.nodes.values()) {
    (our_ids, their_ids) = (@unshared(ours, label), @unshared(theirs, label))
    for neighbor, _ in @ours.graph.nodes {
      for is_after in [true, false] {
        added = Additions {
          label,
          ours: beside(@ours.graph, neighbor, is_after, our_ids),
          theirs: beside(@theirs.graph, neighbor, is_after, their_ids),
        }

        if added.ours.is_empty() or added.theirs.is_empty() { continue }
        found.push(
          if is_after { :alike_after(neighbor, added) } else { :alike_before(neighbor, added) }
        )
      }
    }
  }

  found
}

fn beside(graph: Graph, neighbor: Id, is_after: Bool, ids: [Id]) -> List<Id> {
  by_number(
    ids.filter(id => links(graph, id).any(link => link.0 != is_after and link.1 == neighbor))
  )
}

fn by_number(ids: [Id]) -> List<Id> {
  ids.sorted_by(id => if id is :keyless(number) { number } else { panic("it's keyless") })
}

// Each reason, with the positions of the works that clash for it.
fn Model.all_reasons(self) -> Map<Reason, Set<Int>> {
  var found = Map<Reason, Set<Int>>()
  for i, one in @works {
    for j, other in @works {
      if one.side == other.side { continue }
      for reason in @reasons(one, other) { found.get_or_insert(reason, Set()).extend([i, j]) }
    }
  }

  for label in Set.of(@base.nodes.values()) {
    removed = @base.nodes
      .filter((id, its) => {
        id is :keyless(_)
          and its == label
          and not @ours.graph.nodes.has(id)
          and not @theirs.graph.nodes.has(id)
      })
      .keys()
    var members = Set<Int>(), ours = List<Id>(), theirs = List<Id>()
    for at, work in @works {
      new = @unshared(work, label)
      if new.size > 0 or removed.any(id => work.edits.has(:remove_node(Node { id, label }))) {
        members.add(at)
      }

      if work.side is :ours { ours += new } else { theirs += new }
    }

    if removed.size > 0 and ours.size + theirs.size > 0 {
      added = Additions { label, ours: by_number(ours), theirs: by_number(theirs) }
      found[:alike_replaced(by_number(removed), added)] = members
    }
  }

  found
}

fn spread(start: Set<Int>, reasons: Map<Reason, Set<Int>>) -> Set<Int> {
  var reached = start
  for _ in 0..reasons.size {
    for _, members in reasons {
      if reached.has_any(members) { reached.add_all(members) }
    }
  }

  reached
}

fn Model.expect_outcome(self, found: Combination, taken: Set<Int>, watched: [Id]) {
  var nodes = copy @base.nodes, edges = copy @base.edges
  for step in Set.of(taken.keys().flat_map(at => @works[at].edits.keys())) {
    expect match step {
      :add_node(node) => nodes.put(node.id, node.label) is none
      :remove_node(node) => nodes.swap_remove(node.id) == node.label
      :rename_node(rename) => nodes.put(rename.id, rename.to) == rename.from
      :add_edge(edge) => edges.add(edge)
      :remove_edge(edge) => edges.swap_remove(edge)
    }
  }

  expect found.graph == Graph.of(nodes, edges)
  for (side, own) in [(Side.ours, @ours), (Side.theirs, @theirs)] {
    for id, combined in own.ids {
      expect found.id_of(side, id) == if nodes.has(combined) { combined } else { none }
    }
  }

  var surprises = Connections {}
  for from in watched {
    ends = [found.graph, @ours.graph, @theirs.graph].map(graph => ends_of_paths(graph, from))
    for to in watched {
      has = ends.map(reached => reached.has(to))
      if has == [true, false, false] { surprises.gained.push(Connection { from, to }) }
      if has == [false, true, true] { surprises.lost.push(Connection { from, to }) }
    }
  }

  expect found.surprises() == surprises
}

// Settles the clashes in a random order, for random sides, and checks each result.
fn expect_plain_combination(forked: Forked, seed: u32) {
  (base, ours, theirs) = forked.graphs()
  var rng = random.new(seed)
  keys = (ours.nodes.keys() + theirs.nodes.keys()).filter(id => id is :key(_))
  var watched = Set.of(base.nodes.keys() + keys).keys()
  rng.shuffle(edit watched)
  watched.truncate(8)
  var found = combine(base, ours, theirs, watched)
  model = Model(base, version(base, ours, found, :ours), version(base, theirs, found, :theirs))
  in_both = model.ours.graph.nodes.keys()
    .filter(id => model.is_new(id) and model.theirs.graph.nodes.has(id))
  if ours == theirs {
    expect model.ours.ids == model.theirs.ids
  } else {
    expect model.shared() == Set.of(in_both.map(id => (id, id)))
  }

  reasons = model.all_reasons()
  listed = found.clashes.flat_map(clash => clash.reasons)
  expect Set.of(listed) == Set.of(reasons.keys()) and listed.size == reasons.size
  expect found.clashes.map(clash => clash.number)
    == List.filled_by(found.clashes.size, at => at + 1)
  var taken = Set.of(List.filled_by(model.works.size, at => at))
  for _, members in reasons { taken.remove_all(members) }
  model.expect_outcome(found, taken, watched)

  var open = copy found.clashes
  while open.size > 0 {
    clash = open.remove(rng.below(open.size))
    members = spread(reasons[clash.reasons[0]], reasons)
    expect Set.of(clash.reasons) == Set.of(reasons.filter((_, its) => members.has_any(its)).keys())
    for side in Side.all {
      works = members.keys().sorted().map(at => model.works[at]).filter(work => work.side == side)
      expect clash.areas(side).map(area => area.changes.map(change => change.edits))
        == works.map(work => work.changes.map(change => change.edits))
    }

    winner = Side.all[rng.below(2)]
    found = found.settle(clash.number, winner)
    taken.add_all(members.filter(at => model.works[at].side == winner))
    expect found.clashes == open
    model.expect_outcome(found, taken, watched)
  }
}

test "combining and settling give what the plain model does" (forked: Forked, seed: u32) {
  expect_plain_combination(forked, seed)
}

test "combining and settling match the plain model, on a long run of graphs" {
  seed = u32(each(0..1000))
  expect_plain_combination(:seeded(seed), seed)
}

test "combining and settling match the plain model, on a long run of graphs with larger moves" {
  seed = u32(each(0..1000))
  expect_plain_combination(:reworked(seed), seed)
}
