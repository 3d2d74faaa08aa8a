// Generates graphs, and versions of them.

import random
import ../../src/network { Edge, Graph, Id }
import ./drawing { draw, id }
import ./rebuilding { built_backwards, shifted, with_ids }

// Generated graphs draw on a few ids and labels, so that two of them have much in common.
pub const slot_count = 24

pub type Slot = Int where 0 <= it < slot_count
pub type Label = red | green | blue
pub type Stroke = node(Slot, Label) | edge(Slot, Slot, Bool) | erase(Slot) | cut(Slot, Slot)

pub fn slot_id(slot: Slot) -> Id {
  if slot % 3 == 0 { :key("k{slot}") } else { :keyless(slot) }
}

fn sketch(strokes: [Stroke]) -> Graph {
  var nodes = Map<Id, Text>(), edges = Set<Edge>()
  for stroke in strokes {
    match stroke {
      :node(slot, label) => nodes[slot_id(slot)] = label.name
      :edge(from, to, has_label) => {
        for slot in [from, to] { _ = nodes.get_or_insert(slot_id(slot), "red") }
        label = if has_label { "yes" } else { "" }
        edges.add(Edge { from: slot_id(from), to: slot_id(to), label })
      }
      :erase(slot) => {
        nodes.swap_remove(slot_id(slot))
        edges.retain(edge => edge.from != slot_id(slot) and edge.to != slot_id(slot))
      }
      :cut(from, to) => edges.retain(edge => edge.from != slot_id(from) or edge.to != slot_id(to))
    }
  }

  Graph.of(nodes, edges)
}

// Two versions of a graph, which share a history and then diverge. Generated lists tend to be
// short, so a seed can stand for longer ones.
pub type Versions =
  | drawn(common: List<Stroke>, first: List<Stroke>, second: List<Stroke>)
  | seeded(u32)
  | alike(u32)    // A few nodes with the same label, so that only their edges tell them apart.
  | rekeyed(u32)  // Most nodes have keys, and many of those change.

pub fn Versions.graphs(self) -> (Graph, Graph) {
  match self {
    :drawn(common, first, second) => (sketch(common + first), sketch(common + second))
    :seeded(seed) => {
      var rng = random.new(seed)
      slots = 3 + rng.below(slot_count - 2)
      common = scribble(edit rng, slots, 3 * slots)
      first = scribble(edit rng, slots, slots)
      (sketch(common + first), sketch(common + scribble(edit rng, slots, slots)))
    }
    :alike(seed) => {
      var rng = random.new(seed)
      slots = 5 + rng.below(6)
      common = edge_strokes(edit rng, slots, slots)
      first = edge_strokes(edit rng, slots, 1 + rng.below(slots))
      (sketch(common + first), sketch(common + edge_strokes(edit rng, slots, 1 + rng.below(slots))))
    }
    :rekeyed(seed) => {
      var rng = random.new(seed)
      slots = 2 + rng.below(9)
      (keyed, labels) = (slots - rng.below(4), 1 + rng.below(2 * slots))
      common = scribble(edit rng, slots, 3 * slots)
      before = keyed_sketch(common, keyed)
      after = keyed_sketch(common + scribble(edit rng, slots, 3), keyed)
      var names =
        Map.of(before.nodes.keys() + after.nodes.keys(), id => (id, "step {rng.below(labels)}"))
      first = relabeled(before, names)
      if names.size > 1 and rng.below(2) == 0 {
        (one, other) = (names.key_at(0), names.key_at(1))
        names.edit_two(one, other, (a, b) => swap(edit a, edit b))
      }

      (first, prefixed(edit rng, relabeled(after, names)))
    }
  }
}

fn relabeled(graph: Graph, labels: Map<Id, Text>) -> Graph {
  Graph.of(labels.filter((id, _) => graph.nodes.has(id)), graph.edges)
}

// Gives about two keys in three a prefix, and changes the build order too.
fn prefixed(edit rng: random.Rng, graph: Graph) -> Graph {
  chosen = graph.nodes.filter((_, _) => rng.below(3) > 0)
  with_ids(built_backwards(graph), id => if id is :key(key) and chosen.has(id) {
    :key("new {key}")
  } else {
    id
  })
}

// A base and two sides, which may have made some of the same edits.
pub type Forked =
  | drawn(base: List<Stroke>, both: List<Stroke>, ours: List<Stroke>, theirs: List<Stroke>)
  | seeded(u32)
  | rekeyed(u32)
  | reworked(u32)  // Each side moves, replaces, splits, merges or removes a few nodes.

pub fn Forked.graphs(self) -> (Graph, Graph, Graph) {
  match self {
    :drawn(base, both, ours, theirs) =>
      (sketch(base), sketch(base + both + ours), sketch(base + both + theirs))
    :seeded(seed) => {
      var rng = random.new(seed)
      slots = 3 + rng.below(slot_count - 2)
      keyed = rng.below(slots)
      base = scribble(edit rng, slots, 2 * slots)
      both = base + scribble(edit rng, slots, 5)
      ours = keyed_sketch(both + scribble(edit rng, slots, slots), keyed)
      theirs = keyed_sketch(both + scribble(edit rng, slots, slots), keyed)
      (keyed_sketch(base, keyed), shifted(ours, rng.below(2)), shifted(theirs, rng.below(3)))
    }
    :rekeyed(seed) => {
      var rng = random.new(seed)
      (base, ours) = Versions.rekeyed(seed).graphs()
      (base, ours, prefixed(edit rng, base))
    }
    :reworked(seed) => {
      var rng = random.new(seed)
      slots = 4 + rng.below(6)
      base = keyed_sketch(edge_strokes(edit rng, slots, slots), slots - rng.below(3))
      both = reworked(edit rng, base, rng.below(2))
      ours = reworked(edit rng, both, 1 + rng.below(2))
      (base, ours, reworked(edit rng, both, 1 + rng.below(2)))
    }
  }
}

// Makes some larger moves. Their new nodes draw on a few ids, so that two sides often share one.
fn reworked(edit rng: random.Rng, graph: Graph, moves: Int) -> Graph {
  var nodes = copy graph.nodes, edges = graph.edges.keys(), spare = "y z #50 #51".words().map(id)
  for _ in 0..moves {
    if edges.is_empty() { break }
    rng.shuffle(edit spare)
    (node, chosen) = (nodes.key_at(rng.below(nodes.size)), edges[rng.below(edges.size)])
    (new, next) = (spare[0], spare[1])
    edges = match rng.below(6) {
      0 => without(edges, node)
      1 => spliced(without(edges, node), node, chosen)
      2 => spliced(edges, new, chosen)
      3 => handed_on(edges, [node], new, new)
      4 => handed_on(edges, [chosen.from, chosen.to], new, new)
      else => handed_on(edges, [node], new, next) + [Edge { from: new, to: next }]
    }

    ends = Set.of(edges.map(edge => edge.from) + edges.map(edge => edge.to))
    nodes = Map.of(ends.keys(), end => (end, nodes.get(end) else "{Label.all[rng.below(2)]}"))
  }

  Graph.of(nodes, Set.of(edges))
}

fn without(edges: [Edge], node: Id) -> List<Edge> {
  edges.filter(edge => edge.from != node and edge.to != node)
}

fn spliced(edges: [Edge], node: Id, direct: Edge) -> List<Edge> {
  edges.filter(edge => edge != direct)
    + [Edge { ..direct, to: node }, Edge { ..direct, from: node }]
}

// The edges into the nodes go to `first`, and those out of them leave `last`.
fn handed_on(edges: [Edge], nodes: [Id], first: Id, last: Id) -> List<Edge> {
  edges.map(edge => Edge {
    from: if nodes.has(edge.from) { last } else { edge.from },
    to: if nodes.has(edge.to) { first } else { edge.to },
  })
}

// A sketch that lists its latest nodes first, and in which every slot below `keyed` has a key.
fn keyed_sketch(strokes: [Stroke], keyed: Int) -> Graph {
  with_ids(built_backwards(sketch(strokes)), id => {
    if id is :keyless(slot) and slot < keyed { :key("k{slot}") } else { id }
  })
}

fn scribble(edit rng: random.Rng, slots: Int, most: Int) -> List<Stroke> {
  List.filled_by(rng.below(most), _ => match rng.below(10) {
    0 | 1 => :node(rng.below(slots), Label.all[rng.below(3)])
    2 => :erase(rng.below(slots))
    3 => :cut(rng.below(slots), rng.below(slots))
    else => :edge(rng.below(slots), rng.below(slots), rng.below(4) == 0)
  })
}

fn edge_strokes(edit rng: random.Rng, slots: Int, count: Int) -> List<Stroke> {
  List.filled_by(count, _ => :edge(rng.below(slots), rng.below(slots), false))
}

// A graph of these keys, with fewer than `density` times as many random edges. Each edge has one of
// the labels, or none.
pub fn wired(edit rng: random.Rng, keys: Str, density: Int, labels: [Str] = []) -> Graph {
  names = keys.words().list()
  edges = List.filled_by(rng.below(density * names.size), _ => {
    choice = if labels.is_empty() { 0 } else { rng.below(labels.size + 1) }
    label = if choice == 0 { "" } else { "-{labels[choice - 1]}" }
    "{names[rng.below(names.size)]} {label} {names[rng.below(names.size)]}"
  })

  draw("{names.join(",")},{edges.join(",")}")
}
