// Lists the nodes of both graphs together, with the facts that pairing goes by.

import ./network { Graph, Id }

// A node of either graph. Others refer to it by its position in the survey. Labels are replaced by
// numbers, which are equal when the labels are.
pub data Entry {
  id: Id,
  is_before: Bool,
  label: Int,
  links: List<Link> = [],  // Only a keyless node's are listed.
  // Set if a key, or a label that's unique in each graph, decides it.
  partner: Int? = none,
}

// An edge, as one of its ends sees it.
pub data Link { is_outgoing: Bool, other: Int, label: Int }

pub fn survey(before: Graph, after: Graph) -> List<Entry> {
  var entries = List<Entry>(), labels = Map<Text, Int>()
  add_entries(edit entries, edit labels, before, is_before: true)
  add_entries(edit entries, edit labels, after, is_before: false)

  // Keyed nodes are grouped by key and keyless ones by label, with the first graph's first.
  var namesakes = Map<Name, List<Int>>()
  for at, entry in entries { namesakes.get_or_insert(entry.name(), []).push(at) }
  for _, group in namesakes {
    if group is [first, second] and entries[first].is_before != entries[second].is_before {
      entries[first].partner = second
      entries[second].partner = first
    }
  }

  entries
}

// What a node is known by before anything is paired.
pub type Name = key(Text) | label(Int)

pub fn Entry.name(self) -> Name {
  if @id is :key(key) { :key(key) } else { :label(@label) }
}

fn add_entries(
  edit entries: List<Entry>,
  edit labels: Map<Text, Int>,
  graph: Graph,
  is_before: Bool,
) {
  start = entries.size
  for id, label in graph.nodes {
    entries.push(Entry { id, is_before, label: number_for(label, edit labels) })
  }

  for edge in graph.edges {
    if edge.from is :key(_) and edge.to is :key(_) { continue }
    from = start + (graph.nodes.position(edge.from) else panic("an edge's nodes exist"))
    to = start + (graph.nodes.position(edge.to) else panic("an edge's nodes exist"))
    label = number_for(edge.label, edit labels)
    if edge.from is :keyless(_) {
      entries[from].links.push(Link { is_outgoing: true, other: to, label })
    }

    if edge.to is :keyless(_) {
      entries[to].links.push(Link { is_outgoing: false, other: from, label })
    }
  }
}

// Numbers values in the order that they're first seen.
pub fn number_for<K: Key + Copy + Owned>(value: K, edit numbers: Map<K, Int>) -> Int {
  numbers.get_or_insert(value, numbers.size)
}
