// Lists the nodes of both graphs together, with the facts that pairing goes by.

import ../links { Link }
import ../network { Graph, Id }

// A node of either graph. Others refer to it by its position in the survey. Labels and names are
// replaced by numbers, which are equal when the texts are.
pub data Entry {
  id: Id,
  is_before: Bool,
  label: Int,
  name: Int,  // What it's known by before anything is paired, which is its key or else its label.
  links: List<Link<Int, Int>> = [],  // Only a keyless node's are listed.
  partner: Int? = none,  // Set if a key, or a label that's unique in each graph, decides it.
}

// Whether it takes the node's neighbors to decide on its partner.
pub fn Entry.is_leftover(self) -> Bool { @id is :keyless(_) and @partner is none }

type Word = key(Text) | label(Text)

// The first graph's nodes come first.
pub fn survey(before: Graph, after: Graph) -> List<Entry> {
  var entries = List<Entry>(), words = Map<Word, Int>()
  add_entries(edit entries, edit words, before, is_before: true)
  add_entries(edit entries, edit words, after, is_before: false)

  var namesakes = List.filled(words.size, List<Int>())
  for at, entry in entries { namesakes[entry.name].push(at) }
  for group in namesakes {
    if group is [first, second] and entries[first].is_before != entries[second].is_before {
      entries[first].partner = second
      entries[second].partner = first
    }
  }

  entries
}

fn add_entries(
  edit entries: List<Entry>,
  edit words: Map<Word, Int>,
  graph: Graph,
  is_before: Bool,
) {
  start = entries.size
  for id, text in graph.nodes {
    label = number_for(Word.label(text), edit words)
    name = if id is :key(key) { number_for(Word.key(key), edit words) } else { label }
    entries.push(Entry { id, is_before, label, name })
  }

  for edge in graph.edges {
    if edge.from is :key(_) and edge.to is :key(_) { continue }
    from = start + graph.position(edge.from)
    to = start + graph.position(edge.to)
    label = number_for(Word.label(edge.label), edit words)
    if edge.from is :keyless(_) {
      entries[from].links.push(Link { is_outgoing: true, other: to, label })
    }

    if edge.to is :keyless(_) {
      entries[to].links.push(Link { is_outgoing: false, other: from, label })
    }
  }
}

// Numbers values in the order that they're first seen.
pub fn number_for<K: Key + Copy + Owned>(value: K, edit numbers: Map<K, Int>) -> Int {
  numbers.get_or_insert(value, numbers.size)
}
