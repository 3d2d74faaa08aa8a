// Finds edges that kept two of their source, target and label, and changed the third.

import ../changes { Move, Replacement }
import ../network { Edge, Graph }
import ./ledger { Ledger }

pub fn record_renamed_edges(edit ledger: Ledger) {
  claim ledger.continues(old ledger)

  record_replacements(edit ledger, edge => (edge.from, edge.to), found => :rename_edge(found))
}

pub fn record_redirects(edit ledger: Ledger, before: Graph, after: Graph) {
  claim ledger.continues(old ledger)

  record_replacements(
    edit ledger,
    edge => (edge.from, edge.label),
    found => redirect(found, before, after),
  )
  record_replacements(
    edit ledger,
    edge => (edge.to, edge.label),
    found => redirect(found, before, after),
  )
}

// An edge that left a removed node for a new one isn't counted, since it reads better as part of
// those nodes' going and coming.
fn redirect(found: Replacement, before: Graph, after: Graph) -> Move? {
  if has_ends(after, found.before) or has_ends(before, found.after) {
    :redirect(found)
  } else {
    none
  }
}

fn has_ends(graph: Graph, edge: Edge) -> Bool {
  graph.nodes.has(edge.from) and graph.nodes.has(edge.to)
}

// Matches a removed edge with an added one where they're the only two that agree on the kept parts.
// With more, it would be a guess which became which.
fn record_replacements<K: Key + Copy + Owned>(
  edit ledger: Ledger,
  kept_parts: fn(Edge) -> K,
  move_for: fn(Replacement) -> Move?,
) {
  claim ledger.continues(old ledger)

  added = ledger.edges(:added).group_by(kept_parts)
  removed = ledger.edges(:removed).group_by(kept_parts)
  for parts, edges in removed {
    invariant every edge: Edge {
      if _rest.has(kept_parts(edge)) {
        ledger.is_unexplained(:add_edge(edge)) == (old ledger).is_unexplained(:add_edge(edge))
          and ledger.is_unexplained(:remove_edge(edge))
            == (old ledger).is_unexplained(:remove_edge(edge))
      }
    }

    [before] = edges else continue
    some([after]) = added.get(parts) else continue
    found = Replacement { before, after }
    if move_for(found) is some(move) { ledger.record(move, found.edits()) }
  }
}
