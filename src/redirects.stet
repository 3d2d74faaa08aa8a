// Finds edges that kept two of their source, target and label, and changed the third.

import ./changes { Replacement }
import ./ledger { Ledger }
import ./network { Edge, Graph, Id }

pub fn record_renamed_edges(edit ledger: Ledger) {
  claim identical(ledger.all, old ledger.all)

  for found in replacements(ledger, edge => (edge.from, edge.to)) {
    ledger.record(:rename_edge(found), found.edits())
  }
}

// An edge that left a removed node for a new one isn't counted, since it reads better as part of
// those nodes' going and coming.
pub fn record_redirects(edit ledger: Ledger, before: Graph, after: Graph) {
  claim identical(ledger.all, old ledger.all)

  for found in replacements(ledger, edge => (edge.from, edge.label)) {
    if after.nodes.has(found.before.to) or before.nodes.has(found.after.to) {
      ledger.record(:redirect(found), found.edits())
    }
  }

  for found in replacements(ledger, edge => (edge.to, edge.label)) {
    if after.nodes.has(found.before.from) or before.nodes.has(found.after.from) {
      ledger.record(:redirect(found), found.edits())
    }
  }
}

// Matches a removed edge with an added one where they're the only two that agree on the kept parts.
// With more, it would be a guess which became which.
fn replacements<K: Key + Copy + Owned>(
  ledger: Ledger,
  kept_parts: fn(Edge) -> K,
) -> List<Replacement> {
  added = ledger.edges(:added).group_by(kept_parts)
  ledger.edges(:removed).group_by(kept_parts).filter_map((parts, removed) => {
    [before] = removed else return none
    [after] = try added.get(parts) else return none
    Replacement { before, after }
  })
}
