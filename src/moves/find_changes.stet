// Gathers the raw differences between two graphs into moves.

import ../changes { Change, KeyChange, tells_key, times_told }
import ../edits { differences, is_difference, Edit }
import ../network { Graph, Id, Node }
import ./key_rule { is_changed_key }
import ./keys { changed_keys }
import ./ledger { Ledger, Sign }
import ./redirects { record_redirects, record_renamed_edges }
import ./splices { record_detours, record_moved_nodes }
import ./splits { record_divisions }

// The graphs have to use the same id for the same node. Changed keys get the first pick, and then
// the larger moves.
pub fn find_changes(before: Graph, after: Graph) -> List<Change> {
  claim every step: Edit {
    times_told(step, result) == Int(is_difference(step, before, after))
  }

  claim every keys: KeyChange {
    tells_key(keys, result) == is_changed_key(keys, before, after)
  }

  var ledger = Ledger(differences(before, after))
  record_changed_keys(edit ledger, before, after)
  for sign in Sign.all { record_divisions(edit ledger, sign, before, after) }
  for sign in Sign.all { record_detours(edit ledger, sign) }
  for sign in Sign.all { record_moved_nodes(edit ledger, sign, before, after) }
  record_redirects(edit ledger, before, after)
  record_renamed_edges(edit ledger)
  for sign in Sign.all { record_whole_nodes(edit ledger, sign) }
  ledger.finish()
}

fn record_changed_keys(edit ledger: Ledger, before: Graph, after: Graph) {
  proved require every step: Edit {
    ledger.is_unexplained(step) == is_difference(step, before, after)
  }

  claim identical(ledger.all, old ledger.all)
  claim every keys: KeyChange {
    ledger.tells(keys) == ((old ledger).tells(keys) or is_changed_key(keys, before, after))
  }

  found = changed_keys(ledger, before, after)
  if found.is_empty() { return }
  ids = Set.of(found.map(keys => Id.key(keys.from)) + found.map(keys => Id.key(keys.to)))
  removed =
    edits_by_owner(ledger, :removed, ledger.nodes(:removed).filter(node => ids.has(node.id)))
  added = edits_by_owner(ledger, :added, ledger.nodes(:added).filter(node => ids.has(node.id)))
  for keys in found {
    invariant every done: KeyChange {
      ledger.tells(done) == ((old ledger).tells(done) or (found.has(done) and not _rest.has(done)))
    }

    invariant every later in found {
      if _rest.has(later) {
        are_unexplained(removed, :key(later.from), ledger)
          and are_unexplained(added, :key(later.to), ledger)
      }
    }

    ledger.record(:change_key(keys), removed[:key(keys.from)] + added[:key(keys.to)])
  }
}

spec fn are_unexplained(steps: Map<Id, List<Edit>>, owner: Id, ledger: Ledger) -> Bool {
  if steps.get(owner) is some(owned) {
    every step in owned { ledger.is_unexplained(step) }
  }
}

// Adds or removes each remaining node along with its remaining edges.
fn record_whole_nodes(edit ledger: Ledger, sign: Sign) {
  claim ledger.continues(old ledger)

  steps = edits_by_owner(ledger, sign, ledger.nodes(sign))
  for id, owned in steps {
    invariant every other, its in steps {
      if _rest.has(other) {
        every step in its { ledger.is_unexplained(step) }
      }
    }

    ledger.record(if sign is :added { :add_node(id) } else { :remove_node(id) }, owned)
  }
}

// The edits that add or remove each of the nodes and its unexplained edges. An edge between two of
// them goes with its source.
fn edits_by_owner(ledger: Ledger, sign: Sign, nodes: [Node]) -> Map<Id, List<Edit>> {
  proved require every node in nodes { ledger.is_unexplained(sign.node_edit(node)) }

  claim are_with_owners(result, ledger)
  claim every _, owned in result {
    every step in owned { (step is :add_node(_) | :add_edge(_)) == (sign is :added) }
  }

  var steps = Map<Id, List<Edit>>()
  for node in nodes {
    invariant every _, owned in steps {
      every step in owned { step.ends().0 == step.ends().1 }
    }

    steps[node.id] = [sign.node_edit(node)]
  }

  for edge in ledger.edges(sign) {
    invariant are_with_owners(steps, ledger)

    owner = if steps.has(edge.from) { edge.from } else { edge.to }
    if edit steps.get(owner) is some(owned) { owned.push(sign.edge_edit(edge)) }
  }

  steps
}

// Each edit is unexplained, and is listed under the one node that it goes with.
spec fn are_with_owners(steps: Map<Id, List<Edit>>, ledger: Ledger) -> Bool {
  every id, owned in steps {
    every step in owned {
      (from, to) = step.ends()
      ledger.is_unexplained(step) and id == if steps.has(from) { from } else { to }
    }
  }
}
