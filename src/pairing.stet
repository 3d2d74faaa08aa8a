// Pairs the keyless nodes of two graphs.
//
// Two nodes pair when each is the other's one best choice. That's decided in rounds, each of which
// judges all of its nodes before it pairs any, so that no tie is broken by the order of the nodes.

import ./clues { Likeness }
import ./network { Graph }
import ./pool { Choices, Pair, Pool }
import ./rivals { Rivals, has_rival }
import ./survey { Entry, survey }

// A node with this many edges waits for a sweep, and isn't asked again each time that one of its
// neighbors is paired.
const hub_edges = 64

fn is_hub(pool: Pool, node: Int) -> Bool { pool.edge_count(node) >= hub_edges }

// Maps the number of each paired keyless node in the second graph to its partner's in the first.
pub fn pair_keyless(before: Graph, after: Graph) -> Map<Int, Int> {
  entries = survey(before, after)
  pool = settle(entries)
  var numbers = Map<Int, Int>()
  for node, entry in entries {
    partner = pool.partner(node) else continue
    if entry.is_before and (entry.id, entries[partner].id) is (:keyless(first), :keyless(second)) {
      numbers[second] = first
    }
  }

  numbers
}

// A pair can look best in its round, and then be equaled when later rounds pair its neighbors. So
// each is judged again at the end, and one that's in doubt is withdrawn and never made again.
fn settle(entries: [Entry]) -> Pool {
  claim every pair: Pair {
    if result.has_pair(pair) {
      not has_rival(result, pair.0) and not has_rival(result, pair.1)
    }
  }

  var pool = Pool(entries), withdrawn = Set<Pair>()
  loop {
    pair_in_rounds(edit pool, withdrawn)
    doubtful = doubtful_pairs(pool)
    if doubtful.is_empty() { return pool }

    withdrawn.extend(doubtful)
    kept = pool.pairs().filter(pair => not withdrawn.has(pair))
    pool = Pool(entries, kept)
  }
}

fn doubtful_pairs(pool: Pool) -> List<Pair> {
  claim every pair: Pair {
    if pool.has_pair(pair) and (has_rival(pool, pair.0) or has_rival(pool, pair.1)) {
      result.has(pair)
    }
  }

  // Nodes that have the same label are only parted by a rival.
  claim every pair in result {
    has_rival(pool, pair.0)
      or has_rival(pool, pair.1)
      or not pool.score(pair.0, pair.1).has_same_label
  }

  pairs = pool.pairs()
  if pairs.is_empty() { return [] }
  rivals = Rivals(pool)
  pairs.filter(((first, second)) => {
    not is_convincing(pool, first, second, pool.likeness(first, second))
      or rivals.exist_for(first)
      or rivals.exist_for(second)
  })
}

// Works outward from the latest pairs. When that leads nowhere, it sweeps over all the nodes whose
// choice may have changed. Only if that finds no pair with a neighbor in common does it settle for
// those with none.
fn pair_in_rounds(edit pool: Pool, withdrawn: Set<Pair>) {
  var pending = Set.of(pool.unpaired()), frontier = Set<Int>()
  var chosen_by = Map<Int, List<Int>>()  // Who has to choose again if this node is taken.
  while not pending.is_empty() {
    is_sweep = frontier.is_empty()
    asked = if is_sweep { replace(edit pending, Set()) } else { replace(edit frontier, Set()) }
    found = mutual_choices(pool, asked.keys(), is_sweep, edit chosen_by)
      .filter((pair, _) => not withdrawn.has(pair))
    needs_neighbor = not is_sweep or found.any((_, likeness) => likeness.neighbors > 0)
    for (first, second), likeness in found {
      if needs_neighbor and likeness.neighbors == 0 {
        pending.add(first)
        continue
      }

      frontier.extend(pool.pair(first, second))
      for node in [first, second] { pending.extend(chosen_by.swap_remove(node) else []) }
    }

    frontier.retain(node => pool.is_unpaired(node))
    pending.add_all(frontier)
    frontier.retain(node => not is_hub(pool, node))
  }
}

// The convincing pairs in which one of the asked nodes and its choice choose each other.
fn mutual_choices(
  pool: Pool,
  asked: [Int],
  is_sweep: Bool,
  edit chosen_by: Map<Int, List<Int>>,
) -> Map<Pair, Likeness> {
  var choices = Choices(), found = Map<Pair, Likeness>()
  for node in asked {
    if not pool.is_unpaired(node) { continue }
    match choices.of(pool, node) {
      :nobody => {}
      :tie(one, other, _) => for rival in [one, other] {
        chosen_by.get_or_insert(rival, []).push(node)
      }
      :only(other, likeness) => {
        chosen_by.get_or_insert(other, []).push(node)
        if is_hub(pool, other) and not is_sweep { continue }
        if choices.of(pool, other) == :only(node, likeness)
            and is_convincing(pool, node, other, likeness) {
          found[(min(node, other), max(node, other))] = likeness
        }
      }
    }
  }

  found
}

// Nodes whose labels differ have to share most of their neighbors.
fn is_convincing(pool: Pool, first: Int, second: Int, likeness: Likeness) -> Bool {
  likeness.has_same_label
    or 2 * likeness.neighbors > max(pool.neighbor_count(first), pool.neighbor_count(second))
}
