// Pairs the keyless nodes of two graphs.
//
// Two nodes pair when each is the other's one best choice. That's decided in rounds, each of which
// judges all of its nodes before it pairs any, so that no tie is broken by the order of the nodes.

import ../network { Graph }
import ./clues { Likeness }
import ./doubts { Doubts }
import ./pool { Choice, Choices, Pair, Pool }
import ./rivals { Rivals, has_rival, may_part }
import ./survey { Entry, survey }

// A node with this many edges waits for a sweep, and isn't asked again each time that one of its
// neighbors is paired.
const hub_edges = 64

fn is_hub(pool: Pool, node: Int) -> Bool { pool.edge_count(node) >= hub_edges }

// Maps the number of each paired keyless node in the second graph to its partner's in the first.
pub fn pair_keyless(before: Graph, after: Graph) -> Map<Int, Int> {
  entries = survey(before, after)
  pool = pair_leftovers(entries)
  var numbers = Map<Int, Int>()
  for node, entry in entries {
    partner = pool.partner(node) else continue
    if entry.is_before and (entry.id, entries[partner].id) is (:keyless(first), :keyless(second)) {
      numbers[second] = first
    }
  }

  numbers
}

// A pair can look best in its round, and then be equaled when later rounds pair its neighbors. So
// each is judged again at the end, and one that's in doubt is withdrawn and never made again.
fn pair_leftovers(entries: [Entry]) -> Pool {
  claim every pair: Pair {
    if result.has_pair(pair) {
      not has_rival(result, pair.0) and not has_rival(result, pair.1)
    }
  }

  var pool = Pool(entries), rounds = Rounds(pool)
  _ = rounds.run(edit pool)
  loop {
    var doubtful = doubtful_pairs(pool)
    if doubtful.is_empty() { return pool }

    // One withdrawal can lead to the next, all along a pipeline, so those are followed up without
    // judging every pair each time.
    var doubts = Doubts(pool)
    while not doubtful.is_empty() {
      // Whichever check named them, no pair is withdrawn without a reason.
      invariant every pair in doubtful { may_part(pool, pair) }

      var changed = rounds.withdraw(edit pool, doubtful)
      changed.append(rounds.run(edit pool))
      doubtful = doubts.raised_by(pool, changed, entries.size) else break
    }
  }
}

fn doubtful_pairs(pool: Pool) -> List<Pair> {
  claim every pair: Pair {
    if pool.has_pair(pair) and (has_rival(pool, pair.0) or has_rival(pool, pair.1)) {
      result.has(pair)
    }
  }

  claim every pair in result { may_part(pool, pair) }

  pairs = pool.pairs()
  if pairs.is_empty() { return [] }
  rivals = Rivals(pool)
  pairs.filter(((first, second)) => {
    not pool.is_convincing(first, second, pool.likeness(first, second))
      or rivals.exist_for(first)
      or rivals.exist_for(second)
  })
}

type Rounds {
  pending: Set<Int>,  // The nodes whose choice may have changed since the last sweep.
  chosen_by: Map<Int, List<Int>> = Map(),  // Who has to choose again if this node is taken.
  withdrawn: Set<Pair> = Set(),
}

fn Rounds.new(pool: Pool) -> Rounds { Rounds { pending: Set.of(pool.unpaired()) } }

// Works outward from the latest pairs. When that leads nowhere, it sweeps over the pending nodes.
// Only if that finds no pair with a neighbor in common does it accept those with none.
//
// Like `withdraw`, it returns the nodes whose partner or clues changed.
fn Rounds.run(edit self, edit pool: Pool) -> List<Int> {
  var frontier = Set<Int>(), changed = List<Int>()
  while not @pending.is_empty() {
    is_sweep = frontier.is_empty()
    asked = if is_sweep { replace(edit @pending, Set()) } else { replace(edit frontier, Set()) }
    found = @mutual_choices(pool, asked, is_sweep)
    needs_neighbor = not is_sweep or found.any((_, likeness) => likeness.neighbors > 0)
    for (first, second), likeness in found {
      if needs_neighbor and likeness.neighbors == 0 {
        @pending.add(first)
        continue
      }

      frontier.extend(pool.pair(first, second))
      for node in [first, second] {
        changed.push(node)
        @pending.extend(@chosen_by.swap_remove(node) else [])
      }
    }

    changed.append(frontier.keys())
    frontier.retain(node => pool.is_unpaired(node))
    @pending.add_all(frontier)
    frontier.retain(node => not is_hub(pool, node))
  }

  changed
}

fn Rounds.withdraw(edit self, edit pool: Pool, pairs: [Pair]) -> List<Int> {
  var changed = List<Int>()
  for (first, second) in pairs {
    changed.extend([first, second])
    changed.append(pool.unpair(first, second))
  }

  @withdrawn.extend(pairs)
  @pending.extend(changed)
  changed
}

// The convincing pairs in which one of the asked nodes and its choice choose each other, apart from
// those that were withdrawn.
fn Rounds.mutual_choices(
  edit self,
  pool: Pool,
  asked: Set<Int>,
  is_sweep: Bool,
) -> Map<Pair, Likeness> {
  var choices = Choices(), found = Map<Pair, Likeness>()
  for node in asked {
    if not pool.is_unpaired(node) { continue }
    :only(other, likeness) = @ask(pool, node, edit choices) else continue
    if is_hub(pool, other) and not is_sweep { continue }
    pair = (min(node, other), max(node, other))
    if @ask(pool, other, edit choices) == :only(node, likeness)
        and pool.is_convincing(node, other, likeness)
        and not @withdrawn.has(pair) {
      found[pair] = likeness
    }
  }

  found
}

fn Rounds.ask(edit self, pool: Pool, node: Int, edit choices: Choices) -> Choice {
  choice = choices.of(pool, node)
  match choice {
    :nobody => {}
    :only(other, _) => @chosen_by.get_or_insert(other, []).push(node)
    :tie(one, other, _) => for rival in [one, other] {
      @chosen_by.get_or_insert(rival, []).push(node)
    }
  }

  choice
}
