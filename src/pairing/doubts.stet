// Finds the pairs that a few changes to a pool have put in doubt, without judging all the others.
// It isn't proved to find them all, so the full check in pairing.stet still has the last word.

import ./clues { Clue, Likeness }
import ./pool { Choices, Heading, Pair, Pool, headings }
import ./rivals { confirm_rival, may_part }

// Each paired node watches a few headings, one of which any rival of it has to have.
pub type Doubts {
  watchers: Map<Heading, Set<Int>> = Map(),
  watches: Map<Int, Watch> = Map(),
  holders: Map<Clue, Int> = Map(),  // How common each clue was at first. Only speed depends on it.
}

type Watch { partner: Int, own: Likeness, headings: List<Heading> }

pub fn Doubts.new(pool: Pool) -> Doubts {
  var doubts = Doubts {}
  for clues in pool.clues {
    for clue in clues { doubts.holders.increment(clue) }
  }

  for (first, second) in pool.pairs() {
    for node in [first, second] { doubts.refile(pool, node) }
  }

  doubts
}

// `changed` has each node whose partner or clues changed since the pairs were last judged. The
// result is none if it would take more than `limit` comparisons.
pub fn Doubts.raised_by(edit self, pool: Pool, changed: [Int], limit: Int) -> List<Pair>? {
  claim if result is some(pairs) {
    every pair in pairs { may_part(pool, pair) }
  }

  nodes = Set.of(changed)
  for node in nodes { @refile(pool, node) }

  var doubtful = Set<Pair>()
  for node in nodes {
    (first, second) = pair_of(pool, node) else continue
    if not pool.is_convincing(first, second, pool.likeness(first, second)) {
      doubtful.add((first, second))
    }
  }

  for node, rival in try @suitors(pool, nodes, limit) {
    invariant every pair in doubtful { may_part(pool, pair) }

    pair = pair_of(pool, node) else continue
    confirm_rival(pool, node, rival)
    doubtful.add(pair)
  }

  doubtful.keys()
}

fn pair_of(pool: Pool, node: Int) -> Pair? {
  partner = try pool.partner(node)
  (min(node, partner), max(node, partner))
}

// Maps a node to one that isn't its partner, if each would take the other and either has changed.
fn Doubts.suitors(self, pool: Pool, changed: Set<Int>, limit: Int) -> Map<Int, Int>? {
  var found = Map<Int, Int>(), choices = Choices(), comparisons = 0
  for node in changed {
    if @watches.has(node)
        and choices.of(pool, node) is :only(other, offer) | :tie(other, _, offer)
        and @would_take(node, other, offer) {
      found[node] = other
    }

    for other in @watchers_of(pool, node) {
      comparisons += 1
      if comparisons > limit { return none }
      offer = pool.likeness(node, other)
      if @would_take(node, other, offer) and @would_take(other, node, offer) {
        found[node] = other
        found[other] = node
      }
    }
  }

  found
}

// Whether `other` would suit the node at least as well as the partner that it has instead, if any.
fn Doubts.would_take(self, node: Int, other: Int, offer: Likeness) -> Bool {
  watch = @watches.get(node) else return true
  other != watch.partner and offer >= watch.own
}

fn Doubts.watchers_of(self, pool: Pool, node: Int) -> Set<Int> {
  var found = Set<Int>()
  for clue in pool.clues[node] {
    for heading in headings(pool.entries[node], clue) {
      if @watchers.get(heading) is some(watchers) { found.add_all(watchers) }
    }
  }

  found
}

fn Doubts.refile(edit self, pool: Pool, node: Int) {
  if @watches.swap_remove(node) is some(former) {
    for heading in former.headings { @watchers[heading].swap_remove(node) }
  }

  partner = pool.partner(node) else return
  own = pool.likeness(node, partner)
  watch = Watch { partner, own, headings: @to_watch(pool, node, own) }
  for heading in watch.headings { @watchers.get_or_insert(heading, Set()).add(node) }

  @watches[node] = watch
}

// Takes the node's rarest clues, until those that are left can't add up to `own`.
fn Doubts.to_watch(self, pool: Pool, node: Int, own: Likeness) -> List<Heading> {
  entry = pool.entries[node]
  is_before = not entry.is_before
  label = if own.has_same_label { some(entry.label) } else { none }
  var watched = List<Heading>()
  var ceiling = Likeness(own.has_same_label, pool.clues[node], pool.clues[node])
  for clue in pool.clues[node].keys().sorted_by(clue => @holders.get(clue) else 0) {
    if ceiling < own { break }
    watched.push(Heading { is_before, label, clue })
    ceiling.count(clue, -1)
  }

  // Any node with the same label outdoes a partner with another.
  if label is none {
    watched.push(Heading { is_before, label: entry.label, clue: :exists })
  }

  watched
}
