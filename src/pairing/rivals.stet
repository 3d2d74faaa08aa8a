// Judges pairs once the rounds are over.

import ./clues { Clue, Field, Likeness, in_common, in_common_is_at_most }
import ./pool { Heading, Pair, Pool }

// A paired node's rival is another node of the other graph, paired or not, that's at least as like
// it as its partner is, and has no better partner of its own.
spec fn is_rival(pool: Pool, node: Int, other: Int) -> Bool {
  some(some(partner)) = pool.partners.get(node) else return false
  entry = pool.entries.get(other) else return false
  offer = pool.score(node, other)
  entry.is_leftover()
    and entry.is_before != pool.entries[node].is_before
    and other != partner
    and offer >= pool.score(node, partner)
    and not (pool.partners[other] is some(its) and pool.score(other, its) > offer)
}

pub spec fn has_rival(pool: Pool, node: Int) -> Bool {
  any other in 0..pool.entries.size { is_rival(pool, node, other) }
}

// Nodes that have the same label are only parted by a rival.
pub spec fn may_part(pool: Pool, pair: Pair) -> Bool {
  has_rival(pool, pair.0)
    or has_rival(pool, pair.1)
    or not pool.score(pair.0, pair.1).has_same_label
}

// Panics unless `other` is a rival. This is for a search that isn't proved.
pub fn confirm_rival(pool: Pool, node: Int, other: Int) {
  claim has_rival(pool, node)

  partner = pool.partner(node) else panic("the node is paired")
  entry = pool.entries[other]
  offer = pool.likeness(node, other)
  is_candidate =
    entry.is_leftover() and entry.is_before != pool.entries[node].is_before and other != partner
  is_outdone = offer < pool.likeness(node, partner)
    or (pool.partner(other) is some(its) and offer < pool.likeness(other, its))
  if not is_candidate or is_outdone { panic("the search only names rivals") }
}

// Partners have mostly the same headings, so one entry serves both graphs.
type Index = Map<(Int?, Clue), Holders>
type Holders { before: List<Int> = [], after: List<Int> = [] }

pub type Rivals {
  pub readonly pool: read Pool,
  own: List<Likeness?>,  // How like its partner each node is, if the rounds paired it.
  index: Index,
}
  claim @own.size == @pool.entries.size
  claim every node, own in @own { own == own_score(@pool, node) }
  claim every heading: Heading {
    every node: Int {
      filed(@index, heading).has(node)
        == (belongs_under(@pool, node, heading)
          and (heading.label is not none or has_renames(@own)))
    }
  }

  claim is_worst_first(@index, @pool)

spec fn own_score(pool: Pool, node: Int) -> Likeness? {
  if not (try pool.entries.get(node)).is_leftover() { return none }
  pool.score(node, try pool.partners[node])
}

spec fn belongs_under(pool: Pool, node: Int, heading: Heading) -> Bool {
  pool.entries.get(node) is some(entry)
    and entry.is_leftover()
    and heading.is_before == entry.is_before
    and (heading.label is none or heading.label == entry.label)
    and pool.clues[node].has(heading.clue)
}

// Under each heading, the nodes with no partner come first, and those with the best come last.
spec fn is_worst_first(index: Index, pool: Pool) -> Bool {
  every heading: Heading { are_worst_first(filed(index, heading), pool) }
}

spec fn are_worst_first(nodes: [Int], pool: Pool) -> Bool {
  every j in 0..nodes.size {
    every i in 0..j { standing(pool, nodes[i]) <= standing(pool, nodes[j]) }
  }
}

spec fn standing(pool: Pool, node: Int) -> Likeness { own_score(pool, node) else unlike }

const unlike = Likeness { has_same_label: false }

// Only a pair whose labels differ can have a rival with any label.
fn has_renames(own: [Likeness?]) -> Bool { own.any(likeness => likeness?.has_same_label == false) }

fn filed(index: Index, heading: Heading) -> [Int] {
  holders = index.get((heading.label, heading.clue)) else return []
  if heading.is_before { holders.before } else { holders.after }
}

pub fn Rivals.new(pool: Pool) -> Rivals {
  claim identical(result.pool, pool)

  own = List.filled_by(pool.entries.size, node => {
    if not pool.entries[node].is_leftover() { return none }
    pool.likeness(node, try pool.partner(node))
  })

  order = List.filled_by(own.size, node => node).sorted_by(node => own[node] else unlike)
  Rivals { pool, index: index_of(pool, order, has_renames(own)), own }
}

// Files each node under each of its clues with its label, and if `is_open`, without it too.
fn index_of(pool: Pool, order: [Int], is_open: Bool) -> Index {
  proved require every node: Int { order.has(node) == (0 <= node < pool.entries.size) }
  proved require are_worst_first(order, pool)

  claim is_worst_first(result, pool)
  claim every heading: Heading {
    every node: Int {
      filed(result, heading).has(node)
        == (belongs_under(pool, node, heading) and (heading.label is not none or is_open))
    }
  }

  var index = Index()
  for at, added in order {
    invariant every heading: Heading {
      every node: Int {
        filed(index, heading).has(node)
          == (belongs_under(pool, node, heading)
            and (heading.label is not none or is_open)
            and order[..at].has(node))
      }
    }

    invariant is_worst_first(index, pool)

    entry = pool.entries[added]
    if not entry.is_leftover() { continue }
    file(edit index, added, entry.is_before, entry.label, pool.clues[added])
    if is_open {
      file(edit index, added, entry.is_before, none, pool.clues[added])
    }
  }

  index
}

fn file(edit index: Index, added: Int, is_before: Bool, label: Int?, clues: Set<Clue>) {
  claim every heading: Heading {
    if heading.is_before == is_before and heading.label == label and clues.has(heading.clue) {
      filed(index, heading) == filed(old index, heading) + [added]
    } else {
      filed(index, heading) == filed(old index, heading)
    }
  }

  for clue in clues {
    invariant every heading: Heading {
      if heading.is_before == is_before
          and heading.label == label
          and clues.has(heading.clue)
          and not _rest.has(heading.clue) {
        filed(index, heading) == filed(old index, heading) + [added]
      } else {
        filed(index, heading) == filed(old index, heading)
      }
    }

    edit holders = index.get_or_insert((label, clue), Holders {})
    if is_before { holders.before.push(added) } else { holders.after.push(added) }
  }
}

// Whether a node that the rounds paired has a rival.
pub fn Rivals.exist_for(self, node: Int) -> Bool {
  claim result == has_rival(@pool, node)

  own = @own[node] else panic("the node is paired")
  @search(node, own, @pool.entries[node].label)
    or (not own.has_same_label and @search(node, own, none))
}

// Looks for a rival that has the node's label, or with no `label`, for one that has another. It
// reads the rarest clues first, and stops when those that are left can't add up to `own`.
fn Rivals.search(self, node: Int, own: Likeness, label: Int?) -> Bool {
  proved require own_score(@pool, node) == own
  proved require if label is none {
    has_renames(@own)
  } else {
    @pool.entries.get(node)?.label == label
  }

  claim if result { has_rival(@pool, node) }
  claim result or every other: Int {
    if is_rival(@pool, node, other) { @pool.score(node, other).has_same_label == (label is none) }
  }

  is_before = not @pool.entries[node].is_before
  leads = @pool.clues[node].keys()
    .sorted_by(clue => filed(@index, Heading { is_before, label, clue }).size)

  // No node that has yet to be tried is more alike than this.
  var ceiling = Likeness { has_same_label: label is not none }
  for at, lead in leads {
    invariant ceiling.has_same_label == (label is not none)
    invariant every field: Field {
      ceiling.get(field) == leads[..at].count(clue => clue.field() == field)
    }

    ceiling.count(lead, 1)
  }

  var tried = Set<Int>()
  for at, lead in leads {
    invariant ceiling.has_same_label == (label is not none)
    invariant every field: Field {
      ceiling.get(field) == leads[at..].count(clue => clue.field() == field)
    }

    invariant every other in tried { not is_rival(@pool, node, other) }
    invariant rivals_share_only(leads[at..], @pool, node, label is not none)

    if ceiling < own {
      prove every other: Int {
        if is_rival(@pool, node, other) {
          @pool.score(node, other).has_same_label == (label is none)
        }
      } by {
        ceiling_holds(ceiling, leads[at..], @pool, node, other)
      }

      return false
    }

    // Those whose own partners are above the ceiling can't be rivals, however many share a hub.
    holders = filed(@index, Heading { is_before, label, clue: lead })
    end = holders.partition_point(other => (@own[other] else unlike) <= ceiling)
    if @is_among(node, own, holders[..end], edit tried) { return true }
    prove are_worst_first(holders, @pool)
    prove every other in holders[end..] { standing(@pool, other) > ceiling }
    prove every other in holders[end..] {
      if is_rival(@pool, node, other) { @pool.score(node, other).has_same_label == (label is none) }
    } by {
      ceiling_holds(ceiling, leads[at..], @pool, node, other)
    }

    ceiling.count(lead, -1)
  }

  prove @pool.clues[node].has(:exists)
  false
}

// Whether one of the candidates is the node's rival. Those in `tried` are known not to be.
fn Rivals.is_among(
  self,
  node: Int,
  own: Likeness,
  candidates: [Int],
  edit tried: Set<Int>,
) -> Bool {
  proved require own_score(@pool, node) == own
  proved require every other in candidates {
    @pool.entries.get(other) is some(entry)
      and entry.is_leftover()
      and @pool.entries.get(node)?.is_before != entry.is_before
  }

  proved require every other in tried { not is_rival(@pool, node, other) }

  claim if result { has_rival(@pool, node) }
  claim result or every other in candidates { not is_rival(@pool, node, other) }
  claim result or every other in tried { not is_rival(@pool, node, other) }

  for at, other in candidates {
    invariant every done in candidates[..at] { not is_rival(@pool, node, done) }
    invariant every done in tried { not is_rival(@pool, node, done) }

    if other == @pool.partner(node) or not tried.add(other) { continue }
    offer = @pool.likeness(node, other)
    if offer >= own and not (@own[other] is some(its) and its > offer) { return true }
  }

  false
}

// The node's rivals that have its label, or those that don't, share only these clues with it.
spec fn rivals_share_only(clues: [Clue], pool: Pool, node: Int, has_same_label: Bool) -> Bool {
  every other: Int {
    every clue: Clue {
      if is_rival(pool, node, other)
          and pool.score(node, other).has_same_label == has_same_label
          and pool.clues[node].has(clue)
          and pool.clues[other].has(clue) {
        clues.has(clue)
      }
    }
  }
}

proof fn ceiling_holds(ceiling: Likeness, clues: [Clue], pool: Pool, node: Int, other: Int) {
  require is_rival(pool, node, other), rivals_share_only(clues, pool, node, ceiling.has_same_label)
  require every field: Field {
    ceiling.get(field) == clues.count(clue => clue.field() == field)
  }

  claim pool.score(node, other).has_same_label != ceiling.has_same_label
    or pool.score(node, other) <= ceiling

  if pool.score(node, other).has_same_label == ceiling.has_same_label {
    prove every field: Field {
      in_common(pool.clues[node], pool.clues[other], field) <= ceiling.get(field)
    } by {
      in_common_is_at_most(pool.clues[node], pool.clues[other], clues, field)
    }
  }
}
