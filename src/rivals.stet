// Judges pairs once the rounds are over.
//
// A node's rival is a node of the other graph, paired or not, that's at least as like it as its
// partner is, and has no better partner of its own.

import ./pool { Heading, Likeness, Pool }

pub type Rivals {
  pool: read Pool,
  own: List<Likeness?>,  // How like its partner each node is.
  index: Map<Heading, List<Int>>,
}

pub fn Rivals.new(pool: Pool) -> Rivals {
  own = List.filled_by(pool.entries.size, node => {
    if pool.entries[node].is_leftover() {
      pool.likeness(node, try pool.partner(node))
    } else {
      none
    }
  })

  // Only a pair whose labels differ can have a rival with any label.
  has_renames = own.any(likeness => likeness?.has_same_label == false)
  var index = Map<Heading, List<Int>>()
  for node, entry in pool.entries {
    is_before = entry.is_before
    for clue in pool.clues[node] {
      index.get_or_insert(Heading { is_before, label: entry.label, clue }, []).push(node)
      if has_renames {
        index.get_or_insert(Heading { is_before, label: none, clue }, []).push(node)
      }
    }
  }

  Rivals { pool, own, index }
}

// Whether a node that the rounds paired has a rival.
pub fn Rivals.exist_for(self, node: Int) -> Bool {
  own = @own[node] else panic("the node is paired")
  @search(node, own, @pool.entries[node].label)
    or (not own.has_same_label and @search(node, own, none))
}

// Looks among the nodes that have the label, or among all. It reads the rarest clues first, and
// stops when those that are left can't add up to `own`.
fn Rivals.search(self, node: Int, own: Likeness, label: Int?) -> Bool {
  is_before = not @pool.entries[node].is_before
  var leads = @pool.clues[node].map(clue => (clue, @filed(Heading { is_before, label, clue })))
  leads.sort_by(((_, others)) => others.size)

  // No node that has yet to be tried is more alike than this.
  var ceiling = Likeness { has_same_label: label is not none }
  for (clue, _) in leads { ceiling.count(clue, 1) }

  var tried = Set<Int>()
  for (clue, others) in leads {
    if ceiling < own { break }
    for other in others {
      if other == @pool.partner(node) or not tried.add(other) { continue }
      offer = @pool.likeness(node, other)
      if offer >= own and not (@own[other] is some(its) and its > offer) { return true }
    }

    ceiling.count(clue, -1)
  }

  false
}

fn Rivals.filed(self, heading: Heading) -> [Int] { @index.get(heading) else [] }
