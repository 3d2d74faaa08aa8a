// Finds the reasons for which two sides' areas clash. No rule goes through pairs of areas or of
// edits, since there may be thousands of each.

import ../changes { Move }
import ../edits { Edit }
import ../network { Id }
import ./fork { Branch, Fork, Side }
import ./newcomers { Newcomer, newcomers }
import ./reasons { Additions, Reason, dispute }
import ./stand_ins { with_different_stand_ins }

pub fn clash_reasons(fork: Fork) -> List<Reason> {
  claim every id: Id {
    if fork.is_contested(id) { dispute(result, id) }
  }

  claim if fork.has_equal_sides { result.is_empty() }

  // Equal sides share one branch, so no rule below could find a difference. Returning here saves
  // that search, and proves that they never clash without a claim on each rule.
  if fork.has_equal_sides { return [] }

  unshared = unshared_nodes(fork)
  different_labels(fork)
    + removals_in_use(fork, :ours)
    + removals_in_use(fork, :theirs)
    + different_replacements(fork)
    + alike_at_neighbors(unshared, is_outgoing: false)
    + alike_at_neighbors(unshared, is_outgoing: true)
    + alike_replacements(fork, unshared)
    + different_places(fork)
}

spec fn has_two_labels(fork: Fork, id: Id) -> Bool {
  fork.ours.graph.nodes.get(id) is some(ours)
    and fork.theirs.graph.nodes.get(id) is some(theirs)
    and ours != theirs
    and fork.base.nodes.get(id) != ours
    and fork.base.nodes.get(id) != theirs
}

fn different_labels(fork: Fork) -> List<Reason> {
  claim every id, _ in fork.ours.area_of {
    if has_two_labels(fork, id) { dispute(result, id) }
  }

  var found = List<Reason>()
  for id, _ in fork.ours.area_of {
    ours = fork.ours.graph.nodes.get(id) else continue
    theirs = fork.theirs.graph.nodes.get(id) else continue
    original = fork.base.nodes.get(id)
    if ours != theirs and original != ours and original != theirs {
      found.push(:different_labels(id, ours, theirs))
    }
  }

  found
}

fn removals_in_use(fork: Fork, remover: Side) -> List<Reason> {
  claim every step in fork.branch(remover.other()).edits {
    every id: Id {
      if step is :rename_node(_) | :add_edge(_) and step.touches(id) and fork.removes(remover, id) {
        dispute(result, id)
      }
    }
  }

  var found = List<Reason>()
  for step in fork.branch(remover.other()).edits {
    match step {
      :rename_node(rename) if fork.removes(remover, rename.id) =>
        found.push(:removed_and_renamed(rename.id, remover))
      :add_edge(edge) => {
        if fork.removes(remover, edge.from) {
          found.push(:removed_and_connected(edge.from, remover, edge))
        }

        if edge.to != edge.from and fork.removes(remover, edge.to) {
          found.push(:removed_and_connected(edge.to, remover, edge))
        }
      }
      else => {}
    }
  }

  found
}

// The sides can differ in two ways on what replaces something that both remove. If one move
// replaces it, that change has the additions. But a node may be removed by one change, and its
// stand-in added by another. Then only their neighbors show that it was replaced.
fn different_replacements(fork: Fork) -> List<Reason> {
  var found = replaced_by_different_moves(fork)
  for id in with_different_stand_ins(fork) { found.add(:node_replaced(id)) }

  found.into_list()
}

fn replaced_by_different_moves(fork: Fork) -> Set<Reason> {
  var found = Set<Reason>()
  for side in Side.all {
    for area in fork.branch(side).areas {
      for change in area.changes {
        found.extend(replaced_otherwise(change.edits, fork.branch(side.other())))
      }
    }
  }

  found
}

// The removals of one change that the other side makes too, in an area that lacks some addition.
fn replaced_otherwise(steps: [Edit], other: Branch) -> List<Reason> {
  adders = areas_making(steps, other, step => step is :add_node(_) | :add_edge(_))
  var found = List<Reason>()
  for step in steps {
    remover = other.area_making(step) else continue
    if adders.all(adder => adder == remover) { continue }
    match step {
      :remove_node(node) => found.push(:node_replaced(node.id))
      :remove_edge(edge) => found.push(:edge_replaced(edge))
      else => {}
    }
  }

  found
}

// The side's areas that make the edits that count, with none for any that it doesn't make.
fn areas_making(steps: [Edit], side: Branch, counts: fn(Edit) -> Bool) -> Set<Int?> {
  var areas = Set<Int?>()
  for step in steps {
    if counts(step) { areas.add(side.area_making(step)) }
  }

  areas
}

// A new keyless node that only one side has.
data Unshared { side: Side, id: Id, node: Newcomer }

fn unshared_nodes(fork: Fork) -> List<Unshared> {
  var found = List<Unshared>()
  for side in Side.all {
    for number, node in newcomers(fork.base, fork.branch(side).graph) {
      id = Id.keyless(number)
      if not fork.branch(side.other()).graph.nodes.has(id) {
        found.push(Unshared { side, id, node })
      }
    }
  }

  found
}

fn include(edit added: Additions, new: Unshared) {
  if new.side is :ours { added.ours.push(new.id) } else { added.theirs.push(new.id) }
}

fn alike_at_neighbors(unshared: [Unshared], is_outgoing: Bool) -> List<Reason> {
  var groups = Map<(Id, Text), Additions>()
  for new in unshared {
    label = new.node.label
    neighbors = new.node.links.filter_map(link => if link.is_outgoing == is_outgoing {
      link.other
    } else {
      none
    })

    for neighbor in Set.of(neighbors) {
      include(edit groups.get_or_insert((neighbor, label), Additions { label }), new)
    }
  }

  groups.retain((_, added) => not added.ours.is_empty() and not added.theirs.is_empty())
  groups.map(((neighbor, _), added) => {
    if is_outgoing { :alike_before(neighbor, added) } else { :alike_after(neighbor, added) }
  })
}

fn alike_replacements(fork: Fork, unshared: [Unshared]) -> List<Reason> {
  var removed = Map<Text, List<Id>>()
  for step in fork.ours.edits {
    if step is :remove_node(node) and node.id is :keyless(_) and fork.removes(:theirs, node.id) {
      removed.get_or_insert(node.label, []).push(node.id)
    }
  }

  var groups = Map<Text, Additions>()
  for new in unshared {
    label = new.node.label
    if removed.has(label) {
      include(edit groups.get_or_insert(label, Additions { label }), new)
    }
  }

  groups.map((label, added) => :alike_replaced(removed[label].sorted_by(id => id.order()), added))
}

fn different_places(fork: Fork) -> List<Reason> {
  ours = placed_otherwise(fork.ours, fork.theirs)
  ours.intersection(placed_otherwise(fork.theirs, fork.ours)).map(id => :different_places(id))
}

// The nodes that a side places by a change with an edge that the other's area for that node lacks.
fn placed_otherwise(own: Branch, other: Branch) -> Set<Id> {
  var found = Set<Id>()
  for area in own.areas {
    for change in area.changes {
      touched = placed_by(change.move).filter(id => other.area_of.has(id))
      if touched.is_empty() { continue }
      adders = areas_making(change.edits, other, step => step is :add_edge(_))
      found.extend(touched.filter(id => adders.any(adder => adder != other.area_of[id])))
    }
  }

  found
}

fn placed_by(move: Move) -> List<Id> {
  match move {
    :splice(detour) => detour.nodes
    :change_key(keys) => [:key(keys.to)]
    :split(division) => division.parts.filter(part => part != division.whole)
    :merge(division) if not division.parts.has(division.whole) => [division.whole]
    else => []
  }
}
