// Compares two sides with their base, and gives each node one id across all three graphs.

import ../changes { Change, are_renumbered, renumbered_changes, times_told }
import ../edits { Edit, are_differences, collide_at, is_difference }
import ../moves/find_changes { find_changes }
import ../network { Graph, Id }
import ../numbering { Numbering, keyless_numbers, renumbering_keeps_differences, turns_twice }
import ../pairing/alignment { Alignment }
import ../pairing/pairing { pair_keyless }
import ../patching/areas { Area, divide, times_listed }
import ./newcomers { shared_numbers }

pub type Side = ours | theirs

pub fn Side.other(self) -> Side {
  if self is :ours { :theirs } else { :ours }
}

pub type Fork {
  pub readonly base: Graph,
  pub readonly ours: Branch,
  pub readonly theirs: Branch,
  pub readonly has_equal_sides: Bool,
}
  claim are_differences(@ours.edits, @base, @ours.graph)
  claim are_differences(@theirs.edits, @base, @theirs.graph)
  claim if @has_equal_sides { identical(@ours, @theirs) }

// One side, in the combined graph's ids.
pub type Branch {
  pub readonly graph: Graph,
  pub readonly numbering: Numbering,  // This leads from the side's own numbers.
  pub readonly edits: Set<Edit>,
  pub readonly areas: List<Area>,
  pub readonly area_of: Map<Id, Int>,  // The position of each touched node's area.
}
  claim every _, at in @area_of { 0 <= at < @areas.size }
  claim every step in @edits {
    @area_of.has(step.ends().0) and @area_of.get(step.ends().0) == @area_of.get(step.ends().1)
  }

  claim every at, area in @areas {
    every step: Edit {
      (times_told(step, area.changes) > 0)
        == (@edits.has(step) and @area_of.get(step.ends().0) == at)
    }
  }

// A side in the base's numbers, and its changes from the base.
type Comparison { graph: Graph, numbering: Numbering, changes: List<Change> }

spec fn Comparison.is_with(self, base: Graph) -> Bool {
  every step: Edit {
    (times_told(step, @changes) > 0) == is_difference(step, base, @graph)
  }
}

// Whether it has this base, and these sides with only their numbers changed.
pub spec fn Fork.is_of(self, base: Graph, ours: Graph, theirs: Graph) -> Bool {
  identical(@base, base)
    and @ours.numbering.turns(ours, @ours.graph)
    and @theirs.numbering.turns(theirs, @theirs.graph)
}

pub fn Fork.new(base: Graph, ours: Graph, theirs: Graph) -> Fork {
  claim result.is_of(base, ours, theirs) and result.has_equal_sides == (ours == theirs)

  // With one branch for both, each new keyless node is shared with its counterpart.
  if ours == theirs {
    both = Branch(base, Comparison(base, ours))
    return Fork { ours: both, theirs: both, base, has_equal_sides: true }
  }

  // Numbers can decide between two moves, and moves can decide a clash. So each side's moves are
  // found before the other has any say in its numbers.
  our_side = Comparison(base, ours)
  their_side = Comparison(base, theirs)
  beside_ours = their_side.renumbered(joint_numbering(base, our_side.graph, their_side.graph))
  Fork {
    ours: Branch(base, our_side),
    theirs: Branch(base, beside_ours),
    base,
    has_equal_sides: false,
  }
}

pub fn Fork.branch(self, side: Side) -> read Branch {
  if side is :ours { @ours } else { @theirs }
}

// The sides have edits that can't both be made, because of this node.
pub spec fn Fork.is_contested(self, id: Id) -> Bool {
  any ours in @ours.edits {
    any theirs in @theirs.edits { collide_at(id, ours, theirs) }
  }
}

pub fn Fork.removes(self, side: Side, id: Id) -> Bool {
  @base.nodes.has(id) and not @branch(side).graph.nodes.has(id)
}

// The position of the area that has this edit, if the side makes it.
pub fn Branch.area_making(self, step: Edit) -> Int? {
  if @edits.has(step) { @area_of[step.ends().0] } else { none }
}

fn Comparison.new(base: Graph, side: Graph) -> Comparison {
  claim result.is_with(base) and result.numbering.turns(side, result.graph)

  // Pairing would leave ties unpaired even in an untouched side.
  partners = if side == base { own_partners(base) } else { pair_keyless(base, side) }
  Alignment { graph, numbering } = Alignment(base, side, partners)
  Comparison { changes: find_changes(base, graph), graph, numbering }
}

fn own_partners(graph: Graph) -> Map<Int, Int> {
  Map.of(keyless_numbers(graph).into_list(), number => (number, number))
}

// Leads from their numbers to the combined graph's. It only changes those of their new nodes that
// are shared, or whose numbers ours uses.
fn joint_numbering(base: Graph, ours: Graph, theirs: Graph) -> Numbering {
  claim result.keeps(base)

  in_base = keyless_numbers(base)
  var partners = shared_numbers(base, ours, theirs)
  for number in in_base { partners[number] = number }
  prove every number: Int {
    if base.nodes.has(:keyless(number)) { partners.get(number) == number }
  }

  // The base's numbers count for both sides, so that a new node never gets a removed one's.
  Numbering.aligning(
    keyless_numbers(ours).union(in_base),
    keyless_numbers(theirs).union(in_base),
    partners,
  )
}

fn Comparison.renumbered(self, next: Numbering) -> Comparison {
  claim every side: Graph {
    if @numbering.turns(side, @graph) { result.numbering.turns(side, result.graph) }
  } by {
    turns_twice(@numbering, next, result.numbering, side, @graph, result.graph)
  }

  claim every base: Graph {
    if @is_with(base) and next.keeps(base) { result.is_with(base) }
  } by {
    changes_carry_over(self, result, next, base)
  }

  Comparison {
    graph: next.apply(@graph) catch _ { panic("each keyless node has a number") },
    numbering: @numbering.then(next),
    changes: renumbered_changes(@changes, next),
  }
}

proof fn changes_carry_over(
  side: Comparison,
  renumbered: Comparison,
  next: Numbering,
  base: Graph,
) {
  require side.is_with(base), next.keeps(base), next.turns(side.graph, renumbered.graph)
  require are_renumbered(renumbered.changes, side.changes, next)

  claim renumbered.is_with(base)

  prove every step: Edit {
    if is_difference(step, base, side.graph) {
      next.translate_edit(step) is some(new) and is_difference(new, base, renumbered.graph)
    }
  } by {
    renumbering_keeps_differences(next, base, side.graph, renumbered.graph, step)
  }

  prove every step: Edit {
    if is_difference(step, base, renumbered.graph) { times_told(step, renumbered.changes) > 0 }
  } by {
    // The reversed numbering gives the difference that this one came from.
    renumbering_keeps_differences(next, base, side.graph, renumbered.graph, step)
  }
}

fn Branch.new(base: Graph, take side: Comparison) -> Branch {
  claim identical(result.graph, (old side).graph)
    and identical(result.numbering, (old side).numbering)
  claim every step: Edit {
    result.edits.has(step) == (times_told(step, (old side).changes) > 0)
  }

  areas = divide(side.changes, base, side.graph)
  var edits = Set<Edit>(), area_of = Map<Id, Int>()
  for at, area in areas {
    invariant every step: Edit { edits.has(step) == (times_listed(step, areas[..at]) > 0) }
    invariant every id, done in area_of { 0 <= done < at and areas[done].nodes.has(id) }
    invariant every done in 0..at {
      every id, _ in areas[done].nodes { area_of.get(id) == done }
    }

    edits.add_all(area.edits())
    for id, _ in area.nodes { area_of[id] = at }
  }

  prove every area in areas {
    every step: Edit {
      if times_told(step, area.changes) > 0 {
        area.nodes.has(step.ends().0) and area.nodes.has(step.ends().1)
      }
    }
  }

  prove every step in edits {
    any area in areas { times_told(step, area.changes) > 0 }
  }

  Branch { graph: side.graph, numbering: side.numbering, edits, areas, area_of }
}
