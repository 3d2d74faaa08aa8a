// The result of combining two sides.

import ../connections { Connections, surprises }
import ../edits { Edit, collide_at, is_difference, same_differences_match }
import ../network { Graph, Id }
import ../patching/areas { edits_of }
import ./clash_rules { clash_reasons }
import ./clashes { Clash, ClashNumbers, free_edits, gather_clashes, has_number }
import ./fork { Branch, Fork, Side }
import ./overlay { can_overlay, overlay }

pub type Combination {
  // The base, with the edits of each area that's in no clash, or on the side that won its clash.
  pub readonly graph: Graph,
  pub readonly clashes: List<Clash>,  // Those that are open, in the order of their numbers.
  fork: Frozen<Fork>,
  watched: List<Id>,
  // These two record what became of each area, for the claims. As proof-only values, they would
  // rule out `==`.
  numbers: ClashNumbers,
  winners: Map<Int, Side>,  // By the number of each clash that's been settled.
}
  claim @numbers.cover(@fork.value) and has_just_taken(@graph, @fork.value, @numbers, @winners)
  claim every clash in @clashes {
    clash.is_in(@fork.value, @numbers) and not @winners.has(clash.number)
  }
  claim every j in 0..@clashes.size {
    every i in 0..j { @clashes[i].number < @clashes[j].number }
  }
  claim every side: Side {
    every entry in @numbers.of_side(side) {
      if entry is some(number) { @winners.has(number) or has_number(@clashes, number) }
    }
  }

pub Combination is Equal

// No clash has this number, or it has been settled already.
pub data NotOpen { number: Int }

pub spec fn Combination.is_of(self, base: Graph, ours: Graph, theirs: Graph) -> Bool {
  @fork.is_of(base, ours, theirs)
}

pub spec fn Combination.watches(self, ids: [Id]) -> Bool {
  every id: Id { @watched.has(id) == ids.has(id) }
}

// A side's graph and areas, in the combined graph's ids.
pub spec fn Combination.branch(self, side: Side) -> Branch { @fork.branch(side) }

// The clash, open or settled, of the side's area at this position.
pub spec fn Combination.clash_of(self, side: Side, at: Int) -> Int? {
  try @numbers.of_side(side).get(at)
}

pub spec fn Combination.winner_of(self, number: Int) -> Side? { @winners.get(number) }

// The side makes this edit in an area that's in no clash, or in one that the side won.
spec fn is_taken(
  side: Side,
  step: Edit,
  fork: Fork,
  numbers: ClashNumbers,
  winners: Map<Int, Side>,
) -> Bool {
  numbers.puts(fork, side, step, none)
    or any number, winner in winners { winner == side and numbers.puts(fork, side, step, number) }
}

spec fn has_just_taken(
  graph: Graph,
  fork: Fork,
  numbers: ClashNumbers,
  winners: Map<Int, Side>,
) -> Bool {
  every step: Edit {
    is_difference(step, fork.base, graph)
      == (is_taken(:ours, step, fork, numbers, winners)
        or is_taken(:theirs, step, fork, numbers, winners))
  }
}

pub fn assemble(take fork: Fork, take watched: List<Id>) -> Combination {
  claim identical(result.fork.value, old fork)
    and result.watched == old watched
    and result.winners.is_empty()
  claim if (old fork).has_equal_sides {
    result.clashes.is_empty() and result.graph.matches((old fork).ours.graph)
  }

  reasons = clash_reasons(fork)
  numbers = ClashNumbers(fork, reasons)
  (ours, theirs) = (free_edits(fork, :ours, numbers), free_edits(fork, :theirs, numbers))
  proof areas_fit(fork.base, ours, fork, :ours, numbers, none)
  with_ours = overlay(fork.base, ours, proof_only(fork.base), proof_only(fork.ours.graph))
  proof areas_fit(with_ours, theirs, fork, :theirs, numbers, none)
  graph = overlay(with_ours, theirs, proof_only(fork.base), proof_only(fork.theirs.graph))
  prove if fork.has_equal_sides { graph.matches(fork.ours.graph) } by {
    same_differences_match(fork.base, graph, fork.ours.graph)
  }

  Combination {
    graph,
    clashes: gather_clashes(fork, reasons, numbers),
    fork: Frozen.of(fork),
    watched,
    numbers,
    winners: Map(),
  }
}

// Returns the combination in which the clash is closed, and the winner's areas in it are taken.
pub fn Combination.settle(take self, number: Int, winner: Side) -> Combination fails NotOpen {
  claim succeeds == any clash in old @clashes { clash.number == number }
  claim if succeeds { result.follows(old self, number, winner) }

  at = @clashes.find_where(clash => clash.number == number) else fail NotOpen { number }
  steps = edits_of(@clashes[at].areas(winner))
  proof areas_fit(@graph, steps, @fork.value, winner, @numbers, number)
  @clashes.remove(at)
  @winners[number] = winner
  @graph = overlay(@graph, steps, proof_only(@fork.base), proof_only(@fork.branch(winner).graph))
  self
}

// It's the earlier combination with just this clash settled. No id or other clash has changed.
pub spec fn Combination.follows(self, earlier: Combination, number: Int, winner: Side) -> Bool {
  identical(@fork, earlier.fork)
    and @numbers == earlier.numbers
    and @watched == earlier.watched
    and (every other: Int {
      @winner_of(other) == if other == number { winner } else { earlier.winner_of(other) }
    })
    and any at, clash in earlier.clashes {
      clash.number == number
        and identical(@clashes, earlier.clashes[..at] + earlier.clashes[at + 1..])
    }
}

// A side's areas in one clash, or in none, fit a graph that has nothing of the other's in that
// clash.
proof fn areas_fit(
  graph: Graph,
  steps: Set<Edit>,
  fork: Fork,
  side: Side,
  numbers: ClashNumbers,
  number: Int?,
) {
  require numbers.cover(fork)
  require every step: Edit { steps.has(step) == numbers.puts(fork, side, step, number) }
  require every step: Edit {
    if is_difference(step, fork.base, graph) {
      fork.branch(side).edits.has(step)
        or (fork.branch(side.other()).edits.has(step)
          and (number is none or not numbers.puts(fork, side.other(), step, number)))
    }
  }

  claim can_overlay(graph, steps, fork.base, fork.branch(side).graph)

  prove every step in steps {
    every other in fork.branch(side.other()).edits {
      every id: Id {
        if collide_at(id, step, other) {
          fork.is_contested(id)
            and number is not none
            and numbers.puts(fork, side.other(), other, number)
        }
      }
    }
  }
}

// The combined graph's id for a side's node, or none if either of those graphs lacks the node.
pub fn Combination.id_of(self, side: Side, id: Id) -> Id? {
  branch = @fork.branch(side)
  combined = try branch.numbering.translate(id)
  if branch.graph.nodes.has(combined) and @graph.nodes.has(combined) { combined } else { none }
}

// The paths between watched nodes that `graph` has and neither side has, or that only it lacks.
// Each call searches the graphs, so that settling doesn't have to.
pub fn Combination.surprises(self) -> Connections {
  claim result.are_surprises(@graph, @fork.ours.graph, @fork.theirs.graph, @watched)

  surprises(@graph, @fork.ours.graph, @fork.theirs.graph, @watched)
}

pub Combination is Shown {
  fn text(self) -> Text {
    (@clashes.map(clash => "{clash}") + @surprises().lines()).join("\n")
  }
}

pub NotOpen is Shown {
  fn text(self) -> Text { "there is no open clash {@number}" }
}
