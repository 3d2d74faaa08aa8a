// Gathers the areas that clash, directly or through others.

import graph { UnionFind }
import ../edits { Edit }
import ../network { Id }
import ../patching/areas { Area, node_name, times_listed }
import ./fork { Fork, Side }
import ./reasons { Reason, dispute }

// Areas that can't all be taken. Their ids are those of the combined graph. Numbers start at 1.
pub data Clash { number: Int, reasons: List<Reason>, ours: List<Area>, theirs: List<Area> }

pub fn Clash.areas(self, side: Side) -> [Area] {
  if side is :ours { @ours } else { @theirs }
}

// For each of a side's areas, the number of its clash if it's in one.
pub data ClashNumbers { count: Size, ours: List<Int?>, theirs: List<Int?> }

pub fn ClashNumbers.of_side(self, side: Side) -> [Int?] {
  if side is :ours { @ours } else { @theirs }
}

// Whether the side makes this edit in an area with this clash number, or with none.
pub spec fn ClashNumbers.puts(self, fork: Fork, side: Side, step: Edit, number: Int?) -> Bool {
  fork.branch(side).edits.has(step)
    and fork.branch(side).area_of.get(step.ends().0) is some(at)
    and 0 <= at < @of_side(side).size
    and @of_side(side)[at] == number
}

// Each area has an entry, and two that contest a node are in one clash.
pub spec fn ClashNumbers.cover(self, fork: Fork) -> Bool {
  @ours.size == fork.ours.areas.size and @theirs.size == fork.theirs.areas.size and every id: Id {
    if fork.is_contested(id) {
      fork.ours.area_of.get(id) is some(one)
        and fork.theirs.area_of.get(id) is some(other)
        and @ours[one] is not none
        and @ours[one] == @theirs[other]
    }
  }
}

pub fn ClashNumbers.new(fork: Fork, reasons: [Reason]) -> ClashNumbers {
  proved require every id: Id {
    if fork.is_contested(id) { dispute(reasons, id) }
  }

  claim result.cover(fork) and result.count <= reasons.size
  claim every side: Side {
    every entry in result.of_side(side) {
      if entry is some(number) { 1 <= number <= result.count }
    }
  }

  roots = link_areas(fork, reasons).labels(fork.ours.areas.size + fork.theirs.areas.size)
  var numbers = Map<Int, Int>()
  for at, reason in reasons {
    invariant every _, number in numbers { 1 <= number <= numbers.size }
    invariant every id, area in fork.ours.area_of {
      if dispute(reasons[..at], id) { numbers.has(roots[area]) }
    }

    _ = numbers.get_or_insert(roots[our_area(reason, fork)], numbers.size + 1)
  }

  prove every id: Id {
    if fork.is_contested(id) { fork.ours.area_of.has(id) and fork.theirs.area_of.has(id) }
  }

  ClashNumbers {
    count: numbers.size,
    ours: roots[..fork.ours.areas.size].map(root => numbers.get(root)),
    theirs: roots[fork.ours.areas.size..].map(root => numbers.get(root)),
  }
}

// Links the positions of the areas that clash, counting theirs after all of ours.
fn link_areas(fork: Fork, reasons: [Reason]) -> UnionFind {
  claim every id: Id {
    if dispute(reasons, id) { are_linked_at(id, fork, result) }
  }

  var linked = UnionFind()
  for at, reason in reasons {
    invariant every id: Id {
      if dispute(reasons[..at], id) { are_linked_at(id, fork, linked) }
    }

    first = our_area(reason, fork)
    nodes = reason.nodes()
    for count, node in nodes {
      invariant every id: Id {
        if dispute(reasons[..at], id) or nodes[..count].has(id) { are_linked_at(id, fork, linked) }
      }

      if fork.ours.area_of.get(node) is some(area) { _ = linked.union(first, area) }
      if fork.theirs.area_of.get(node) is some(area) {
        _ = linked.union(first, fork.ours.areas.size + area)
      }
    }
  }

  linked
}

spec fn are_linked_at(id: Id, fork: Fork, linked: UnionFind) -> Bool {
  if fork.ours.area_of.get(id) is some(one) and fork.theirs.area_of.get(id) is some(other) {
    linked.smallest_in_set(one) == linked.smallest_in_set(fork.ours.areas.size + other)
  }
}

// Both sides touch a reason's first node.
fn our_area(reason: Reason, fork: Fork) -> Int { fork.ours.area_of[reason.nodes()[0]] }

// The clash lists just the edits of the areas that have its number.
pub spec fn Clash.is_in(self, fork: Fork, numbers: ClashNumbers) -> Bool {
  every side: Side {
    every step: Edit {
      (times_listed(step, @areas(side)) > 0) == numbers.puts(fork, side, step, @number)
    }
  }
}

pub spec fn has_number(clashes: [Clash], number: Int) -> Bool {
  any clash in clashes { clash.number == number }
}

pub fn gather_clashes(fork: Fork, reasons: [Reason], numbers: ClashNumbers) -> List<Clash> {
  proved require numbers.cover(fork)

  claim result.size == numbers.count
  claim every number in 1..=numbers.count { has_number(result, number) } by {
    prove result[number - 1].number == number
  }

  claim every at, clash in result { clash.number == at + 1 and clash.is_in(fork, numbers) }

  ours = areas_by_clash(fork, :ours, numbers)
  theirs = areas_by_clash(fork, :theirs, numbers)
  own = reasons.group_by(reason => numbers.ours[our_area(reason, fork)])
  List.filled_by(numbers.count, at => Clash {
    number: at + 1,
    reasons: own[at + 1],
    ours: ours[at],
    theirs: theirs[at],
  })
}

fn areas_by_clash(fork: Fork, side: Side, numbers: ClashNumbers) -> List<List<Area>> {
  proved require numbers.cover(fork)

  claim result.size == numbers.count
  claim every at, areas in result {
    every step: Edit {
      (times_listed(step, areas) > 0) == numbers.puts(fork, side, step, at + 1)
    }
  }

  var groups = List.filled(numbers.count, List<Area>())
  for at, area in fork.branch(side).areas {
    invariant groups.size == numbers.count
    invariant every group, areas in groups {
      every step: Edit {
        (times_listed(step, areas) > 0)
          == (numbers.puts(fork, side, step, group + 1)
            and fork.branch(side).area_of[step.ends().0] < at)
      }
    }

    if numbers.of_side(side)[at] is some(number) { groups[number - 1].push(area) }
  }

  groups
}

// The edits of the side's areas that are in no clash.
pub fn free_edits(fork: Fork, side: Side, numbers: ClashNumbers) -> Set<Edit> {
  proved require numbers.cover(fork)

  claim every step: Edit { result.has(step) == numbers.puts(fork, side, step, none) }

  branch = fork.branch(side)
  branch.edits.filter(step => numbers.of_side(side)[branch.area_of[step.ends().0]] is none)
}

pub Clash is Shown {
  fn text(self) -> Text {
    var labels = Map<Id, Text>(), changes = List<Text>()
    for side in Side.all {
      changes.push("  {side}")
      for area in @areas(side) {
        for id, label in area.nodes { labels[id] = label }
        for change in area.changes { changes.push("    {area.describe(change)}") }
      }
    }

    reasons = @reasons.map(reason => "  {reason.in_words(id => node_name(id, labels))}")
    (["clash {@number}"] + reasons + changes).join("\n")
  }
}
