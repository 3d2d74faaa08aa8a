// Gathers the areas that clash, directly or through others.

import graph { UnionFind }
import ./areas { Area, node_name }
import ./fork { Fork, Side }
import ./reasons { Reason }
import ./network { Id }

// Areas that can't all be taken. Their ids are those of the combined graph. Numbers start at 1.
pub data Clash { number: Int, reasons: List<Reason>, ours: List<Area>, theirs: List<Area> }

pub fn Clash.areas(self, side: Side) -> [Area] {
  if side is :ours { @ours } else { @theirs }
}

// For each of a side's areas, the number of its clash if it's in one.
pub data ClashNumbers { ours: List<Int?>, theirs: List<Int?> }

pub fn ClashNumbers.of_side(self, side: Side) -> [Int?] {
  if side is :ours { @ours } else { @theirs }
}

pub fn ClashNumbers.new(fork: Fork, reasons: [Reason]) -> ClashNumbers {
  var linked = UnionFind()
  for reason in reasons {
    areas = areas_named(reason, fork)
    for area in areas { _ = linked.union(areas[0], area) }
  }

  roots = linked.labels(fork.ours.areas.size + fork.theirs.areas.size)
  var numbers = Map<Int, Int>()
  for reason in reasons {
    _ = numbers.get_or_insert(roots[our_area(reason, fork)], numbers.size + 1)
  }

  ClashNumbers {
    ours: roots[..fork.ours.areas.size].map(root => numbers.get(root)),
    theirs: roots[fork.ours.areas.size..].map(root => numbers.get(root)),
  }
}

// The positions of the areas that clash for this reason, counting theirs after all of ours.
fn areas_named(reason: Reason, fork: Fork) -> List<Int> {
  nodes = reason.nodes()
  nodes.filter_map(id => fork.ours.area_of.get(id))
    + nodes.filter_map(id => fork.ours.areas.size + try fork.theirs.area_of.get(id))
}

// Both sides touch a reason's first node.
fn our_area(reason: Reason, fork: Fork) -> Int { fork.ours.area_of[reason.nodes()[0]] }

pub fn gather_clashes(fork: Fork, reasons: [Reason], numbers: ClashNumbers) -> List<Clash> {
  ours = areas_by_clash(fork.ours.areas, numbers.ours)
  theirs = areas_by_clash(fork.theirs.areas, numbers.theirs)
  reasons
    .group_by(reason => numbers.ours[our_area(reason, fork)] else panic("it's in a clash"))
    .map((number, own) => Clash {
      number,
      reasons: own,
      ours: ours[number],
      theirs: theirs[number],
    })
}

fn areas_by_clash(areas: [Area], numbers: [Int?]) -> Map<Int, List<Area>> {
  var groups = Map<Int, List<Area>>()
  for at, area in areas {
    if numbers[at] is some(number) { groups.get_or_insert(number, []).push(area) }
  }

  groups
}

pub Clash is Shown {
  fn text(self) -> Text {
    var labels = Map<Id, Text>(), changes = List<Text>()
    for side in Side.all {
      changes.push("  {side}")
      for area in @areas(side) {
        for id, label in area.nodes { labels[id] = label }
        for change in area.changes { changes.push("    {area.describe(change)}") }
      }
    }

    reasons = @reasons.map(reason => "  {reason.in_words(id => node_name(id, labels))}")
    (["clash {@number}"] + reasons + changes).join("\n")
  }
}
