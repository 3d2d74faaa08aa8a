// Gives results in the words that they print as, for tests to compare.

import graphdiff { Connections, compare }
import ./drawing { draw }

// The words of each area's changes. It also checks that the patch gives the second graph.
pub fn story_by_area(before: Str, after: Str) -> List<List<Text>> {
  patch = compare(draw(before), draw(after))
  expect patch.apply(draw(before)) == draw(after)
  patch.areas.map(area => area.changes.map(change => area.describe(change)))
}

pub fn story(before: Str, after: Str) -> List<Text> {
  story_by_area(before, after).flat_map(lines => lines)
}

pub fn gained_and_lost(found: Connections) -> (List<Text>, List<Text>) {
  (found.gained.map(path => "{path}"), found.lost.map(path => "{path}"))
}
