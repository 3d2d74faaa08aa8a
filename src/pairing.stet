// Pairs the keyless nodes of two graphs.

import ./network { Graph }
import ./survey { survey }

// Maps the number of each paired keyless node in the second graph to its partner's in the first.
pub fn pair_keyless(before: Graph, after: Graph) -> Map<Int, Int> {
  entries = survey(before, after)
  var numbers = Map<Int, Int>()
  for entry in entries {
    if not entry.is_before
        and entry.id is :keyless(number)
        and entry.partner is some(partner)
        and entries[partner].id is :keyless(old_number) {
      numbers[number] = old_number
    }
  }

  numbers
}
