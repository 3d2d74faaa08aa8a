// Finds where a larger move also changes the labels of edges, which the move alone doesn't say.

import ./edits { Edit }
import ./network { Edge, Id }
import ./wording { listed }

// The edges that one change removes and adds at a node, in one direction.
pub type Exchange { removed: List<Edge> = [], added: List<Edge> = [] }

// Groups the edges by one end, and gives the groups whose labels change, in the order of that end.
pub fn changed_at(steps: [Edit], end: fn(Edge) -> Id, counts: fn(Id) -> Bool) -> List<Exchange> {
  var exchanges = Map<Id, Exchange>()
  for step in steps {
    match step {
      :remove_edge(edge) => exchanges.get_or_insert(end(edge), Exchange {}).removed.push(edge)
      :add_edge(edge) => exchanges.get_or_insert(end(edge), Exchange {}).added.push(edge)
      else => {}
    }
  }

  exchanges.retain((id, exchange) => counts(id) and exchange.changes_labels())
  exchanges.keys().sorted_by(id => id.order()).map(id => exchanges[id])
}

fn Exchange.changes_labels(self) -> Bool {
  not @removed.is_empty() and not @added.is_empty() and labels(@removed) != labels(@added)
}

fn labels(edges: [Edge]) -> Set<Text> { Set.of(edges.map(edge => edge.label)) }

pub fn Exchange.in_words(self, name: fn(Id) -> Text) -> Text {
  "changing {in_order(@removed, name)} to {in_order(@added, name)}"
}

fn in_order(edges: [Edge], name: fn(Id) -> Text) -> Text {
  listed(edges.sorted_by(edge => edge.order()).map(edge => edge.in_words(name)))
}
