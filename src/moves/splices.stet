// Finds splices, where an edge gave way to a route through other nodes, and bypasses, where a route
// gave way to an edge. One is the other read backwards, so `sign` says which graph has the route.

import graph { reachable }
import ../changes { Detour }
import ../network { Edge, Graph, Id, Node }
import ./ledger { Ledger, Sign }

// The edges that were unexplained when the search began.
type Roads {
  sign: Sign,
  leaving: Map<Id, List<Edge>>,          // Those with the route's sign, by source.
  entering: Map<Id, List<Edge>>,         // The same, by target.
  direct: Map<Id, Map<Id, List<Edge>>>,  // Those with the other sign, by source and then by target.
}

fn Roads.new(ledger: Ledger, sign: Sign) -> Roads {
  claim result.sign == sign

  edges = ledger.edges(sign)
  entering = edges.group_by(edge => edge.to)
  var direct = Map<Id, Map<Id, List<Edge>>>()
  for edge in ledger.edges(sign.opposite()) {
    if entering.has(edge.to) {
      direct.get_or_insert(edge.from, Map()).get_or_insert(edge.to, []).push(edge)
    }
  }

  Roads { sign, leaving: edges.group_by(edge => edge.from), entering, direct }
}

fn at(edges: Map<Id, List<Edge>>, id: Id) -> [Edge] {
  from edges

  edges.get(id) else []
}

// A node is searched from at most this many entrances, so that a large side branch which many
// routes share doesn't take quadratic time.
const most_searches = 16

// Records the routes through nodes that only one graph has. Such a route has one entrance, and may
// then branch.
pub fn record_detours(edit ledger: Ledger, sign: Sign) {
  claim ledger.continues(old ledger)

  // At first each node goes to just one entrance, so that no route swallows the one beside it. That
  // can cut a route in two, so what's left is then open to the other entrances.
  search_from_entrances(edit ledger, sign, 1)
  search_from_entrances(edit ledger, sign, most_searches)
}

// No node is in more than `limit` searches, counting its own if it's an entrance.
fn search_from_entrances(edit ledger: Ledger, sign: Sign, limit: Int) {
  claim ledger.continues(old ledger)

  labels = Map.of(ledger.nodes(sign), node => (node.id, node.label))
  if labels.is_empty() { return }
  roads = Roads(ledger, sign)
  entrances =
    labels.keys().filter(id => at(roads.entering, id).any(edge => roads.direct.has(edge.from)))
  var searches = Map.of(entrances, id => (id, 1))
  for entrance in entrances {
    if not is_free(entrance, ledger, sign, labels) { continue }
    var block = Set.of([entrance]), done = 0
    while done < block.size {
      invariant every id in block { is_free(id, ledger, sign, labels) }

      for edge in at(roads.leaving, block.key_at(done)) {
        if (searches.get(edge.to) else 0) < limit
            and is_free(edge.to, ledger, sign, labels)
            and block.add(edge.to) {
          searches.increment(edge.to)
        }
      }

      done += 1
    }

    record_route(edit ledger, roads, block, labels)
  }
}

// Whether this is one of the labeled nodes, and no change has taken it.
fn is_free(id: Id, ledger: Ledger, sign: Sign, labels: Map<Id, Text>) -> Bool {
  labels.get(id) is some(label) and ledger.is_unexplained(sign.node_edit(Node { id, label }))
}

// Records the routes through one node that both graphs have, as when it's moved.
pub fn record_moved_nodes(edit ledger: Ledger, sign: Sign, before: Graph, after: Graph) {
  claim ledger.continues(old ledger)

  roads = Roads(ledger, sign)
  for id, _ in roads.entering {
    if before.nodes.has(id) and after.nodes.has(id) {
      record_route(edit ledger, roads, Set.of([id]), Map())
    }
  }
}

// Records a change if direct edges were swapped for ways through `block`, entered by its first
// node. `labels` has the nodes that come or go with the route.
fn record_route(edit ledger: Ledger, roads: Roads, block: Set<Id>, labels: Map<Id, Text>) {
  proved require every id, label in labels {
    if block.has(id) {
      ledger.is_unexplained(roads.sign.node_edit(Node { id, label }))
    }
  }

  claim ledger.continues(old ledger)
  claim every node: Node {
    block.has(node.id)
      or ledger.is_unexplained(roads.sign.node_edit(node))
        == (old ledger).is_unexplained(roads.sign.node_edit(node))
  }

  sign = roads.sign
  ways_in = ledger.unexplained_edges(sign, at(roads.entering, block.key_at(0)))
    .filter(edge => not block.has(edge.from))
  prove every edge in ways_in { ledger.is_unexplained(sign.edge_edit(edge)) }
  onward = ledger.unexplained_edges(sign, block.keys().flat_map(id => copy at(roads.leaving, id)))
  ways_out = onward.filter(edge => not block.has(edge.to))
  prove every edge in ways_out { ledger.is_unexplained(sign.edge_edit(edge)) }
  replaced = ledger.unexplained_edges(sign.opposite(), direct_edges(roads, ways_in, ways_out))
  if replaced.is_empty() { return }

  sources = Set.of(replaced.map(edge => edge.from))
  targets = Set.of(replaced.map(edge => edge.to))
  exits = ways_out.filter(edge => targets.has(edge.to))
  prove every edge in exits { ledger.is_unexplained(sign.edge_edit(edge)) }

  // A node that doesn't lead to an exit is a side branch, and no part of the route.
  route = reachable(exits.map(edge => edge.from), id => {
    at(roads.entering, id).map(edge => edge.from).filter(previous => block.has(previous))
  })

  nodes = block.keys().filter(id => route.has(id))
  edges = ways_in.filter(edge => sources.has(edge.from))
    + onward.filter(edge => route.has(edge.to) and labels.has(edge.to))
    + exits
  prove every id in nodes { block.has(id) }
  prove every edge in edges { ledger.is_unexplained(sign.edge_edit(edge)) }
  steps = replaced.map(edge => sign.opposite().edge_edit(edge))
    + nodes.filter_map(id => sign.node_edit(Node { id, label: try labels.get(id) }))
    + edges.map(edge => sign.edge_edit(edge))
  prove every step in steps {
    match step {
      :add_node(node) | :remove_node(node) => block.has(node.id)
      else => true
    }
  }

  detour = Detour { nodes, edges: replaced }
  ledger.record(if sign is :added { :splice(detour) } else { :bypass(detour) }, steps)
}

// The direct edges from where a way in starts to where a way out ends. Of parallel ones, only those
// whose label is on one of those ways count.
fn direct_edges(roads: Roads, ways_in: [Edge], ways_out: [Edge]) -> List<Edge> {
  by_target = labels_by(ways_out, edge => edge.to)
  var found = List<Edge>()
  for source, labels_in in labels_by(ways_in, edge => edge.from) {
    direct = roads.direct.get(source) else continue

    // Either map may be a hub's, so only the smaller is read through.
    for target in if direct.size < by_target.size { direct.keys() } else { by_target.keys() } {
      labels_out = by_target.get(target) else continue
      parallel = at(direct, target)
      found.append(parallel.filter(edge => {
        parallel.size == 1 or labels_in.has(edge.label) or labels_out.has(edge.label)
      }))
    }
  }

  found
}

fn labels_by(edges: [Edge], end: fn(Edge) -> Id) -> Map<Id, Set<Text>> {
  var labels = Map<Id, Set<Text>>()
  for edge in edges { labels.get_or_insert(end(edge), Set()).add(edge.label) }

  labels
}
