// Finds splits, where a node's edges were shared out among parts, and mergers. One is the other
// read backwards, so `sign` says which graph has the parts. The comments here speak of a split.

import ../changes { Division }
import ./ledger { Ledger, Sign }
import ./losers { Link, Losers }
import ../network { Edge, Graph, Id, Node }

// The edges that were unexplained when the search began.
type Scene {
  sign: Sign,
  undivided: read Graph,
  divided: read Graph,
  gained: Map<Id, Map<Link, List<Edge>>>,  // Just the new nodes' links.
  lost: Map<Id, Map<Link, List<Edge>>>,    // Just the links that some new node gained.
  losers: Losers,
}

pub fn record_divisions(edit ledger: Ledger, sign: Sign, before: Graph, after: Graph) {
  claim ledger.continues(old ledger)

  scene = Scene(ledger, sign, before, after)
  var heirs = Map<Id, List<Id>>()
  var origins = Map<List<Link>, Id?>()  // This saves a crowd of twins from repeating one search.
  for node in ledger.nodes(sign) {
    links = scene.gained.get(node.id) else continue
    taken = links.keys().filter(link => scene.losers.count(link) > 0)
    if origins.get_or_insert_by(taken, () => scene.origin(taken)) is some(whole) {
      heirs.get_or_insert(whole, []).push(node.id)
    }
  }

  former = links_by_node(
    scene.undivided.edges.filter(edge => heirs.has(edge.from) or heirs.has(edge.to)).keys(),
    (id, _) => heirs.has(id),
  )
  for whole, candidates in heirs {
    had = Set.of(former[whole].keys())
    parts = candidates.filter(part => scene.is_part(part, whole, had))
    if scene.is_division(whole, parts, former[whole]) {
      scene.record(edit ledger, whole, parts, had)
    }
  }
}

fn Scene.new(ledger: Ledger, sign: Sign, before: Graph, after: Graph) -> Scene {
  from before, after

  new = Set.of(ledger.nodes(sign).map(node => node.id))
  gained = links_by_node(ledger.edges(sign), (id, _) => new.has(id))
  var wanted = Set<Link>()
  for _, links in gained {
    for link, _ in links { wanted.add(link) }
  }

  lost = links_by_node(ledger.edges(sign.opposite()), (_, link) => wanted.has(link))
  Scene {
    sign,
    undivided: if sign is :added { before } else { after },
    divided: if sign is :added { after } else { before },
    losers: Losers(lost.map((id, links) => (id, links.keys()))),
    gained,
    lost,
  }
}

fn links_by_node(edges: [Edge], keeps: fn(Id, Link) -> Bool) -> Map<Id, Map<Link, List<Edge>>> {
  var links = Map<Id, Map<Link, List<Edge>>>()
  for edge in edges {
    for (id, link) in [
      (edge.from, Link { is_outgoing: true, other: edge.to }),
      (edge.to, Link { is_outgoing: false, other: edge.from }),
    ] {
      if keeps(id, link) {
        links.get_or_insert(id, Map()).get_or_insert(link, []).push(edge)
      }
    }
  }

  links
}

fn Scene.is_in_both(self, id: Id) -> Bool { @undivided.nodes.has(id) and @divided.nodes.has(id) }

// `taken` are the links of a new node that other nodes lost. Returns the node that lost all of
// them, apart from any to itself, if just one did.
fn Scene.origin(self, taken: [Link]) -> Id? {
  if taken.is_empty() { return none }
  var links = copy taken
  links.sort_by_int(link => @losers.count(link))  // The rarest rule a node out soonest.
  var wholes = @losers.first_two(links, loser => @accounts_for(loser, links))

  // A whole that's next to its part needn't have lost the links to itself.
  for link in links {
    if wholes.size < 2 and @accounts_for(link.other, links) { wholes.add(link.other) }
  }

  if wholes.size == 1 { wholes.key_at(0) } else { none }
}

fn Scene.accounts_for(self, whole: Id, taken: [Link]) -> Bool {
  lost = @lost.get(whole) else return false
  taken.any(link => link.other != whole)
    and taken.all(link => link.other == whole or lost.has(link))
}

// Most of a part's links to the rest of the graph have to be ones that the whole had.
fn Scene.is_part(self, part: Id, whole: Id, had: Set<Link>) -> Bool {
  outside = @gained[part].keys().filter(link => link.other != whole and @is_in_both(link.other))
  inherited = outside.filter(link => had.has(link))
  if 2 * inherited.size <= outside.size { return false }
  if not @is_in_both(whole) { return true }

  // Beside a node that stays, it takes more to tell a part from a splice or a redirected edge.
  taken = inherited.filter(link => @lost[whole].has(link))
  took_both_ways = taken.any(link => link.is_outgoing) and taken.any(link => not link.is_outgoing)
  stands_apart = outside.size == @gained[part].size
  took_both_ways
    or (stands_apart and (inherited.size >= 2 or @divided.nodes[part] == @undivided.nodes[whole]))
}

// A node that stays has to keep an edge. One that goes has to leave most of its links to its parts.
fn Scene.is_division(self, whole: Id, parts: [Id], had: Map<Link, List<Edge>>) -> Bool {
  if @is_in_both(whole) {
    return not parts.is_empty()
      and had.any((_, edges) => edges.any(edge => @divided.edges.has(edge)))
  }

  inherited = Set.of(parts.flat_map(part => @gained[part].keys())).count(link => had.has(link))
  parts.size >= 2 and 2 * inherited > had.count((link, _) => @is_in_both(link.other))
}

// The change takes the edges that were handed on, and those among the parts. Edges that were
// dropped, or are altogether new, are left for other changes.
fn Scene.record(self, edit ledger: Ledger, whole: Id, new_parts: [Id], had: Set<Link>) {
  claim ledger.continues(old ledger)

  stays = @is_in_both(whole)
  var parts = Set<Id>(), gained = Set<Edge>(), lost = Set<Edge>()
  if stays { parts.add(whole) }
  parts.extend(new_parts)
  for part in new_parts {
    for link, edges in @gained[part] {
      if had.has(link) or parts.has(link.other) { gained.extend(edges) }
      if link.other != whole and @lost[whole].get(link) is some(former) { lost.extend(former) }
    }
  }

  var steps = ledger.unexplained_edges(@sign.opposite(), lost.keys())
    .map(edge => @sign.opposite().edge_edit(edge))
  if not stays {
    steps.push(@sign.opposite().node_edit(Node { id: whole, label: @undivided.nodes[whole] }))
  }

  for id in new_parts {
    steps.push(@sign.node_edit(Node { id, label: @divided.nodes[id] }))
  }

  for edge in gained { steps.push(@sign.edge_edit(edge)) }

  // A division is told whole or not at all, so it gives way if an earlier one took any of its
  // edits.
  if not steps.all(step => ledger.is_unexplained(step)) { return }
  division = Division { whole, parts: parts.keys() }
  ledger.record(if @sign is :added { :split(division) } else { :merge(division) }, steps)
}
