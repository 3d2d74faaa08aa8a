// A slow model of pairing, written from README.md and NOTES.md. It shares no code with the package.

import graphdiff { Graph, Id }

// A node of the first graph, and one of the second.
pub type Pair = (Id, Id)

pub data Model { before: Graph, after: Graph, found: Map<Id, Id> = Map() }

// Maps each node of the first graph that should be paired to its partner.
pub fn plain_pairs(before: Graph, after: Graph) -> Map<Id, Id> {
  var model = Model { before, after }, withdrawn = Set<Pair>()
  for id, label in before.nodes {
    if id is :key(_) {
      if after.nodes.has(id) { model.found[id] = id }
    } else if labeled(before, label) == [id] and labeled(after, label) is [partner] {
      model.found[id] = partner
    }
  }

  loop {
    model.pair_in_rounds(withdrawn)
    doubtful = model.doubtful()
    if doubtful.is_empty() { return model.found }
    withdrawn.extend(doubtful)
    for (first, _) in doubtful { model.found.swap_remove(first) }
  }
}

fn Model.pair_in_rounds(edit self, withdrawn: Set<Pair>) {
  var latest = List<Pair>()
  loop {
    mutual = @mutual_choices().filter(pair => not withdrawn.has(pair))
    anchored = mutual.filter(pair => @goodness(pair).1 > 0)
    small =
      anchored.filter(pair => links(@before, pair.0).size < 64 and links(@after, pair.1).size < 64)
    nearby = small.filter(pair => latest.any(last => {
      are_adjacent(@before, pair.0, last.0) or are_adjacent(@after, pair.1, last.1)
    }))

    latest = [nearby, anchored, mutual].first_where(pairs => not pairs.is_empty()) else return
    for (first, second) in latest { @found[first] = second }
  }
}

fn Model.mutual_choices(self) -> List<Pair> {
  taken = Set.of(@found.values())
  free = @candidates().filter(pair => not @found.has(pair.0) and not taken.has(pair.1))
  scores = Map.of(free, pair => (pair, @goodness(pair)))
  scores
    .filter(
      (pair, score) => scores.all((other, offer) => offer < score or not compete(pair, other))
    )
    .keys()
    .filter(pair => @is_convincing(pair))
}

// The keyless pairs that aren't convincing, or that have a rival.
pub fn Model.doubtful(self) -> List<Pair> {
  candidates = @candidates()
  pairs = candidates.filter(pair => @found.get(pair.0) == pair.1)
  scores = Map.of(pairs, pair => (pair, @goodness(pair)))
  pairs.filter(
    pair => not @is_convincing(pair) or candidates.any(other => {
      if not compete(pair, other) { return false }
      offer = @goodness(other)
      scores.all((held, score) => score <= offer or not compete(held, other))
    })
  )
}

// Whether the pairs have just one node in common.
fn compete(one: Pair, other: Pair) -> Bool { (one.0 == other.0) != (one.1 == other.1) }

fn Model.candidates(self) -> List<Pair> {
  keyless(@before).flat_map(first => keyless(@after).map(second => (first, second)))
}

fn Model.is_convincing(self, pair: Pair) -> Bool {
  score = @goodness(pair)
  score.0 or 2 * score.1 > max(neighbors(@before, pair.0).size, neighbors(@after, pair.1).size)
}

fn Model.goodness(self, pair: Pair) -> (Bool, Int, Int, Bool) {
  (first, second) = pair
  (their_neighbors, their_links) = (neighbors(@after, second), links(@after, second))
  (
    @before.nodes[first] == @after.nodes[second],
    neighbors(@before, first).count(((way, other)) => {
      @found.get(other) is some(partner) and their_neighbors.has((way, partner))
    }),
    links(@before, first).count(((way, other, label)) => {
      other != first
        and @found.get(other) is some(partner)
        and partner != second
        and their_links.has((way, partner, label))
    }),
    profile(@before, first) == profile(@after, second),
  )
}

fn keyless(graph: Graph) -> List<Id> { graph.nodes.keys().filter(id => id is :keyless(_)) }

fn labeled(graph: Graph, label: Str) -> List<Id> {
  keyless(graph).filter(id => graph.nodes[id] == label)
}

fn are_adjacent(graph: Graph, one: Id, other: Id) -> Bool {
  links(graph, one).any(link => link.1 == other)
}

fn links(graph: Graph, id: Id) -> List<(Text, Id, Text)> {
  var found = List<(Text, Id, Text)>()
  for edge in graph.edges {
    if edge.from == id { found.push(("to", edge.to, edge.label)) }
    if edge.to == id { found.push(("from", edge.from, edge.label)) }
  }

  found
}

fn neighbors(graph: Graph, id: Id) -> Set<(Text, Id)> {
  Set.of(links(graph, id).filter(link => link.1 != id).map(link => (link.0, link.1)))
}

fn profile(graph: Graph, id: Id) -> List<Text> {
  links(graph, id)
    .map(((way, other, label)) => match other {
      :key(key) => "{label} {way} key {key}"
      :keyless(_) if other == id => "{label} {way} itself"
      :keyless(_) => "{label} {way} label {graph.nodes[other]}"
    })
    .sorted()
}
