// The keyless nodes that still need a partner, indexed so that a node's best partner can be found
// without trying them all. Nodes are positions in a survey.

import ../links { Link, Neighbor }
import ./clues { Clue, Likeness, likeness_of }
import ./survey { Entry, number_for }

// A node of the first graph, and one of the second.
pub type Pair = (Int, Int)

// The unpaired nodes that are most like a node. Of those that tie, any two are given.
pub type Choice = nobody | only(Int, Likeness) | tie(Int, Int, Likeness)

// Each unpaired node is filed under each of its clues twice, with its label and without.
pub data Heading { is_before: Bool, label: Int?, clue: Clue }

pub type Pool {
  pub readonly entries: [Entry],
  pub readonly partners: List<Int?>,
  pub readonly clues: List<Set<Clue>>,
  index: Map<Heading, Set<Int>>,
}
  claim @partners.size == @entries.size and @clues.size == @entries.size
  claim every node, entry in @entries {
    if entry.is_leftover() { @clues.get(node) is some(clues) and clues.has(:exists) }
  }

pub fn Pool.new(entries: [Entry]) -> Pool {
  var pool = Pool {
    entries,
    partners: entries.map(entry => entry.partner),
    clues: entries.map(entry => if entry.is_leftover() { Set.of([Clue.exists]) } else { Set() }),
    index: Map(),
  }

  var seen_profiles = Map<List<Link<Int, Int>>, Int>()
  for node, entry in entries {
    if not entry.is_leftover() { continue }
    pool.file(node, :exists)
    pool.add_clue(node, :profile(number_for(pool.profile(node), edit seen_profiles)))
    for link in entry.links {
      if link.other != node and pool.anchor(link.other) is some(anchor) {
        for clue in edge_clues(link.is_outgoing, anchor, link.label) { pool.add_clue(node, clue) }
      }
    }
  }

  pool
}

// A node's edges, each with the name of its other end, or -1 for the node itself.
fn Pool.profile(self, node: Int) -> List<Link<Int, Int>> {
  var links = @entries[node].links
  for edit link in links {
    link.other = if link.other == node { -1 } else { @entries[link.other].name }
  }

  links.sort_by(link => (link.is_outgoing, link.label, link.other))
  links
}

pub fn Pool.partner(self, node: Int) -> Int? { @partners[node] }

pub fn Pool.is_unpaired(self, node: Int) -> Bool {
  @entries[node].is_leftover() and @partners[node] is none
}

pub fn Pool.unpaired(self) -> List<Int> {
  List.filled_by(@entries.size, node => node).filter(node => @is_unpaired(node))
}

// Whether `pair` has made this pair.
pub spec fn Pool.has_pair(self, pair: Pair) -> Bool {
  @entries.get(pair.0) is some(entry)
    and entry.is_before
    and entry.is_leftover()
    and @partners[pair.0] == pair.1
}

pub fn Pool.pairs(self) -> List<Pair> {
  claim every pair: Pair { result.has(pair) == @has_pair(pair) }

  var pairs = List<Pair>()
  for node, entry in @entries {
    if entry.is_before and entry.is_leftover() and @partners[node] is some(partner) {
      pairs.push((node, partner))
    }
  }

  pairs
}

pub fn Pool.edge_count(self, node: Int) -> Int { @entries[node].links.size }

// Nodes whose labels differ have to share most of their neighbors.
pub fn Pool.is_convincing(self, first: Int, second: Int, likeness: Likeness) -> Bool {
  likeness.has_same_label
    or 2 * likeness.neighbors > max(@neighbor_count(first), @neighbor_count(second))
}

// The other nodes that this one leads to, plus those that lead to it.
fn Pool.neighbor_count(self, node: Int) -> Int {
  links = @entries[node].links.filter(link => link.other != node)
  Set.of(links.map(link => Neighbor { is_outgoing: link.is_outgoing, other: link.other })).size
}

fn Pool.anchor(self, node: Int) -> Int? { min(node, try @partners[node]) }

// Pairs two unpaired nodes, and returns the neighbors that gain a clue from it.
pub fn Pool.pair(edit self, first: Int, second: Int) -> List<Int> {
  for (node, partner) in [(first, second), (second, first)] {
    @partners[node] = partner
    for clue in copy @clues[node] { @unfile(node, clue) }
  }

  @inform_neighbors(first, second, are_paired: true)
}

// Undoes `pair`, and returns the neighbors that lose a clue by it.
pub fn Pool.unpair(edit self, first: Int, second: Int) -> List<Int> {
  for node in [first, second] {
    @partners[node] = none
    for clue in copy @clues[node] { @file(node, clue) }
  }

  @inform_neighbors(first, second, are_paired: false)
}

// Adds or removes the clues that a pair gives its leftover neighbors, and returns those neighbors.
fn Pool.inform_neighbors(edit self, first: Int, second: Int, are_paired: Bool) -> List<Int> {
  var informed = List<Int>()
  for node in [first, second] {
    for link in @entries[node].links {
      if link.other == node or not @entries[link.other].is_leftover() { continue }
      for clue in edge_clues(not link.is_outgoing, min(first, second), link.label) {
        if are_paired { @add_clue(link.other, clue) } else { @remove_clue(link.other, clue) }
      }

      informed.push(link.other)
    }
  }

  informed
}

fn edge_clues(is_outgoing: Bool, anchor: Int, label: Int) -> [Clue; 2] {
  [:neighbor(is_outgoing, anchor), :edge(is_outgoing, anchor, label)]
}

fn Pool.add_clue(edit self, node: Int, clue: Clue) {
  if @clues[node].add(clue) and @partners[node] is none { @file(node, clue) }
}

fn Pool.remove_clue(edit self, node: Int, clue: Clue) {
  proved require clue is not :exists

  if @clues[node].swap_remove(clue) and @partners[node] is none { @unfile(node, clue) }
}

fn Pool.file(edit self, node: Int, clue: Clue) {
  for heading in headings(@entries[node], clue) { @index.get_or_insert(heading, Set()).add(node) }
}

fn Pool.unfile(edit self, node: Int, clue: Clue) {
  for heading in headings(@entries[node], clue) { @index[heading].swap_remove(node) }
}

pub fn headings(entry: Entry, clue: Clue) -> [Heading; 2] {
  is_before = entry.is_before
  [Heading { is_before, label: entry.label, clue }, Heading { is_before, label: none, clue }]
}

pub spec fn Pool.score(self, first: Int, second: Int) -> Likeness {
  if not (0 <= first < @entries.size and 0 <= second < @entries.size) {
    return Likeness { has_same_label: false }
  }

  likeness_of(@entries[first].label == @entries[second].label, @clues[first], @clues[second])
}

pub fn Pool.likeness(self, first: Int, second: Int) -> Likeness {
  claim result == @score(first, second)

  Likeness(@entries[first].label == @entries[second].label, @clues[first], @clues[second])
}

// Remembers choices, for as long as no pair is made. Nodes that have the same leads make the same
// choice, so a crowd of twins needs only one search.
pub type Choices { by_node: Map<Int, Choice>, by_leads: Map<List<Heading>, Choice> }

pub fn Choices.new() -> Choices { Choices { by_node: Map(), by_leads: Map() } }

pub fn Choices.of(edit self, pool: Pool, node: Int) -> Choice {
  @by_node.get_or_insert_by(node, () => {
    leads = pool.leads(node)
    @by_leads.get_or_insert_by(leads, () => pool.search(node, leads))
  })
}

// Where the node's candidates are filed, rarest clue first. Those with another label are only
// candidates if none has its own.
fn Pool.leads(self, node: Int) -> List<Heading> {
  is_before = not @entries[node].is_before
  namesakes = Heading { is_before, label: @entries[node].label, clue: :exists }
  label = if @count(namesakes) > 0 { namesakes.label } else { none }
  @clues[node]
    .map(clue => Heading { is_before, label, clue })
    .map(heading => (heading, @count(heading)))
    .sorted_by(((_, count)) => count)
    .filter_map(((heading, count)) => if count > 0 { heading } else { none })
}

// Stops when no candidate that's left could change the answer, so the common clues, such as a hub,
// are seldom read through.
fn Pool.search(self, node: Int, leads: [Heading]) -> Choice {
  // No node that has yet to be tried is more alike than this.
  var ceiling = Likeness { has_same_label: leads.any(lead => lead.label is not none) }
  for lead in leads { ceiling.count(lead.clue, 1) }

  var choice = Choice.nobody, tried = Set<Int>()
  for lead in leads {
    // A crowd with the same tie has to choose again when one of the two that it names is taken.
    // Nodes tend to be taken from one end of the list, so the search starts in the middle.
    candidates = @index[lead]
    for step in 0..candidates.size {
      if choice.is_final(ceiling) { return choice }
      candidate = candidates.key_at((candidates.size / 2 + step) % candidates.size)
      if tried.add(candidate) {
        choice = choice.considering(candidate, @likeness(node, candidate))
      }
    }

    ceiling.count(lead.clue, -1)
  }

  choice
}

fn Pool.count(self, heading: Heading) -> Int { @index.get(heading)?.size else 0 }

fn Choice.considering(self, candidate: Int, likeness: Likeness) -> Choice {
  match self {
    :only(_, best) | :tie(_, _, best) if likeness < best => self
    :only(first, best) | :tie(first, _, best) if likeness == best => :tie(first, candidate, best)
    else => :only(candidate, likeness)
  }
}

fn Choice.is_final(self, ceiling: Likeness) -> Bool {
  match self {
    :nobody => false
    :only(_, best) => best > ceiling
    :tie(_, _, best) => best >= ceiling
  }
}
