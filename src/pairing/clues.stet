// Scores two nodes by what they have in common.

// How alike two nodes are. An earlier field outweighs all later ones.
pub data Likeness {
  has_same_label: Bool,
  neighbors: Int = 0,  // The paired nodes that both lead to, plus those that lead to both.
  edges: Int = 0,      // The edges to or from those that have the same label too.
  profile: Int = 0,    // 1 if all their edges agree, going by their neighbors' keys and labels.
}

pub Likeness is Ordered

// Something that nodes of the two graphs can have in common. An anchor is a pair of nodes, and is
// named by the one in the first graph.
pub type Clue =
  | exists
  | neighbor(is_outgoing: Bool, anchor: Int)
  | edge(is_outgoing: Bool, anchor: Int, label: Int)
  | profile(Int)  // The number for all of a node's edges, going by its neighbors' keys and labels.

// The field of a likeness that a clue counts toward.
pub type Field = neighbors | edges | profile

pub spec fn Clue.field(self) -> Field? {
  match self {
    :exists => none
    :neighbor(_, _) => :neighbors
    :edge(_, _, _) => :edges
    :profile(_) => :profile
  }
}

pub spec fn Likeness.get(self, field: Field) -> Int {
  match field {
    :neighbors => @neighbors
    :edges => @edges
    :profile => @profile
  }
}

pub spec fn in_common(ones: Set<Clue>, others: Set<Clue>, field: Field) -> Int {
  ones.keys().count(clue => clue.field() == field and others.has(clue))
}

// Defines a likeness.
pub spec fn likeness_of(has_same_label: Bool, ones: Set<Clue>, others: Set<Clue>) -> Likeness {
  Likeness {
    has_same_label,
    neighbors: in_common(ones, others, :neighbors),
    edges: in_common(ones, others, :edges),
    profile: in_common(ones, others, :profile),
  }
}

// Either set may be a hub's, so only the smaller is read through.
pub fn Likeness.new(has_same_label: Bool, ones: Set<Clue>, others: Set<Clue>) -> Likeness {
  claim result == likeness_of(has_same_label, ones, others)

  prove every field: Field {
    in_common(ones, others, field) == in_common(others, ones, field)
  } by {
    in_common_is_mutual(ones, others, field)
  }

  if ones.size < others.size {
    tally(has_same_label, ones, others)
  } else {
    tally(has_same_label, others, ones)
  }
}

fn tally(has_same_label: Bool, few: Set<Clue>, many: Set<Clue>) -> Likeness {
  claim result == likeness_of(has_same_label, few, many)

  var likeness = Likeness { has_same_label }
  for clue in few {
    if many.has(clue) { likeness.count(clue, 1) }
  }

  likeness
}

pub fn Likeness.count(edit self, clue: Clue, times: Int) {
  claim @has_same_label == old @has_same_label
  claim every field: Field {
    @get(field) == (old self).get(field) + if clue.field() == field { times } else { 0 }
  }

  match clue {
    :exists => {}
    :neighbor(_, _) => @neighbors += times
    :edge(_, _, _) => @edges += times
    :profile(_) => @profile += times
  }
}

// If `listed` has all the clues that two nodes share, their likeness is at most its count.
pub proof fn in_common_is_at_most(
  ones: Set<Clue>,
  others: Set<Clue>,
  listed: [Clue],
  field: Field,
) {
  require every clue in ones {
    if others.has(clue) { listed.has(clue) }
  }

  claim in_common(ones, others, field) <= listed.count(clue => clue.field() == field)

  pigeonhole(
    ones.keys().filter(clue => clue.field() == field and others.has(clue)),
    clue => clue,
    listed.filter(clue => clue.field() == field),
  )
}

proof fn in_common_is_mutual(ones: Set<Clue>, others: Set<Clue>, field: Field) {
  claim in_common(ones, others, field) <= in_common(others, ones, field)

  in_common_is_at_most(ones, others, others.keys().filter(clue => ones.has(clue)), field)
}
