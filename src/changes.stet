// The moves that a patch is told in.

import ./changed_labels { Exchange, changed_at }
import ./edits { Edit, Rename }
import ./network { Edge, Id }
import ./numbering { Numbering }
import ./wording { listed, quoted }

// A move, and the raw differences that it accounts for.
pub data Change { move: Move, edits: List<Edit> }

pub type Move =
  | rename(Rename)  // A node has a new label.
  | rename_edge(Replacement)  // An edge has a new label.
  | redirect(Replacement)  // An edge has a new source or a new target.
  | splice(Detour)  // Edges gave way to a route through the nodes.
  | bypass(Detour)  // A route through the nodes gave way to edges.
  | split(Division)  // The whole's edges were shared out among the parts.
  | merge(Division)  // The parts' edges were gathered on the whole.
  | add_node(Id)  // The change includes any of the node's edges that no larger move explains.
  | remove_node(Id)  // So does this one.
  | connect(Edge)
  | disconnect(Edge)
  | change_key(KeyChange)  // A node has a new key, and the same label and edges.

pub data KeyChange { from: Text, to: Text }

pub data Replacement { before: Edge, after: Edge }

internal fn Replacement.edits(self) -> List<Edit> { [:remove_edge(@before), :add_edge(@after)] }

// The nodes of a route, starting with its entrance, and the direct edges that it stands for. The
// nodes come or go with the route, unless it's a single node that both graphs have.
pub data Detour { nodes: List<Id>, edges: List<Edge> }

// If both graphs have the whole, it's also the first of the parts.
pub data Division { whole: Id, parts: List<Id> }

// How many of the changes' edits are this one.
pub spec fn times_told(step: Edit, changes: [Change]) -> Int {
  changes.sum(change => change.edits.count(each => each == step))
}

pub spec fn tells_key(keys: KeyChange, changes: [Change]) -> Bool {
  any change in changes { change.move is :change_key(told) and told == keys }
}

// The first changes have just the edits of the others, with their new numbers.
pub spec fn are_renumbered(changes: [Change], sources: [Change], numbering: Numbering) -> Bool {
  every step: Edit {
    (times_told(step, changes) > 0) == any source: Edit {
      times_told(source, sources) > 0 and numbering.translate_edit(source) == step
    }
  }
}

internal fn renumbered_changes(changes: [Change], numbering: Numbering) -> List<Change> {
  claim are_renumbered(result, changes, numbering)

  var renumbered = List<Change>()
  for at, change in changes {
    invariant are_renumbered(renumbered, changes[..at], numbering)

    renumbered.push(change.renumbered(numbering))
  }

  renumbered
}

fn Change.renumbered(self, numbering: Numbering) -> Change {
  claim every step: Edit {
    result.edits.has(step) == any source in @edits { numbering.translate_edit(source) == step }
  }

  Change { move: @move.renumbered(numbering), edits: @edits.map(step => numbering.new_edit(step)) }
}

fn Move.renumbered(self, numbering: Numbering) -> Move {
  match self {
    :rename(rename) => :rename(Rename { ..rename, id: numbering.new_id(rename.id) })
    :rename_edge(edge) => :rename_edge(edge.renumbered(numbering))
    :redirect(edge) => :redirect(edge.renumbered(numbering))
    :splice(detour) => :splice(detour.renumbered(numbering))
    :bypass(detour) => :bypass(detour.renumbered(numbering))
    :split(division) => :split(division.renumbered(numbering))
    :merge(division) => :merge(division.renumbered(numbering))
    :add_node(id) => :add_node(numbering.new_id(id))
    :remove_node(id) => :remove_node(numbering.new_id(id))
    :connect(edge) => :connect(numbering.new_edge(edge))
    :disconnect(edge) => :disconnect(numbering.new_edge(edge))
    :change_key(_) => self
  }
}

fn Replacement.renumbered(self, numbering: Numbering) -> Replacement {
  Replacement { before: numbering.new_edge(@before), after: numbering.new_edge(@after) }
}

fn Detour.renumbered(self, numbering: Numbering) -> Detour {
  Detour {
    nodes: @nodes.map(id => numbering.new_id(id)),
    edges: @edges.map(edge => numbering.new_edge(edge)),
  }
}

fn Division.renumbered(self, numbering: Numbering) -> Division {
  Division { whole: numbering.new_id(@whole), parts: @parts.map(id => numbering.new_id(id)) }
}

// Puts a change in words, with `name` choosing what each node is called.
pub fn Change.in_words(self, name: fn(Id) -> Text) -> Text {
  var words = @move.in_words(name)
  for exchange in @changed_labels() { words += ", {exchange.in_words(name)}" }

  words
}

// Where the move also changes the labels of edges. Those on the way into it come first.
fn Change.changed_labels(self) -> List<Exchange> {
  match @move {
    :splice(detour) | :bypass(detour) => {
      sources = Set.of(detour.edges.map(edge => edge.from))
      changed_at(@edits, edge => edge.from, id => sources.has(id))
    }
    :split(division) | :merge(division) => {
      inside = Set.of(division.parts + [division.whole])
      changed_at(@edits, edge => edge.from, id => not inside.has(id))
        + changed_at(@edits, edge => edge.to, id => not inside.has(id))
    }

    // These replace no edge, or keep its label, or name the new one themselves.
    :rename(_) | :add_node(_) | :remove_node(_) | :connect(_) | :disconnect(_) => []
    :redirect(_) | :change_key(_) | :rename_edge(_) => []
  }
}

// Just the move's part of those words. Show a reader the change's, since only its edits can tell
// that a condition was reversed.
pub fn Move.in_words(self, name: fn(Id) -> Text) -> Text {
  match self {
    :rename(rename) => "rename {name(rename.id)} to {quoted(rename.to)}"
    :rename_edge(edge) => "rename {edge.before.in_words(name)} to {quoted(edge.after.label)}"
    :redirect(edge) if edge.before.from == edge.after.from =>
      "redirect {edge.before.in_words(name)} to {name(edge.after.to)}"
    :redirect(edge) => "redirect {edge.before.in_words(name)} to come from {name(edge.after.from)}"
    :splice(detour) => "splice {listed(detour.nodes.map(name))} into {detour.edges_in_words(name)}"
    :bypass(detour) => "bypass {listed(detour.nodes.map(name))} with {detour.edges_in_words(name)}"
    :split(division) => "split {name(division.whole)} into {listed(division.parts.map(name))}"
    :merge(division) => "merge {listed(division.parts.map(name))} into {name(division.whole)}"
    :add_node(id) => "add {name(id)}"
    :remove_node(id) => "remove {name(id)}"
    :connect(edge) => "connect {edge.in_words(name)}"
    :disconnect(edge) => "disconnect {edge.in_words(name)}"
    :change_key(keys) => "change key {name(:key(keys.from))} to {name(:key(keys.to))}"
  }
}

fn Detour.edges_in_words(self, name: fn(Id) -> Text) -> Text {
  listed(@edges.map(edge => edge.in_words(name)))
}
