// Edges, as one of their ends sees them.

// What an edge connects a node to, whatever the edge's label. Parallel edges give one neighbor, but
// a node that's both before and after this one counts twice. Each stage has its own way to name the
// other end, such as by its id or its position.
pub data Neighbor<End> { is_outgoing: Bool, other: End }

// One edge to or from a neighbor, with its label.
pub data Link<End, Label> { is_outgoing: Bool, other: End, label: Label }
