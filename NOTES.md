# Notes
README.md explains the terms.

## Rules that must always hold
1. The patch turns my first graph into exactly my second.
2. Each raw difference belongs to one described change: none is missed, told twice or made up.
3. A node with a key pairs with the node that has the same key, and with no other.
4. A keyless node with two equally good partners is left unpaired.
5. Each area hangs together, shares no node with another, and can be applied without the others, or after them in any order.
6. I'm told of exactly the connections that were gained or lost between the nodes I watch.
7. A patch that doesn't fit a graph is refused, and never leaves an edge without its nodes.
8. A patch from a new comparison, or one of its areas, never touches a look-alike whose edges differ from those that it had in my first graph.
9. However I settle, combining gives a graph with no edge missing its nodes, which differs from the base by exactly the edits of the areas taken.
10. No work vanishes silently: each area of each side is taken whole, is in exactly one open clash, or was settled against.
11. Swapping the sides gives the same graph, clashes and surprises, apart from sides, order and new nodes' numbers.
12. A changed key never hides a change to that node's label or edges.
13. Comparing the other way round gives the same changed keys, reversed.
14. A splice, bypass, split or merger never hides a changed label on the way into it. A label counts as changed, and gets a `changing` clause, only where that one change both removes an edge and adds one.
15. Combining equal sides gives that side, apart from keyless numbers, with no clash.

## Other rules
### Graphs and printing
- Labels are compared exactly, byte for byte.
- A graph refuses a repeated id, an exact repeat of an edge, and an edge to a node that it lacks.
- Quotes, backslashes and characters that are unsafe to print are escaped. A key, or the label on an arrow, is put in quotes if it has any of those or starts with #, and so is an empty key.

### Pairing
- Keyless nodes pair in this order. First, a label that only one keyless node has in each graph pairs those two, wherever they are. Then each round takes the pairs that share a paired neighbor and lie next to the last round's, which a pair never does if either of its nodes has 64 edges or more. Failing that, a round takes all that share a paired neighbor, and failing that, the rest. When the pairs are judged again, all paired neighbors count, even those that were paired through the pair being judged, and after a withdrawal the rounds go on.

### Moves
- Moves get their pick of the differences in this order: changed keys, splits and mergers, splices and bypasses, redirects, renamed edges, added and removed nodes, and then single edits.
- If a node lost or gained several edges with one label, or two nodes could equally be the one that was split, no guess is made, and plainer moves are used.
- A changed key's edits include all of the node's edges, even those to a node that's told as removed and added. An edge between two nodes whose keys both changed goes with its source.
- A split's part is a new node that took over an edge that the whole lost, so a mere copy is an added node. Most of a part's outside edges must be ones that the whole had. A whole that stays must keep an edge, and one that goes needs two parts, which inherit most of its edges. "Most" counts the neighbors that both graphs have, once for each direction. Mergers mirror this.
- A splice or a bypass needs the direct edge to be in only one graph, so a shortcut beside a route that stays is a `:connect`. Of parallel edges, it replaces those whose label is on its way in or its way out.
- A node that moved is a splice and a bypass of that node. Several that moved together are told as redirects.
- A change's `changing` clauses for the ways in come before those for the ways out, and each kind goes by its node. A clause lists its edges by source, target and label. Keys sort before keyless numbers.

### Patching and watching
- An edge that didn't change doesn't join two areas.
- `Area.apply` leaves keyless nodes with the patch's numbers, so that other areas can follow.
- A look-alike's edges are only given as the reason for a refusal if there's no other. Of several such nodes, it names the first that the patch touches, in the order of its edits.
- A node that's watched twice counts once.

### Combining
- Our new keyless nodes have the numbers that `compare(base, ours)` gives them. One of theirs has the number from its own comparison, unless it's shared or one of ours has that number.
- A self-loop doesn't make a node its own new keyless neighbor, so if both sides add the same looping node, it's one shared node.
- A combined graph lists its nodes and edges in no set order, which `==` ignores.
- Looking up a keyless number or a key that the side doesn't have gives none, as for an absent node.
- An edit that both sides made is in the combined graph if either of its areas is taken, even if the other is in an open clash or was settled against.
- A clash lists every reason that holds, in the order of README.md's table. Clashes are numbered in the order of their first reasons.
- Gained surprises print before lost ones, and a combination with no open clash and no surprise prints nothing.
