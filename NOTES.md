# Notes

## Open questions about the spec
- **Can a node whose key changed be paired?** "Keyed nodes always pair by key" is read strictly, so the leftovers that pair by label and neighbors are the keyless nodes alone. A node whose key changed, appeared or vanished is one node removed and another added.
- **Should a graph with keyless twins differ from itself?** Each twin has two equally good partners, so the spec leaves it unpaired, and the patch removes and adds it.
- **Is a connection an edge or a path?** It's read as a directed path of one or more edges, since the patch already lists the edges.

## Rules that must always hold
1. The patch turns my first graph into exactly my second.
2. Each raw difference belongs to one described change: none is missed, told twice or made up.
3. A node with a key pairs with the node that has the same key, and with no other.
4. A keyless node with two equally good partners is left unpaired.
5. Each area hangs together, shares no node with another, and can be applied without the others.
6. I'm told of exactly the connections that were gained or lost between the nodes I watch.
7. A patch that doesn't fit a graph is refused, and never leaves an edge without its nodes.
