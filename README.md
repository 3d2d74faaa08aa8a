# graphdiff
A Stet package that compares two versions of a directed graph, such as a flowchart or a pipeline. It tells the change in larger moves, as a patch that you can apply, and says which connections were gained or lost between the nodes that you watch.

Add it with `stet add DIR you/graphdiff`, where DIR is this folder.

```stet
import you/graphdiff { Graph, compare }

fn main() {
  var before = Graph()
  build = before.add(:key("build"), "Build")
  deploy = before.add(:key("deploy"), "Deploy")
  before.connect(build, deploy)

  var after = Graph()
  after.add(build, "Build")
  after.add(deploy, "Ship")
  check = after.add(:keyless(0), "Tests pass?")
  after.connect(build, check)
  after.connect(check, deploy, "yes")
  after.connect(check, build, "no")

  patch = compare(before, after, watching: [build, deploy])
  Console.print("{patch}")
  Console.print("{patch.apply(before) == after}")
}
```
```text
area 1
  splice "Tests pass?"#0 into build -> deploy
  rename deploy to "Ship"
  connect "Tests pass?"#0 -[no]-> build
gained a path from build to build
true
```
demo/main.stet is a larger example.

## Graphs
A node's id is a `:key("…")`, which names it in every version, or a `:keyless(n)`, where n only has to be unique in its own graph. Nodes and edges have labels. Cycles, self-loops and parallel edges with different labels are all allowed.

## The patch
| Call | What it gives |
|-|-|
| `compare(before, after, watching, watching_after)` | The patch. `watching` takes keys from either graph and keyless nodes of the first, and `watching_after` takes keyless nodes of the second. Both are optional, and an id that names no node is an error. |
| `patch.apply(graph)` | The changed graph, or a `Conflict` if the patch doesn't fit. |
| `patch.areas` | Groups of changes that are linked by the nodes they touch. `area.apply(graph)` makes just one group's changes, and `area.describe(change)` puts one in words. |
| `area.changes` | Each has a `move` to match on, and its raw differences as `edits`. |
| `patch.connections` | `gained` and `lost`: the ordered pairs of watched nodes that have a directed path in only one of the graphs. |
| `patch.id_after(id)` | The second graph's id for a node. The patch calls a keyless node by its number in the first graph, and gives a new one an unused number. |
| `json.encode(patch)` | The patch, for `json.decode<Patch>` to read back. A stored patch is trusted: an altered one can describe one thing and do another. |

| Move | Before | After |
|-|-|-|
| `:rename`, `:rename_edge` | One label | Another |
| `:splice` | a → b | a → n → b, where n may be a chain or a branching block |
| `:bypass` | a → n → b | a → b |
| `:redirect` | a → b | a → c, or c → b |
| `:split` | a → x → b | a → p → q → b, or p and q side by side. x may stay as one of the parts |
| `:merge` | The parts | The whole |
| `:add_node`, `:remove_node`, `:connect`, `:disconnect` | | Whatever no larger move explains |

## Patching a graph that has changed
A patch or an area accepts a graph that has since changed elsewhere. But a keyless node that it touches has to have its old number and label. It's a *look-alike* if another keyless node has that label, either in the first graph or in the one being patched. Then it also has to have exactly the edges that it had in the first graph, with the same directions, labels and other ends, or the patch or area fails with `:look_alike`. A keyless other end has to have its old number, and either its old label or the one that the whole patch gives it.

**Look-alikes that were renumbered together with look-alike neighbors can still be mistaken.** If two chains of "Log" → "End" swap all their numbers, each End still has the edges that its number had, so the wrong one is changed. An area alone can also be misled if a neighbor's number went to a node with the label that the patch gives that neighbor. Keys cure both.

To check this, a patch holds the edges of every keyless node that it touches, in each area's `surroundings`. One that was stored without them still opens, and only checks numbers and labels.

A whole patch renumbers the keyless nodes, so it fails with `:extra_node` if the graph has one that it doesn't know. Of several, it names the lowest number. An area accepts such a node.

## How keyless nodes pair
A keyed node pairs only with the same key, so one whose key changed, appeared or vanished is removed, and another is added. Keyless nodes pair in rounds. Two pair when each is the other's one best candidate among those still unpaired. Each of these outweighs all below it:
1. Having the same label.
2. Having more paired neighbors in common, in the same direction.
3. Having more of the same labels on the edges to those.
4. Having exactly the same edges, going by their neighbors' keys and labels.

Nodes with different labels also have to share more than half of each one's neighbors. A node with two equally good candidates stays unpaired, so it's removed or added, perhaps as part of a larger move.

Later pairs can reveal a tie, so each pair is judged again at the end. It's withdrawn if either node has a *rival*: another candidate that's at least as good, and has no better partner of its own. A withdrawn pair is never made again, even if its nodes end up as each other's one best candidate.

**A graph can differ from itself.** A tie stays unpaired even if nothing changed. So if one node leads to two keyless "End" nodes, comparing the graph with itself removes both and adds both, and a watched one loses all its connections. That can also happen to nodes that differ only beyond their neighbors. Giving such nodes keys cures it.

## What's proved
These hold for all graphs, whenever the call returns. That it never panics or runs forever is only tested.
- A patch from `compare` fits the first graph, and turns it into exactly the second.
- Given the pairing of keyless nodes, each raw difference is in exactly one change, and the changes hold nothing else. No move takes a difference that another has taken. For a split or a merger, that's checked on every call, and it would give way to plainer moves.
- A keyed node is added or removed exactly when the other graph lacks its key, and it's never turned into another node.
- The last check of keyless pairs, which runs on every call, leaves no pair that has a rival. Two nodes with the same label are parted only if one has a rival. Where one withdrawal leads to another, that's checked on every call. The proof starts from the facts gathered about each node, such as its paired neighbors, and stops before the pairs go into the patch.
- Areas share no node, and any one of them applies to the first graph alone. So do any of them one after another, in any order, and all of them give the second graph, in the patch's numbers.
- Given the pairing, `gained` and `lost` hold exactly the pairs of watched nodes that have a path in only the second graph, or in only the first. That covers both `watching` and `watching_after`.
- On any graph, a patch from `compare` or one of its areas is refused exactly when an edit doesn't fit, a keyless node that it touches has another label, a look-alike that it touches has other edges or ends, or an edge would be left without a node. A whole patch is also refused if a keyless node that it doesn't know would remain. Otherwise every edit is made. A whole patch only says "there is no node" of one that its edits would leave the graph without.
- So on any graph, a patch from `compare` or one of its areas never touches a look-alike whose edges differ from those that it had in the first graph.
- Any patch or area that's accepted, even one written by hand, leaves alone each node and edge that it has no edit for, except that a whole patch renumbers the keyless nodes.
- On a graph that has changed since the comparison, a patch from `compare` never overwrites what was done to a keyed node, or to an edge between two.
- No graph has an edge without its nodes, even after a patch.
- `compare` fails exactly when a watched id names no node.

## What's only tested
- The facts gathered about keyless nodes are true of the graphs, the nodes that should pair do, the patch has just those pairs, and no tie is broken by a node's number. The pairs are compared with a plain model's on generated graphs.
- Each move is true of its edits, the expected moves are found, and no splice or bypass of new or removed nodes is left among the plainer moves, short of the limit in NOTES.md.
- Each change prints as one line, whatever its keys and labels hold.
- Each area is connected, and checks no node that it doesn't touch.
- Connections are listed once each, in the order of the watched nodes.
- A refusal gives the right `Conflict`, and names the right node.
- A patch reads back from JSON. Reading doesn't check that `compare` made it. One that was altered makes each of its different edits in turn, whatever its moves say.

## Speed
test/large.stet times 14 shapes. With 100,000 nodes and 200,000 edges, a comparison took 0.1 s for 200 splices and 1,000 watched nodes, 1 to 2 s when every node was keyless with the same label, and 4 s when nearly everything had changed. test/growth.stet and slow/stages.stet check that the time grows about as fast as the size, on shapes where it easily might not.

Each 64 watched nodes take one pass over both graphs. Two kinds of graph, both with thousands of keyless nodes that have one label, are known to take quadratic time:
- Those whose nodes can only be told apart by which of many hubs they touch. 4,000 on 24 hubs, with a fifth of the edges rewired, took 6 s.
- A few long pipelines whose stages all touch a hub that's keyless too. The worst that was found took 1 s for 2,000 nodes.
