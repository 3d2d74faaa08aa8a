# graphdiff
A Stet package that compares two versions of a directed graph, such as a flowchart or a pipeline. It tells the change in larger moves, as a patch that you can apply, and says which connections were gained or lost between the nodes that you watch.

Add it with `stet add DIR you/graphdiff`, where DIR is this folder.

```stet
import you/graphdiff { Graph, compare }

fn main() {
  var before = Graph()
  build = before.add(:key("build"), "Build")
  deploy = before.add(:key("deploy"), "Deploy")
  before.connect(build, deploy)

  var after = Graph()
  after.add(build, "Build")
  after.add(deploy, "Ship")
  check = after.add(:keyless(0), "Tests pass?")
  after.connect(build, check)
  after.connect(check, deploy, "yes")
  after.connect(check, build, "no")

  patch = compare(before, after, watching: [build, deploy])
  Console.print("{patch}")
  Console.print("{patch.apply(before) == after}")
}
```
```text
area 1
  splice "Tests pass?"#0 into build -> deploy
  rename deploy to "Ship"
  connect "Tests pass?"#0 -[no]-> build
gained a path from build to build
true
```
demo/main.stet is a larger example.

## Graphs
A node's id is a `:key("…")`, which names it in every version, or a `:keyless(n)`, where n only has to be unique in its own graph. Nodes and edges have labels. Cycles, self-loops and parallel edges with different labels are all allowed.

## The patch
| Call | What it gives |
|-|-|
| `compare(before, after, watching, watching_after)` | The patch. `watching` takes keys from either graph and keyless nodes of the first, and `watching_after` takes keyless nodes of the second. Both are optional, and an id that names no node is an error. |
| `patch.apply(graph)` | The changed graph, or a `Conflict` if the patch doesn't fit. |
| `patch.areas` | Groups of changes that are linked by the nodes they touch. `area.apply(graph)` makes just one group's changes, and `area.describe(change)` puts one in words. |
| `area.changes` | Each has a `move` to match on, and its raw differences as `edits`. |
| `patch.connections` | `gained` and `lost`: the ordered pairs of watched nodes that have a directed path in only one of the graphs. |
| `patch.id_after(id)` | The second graph's id for a node. The patch calls a keyless node by its number in the first graph, and gives a new one an unused number. |
| `json.encode(patch)` | The patch, for `json.decode<Patch>` to read back. |

| Move | Before | After |
|-|-|-|
| `:rename`, `:rename_edge` | One label | Another |
| `:splice` | a → b | a → n → b, where n may be a chain or a branching block |
| `:bypass` | a → n → b | a → b |
| `:redirect` | a → b | a → c, or c → b |
| `:split` | a → x → b | a → p → q → b, or p and q side by side. x may stay as one of the parts |
| `:merge` | The parts | The whole |
| `:add_node`, `:remove_node`, `:connect`, `:disconnect` | | Whatever no larger move explains |

## How keyless nodes pair
A keyed node pairs only with the same key. Keyless nodes pair in rounds. Two pair when each is the other's one best candidate among those still unpaired. Each of these outweighs all below it:
1. Having the same label.
2. Having more paired neighbors in common, in the same direction.
3. Having more of the same labels on the edges to those.
4. Having exactly the same edges, going by their neighbors' keys and labels.

Nodes with different labels also have to share more than half of each one's neighbors. A node with two equally good candidates stays unpaired, so it's removed or added, perhaps as part of a larger move.

Later pairs can reveal a tie, so each pair is judged again at the end. It's withdrawn if either node has a *rival*: another candidate that's at least as good, and has no better partner of its own. A withdrawn pair is never made again, even if its nodes end up as each other's one best candidate.

## What's proved
These hold for all graphs, whenever the call returns. That it never panics or runs forever is only tested.
- A patch from `compare` fits the first graph, and turns it into exactly the second.
- Given the pairing of keyless nodes, each raw difference is in exactly one change, and the changes hold nothing else. The proof rests on a check made on every call, which panics if a move takes a difference that isn't there to take.
- A keyed node is added or removed exactly when the other graph lacks its key, and it's never turned into another node.
- No graph has an edge without its nodes, even after a patch.
- `compare` fails exactly when a watched id names no node.

## What's only tested
- No paired keyless node has an unpaired rival that's as good, and no tie is broken by a node's number. This is compared with a plain model on generated graphs.
- Each move is true of its edits, and the expected moves are found.
- Areas are connected, share no node, and can be applied alone or in another order.
- The watched connections are those that a plain search finds.
- A patch is refused by a graph that it doesn't fit, and it reads back from JSON.

## Speed
test/large.stet times a dozen shapes. With 100,000 nodes and 200,000 edges, a comparison took 0.2 s for 200 splices and 1,000 watched nodes, 2.5 s when every node was keyless with the same label, and 7 s when nearly everything had changed. Many look-alike nodes that each share just some of several hubs can still take quadratic time.
