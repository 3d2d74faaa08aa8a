# graphdiff
graphdiff is a Stet package that compares two versions of a directed graph, such as a flowchart or a pipeline. A list of added and removed edges says little about what someone did, so it describes the change in larger moves, such as "splice test into build -> deploy". The result is a patch that you can print, store and apply. The package can also combine two versions that were edited separately.

The sections up to [What's only tested](#whats-only-tested) are all that you need to start. The [exact rules](#exact-rules), the [limits](#limits) and the [speeds](#speed) come after them.

## Adding the package
Run `stet add DIR you/graphdiff` in your project, where DIR is this folder. Each example below is a whole program, and demo/main.stet is a larger one.

## Comparing two graphs
Every node has an id and a label, and an edge may have a label too. Cycles, self-loops and parallel edges with different labels are all allowed. There are two kinds of id:
- A *keyed* node has an id such as `:key("build")`. Its key names it in every version.
- A *keyless* node has an id such as `:keyless(0)`. Its number only has to be unique in its own graph.

To *pair* two nodes is to decide that they're the same node in the two versions. Keyed nodes pair by key, and keyless ones pair by their labels and neighbors. A keyless node with two equally good partners is in a *tie*, and is left unpaired, so it counts as removed or added. Give your nodes keys wherever you can.

```stet
import you/graphdiff { Graph, compare }

fn main() {
  var before = Graph()
  build = before.add(:key("build"), "Build")
  deploy = before.add(:key("deploy"), "Deploy")
  before.connect(build, deploy)

  var after = Graph()
  after.add(build, "Build")
  after.add(deploy, "Ship")
  check = after.add(:keyless(0), "Tests pass?")
  after.connect(build, check)
  after.connect(check, deploy, "yes")
  after.connect(check, build, "no")

  patch = compare(before, after, watching: [build, deploy])
  Console.print("{patch}")
  Console.print("{patch.apply(before) == after}")
}
```
```text
area 1
  splice "Tests pass?"#0 into build -> deploy
  rename deploy to "Ship"
  connect "Tests pass?"#0 -[no]-> build
gained a path from build to build
true
```
Each indented line is one *change*. A change has a *move*, which says what was done, and the *edits* that the move accounts for. An edit is one raw difference: a node that's added, removed or renamed, or an edge that's added or removed. These are the moves:

| Move | Before | After |
|-|-|-|
| `:rename`, `:rename_edge` | A node or an edge has one label. | It has another. |
| `:splice` | a → b | a → n → b, where n may be a chain or a branching block. |
| `:bypass` | a → n → b | a → b |
| `:redirect` | a → b | a → c, or c → b |
| `:split` | a → x → b, where x is the *whole*. | a → p → q → b, or the *parts* p and q lie side by side. x may stay as one of the parts. |
| `:merge` | The graph has the parts. | It has the whole. |
| `:change_key` | a → x → b | a → y → b, where y has x's label and edges. |
| `:add_node`, `:remove_node`, `:connect`, `:disconnect` | | These tell whatever no larger move explains. |

An *area* is a group of changes that are linked by the nodes that they touch. A *connection* is a directed path of any length from one of the nodes that you're `watching` to another, or back to itself. The patch lists those that were gained or lost. Here, the new "no" edge makes a loop through build.

## Applying a patch
`patch.apply` turns the first graph into the second, and `area.apply` makes just one area's changes. Both also accept a graph that has since changed elsewhere, and fail with a `Conflict` if they don't fit.

```stet
import json
import you/graphdiff { Graph, Patch, compare }

fn pipeline(names: Str) -> Graph {
  var graph = Graph()
  ids = names.words().map(name => graph.add(:key(name), name))
  for at in 1..ids.size { graph.connect(ids[at - 1], ids[at]) }
  graph
}

fn main() {
  stored = json.encode(compare(pipeline("build deploy"), pipeline("build test deploy")))
  patch = json.decode<Patch>(stored)

  patched = patch.apply(pipeline("lint build deploy"))
  Console.print("{patched == pipeline("lint build test deploy")}")

  _ = patch.apply(pipeline("build sign deploy")) catch conflict { Console.print("{conflict}") }
}
```
```text
true
this edit doesn't fit the graph: - build -> deploy
```
A number is a weak name, so a keyless node that a patch touches has to have its old label as well as its old number. If another keyless node has that label too, the node is a *look-alike*, and it also has to have its old edges.

## Combining two edited versions
`combine` takes a *base* and two *sides*, ours and theirs, that were each edited from it. It compares each side with the base. Areas of the two sides that disagree form a *clash*, and the combined graph is the base with the edits of all the other areas. A clash stays *open* until you *settle* it, by choosing the side whose areas are taken.

```stet
import you/graphdiff { Graph, combine }

fn pipeline(names: Str) -> Graph {
  var graph = Graph()
  ids = names.words().map(name => graph.add(:key(name), name))
  for at in 1..ids.size { graph.connect(ids[at - 1], ids[at]) }
  graph
}

fn main() {
  base = pipeline("commit lint build deploy")
  ours = pipeline("commit lint build test deploy")
  theirs = pipeline("plan commit lint build sign deploy")

  combined = combine(base, ours, theirs, watching: [:key("plan"), :key("test")])
  Console.print("{combined}")

  settled = combined.settle(1, :ours)
  Console.print("{settled.graph == pipeline("plan commit lint build test deploy")}")
  Console.print("{settled}")
}
```
```text
clash 1
  both remove build -> deploy, and differ on what replaces it
  ours
    splice test into build -> deploy
  theirs
    splice sign into build -> deploy
true
gained a path from plan to test
```
The last line is a *surprise*. That's a connection that the combined graph has though neither side does, or lacks though both sides have it.

## What's proved
These hold for all graphs, whenever the call returns. That it never panics or runs forever is only tested, and so are two things that many of the rules rest on:
- **Choosing the right keyless nodes to pair is only tested.** Edits, changed keys, connections and surprises are exact for the pairs that were chosen.
- **Putting each edit under the right move is only tested.** The proofs are about the edits, and about which keys changed.

When you compare two graphs:
- The patch fits the first graph, and turns it into exactly the second.
- Each raw difference is in exactly one change, and the changes hold nothing else. For a split or a merger, that's checked on every call, and one that failed the check would be told in plainer moves.
- A keyed node is added or removed exactly when the other graph lacks its key. It's never paired with another node.
- The patch tells exactly the [changed keys](#changed-keys). So the new key's node has the old one's label, and the same edges, as that section defines them. With the same keyless pairs, comparing the other way round gives the same keys, reversed.
- A paired node's *rival* is another candidate that's at least as good as its partner, and has no better partner of its own. No keyless pair that has a rival is kept, and a pair with one label is *withdrawn*, or undone, only if it has a rival. Where one withdrawal leads to another, that's checked on every call. This is proved of the judging alone. Gathering the facts that it goes by, such as each node's paired neighbors, and putting its pairs into the patch are only tested.
- Areas share no node. Each applies to the first graph alone, or after any others in any order. All of them together give the second graph, apart from its keyless numbers.
- The connections that are gained and lost are exactly the pairs of watched nodes that have a path in only the second graph, or in only the first.
- `compare` fails exactly when a watched id names no node. So does `combine`.

When you apply a patch from `compare`, or one of its areas, to any graph:
- It's refused if an edit doesn't fit, or an edge would be left without a node. It's also refused if a keyless node that it touches has another label, or is a look-alike with other edges. A whole patch is refused, too, if a keyless node that it doesn't know would remain.
- Otherwise it's accepted, and every edit is made. One part of this is only tested: that a node it doesn't touch is never checked for its label or edges.
- It never touches a look-alike whose edges differ from those that it had in the first graph. Keyless neighbors are known by number and label, so [the wrong look-alike can still be changed](#limits-of-patching) if they were renumbered together.
- It leaves alone each node and edge that it has no edit for, except that a whole patch renumbers the keyless nodes. That holds even for one written by hand.
- A whole patch never overwrites what was done since the comparison to a keyed node, or to an edge between two.
- A whole patch only says "there is no node" of one that its edits would leave the graph without.
- No graph has an edge without its nodes, even after a patch.

When you combine two sides:
- However you settle, the combined graph has no edge without its nodes, and differs from the base by exactly the edits of the areas taken.
- Each difference between a side and the base is in one of that side's areas. Each area is taken whole, is in exactly one open clash, or was settled against. That the right areas clash is only tested.
- Equal sides give that side, apart from its keyless numbers, with no clash.
- `settle` fails exactly when the clash isn't open. It changes no node's id, and leaves the other clashes as they were.
- The surprises are exactly the paths between watched nodes that only the combined graph has, or that only it lacks, before and after settling.

## What's only tested
- The facts gathered about keyless nodes are true of the graphs, the nodes that should pair do, the patch has just those pairs, and no tie is broken by a node's number. The pairs are compared with a plain model's on generated graphs.
- Each move is true of its edits, the expected moves are found, and no splice or bypass of new or removed nodes is left among the plainer moves, short of [one limit](#limits-of-comparing).
- Comparing the other way round pairs the same keyless nodes, and so gives the same changed keys, reversed. Each is told once, and its node's edges are in no other kind of move.
- A splice, a bypass, a split or a merger tells of just the [changed labels](#changed-labels) that it should.
- Each change prints as one line, whatever its keys and labels hold.
- Each area is connected, and checks no node that it doesn't touch.
- Connections are listed once each, in the order of the watched nodes.
- A refusal gives the right `Conflict`, and names the right node.
- A patch reads back from JSON. Reading doesn't check that `compare` made it. One that was altered makes each of its different edits in turn, whatever its moves say.
- Combining takes two new nodes for the same one just where it should, numbers and looks up nodes as [described below](#combining), and finds just the clashes and reasons that are listed there. Those are compared with a plain model's on generated graphs, as is the order of the surprises.
- Swapping the sides gives the same graph, clashes and surprises, apart from sides, order and new nodes' numbers. The graphs' build order affects nothing.
- Each reason for a clash prints as one line.

## Exact rules
### The calls
| Call | What it gives |
|-|-|
| `compare(before, after, watching, watching_after)` | The patch. `watching` takes keys from either graph and keyless nodes of the first, and `watching_after` takes keyless nodes of the second. Both are optional, and an id that names no node is an error. |
| `patch.apply(graph)` | The changed graph, or a `Conflict` if the patch doesn't fit. |
| `patch.areas` | The areas. `area.apply(graph)` makes just one area's changes, and `area.describe(change)` puts one in words. |
| `area.changes` | The changes. Each has a `move` to match on, and its `edits`. |
| `patch.connections` | `gained` and `lost`: the ordered pairs of watched nodes that have a directed path in only one of the graphs. |
| `patch.id_after(id)` | The second graph's id for a node. The patch calls a keyless node by its number in the first graph, and gives a new one an unused number. |
| `json.encode(patch)` | The patch, for `json.decode<Patch>` to read back. |
| `combine(base, ours, theirs, watching)` | A `Combination`. `watching` is optional, and takes keys from any of the three graphs and keyless nodes of the base. An id that names no node is an error. |
| `combined.graph` | The combined graph. |
| `combined.clashes` | The open clashes. Each has its `number`, its `reasons` to match on, and the areas of `ours` and `theirs`, with ids as in the combined graph. |
| `combined.settle(number, side)` | A new result, in which the areas that `:ours` or `:theirs` has in that clash are taken whole. No node's id and no clash's number changes. It fails with `NotOpen` if no open clash has that number. |
| `combined.surprises()` | In watched order, the connections that the graph has and neither side has (`gained`), and those that it lacks and both sides have (`lost`). |
| `combined.id_of(side, id)` | The combined id of a side's node, or none if it's absent. |

### How nodes pair
A keyed node pairs only with the same key. So one whose key changed, appeared or vanished is removed, and another is added, even where that's told as one changed key.

Keyless nodes pair in rounds. Two pair when each is the other's one best candidate among those still unpaired. Each of these outweighs all that are below it:
1. They have the same label.
2. They have more paired neighbors in common, in the same direction.
3. They have more of the same labels on the edges to those.
4. They have exactly the same edges, going by their neighbors' keys and labels.

Nodes with different labels also have to share more than half of each one's neighbors. A node with two equally good candidates stays unpaired, so it's removed or added, perhaps as part of a larger move.

Later pairs can reveal a tie, so each pair is judged again at the end. It's withdrawn if either node has a rival. A withdrawn pair is never made again, even if its nodes end up as each other's one best candidate.

### Changed keys
A node's key changed if the second graph has the node under another key, with the same label and the same edges, if any. Each of the two keys has to be in just one graph. That's one move, which prints as `change key clean to tidy`. Match it as `:change_key(keys)` to get `keys.from` and `keys.to`. It's recognized before any other move, and the node's edges get no lines of their own.

Edges are the same if they have the same direction, label and other end, and a self-loop matches a self-loop. Two other ends are the same if they're one node, even if it was renamed. So that a whole pipeline can get a new prefix, they're also the same if each has a key that the other graph lacks, and they have one label that no other node has in either graph.

### Changed labels
If a splice, a bypass, a split or a merger also changes the labels of edges, its line says so:
```text
splice log into a -[yes]-> pay, changing a -[yes]-> pay to a -[no]-> log
```
The change's edges are put in groups. A splice or a bypass has one for each source of its *direct* edges, which are those that a splice replaces or a bypass adds. That group has the change's edges that leave the source. A split or a merger has one for each direction at each node other than the whole and the parts. If a group has both removed and added edges, and their sets of labels differ, a `changing` clause lists them.

The clauses come from the edits, so stored patches and clashes have them too. To choose the nodes' names yourself, call `change.in_words(name)`. A `move` alone has no edits, and so its words have no clauses.

### Patching a graph that has changed
A keyless node is a look-alike if another keyless node has its label, either in the first graph or in the one being patched. A look-alike that's touched has to have exactly the edges that it had in the first graph, with the same directions, labels and other ends. Otherwise the patch or the area fails with `:look_alike`. A keyless other end has to have its old number, and either its old label or the one that the whole patch gives it. To check this, a patch holds the edges of every keyless node that it touches, in each area's `surroundings`.

A whole patch renumbers the keyless nodes, so it fails with `:extra_node` if the graph has one that it doesn't know. Of several, it names the lowest number. An area accepts such a node.

### Combining
An edit that both sides made is made once, and a side that equals the base has no areas.

The base's keyless nodes keep its numbers, and new ones get numbers that it doesn't use. Different nodes never have the same id, even if they're left out. A new keyless node of ours and one of theirs are one *shared* node if they have the same label and exactly the same edges, neither has a new keyless neighbor, and neither has a second such match. But if the sides are equal, keyless numbers included, each new keyless node is shared with its counterpart, and nothing clashes.

A side's *stand-in* for a node that it removes is a node that it adds with exactly the same neighbors, in the same directions. Labels don't matter. Only neighbors that both the base and that side have count, and there has to be at least one.

The two sides may touch the same node. Areas clash only for these reasons, and those that clash directly or through others form one clash.

| Reason | When |
|-|-|
| `:different_labels(node, ours, theirs)` | They add or rename the same node, with different labels. |
| `:removed_and_renamed(node, remover)`, `:removed_and_connected(node, remover, edge)` | One removes a node that the other renames, or adds an edge to or from. |
| `:node_replaced(node)`, `:edge_replaced(edge)` | Both remove it, and a change that does so adds something that the other area doesn't. Or both remove the node, either side has a stand-in for it, and they have no stand-in in common. |
| `:alike_after(neighbor, added)`, `:alike_before(neighbor, added)` | They add unshared keyless nodes with the same label, and a common neighbor in the same direction. `added` has the `label`, and the nodes of `ours` and `theirs`. |
| `:alike_replaced(removed, added)` | Both sides remove a keyless node, and either adds an unshared keyless node with its label. All the areas that make those removals and additions clash together. |
| `:different_places(node)` | Each has a change that *places* the node, and each of those changes adds an edge that the other area doesn't. A splice places its nodes. A changed key, a split or a merger places those that it adds. |

## Limits
The examples here write a graph as a list of paths, with commas between them. `a -yes b=B #0=End` is a path from the key a, by an edge labeled yes, to the key b with the label B, and on to keyless node 0 with the label End. A bare key is its own label.

### Limits of comparing
- **A graph can differ from itself.** A tie stays unpaired even if nothing changed. So if one node leads to two keyless "End" nodes, comparing the graph with itself removes both and adds both, and a watched one loses all its connections. That can also happen to nodes that differ only beyond their neighbors. Giving such nodes keys cures it.
- **A splice or a bypass can be missed,** and told in plainer moves, if one of its nodes can also be reached from 16 other places where one might start.
- **A new label can go untold.** A `changing` clause needs both a removed and an added edge in the one change, so a way in that's only added, or only removed, gets none. `a -yes x b` to `a -yes x, a -no p b` is just `split x into x and p`. And if two neighbors are both split, only the first change has the old edge between them, so only it can tell of a new label there.

### Limits of changed keys
- If the old node or the new one has a second match, no guess is made, and other moves are used. An identical node that kept its key isn't a match.
- Other moves are also used for a node that changed its label or its edges too, or gained or lost a key.
- Under a new prefix, a node isn't recognized if it's next to one that also got the prefix and whose label isn't unique. Nor is it if a keyless neighbor is left unpaired, and a changed key doesn't help that neighbor to pair.
- The two keys are still different nodes, and the move's edits remove one and add the other. So a watched old key loses its connections, a watched new one gains them, and `id_after` doesn't lead from one to the other.
- In combining, a changed key is a change like any other. So it clashes if the other side changes that key in another way, removes or renames the node, or gives it an edge under the old key.

### Limits of patching
- **Look-alikes that were renumbered together with look-alike neighbors can still be mistaken.** If two chains of "Log" → "End" swap all their numbers, each End still has the edges that its number had, so the wrong one is changed. An area alone can also be misled if a neighbor's number went to a node with the label that the patch gives that neighbor. Keys cure both.
- **An old stored patch checks less.** One that was stored without `surroundings` still opens, and only checks numbers and labels.
- **A stored patch is trusted.** One that was altered can describe one thing and do another.

### Limits of combining
These results follow the rules above, but may not be what you want. Where three graphs are given, they're the base, ours and theirs.
- **Keyless ties can clash though nobody touched them.** A comparison removes tied nodes and adds them again. So if one node leads to two keyless "Job" nodes, and the sides made any two different changes, the Jobs clash. Settling it either way leaves two Jobs. Giving such nodes keys cures it.
- **An untouched tie can join unrelated edits in one clash.** If s and t each lead to two keyless Ends, and ours adds a node after s and theirs one after t, settling keeps only one of those nodes.
- **A replacement with no stand-in can undo a removal,** with no clash. `a x b, c`; `a y b, y c`; `a, b, c` gives ours. So can nodes side by side in place of a chain.
- **Replacing both ends of an edge can undo its cut,** with no clash. `s a=Job b=Job t`; `s pa=Job pb=Job t`; `s a=Job, b=Job t` gives ours.
- **Sides that are only nearly equal can double new keyless nodes.** If both add `#0=P #1=Q`, and they differ anywhere, even in a number, you get P and Q twice.
- **An edit can land on the wrong keyless node,** with no clash. If ours splices a "Step" in at the start of a chain of keyless Steps, each can pair with the one before it, and so an edge that theirs adds is attached one node early.
- **A tie that one side makes can undo the other's cut,** with no clash. In `a #0=End, a #1=End, b #1`, if ours cuts b's edge and theirs cuts the one to #0, a still leads to two Ends.

## Speed
test/large.stet times 15 shapes. With 100,000 nodes and 200,000 edges, a comparison took 0.1 s for 200 splices and 1,000 watched nodes, 1 to 2 s when every node was keyless with the same label, about 3 s when every key got a new prefix, and 4 s when nearly everything had changed. test/growth.stet and slow/stages.stet check that the time grows about as fast as the size, on shapes where it easily might not.

test/jobs.stet gives a new key and label to each job of a build, where each has edges to 10 of 30 libraries. 12,500 jobs took about 1.5 s, 25,000 took 3 to 5 s, and 50,000 took 8 s.

Each 64 watched nodes take one pass over both graphs. These comparisons are known to take quadratic time:
- Keyless nodes have one label, and can only be told apart by which of many *hubs*, or nodes with many edges, they touch. 4,000 on 24 hubs, with a fifth of the edges rewired, took 6 s.
- A few long pipelines are made of such nodes, and their stages all touch a hub that's keyless too. The worst that was found took 1 s for 2,000 nodes.
- A chain of keyless hubs with 64 edges or more lies beside many loose keyless pairs. 100,000 nodes took 51 s.
- The edited nodes are keyless, have one label and share a neighbor or two, even if each also has its own. 32,000 took two to three minutes.
- Keyless nodes that share a few neighbors are relabeled, even if their labels all differ. 32,000 jobs took two minutes.
- A node that has many parallel edges is split or merged, or a node is spliced into each of them. A split of 100,000 edges took three minutes.

Replaced keyed jobs that differ in how many libraries they have also take a quadratic search, but one so quick that 100,000 took no longer than if they all had 10.

Each `area.apply` copies the graph, so applying thousands of areas in turn is slow. 5,000 took 85 s on 100,000 edges, where the whole patch took 0.06 s.

test/forks.stet times combining on 14 shapes. It takes as long as two to four comparisons: 0.2 s for 5,000 clashes, and 3 s for 50,000. Settling all of those in turn takes quadratic time: 0.04 s, 4 s, and 66 s for 200,000. That's with `combined = combined.settle(…)`, which works in place. If you keep the old result, each call copies the graph and the open clashes. Each call of `surprises()`, and each printing, searches the graphs again.
