# Reviews

Graphs are written as in tests/drawing.tests: `a -yes b=B` is an edge labeled yes, from key a to key b, whose label is B. `#0=End` is a keyless node.

## 2027-01-08, after changed keys (c75f1a1)
I found no wrong answer, lost edit or panic. I found three shapes that take quadratic time, and README.md's Speed section names none of them.

What I tried, through a caller made by `stet build`:
- About 100 small cases by hand: changed keys beside each other move, beside keyless neighbors and on cycles, patches on graphs that had changed, odd text, and extreme numbers through JSON.
- 277,000 generated pairs of up to about 100 nodes, with many ties and some hubs of about 64 edges. Build order never changed the stored patch, and renumbering never changed the pairs. Comparing the other way round gave the same pairs and the reversed keys, and each patch read back from JSON.
- 69,000 generated combinations. Swapping the sides gave as many clashes and the same graph, apart from new nodes' numbers, both before settling and after settling them all for one side.
- About 30 large shapes for time, a watched cycle of 200,000 nodes, and a 51 MB patch through JSON.

### Bugs
Each time is of one call of `compare`. The right answer in each case is a few seconds, like that of the similar input beside it, since README.md gives 4 s for 200,000 edges "when nearly everything had changed".

**1. Replacing many keyed nodes that share a few neighbors takes minutes.** A build has 30 libraries and n jobs, and each job has edges to 10 libraries, picked at random. The second graph has the same edges, but each job has a new key and a new label, as when both hold a version: `j7v1=Job1_7 lib3` becomes `j7v2=Job2_7 lib3`. No node is keyless, and no two nodes of a graph share a label.

| Jobs | Edges | Time |
|-|-|-|
| 5,000 | 50,000 | 1.2 s |
| 10,000 | 100,000 | 4.0 s |
| 20,000 | 200,000 | 16 s |
| 50,000 | 500,000 | 174 s |

The last size takes 12 s with 3,000 libraries, for as many changes, and 3 s if the jobs keep their labels. With 5 of 40 libraries, 40,000 jobs take 18 s.

**2. Splitting a node that has many parallel edges takes minutes.** One consumer of n topics becomes a consumer for each. For each i below n, the first graph has `a -t{i} x -t{i} b`, and the second has `a -t{i} n{i} -t{i} b`. The answer is one change.

| Topics | Edges | Time |
|-|-|-|
| 4,000 | 8,000 | 1.2 s |
| 16,000 | 32,000 | 16 s |
| 50,000 | 100,000 | 174 s |

The last size takes 0.8 s if each topic has an `a{i}` and a `b{i}` of its own. The merger, with the graphs swapped, is about as slow: 7 s for 12,500 topics. Splicing a node into each parallel edge is quadratic too. From `a -t{i} b` to `a -t{i} n{i} -t{i} b` takes 3 s for 25,000 topics, 13 s for 50,000 and 58 s for 100,000.

**3. A chain of keyless hubs, beside many loose keyless pairs, takes most of a minute.** This one is the least likely in real use. The first graph has `s #0=H #1=H … #k=H`, and each H but the last has edges to 64 keyless nodes of its own, labeled W. It also has m separate pairs, `#p=E -c{i} #q=F`, each with its own edge label. The second graph only adds a lone node, `t`.

With k = 192 and m = 6,250 it takes 1.5 s, with twice those 8 s, and with k = 769 and m = 25,000, which is 100,000 nodes, 51 s. The last takes 1 s if each H has 61 Ws.

### For the owner to decide
These follow the written rules, so I don't count them as bugs, but each could hurt a user. In the first four, the graphs are the base, ours and theirs, and `combine` reports **no clash**.

1. **Two different steps become one if the sides give them the same new key.** `a x=Job b, c w=Job d`; `a y=Job b, c w=Job d`; `a x=Job b, c y=Job d`. The sides say `change key x to y` and `change key w to y`, and the result is `a y=Job b, c y d`, in which a now leads to d. Only watching those nodes shows it. Should that clash?
2. **A key change that isn't recognized can undo the other side's removal.** `s a=Job b=Job t`; `s pa=Job pb=Job t`; `s, t`. The result is ours, so the steps that theirs deleted are back. So is the edge, if theirs only cut a → b. For a recognized changed key, both are clashes. Changing both a key and its label does the same: `a x=Clean b`; `a y=Wash b`; `a, b` gives `a y=Wash b`.
3. **Steps that both sides replaced can be doubled.** `s a=Job b=Job t`; `s pa=Job pb=Job t`; `s qa=Job qb=Job t` gives both pipelines side by side. So does renaming two keyless neighbors in different ways: `a #0=P #1=Q b`; `a #0=P1 #1=Q1 b`; `a #0=P2 #1=Q2 b`.
4. **Two equal sides can give a third graph.** With the base `a b`, and `a b, #0=P #1=Q` for both sides, the result has two copies of P → Q.
5. **A new prefix isn't recognized on steps that have keyless Ends.** `a=A -yes #0=End, a -no #1=End` to the same with key b is three additions and three removals, though the edges' labels tell the Ends apart. README.md names this limit. It makes 2 and 3 likelier in ordinary flowcharts.
6. **A patch can change the wrong look-alike**, as README.md warns. Compare `a #0=Log #1=End, b #2=Log #3=End, c` with the same plus `c #1`. The patch accepts `a #2=Log #3=End, b #0=Log #1=End, c`, and connects c to the End after b.
7. **A graph with a tie reports a lost path against itself**, as README.md warns. `s #0=Job, s #1=Job`, watching s and #0, gives "lost every path from s to #0".
8. **The open question in NOTES.md is still open.** `p=Read x=X, q=Load` to `p=Load, q=Read y=X` is two renames, `add y` and `remove x`, where the ticket's words would allow `change key x to y`. I agree with what's built, since that move would hide that the step follows another node.

## 2027-01-08, a second look at the same code (01213bf)
I found no wrong answer or panic. I found three more cases that take quadratic time, and README.md's Speed section names none of them. The code hasn't changed since the review above, so its bugs still stand.

What I tried, from a separate project that got the package by `stet add`:
- 12,000 patches stored by four earlier versions (fab3a2c, 78f71dc, 7729338 and 3f42aad). Each opened, printed as it did then, and gave the second graph. A patch that was cut short was refused, wherever it was cut.
- 63,000 comparisons with one planted move, in graphs with cycles, self-loops and parallel edges. Each move was found. The only extra lines were for the self-loops of a node that was split or merged.
- 10,000 pairs of unrelated graphs, side by side. Comparing them together gave the same changes as comparing them apart, and combining an edit of each gave both edits, with no clash.
- 5,700 keyless flowcharts with four labels and one spliced step. All but 38 were told as one change, and none took more than four.
- About 35 small cases by hand, and about 35 large shapes for time.

### Bugs
The right answer in each case is a few seconds, like that of the similar input beside it, since README.md gives 4 s for 200,000 edges "when nearly everything had changed".

**1. Editing keyless steps that share two neighbors takes minutes, even if each has a keyed neighbor of its own.** For each i below n, the first graph has `j{i} #{i}=Step a, #{i} b`. It isn't the shape that README.md warns of, since there are just two hubs, and each step's job tells it from the others. Either of these edits is slow to `compare`:
- *Splices.* A new Step goes into each edge to b: `j{i} #{i}=Step a, #{i} #{n+i}=Step b`.
- *Shards.* Each even step keeps only its edge to a, and each odd step only its edge to b.

| Steps | Edges at first | Splices | Shards |
|-|-|-|-|
| 8,000 | 24,000 | 12 s | 7 s |
| 16,000 | 48,000 | 33 s | 30 s |
| 32,000 | 96,000 | 190 s | 116 s |

The last size takes 1.2 s if the spliced steps are labeled something else, and 0.8 s if every step keeps its edge to a. One hub after the steps is enough, too: from `a -t{i} #{i}=Step -ok b, #{i} -err b` to the same with only ok for even steps and only err for odd ones takes 20 s for 16,000.

**2. Relabeling a keyless graph takes minutes, even if no two nodes share a label.** A build has 30 keyed libraries and n keyless jobs. Each job has edges to 5 libraries, picked at random, and to a keyless output of its own: `#{i}=A{i} lib3, #{i} #{n+i}=Aout{i}`. The second graph has B for A in each label, as after a translation or a new version, and the same edges. README.md only warns of keyless nodes "that have one label", and bug 1 of the review above is about keyed ones.

| Jobs | Edges | `compare` |
|-|-|-|
| 8,000 | 48,000 | 6 s |
| 16,000 | 96,000 | 24 s |
| 32,000 | 192,000 | 120 s |

The last size takes 2 s if the outputs keep their labels. With no outputs, relabeling each job and changing one of its libraries takes 35 s for 16,000.

**3. Applying a large patch one area at a time takes over a minute.** Take a keyed chain of 100,000 edges, and splice a node into every 20th. `compare` takes 0.2 s, and `patch.apply` 0.06 s. But `for area in patch.areas { graph = area.apply(graph) }` takes 85 s for the 5,000 areas, and 8 s at a third of the size. That's the way README.md offers to take just some of a patch.

### For the owner to decide
These follow the written rules, so I don't count them as bugs, but each could hurt a user. Three graphs are the base, ours and theirs.

1. **A splice or a split can hide that a condition was reversed.** `a -yes pay` to `a -no log pay` prints only `splice log into a -[yes]-> pay`, though pay now follows no. `a -yes x -ok b` to `a -no p q -fail b` prints only `split x into p and q`. NOTES.md names this gap, but README.md doesn't, and someone who approves a change by its words would miss it. Should the words give a label that changed?
2. **An untouched tie can make you choose between two unrelated edits.** The base is `s #0=End, s #1=End, t #2=End, t #3=End`. Ours adds `s x`, and theirs adds `t y`. That's one clash, and settling it keeps x or y, but never both. README.md warns of the clash, but its example loses nothing by settling.
3. **A step that the sides moved to different places ends up in both, with no clash.** `a x b, c d, e f`; `a b, c x d, e f`; `a b, c d, e x f` gives `a b, c x d, e x f`, in which c now leads to f, and e to d. Only watching those nodes shows it.
4. **Their edit can land on the wrong keyless step, with no clash.** The base is `s #0=Step -one #1=Step -two #2=Step, z`. Ours splices a new Step in after s, and theirs adds `#1 z`. A shared neighbor outweighs the edges' labels, so each Step pairs with the one before it. In the result, z follows the step before the edge one, where theirs put it after.
5. **A tie that one side makes can undo the other's cut, with no clash.** `a #0=End, a #1=End, b #1`; `a #0=End, a #1=End, b`; `#0=End, a #1=End, b #1`. Each side cut one edge, but in the result a still leads to both Ends.
6. **Settling every clash takes quadratic time**, as README.md's figures suggest. 200,000 clashes over labels took 2 s to find, and 66 s to settle in turn.
