# Reviews

## 2027-01-06, at 7ac4491 (the adjusted graph)
**No bug found.** An edge is written (from, to, cost). Everything was run from a separate project that imports the package.

### What was tried
- 20,000 generated graphs of up to 60 nodes, against a model in Python. They had many ties, loops that total 0, costs at the ends of an Int, and no starts or repeated ones. Every label, path, loop, trade-off, offset, adjusted graph and refusal was right. Each smaller limit gave the very same walk as a fresh search.
- Grids, long strips, two-way chains, hubs and schedules of up to 490,000 nodes, as built and with their nodes and edges shuffled. Only those below were slow.
- Reading every answer on a million nodes, README.md's three examples, bad starts and limits, and changing a graph or its offsets from outside, which the compiler refuses.
- Four slips planted in a copy of `adjusted_graph` and `original_cost`. Each failed a proof.

### Gaps for the owner to decide
The tickets, README.md or NOTES.md allow each of these, but they could hurt a user. The worst is first.

1. **A generous limit can use up all memory, on an ordinary graph with no loops.** Is that acceptable, or should a caller be able to cap the work and get an error? The costs really do fall that often, so it's within the ticket's rule. README.md advised seeing first whether `Paths` calls any node unbounded, which doesn't catch it, and now warns of this case. Both searches below are from node 0, with a limit of 1,000,000:
   - 20,000 nodes, with the edges (i, i + 1, -1) and (i, i + 2, -1). `LimitedWalks` took 9 s and 5.9 GB, where `Paths` took 3 ms. That's nearly 60 bytes for each fall.
   - A schedule in which each task leads to the next and to up to two more of the next nine, at random costs from -99 to -1. With 20,000 tasks it took 21 s and 9 GB. With 40,000 the process was killed at 23 GB, with no message, where `Paths` took 6 ms.
2. **The search with no limit can be a hundred times slower for the order of its input, with no negative cost.** Take a two-way grid of 700 by 700 nodes, searched from a corner. Steps along a row cost 1. Steps between rows cost 2,000, but for one at alternate ends that costs 1, so the cheap route winds like a mountain road. `Paths` took 0.5 s with the nodes and edges in row order, and 46 s with both shuffled. NOTES.md accepts Bellman-Ford's worst case. But an adjusted graph is searched the same way, so having no negative costs doesn't spare it.
3. **Searching the adjusted graph from several starts can give a path that isn't the cheapest.** With the one edge (0, 1, -4) and starts 0 and 1, it reaches node 1 by staying put, at a real cost of 0, where the first graph gives -4. README.md warns of it, but the call can't.
4. **A negative edge id or node count panics.** `graph.walk(0, [id])` returns none if `id` is 1 in a graph of one edge, but stops the program if it's -1. So does `Graph(count, [])` if `count` is -1. Both parameters are Sizes, so a caller has to test such input first, though a negative start gets none or an error.
5. **An adjusted cost that doesn't fit an Int is refused.** That's the open question in NOTES.md. All 1,963 such refusals among the generated graphs named the right edge and cost.

## 2027-01-06, at 0441911 (a second look)
**No bug found.** This review looked where the first didn't: at large graphs with negative loops, and at what a program that imports the package can do with it.

### What was tried
- 300 shuffled graphs of 900 to 30,000 nodes, built from a known answer, in both a plain build and a release. A third of the nodes were finite, a third unreachable, and a third on one long loop that totals just -1. Half of the graphs had costs of up to about 2^62. Every label from `Paths` was right, `LimitedWalks` agreed on the finite and unreachable nodes, and the sampled walks and loops were right.
- The speed of `Paths` and `Offsets`, as built and shuffled, on 333,333 separate negative loops, one loop of a million edges, hilly maps of a million nodes, complete graphs of 2,000 currencies, a timetable that wraps at midnight, a year of charging a battery, and schedules with missed deadlines or limits on waiting. None took over 4 s.
- Searching one graph from several cores at once, millions of starts, and 20,000 rounds of searches and refusals in one process, whose memory didn't grow. A node count too large for memory stops the program with a message.
- The demo, `stet release` of the package, `stet prove deps` in a caller, and the tests as JavaScript and as Wasm. All passed, though Wasm leaves out two tests of panics.

### More gaps for the owner to decide
None of these gives a wrong answer. They're numbered on from the first review's.

6. **A caller can't carry "ends without a panic" into its own proofs, for `Paths` or `Offsets`.** README.md calls that proved, and within the package it is. But in a project that adds the package, `stet prove --thorough` proves neither claim below, so it can't be released with them:
   ```stet
   fn can_search(graph: Graph) -> Bool {
     claim never panics
     claim terminates

     _ = Paths(graph, [0]) catch _ { return false }
     true
   }
   ```
   Nor does `stet prove` accept `never panics` with `Offsets(graph)`, though each claim passes with `LimitedWalks(graph, [0], 5)`. A program that says `must not panic` and calls `Paths` was refused a release too. A claim about when `Paths` fails did carry over. I didn't find whether the package or the toolchain is at fault.
7. **Finding every node's best round trip takes quadratic time, however small the limit.** README.md's recipe needs one search for each node, and each makes the "few passes over the graph" that the ticket allows. Take the edges (i, i + 1, 1) and (i + 1, i, 1), and call `LimitedWalks(graph, [i], 3).label(i)` for every i. That took 7 s for 20,000 nodes and 194 s for 100,000, though no search has more than seven nodes within its limit. Should there be a search that stops at the limit, and doesn't tell too far from unreachable?
8. **Asking which loop is behind every node can take quadratic time.** `loop_behind` is the only way to ask, and it builds all three walks each time, at the cost that README.md gives. On a ring of 50,000 edges of cost -1, reading each node's `cycle.cost` took 10 s, to learn of one loop. Should a caller be able to list the loops that were blamed?

On gap 1, a native Stet caller can already cap the work. I ran its first graph, with 8,000 nodes, inside `tasks.isolated(limits: tasks.Limits { memory: 256 << 20 }, …)`. The search stopped within 0.5 s with a `StopReport`, and the program went on to search the same graph with `Paths`. A limit on `cpu` worked too. README.md doesn't mention this, and says that running out of memory ends the program.
