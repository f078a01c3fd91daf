# bellman
This Stet package finds cheapest paths in a directed graph whose edges may pay as well as charge. Rebates, recovered energy and profitable trades all give an edge a negative cost, which breaks ordinary route finders.

Its main job is to search from the starts that you choose, by Bellman-Ford, and give each node one of three labels:
- A **finite** node has a lowest cost, and you can have a path at that cost.
- An **unbounded** node lies behind a loop of negative total, so each extra lap makes it cheaper. You can have that loop.
- An **unreachable** node has no walk to it from a start.

It can also adjust a graph so that no cost is negative, and find the cheapest walks within a limit on edges.

## A first search
In an empty folder, make a project and add the package:

```sh
stet new . tool empty
stet add PATH/TO/THIS/FOLDER local/bellman
```

Replace src/main.stet with this:

```stet
import local/bellman { Edge, Graph, Paths }

fn main() {
  graph = Graph(5, [
    Edge { from: 0, to: 1, cost: 4 },
    Edge { from: 1, to: 2, cost: -6 },
    Edge { from: 0, to: 3, cost: 1 },
    Edge { from: 3, to: 3, cost: -1 },
  ])

  paths = Paths(graph, [0])
  Console.print("{paths.label(2)}, {paths.label(3)}, {paths.label(4)}")
  if paths.path_to(2) is some(path) { Console.print("{path.nodes} costs {path.cost}") }
  if paths.loop_behind(3) is some(found) { Console.print("{found.cycle.nodes} is to blame") }
}
```

Then `stet run` prints:

```text
finite(-2), unbounded, unreachable
[0, 1, 2] costs -2
[3, 3] is to blame
```

demo/main.stet is a longer example, which plans routes for an electric truck.

## The calls
Nodes are numbered from 0, and an edge's id is its position in your list. Parallel edges, and edges from a node to itself, are fine. A cost is any Int, and totals are i128s, so they're exact. A `Walk` has its `nodes`, the ids of its `edges` and its `cost`, and `start()` and `end()` give its first and last nodes.

| Call | What it does |
|-|-|
| `Graph(node_count, edges)` | Makes a graph, which you can search many times. Fails with `NoSuchNode` if an edge names a node that it doesn't have. |
| `graph.has_node(node)` | Says whether the graph has this node. |
| `graph.walk(start, ids)` | Follows your own list of edges, and returns that `Walk`, or none if they don't join up or don't exist. An id may be any Int. |
| `Paths(graph, starts)` | Searches from all of the starts at once. Beginning at any of them costs 0. Fails with `NoSuchNode` for a bad start. |
| `paths.label(node)` | Returns `:unreachable`, `:finite(cost)` or `:unbounded`. |
| `paths.path_to(node)` | Returns a cheapest `Walk` from a start, or none if the node isn't finite. |
| `paths.loop_behind(node)` | Returns three walks: `lead_in` from a start to a negative loop, `cycle` once around it, and `lead_out` on to the node. It's none if the node isn't unbounded. |
| `paths.blamed_loops()` | Returns each `cycle` that `loop_behind` gives for some node, once, in rising order of the node where it begins. The graph may have other negative loops. It's empty if no node is unbounded. |
| `Offsets(graph)` | Finds the offsets. If there's a negative loop anywhere in the graph, fails with `NoOffsets`, whose `cycle` is one. |
| `offsets.at(node)` | Returns a node's offset. |
| `offsets.adjusted_cost(id)` | Returns an edge's `cost + at(from) - at(to)`. |
| `offsets.adjusted_graph()` | Makes a `Graph` with the same nodes, and the same edges in the same order, each at its adjusted cost. Fails with `CostTooLarge`, which holds the edge's `id` and adjusted `cost`, at the first that doesn't fit an Int. The other calls still work then. |
| `offsets.original_cost(from, to, total)` | Turns a path's total of adjusted costs back into its real cost. It requires that the answer, `total - at(from) + at(to)`, fits an i128, as it does for any real path. |
| `LimitedWalks(graph, starts, limit)` | Searches the walks of at most `limit` edges, which may repeat nodes and edges. Each use of an edge counts toward the limit and the cost. Fails with `NoSuchNode` for a bad start, or else with `BadLimit`, which holds the `limit`, if that isn't from 0 to 1,000,000. |
| `walks.label(node)` | Returns `:within(cost)`, `:too_far(edge_count)` with the fewest edges that a walk there needs, or `:unreachable`. No node is unbounded under a limit. |
| `walks.walk_to(node)` | Returns a cheapest `Walk` from a start, with the fewest edges of those that tie, or none if the node isn't within the limit. |
| `walks.label_within(node, limit)`, `walks.walk_within(node, limit)` | Return what a fresh search with a smaller limit would, without searching again. |
| `walks.trade_off(node)` | Returns a list of `(edge_count, cost)`, for the first limit that reaches the node and each later one at which its cost falls. It's empty if the node isn't within the limit. |

**Some bad arguments panic,** as a bad index does. Don't ask a `Paths`, an `Offsets` or a `LimitedWalks` about a node or an edge that doesn't exist, or with a limit below 0 or above the search's own, which is `walks.limit`. A negative node count panics too.

## Removing the negative costs
If a graph has no negative loop, its offsets make every cost nonnegative. You can then hand the adjusted graph's `edges` to a route finder that can't take a negative cost, such as Dijkstra's algorithm, or search it here. The first graph's offsets turn a walk's cost back into the real one:

```stet
import local/bellman { Edge, Graph, Offsets, Paths }

fn main() {
  graph = Graph(3, [
    Edge { from: 0, to: 1, cost: 6 },
    Edge { from: 0, to: 2, cost: 9 },
    Edge { from: 2, to: 1, cost: -5 },
  ])

  offsets = Offsets(graph)
  adjusted = offsets.adjusted_graph()
  if Paths(adjusted, [0]).path_to(1) is some(path) {
    real_cost = offsets.original_cost(path.start(), path.end(), path.cost)
    Console.print("{path.nodes} costs {path.cost} when adjusted, and really {real_cost}")
  }
}
```

```text
[0, 2, 1] costs 9 when adjusted, and really 4
```

**Search the adjusted graph from one start at a time.** The offsets shift a walk's cost by an amount that depends on its two ends. So with several starts, or several goals, the cheapest in the adjusted graph may not really be the cheapest.

## A best round trip
To find the best round trip of at most so many edges, search from just one start, and ask about that same node. Here a trader holds currency 0, and will make five trades at most:

```stet
import local/bellman { Edge, Graph, LimitedWalks }

fn main() {
  trades = Graph(3, [
    Edge { from: 0, to: 1, cost: 5 },
    Edge { from: 1, to: 0, cost: -6 },
    Edge { from: 1, to: 2, cost: -20 },
    Edge { from: 2, to: 0, cost: 8 },
  ])

  walks = LimitedWalks(trades, [0], 5)
  Console.print("{walks.trade_off(0)}")
  if walks.walk_to(0) is some(trip) { Console.print("{trip.nodes} costs {trip.cost}") }
  if walks.walk_within(0, 3) is some(trip) { Console.print("{trip.nodes} costs {trip.cost}") }
}
```

```text
[(0, 0), (2, -1), (3, -7), (5, -8)]
[0, 1, 0, 1, 2, 0] costs -8
[0, 1, 2, 0] costs -7
```

If no round trip pays, the best is to stay put, by a walk with no edges. With several starts, the walk might begin at another one.

**Finding every node's best round trip takes quadratic time, however small the limit.** It takes a search for each node, and every search makes a few passes over the whole graph.

## Time and memory
An ordinary graph with a million nodes and five million edges takes a few seconds to make and search, and about half a gigabyte. Finding offsets is one search. Making the adjusted graph takes time in proportion to the nodes and edges, and each call makes it afresh. Reading a path or a loop takes time in proportion to its length, and listing the blamed loops is one pass over the nodes.

### With no limit on edges
If no cost is negative, as in every adjusted graph, a search takes time in proportion to the nodes and edges, times a logarithm at most, whatever their order. If some cost is negative, it takes linear time so long as the graph has no loops.

**With a negative cost and a loop, the worst case is nodes times edges.** It's met when many nodes all lead to each other, and the cheapest paths have far more edges than the most direct ones. One negative cost and one edge that leads back, as a deadline does in a schedule, can be enough, and the order of the nodes and edges matters. A bad graph of just 32,000 nodes takes about 15 s. `Paths` and `Offsets` put no limit on their own work, so mind this if strangers supply the graph.

### With a limit on edges
Beyond a few passes over the graph, `LimitedWalks` takes at worst the limit times the edges. Each time that one more edge lowers a node's cost, it takes 40 to 60 bytes and scans that node's edges. It stops once no cost falls, so the part of a limit that no walk needs is free. Reading a label is a binary search of the node's trade-off, and reading a walk is one for each edge.

**A generous limit can use up all of your memory,** which ends the program. Behind a negative loop, costs never stop falling, so memory grows as the limit times the nodes there. Just 30 such nodes take over a gigabyte with a limit of 1,000,000. It can happen with no loop too, wherever each extra edge pays, and one schedule of 20,000 tasks took 9 GB. So ask for no more edges than you'd use, and use `Paths` if you need no limit.

### A bound on memory
The package refuses no search for its memory. To set a bound, run the search in Stet's `tasks.isolated`. A search that goes over is stopped, you're told, and your program carries on with its graph as it was:

```stet
import local/bellman { Graph, LimitedWalks }
import tasks

// Returns none if the search needs more than this many bytes.
fn search_within(graph: Graph, limit: Int, memory: Int) -> LimitedWalks? {
  limits = tasks.Limits { memory }
  tasks.isolated(
    limits: limits,
    () => LimitedWalks(graph, [0], limit),
  ) catch tasks.StopReport { reason: :memory, .. } {
    return none
  }
}
```

test/memory_bound.stet runs this function on a graph whose search needs 1.5 GB. `search_within(graph, 1_000_000, 256 << 20)` returns none, and a limit of 10 then succeeds under the same bound. A bad start or limit still fails as usual.

- **It works in a native Stet program.** JavaScript builds don't enforce the bound, and it hasn't been tried as Wasm or from another language. Inside a `test`, going over fails the test, unless that has called `sim.allow_panics`.
- **The bound is loose.** Stet says that the work may briefly use two or three times as much, and an answer that fits is then copied out. So leave room.
- **A stop is logged.** Stet prints where the search had got to on standard error.

## What's proved
These hold for every graph and any costs. They assume that Stet's standard library is right, and that memory doesn't run out.

**All calls**
- Every call ends without a panic, unless you pass it one of the bad arguments named below the table, or the answer of `original_cost` doesn't fit an i128. Your own functions can claim `never panics` and `terminates` over these calls, without trusting the package. A test proves that from a separate project, for all but `original_cost`.
- A call fails exactly when the table says that it does, and its error holds what was wrong.
- The cost of every walk that's returned is the sum of its edges' costs.
- `graph.walk` accepts exactly the real walks.

**The search with no limit**
- A node is unbounded exactly when a loop of negative total lies on a walk from a start to it. `loop_behind` then returns such a loop and walk.
- No walk from a start gets to a finite node for less than its cost, and `path_to` returns one at that cost.
- No walk from a start gets to an unreachable node.
- No path from `path_to`, `lead_in` or `lead_out` visits a node twice, and a `cycle` repeats no node but its first.
- `blamed_loops` lists a loop exactly when `loop_behind` gives it for some node. Each comes once, in rising order of where it begins, and the list is empty exactly when no node is unbounded.

`Paths` and `Offsets` also check their own answers on every call, in one more pass over the graph. It's proved that this check always passes, and that answers which pass it are right.

**Offsets and the adjusted graph**
- A node's offset is the lowest cost of a walk to it from any node. It's never positive, and it's 0 if no cost is negative.
- No adjusted cost is negative.
- Two walks with the same start and the same end differ in cost by as much after adjusting as before. So the cheapest between two nodes stays the cheapest.
- Given any walk's start, end and adjusted cost, `original_cost` returns its real cost.
- Those four hold even if the adjusted graph is refused. If it isn't, it has just the nodes, edges and costs that the table says, and a list of edges makes a walk in both graphs, through the same nodes, or in neither.

Asking for the adjusted graph can't change your graph or its offsets, since the compiler only lets the call read them.

**The search with a limit**
- A node is within a limit exactly when a walk from a start gets there in that many edges or fewer.
- The walk that's returned keeps to the limit, and costs what the label says. None within the limit costs less, and none that costs the same has fewer edges.
- A node that's too far needs exactly as many edges as its label says, which is more than the limit. No walk from a start gets to an unreachable node.
- Asking about a smaller limit gets the label that a fresh search would, and a walk of the same cost and length.
- A trade-off lists each cost that the node has at any limit up to the search's own, with the first limit that gets it, and nothing else. Its counts rise and its costs fall.
- From the same starts, the two searches call the same nodes unreachable. A finite node never costs less under a limit, and costs the same once the limit is at least the number of nodes less one.

## What's only tested
- **Speed isn't proved.** Tests time large graphs of many shapes, with their nodes and edges in several orders. They would catch quadratic time on those shapes, but not a small slowdown. The figures in this file were only measured.
- **Memory use isn't proved.** The example of a bound is tested, and the rest was only measured.
- Where several walks tie in both cost and length, a smaller limit gets the very same one as a fresh search.
- No two of the blamed loops share a node.

The tests also compare labels, walks, trade-offs, offsets and adjusted graphs with a textbook Bellman-Ford, on generated graphs that include costs near the ends of an Int. In this folder, `stet prove --thorough` runs the proofs, and `stet test --thorough --scripts` runs the tests.
