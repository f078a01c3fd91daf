# bellman
Shortest paths in a directed graph whose edges may pay as well as charge. It runs Bellman-Ford from the starting nodes that you choose, and labels each node unreachable, finite or unbounded below. It returns a cheapest path to a finite node, and the negative loop behind an unbounded one. For a graph with no negative loop, it also finds node offsets that make every cost nonnegative, so that Dijkstra's algorithm can take over. A second search finds the cheapest walks within a limit on edges, which have a cost even behind a negative loop.

Add it to your project with `stet add PATH/TO/THIS/FOLDER local/bellman`, and then:

```stet
import local/bellman { Edge, Graph, Offsets, Paths }

fn main() {
  graph = Graph(5, [
    Edge { from: 0, to: 1, cost: 4 },
    Edge { from: 1, to: 2, cost: -6 },
    Edge { from: 0, to: 3, cost: 1 },
    Edge { from: 3, to: 3, cost: -1 },
  ])

  paths = Paths(graph, [0])
  Console.print("{paths.label(2)}, {paths.label(3)}, {paths.label(4)}")
  if paths.path_to(2) is some(path) { Console.print("{path.nodes} costs {path.cost}") }
  if paths.loop_behind(3) is some(found) { Console.print("{found.cycle.nodes} is to blame") }

  offsets = Offsets(graph) catch refusal {
    Console.print("{refusal}")
    return
  }

  Console.print("edge 1 now costs {offsets.adjusted_cost(1)}")
}
```

```text
finite(-2), unbounded, unreachable
[0, 1, 2] costs -2
[3, 3] is to blame
no offsets exist, since a loop through node 3 costs -1
```

Without the last edge, the last line is `edge 1 now costs 0`. demo/main.stet is a longer example, which plans routes for an electric truck.

## The adjusted graph
`offsets.adjusted_graph()` makes an ordinary graph with the same nodes and edges, at their adjusted costs. Hand its `edges` to a route finder that can't take a negative cost, or search it here. The first graph's offsets turn a walk's cost back into the real one:

```stet
import local/bellman { Edge, Graph, Offsets, Paths }

fn main() {
  graph = Graph(3, [
    Edge { from: 0, to: 1, cost: 6 },
    Edge { from: 0, to: 2, cost: 9 },
    Edge { from: 2, to: 1, cost: -5 },
  ])

  offsets = Offsets(graph)
  adjusted = offsets.adjusted_graph()
  if Paths(adjusted, [0]).path_to(1) is some(path) {
    real_cost = offsets.original_cost(path.start(), path.end(), path.cost)
    Console.print("{path.nodes} costs {path.cost} when adjusted, and really {real_cost}")
  }
}
```

```text
[0, 2, 1] costs 9 when adjusted, and really 4
```

Search it from one start at a time. The offsets shift a walk's cost by an amount that depends on its two ends, so with several starts, or several goals, the cheapest in the adjusted graph may not really be the cheapest.

An edge's cost is an Int, and an adjusted cost can be too large for one. The call then fails with `CostTooLarge`, and `adjusted_cost` still gives every cost exactly.

## A best round trip
To find the best round trip of at most so many edges, search from just one start, and ask about that same node. Here a trader holds currency 0, and will make five trades at most:

```stet
import local/bellman { Edge, Graph, LimitedWalks }

fn main() {
  trades = Graph(3, [
    Edge { from: 0, to: 1, cost: 5 },
    Edge { from: 1, to: 0, cost: -6 },
    Edge { from: 1, to: 2, cost: -20 },
    Edge { from: 2, to: 0, cost: 8 },
  ])

  walks = LimitedWalks(trades, [0], 5)
  Console.print("{walks.trade_off(0)}")
  if walks.walk_to(0) is some(trip) { Console.print("{trip.nodes} costs {trip.cost}") }
  if walks.walk_within(0, 3) is some(trip) { Console.print("{trip.nodes} costs {trip.cost}") }
}
```

```text
[(0, 0), (2, -1), (3, -7), (5, -8)]
[0, 1, 0, 1, 2, 0] costs -8
[0, 1, 2, 0] costs -7
```

If no round trip pays, the best is to stay put, by a walk with no edges. With several starts, the walk might begin at another one.

## A bound on memory
A generous limit on edges can take gigabytes (see Speed). To bound that, run the search in Stet's `tasks.isolated`. A search that goes over is stopped, you're told, and your program carries on with its graph as it was:

```stet
import local/bellman { Graph, LimitedWalks }
import tasks

// Returns none if the search needs more than this many bytes.
fn search_within(graph: Graph, limit: Int, memory: Int) -> LimitedWalks? {
  limits = tasks.Limits { memory }
  tasks.isolated(
    limits: limits,
    () => LimitedWalks(graph, [0], limit),
  ) catch tasks.StopReport { reason: :memory, .. } {
    return none
  }
}
```

test/memory_bound.stet runs this function on a graph whose search needs 1.5 GB. `search_within(graph, 1_000_000, 256 << 20)` returns none, and a limit of 10 then succeeds under the same bound. A bad start or limit still fails as usual.

- **It works in a native Stet program.** JavaScript builds don't enforce the bound, and it hasn't been tried as Wasm or from another language. Inside a `test`, going over fails the test, unless that has called `sim.allow_panics`.
- **The bound is loose.** Stet says that the work may briefly use two or three times as much, and an answer that fits is then copied out. So leave room.
- **A stop is logged.** Stet prints where the search had got to on standard error.

## The calls
Nodes are numbered from 0, and an edge's id is its position in your list. Parallel edges, and edges from a node to itself, are fine. A cost is any Int, and totals are i128s, so they're exact. A `Walk` has its `nodes`, the ids of its `edges` and its `cost`.

| Call | What it does |
|-|-|
| `Graph(node_count, edges)` | Makes a graph, which you can search many times. Fails with `NoSuchNode` if an edge names a node that it doesn't have. |
| `graph.walk(start, ids)` | Follows your own list of edges, and returns that `Walk`, or none if they don't join up or don't exist. An id may be any Int. |
| `Paths(graph, starts)` | Searches from all of the starts at once. Fails with `NoSuchNode` for a bad start. |
| `paths.label(node)` | Returns `:unreachable`, `:finite(cost)` or `:unbounded`. |
| `paths.path_to(node)` | Returns a cheapest `Walk` from a start, or none if the node isn't finite. |
| `paths.loop_behind(node)` | Returns three walks: `lead_in` from a start to a negative loop, `cycle` once around it, and `lead_out` on to the node. It's none if the node isn't unbounded. |
| `paths.blamed_loops()` | Returns each `cycle` that `loop_behind` gives for some node, once, in rising order of the node where it begins. The graph may have other negative loops. It's empty if no node is unbounded. |
| `Offsets(graph)` | Finds the offsets. If there's a negative loop anywhere in the graph, fails with `NoOffsets`, whose `cycle` is one. |
| `offsets.at(node)` | Returns a node's offset. |
| `offsets.adjusted_cost(id)` | Returns an edge's `cost + at(from) - at(to)`. |
| `offsets.adjusted_graph()` | Makes a `Graph` with the same nodes, and the same edges in the same order, each at its adjusted cost. Fails with `CostTooLarge`, which holds the edge's `id` and adjusted `cost`, at the first that doesn't fit an Int. |
| `offsets.original_cost(from, to, total)` | Turns a path's total of adjusted costs back into its real cost. It requires that the answer, `total - at(from) + at(to)`, fits an i128, as it does for any real path. |
| `LimitedWalks(graph, starts, limit)` | Searches the walks of at most `limit` edges, which may repeat nodes and edges. Fails with `NoSuchNode` for a bad start, or else with `BadLimit`, which holds the `limit`, if that isn't from 0 to 1,000,000. |
| `walks.label(node)` | Returns `:within(cost)`, `:too_far(edge_count)` with the fewest edges that a walk there needs, or `:unreachable`. |
| `walks.walk_to(node)` | Returns a cheapest `Walk` from a start, with the fewest edges of those that tie, or none if the node isn't within the limit. |
| `walks.label_within(node, limit)`, `walks.walk_within(node, limit)` | Return what a fresh search with a smaller limit would, without searching again. |
| `walks.trade_off(node)` | Returns a list of `(edge_count, cost)`, for the first limit that reaches the node and each later one at which its cost falls. It's empty if the node isn't within the limit. |

Asking a `Paths`, an `Offsets` or a `LimitedWalks` about a node or an edge that doesn't exist panics, as a bad index does. So does asking with a limit below 0 or above the search's own, which is `walks.limit`. `graph.has_node(node)` tests a node first. A negative node count panics too.

## Speed
With a million nodes and five million random edges, making the graph took 0.7 s and a search 1.6 s. A grid of a million nodes took 0.3 s to search. test/large.stet times these shapes and others, and at that size it needed 550 MB. Finding offsets is one search, and reading a path or a loop takes time in proportion to its length. Listing the blamed loops is one pass over the nodes, since no two of them share a node.

The adjusted graph is made afresh by each call of `adjusted_graph`, in time in proportion to the nodes and edges. A chain of a million nodes took 0.07 s, and 200,000 nodes with a million random edges took 0.13 s. test/adjusted.stet times these.

**If no cost is negative,** as in every adjusted graph, a search with no limit takes time in proportion to the nodes and edges, times a logarithm at most, whatever their order. Where a few rounds of Bellman-Ford don't settle it, Dijkstra's algorithm does.

**If some cost is negative,** it takes linear time if the graph has no loops. It's slower if even one edge leads back, as a deadline does in a schedule, and by how much depends on the order of the nodes and edges. Two random schedules of a million nodes, with one deadline each, took 5 s and 57 s.

The worst case is Bellman-Ford's, nodes times edges. It's met when many nodes all lead to each other, and the cheapest paths have far more edges than the most direct ones. That can happen with just one negative cost, and just one edge that leads back. slow/worst_case.stet builds two such graphs, and with 32,000 nodes and 192,000 edges each took 13 s. `Paths` and `Offsets` put no limit on their own work, so mind this if strangers supply the graph.

### With a limit on edges
Beyond a few passes over the graph, `LimitedWalks` takes at worst the limit times the edges. Each time that one more edge lowers a node's cost, it takes 40 to 60 bytes and scans that node's edges. It stops once no cost falls, so the part of a limit that no walk needs is free. With a limit of 1,000,000, a chain of a million nodes took 0.2 s, and 200,000 nodes with a million random edges took 0.8 s. test/limits.stet times these. Reading a label is a binary search of the node's trade-off, and reading a walk is one for each edge.

**If a negative loop is in reach, a large limit is costly.** Costs behind the loop never stop falling, so the search runs all the way to the limit. Time can then be the limit times the edges behind the loop, and memory 40 bytes times the limit times the nodes behind it. slow/long_loops.stet has 30 nodes and 870 edges, all of them negative. A limit of 1,000 took 5 ms, and one of 1,000,000 took 11 s and 1.2 GB. A thousand such nodes would need 40 GB, and running out of memory ends the program, unless you give the search [a bound](#a-bound-on-memory).

**It can be costly with no loop too.** Costs then stop falling before the limit reaches the number of nodes, but most of them may fall at every step until then. That happens in a long schedule, where each extra edge pays. One of 20,000 tasks and 54,000 edges took 21 s and 9 GB with a limit of 1,000,000, where `Paths` took 4 ms. So ask for no more edges than you'd use, and use `Paths` if you need no limit.

## What's proved, checked and tested
### Proved
These hold for every graph and any costs. They assume that Stet's standard library is right, and that memory doesn't run out. They say nothing of how much time or memory a call takes.

**All calls**
- Every call in the table ends without a panic, unless you pass it one of the bad arguments named below the table, or the answer of `original_cost` doesn't fit an i128. Your own functions can claim `never panics` and `terminates` over these calls, without trusting the package. test/importer.sh proves that from a separate project, for all but `original_cost`.
- The cost of every walk that's returned is the sum of its edges' costs.
- `Graph` and `Paths` fail exactly when they're given a node that doesn't exist. `NoSuchNode` then names such a node, and the graph's size.
- `graph.walk` accepts exactly the real walks.

**The search with no limit**
- A node is unbounded exactly when a loop of negative total lies on a walk from a start to it. `loop_behind` then returns such a loop and walk.
- No walk from a start gets to a finite node for less than its cost, and `path_to` returns one at that cost.
- No walk from a start gets to an unreachable node.
- No path from `path_to`, `lead_in` or `lead_out` visits a node twice, and a `cycle` repeats no node but its first.
- `blamed_loops` lists a loop exactly when `loop_behind` gives it for some node. Each comes once, in rising order of where it begins, and the list is empty exactly when no node is unbounded.

**Offsets and the adjusted graph**
- Offsets are refused exactly when the graph has a negative loop, and the error holds one.
- A node's offset is the lowest cost of a walk to it from any node. It's never positive, and it's 0 if no cost is negative.
- No adjusted cost is negative.
- The adjusted graph has the same number of nodes, and the same edges in the same order, each at its adjusted cost.
- It's refused exactly when one of those costs doesn't fit an Int. `CostTooLarge` then holds the first such edge and its cost.
- A list of edges makes a walk in both graphs, through the same nodes, or in neither.
- Two walks with the same start and the same end differ in cost by as much after adjusting as before. So the cheapest between two nodes stays the cheapest.
- Given any walk's start, end and adjusted cost, `original_cost` returns its real cost.

Asking for the adjusted graph can't change your graph or its offsets, since the compiler only lets the call read them.

**The search with a limit**
- `LimitedWalks` fails exactly when a start doesn't exist or the limit isn't from 0 to 1,000,000. A bad start comes first, and each error holds what was wrong.
- A node is within a limit exactly when a walk from a start gets there in that many edges or fewer.
- The walk that's returned keeps to the limit, and costs what the label says. None within the limit costs less, and none that costs the same has fewer edges.
- A node that's too far needs exactly as many edges as its label says, which is more than the limit. No walk from a start gets to an unreachable node.
- Asking about a smaller limit gets the label that a fresh search would, and a walk of the same cost and length.
- A trade-off lists each cost that the node has at any limit up to the search's own, with the first limit that gets it, and nothing else. Its counts rise and its costs fall.
- From the same starts, the two searches call the same nodes unreachable. A finite node never costs less under a limit, and costs the same once the limit is at least the number of nodes less one.

### Checked on every call
`Paths` and `Offsets` check their own answers, in one more pass over the graph. It's proved that this check always passes, and that answers which pass it are right.

### Only tested
- **Ties.** Where several walks tie in both cost and length, a smaller limit gets the very same one as a fresh search.
- **Speed with a limit.** test/limits.stet searches three graphs of up to a million nodes with a limit of a million, and fails if one takes over 10 s. A much smaller graph can take longer if its costs keep falling, as Speed shows.
- **A bound on memory,** by test/memory_bound.stet.
- **Speed of listing the blamed loops,** and that they share no node. test/blamed_loops.stet searches two graphs of 50,000 nodes and lists their loops, and fails if either takes over 1 s.
- **Speed of the adjusted graph.** test/adjusted.stet makes two with about a million edges, and fails if either takes over 10 s.
- **Linear time on a graph with no loops,** for the search with no limit. test/linear.stet tries eighteen kinds of such graph, both as they are and with four kinds of deadline. It fails if one of 32,000 nodes takes over 24 times as long as 128 of 250 nodes. That catches quadratic time, but not a small slowdown, and other graphs with a deadline can be quadratic.
- **Speed with no negative cost,** for the search with no limit. test/any_order.stet tries five kinds of graph in nine orders, against the same ratio. test/winding_road.stet searches a grid of 490,000 nodes in three orders and once adjusted, and fails if one takes over 10 s.
- **The order in which the search takes nodes.** That affects its speed and its choice among ties, but not whether an answer is right.

The memory that searches use, and the other times under Speed, were only measured.

The tests also compare labels, offsets and adjusted graphs with a textbook Bellman-Ford on generated graphs, some of which have costs near the ends of an Int. Labels are compared on graphs of up to 500 nodes, and on every graph of three nodes with costs of -1 and 1 and no parallel edges. Shuffling a generated graph's nodes and edges has to leave its labels alone. The check that runs on every call is given thirteen kinds of false answer, and has to refuse them. Labels, walks and trade-offs under limits of up to 15 are compared with a table of the lowest cost for each exact number of edges, on graphs of up to 60 nodes.
