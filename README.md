# bellman
Shortest paths in a directed graph whose edges may pay as well as charge. It runs Bellman-Ford from the starting nodes that you choose, and labels each node unreachable, finite or unbounded below. It returns a cheapest path to a finite node, and the negative loop behind an unbounded one. For a graph with no negative loop, it also finds node offsets that make every cost nonnegative, so that Dijkstra's algorithm can take over.

Add it to your project with `stet add PATH/TO/THIS/FOLDER local/bellman`, and then:

```stet
import local/bellman { Edge, Graph, Offsets, Paths }

fn main() {
  graph = Graph(5, [
    Edge { from: 0, to: 1, cost: 4 },
    Edge { from: 1, to: 2, cost: -6 },
    Edge { from: 0, to: 3, cost: 1 },
    Edge { from: 3, to: 3, cost: -1 },
  ])

  paths = Paths(graph, [0])
  Console.print("{paths.label(2)}, {paths.label(3)}, {paths.label(4)}")
  if paths.path_to(2) is some(path) { Console.print("{path.nodes} costs {path.cost}") }
  if paths.loop_behind(3) is some(found) { Console.print("{found.cycle.nodes} is to blame") }

  offsets = Offsets(graph) catch refusal {
    Console.print("{refusal}")
    return
  }

  Console.print("edge 1 now costs {offsets.adjusted_cost(1)}")
}
```

```text
finite(-2), unbounded, unreachable
[0, 1, 2] costs -2
[3, 3] is to blame
no offsets exist, since a loop through node 3 costs -1
```

Without the last edge, the last line is `edge 1 now costs 0`. demo/main.stet is a longer example, which plans routes for an electric truck.

## The calls
Nodes are numbered from 0, and an edge's id is its position in your list. Parallel edges, and edges from a node to itself, are fine. A cost is any Int, and totals are i128s, so they're exact. A `Walk` has its `nodes`, the ids of its `edges` and its `cost`.

| Call | What it does |
|-|-|
| `Graph(node_count, edges)` | Makes a graph, which you can search many times. Fails with `NoSuchNode` if an edge names a node that it doesn't have. |
| `graph.walk(start, ids)` | Follows your own list of edges, and returns that `Walk`, or none if they don't join up or don't exist. |
| `Paths(graph, starts)` | Searches from all of the starts at once. Fails with `NoSuchNode` for a bad start. |
| `paths.label(node)` | Returns `:unreachable`, `:finite(cost)` or `:unbounded`. |
| `paths.path_to(node)` | Returns a cheapest `Walk` from a start, or none if the node isn't finite. |
| `paths.loop_behind(node)` | Returns three walks: `lead_in` from a start to a negative loop, `cycle` once around it, and `lead_out` on to the node. It's none if the node isn't unbounded. |
| `Offsets(graph)` | Finds the offsets. If there's a negative loop anywhere in the graph, fails with `NoOffsets`, whose `cycle` is one. |
| `offsets.at(node)` | Returns a node's offset. |
| `offsets.adjusted_cost(id)` | Returns an edge's `cost + at(from) - at(to)`. |
| `offsets.original_cost(from, to, total)` | Turns a path's total of adjusted costs back into its real cost. It requires that the answer, `total - at(from) + at(to)`, fits an i128, as it does for any real path. |

Asking a `Paths` or an `Offsets` about a node or an edge that doesn't exist panics, as a bad index does. `graph.has_node(node)` tests a node first.

## Speed
With a million nodes and five million random edges, making the graph took 0.7 s and a search 1.6 s. A grid of a million nodes took 0.3 s to search. test/large.stet times these shapes and others, and at that size it needed 550 MB. Finding offsets is one search, and reading a path or a loop takes time in proportion to its length.

A search takes linear time if the graph has no loops. It's slower if even one edge leads back, as a deadline does in a schedule, and by how much depends on the order of the nodes and edges. Two random schedules of a million nodes, with one deadline each, took 5 s and 57 s.

The worst case is Bellman-Ford's, nodes times edges. It's met when many nodes all lead to each other, and the cheapest paths have far more edges than the most direct ones. That can happen with no negative cost, and with just one edge that leads back. slow/worst_case.stet builds two such graphs, and with 32,000 nodes and 192,000 edges each took 13 s. A call can't be given a limit on its work, so mind this if strangers supply the graph.

## What's proved, checked and tested
**Proved,** for every graph and any costs:
- Every call in the table ends without a panic, if it's asked about nodes and edges that exist, and `original_cost` is within its limit.
- `Graph` and `Paths` fail exactly when they're given a node that doesn't exist. `NoSuchNode` then names such a node, and the graph's size.
- `graph.walk` accepts exactly the real walks.
- A node is unbounded exactly when a loop of negative total lies on a walk from a start to it, and `loop_behind` then returns such a loop and walk.
- No walk from a start gets to a finite node for less than its cost, and `path_to` returns one at that cost.
- No walk from a start gets to an unreachable node.
- The cost of every walk that's returned is the sum of its edges' costs. No path, `lead_in` or `lead_out` visits a node twice, and a `cycle` repeats no node but its first.
- Offsets are returned only if the graph has no negative loop, and refused only with a real one. No adjusted cost is negative.
- A node's offset is the lowest cost of a walk to it from any node. It's never positive, and it's 0 if no cost is negative.
- Applying the offsets leaves the difference between any two walks with the same ends as it was, so the cheapest stays the cheapest. `original_cost` accepts any walk's total, and gives back its real cost.

**Where the proofs stop.** They assume Stet's standard library, and that memory doesn't run out. They don't say how much time or memory a call takes. The search takes the graph's strongly connected components in order, and sweeps through a slow one in an order that follows its edges. It's only proved that every node is in a component, since the orders don't affect whether an answer is right.

**Checked on every call.** `Paths` and `Offsets` check the search's findings in one more pass over the graph. It's proved that this check always passes, and that findings which pass it are right.

**Only tested.**
- That a graph with no loops takes linear time. For eighteen kinds of such graph, both as they are and with four kinds of deadline, test/linear.stet fails if one of 32,000 nodes takes over 24 times as long as 128 of 250 nodes. That catches quadratic time, but wouldn't catch a small slowdown, and other graphs with a deadline can be quadratic. The other times under Speed were only measured.
- That the components are the right ones, and that they and a sweep's nodes are in order.

The tests also compare labels and offsets with a textbook Bellman-Ford on generated graphs, some of which have costs near the ends of an Int. Labels are compared on graphs of up to 500 nodes, and on every graph of three nodes with costs of -1 and 1 and no parallel edges. The check is given thirteen kinds of false findings.
