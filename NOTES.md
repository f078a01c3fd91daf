# Notes

## Open questions
None.

## Rules that must always hold
1. A node is called unbounded only when a loop of negative total lies on a walk from a start to it, and I can have that loop.
2. When a node is called finite, no walk from a start gets there for less, and I can have a path at that cost.
3. A node is called unreachable only when no walk from a start gets there.
4. Every cost that I'm given is the exact sum along its path or walk, however large the edges' costs are.
5. Offsets leave no edge with a negative cost, and I'm only refused them when the graph has a negative loop.
6. Applying the offsets never changes which path between two nodes is cheapest.
7. Every search ends and gives me an answer, whatever the graph and its costs.
8. A walk that I'm given under a limit never has more edges than that limit, and no walk from a start within that limit gets there for less.
9. The two searches never contradict each other. They call the same nodes unreachable, and a finite node never costs less under a limit, and costs the same once the limit is at least the number of nodes less one.
10. The edge numbers of a walk in a graph or in its adjusted graph make a walk in the other, through the same nodes.
11. Asking for the adjusted graph changes neither my own graph nor its offsets.
12. Following a list of edge numbers gives me that walk or no walk, and never stops my program.
13. The order of my edges and the numbering of my nodes never change a node's label.
14. A loop is listed exactly when the search blames it for some node.

## Other rules
- Beginning at a start costs 0, but a start's label is lower if a walk from another start gets there for less, and, with no limit on edges, is unbounded if a negative loop leads to it.
- A start may be listed twice. With no starts, every node is unreachable.
- A loop whose total is 0 isn't negative, and spoils nothing.
- Where paths tie, or several loops lead to a node, any one may be returned, but the same input always gets the same one. A node on one negative loop may be blamed on another that leads to it.
- `lead_in` and `lead_out` needn't be cheap, and may share nodes with the loop.
- A node's offset is the lowest cost of a walk to it from any node, so it's never positive, and all offsets are 0 if no cost is negative.
- Any negative loop rules out offsets, whether or not a start reaches it.
- The adjusted graph is an ordinary graph, with the same nodes and the same edges in the same order, each at its adjusted cost. It's only made when I ask for it, in time in proportion to the nodes and edges.
- An edge's cost is an Int in every graph, so the adjusted graph is refused exactly when an adjusted cost is too large for one. The error holds the first such edge's number and its exact adjusted cost, and the offsets still answer everything else.
- When no cost is negative, the search with no limit takes time in proportion to the nodes and edges, times a logarithm at most, in any order. Bellman-Ford's worst case, nodes times edges, is acceptable only when some cost is negative, and so long as README.md documents it.
- A limit on edges is from 0 to 1,000,000. Any other is refused with an error that holds it, but a bad start is refused first.
- Under a limit, a walk may repeat nodes and edges, and each use of an edge counts toward the limit and the cost.
- Under a limit, a node is within it, too far or unreachable, and never unbounded. Too far gives the fewest edges that a walk from a start needs.
- Only a node within the limit has a walk. Of the cheapest, it has the fewest edges. Any tie after that may go either way, but the same input always gets the same walk.
- One search gives the same label and walk for each smaller limit as a fresh search would. Asking with a limit below 0 or above the search's own is treated like asking about a node that doesn't exist.
- A node's trade-off has an edge count and a cost for the first limit that reaches it, and for each later one, up to the search's own, at which its cost falls. It's empty if the node is too far or unreachable.
- Beyond a few passes over the graph, a search with a limit takes at worst the limit times the edges. Its time and memory follow how often costs fall, so a generous limit costs nothing by itself.
- The package refuses no search for its memory. A caller who wants a bound sets it, and README.md keeps a tested example of how.
