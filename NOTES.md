# Notes

## Open questions
- **Which loops rule out offsets?** SPEC.md offers offsets "when no such loop exists", just after speaking of loops that a start can reach. But no offsets can make every cost nonnegative while a negative loop lies anywhere in the graph, reachable or not. So offsets take no starts, and any negative loop rules them out. The refusal holds that loop. The alternative is offsets for just the part that the starts reach, which would leave other edges negative.
- **Is Bellman-Ford's worst case acceptable?** SPEC.md names the algorithm, and sets no size or time. A graph of 32,000 nodes can take 13 s, and twice the nodes take four times as long, even if no cost is negative and just one edge leads back. slow/worst_case.stet shows it. The alternatives are a limit on work that the caller sets, which would be an exception to rule 7, or a different algorithm.

## Rules that must always hold
1. A node is called unbounded only when a loop of negative total lies on a walk from a start to it, and I can have that loop.
2. When a node is called finite, no walk from a start gets there for less, and I can have a path at that cost.
3. A node is called unreachable only when no walk from a start gets there.
4. Every cost that I'm given is the exact sum along its path, however large the edges' costs are.
5. Offsets leave no edge with a negative cost, and I'm only refused them when the graph has a negative loop.
6. Applying the offsets never changes which path between two nodes is cheapest.
7. Every search ends and gives me an answer, whatever the graph and its costs.

## Other rules
- Beginning at a start costs 0, but a start's label is lower if a walk from another start gets there for less, and is unbounded if a negative loop leads to it.
- A start may be listed twice. With no starts, every node is unreachable.
- A loop whose total is 0 isn't negative, and spoils nothing.
- Where paths tie, or several loops lead to a node, any one may be returned, but the same input always gets the same one. A node on one negative loop may be blamed on another that leads to it.
- `lead_in` and `lead_out` needn't be cheap, and may share nodes with the loop.
- A node's offset is the lowest cost of a walk to it from any node, so it's never positive, and all offsets are 0 if no cost is negative.
