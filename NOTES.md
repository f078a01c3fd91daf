# Notes

## Open questions
None.

## Rules that must always hold
1. A node is called unbounded only when a loop of negative total lies on a walk from a start to it. I can have that loop, and a loop is listed exactly when the search blames it for some node.
2. When a node is called finite, no walk from a start gets there for less, and I can have a path at that cost.
3. A node is called unreachable only when no walk from a start gets there.
4. The order of my edges and the numbering of my nodes never change a node's label.
5. Every cost that I'm given is the exact sum along its path or walk, however large the edges' costs are.
6. Every search ends and gives me an answer, whatever the graph and its costs.
7. Following a list of edge numbers gives me that walk or no walk, and never stops my program.
8. Offsets leave no edge with a negative cost, and I'm only refused them when the graph has a negative loop.
9. Applying the offsets changes nothing but costs, and never which path between two nodes is cheapest. The edge numbers of a walk in a graph or in its adjusted graph make a walk in the other, through the same nodes.
10. Asking for the adjusted graph changes neither my own graph nor its offsets.
11. A walk that I'm given under a limit never has more edges than that limit, and no walk from a start within that limit gets there for less.
12. The two searches never contradict each other. They call the same nodes unreachable, and a finite node never costs less under a limit, and costs the same once the limit is at least the number of nodes less one.

## Other rules
- A start's label is below 0 if a walk from another start gets there for less. With no limit on edges, it's unbounded if a negative loop leads to it.
- A start may be listed twice. With no starts, every node is unreachable.
- A loop whose total is 0 isn't negative, and spoils nothing.
- Where README.md leaves a tie between walks open, or several loops lead to a node, any one may be returned, but the same input always gets the same one. A node on one negative loop may be blamed on another that leads to it.
- `lead_in` and `lead_out` needn't be cheap, and may share nodes with the loop.
