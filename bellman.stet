// Shortest paths in a directed graph whose edges may have negative costs.
//
// Make a `Graph` from a list of edges. `Paths(graph, starts)` then labels each node unreachable,
// finite or unbounded, and `Offsets(graph)` finds offsets that make every cost nonnegative.
// `offsets.adjusted_graph()` makes a graph that has those costs.
// `LimitedWalks(graph, starts, limit)` finds the cheapest walks that have at most so many edges.

pub module

import ./findings
import ./graph
import ./limited
import ./offsets
import ./paths

pub type BadLimit = limited.BadLimit
pub type CostTooLarge = offsets.CostTooLarge
pub type Edge = graph.Edge
pub type Graph = graph.Graph
pub type Label = findings.Label
pub type LimitedLabel = limited.LimitedLabel
pub type LimitedWalks = limited.LimitedWalks
pub type NegativeLoop = paths.NegativeLoop
pub type NoOffsets = offsets.NoOffsets
pub type NoSuchNode = graph.NoSuchNode
pub type Offsets = offsets.Offsets
pub type Paths = paths.Paths
pub type Walk = graph.Walk
