// Shortest paths in a directed graph whose edges may have negative costs.

pub module

import ./graph

pub type Edge = graph.Edge
pub type Graph = graph.Graph
pub type NoSuchNode = graph.NoSuchNode
pub type Walk = graph.Walk
