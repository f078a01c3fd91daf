// The large graphs that more than one script times.
import bellman { Edge, Graph }
import random

// An order in which to number a graph's nodes, or to list its edges.
pub type Order = rising | falling | shuffled

// Returns the numbers below `count`, in this order.
pub fn Order.of_numbers(self, count: Size, edit rng: random.Rng) -> List<Int> {
  var numbers = List.filled_by(count, number => Int(number))
  match self {
    :rising => {}
    :falling => numbers.reverse()
    :shuffled => rng.shuffle(edit numbers)
  }

  numbers
}

// Each node leads to the next, at a cost of -1.
pub fn chain_graph(node_count: Size) -> Graph {
  Graph(node_count, List.filled_by(node_count - 1, from => Edge { from, to: from + 1, cost: -1 }))
}

// Five edges lead from each node, to anywhere. Differences in height make many costs negative, but
// cancel out around a loop.
pub fn scattered_graph(node_count: Size) -> Graph {
  var rng = random.new(1)
  heights = List.filled_by(node_count, _ => rng.below(10_000))
  Graph(node_count, List.filled_by(5 * node_count, id => {
    (from, to) = (id / 5, rng.below(node_count))
    Edge { from, to, cost: rng.below(1000) + heights[to] - heights[from] }
  }))
}

// A graph with no negative cost that the queue alone is slow to settle. Each is a cheap chain
// through all of the nodes, with costlier edges that jump far ahead, and these others.
pub type TollRoad =
  // Each link goes both ways.
  | two_way
  // The same, but the links are free, so that every node ties.
  | free_links
  // One edge leads back from the end, and useless ones that skip a place lead a depth-first search
  // astray.
  | one_deadline
  // Links go both ways only within runs of 200, so that many components lead to each other.
  | runs
  // The last node has an edge to and from every other, and gets cheaper with each.
  | hub

pub fn TollRoad.link_cost(self) -> Int {
  if self is :free_links { 0 } else { 1 }
}

// Each edge is written as (from, to, cost), between places along the chain, from 0 to `last`.
pub fn TollRoad.links(self, last: Int, edit rng: random.Rng) -> List<(Int, Int, Int)> {
  var links = List<(Int, Int, Int)>()
  for place in 0..last {
    match self {
      :two_way | :free_links => links.push((place + 1, place, @link_cost()))
      :one_deadline => links.push((place, min(place + 2, last), 10 * last))
      :runs => if place % 200 != 0 { links.push((place + 1, place, 1)) }
      :hub => links.extend([(place, last, 2 * (last - place)), (last, place, 1)])
    }

    for _ in 0..4 {
      to = rng.between(place + 1, last)
      links.push((place, to, 2 * (to - place) - 1))
    }

    links.push((place, place + 1, @link_cost()))
  }

  if self is :one_deadline { links.push((last, 0, 1)) }
  links
}

// Makes the graph of these links, in which `nodes` gives the number of the node at each place.
pub fn numbered_graph(nodes: [Int], links: [(Int, Int, Int)]) -> Graph {
  Graph(nodes.size, links.map(((from, to, cost)) => Edge {
    from: nodes[from],
    to: nodes[to],
    cost,
  }))
}
