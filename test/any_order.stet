// Fails unless these graphs with no negative cost take about linear time to search, however their
// nodes are numbered and their edges are listed.
import bellman { Edge, Graph, Paths }
import random
import ./support/timing { check_about_linear }

// Each shape is a chain through all of the nodes, with costlier edges that jump far ahead, and
// these others.
type Shape =
  // Each link goes both ways.
  | two_way
  // The same, but the links are free, so that every node ties.
  | free_links
  // One edge leads back from the end, and useless ones lead a depth-first search astray.
  | one_deadline
  // Links go both ways only within runs of 200, so that many components lead to each other.
  | runs
  // The last node has an edge to and from every other, and gets cheaper with each.
  | hub

type Order = rising | falling | shuffled

fn Order.of_numbers(self, count: Size, edit rng: random.Rng) -> List<Int> {
  var numbers = List.filled_by(count, number => Int(number))
  match self {
    :rising => {}
    :falling => numbers.reverse()
    :shuffled => rng.shuffle(edit numbers)
  }

  numbers
}

fn Shape.link_cost(self) -> Int {
  if self is :free_links { 0 } else { 1 }
}

fn Shape.links(self, last: Int, edit rng: random.Rng) -> List<(Int, Int, Int)> {
  var links = List<(Int, Int, Int)>()
  for place in 0..last {
    match self {
      :two_way | :free_links => links.push((place + 1, place, @link_cost()))
      :one_deadline => links.push((place, min(place + 2, last), 10 * last))
      :runs => if place % 200 != 0 { links.push((place + 1, place, 1)) }
      :hub => links.extend([(place, last, 2 * (last - place)), (last, place, 1)])
    }

    for _ in 0..4 {
      to = rng.between(place + 1, last)
      links.push((place, to, 2 * (to - place) - 1))
    }

    links.push((place, place + 1, @link_cost()))
  }

  if self is :one_deadline { links.push((last, 0, 1)) }
  links
}

// The cheapest path from `first` to `last` is the chain, which has this cost.
data Sample { graph: Graph, first: Int, last: Int, cost: Int }

fn Sample.new(shape: Shape, numbering: Order, listing: Order, node_count: Size) -> Sample {
  var rng = random.new(1)
  last = node_count - 1
  links = shape.links(last, edit rng)
  nodes = numbering.of_numbers(node_count, edit rng)
  graph = Graph(node_count, listing.of_numbers(links.size, edit rng).map(at => {
    (from, to, cost) = links[at]
    Edge { from: nodes[from], to: nodes[to], cost }
  }))

  Sample { graph, first: nodes[0], last: nodes[last], cost: last * shape.link_cost() }
}

fn Sample.run(self) {
  if Paths(@graph, [@first]).label(@last) != :finite(@cost) { panic("wrong label") }
}

fn main() {
  for shape in Shape.all {
    for numbering in Order.all {
      for listing in Order.all {
        check_about_linear(
          "{shape}, {numbering}, {listing}",
          node_count => Sample(shape, numbering, listing, node_count),
          sample => sample.run(),
        )
      }
    }
  }
}
