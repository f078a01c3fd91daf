// Fails unless these graphs with no negative cost take about linear time to search, however their
// nodes are numbered and their edges are listed.
import bellman { Graph, Paths }
import random
import ./support/shapes { Order, TollRoad, numbered_graph }
import ./support/timing { check_about_linear }

// The cheapest path from `first` to `last` is the chain, which has this cost.
data Sample { graph: Graph, first: Int, last: Int, cost: Int }

fn Sample.new(shape: TollRoad, numbering: Order, listing: Order, node_count: Size) -> Sample {
  var rng = random.new(1)
  last = node_count - 1
  links = shape.links(last, edit rng)
  nodes = numbering.of_numbers(node_count, edit rng)
  graph = numbered_graph(nodes, listing.of_numbers(links.size, edit rng).map(at => links[at]))
  Sample { graph, first: nodes[0], last: nodes[last], cost: last * shape.link_cost() }
}

fn Sample.run(self) {
  if Paths(@graph, [@first]).label(@last) != :finite(@cost) { panic("wrong label") }
}

fn main() {
  for shape in TollRoad.all {
    for numbering in Order.all {
      for listing in Order.all {
        check_about_linear(
          "{shape}, {numbering}, {listing}",
          node_count => Sample(shape, numbering, listing, node_count),
          sample => sample.run(),
        )
      }
    }
  }
}
