// An electric truck uses charge going uphill, and recovers some going down. A mistake in the map
// then makes one round trip look like free energy, and the package points to it.
import bellman { Edge, Graph, Offsets, Paths, Walk }

table Place | title: Str {
  depot     | "Depot"
  pass      | "Pass"
  village   | "Village"
  lake      | "Lake"
  mill      | "Mill"
  island    | "Island"
}

fn road(from: Place, to: Place, kwh: Int) -> Edge {
  Edge { from: Int(from), to: Int(to), cost: kwh }
}

fn title(node: Int) -> Str { Place.all[node].title }

fn route(walk: Walk) -> Text { walk.nodes.map(node => title(node)).join(" > ") }

fn print_routes(graph: Graph) {
  paths = Paths(graph, [Int(Place.depot)])
  for node in 0..graph.node_count {
    if paths.path_to(node) is some(path) {
      Console.print("  {title(node)}: {path.cost} kWh, by {route(path)}")
    } else if paths.loop_behind(node) is some(found) {
      Console.print(
        "  {title(node)}: unbounded, as {route(found.cycle)} costs {found.cycle.cost} kWh"
      )
    } else {
      Console.print("  {title(node)}: unreachable")
    }
  }
}

fn print_adjusted_costs(graph: Graph) {
  offsets = Offsets(graph) catch refusal {
    Console.print("  No offsets, because of {route(refusal.cycle)}")
    return
  }

  costs = List.filled_by(graph.edges.size, id => offsets.adjusted_cost(id))
  Console.print("  Offsets turn the costs {graph.edges.map(edge => edge.cost)} into {costs}")
}

fn report(heading: Str, roads: [Edge]) {
  graph = Graph(Place.all.size, roads)
  Console.print(heading)
  print_routes(graph)
  print_adjusted_costs(graph)
}

fn main() {
  roads = [
    road(:depot, :village, 6),
    road(:depot, :pass, 9),
    road(:pass, :village, -5),
    road(:village, :lake, 2),
    road(:lake, :mill, -3),
  ]

  report("The true map", roads + [road(:mill, :lake, 4)])
  report("With a mistake in the climb from the mill", roads + [road(:mill, :lake, 1)])
}
