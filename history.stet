// How the lowest cost of a walk to one node falls as more edges are allowed.

// A walk to the node that's cheaper than all the walks with fewer edges. `via` is its last edge.
pub data Fall { cost: i128, edge_count: Size, via: Size? }

// A start's first fall is the walk that has no edges.
pub const staying_put = Fall { cost: 0, edge_count: 0, via: none }

// From one fall to the next, the count of edges rises and the cost drops.
pub type History { pub readonly falls: List<Fall> }
  claim every j, later in @falls {
    every i in 0..j {
      @falls[i].edge_count < later.edge_count and @falls[i].cost > later.cost
    }
  }

internal fn History.new() -> History { History { falls: [] } }

// Returns the fall that's cheapest within a limit on edges.
pub fn History.best_within(self, limit: Size) -> Fall? {
  claim never panics
  claim terminates
  claim if result is some(best) { @falls.has(best) and best.edge_count <= limit }
  claim every fall in @falls {
    if fall.edge_count <= limit {
      result is some(best)
        and (best == fall or (best.cost < fall.cost and best.edge_count > fall.edge_count))
    }
  }

  @falls.get(@falls.partition_point(fall => fall.edge_count <= limit) - 1)
}

// Keeps a walk if it's the cheapest yet, and returns whether it's the first to be kept with that
// many edges. Offers have to come in order of their edge counts. The earlier one wins a tie, so it
// has the fewest edges.
internal fn History.consider(edit self, offer: Fall) -> Bool {
  proved require every fall in @falls { fall.edge_count <= offer.edge_count }

  if @falls.last() is some(best) {
    if best.cost <= offer.cost { return false }
    if best.edge_count == offer.edge_count {
      @falls[@falls.size - 1] = offer
      return false
    }
  }

  @falls.push(offer)
  true
}

internal fn History.lowest_cost(self) -> i128 { @falls[@falls.size - 1].cost }

// Whether there's a fall with just this edge count and cost.
pub spec fn History.holds(self, edge_count: Int, cost: Int) -> Bool {
  any fall in @falls { fall.edge_count == edge_count and fall.cost == cost }
}

// Whether there's a fall that's no worse, in edges or in cost, than a walk with these.
pub spec fn History.matches(self, edge_count: Int, cost: Int) -> Bool {
  any fall in @falls { fall.edge_count <= edge_count and fall.cost <= cost }
}

pub spec fn History.ends_at(self, edge_count: Int) -> Bool {
  @falls.size > 0 and @falls[@falls.size - 1].edge_count == edge_count
}

pub spec fn History.costs_at_most(self, cost: Int) -> Bool {
  @falls.size > 0 and @falls[@falls.size - 1].cost <= cost
}

// Whether all that has changed is that there may be one more fall, with this many edges.
pub spec fn History.continues(self, before: History, edge_count: Int) -> Bool {
  (@falls.size == before.falls.size
      or (@falls.size == before.falls.size + 1 and @ends_at(edge_count)))
    and every i, fall in before.falls { @falls[i] == fall }
}
