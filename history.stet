// How the lowest cost of a walk to one node falls as more edges are allowed.
import ./forest { Branch }

// Each fall stands for a walk of `depth` edges that's cheaper than all the walks with fewer. So
// depths rise, and costs fall.
pub type History { pub readonly falls: List<Branch> }
  claim every j, later in @falls {
    every i in 0..j {
      @falls[i].depth < later.depth and @falls[i].cost > later.cost
    }
  }

internal fn History.new() -> History { History { falls: [] } }

// Returns the fall that's cheapest within a limit on edges.
pub fn History.best_within(self, limit: Size) -> Branch? {
  claim never panics
  claim terminates
  claim if result is some(best) { @falls.has(best) and best.depth <= limit }
  claim every fall in @falls {
    if fall.depth <= limit {
      result is some(best) and (best == fall or (best.cost < fall.cost and best.depth > fall.depth))
    }
  }

  @falls.get(@falls.partition_point(fall => fall.depth <= limit) - 1)
}

// Keeps a walk if it's the cheapest yet, and returns whether it's the first to be kept at its
// depth. Offers have to come in order of depth. The earlier one wins a tie, so it has the fewest
// edges.
internal fn History.consider(edit self, offer: Branch) -> Bool {
  proved require every fall in @falls { fall.depth <= offer.depth }

  if @falls.last() is some(best) {
    if best.cost <= offer.cost { return false }
    if best.depth == offer.depth {
      @falls[@falls.size - 1] = offer
      return false
    }
  }

  @falls.push(offer)
  true
}

internal fn History.lowest_cost(self) -> i128 { @falls[@falls.size - 1].cost }

// Whether there's a fall with just this depth and cost.
pub spec fn History.holds(self, depth: Int, cost: Int) -> Bool {
  any fall in @falls { fall.depth == depth and fall.cost == cost }
}

// Whether there's a fall that's no worse, in edges or in cost, than a walk with these.
pub spec fn History.matches(self, depth: Int, cost: Int) -> Bool {
  any fall in @falls { fall.depth <= depth and fall.cost <= cost }
}

pub spec fn History.ends_at(self, depth: Int) -> Bool {
  @falls.size > 0 and @falls[@falls.size - 1].depth == depth
}

pub spec fn History.costs_at_most(self, cost: Int) -> Bool {
  @falls.size > 0 and @falls[@falls.size - 1].cost <= cost
}

// Whether all that has changed is that there may be one more fall, at this depth.
pub spec fn History.continues(self, before: History, depth: Int) -> Bool {
  (@falls.size == before.falls.size or (@falls.size == before.falls.size + 1 and @ends_at(depth)))
    and every i, fall in before.falls { @falls[i] == fall }
}
