// How the lowest cost of a walk to one node falls as more edges are allowed.
import ./forest { Branch }

// Each fall stands for a walk of `depth` edges that's cheaper than all the walks with fewer. So
// depths rise, and costs fall.
pub type History { pub readonly falls: List<Branch> }

internal fn History.new() -> History { History { falls: [] } }

// Returns the fall that's cheapest within a limit on edges.
pub fn History.best_within(self, limit: Size) -> Branch? {
  @falls.get(@falls.partition_point(fall => fall.depth <= limit) - 1)
}

// Keeps a walk if it's the cheapest yet, and returns whether it's the first to be kept at its
// depth. Offers have to come in order of depth. The earlier one wins a tie, so it has the fewest
// edges.
internal fn History.consider(edit self, offer: Branch) -> Bool {
  if @falls.last() is some(best) {
    if best.cost <= offer.cost { return false }
    if best.depth == offer.depth {
      @falls[@falls.size - 1] = offer
      return false
    }
  }

  @falls.push(offer)
  true
}

internal fn History.lowest_cost(self) -> i128 { @falls[@falls.size - 1].cost }
