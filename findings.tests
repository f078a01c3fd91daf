import ./forest { Branch, root }
import ./samples { graph_of }
import ./search { search }

// From node 0, node 1 costs 2 and nodes 2 and 3 are unbounded. Node 4 is out of reach.
fn sample() -> Graph {
  graph_of(5, [(0, 1, 2), (0, 1, 3), (1, 2, 0), (2, 2, -1), (2, 3, 0), (2, 2, 0), (4, 4, -1)])
}

type Lie =
  | too_cheap
  | not_cheapest
  | false_start
  | start_left_out
  | finite_left_out
  | unbounded_left_out
  | unbounded_called_finite
  | no_loop
  | free_loop
  | forged_loop
  | open_loop
  | loop_out_of_reach
  | false_approach

fn tell(edit findings: Findings, lie: Lie) {
  match lie {
    :too_cheap => findings.cheapest.branches[1] = Branch { cost: 1, depth: 1, via: 0 }
    :not_cheapest => findings.cheapest.branches[1] = Branch { cost: 3, depth: 1, via: 1 }
    :false_start => findings.cheapest.branches[1] = root
    :start_left_out => findings.cheapest = Forest {}
    :finite_left_out => findings.cheapest.branches[1] = none
    :unbounded_left_out => findings.fallout.branches[3] = none
    :unbounded_called_finite => findings.cheapest.branches[2] = Branch { cost: 2, depth: 2, via: 2 }
    :no_loop => findings.loops.clear()
    :free_loop => findings.loops[2] = Walk { nodes: [2, 2], edges: [5], cost: 0 }
    :forged_loop => findings.loops[2] = Walk { nodes: [2, 2], edges: [5], cost: -1 }
    :open_loop => findings.loops[2] = Walk { nodes: [2, 2, 3], edges: [3, 4], cost: -1 }
    :loop_out_of_reach => blame_node_4(edit findings)
    :false_approach => {
      blame_node_4(edit findings)
      findings.approaches.branches[4] = root
    }
  }
}

fn blame_node_4(edit findings: Findings) {
  findings.fallout.branches[4] = root
  findings.loops[4] = Walk { nodes: [4, 4], edges: [6], cost: -1 }
}

test "the check accepts honest findings, and catches each kind of lie" {
  var findings = search(sample(), [0])
  expect findings.are_sound(sample(), Set.of([0]))
  tell(edit findings, each(Lie.all))
  expect not findings.are_sound(sample(), Set.of([0]))
}
