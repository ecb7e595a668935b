// Adjusts a function's estimates until they agree, by putting them on the arcs of its network.
import ./blocks { Block, Graph }
import ./counts { Counts, are_connected, flow_is_conserved, whole_runs }
import ./flow { Arc }
import ./forced
import ./network { block_arc, is_network_of }
import ./samples { Period }
import ./skid { Shifted }
import ./ways

// The runs that a block's samples suggest, taken by themselves.
pub fn estimated_runs(block: Block, samples: F64, period: Period) -> F64 {
  samples * F64(period) / F64(block.cycles)
}

// Returns the closest counts that balance. They may have a loop that's never entered. `landed` has
// the samples that landed in each block, and `guessed_runs` its runs, or 0 if they aren't known.
pub fn closest_counts(
  graph: Graph,
  landed: [Size],
  shifted: Shifted,
  period: Period,
  guessed_runs: [Size],
) -> Counts {
  claim flow_is_conserved(graph, result)

  arcs = weighted_arcs(graph, landed, shifted, period, guessed_runs)
  flows = flow.circulate(network.node_count(graph), arcs)
  counts = network.counts_of(graph, flows)
  proof network.balance_carries_over(graph, arcs, flows, counts)
  counts
}

// Returns the counts to report, which also enter each loop that ran and stand for the sampled time.
pub fn final_counts(
  graph: Graph,
  landed: [Size],
  shifted: Shifted,
  period: Period,
  guessed_runs: [Size],
) -> Counts {
  claim flow_is_conserved(graph, result)
  claim are_connected(graph, result)

  // The guess is only near the counts, so it would pull on estimates that need no adjusting.
  estimates: List<Size> = List.filled_by(graph.blocks.size, index => {
    if not graph.blocks[index].is_reachable { return 0 }
    whole_runs(estimated_runs(graph.blocks[index], shifted.blocks[index], period))
  })

  do_agree = could_agree(graph, estimates)
    and closest_counts(graph, landed, shifted, period, estimates).blocks == estimates
  best_runs = if do_agree { estimates[..] } else { guessed_runs }
  arcs = weighted_arcs(graph, landed, shifted, period, best_runs)
  forced.solve(graph, arcs, live_samples(graph, landed), period)
}

// No block can run more often than all those that lead to it. That's much quicker to test than to
// solve for, and noisy estimates seldom pass.
fn could_agree(graph: Graph, runs: [Size]) -> Bool {
  var most_in = List.filled(runs.size, 0)
  for edge in graph.edges { most_in[edge.to] += runs[edge.from] }
  for block in 1..runs.size {
    if runs[block] > most_in[block] { return false }
  }

  true
}

// Samples in dead code are left out.
fn live_samples(graph: Graph, landed: [Size]) -> Size {
  var total: Size = 0
  for index, block in graph.blocks {
    if block.is_reachable { total += landed[index] }
  }

  total
}

fn weighted_arcs(
  graph: Graph,
  landed: [Size],
  shifted: Shifted,
  period: Period,
  guessed_runs: [Size],
) -> List<Arc> {
  require landed.size == graph.blocks.size, guessed_runs.size == graph.blocks.size
  require shifted.blocks.size == graph.blocks.size, shifted.edges.size == graph.edges.size
  claim is_network_of(graph, result)

  var arcs = network.bare_arcs(graph)
  for index, block in graph.blocks {
    edit arc = arcs[block_arc(index)]
    arc.weight = F64(block.cycles)
    if not block.is_reachable { continue }
    arc.estimate = estimated_runs(block, shifted.blocks[index], period)
    arc.is_required = landed[index] > 0
  }

  ways.weigh(edit arcs, graph, shifted.edges.map(samples => samples * F64(period)), guessed_runs)
  arcs[network.entry_arc(graph)].is_required = live_samples(graph, landed) > 0

  // An unfinished run costs a whole sample, or it would be a cheap way to explain any noise.
  for at in network.unfinished_arcs(graph) { arcs[at].weight = F64(period) }
  arcs
}
