// Makes a function's flow stand for the time that was sampled in it.
//
// The cheapest flow would do that by itself, if its prices were exact and its branches ran as often
// as was guessed. Neither is quite so. What's left is made up by scaling the whole flow, which
// leaves each branch's probabilities as they were.
part proofs/timing

import ./blocks { Graph }
import ./counts { Counts, flow_is_conserved }
import ./flow { Arc, net_flow }
import ./network { balances_in_blocks, block_arc, callers, is_network_of, unfinished_arcs }
import ./samples { Period }

// Only blocks take time, so their rounding comes before that of the edges.
const edge_weight = 0.01

// Returns the closest counts that stand for the samples' time, apart from rounding, forced runs and
// a sample at most for each unfinished run.
pub fn solve(graph: Graph, arcs: [Arc], samples: Size, period: Period) -> Counts {
  proved require is_network_of(graph, arcs)
  claim flow_is_conserved(graph, result)

  flows = fit(graph, arcs, flow.circulate(network.node_count(graph), arcs), samples, period)
  counts = network.counts_of(graph, flows)
  proof network.balance_carries_over(graph, arcs, flows, counts)
  counts
}

// A flow that already stands for the time is left alone.
fn fit(
  graph: Graph,
  arcs: [Arc],
  take flows: List<Size>,
  samples: Size,
  period: Period,
) -> List<Size> {
  proved require is_network_of(graph, arcs) and balances_in_blocks(graph, arcs, flows)
  claim balances_in_blocks(graph, arcs, result)

  var one_run_of_each = 0, running_blocks = 0
  for index, block in graph.blocks {
    at = block_arc(index)
    if flows[at] > 0 or arcs[at].estimate > 0.0 { one_run_of_each += block.cycles }
    if flows[at] > 0 { running_blocks += 1 }
  }

  cycles = network.counts_of(graph, flows).cycles(graph)
  unfinished = unfinished_arcs(graph).sum(arc => flows[arc])
  excess = cycles - samples * period
  missing = max(samples - unfinished, 0) * period - cycles
  is_too_high = unfinished > samples + running_blocks
    or (excess > one_run_of_each and excess > one_run_of_each + forced_cycles(graph, arcs, flows))

  factor = if is_too_high {
    min(ratio(samples * period, cycles), ratio(samples, unfinished))
  } else if missing > one_run_of_each {
    // Scaling adds unfinished runs too, and each accounts for a sample. So a few more of those may
    // make up the time long before the blocks' cycles do.
    more = missing.mul_div(unfinished, cycles + unfinished * period, :ceiling)
      else panic("it's a share of the missing time")
    min(ratio(cycles + missing, cycles), ratio(unfinished + more, unfinished))
  } else {
    return flows
  }

  scaled(graph, arcs, flows, factor)
}

// No multiple of nothing reaches what's wanted.
fn ratio(wanted: Int, found: Int) -> F64 {
  if found == 0 { F64.infinity() } else { F64(wanted) / F64(found) }
}

// Returns the least time that gets through each required block or edge that has only its one run.
fn forced_cycles(graph: Graph, arcs: [Arc], flows: [Size]) -> Int {
  var bare = network.bare_arcs(graph)
  for index, block in graph.blocks {
    bare[block_arc(index)].weight = F64(block.cycles)
    for at in network.arcs_of(graph, index) {
      bare[at].is_required = arcs[at].is_required and flows[at] == 1
    }
  }

  network.counts_of(graph, flow.circulate(network.node_count(graph), bare)).cycles(graph)
}

// Returns the whole-number flow that's nearest to this multiple of one, and uses no other arcs.
fn scaled(graph: Graph, arcs: [Arc], take flows: List<Size>, factor: F64) -> List<Size> {
  proved require network.exits_go_to_callers(graph, arcs) and flows.size == arcs.size
  claim balances_in_blocks(graph, arcs, result)

  node_count = network.node_count(graph)
  var used = List<Size>(), targets = List<Arc>(), all_weights = 0.0
  for index, arc in arcs {
    invariant lists_used_arcs(flows, used, index)
      and have_same_ends(node_count, arcs, used, targets)

    if flows[index] == 0 { continue }
    used.push(index)
    weight = network.block_of(graph, index).map(at => F64(graph.blocks[at].cycles)) else edge_weight
    targets.push(Arc { ..arc, weight, estimate: factor * F64(flows[index]), misfit: :squared })
    all_weights += weight
  }

  // An unfinished run accounts for a whole sample, so their total mustn't give way to the rounding
  // of the blocks. They go through one more node, whose way out outweighs all the other arcs.
  var unfinished = 0
  for arc in unfinished_arcs(graph) {
    if flows[arc] == 0 { continue }
    unfinished += flows[arc]
    targets[used.partition_point(index => index < arc)].to = node_count
  }

  if unfinished > 0 {
    estimate = (factor * F64(unfinished)).round()
    targets.push(Arc {
      from: node_count,
      to: callers,
      weight: 4.0 * all_weights,
      estimate,
      misfit: :squared,
    })
  }

  rounded = flow.circulate(node_count + Int(unfinished > 0), targets)
  var nearest = flows
  for at, index in used { nearest[index] = rounded[at] }

  prove every node in 1..node_count {
    net_flow(arcs, nearest, arcs.size, node) == net_flow(targets, rounded, targets.size, node)
  } by {
    unused_arcs_add_nothing(
      node_count, arcs, nearest, used, targets, rounded, arcs.size, used.size, node,
    )
  }

  nearest
}
