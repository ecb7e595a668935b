// Makes a function's flow stand for the time that was sampled in it.
//
// The cheapest flow would do that by itself, if its prices were exact and its branches ran as often
// as was guessed. Neither is quite so. What's left is made up by scaling the whole flow, which
// leaves each branch's probabilities as they were.
import ./blocks { Graph }
import ./flow { Arc }
import ./samples { Period }

// Only blocks take time, so their rounding comes before that of the edges.
const edge_weight = 0.01

// Returns a flow that stands for the samples' time, apart from rounding, forced runs and a sample
// at most for each unfinished run. If this one already does, it's left alone. The arcs are in a
// Network's order.
pub fn fit(
  graph: Graph,
  node_count: Size,
  arcs: [Arc],
  take flows: List<Size>,
  samples: Size,
  period: Period,
) -> List<Size> {
  var rounding = 0
  for index, block in graph.blocks {
    if flows[index] > 0 or arcs[index].estimate > 0.0 { rounding += block.cycles }
  }

  cycles = cycles_of(graph, flows)
  excess = cycles - samples * period
  if excess > rounding and excess > rounding + forced_cycles(graph, node_count, arcs, flows) {
    return scaled(graph, node_count, arcs, flows, F64(samples * period) / F64(cycles))
  }

  var missing = shortfall(graph, flows, samples, period)
  if missing <= rounding { return flows }

  // Scaling adds unfinished runs too, and each accounts for a sample. So a few more of those may
  // make up the time long before the blocks' cycles do.
  by_cycles = F64(cycles + missing) / F64(cycles)
  unfinished = unfinished_runs(graph, flows)
  var wanted = unfinished
  while wanted > 0 {
    wanted += missing.mul_div(unfinished, cycles + unfinished * period, :ceiling)
      else panic("it's a share of the missing time")
    by_runs = F64(wanted) / F64(unfinished)
    if by_runs >= by_cycles { break }
    raised = scaled(graph, node_count, arcs, flows, by_runs)
    missing = shortfall(graph, raised, samples, period)
    if missing <= rounding { return raised }
  }

  scaled(graph, node_count, arcs, flows, by_cycles)
}

// Returns the sampled time that neither the blocks nor the unfinished runs account for.
fn shortfall(graph: Graph, flows: [Size], samples: Size, period: Period) -> Int {
  max(samples - unfinished_runs(graph, flows), 0) * period - cycles_of(graph, flows)
}

fn unfinished_runs(graph: Graph, flows: [Size]) -> Int {
  var runs = 0, exit_arc = graph.blocks.size + graph.edges.size + 1
  for block in graph.blocks {
    if block.exit == :unfinished { runs += flows[exit_arc] }
    if block.exit is not none { exit_arc += 1 }
  }

  runs
}

fn cycles_of(graph: Graph, flows: [Size]) -> Int {
  var cycles = 0
  for index, block in graph.blocks { cycles += flows[index] * block.cycles }
  cycles
}

// Returns the least time that gets through each required block or edge that has only its one run.
fn forced_cycles(graph: Graph, node_count: Size, arcs: [Arc], flows: [Size]) -> Int {
  entry_arc = graph.blocks.size + graph.edges.size
  bare = List.filled_by(arcs.size, index => Arc {
    from: arcs[index].from,
    to: arcs[index].to,
    weight: if index < graph.blocks.size { F64(graph.blocks[index].cycles) } else { 0.0 },
    is_required: index < entry_arc and arcs[index].is_required and flows[index] == 1,
  })

  cycles_of(graph, flow.circulate(node_count, bare))
}

// Returns the whole-number flow that's nearest to this multiple of one, and uses no other arcs.
fn scaled(
  graph: Graph,
  node_count: Size,
  arcs: [Arc],
  take flows: List<Size>,
  factor: F64,
) -> List<Size> {
  var used = List<Size>(), targets = List<Arc>()
  for index, arc in arcs {
    if flows[index] == 0 { continue }
    used.push(index)
    weight = if index < graph.blocks.size { F64(graph.blocks[index].cycles) } else { edge_weight }
    targets.push(Arc { ..arc, weight, estimate: factor * F64(flows[index]), misfit: :squared })
  }

  var result = flows
  for at, runs in flow.circulate(node_count, targets) { result[used[at]] = runs }
  result
}
