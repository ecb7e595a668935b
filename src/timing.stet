// Makes a function's flow stand for the time that was sampled in it.
//
// The cheapest flow would do that by itself, if its prices were exact and its branches ran as often
// as was guessed. Neither is quite so. What's left is made up by scaling the whole flow, which
// leaves each branch's probabilities as they were.
import ./blocks { Graph }
import ./flow { Arc }

// Only blocks take time, so their rounding comes before that of the edges.
const edge_weight = 0.01

// Returns a flow that takes from `least` to `most` cycles, apart from rounding and forced runs. If
// this one already does, it's left alone. The arcs are in a Network's order.
pub fn fit(
  graph: Graph,
  node_count: Size,
  arcs: [Arc],
  take flows: List<Size>,
  least: Int,
  most: Int,
) -> List<Size> {
  var rounding = 0
  for index, block in graph.blocks {
    if flows[index] > 0 or arcs[index].estimate > 0.0 { rounding += block.cycles }
  }

  cycles = cycles_of(graph, flows)
  target = cycles.clamp(least, most)
  is_near = (cycles - target).abs() <= rounding
    or (cycles > target
      and cycles - target <= rounding + forced_cycles(graph, node_count, arcs, flows))
  if is_near { return flows }
  scaled(graph, node_count, arcs, flows, F64(target) / F64(cycles))
}

fn cycles_of(graph: Graph, flows: [Size]) -> Int {
  var cycles = 0
  for index, block in graph.blocks { cycles += flows[index] * block.cycles }
  cycles
}

// Returns the least time that gets through each required block or edge that has only its one run.
fn forced_cycles(graph: Graph, node_count: Size, arcs: [Arc], flows: [Size]) -> Int {
  entry_arc = graph.blocks.size + graph.edges.size
  bare = List.filled_by(arcs.size, index => Arc {
    from: arcs[index].from,
    to: arcs[index].to,
    weight: if index < graph.blocks.size { F64(graph.blocks[index].cycles) } else { 0.0 },
    is_required: index < entry_arc and arcs[index].is_required and flows[index] == 1,
  })

  cycles_of(graph, flow.circulate(node_count, bare))
}

// Returns the whole-number flow that's nearest to this multiple of one, and uses no other arcs.
fn scaled(
  graph: Graph,
  node_count: Size,
  arcs: [Arc],
  take flows: List<Size>,
  factor: F64,
) -> List<Size> {
  var used = List<Size>(), targets = List<Arc>()
  for index, arc in arcs {
    if flows[index] == 0 { continue }
    used.push(index)
    weight = if index < graph.blocks.size { F64(graph.blocks[index].cycles) } else { edge_weight }
    targets.push(Arc { ..arc, weight, estimate: factor * F64(flows[index]), misfit: :squared })
  }

  var result = flows
  for at, runs in flow.circulate(node_count, targets) { result[used[at]] = runs }
  result
}
