import random
import ./helpers { Step, generated_function, walked_counts }

// This goes by the graph's own edges, and not by the circuit's nodes.
fn expect_balance(graph: Graph, circuit: Circuit, flows: [F64]) {
  var inflows = graph.blocks.map(_ => 0.0)
  inflows[0] = flows[0]
  for index, edge in graph.edges {
    own = circuit.blocks[edge.from] else continue
    inflows[edge.to] += flows[own.ways[index - graph.blocks[edge.from].first_edge]]
  }

  for index, block in graph.blocks {
    expect block.is_reachable == (circuit.blocks[index] is not none)
    own = circuit.blocks[index] else continue
    ways = own.ways.map(arc => flows[arc])
    edge_count = block.end_edge - block.first_edge
    expect ways.size == edge_count + Int(block.exit is not none)
    expect (inflows[index] / flows[own.runs]).is_near(1.0, 1.0e-9)
    expect (ways.sum() / flows[own.runs]).is_near(1.0, 1.0e-9)
    expect edge_count == 0 or (ways[..edge_count].sum() / flows[own.onward]).is_near(1.0, 1.0e-9)
  }

  expect flows.all(flow => flow > 0.0)
}

test "there are flows that balance and use every arc" (steps: List<Step>) {
  graph = Graph(generated_function(steps))
  circuit = Circuit(graph)
  expect_balance(graph, circuit, circuit.everywhere())
}

test "counts that are turned into flows come back as the same runs" (steps: List<Step>, seed: u32) {
  var rng = random.new(seed)
  graph = Graph(generated_function(steps))
  circuit = Circuit(graph)
  period = 10.pow(rng.below(10))
  counts = walked_counts(graph, period, edit rng)
  flows = circuit.flows_of(graph, counts, period, 0.0)
  expect circuit.guess_from(graph, flows, period) == counts.into_guess()
}

test "any way can be given any chance, by flows that balance" (steps: List<Step>, seed: u32) {
  var rng = random.new(seed)
  graph = Graph(generated_function(steps))
  circuit = Circuit(graph)
  start = circuit.draw(edit rng)
  expect_balance(graph, circuit, start)
  for block, each in graph.blocks {
    if not each.is_reachable or not each.is_branch() { continue }
    for arc in circuit.arcs_of(block).ways {
      chance = F64(1 + rng.below(99)) / 100.0
      var flows = copy start
      circuit.set_chance(edit flows, Way { block, arc }, chance)
      expect circuit.chance(flows, Way { block, arc }).is_near(chance, 1.0e-9)
      expect_balance(graph, circuit, flows)
    }
  }
}

test "flows split into a cycle for each choice, and each can be scaled" (
  steps: List<Step>,
  seed: u32,
) {
  var rng = random.new(seed)
  graph = Graph(generated_function(steps))
  circuit = Circuit(graph)
  flows = circuit.draw(edit rng)
  cycles = circuit.split(flows)
  expect cycles.count == 1 + circuit.blocks.filter_map(own => own?.ways.size).sum(ways => ways - 1)
  expect cycles.count == circuit.free_flows()
  for shares in cycles.shares {
    expect shares.dot(List.filled(cycles.count, 1.0)).is_near(1.0, 1.0e-9)
    expect shares.terms.all(share => share.value.abs() <= 1.0)
  }

  scales = List.filled_by(cycles.count, _ => 1.0 + rng.float() / F64(cycles.count))
  scaled = List.filled_by(flows.size, arc => flows[arc] * cycles.shares[arc].dot(scales))
  expect_balance(graph, circuit, scaled)
}
