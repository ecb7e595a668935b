import random
import ./helpers { Step, function_of, generated_function }
import ./machine { Skid }

// Adjusts samples that weren't late, given for each block.
fn adjusted(body: Str, landed: [Size], period: Period = 100) -> Counts {
  graph = Graph(function_of(body))
  shifted = Shifted {
    blocks: List.filled_by(landed.size, i => Evidence {
      samples: F64(landed[i]),
      cycles: F64(graph.blocks[i].cycles),
    }),
    edges: graph.edges.map(_ => Evidence {}),
  }

  counts = Network(graph, landed, shifted, period).solve_connected(graph)
  expect counts.is_balanced(graph)
  counts
}

// Its blocks take 1, 21, 1 and 2 cycles.
const diamond = "branch r, cheap\ndiv\njump join\ncheap:\nadd\njoin:\nret"

test "costs are allowed for, and counts that agree are left alone" {
  expect adjusted(diamond, [10, 21, 9, 20]) == Counts {
    entries: 1000,
    blocks: [1000, 100, 900, 1000],
    edges: [100, 900, 100, 900],
    exits: [0, 0, 0, 1000],
  }
}

test "a block without samples gets the runs that its neighbors need" {
  // The head and the join have 3 of the 4 cycles on the cheap way, and 30 samples.
  expect adjusted(diamond, [10, 0, 0, 20]).blocks == [750, 0, 750, 750]
}

test "one sample is spread over the whole way through, and isn't dropped" {
  expect adjusted("add\na:\nadd\nb:\nadd\nc:\nret", [0, 1, 0, 0]).blocks == [20, 20, 20, 20]
  expect adjusted("div\na:\nadd\nb:\nret", [0, 1, 0], 1).blocks == [1, 1, 1]
}

test "a sampled loop is entered once, by the cheaper way" {
  body = "branch r, cheap\ndiv\njump top\ncheap:\nadd\ntop:\nbranch r, top\nret"
  expect adjusted(body, [0, 0, 0, 50, 0]).blocks == [1, 0, 1, 5000, 1]
}

test "an endless loop is entered once, and left unfinished" {
  counts = adjusted("mov\ntop:\nload\njump top", [0, 50])
  expect counts == Counts { entries: 1, blocks: [1, 1000], edges: [1, 999], exits: [0, 1] }
}

test "samples in dead code give it no runs" {
  expect adjusted("ret\ndead:\njump dead", [2, 50]).blocks == [100, 0]
  expect adjusted("ret\ndead:\njump dead", [0, 50]).blocks == [0, 0]
}

// Returns counts that agree, by walking through the function. A walk that doesn't return is
// dropped.
fn walked_counts(graph: Graph, edit rng: random.Rng) -> Counts {
  var counts = Counts.zero(graph)
  largest = 10.pow(rng.below(12))
  for _ in 0..8 {
    runs = 1 + rng.below(largest)
    var longer = counts, at = 0
    longer.entries += runs
    for _ in 0..50 {
      block = graph.blocks[at]
      longer.blocks[at] += runs
      if block.exit == :returns {
        longer.exits[at] += runs
        counts = longer
        break
      }

      edge = block.first_edge + rng.below(block.end_edge - block.first_edge)
      longer.edges[edge] += runs
      at = graph.edges[edge].to
    }
  }

  counts
}

test "estimates that agree are the counts, however many samples crossed in their proportions" (
  steps: List<Step>,
  seed: u32,
) {
  var rng = random.new(seed)
  function = generated_function(steps)
  graph = Graph(function)
  for _ in 0..20 {
    agreed = walked_counts(graph, edit rng)
    period = 10.pow(rng.below(10))
    crossing_cycles = graph.blocks.map(_ => [0.0, 0.001, 1.0, 7.0, 300.0, 1.0e6][rng.below(6)])
    var shifted = skid.shift_back(
      function,
      graph,
      function.instructions.map(_ => 0),
      Skid { least: 1, most: 3 },
      agreed.blocks,
      agreed.edges,
    )

    for index, block in graph.blocks {
      shifted.blocks[index].samples = F64(agreed.blocks[index] * block.cycles) / F64(period)
    }

    for index, edge in graph.edges {
      if graph.blocks[edge.from].is_branch() {
        shifted.edges[index].samples =
          F64(agreed.edges[index]) * crossing_cycles[edge.from] / F64(period)
      }
    }

    landed: List<Size> = agreed.blocks.map(runs => min(runs, 1))
    counts = Network(graph, landed, shifted, period).solve_connected(graph)
    expect counts.blocks == agreed.blocks
    for index, edge in graph.edges {
      if crossing_cycles[edge.from] > 0.0 { expect counts.edges[index] == agreed.edges[index] }
    }
  }
}
