import random
import ./helpers { Step, function_of, generated_function, next_offsets }

fn shift_unguessed(body: Str, by_offset: [Size], skid: Skid) -> Shifted {
  function = function_of(body)
  graph = Graph(function)
  shift_back(function, graph, by_offset, skid, Guess.zero(graph))
}

fn rounded(weights: [F64]) -> Text { weights.map(weight => weight.to_fixed(1)).join(" ") }

const one_late = Skid { least: 1, most: 1 }

test "weight goes back across the start of a block" {
  expect rounded(shift_unguessed("div\nx:\nadd\nret", [0, 20, 3], one_late).blocks) == "20.0 3.0"
}

test "where paths join, the costlier instruction gets more" {
  shifted = shift_unguessed("branch r, x\ndiv\nx:\nadd\nret", [0, 0, 41, 0], one_late)

  // The branch takes 1 cycle and comes this way half of the time, and the div takes 20.
  expect rounded(shifted.blocks) == "1.0 40.0 0.0"
  expect rounded(shifted.edges) == "0.0 1.0 0.0"
}

test "weight doesn't go back through a call" {
  shifted = shift_unguessed("div\ncall g\nx:\nadd\nret", [0, 0, 5, 0], one_late)
  expect rounded(shifted.blocks) == "0.0 5.0" and shifted.unexplained == 5
}

// The plain version lists every path that a late interrupt can take, one instruction at a time.
data Trail { offsets: List<Int>, likelihood: F64 }

fn block_at(graph: Graph, offset: Int) -> Int {
  graph.blocks.find_where(block => block.start <= offset < block.end) else panic("no block")
}

// Returns the edge that's taken between two instructions, if the first has a choice.
fn choice(function: Function, graph: Graph, from: Int, to: Int) -> Int? {
  if next_offsets(function, from).size < 2 { return none }
  graph.edges.find_where(
    edge => edge.from == block_at(graph, from) and edge.to == block_at(graph, to)
  )
}

fn extend_trails(
  function: Function,
  graph: Graph,
  edge_runs: [Size],
  trails: [Trail],
) -> List<Trail> {
  var longer = List<Trail>()
  for trail in trails {
    from = trail.offsets[trail.offsets.size - 1]
    if function.instructions[from].opcode is :call | :ret {
      longer.push(trail)
      continue
    }

    ways = next_offsets(function, from)
    odds = ways.map(
      to => choice(function, graph, from, to).map(e => F64(edge_runs[e]) + least_runs) else 1.0
    )
    for way, to in ways {
      longer.push(Trail {
        offsets: trail.offsets + [to],
        likelihood: trail.likelihood * odds[way] / total(odds),
      })
    }
  }

  longer
}

fn is_close(a: F64, b: F64) -> Bool { (a - b).abs() <= 1.0e-9 * (1.0 + a.abs()) }

test "each sample is shared among exactly its possible paths" (steps: List<Step>, seed: u32) {
  var rng = random.new(seed)
  function = generated_function(steps)
  graph = Graph(function)
  most = rng.below(5)
  skid = Skid { least: rng.below(most + 1), most }
  by_offset: List<Size> = function.instructions.map(_ => rng.below(3) * rng.below(100))
  guess = Guess {
    blocks: graph.blocks.map(_ => rng.below(3) * rng.below(1000)),
    edges: graph.edges.map(_ => rng.below(3) * rng.below(1000)),
  }

  var trails = List<Trail>(), ended = List<Trail>()
  for offset, instruction in function.instructions {
    block = block_at(graph, offset)
    likelihood = (F64(guess.blocks[block]) + least_runs) * F64(instruction.opcode.cycles)
    if graph.blocks[block].is_reachable { trails.push(Trail { offsets: [offset], likelihood }) }
  }

  for delay in 0..=skid.most {
    if delay >= skid.least { ended.extend(trails) }
    trails = extend_trails(function, graph, guess.edges, trails)
  }

  var blocks = graph.blocks.map(_ => 0.0), edges = graph.edges.map(_ => 0.0), unexplained = 0
  for offset, count in by_offset {
    possible = ended.filter(trail => trail.offsets.last() == offset)
    if possible.is_empty() {
      blocks[block_at(graph, offset)] += F64(count)
      unexplained += count
    }

    all = total(possible.map(trail => trail.likelihood))
    for trail in possible {
      share = F64(count) * trail.likelihood / all
      blocks[block_at(graph, trail.offsets[0])] += share
      for i in 1..trail.offsets.size {
        if choice(function, graph, trail.offsets[i - 1], trail.offsets[i]) is some(edge) {
          edges[edge] += share
        }
      }
    }
  }

  shifted = shift_back(function, graph, by_offset, skid, guess)
  expect shifted.unexplained == unexplained
  for index, weight in blocks { expect is_close(weight, shifted.blocks[index]) }
  for index, weight in edges { expect is_close(weight, shifted.edges[index]) }
  expect is_close(F64(by_offset.sum()), total(shifted.blocks))
}
