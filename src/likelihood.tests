import random
import ./helpers { Input, Step, function_of, generated_function }
import ./likeliest

fn small_input(steps: [Step], edit rng: random.Rng) -> Input {
  function = generated_function(steps)
  by_offset: List<Size> = function.instructions.map(_ => rng.below(2) * rng.below(30))
  most = [0, 1, 3, 3, 6, 16][rng.below(6)]
  Input { function, by_offset, late_by: Skid { least: rng.below(most + 1), most }, period: 1 }
}

fn score_of_flows(input: Input, graph: Graph, circuit: Circuit, flows: [F64]) -> F64 {
  var runs = input.by_offset.map(_ => 0.0), hops = List<likeliest.Hop>()
  for index, block in graph.blocks {
    own = circuit.blocks[index] else continue
    for at in block.start..block.end { runs[at] = flows[own.runs] }
    for from in block.start..block.end - 1 {
      hops.push(likeliest.Hop { from, to: from + 1, chance: 1.0 })
    }

    taken = own.ways[..block.end_edge - block.first_edge].map(arc => flows[arc])
    for way, times in taken {
      to = graph.blocks[graph.edges[block.first_edge + way].to].start
      hops.push(likeliest.Hop { from: block.end - 1, to, chance: times / taken.sum() })
    }
  }

  likeliest.score(input, graph, runs, hops)
}

test "two sets of counts compare as they do in a plain version" (steps: List<Step>, seed: u32) {
  var rng = random.new(seed)
  input = small_input(steps, edit rng)
  graph = Graph(input.function)
  model = Likelihood(input.function, graph, input.by_offset, input.late_by)
  live = graph.blocks.filter(block => block.is_reachable)
  expect model.samples() == F64(live.sum(block => input.by_offset[block.start..block.end].sum()))
  if model.samples() == 0.0 { return }

  one = model.scaled(model.circuit.draw(edit rng), model.samples())
  other = model.scaled(model.circuit.draw(edit rng), model.samples())
  plain = score_of_flows(input, graph, model.circuit, one)
    - score_of_flows(input, graph, model.circuit, other)
  expect (model.score(one) - model.score(other)).is_near(plain, 1.0e-7)
}

fn expect_slopes(steps: [Step], seed: u32) {
  var rng = random.new(seed)
  input = small_input(steps, edit rng)
  graph = Graph(input.function)
  model = Likelihood(input.function, graph, input.by_offset, input.late_by, each(0.0, 3.0))
  size = 1.0 + model.samples()
  flows = model.scaled(model.circuit.draw(edit rng), size)
  direction = flows.map(_ => rng.float() - 0.5)

  slopes = model.slopes(flows)
  var rise = 0.0, bend = 0.0
  for arc, share in direction {
    rise += slopes.rises[arc] * share
    for term in slopes.bends[arc].terms {
      bend += term.value * share * direction[term.index] * if term.index == arc { 1.0 } else { 2.0 }
    }
  }

  // With a long skid the score curves so much that three points would miss its slope.
  step = 1.0e-4
  scores = [-step, 0.0, step, -2.0 * step, 2.0 * step].map(
    length => model.score(
      List.filled_by(flows.size, arc => flows[arc] * (1.0 + length * direction[arc]))
    )
  )
  climbed = 8.0 * (scores[2] - scores[0]) - (scores[4] - scores[3])
  expect (climbed / (12.0 * step)).is_near(rise, 1.0e-6 * size)
  expect ((2.0 * scores[1] - scores[0] - scores[2]) / (step * step)).is_near(bend, 1.0e-4 * size)
}

test "the slopes match small changes in the score" (steps: List<Step>, seed: u32) {
  expect_slopes(steps, seed)
}

test "they match where samples cross many switches" {
  switches: List<Step> = [:call, :switch(0, 1, 3), :switch(2, 2, 3)]
  later: List<Step> = [:add, :add, :add, :call, :switch(0, 0, 2)]
  expect_slopes(switches + later + List.filled(40, Step.add), 0)
}

test "a score that's said to have one peak is concave" (steps: List<Step>, seed: u32) {
  var rng = random.new(seed)
  for _ in 0..8 {
    input = small_input(steps.first_items(1 + rng.below(steps.size + 1)), edit rng)
    model = Likelihood(input.function, Graph(input.function), input.by_offset, input.late_by)
    if not model.has_one_peak { continue }

    // It is if the samples of two sets of counts together are the sum of each one's.
    one = model.circuit.draw(edit rng)
    other = model.circuit.draw(edit rng)
    (first, second) = (model.forecast(one).expected, model.forecast(other).expected)
    both = model.forecast(List.filled_by(one.size, arc => one[arc] + other[arc])).expected
    for at, samples in both {
      expect samples.is_near(first[at] + second[at], 1.0e-9 * samples)
    }
  }
}

test "there's one peak until a late sample can get from a join across a branch" {
  function = function_of("top:\nload\nadd\nbranch r, top\nret")
  most = each(0..=16)
  model = Likelihood(function, Graph(function), [1, 1, 1, 1], Skid { least: 0, most })
  expect model.has_one_peak == (most <= 3)
}
