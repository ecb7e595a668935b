import random
import ./helpers { Input, Step, drawn_input, function_of, walked_counts }
import ./likeliest { expected_samples }
import ./simulator { Workload }

// Returns how far the block counts are from the truth, as a percentage, on average over simulated
// functions. The first figure takes each block's own samples at face value.
fn errors(period: Period, late_by: Skid) -> (F64, F64) {
  var plain = 0.0, corrected = 0.0
  for seed in 0..20 {
    var rng = random.new(seed)
    sketch = simulator.sketch(edit rng, 3)
    function = function_of(sketch.body)
    workload = Workload { calls: 2000, odds: sketch.odds, period, skid: late_by }
    recording = simulator.record(function, workload, edit rng)
    profile = Profile(function, recording.by_offset, late_by, period)
    all_runs = F64(profile.graph.blocks.sum(block => recording.runs[block.start]))
    for index, block in profile.graph.blocks {
      truth = recording.runs[block.start]
      plain += F64((profile.landed[index] * period / block.cycles - truth).abs()) / all_runs
      corrected += F64((profile.counts.blocks[index] - truth).abs()) / all_runs
    }
  }

  (100.0 * plain / 20.0, 100.0 * corrected / 20.0)
}

test "with many samples, the counts come close to the truth" {
  (plain, corrected) = errors(20, Skid { least: 1, most: each(1, 3, 8) })
  expect corrected < 3.0 and corrected < plain / 10.0
}

test "with few samples, they're still much closer than the samples alone" {
  (plain, corrected) = errors(each(500, 10_000), Skid { least: 1, most: 3 })
  expect corrected < plain / 2.0
}

test "the samples that land in two short ways tell which was taken" {
  function = function_of("branch r, other\nadd\nret\nother:\nadd\nret")
  profile = Profile(function, [0, 10, 30, 90, 270], Skid { least: 1, most: 1 }, 100)
  expect profile.counts.edges == [1000, 9000]
}

test "a hot loop is counted well, even if more samples cross its branch than the skid suggests" {
  var rng = random.new(1)
  function = function_of("mov\ntop:\nadd\nadd\nadd\ndiv\nadd\nbranch r, top\nadd\nadd\nadd\nret")
  always_3 = Skid { least: 3, most: 3 }
  workload = Workload {
    calls: 2000,
    odds: Map.of_pairs([("top", 9.0)]),
    period: 50,
    skid: always_3,
  }

  recording = simulator.record(function, workload, edit rng)
  counts = Profile(function, recording.by_offset, Skid { least: 1, most: 3 }, 50).counts
  expect (counts.blocks[1] - recording.runs[1]).abs() < recording.runs[1] / 100
}

test "any samples in any code give counts that follow the rules" (steps: List<Step>, seed: u32) {
  Input { function, by_offset, late_by, period } = drawn_input(steps, seed)
  Profile { graph, landed, counts, .. } = Profile(function, by_offset, late_by, period)

  var is_reached = graph.blocks.map(_ => false)
  is_reached[0] = counts.entries > 0
  for _ in graph.blocks {
    for index, edge in graph.edges {
      if is_reached[edge.from] and counts.edges[index] > 0 { is_reached[edge.to] = true }
    }
  }

  for index, block in graph.blocks {
    var inflow = if index == 0 { Int(counts.entries) } else { 0 }
    var outflow = Int(counts.exits[index])
    for at, edge in graph.edges {
      if edge.to == index { inflow += counts.edges[at] }
      if edge.from == index { outflow += counts.edges[at] }
    }

    expect inflow == counts.blocks[index] and outflow == counts.blocks[index]
    expect is_reached[index] == (counts.blocks[index] > 0)
    if landed[index] > 0 { expect is_reached[index] == block.is_reachable }
  }

  expect landed.sum() == by_offset.sum()
}

test "a branch's chance isn't thrown off by the blocks that follow it" {
  // These are just the samples to expect, if 1 run in 20 skips the add.
  var body = "div\nbranch r, skip\nadd\nskip:\nload\nadd\nadd\ncall g\n"
  var by_offset: List<Size> = [0, 400_000, 399_000, 439_000, 139_000, 120_000, 300_000]
  for index in 0..each(0, 100) {
    body.add("b{index}:\ndiv\ncall g\n")
    by_offset.extend([0, 1_320_000])
  }

  by_offset.push(120_000)
  counts = Profile(function_of("{body}ret"), by_offset, Skid { least: 1, most: 3 }, 10_000).counts
  expect (F64(counts.edges[1]) / F64(counts.entries) - 0.05).abs() < 0.01
}

test "samples with no noise give counts that explain them, to within the usual noise" {
  set_time_limit(120s)
  var rng = random.new(each(0..100))
  function = function_of(simulator.sketch(edit rng, 2).body)
  graph = Graph(function)
  total = 10.pow(4 + rng.below(4))
  input = Input { function, by_offset: [], late_by: Skid { least: 1, most: 3 }, period: 10_000 }
  by_offset: List<Size> = expected_samples(input, graph, walked_counts(graph, 1, edit rng), total)
    .map(count => count.round().to_int(low: 0) else panic("not a count"))

  counts = Profile(function, by_offset, input.late_by, input.period).counts
  var chi_squared = 0.0
  for offset, expected in expected_samples(input, graph, counts, total) {
    chi_squared += (F64(by_offset[offset]) - expected).powi(2) / max(expected, 1.0)
  }

  // Real samples miss even the true counts by 1 for each address, on average. This is three
  // standard deviations above that.
  expect chi_squared < F64(by_offset.size) + 3.0 * F64(2 * by_offset.size).sqrt()
}
