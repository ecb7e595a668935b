import random
import ./helpers { Step, function_of, generated_function }
import ./simulator { Workload }

// Returns how far the block counts are from the truth, as a percentage, on average over simulated
// functions. The first figure takes each block's own samples at face value.
fn errors(period: Period, late_by: Skid) -> (F64, F64) {
  var plain = 0.0, corrected = 0.0
  for seed in 0..20 {
    var rng = random.new(seed)
    sketch = simulator.sketch(edit rng, 3)
    function = function_of(sketch.body)
    workload = Workload { calls: 2000, odds: sketch.odds, period, skid: late_by }
    recording = simulator.record(function, workload, edit rng)
    profile = Profile(function, recording.landed, late_by, period)
    all_runs = F64(profile.graph.blocks.sum(block => recording.runs[block.start]))
    for index, block in profile.graph.blocks {
      truth = recording.runs[block.start]
      plain += F64((profile.landed[index] * period / block.cycles - truth).abs()) / all_runs
      corrected += F64((profile.counts.blocks[index] - truth).abs()) / all_runs
    }
  }

  (100.0 * plain / 20.0, 100.0 * corrected / 20.0)
}

test "with many samples, the counts come close to the truth" {
  (plain, corrected) = errors(20, Skid { least: 1, most: each(1, 3, 8) })
  expect corrected < 3.0 and corrected < plain / 10.0
}

test "with few samples, they're still much closer than the samples alone" {
  (plain, corrected) = errors(each(500, 10_000), Skid { least: 1, most: 3 })
  expect corrected < plain / 2.0
}

test "the samples that land in two short ways tell which was taken" {
  function = function_of("branch r, other\nadd\nret\nother:\nadd\nret")
  profile = Profile(function, [0, 10, 30, 90, 270], Skid { least: 1, most: 1 }, 100)
  expect profile.counts.edges == [1000, 9000]
}

test "a hot loop is counted well, even if more samples cross its branch than the skid suggests" {
  var rng = random.new(1)
  function = function_of("mov\ntop:\nadd\nadd\nadd\ndiv\nadd\nbranch r, top\nadd\nadd\nadd\nret")
  always_3 = Skid { least: 3, most: 3 }
  workload = Workload {
    calls: 2000,
    odds: Map.of_pairs([("top", 9.0)]),
    period: 50,
    skid: always_3,
  }

  recording = simulator.record(function, workload, edit rng)
  counts = Profile(function, recording.landed, Skid { least: 1, most: 3 }, 50).counts
  expect (counts.blocks[1] - recording.runs[1]).abs() < recording.runs[1] / 100
}

// Returns samples of any size that's allowed, their period, and their profile with any skid.
fn drawn_profile(steps: [Step], seed: u32) -> (List<Size>, Period, Profile) {
  var rng = random.new(seed)
  function = generated_function(steps)
  period = 10.pow(rng.below(10))
  largest = min(10.pow(rng.below(16)), samples.max_cycles / period / function.instructions.size)
  by_offset: List<Size> = function.instructions.map(_ => rng.below(2) * rng.below(largest + 1))
  most = rng.below(17)
  profile = Profile(function, by_offset, Skid { least: rng.below(most + 1), most }, period)
  (by_offset, period, profile)
}

test "any samples in any code give counts that follow the rules" (steps: List<Step>, seed: u32) {
  (by_offset, _, profile) = drawn_profile(steps, seed)
  Profile { graph, landed, counts, .. } = profile

  var is_reached = graph.blocks.map(_ => false)
  is_reached[0] = counts.entries > 0
  for _ in graph.blocks {
    for index, edge in graph.edges {
      if is_reached[edge.from] and counts.edges[index] > 0 { is_reached[edge.to] = true }
    }
  }

  for index, block in graph.blocks {
    var inflow = if index == 0 { Int(counts.entries) } else { 0 }
    var outflow = Int(counts.exits[index])
    for at, edge in graph.edges {
      if edge.to == index { inflow += counts.edges[at] }
      if edge.from == index { outflow += counts.edges[at] }
    }

    expect inflow == counts.blocks[index] and outflow == counts.blocks[index]
    expect is_reached[index] == (counts.blocks[index] > 0)
    if landed[index] > 0 { expect is_reached[index] == block.is_reachable }
  }

  expect landed.sum() == by_offset.sum()
}

fn expect_sampled_time(profile: Profile, period: Period) {
  Profile { graph, landed, counts, .. } = profile
  var sampled = 0, counted = 0, one_run_of_each = 0, unfinished = 0
  var forced = counts.edges.count(runs => runs == 1)
  for index, block in graph.blocks {
    if not block.is_reachable { continue }
    sampled += landed[index] * period
    counted += counts.blocks[index] * block.cycles
    one_run_of_each += block.cycles
    if block.exit == :unfinished { unfinished += counts.exits[index] }
    if landed[index] > 0 and counts.blocks[index] == 1 { forced += 1 }
  }

  // Only a single run can be a forced one. It needs a way in and a way out, which may overlap.
  expect counted <= sampled + one_run_of_each + forced * 2 * one_run_of_each
  expect counted >= sampled - one_run_of_each - unfinished * period
}

test "the counts stand for the sampled time, whatever the samples" (steps: List<Step>, seed: u32) {
  set_time_limit(120s)
  for variation in 0..20 {
    (_, period, profile) = drawn_profile(steps, seed +% u32(variation))
    expect_sampled_time(profile, period)
  }
}

test "rounding a scaled flow doesn't drop an unfinished run, and its sample's time" {
  function = function_of(
    "branch r, a\nb:\nswitch r, c, d, e\njump b\nf:\njump g\na:\njump h\nh:\nadd\ni:\nbranch r, f\n"
      + "j:\njump c\nc:\nbranch r, k\nd:\nswitch r, c, j, l\ne:\nadd\nl:\nswitch r, a, d, i\n"
      + "g:\ndiv\nbranch r, b\nk:\nswitch r, d, g, i\nbranch r, l\nret"
  )
  by_offset: List<Size> = [670, 0, 0, 0, 0, 0, 0, 79, 0, 0, 102, 0, 478, 0, 719, 0, 0]
  profile = Profile(function, by_offset, Skid { least: 0, most: 1 }, 10_000_000)
  expect_sampled_time(profile, 10_000_000)
  expect profile.counts.exits.sum() == 670
}

test "a guess that's off gives no more unfinished runs than there are samples" {
  function = function_of(
    "branch r, a\nb:\ndiv\nc:\nbranch r, c\nd:\njump e\ne:\ndiv\nf:\nswitch r, f, e\ng:\njump h\n"
      + "branch r, g\ndiv\ndiv\nbranch r, e\njump d\nh:\nadd\na:\nbranch r, b\nret"
  )
  by_offset: List<Size> = List.filled_by(15, offset => if offset == 3 { 87 } else { 0 })
  expect Profile(function, by_offset, Skid { least: 1, most: 3 }, 10_000).counts.exits.sum() == 87
}
