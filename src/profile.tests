import random
import ./helpers { Input, Step, drawn_input, function_of, generated_body, walked_counts }
import ./likeliest { Hop }
import ./simulator { Workload }

// Returns how far the block counts are from the truth, as a percentage, on average over simulated
// functions. The first figure takes each block's own samples at face value.
fn errors(period: Period, late_by: Skid) -> (F64, F64) {
  var plain = 0.0, corrected = 0.0
  for seed in 0..20 {
    var rng = random.new(seed)
    sketch = simulator.sketch(edit rng, 3)
    function = function_of(sketch.body)
    workload = Workload { calls: 2000, odds: sketch.odds, period, skid: late_by }
    recording = simulator.record(function, workload, edit rng)
    profile = Profile(function, recording.by_offset, late_by, period)
    all_runs = F64(profile.graph.blocks.sum(block => recording.runs[block.start]))
    for index, block in profile.graph.blocks {
      truth = recording.runs[block.start]
      plain += F64((profile.landed[index] * period / block.cycles - truth).abs()) / all_runs
      corrected += F64((profile.counts.blocks[index] - truth).abs()) / all_runs
    }
  }

  (100.0 * plain / 20.0, 100.0 * corrected / 20.0)
}

test "with many samples, the counts come close to the truth" {
  (plain, corrected) = errors(20, Skid { least: 1, most: each(1, 3, 8) })
  expect corrected < 3.0 and corrected < plain / 10.0
}

test "with few samples, they're still much closer than the samples alone" {
  (plain, corrected) = errors(each(500, 10_000), Skid { least: 1, most: 3 })
  expect corrected < plain / 2.0
}

test "the samples that land in two short ways tell which was taken" {
  function = function_of("branch r, other\nadd\nret\nother:\nadd\nret")
  profile = Profile(function, [0, 10, 30, 90, 270], Skid { least: 1, most: 1 }, 100)
  expect profile.counts.edges == [1000, 9000]
}

test "a hot loop is counted well, even if more samples cross its branch than the skid suggests" {
  var rng = random.new(1)
  function = function_of("mov\ntop:\nadd\nadd\nadd\ndiv\nadd\nbranch r, top\nadd\nadd\nadd\nret")
  always_3 = Skid { least: 3, most: 3 }
  workload = Workload {
    calls: 2000,
    odds: Map.of_pairs([("top", 9.0)]),
    period: 50,
    skid: always_3,
  }

  recording = simulator.record(function, workload, edit rng)
  counts = Profile(function, recording.by_offset, Skid { least: 1, most: 3 }, 50).counts
  expect (counts.blocks[1] - recording.runs[1]).abs() < recording.runs[1] / 100
}

test "any samples in any code give counts that follow the rules" (steps: List<Step>, seed: u32) {
  Input { function, by_offset, late_by, period } = drawn_input(steps, seed)
  Profile { graph, landed, counts, .. } = Profile(function, by_offset, late_by, period)

  var is_reached = graph.blocks.map(_ => false)
  is_reached[0] = counts.entries > 0
  for _ in graph.blocks {
    for index, edge in graph.edges {
      if is_reached[edge.from] and counts.edges[index] > 0 { is_reached[edge.to] = true }
    }
  }

  for index, block in graph.blocks {
    var inflow = if index == 0 { Int(counts.entries) } else { 0 }
    var outflow = Int(counts.exits[index])
    for at, edge in graph.edges {
      if edge.to == index { inflow += counts.edges[at] }
      if edge.from == index { outflow += counts.edges[at] }
    }

    expect inflow == counts.blocks[index] and outflow == counts.blocks[index]
    expect is_reached[index] == (counts.blocks[index] > 0)
    if landed[index] > 0 { expect is_reached[index] == block.is_reachable }
  }

  expect landed.sum() == by_offset.sum()
}

test "a branch's chance isn't thrown off by the blocks that follow it" {
  // These are just the samples to expect, if 1 run in 20 skips the add.
  var body = "div\nbranch r, skip\nadd\nskip:\nload\nadd\nadd\ncall g\n"
  var by_offset: List<Size> = [0, 400_000, 399_000, 439_000, 139_000, 120_000, 300_000]
  for index in 0..each(0, 100) {
    body.add("b{index}:\ndiv\ncall g\n")
    by_offset.extend([0, 1_320_000])
  }

  by_offset.push(120_000)
  counts = Profile(function_of("{body}ret"), by_offset, Skid { least: 1, most: 3 }, 10_000).counts
  expect (F64(counts.edges[1]) / F64(counts.entries) - 0.05).abs() < 0.01
}

// Returns where this many samples should land, if the counts are true.
fn expected_samples(input: Input, graph: Graph, counts: Counts, total: Int) -> List<F64> {
  var runs = List<F64>(), hops = List<Hop>()
  for index, block in graph.blocks {
    runs.grow_to(block.end, F64(counts.blocks[index]))
    for from in block.start..block.end - 1 { hops.push(Hop { from, to: from + 1, chance: 1.0 }) }
    for edge in block.first_edge..block.end_edge {
      if counts.edges[edge] == 0 { continue }
      chance = F64(counts.edges[edge]) / F64(counts.blocks[index])
      hops.push(Hop { from: block.end - 1, to: graph.blocks[graph.edges[edge].to].start, chance })
    }
  }

  likeliest.landing_shares(input, runs, hops).map(share => share * F64(total))
}

test "samples with no noise give counts that explain them, to within the usual noise" {
  set_time_limit(120s)
  var rng = random.new(each(0..100))
  function = function_of(simulator.sketch(edit rng, 2).body)
  graph = Graph(function)
  total = 10.pow(4 + rng.below(4))
  input = Input { function, by_offset: [], late_by: Skid { least: 1, most: 3 }, period: 10_000 }
  by_offset: List<Size> = expected_samples(input, graph, walked_counts(graph, 1, edit rng), total)
    .map(count => count.round().to_int(low: 0) else panic("not a count"))

  counts = Profile(function, by_offset, input.late_by, input.period).counts
  var chi_squared = 0.0
  for offset, expected in expected_samples(input, graph, counts, total) {
    chi_squared += (F64(by_offset[offset]) - expected).powi(2) / max(expected, 1.0)
  }

  // Real samples miss even the true counts by 1 for each address, on average. This is three
  // standard deviations above that.
  expect chi_squared < F64(by_offset.size) + 3.0 * F64(2 * by_offset.size).sqrt()
}

// Short blocks and many branches, in any shape.
fn tangle(edit rng: random.Rng) -> Text {
  generated_body(List.filled_by(3 + rng.below(10), _ => match rng.below(16) {
    0..=5 => Step.add
    6 => Step.div
    7 => Step.call
    8 => Step.ret
    9 => Step.jump(rng.below(16))
    10 => Step.switch(rng.below(16), rng.below(16), rng.below(16))
    else => Step.branch(rng.below(16))
  }))
}

// The log of how likely some counts make the samples, less a constant.
fn plain_score(input: Input, graph: Graph, counts: Counts) -> F64 {
  var score = 0.0
  for offset, share in expected_samples(input, graph, counts, 1) {
    if input.by_offset[offset] > 0 { score += F64(input.by_offset[offset]) * share.ln() }
  }

  score
}

// The likeliest counts are at least as likely as the true ones, with noise or without.
test "in any code, the counts make the samples at least a seventh as likely as the true ones do" {
  set_time_limit(120s)
  var rng = random.new(each(0..300))
  function = function_of(tangle(edit rng))
  graph = Graph(function)
  truth = walked_counts(graph, 1, edit rng)
  if truth.entries == 0 { return }

  (least, most) = [(1, 3), (1, 3), (4, 8), (2, 2), (0, 16)][rng.below(5)]
  var input = Input { function, by_offset: [], late_by: Skid { least, most }, period: 1_000_000 }
  noise = F64(rng.below(2))
  input.by_offset = expected_samples(input, graph, truth, 10.pow(4 + rng.below(5))).map(count => {
    max(count + noise * rng.normal() * count.sqrt(), 0.0).round().to_int(low: 0)
      else panic("not a count")
  })

  found = Profile(function, input.by_offset, input.late_by, input.period)
  expect found.is_settled
  expect plain_score(input, graph, truth) - plain_score(input, graph, found.counts) <= 7.0.ln()
}

// Returns this body, with a switch in place of its last ret.
fn with_switch(body: Str, cases: Size) -> Function {
  names = List.filled_by(cases, index => "c{index}")
  returns = names.map(name => "{name}:\nret\n").join("")
  function_of("{body.trim_suffix("ret\n")}switch r, {names.join(", ")}\n{returns}")
}

test "in a function that's too large to climb, a miss by more than noise isn't settled" {
  set_time_limit(120s)
  var rng = random.new(each(0..40))
  body = tangle(edit rng)
  var input = Input {
    function: with_switch(body, 1),
    by_offset: [],
    late_by: Skid { least: 1, most: 3 },
    period: 10_000,
  }

  graph = Graph(input.function)
  truth = walked_counts(graph, 1, edit rng)
  if truth.entries == 0 { return }

  input.by_offset = expected_samples(input, graph, truth, 10.pow(5 + rng.below(3)))
    .map(count => count.round().to_int(low: 0) else panic("not a count"))
  true_score = plain_score(input, graph, truth)

  // The other cases never run.
  input.function = with_switch(body, 700)
  input.by_offset.grow_to(input.function.instructions.size, 0)
  found = Profile(input.function, input.by_offset, input.late_by, input.period)

  // This is a half for each address that's sampled, and three standard deviations more.
  sampled = F64(input.by_offset.count(count => count > 0))
  noise = sampled / 2.0 + 3.0 * (sampled / 2.0).sqrt()
  missed = true_score - plain_score(input, found.graph, found.counts)
  expect not found.is_settled or missed <= 7.0.ln() + noise
}

test "a seldom entered loop has the right chances inside an endless one" {
  // These are just the samples to expect, if 1 lap in 20 enters the loop and 9 in 10 go around.
  body = "top:\nload\nbranch r, done\nspin:\nsub\nbranch r, spin\ndone:\ncall g\njump top"
  by_offset: List<Size> = [1_000_000, 5_000_000, 1_650_000, 1_650_000, 17_700_000, 0]
  counts = Profile(function_of(body), by_offset, Skid { least: 1, most: 3 }, 10_000).counts
  expect (F64(counts.edges[0]) / F64(counts.blocks[0])).is_near(0.05, 0.005)
  expect (F64(counts.edges[2]) / F64(counts.blocks[1])).is_near(0.9, 0.01)
  expect counts.entries == 1
}

// From the counts that the rounds settle on, a climb ends at a lower peak in each of these.
test "a distant fit is found if the near one misses by more than noise" {
  (body, by_offset, least, most) = each<(Text, List<Size>, Int, Int)>(
    (
      "branch r, b\na:\nbranch r, c\nb:\nload\nbranch r, b\nload\nadd\nc:\nbranch r, a\nret",
      [0, 120_412, 257_992, 252_722, 255_372, 254_785, 486_137, 3_119_314],
      4,
      8,
    ),
    (
      "branch r, b\nadd\nadd\ndiv\na:\nbranch r, c\nb:\nbranch r, a\nc:\nnop\nret",
      [0, 0, 0, 0, 39_400, 7456, 67_352, 8_640_930],
      4,
      8,
    ),
    (
      "switch r, e, c, b\na:\nbranch r, d\nb:\nload\nc:\nbranch r, a\nd:\nadd\nadd\ne:\nret",
      [0, 0, 2, 44, 77, 4385, 1_146_581],
      4,
      8,
    ),
    (
      "add\na:\nbranch r, a\nb:\nload\nswitch r, a, b, c\nc:\nret",
      [0, 4624, 1150, 1507, 906],
      1,
      3,
    ),
  )

  function = function_of(body)
  input = Input { function, by_offset: by_offset, late_by: Skid { least, most }, period: 10_000 }
  found = Profile(function, by_offset, input.late_by, input.period)
  var exact_fit = 0.0
  for count in by_offset {
    if count > 0 {
      exact_fit += F64(count) * (F64(count) / F64(by_offset.sum())).ln()
    }
  }

  expect exact_fit - plain_score(input, found.graph, found.counts) <= 7.0.ln()
}

test "a function that's too large to climb is settled if its counts explain real samples" {
  set_time_limit(120s)
  var rng = random.new(each(0..4))
  sketch = simulator.sketch(edit rng, 2)
  function = with_switch(sketch.body, 700)
  late_by = Skid { least: 1, most: 3 }
  workload = Workload { calls: 2000, odds: sketch.odds, period: each(20, 1000), skid: late_by }
  recording = simulator.record(function, workload, edit rng)
  expect Profile(function, recording.by_offset, late_by, workload.period).is_settled
}

test "samples that don't fit the skid leave a function settled" {
  set_time_limit(120s)
  (seed, cases) = (each(0..8), each(1, 700))
  var rng = random.new(seed)
  sketch = simulator.sketch(edit rng, 2)
  function = with_switch("load\nadd\nmul\nadd\nload\nadd\nadd\n{sketch.body}", cases)
  workload = Workload {
    calls: 2000,
    odds: sketch.odds,
    period: 20,
    skid: Skid { least: 5, most: 8 },
  }

  recording = simulator.record(function, workload, edit rng)
  expect Profile(function, recording.by_offset, Skid { least: 1, most: each(1, 3) }, 20).is_settled
}

test "a climb that runs out of steps leaves its function not settled" {
  body = "a:\ndiv\nbranch r, a\nbranch r, c\nload\nb:\nload\nload\nmul\nbranch r, b\nc:\nret"
  by_offset: List<Size> = [0, 0, 0, 0, 219, 11, 44, 46, 4_213_222]
  expect not Profile(function_of(body), by_offset, Skid { least: 8, most: 8 }, 10_000).is_settled
}
