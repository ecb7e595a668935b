import random
import server/scenarios
import ./helpers { Input, Step, function_of, generated_body, returning_switch, walked_counts }
import ./likeliest { expected_samples }
import ./main { run_on }
import ./printed
import ./profile { Profile }
import ./simulator { Workload }

// Compares the chance of each branch's first way with its bounds, in a function that has settled.
fn expect_chances(code: Str, options: Str, lines: Str, bounds: [(F64, F64)]) {
  report = run_on(code, options, lines).stdout
  expect not report.contains("not settled")
  for index, (low, high) in bounds {
    row = printed.sections(report)[0].rows[index]
    expect low <= 100.0 * F64(row.ways[0].times) / F64(row.count) <= high
  }
}

test "a loop that's seldom entered has chances that its samples allow" with scenarios {
  expect_chances(
    "fn f\nload r\nbranch r, done\nspin:\nsub r\nbranch r, spin\ndone:\nload r\nret\n",
    "",
    "1 133333\n2 53333\n3 55000\n4 163333\n5 795000\n",
    [(3.7, 6.3), (87.2, 92.7)],
  )
}

test "counts that the rounds leave unsettled still get chances that are allowed" with scenarios {
  expect_chances(
    "fn f\nbranch r, b\na:\nadd r\nbranch r, a\nb:\nret\n",
    "--min-skid 4 --max-skid 8",
    "1 491\n2 2711\n3 3219020\n",
    [(8.4, 11.9)],
  )
}

// The samples are those of a seldom entered loop, and the switch after it is too large to climb.
test "a function that the program gives up on says so" with scenarios {
  set_time_limit(120s)
  code = "fn f\nload\nbranch r, done\nspin:\nsub\nbranch r, spin\ndone:\nload\ncall g\n"
    + returning_switch(700)
  lines = "1 133333\n2 53333\n3 55000\n4 163333\n5 795000\n6 1\n7 500000\n"
  result = run_on(code, "", lines)
  [_, _, title, first, second, heading, ..] = result.stdout.lines() else panic("it's too short")
  expect result.exit_code == 0 and title.starts_with("fn f:") and heading.starts_with("  block ")
  expect first == "  not shifted: 1 sample that no path leads to"
  expect second == "  not settled: these counts may be far off"
}

// Short blocks and many branches, in any shape.
fn tangled_body(edit rng: random.Rng) -> Text {
  generated_body(List.filled_by(3 + rng.below(10), _ => match rng.below(16) {
    0..=5 => Step.add
    6 => Step.div
    7 => Step.call
    8 => Step.ret
    9 => Step.jump(rng.below(16))
    10 => Step.switch(rng.below(16), rng.below(16), rng.below(16))
    else => Step.branch(rng.below(16))
  }))
}

// The log of how likely some counts make the samples, less a constant.
fn score_of_counts(input: Input, graph: Graph, counts: Counts) -> F64 {
  var score = 0.0
  for offset, share in expected_samples(input, graph, counts, 1) {
    if input.by_offset[offset] > 0 { score += F64(input.by_offset[offset]) * share.ln() }
  }

  score
}

// The likeliest counts are at least as likely as the true ones, with noise or without.
test "in any code, the counts make the samples at least a seventh as likely as the true ones do" {
  set_time_limit(120s)
  var rng = random.new(each(0..300))
  function = function_of(tangled_body(edit rng))
  graph = Graph(function)
  truth = walked_counts(graph, 1, edit rng)
  if truth.entries == 0 { return }

  (least, most) = [(1, 3), (1, 3), (4, 8), (2, 2), (0, 16)][rng.below(5)]
  var input = Input { function, by_offset: [], late_by: Skid { least, most }, period: 1_000_000 }
  noise = F64(rng.below(2))
  input.by_offset = expected_samples(input, graph, truth, 10.pow(4 + rng.below(5))).map(count => {
    max(count + noise * rng.normal() * count.sqrt(), 0.0).round().to_int(low: 0)
      else panic("not a count")
  })

  found = Profile(function, input.by_offset, input.late_by, input.period)
  expect found.is_settled
  expect score_of_counts(input, graph, truth) - score_of_counts(input, graph, found.counts)
    <= 7.0.ln()
}

// Returns this body, with a switch in place of its last ret.
fn with_switch(body: Str, cases: Size) -> Function {
  function_of(body.trim_suffix("ret\n") + returning_switch(cases))
}

test "in a function that's too large to climb, a miss by more than noise isn't settled" {
  set_time_limit(120s)
  var rng = random.new(each(0..40))
  body = tangled_body(edit rng)
  var input = Input {
    function: with_switch(body, 1),
    by_offset: [],
    late_by: Skid { least: 1, most: 3 },
    period: 10_000,
  }

  graph = Graph(input.function)
  truth = walked_counts(graph, 1, edit rng)
  if truth.entries == 0 { return }

  input.by_offset = expected_samples(input, graph, truth, 10.pow(5 + rng.below(3)))
    .map(count => count.round().to_int(low: 0) else panic("not a count"))
  true_score = score_of_counts(input, graph, truth)

  // The other cases never run.
  input.function = with_switch(body, 700)
  input.by_offset.grow_to(input.function.instructions.size, 0)
  found = Profile(input.function, input.by_offset, input.late_by, input.period)

  // This is a half for each address that's sampled, and three standard deviations more.
  sampled = F64(input.by_offset.count(count => count > 0))
  noise = sampled / 2.0 + 3.0 * (sampled / 2.0).sqrt()
  missed = true_score - score_of_counts(input, found.graph, found.counts)
  expect not found.is_settled or missed <= 7.0.ln() + noise
}

test "a seldom entered loop has the right chances inside an endless one" {
  // These are just the samples to expect, if 1 lap in 20 enters the loop and 9 in 10 go around.
  body = "top:\nload\nbranch r, done\nspin:\nsub\nbranch r, spin\ndone:\ncall g\njump top"
  by_offset: List<Size> = [1_000_000, 5_000_000, 1_650_000, 1_650_000, 17_700_000, 0]
  counts = Profile(function_of(body), by_offset, Skid { least: 1, most: 3 }, 10_000).counts
  expect (F64(counts.edges[0]) / F64(counts.blocks[0])).is_near(0.05, 0.005)
  expect (F64(counts.edges[2]) / F64(counts.blocks[1])).is_near(0.9, 0.01)
  expect counts.entries == 1
}

// From the counts that the rounds settle on, a climb ends at a lower peak in each of these.
test "a distant fit is found if the near one misses by more than noise" {
  (body, by_offset, least, most) = each<(Text, List<Size>, Int, Int)>(
    (
      "branch r, b\na:\nbranch r, c\nb:\nload\nbranch r, b\nload\nadd\nc:\nbranch r, a\nret",
      [0, 120_412, 257_992, 252_722, 255_372, 254_785, 486_137, 3_119_314],
      4,
      8,
    ),
    (
      "branch r, b\nadd\nadd\ndiv\na:\nbranch r, c\nb:\nbranch r, a\nc:\nnop\nret",
      [0, 0, 0, 0, 39_400, 7456, 67_352, 8_640_930],
      4,
      8,
    ),
    (
      "switch r, e, c, b\na:\nbranch r, d\nb:\nload\nc:\nbranch r, a\nd:\nadd\nadd\ne:\nret",
      [0, 0, 2, 44, 77, 4385, 1_146_581],
      4,
      8,
    ),
    (
      "add\na:\nbranch r, a\nb:\nload\nswitch r, a, b, c\nc:\nret",
      [0, 4624, 1150, 1507, 906],
      1,
      3,
    ),
  )

  function = function_of(body)
  input = Input { function, by_offset: by_offset, late_by: Skid { least, most }, period: 10_000 }
  found = Profile(function, by_offset, input.late_by, input.period)
  var exact_fit = 0.0
  for count in by_offset {
    if count > 0 {
      exact_fit += F64(count) * (F64(count) / F64(by_offset.sum())).ln()
    }
  }

  expect exact_fit - score_of_counts(input, found.graph, found.counts) <= 7.0.ln()
}

test "a function that's too large to climb is settled if its counts explain real samples" {
  set_time_limit(120s)
  var rng = random.new(each(0..4))
  sketch = simulator.sketch(edit rng, 2)
  function = with_switch(sketch.body, 700)
  late_by = Skid { least: 1, most: 3 }
  workload = Workload { calls: 2000, odds: sketch.odds, period: each(20, 1000), skid: late_by }
  recording = simulator.record(function, workload, edit rng)
  expect Profile(function, recording.by_offset, late_by, workload.period).is_settled
}

test "samples that don't fit the skid leave a function settled" {
  set_time_limit(120s)
  (seed, cases) = (each(0..8), each(1, 700))
  var rng = random.new(seed)
  sketch = simulator.sketch(edit rng, 2)
  function = with_switch("load\nadd\nmul\nadd\nload\nadd\nadd\n{sketch.body}", cases)
  workload = Workload {
    calls: 2000,
    odds: sketch.odds,
    period: 20,
    skid: Skid { least: 5, most: 8 },
  }

  recording = simulator.record(function, workload, edit rng)
  expect Profile(function, recording.by_offset, Skid { least: 1, most: each(1, 3) }, 20).is_settled
}

test "a climb that runs out of steps leaves its function not settled" {
  body = "a:\ndiv\nbranch r, a\nbranch r, c\nload\nb:\nload\nload\nmul\nbranch r, b\nc:\nret"
  by_offset: List<Size> = [0, 0, 0, 0, 219, 11, 44, 46, 4_213_222]
  expect not Profile(function_of(body), by_offset, Skid { least: 8, most: 8 }, 10_000).is_settled
}
