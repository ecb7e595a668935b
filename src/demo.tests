// Checks the demo against the simulated run that its samples came from.
import random
import ./assembly
import ./helpers { Input }
import ./likeliest
import ./machine { Skid }
import ./profile { Profile }
import ./simulator { Workload }

const calls = 500_000
pub const code: Str = embed "../demo/stream.asm"
const recorded: [u8] = embed "../demo/stream.samples"

test "the demo's samples are the simulator's, and its counts are near the true ones" {
  odds = Map.of_pairs<Text, F64>([
    ("expired", 0.0),
    ("hit", 9.0),
    ("packet", 7.0),
    ("low", 0.25),
    ("high", 3.75),
  ])
  late_by = Skid { least: 1, most: 3 }
  var rng = random.new(1), lines = "# address count\n"
  for function in assembly.parse(code).first_items(2) {
    recording =
      simulator.record(function, Workload { calls, odds, period: 10_000, skid: late_by }, edit rng)
    for offset, count in recording.by_offset {
      if count > 0 { lines.add("{function.address + offset} {count}\n") }
    }

    found = Profile(function, recording.by_offset, late_by, 10_000)
    best =
      likeliest.runs(Input { function, by_offset: recording.by_offset, late_by, period: 10_000 })
    for index, block in found.graph.blocks {
      // The loop's 3,600 samples leave it uncertain by their square root, which is 1 part in 60.
      truth = recording.runs[block.start]
      limit = if block.name == "packet" { truth / 60 } else { calls / 25 }
      expect (found.counts.blocks[index] - truth).abs() < limit

      // The sampling noise is in the likeliest counts too, so they're a much closer mark.
      expect (F64(found.counts.blocks[index]) - best[block.start]).abs() < 20_000.0
    }
  }

  expect lines.bytes == recorded
}
