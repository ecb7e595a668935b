// Runs a function on the invented machine and samples it, so that tests know the true counts.
import random
import ./helpers { next_offsets }
import ./machine { Function, Skid }

// How often each instruction ran, and how many samples landed on it.
pub data Recording { runs: List<Size>, by_offset: List<Size> }

// `odds` says how likely a branch is to go to each label, against 1 for any other way.
pub data Workload { calls: Int, odds: Map<Text, F64>, period: Int, skid: Skid }

pub fn record(function: Function, workload: Workload, edit rng: random.Rng) -> Recording {
  size = function.instructions.size
  var odds_at = List.filled(size, 1.0)
  for label in function.labels {
    odds_at[label.offset] = workload.odds.get(label.name) else 1.0
  }

  ways = List.filled_by(size, offset => next_offsets(function, offset))
  odds = ways.map(offsets => offsets.map(offset => odds_at[offset]))

  var recording = Recording { runs: List.filled(size, 0), by_offset: List.filled(size, 0) }
  var timer = 1 + rng.below(workload.period), delays = List<Int>()
  for _ in 0..workload.calls {
    var offset = 0
    loop {
      opcode = function.instructions[offset].opcode
      recording.runs[offset] += 1
      timer -= opcode.cycles
      while timer <= 0 {
        delays.push(workload.skid.least + rng.below(workload.skid.most - workload.skid.least + 1))

        // The jitter keeps it out of step with loops.
        timer += 1 + rng.below(2 * workload.period - 1)
      }

      if not delays.is_empty() {
        waiting = delays.size
        delays.retain(delay => delay > 0 and opcode is not :call | :ret)
        recording.by_offset[offset] += waiting - delays.size
        for edit delay in delays { delay -= 1 }
      }

      if opcode == :ret { break }
      way = if ways[offset].size == 1 {
        0
      } else {
        rng.weighted(odds[offset]) else panic("no odds")
      }

      offset = ways[offset][way]
    }
  }

  recording
}

// Writes a function of nested choices and loops, with odds for its labels.
pub data Sketch { body: Text = "", odds: Map<Text, F64> = Map() }

pub fn sketch(edit rng: random.Rng, depth: Int) -> Sketch {
  var drawn = Sketch {}
  drawn.add_statements(edit rng, depth)
  drawn.body.add("ret\n")
  drawn
}

fn Sketch.add_statements(edit self, edit rng: random.Rng, depth: Int) {
  @add_straight_code(edit rng)
  if depth == 0 { return }
  for _ in 0..1 + rng.below(2) {
    label = "L{@odds.size}"
    @odds[label] = [0.05, 0.3, 1.0, 3.0, 9.0][rng.below(5)]
    match rng.below(3) {
      0 => {
        @body.add("branch r, {label}\n")
        @add_statements(edit rng, depth - 1)
        @body.add("{label}:\n")
      }
      1 => {
        @body.add("branch r, {label}\n")
        @add_statements(edit rng, depth - 1)
        @body.add("jump {label}_end\n{label}:\n")
        @add_statements(edit rng, depth - 1)
        @body.add("{label}_end:\n")
      }
      else => {
        @body.add("{label}:\n")
        @add_statements(edit rng, depth - 1)
        @body.add("branch r, {label}\n")
      }
    }

    @add_straight_code(edit rng)
  }
}

fn Sketch.add_straight_code(edit self, edit rng: random.Rng) {
  opcodes = ["add", "add", "mov", "mov", "cmp", "load", "load", "store", "mul", "div", "call g"]
  for _ in 0..1 + rng.below(4) { @body.add("{opcodes[rng.below(opcodes.size)]}\n") }
}
