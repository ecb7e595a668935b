// Searches directly for the counts that make a function's samples likeliest. That's the best that
// the samples allow, so it's a closer mark than the truth. It uses no blocks, shifting or flows.
import ./blocks { Graph }
import ./counts { Counts }
import ./helpers { Input, next_offsets }

// Returns how often each instruction ran. The function's loops have to be short.
pub fn runs(input: Input) -> List<F64> {
  var odds = input.function.instructions.map(_ => 1.0), best = log_likelihood(input, odds)
  var factor = 2.0
  while factor > 1.00001 {
    before = best
    for label in input.function.labels {
      for change in [factor, 1.0 / factor] {
        var tried = odds
        tried[label.offset] *= change
        score = log_likelihood(input, tried)
        if score > best + 1.0e-9 { (odds, best) = (tried, score) }
      }
    }

    if best == before { factor = factor.sqrt() }
  }

  per_call = runs_per_call(input, chances_of(input, odds))
  calls = F64(input.by_offset.sum() * input.period) / cycles_at(input, per_call).sum()
  per_call.map(each => each * calls)
}

pub data Hop { from: Int, to: Int, chance: F64 }

// `odds` says how likely a branch is to go to each offset, against its other ways.
fn chances_of(input: Input, odds: [F64]) -> List<Hop> {
  var hops = List<Hop>()
  for from in 0..odds.size {
    ways = next_offsets(input.function, from)
    all = ways.map(to => odds[to]).sum()
    for to in ways { hops.push(Hop { from, to, chance: odds[to] / all }) }
  }

  hops
}

// Follows a call for its first 1,000 instructions.
fn runs_per_call(input: Input, hops: [Hop]) -> List<F64> {
  var total = input.by_offset.map(_ => 0.0), here = copy total
  here[0] = 1.0
  for _ in 0..1000 {
    for offset, chance in here { total[offset] += chance }
    var next = here.map(_ => 0.0)
    for hop in hops { next[hop.to] += here[hop.from] * hop.chance }
    here = next
  }

  total
}

fn cycles_at(input: Input, per_call: [F64]) -> List<F64> {
  List.filled_by(
    per_call.size,
    at => per_call[at] * F64(input.function.instructions[at].opcode.cycles),
  )
}

// Returns the share of the samples that should land on each instruction, given how often each runs.
pub fn landing_shares(input: Input, per_call: [F64], hops: [Hop]) -> List<F64> {
  is_stop = input.function.instructions.map(each => each.opcode is :call | :ret)
  var waiting = cycles_at(input, per_call), landing = waiting.map(_ => 0.0)
  for delay in 0..=input.late_by.most {
    if delay >= input.late_by.least {
      for offset, cycles in waiting { landing[offset] += cycles }
    }

    var next = List.filled_by(waiting.size, at => if is_stop[at] { waiting[at] } else { 0.0 })
    for hop in hops {
      if not is_stop[hop.from] { next[hop.to] += waiting[hop.from] * hop.chance }
    }

    waiting = next
  }

  all = landing.sum()
  landing.map(cycles => cycles / all)
}

fn log_likelihood(input: Input, odds: [F64]) -> F64 {
  hops = chances_of(input, odds)
  shares = landing_shares(input, runs_per_call(input, hops), hops)
  var score = 0.0
  for offset, count in input.by_offset {
    if count > 0 { score += F64(count) * shares[offset].ln() }
  }

  score
}

// The log of the likelihood that a range goes by. Each live instruction and way has to have some
// runs. The graph is only for the samples that no path leads to.
pub fn score(input: Input, graph: Graph, per_call: [F64], hops: [Hop]) -> F64 {
  shares = landing_shares(input, per_call, hops)
  cycles = cycles_at(input, per_call)
  var total = 0.0
  for block in graph.blocks {
    for offset in block.start..block.end {
      if input.by_offset[offset] == 0 or not block.is_reachable { continue }
      share = if shares[offset] > 0.0 {
        shares[offset]
      } else {
        cycles[block.start..block.end].sum() / cycles.sum()
      }

      total += F64(input.by_offset[offset]) * share.ln()
    }
  }

  total
}

// Returns where this many samples should land, if the counts are true.
pub fn expected_samples(input: Input, graph: Graph, counts: Counts, total: Int) -> List<F64> {
  var runs = List<F64>(), hops = List<Hop>()
  for index, block in graph.blocks {
    runs.grow_to(block.end, F64(counts.blocks[index]))
    for from in block.start..block.end - 1 { hops.push(Hop { from, to: from + 1, chance: 1.0 }) }
    for edge in block.first_edge..block.end_edge {
      if counts.edges[edge] == 0 { continue }
      chance = F64(counts.edges[edge]) / F64(counts.blocks[index])
      hops.push(Hop { from: block.end - 1, to: graph.blocks[graph.edges[edge].to].start, chance })
    }
  }

  landing_shares(input, runs, hops).map(share => share * F64(total))
}
