// Shifts the weight of late samples back to the instructions in which the timer may have fired.
//
// Given a guess at how often each block and edge runs, a path back from a sample is as likely as
// the time spent in its first instruction, times the chances of the branches along it. Each sample
// is shared among its paths in that proportion. The paths are never listed: one pass forward finds
// how much should land on each instruction, and one pass back shares out what did.
import ./blocks { Graph }
import ./counts { Guess }
import ./machine { Function, Skid }

// Each sample's weight is in the blocks once. An edge has the samples that crossed it while they
// were late, if it's one of a branch's ways.
pub data Shifted {
  blocks: List<F64>,
  edges: List<F64>,
  unexplained: Size = 0,  // No path leads to these samples, so they stay where they landed.
}

// This is added to each guess, so that a path that's possible is never ruled out.
const least_runs = 0.001

// One instruction's worth of delay. The edge is given if the hop is one of a branch's ways.
pub data Hop { from: Size, to: Size, chance: F64 = 1.0, edge: Size? = none }

// `by_offset` has the samples that landed on each of the function's instructions.
pub fn shift_back(
  function: Function,
  graph: Graph,
  by_offset: [Size],
  skid: Skid,
  guess: Guess,
) -> Shifted {
  require by_offset.size == function.instructions.size
  require guess.blocks.size == graph.blocks.size, guess.edges.size == graph.edges.size

  hops = list_hops(function, graph, guess)
  runs = runs_by_offset(graph, guess)
  fired = List.filled_by(runs.size, at => runs[at] * F64(function.instructions[at].opcode.cycles))
  waiting = spread_forward(fired, hops, skid)

  // How many samples landed on each instruction, for each cycle that was expected to.
  var rates = List.filled(by_offset.size, 0.0), weights = List.filled(by_offset.size, 0.0)
  var unexplained: Size = 0
  for at, count in by_offset {
    if count == 0 { continue }
    var expected = 0.0
    for delay in skid.least..=skid.most { expected += waiting[delay][at] * chance_of(skid, delay) }
    if expected > 0.0 {
      rates[at] = F64(count) / expected
    } else {
      weights[at] = F64(count)
      unexplained += count
    }
  }

  // A yield is the samples that a cycle goes on to give, if it's at that instruction by this delay.
  var edges = List.filled(graph.edges.size, 0.0), yields = List.filled(by_offset.size, 0.0)
  for delay in reverse 0..=skid.most {
    var earlier = rates.map(rate => rate * chance_of(skid, delay))
    for hop in hops {
      onward = hop.chance * yields[hop.to]
      earlier[hop.from] += onward
      if hop.edge is some(edge) { edges[edge] += waiting[delay][hop.from] * onward }
    }

    yields = earlier
  }

  for at, cycles in fired { weights[at] += cycles * yields[at] }
  blocks = graph.blocks.map(block => total(weights[block.start..block.end]))
  Shifted { blocks, edges, unexplained }
}

pub fn chance_of(skid: Skid, delay: Int) -> F64 {
  if skid.least <= delay <= skid.most { 1.0 / F64(skid.most - skid.least + 1) } else { 0.0 }
}

pub fn list_hops(function: Function, graph: Graph, guess: Guess) -> List<Hop> {
  var hops = List<Hop>()
  for block in graph.blocks {
    if not block.is_reachable { continue }
    for from in block.start..block.end {
      if function.instructions[from].opcode.takes_interrupt() {
        hops.push(Hop { from, to: from })
      } else if from + 1 < block.end {
        hops.push(Hop { from, to: from + 1 })
      } else {
        ways = guess.edges[block.first_edge..block.end_edge]
        all_ways = F64(ways.sum()) + least_runs * F64(ways.size)
        for edge in block.first_edge..block.end_edge {
          hops.push(Hop {
            from,
            to: graph.blocks[graph.edges[edge].to].start,
            chance: (F64(guess.edges[edge]) + least_runs) / all_ways,
            edge: if block.is_branch() { edge } else { none },
          })
        }
      }
    }
  }

  hops
}

fn runs_by_offset(graph: Graph, guess: Guess) -> List<F64> {
  var runs = List<F64>()
  for index, block in graph.blocks {
    runs.grow_to(
      block.end,
      if block.is_reachable { F64(guess.blocks[index]) + least_runs } else { 0.0 },
    )
  }

  runs
}

// Returns, for each delay, the cycles whose interrupts would be at each instruction by then.
pub fn spread_forward(fired: [F64], hops: [Hop], skid: Skid) -> List<List<F64>> {
  var waiting: List<List<F64>> = [copy fired]
  for delay in 0..skid.most {
    var later = List.filled(fired.size, 0.0)
    for hop in hops { later[hop.to] += waiting[delay][hop.from] * hop.chance }
    waiting.push(later)
  }

  waiting
}

fn total(weights: [F64]) -> F64 {
  var sum = 0.0
  for weight in weights { sum += weight }
  sum
}
