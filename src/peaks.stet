// Looks for the likeliest counts. Late samples can fit several sets of counts that are far apart,
// so one climb isn't enough.
//
// Both searches here climb from the floor, from drawn starts and from toward each way. They differ
// on purpose. `highest` checks the counts of a plain report, so it has to be quick, and only the
// best peak matters. It drops a climb that can't beat that one, and gives up early. `survey` is for
// ranges, which any allowed peak can widen. It finishes every climb, and so can use all the cores.
import parallel
import random
import ./blocks { Graph }
import ./circuit { Circuit, Way }
import ./climb { Climber, Fit }
import ./likelihood { odds }

// Drawn starts seldom suit every part of a large function at once, so only one with few ways gets
// them. A peak only counts as higher than another if it has the least gain over it.
table Effort | most_ways_for_draws: Int | draws: Size | least_gain: F64 {
  quick      | 16                       | 8           | 0.1
  thorough   | 64                       | 64          | 1.0e-4
}

fn drawn_starts(circuit: Circuit, ways: [Way], effort: Effort) -> List<List<F64>> {
  if ways.size > effort.most_ways_for_draws { return [] }
  var rng = random.new(1)
  List.filled_by(effort.draws, _ => circuit.draw(edit rng))
}

// The quick search is for a function with up to this many ways, and goes on until this many of them
// in a row have gained little.
const most_searched_ways = 128
const most_fruitless_ways = 12

// Returns the highest peak that a quick search finds, or else `near`. It tries the ways in turn,
// beginning where the samples fit worst.
pub fn highest(climber: Climber, graph: Graph, near: Fit) -> Fit {
  circuit = climber.model.circuit
  ways = circuit.branch_ways()
  if ways.size > most_searched_ways { return near }

  var best = higher(climber, near, climber.floor), fruitless = 0
  for start in drawn_starts(circuit, ways, :quick) { best = higher(climber, best, start) }

  misfits = climber.model.misfits(best.flows)
  own = graph.blocks.map(block => misfits[block.start..block.end].sum())
  var with_next = copy own
  for edge in graph.edges { with_next[edge.from] += own[edge.to] }

  for way in ways.sorted_by(each => -with_next[each.block]) {
    before = best.score
    best = higher(climber, best, circuit.pushed(best.flows, way))
    fruitless = if best.score > before + odds.ln() { 0 } else { fruitless + 1 }
    if fruitless == most_fruitless_ways { break }
  }

  best
}

fn higher(climber: Climber, best: Fit, start: [F64]) -> Fit {
  climber.reach_score(start, best.score + Effort.quick.least_gain) else best
}

// `needed` is the least score that's allowed, and `peaks` all have it. `restarts` are where else to
// climb from before a chance is ruled out.
pub data Survey { needed: F64, peaks: List<Fit>, restarts: List<List<F64>> }

// This many of the peaks are restarts, and so are this many of the drawn starts.
const most_restarts = 8

// Returns the allowed peaks that a thorough search finds. There have to be some samples.
pub fn survey(climber: Climber) -> Survey {
  if climber.model.has_one_peak {
    only = climber.peak(climber.floor)
    return Survey { needed: least_allowed(only.score), peaks: [only], restarts: [] }
  }

  ways = climber.model.circuit.branch_ways()
  drawn = drawn_starts(climber.model.circuit, ways, :thorough)
  var peaks = parallel.map(drawn, start => climber.peak(start))
  peaks.push(climber.peak(climber.floor))
  var best = peaks.max_by(peak => peak.score) else panic("one was just added")

  // Each part of a function can have peaks of its own, so gains are kept one way at a time.
  pushed = parallel.map(ways, way => peak_toward(climber, best, way))
  first_score = best.score
  for at, peak in pushed {
    if peak.score < first_score + Effort.thorough.least_gain { continue }
    both = peak_toward(climber, best, ways[at])
    if peak.score > best.score { best = peak }
    if both.score > best.score { best = both }
  }

  needed = least_allowed(best.score)
  peaks.append(pushed)
  peaks.push(best)
  peaks.retain(peak => peak.score >= needed)
  var restarts = highest_distinct(peaks)
  restarts.extend(drawn.first_items(most_restarts))
  Survey { needed, peaks, restarts }
}

fn least_allowed(best: F64) -> F64 { best - odds.ln() - climb.score_error(best) }

// The peak that's furthest out may be a low one, whose slopes end sooner than a higher one's.
fn highest_distinct(peaks: [Fit]) -> List<List<F64>> {
  var found = List<List<F64>>(), last = F64.infinity()
  for peak in peaks.sorted_by(each => -each.score) {
    if found.size < most_restarts and peak.score < last - Effort.thorough.least_gain {
      found.push(peak.flows)
      last = peak.score
    }
  }

  found
}

fn peak_toward(climber: Climber, from: Fit, way: Way) -> Fit {
  climber.peak(climber.model.circuit.pushed(from.flows, way))
}
