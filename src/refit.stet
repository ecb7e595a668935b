// Checks that a function's samples allow its counts, and finds likelier ones if they don't.
//
// Shifting and adjusting move toward likelier counts, but on a shallow slope they can all but stop
// a long way from the top. A climb doesn't, since it goes by how the slope bends.
import random
import ./allowed { odds }
import ./blocks { Graph }
import ./climb { Climber, Fit }
import ./counts { Counts }
import ./likelihood { Likelihood }
import ./machine { Function, Skid }
import ./samples { Period }

// A step of a climb takes about a tenth of a second with this much work.
const most_work = 300_000_000

// A distant peak is looked for in a function with up to this many ways, until this many starts in a
// row have gained little.
const most_searched_ways = 256
const most_fruitless_starts = 12

// A tiny function's climbs cost little, so it gets drawn starts too.
const tiny_function_ways = 16
const drawn_starts = 8

// A climb that can't gain this much is dropped early.
const least_gain = 0.1

// A score needs every flow to be above 0.
const least_runs = 1.0e-6

pub type Judge { graph: read Graph, climber: Climber, period: Period }

// Some samples have to be in live code.
pub fn Judge.new(
  function: Function,
  graph: Graph,
  by_offset: [Size],
  late_by: Skid,
  period: Period,
) -> Judge {
  // Each unfinished run accounts for a sample, as it does when the counts are adjusted.
  model = Likelihood(function, graph, by_offset, late_by, unfinished_cost: F64(period))
  Judge { graph, climber: Climber(model), period }
}

pub fn Judge.score(self, counts: Counts) -> F64 { @climber.model.score(@flows(counts, least_runs)) }

// The runs of each block and edge. They're rounded, so they needn't balance.
pub data Guess { blocks: List<Size>, edges: List<Size> }

// Returns runs that are so much likelier than the counts that they rule those out, if it finds any.
pub fn Judge.likelier(self, counts: Counts) -> Guess? {
  if work_of(@graph) > most_work { return none }
  needed = @score(counts) + odds.ln()
  var best = @climber.ascend(@flows(counts, 0.0), needed)
  standing = if best.score >= needed { copy best.flows } else { @flows(counts, least_runs) }
  if not @climber.model.has_one_peak and not @could_be_noise(standing) { best = @search_afar(best) }
  if best.score >= needed { @guess(best.flows) } else { none }
}

// Noise takes about a half from the score for each offset, less one for each free flow, and up to
// 0.6 where samples are few. This allows two standard deviations more, and allows any one offset
// what noise gives less than one function in a thousand.
fn Judge.could_be_noise(self, flows: [F64]) -> Bool {
  misfits = @climber.model.misfits(flows)
  spare = F64(max(misfits.count(misfit => misfit > 0.0) - @climber.model.circuit.free_flows(), 0))
  misfits.sum() <= odds.ln() + 0.6 * spare + 2.0 * (spare / 2.0).sqrt()
    and misfits.all(misfit => misfit <= (1000.0 * F64(misfits.size)).ln())
}

// Climbs from fresh starts, and then from toward each way, beginning where the samples fit worst.
fn Judge.search_afar(self, near: Fit) -> Fit {
  circuit = @climber.model.circuit
  ways = circuit.branch_ways()
  if ways.size > most_searched_ways { return near }

  var best = @higher(near, @climber.floor), rng = random.new(1), fruitless = 0
  if ways.size <= tiny_function_ways {
    for _ in 0..drawn_starts { best = @higher(best, circuit.draw(edit rng)) }
  }

  misfits = @climber.model.misfits(best.flows)
  own = @graph.blocks.map(block => misfits[block.start..block.end].sum())
  var with_next = copy own
  for edge in @graph.edges { with_next[edge.from] += own[edge.to] }

  for way in ways.sorted_by(each => -with_next[each.block]) {
    before = best.score
    best = @higher(best, circuit.pushed(best.flows, way))
    fruitless = if best.score > before + odds.ln() { 0 } else { fruitless + 1 }
    if fruitless == most_fruitless_starts { break }
  }

  best
}

fn Judge.higher(self, best: Fit, start: [F64]) -> Fit {
  @climber.climb(start, best.score + least_gain) else best
}

// A climb's matrix has a row for each way, about as long as there are ways that pass over it in the
// code. An exit passes over all that follows it.
fn work_of(graph: Graph) -> Int {
  var changes = List.filled(graph.blocks.size, 0)
  for edge in graph.edges {
    changes[min(edge.from, edge.to)] += 1
    changes[max(edge.from, edge.to)] -= 1
  }

  var passing = 0, work = 0
  for index, block in graph.blocks {
    passing += changes[index] + Int(block.exit is not none)
    work += passing * passing * (block.end_edge - block.first_edge)
  }

  work
}

fn Judge.flows(self, counts: Counts, extra_runs: F64) -> List<F64> {
  circuit = @climber.model.circuit
  var runs = List.filled(circuit.arcs.size, 0)
  runs[0] = counts.entries
  for index, block in @graph.blocks {
    own = circuit.blocks[index] else continue
    edges = counts.edges[block.first_edge..block.end_edge]
    runs[own.onward] = edges.sum()
    runs[own.runs] = counts.blocks[index]
    for way, arc in own.ways { runs[arc] = edges.get(way) else counts.exits[index] }
  }

  runs.map(count => (F64(count) + extra_runs) / F64(@period))
}

fn Judge.guess(self, flows: [F64]) -> Guess {
  runs: List<Size> = flows.map(flow => {
    (flow * F64(@period)).round().to_int(low: 0) else panic("the sampled time fits in an Int")
  })

  var guess = Guess { blocks: @graph.blocks.map(_ => 0), edges: @graph.edges.map(_ => 0) }
  for index, block in @graph.blocks {
    own = @climber.model.circuit.blocks[index] else continue
    guess.blocks[index] = runs[own.runs]
    for edge in block.first_edge..block.end_edge {
      guess.edges[edge] = runs[own.ways[edge - block.first_edge]]
    }
  }

  guess
}
