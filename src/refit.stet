// Checks that a function's samples allow its counts, and finds likelier ones if they don't.
//
// Shifting and adjusting move toward likelier counts, but on a shallow slope they can all but stop
// a long way from the top. A climb doesn't, since it goes by how the slope bends.
import random
import ./allowed { odds }
import ./blocks { Graph }
import ./climb { Climber, Fit }
import ./counts { Counts, Guess }
import ./likelihood { Likelihood, misfit_of }
import ./machine { Function, Skid }
import ./samples { Period }

// A step of a climb takes about a tenth of a second with this much work.
const most_work = 300_000_000

// A distant peak is looked for in a function with up to this many ways, until this many starts in a
// row have gained little.
const most_searched_ways = 128
const most_fruitless_starts = 12

// A tiny function's climbs cost little, so it gets drawn starts too.
const tiny_function_ways = 16
const drawn_starts = 8

// A climb that can't gain this much is dropped early.
const least_gain = 0.1

// A score needs every flow to be above 0.
const least_runs = 1.0e-6

pub type Judge {
  graph: read Graph,
  by_offset: [Size],
  late_by: Skid,
  climber: Climber,
  period: Period,
}

// Some samples have to be in live code.
pub fn Judge.new(
  function: Function,
  graph: Graph,
  by_offset: [Size],
  late_by: Skid,
  period: Period,
) -> Judge {
  // Each unfinished run accounts for a sample, as it does when the counts are adjusted.
  model = Likelihood(function, graph, by_offset, late_by, unfinished_cost: F64(period))
  Judge { graph, by_offset, late_by, climber: Climber(model), period }
}

pub fn Judge.score(self, counts: Counts) -> F64 { @climber.model.score(@flows(counts, least_runs)) }

// `likelier` has runs that are so much likelier than the counts that they rule those out.
pub data Verdict { likelier: Guess?, is_settled: Bool }

pub fn Judge.verdict(self, counts: Counts, have_rounds_run_out: Bool) -> Verdict {
  own = @flows(counts, least_runs)
  if work_of(@graph) > most_work {
    // Some flows change no sample, so to be sure of a misfit, none is taken to have been fitted.
    is_explained = @could_be_noise(own, 0) or @rules_out_the_skid()
    return Verdict { likelier: none, is_settled: is_explained and not have_rounds_run_out }
  }

  model = @climber.model
  needed = model.score(own) + odds.ln()
  var best = @climber.ascend(@flows(counts, 0.0), needed)
  standing = if best.score >= needed { copy best.flows } else { own }
  if not model.has_one_peak and not @could_be_noise(standing, model.circuit.free_flows()) {
    best = @search_afar(best)
  }

  Verdict {
    likelier: if best.score >= needed { @guess(best.flows) } else { none },
    is_settled: not best.is_cut_short,
  }
}

// Noise takes about a half from the score for each offset, and up to 0.6 where samples are few.
// This allows two standard deviations more.
fn most_noise(offsets: F64) -> F64 { odds.ln() + 0.6 * offsets + 2.0 * (offsets / 2.0).sqrt() }

// Each flow that was fitted takes away the noise of one offset. No one offset may miss by more than
// noise makes it in one function of a thousand.
fn Judge.could_be_noise(self, flows: [F64], fitted: Int) -> Bool {
  misfits = @climber.model.misfits(flows)

  // With no samples, the misfit is those that were expected. Cold code has next to no noise.
  var offsets = 0.0
  for at, misfit in misfits {
    offsets += if @by_offset[at] > 0 { 1.0 } else { min(2.0 * misfit.sqrt(), 1.0) }
  }

  misfits.sum() <= most_noise(max(offsets - F64(fitted), 0.0))
    and misfits.all(misfit => misfit <= (1000.0 * F64(misfits.size)).ln())
}

// Far enough into a block, all samples are its own, so no counts can change how they're spread.
fn Judge.rules_out_the_skid(self) -> Bool {
  expected = @climber.model.expected(@climber.floor)
  var misfit = 0.0, offsets = 0
  for block in @graph.blocks {
    var inner = List<Int>()
    for at in block.start + @late_by.most..block.end {
      if expected[at] > 0.0 { inner.push(at) }
    }

    landed = inner.sum(at => @by_offset[at])
    if landed == 0 { continue }
    scale = F64(landed) / inner.map(at => expected[at]).sum()
    misfit += inner.map(at => misfit_of(F64(@by_offset[at]), scale * expected[at])).sum()
    offsets += inner.size - 1
  }

  misfit > most_noise(F64(offsets))
}

// Climbs from fresh starts, and then from toward each way, beginning where the samples fit worst.
fn Judge.search_afar(self, near: Fit) -> Fit {
  circuit = @climber.model.circuit
  ways = circuit.branch_ways()
  if ways.size > most_searched_ways { return near }

  var best = @higher(near, @climber.floor), rng = random.new(1), fruitless = 0
  if ways.size <= tiny_function_ways {
    for _ in 0..drawn_starts { best = @higher(best, circuit.draw(edit rng)) }
  }

  misfits = @climber.model.misfits(best.flows)
  own = @graph.blocks.map(block => misfits[block.start..block.end].sum())
  var with_next = copy own
  for edge in @graph.edges { with_next[edge.from] += own[edge.to] }

  for way in ways.sorted_by(each => -with_next[each.block]) {
    before = best.score
    best = @higher(best, circuit.pushed(best.flows, way))
    fruitless = if best.score > before + odds.ln() { 0 } else { fruitless + 1 }
    if fruitless == most_fruitless_starts { break }
  }

  best
}

fn Judge.higher(self, best: Fit, start: [F64]) -> Fit {
  @climber.climb(start, best.score + least_gain) else best
}

// A climb's matrix has a row for each way, about as long as there are ways that pass over it in the
// code. An exit passes over all that follows it.
fn work_of(graph: Graph) -> Int {
  var changes = List.filled(graph.blocks.size, 0)
  for edge in graph.edges {
    if not graph.blocks[edge.from].is_reachable { continue }
    changes[min(edge.from, edge.to)] += 1
    changes[max(edge.from, edge.to)] -= 1
  }

  var passing = 0, work = 0
  for index, block in graph.blocks {
    passing += changes[index]
    if not block.is_reachable { continue }
    passing += Int(block.exit is not none)
    work += passing * passing * (block.end_edge - block.first_edge)
  }

  work
}

fn Judge.flows(self, counts: Counts, extra_runs: F64) -> List<F64> {
  circuit = @climber.model.circuit
  var runs = List.filled(circuit.arcs.size, 0)
  runs[0] = counts.entries
  for index, block in @graph.blocks {
    own = circuit.blocks[index] else continue
    edges = counts.edges[block.first_edge..block.end_edge]
    runs[own.onward] = edges.sum()
    runs[own.runs] = counts.blocks[index]
    for way, arc in own.ways { runs[arc] = edges.get(way) else counts.exits[index] }
  }

  runs.map(count => (F64(count) + extra_runs) / F64(@period))
}

fn Judge.guess(self, flows: [F64]) -> Guess {
  runs: List<Size> = flows.map(flow => {
    (flow * F64(@period)).round().to_int(low: 0) else panic("the sampled time fits in an Int")
  })

  var guess = Guess.zero(@graph)
  for index, block in @graph.blocks {
    own = @climber.model.circuit.blocks[index] else continue
    guess.blocks[index] = runs[own.runs]
    for edge in block.first_edge..block.end_edge {
      guess.edges[edge] = runs[own.ways[edge - block.first_edge]]
    }
  }

  guess
}
