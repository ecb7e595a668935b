// Climbs from some balanced counts to likelier ones, by Newton's method on their cycles.
//
// A barrier keeps the flows above 0: each arc is given a small part of a sample, which is taken
// away in stages. So every step ends at counts that balance, and whose score is real.
import ./blocks { Graph }
import ./circuit { Cycles, Way }
import ./likelihood { Likelihood }
import ./sparse { Factor, Sum, Symmetric, Term, Vector }

// The part of a sample that each arc has at first, and how much it shrinks at each stage.
const first_barrier = 0.003
const barrier_cut = 30.0

// A climb ends about this near to the score of its peak.
const precision = 1.0e-5

// A stage usually takes under ten steps. It can take more to follow a narrow ridge that curves.
const max_steps = 200

// A step leaves each arc at least this share of its flow.
const least_kept = 0.02

// A step of a climb takes about a tenth of a second with this much work.
const most_work = 300_000_000

pub fn is_too_large(graph: Graph) -> Bool { work_of(graph) > most_work }

// A climb's matrix has a row for each way, about as long as there are ways that pass over it in the
// code. An exit passes over all that follows it.
fn work_of(graph: Graph) -> Int {
  var changes = List.filled(graph.blocks.size, 0)
  for edge in graph.edges {
    if not graph.blocks[edge.from].is_reachable { continue }
    changes[min(edge.from, edge.to)] += 1
    changes[max(edge.from, edge.to)] -= 1
  }

  var passing = 0, work = 0
  for index, block in graph.blocks {
    passing += changes[index]
    if not block.is_reachable { continue }
    passing += Int(block.exit is not none)
    work += passing * passing * (block.end_edge - block.first_edge)
  }

  work
}

// A climb is cut short if its last stage runs out of steps, or meets slopes too large for floats.
pub data Fit { flows: List<F64>, score: F64, is_cut_short: Bool = false }

// Scores that differ by less than this can't be told apart.
pub fn score_error(score: F64) -> F64 { 16.0 * F64.epsilon() * score.abs() }

// Holds a way to one chance.
pub data Pin { way: Way, chance: F64 }

// `floor` is a little flow on every arc, about as much as the first barrier would keep there.
pub type Climber { pub readonly model: Likelihood, pub readonly floor: List<F64> }

pub fn Climber.new(take model: Likelihood) -> Climber {
  floor = model.scaled(model.circuit.everywhere(), first_barrier * F64(model.circuit.arcs.size))
  Climber { model, floor }
}

// Climbs from `start` to the peak above it, and returns where it stopped. That's sooner if it's
// clear that the `needed` score is out of reach. With a pin, it stops at the first counts that have
// that chance and that score. There have to be some samples.
pub fn Climber.climb(self, start: [F64], needed: F64, pin: Pin? = none) -> Fit {
  var fit = @set_out(start, pin), barrier = first_barrier
  loop {
    var is_at_top = false
    for _ in 0..max_steps {
      if pin is not none and fit.score >= needed { return fit }
      step = @newton_step(fit.flows, barrier, pin) else break
      next = @follow(fit, step, barrier)
      is_at_top = next is none
      fit = next else break
      is_at_top = step.gain < 0.25 * barrier + score_error(fit.score)
      if is_at_top { break }
    }

    // The barrier costs a peak no more than the samples that it adds.
    cost = barrier * F64(fit.flows.size)
    if fit.score + 2.0 * cost < needed or cost < precision {
      return Fit { ..fit, is_cut_short: not is_at_top }
    }

    barrier /= barrier_cut
  }
}

// Returns none if the climb falls short of the score.
pub fn Climber.reach_score(self, start: [F64], needed: F64, pin: Pin? = none) -> Fit? {
  fit = @climb(start, needed, pin)
  if fit.score >= needed { fit } else { none }
}

pub fn Climber.peak(self, start: [F64]) -> Fit { @climb(start, -F64.infinity()) }

fn Climber.set_out(self, start: [F64], pin: Pin?) -> Fit {
  var flows = @model.scaled(start, @model.samples())
  for arc, flow in @floor { flows[arc] += flow }
  if pin is some(Pin { way, chance }) { @model.circuit.set_chance(edit flows, way, chance) }
  flows = @model.scaled(flows, @model.samples())
  Fit { score: @model.score(flows), flows }
}

// `growth` is the share by which each cycle should grow. `gain` is twice what that should add.
data Step { cycles: Cycles, growth: List<F64>, gain: F64 }

// Returns none if the slopes are too large for floats.
fn Climber.newton_step(self, flows: [F64], barrier: F64, pin: Pin?) -> Step? {
  cycles = @model.circuit.split(flows)
  var hill = @hill(flows, cycles, barrier)
  growth = try if pin is some(Pin { way, chance }) {
    // Rounding may have moved the chance, so the step also puts it back.
    ratio = @model.circuit.chance(flows, way) / chance
    var across = Vector.zero()
    across.add(cycles.shares[way.arc], ratio)
    across.add(cycles.shares[@model.circuit.arcs_of(way.block).runs], -1.0)
    hill.top_in_plane(across, 1.0 - ratio)
  } else {
    hill.factor()?.solve(hill.rises)
  }

  Step { cycles, gain: hill.rises.dot(growth), growth }
}

// The slopes along each cycle. `scales` has the size of each one's own bend, and is above 0.
data Hill { rises: Vector, bends: Symmetric, scales: List<F64> }

fn Climber.hill(self, flows: [F64], cycles: Cycles, barrier: F64) -> Hill {
  var slopes = @model.slopes(flows), rises = Vector.zero(), bends = Symmetric.zero(cycles.count)
  var others = Sum(cycles.count)
  for arc, shares in cycles.shares {
    for share in shares.terms {
      rises.add_at(share.index, share.value * (slopes.rises[arc] + barrier))
    }

    // A product costs the square of the cycles through an arc, so there's just one for each arc.
    slopes.bends[arc].add_at(arc, barrier)
    for Term { index, value } in slopes.bends[arc].terms {
      others.add(cycles.shares[index], if index == arc { value / 2.0 } else { value })
    }

    bends.add_products(shares, others.finish(), 1.0)
  }

  Hill { rises, scales: bends.diagonal().map(bend => bend.abs() + barrier), bends }
}

// Returns the best growth whose dot product with `across` is `offset`.
fn Hill.top_in_plane(edit self, across: Vector, offset: F64) -> List<F64>? {
  var easiest = List.filled(@scales.size, 0.0)
  for term in across.terms { easiest[term.index] = term.value / @scales[term.index] }

  // Neither of these changes the hill within the plane. They level it and make it bend down across
  // the plane, so that `factor` doesn't shorten the step for the sake of a way that it can't go.
  ease = across.dot(easiest)
  @rises.add(across, -@rises.dot(easiest) / ease)
  @bends.add_products(across, across, 1.0e4 / ease)

  factor = try @factor()
  free = factor.solve(@rises)
  back = factor.solve(across)
  excess = (across.dot(free) - offset) / across.dot(back)
  List.filled_by(free.size, cycle => free[cycle] - excess * back[cycle])
}

// A falling cycle's slope is added to its bend, so that it aims near 0 and not far below. If the
// hill still has no top, every cycle gets more bend until it does.
fn Hill.factor(self) -> Factor? {
  for power in -15..15 {
    damping = 10.0.powi(power)
    extra = @rises.terms.map(rise => max(-rise.value, 0.0) + damping * @scales[rise.index])
    if @bends.factor(extra) is some(factor) { return factor }
  }

  none
}

// Takes as much of a step as keeps the flows above 0 and does some good, if any does.
fn Climber.follow(self, from: Fit, step: Step, barrier: F64) -> Fit? {
  var length = 1.0
  for shares in step.cycles.shares {
    fall = -shares.dot(step.growth)
    if fall * length > 1.0 - least_kept { length = (1.0 - least_kept) / fall }
  }

  for _ in 0..30 {
    scales = step.growth.map(growth => 1.0 + length * growth)
    var flows = copy from.flows, lift = 0.0
    for arc, shares in step.cycles.shares {
      scale = shares.dot(scales)
      flows[arc] *= scale
      lift += barrier * scale.ln()
    }

    score = @model.score(flows)
    if score - from.score + lift >= 0.01 * length * step.gain - score_error(from.score) {
      return Fit { flows, score }
    }

    length /= 2.0
  }

  none
}
