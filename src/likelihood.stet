// How likely some counts make a function's samples, and how that changes with the counts.
//
// Flows are counts over the period, so a flow times an instruction's cycles is the samples that
// should fire there. The samples at each address are taken to be Poisson. The entries are free, so
// that ranks chances just as a fixed total of samples would.
import ./blocks { Graph }
import ./circuit { Circuit }
import ./counts { Guess }
import ./machine { Function, Skid }
import ./skid { Hop, chance_of, spread_forward }
import ./sparse { Vector }

// Allowed counts make the samples at least a seventh as likely as the likeliest do.
pub const odds = 7.0

// The arc that an instruction runs with, or that of an unfinished exit.
data Source { arc: Size, cycles: F64 }

// A late sample takes an edge with the first arc's share of the second.
data Choice { way: Size, onward: Size }

// Samples that no path leads to, which are time in their own block.
data Stray { block: Source, samples: F64 }

// `by_offset` has just the samples that a path leads to.
pub type Likelihood {
  pub readonly circuit: Circuit,
  pub readonly has_one_peak: Bool,
  late_by: Skid,
  sources: List<Source?>,
  choices: List<Choice?>,
  hops: List<Hop>,
  by_offset: List<F64>,
  strays: List<Stray> = [],
  unfinished: List<Source> = [],
}

// `unfinished_cost` is the samples that each unit of flow through an unfinished exit accounts for.
pub fn Likelihood.new(
  function: Function,
  graph: Graph,
  by_offset: [Size],
  late_by: Skid,
  unfinished_cost: F64 = 0.0,
) -> Likelihood {
  require by_offset.size == function.instructions.size

  hops = skid.list_hops(function, graph, Guess.zero(graph))
  var model = Likelihood {
    circuit: Circuit(graph),
    has_one_peak: not can_mix(graph, hops, by_offset.size, late_by),
    late_by,
    sources: List<Source?>.filled(by_offset.size, none),
    choices: List<Choice?>.filled(graph.edges.size, none),
    hops,
    by_offset: List.filled(by_offset.size, 0.0),
  }

  for index, block in graph.blocks {
    own = model.circuit.blocks[index] else continue
    for at in block.start..block.end {
      model.sources[at] = Source {
        arc: own.runs,
        cycles: F64(function.instructions[at].opcode.cycles),
      }
    }

    if block.exit == :unfinished {
      model.unfinished.push(Source { arc: own.ways[own.ways.size - 1], cycles: unfinished_cost })
    }

    for edge in block.first_edge..block.end_edge {
      model.choices[edge] = Choice { way: own.ways[edge - block.first_edge], onward: own.onward }
    }
  }

  possible = model.forecast(List.filled(model.circuit.arcs.size, 1.0)).expected
  for index, block in graph.blocks {
    own = model.circuit.blocks[index] else continue
    for at in block.start..block.end {
      samples = F64(by_offset[at])
      if possible[at] > 0.0 {
        model.by_offset[at] = samples
      } else if samples > 0.0 {
        model.strays.push(Stray {
          block: Source { arc: own.runs, cycles: F64(block.cycles) },
          samples,
        })
      }
    }
  }

  model
}

// Returns whether a late sample can pass a join or an unfinished exit, and then cross a branch.
// Only then does it depend on a product of flows. Without any such, the score is concave.
fn can_mix(graph: Graph, hops: [Hop], size: Size, late_by: Skid) -> Bool {
  ways_in = graph.ways_in(with_dead_code: false)
  var is_join = List.filled(size, false), has_passed = List.filled(size, false)
  for index, block in graph.blocks {
    is_join[block.start] = ways_in[index] > 1
    has_passed[block.end - 1] = block.is_reachable and block.exit == :unfinished
  }

  for _ in 0..late_by.most {
    var later = copy has_passed
    for hop in hops {
      if has_passed[hop.from] and hop.edge is not none { return true }
      if has_passed[hop.from] or is_join[hop.to] { later[hop.to] = true }
    }

    has_passed = later
  }

  false
}

// The samples that play a part.
pub fn Likelihood.samples(self) -> F64 {
  @by_offset.sum() + @strays.map(stray => stray.samples).sum()
}

// Returns the multiple of some flows that should give this many samples.
pub fn Likelihood.scaled(self, flows: [F64], samples: F64) -> List<F64> {
  factor = samples / @fired(flows).sum()
  flows.map(flow => flow * factor)
}

fn Likelihood.fired(self, flows: [F64]) -> List<F64> {
  @sources.map(each => if each is some(source) { flows[source.arc] * source.cycles } else { 0.0 })
}

fn Likelihood.choice(self, hop: Hop) -> Choice? { @choices[try hop.edge] }

// `waiting` has the samples at each offset after each delay, and `expected` those that land there.
data Forecast { hops: List<Hop>, waiting: List<List<F64>>, expected: List<F64> }

fn Likelihood.forecast(self, flows: [F64]) -> Forecast {
  var hops = copy @hops
  for edit hop in hops {
    if @choice(hop) is some(choice) { hop.chance = flows[choice.way] / flows[choice.onward] }
  }

  waiting = spread_forward(@fired(flows), hops, @late_by)
  var expected = List.filled(@by_offset.size, 0.0)
  for delay in @late_by.least..=@late_by.most {
    chance = chance_of(@late_by, delay)
    for at, samples in waiting[delay] { expected[at] += samples * chance }
  }

  Forecast { hops, waiting, expected }
}

// The samples that should land on each offset.
pub fn Likelihood.expected(self, flows: [F64]) -> List<F64> { @forecast(flows).expected }

// Returns how much an offset takes from the score. One that's fitted exactly takes 0, so that small
// differences aren't lost beside a vast number of samples.
pub fn misfit_of(samples: F64, expected: F64) -> F64 {
  if samples == 0.0 { return expected }
  ratio = expected / samples
  samples * ((ratio - 1.0) - ratio.ln())
}

pub fn Likelihood.misfits(self, flows: [F64]) -> List<F64> {
  expected = @expected(flows)
  List.filled_by(expected.size, at => misfit_of(@by_offset[at], expected[at]))
}

// The log of the likelihood, less a constant.
pub fn Likelihood.score(self, flows: [F64]) -> F64 {
  var score = -@misfits(flows).sum()
  for exit in @unfinished { score -= flows[exit.arc] * exit.cycles }
  for Stray { block, samples } in @strays {
    score += samples * (flows[block.arc] * block.cycles / samples).ln()
  }

  score
}

// How the score changes as each arc's flow grows by a share of itself. `bends` is the second
// derivative with its sign turned, by rows, and only up to the diagonal.
pub data Slopes { rises: List<F64>, bends: List<Vector> }

pub fn Likelihood.slopes(self, flows: [F64]) -> Slopes {
  forecast = @forecast(flows)
  var slopes = Slopes {
    rises: List.filled(flows.size, 0.0),
    bends: List.filled(flows.size, Vector.zero()),
  }

  // What one more expected sample at each offset adds to the score.
  worth = List.filled_by(@by_offset.size, at => {
    if @by_offset[at] == 0.0 { -1.0 } else { @by_offset[at] / forecast.expected[at] - 1.0 }
  })

  for at, growth in @growth_of_landings(forecast, worth, edit slopes) {
    for term in growth.terms { slopes.rises[term.index] += worth[at] * term.value }
    if @by_offset[at] > 0.0 {
      slopes.bend(growth, growth, @by_offset[at] / forecast.expected[at] / forecast.expected[at])
    }
  }

  for exit in @unfinished { slopes.rises[exit.arc] -= flows[exit.arc] * exit.cycles }
  for Stray { block, samples } in @strays {
    slopes.rises[block.arc] += samples
    slopes.bends[block.arc].add_at(block.arc, samples)
  }

  slopes
}

// Returns the derivative of the samples that are expected at each offset. A sample that crosses a
// branch depends on a product of flows, which bends the score too, so this adds that to `slopes`.
fn Likelihood.growth_of_landings(
  self,
  forecast: Forecast,
  worth: [F64],
  edit slopes: Slopes,
) -> List<Vector> {
  later_worth = @worth_by_delay(forecast.hops, worth)
  var landing = List.filled(worth.size, Vector.zero()), growth = copy landing, next = copy landing
  for at, each in @sources {
    if each is some(source) { growth[at].add_at(source.arc, forecast.waiting[0][at]) }
  }

  for delay, waiting in forecast.waiting {
    if delay >= @late_by.least {
      for at, each in growth { landing[at].add(each, chance_of(@late_by, delay)) }
    }

    if delay == @late_by.most { break }
    for edit each in next { each.clear() }
    for hop in forecast.hops {
      next[hop.to].add(growth[hop.from], hop.chance)
      choice = @choice(hop) else continue
      var of_chance = Vector.single(choice.way, hop.chance)
      of_chance.add_at(choice.onward, -hop.chance)
      next[hop.to].add(of_chance, waiting[hop.from])

      var of_rest = copy growth[hop.from]
      of_rest.add_at(choice.onward, -waiting[hop.from])
      of_rest.drop_zeros()
      slopes.bend(of_chance, of_rest, -later_worth[delay + 1][hop.to])
      slopes.bend(of_rest, of_chance, -later_worth[delay + 1][hop.to])
    }

    // A block's runs cancel out of the samples that cross its own branch.
    for edit each in next { each.drop_zeros() }
    swap(edit growth, edit next)
  }

  landing
}

// Returns, for each delay, the worth of a sample that's waiting at each offset by then.
fn Likelihood.worth_by_delay(self, hops: [Hop], worth: [F64]) -> List<List<F64>> {
  var found =
    List.filled_by(@late_by.most + 1, delay => worth.map(each => each * chance_of(@late_by, delay)))
  for delay in reverse 0..@late_by.most {
    for hop in hops {
      found[delay][hop.from] += hop.chance * found[delay + 1][hop.to]
    }
  }

  found
}

fn Slopes.bend(edit self, rows: Vector, columns: Vector, times: F64) {
  for row in rows.terms {
    @bends[row.index].add(columns, times * row.value, up_to: row.index)
  }
}
