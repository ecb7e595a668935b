// Works out one function's counts from its samples.
import ./adjust { Network }
import ./blocks { Graph }
import ./counts { Counts, flow_is_conserved }
import ./machine { Function, Skid }
import ./samples { Period }
import ./skid { Shifted }

// Shifting needs a guess at the counts, and the counts come from what was shifted, so the two take
// turns. They stop when a round moves less than this share of the sampling noise.
const settled_share = 0.05
const max_rounds = 32

// `landed` has the samples that landed in each block.
pub data Profile { graph: Graph, landed: List<Size>, shifted: Shifted, counts: Counts }

// `by_offset` has the samples that landed on each of the function's instructions.
pub fn Profile.new(
  function: Function,
  by_offset: [Size],
  late_by: Skid,
  period: Period,
) -> Profile {
  claim flow_is_conserved(result.graph, result.counts)

  graph = Graph(function)
  landed: List<Size> = graph.blocks.map(block => by_offset[block.start..block.end].sum())
  var guess = Counts.zero(graph)
  for _ in 1..max_rounds {
    shifted = skid.shift_back(function, graph, by_offset, late_by, guess.blocks, guess.edges)
    network = Network(graph, landed, shifted, period, guess.blocks)
    previous = replace(edit guess, network.solve(graph))
    if has_settled(graph, previous, guess, period) { break }
  }

  shifted = skid.shift_back(function, graph, by_offset, late_by, guess.blocks, guess.edges)
  counts = adjust.final_counts(graph, landed, shifted, period, guess.blocks)
  if not counts.is_balanced(graph) { panic("the counts of {function.name} don't balance") }
  Profile { graph, landed, shifted, counts }
}

// The noise in a number of samples is about its square root.
fn has_settled(graph: Graph, before: Counts, after: Counts, period: Period) -> Bool {
  var moved = 0.0, noise = 0.0
  for index, block in graph.blocks {
    samples_per_run = F64(block.cycles) / F64(period)
    moved += F64((after.blocks[index] - before.blocks[index]).abs()) * samples_per_run
    noise += (F64(after.blocks[index]) * samples_per_run).sqrt()
  }

  moved <= settled_share * noise
}
