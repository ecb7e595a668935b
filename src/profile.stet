// Works out one function's counts from its samples.
import ./adjust { Network }
import ./blocks { Graph }
import ./counts { Counts, Guess, are_connected, flow_is_conserved }
import ./machine { Function, Skid }
import ./refit { Judge }
import ./samples { Period }
import ./shape
import ./skid { Shifted }

// Shifting needs a guess at the counts, and the counts come from what was shifted, so the two take
// turns. They stop when a round moves no block by more than this share of its sampling noise.
// A short way around a join can take hundreds of rounds.
const settled_share = 0.05
const max_rounds = 1000

// `landed` has the samples that landed in each block. Counts that aren't settled were given up on.
pub data Profile {
  graph: Graph,
  landed: List<Size>,
  shifted: Shifted,
  counts: Counts,
  is_settled: Bool,
}

// `by_offset` has the samples that landed on each of the function's instructions.
pub fn Profile.new(
  function: Function,
  by_offset: [Size],
  late_by: Skid,
  period: Period,
) -> Profile {
  require by_offset.size == function.instructions.size
  claim result.graph == Graph(function)
  claim have_landed(result.graph, by_offset, result.landed)
  claim flow_is_conserved(result.graph, result.counts)

  // These hold because they're checked on every call.
  claim are_connected(result.graph, result.counts)
  claim result.counts.ran_where_sampled(result.graph, result.landed)
  claim result.counts.stand_for_time(result.graph, result.landed, period)

  graph = Graph(function)
  landed = by_block(graph, by_offset)
  var guess = Guess.zero(graph), is_settled = false
  for _ in 1..max_rounds {
    shifted = skid.shift_back(function, graph, by_offset, late_by, guess)
    network = Network(graph, landed, shifted, period, guess.blocks)
    previous = replace(edit guess, network.solve(graph).into_guess())
    is_settled = has_settled(graph, previous, guess, period)
    if is_settled { break }
  }

  var shifted = skid.shift_back(function, graph, by_offset, late_by, guess)
  var counts = adjust.final_counts(graph, landed, shifted, period, guess.blocks)

  // Without a late sample or a branch, there's nothing for a guess to get wrong.
  if late_by.most > 0 and counts.entries > 0 and graph.blocks.any(block => block.is_branch()) {
    judge = Judge(function, graph, by_offset, late_by, period)
    verdict = judge.verdict(counts, is_settled)
    is_settled = verdict.is_settled
    if verdict.likelier is some(better) {
      new_shifted = skid.shift_back(function, graph, by_offset, late_by, better)
      new_counts = adjust.final_counts(graph, landed, new_shifted, period, better.blocks)

      // Whole and forced runs can lose all that was gained.
      if judge.score(new_counts) > judge.score(counts) {
        (shifted, counts) = (new_shifted, new_counts)
      }
    }
  }

  if not counts.is_balanced(graph) { panic("the counts of {function.name} don't balance") }
  if not counts.ran_where_sampled(graph, landed) {
    panic("a sampled block of {function.name} has no runs")
  }

  if not counts.stand_for_time(graph, landed, period) {
    panic("the counts of {function.name} miss its sampled time")
  }

  Profile { graph, landed, shifted, counts, is_settled }
}

// Each block has the samples at its own offsets, and together they have every sample once.
pub spec fn have_landed(graph: Graph, by_offset: [Size], landed: [Size]) -> Bool {
  landed.size == graph.blocks.size
    and landed.sum() == by_offset.sum()
    and every index, block in graph.blocks {
      block.start <= block.end <= by_offset.size
        and landed[index] == by_offset[block.start..block.end].sum()
    }
}

fn by_block(graph: Graph, by_offset: [Size]) -> List<Size> {
  proved require shape.cover(graph.blocks, by_offset.size)
  claim have_landed(graph, by_offset, result)

  landed: List<Size> = graph.blocks.map(block => by_offset[block.start..block.end].sum())
  prove every index in 0..landed.size {
    landed[..index + 1].sum() == by_offset[..graph.blocks[index].end].sum()
  }

  landed
}

// The noise in a number of samples is about its square root, and at least one sample. Rounding can
// move a run too.
fn has_settled(graph: Graph, before: Guess, after: Guess, period: Period) -> Bool {
  every index, block in graph.blocks {
    runs_per_sample = F64(period) / F64(block.cycles)
    noise = max(F64(after.blocks[index]) / runs_per_sample, 1.0).sqrt() * runs_per_sample
    F64((after.blocks[index] - before.blocks[index]).abs()) <= settled_share * noise + 1.0
  }
}
