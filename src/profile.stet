// Works out one function's counts from its samples.
import ./adjust
import ./blocks { Graph }
import ./counts { Counts, Guess, are_connected, are_possible, flow_is_conserved }
import ./machine { Function, Skid }
import ./refit { Judge }
import ./samples { Period }
import ./shape
import ./skid { Shifted }

// `landed` has the samples that landed in each block. A function that isn't settled was given up
// on.
pub data Profile {
  graph: Graph,
  landed: List<Size>,
  shifted: Shifted,
  counts: Counts,
  is_settled: Bool,
}

// `by_offset` has the samples that landed on each of the function's instructions.
pub fn Profile.new(
  function: Function,
  by_offset: [Size],
  late_by: Skid,
  period: Period,
) -> Profile {
  require by_offset.size == function.instructions.size
  claim result.graph == Graph(function)
  claim have_landed(result.graph, by_offset, result.landed)
  claim flow_is_conserved(result.graph, result.counts)

  // These hold because they're checked on every call.
  claim are_connected(result.graph, result.counts)
  claim result.counts.ran_where_sampled(result.graph, result.landed)
  claim result.counts.stand_for_time(result.graph, result.landed, period)

  graph = Graph(function)
  landed = by_block(graph, by_offset)
  sampled = Sampled { function, graph, by_offset, landed, late_by, period }
  rounds = sampled.take_turns()
  (best, is_settled) = sampled.judge(sampled.attempt(rounds.guess), rounds.have_run_out)
  sampled.check(best.counts)
  Profile { graph, landed, shifted: best.shifted, counts: best.counts, is_settled }
}

// Each block has the samples at its own offsets, and together they have every sample once.
pub spec fn have_landed(graph: Graph, by_offset: [Size], landed: [Size]) -> Bool {
  landed.size == graph.blocks.size
    and landed.sum() == by_offset.sum()
    and every index, block in graph.blocks {
      block.start <= block.end <= by_offset.size
        and landed[index] == by_offset[block.start..block.end].sum()
    }
}

fn by_block(graph: Graph, by_offset: [Size]) -> List<Size> {
  proved require shape.cover(graph.blocks, by_offset.size)
  claim have_landed(graph, by_offset, result)

  landed: List<Size> = graph.blocks.map(block => by_offset[block.start..block.end].sum())
  prove every index in 0..landed.size {
    landed[..index + 1].sum() == by_offset[..graph.blocks[index].end].sum()
  }

  landed
}

// A function and its samples, which are all that its counts depend on.
data Sampled {
  function: read Function,
  graph: read Graph,
  by_offset: [Size],
  landed: [Size],
  late_by: Skid,
  period: Period,
}

fn Sampled.shift_back(self, guess: Guess) -> Shifted {
  skid.shift_back(@function, @graph, @by_offset, @late_by, guess)
}

// Shifting needs a guess at the counts, and the counts come from what was shifted, so the two take
// turns. They stop when a round moves no block by more than this share of its sampling noise.
// A short way around a join can take hundreds of rounds.
const stopping_share = 0.05
const max_rounds = 1000

data Rounds { guess: Guess, have_run_out: Bool }

// The last of the rounds is left for `attempt`.
fn Sampled.take_turns(self) -> Rounds {
  var guess = Guess.zero(@graph)
  for _ in 1..max_rounds {
    counts = adjust.closest_counts(@graph, @landed, @shift_back(guess), @period, guess.blocks)
    previous = replace(edit guess, counts.into_guess())
    if @barely_moved(previous, guess) { return Rounds { guess, have_run_out: false } }
  }

  Rounds { guess, have_run_out: true }
}

// The noise in a number of samples is about its square root, and at least one sample. Rounding can
// move a run too.
fn Sampled.barely_moved(self, before: Guess, after: Guess) -> Bool {
  every index, block in @graph.blocks {
    runs_per_sample = F64(@period) / F64(block.cycles)
    noise = max(F64(after.blocks[index]) / runs_per_sample, 1.0).sqrt() * runs_per_sample
    F64((after.blocks[index] - before.blocks[index]).abs()) <= stopping_share * noise + 1.0
  }
}

// Counts that are fit to report, and the shifted samples that they came from.
data Attempt { shifted: Shifted, counts: Counts }

fn Sampled.attempt(self, guess: Guess) -> Attempt {
  claim are_possible(@graph, result.counts)

  shifted = @shift_back(guess)
  counts = adjust.final_counts(@graph, @landed, shifted, @period, guess.blocks)
  Attempt { shifted, counts }
}

// Makes a second attempt if the samples rule out the first. Returns the likelier one, and whether
// the function is settled.
fn Sampled.judge(self, take first: Attempt, have_rounds_run_out: Bool) -> (Attempt, Bool) {
  claim if are_possible(@graph, first.counts) { are_possible(@graph, result.0.counts) }

  // Without a late sample or a branch, there's nothing for a guess to get wrong.
  has_branch = @graph.blocks.any(block => block.is_branch())
  if @late_by.most == 0 or first.counts.entries == 0 or not has_branch {
    return (first, not have_rounds_run_out)
  }

  judge = Judge(@function, @graph, @by_offset, @late_by, @period)
  verdict = judge.verdict(first.counts, have_rounds_run_out)
  likelier = verdict.likelier else return (first, verdict.is_settled)
  second = @attempt(likelier)

  // Whole and forced runs can lose all that was gained.
  if judge.score(second.counts) > judge.score(first.counts) { return (second, verdict.is_settled) }
  (first, verdict.is_settled)
}

// Stops the program, so that counts which break a rule are never printed.
fn Sampled.check(self, counts: Counts) {
  claim counts.ran_where_sampled(@graph, @landed)
  claim counts.stand_for_time(@graph, @landed, @period)

  name = @function.name
  if not counts.is_balanced(@graph) { panic("the counts of {name} don't balance") }
  if not counts.ran_where_sampled(@graph, @landed) {
    panic("a sampled block of {name} has no runs")
  }

  if not counts.stand_for_time(@graph, @landed, @period) {
    panic("the counts of {name} miss its sampled time")
  }
}
