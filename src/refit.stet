// Checks that a function's samples allow its counts, and finds likelier ones if they don't.
//
// Shifting and adjusting move toward likelier counts, but on a shallow slope they can all but stop
// a long way from the top. A climb doesn't, since it goes by how the slope bends.
import ./blocks { Graph }
import ./climb { Climber }
import ./counts { Counts, Guess }
import ./likelihood { Likelihood, odds }
import ./machine { Function, Skid }
import ./noise
import ./peaks
import ./samples { Period }

// A score needs every flow to be above 0.
const least_runs = 1.0e-6

pub type Judge {
  graph: read Graph,
  by_offset: [Size],
  late_by: Skid,
  climber: Climber,
  period: Period,
}

// Some samples have to be in live code.
pub fn Judge.new(
  function: Function,
  graph: Graph,
  by_offset: [Size],
  late_by: Skid,
  period: Period,
) -> Judge {
  // Each unfinished run accounts for a sample, as it does when the counts are adjusted.
  model = Likelihood(function, graph, by_offset, late_by, unfinished_cost: F64(period))
  Judge { graph, by_offset, late_by, climber: Climber(model), period }
}

pub fn Judge.score(self, counts: Counts) -> F64 {
  @climber.model.score(@flows_of(counts, least_runs))
}

// `likelier` has runs that are so much likelier than the counts that they rule those out.
pub data Verdict { likelier: Guess?, is_settled: Bool }

pub fn Judge.verdict(self, counts: Counts, have_rounds_run_out: Bool) -> Verdict {
  model = @climber.model
  own = @flows_of(counts, least_runs)
  if climb.is_too_large(@graph) {
    // Some flows change no sample, so to be sure of a misfit, none is taken to have been fitted.
    is_explained = noise.explains(model.misfits(own), @by_offset, fitted_flows: 0)
      or noise.rules_out_the_skid(@graph, @by_offset, @late_by, model.expected(@climber.floor))
    return Verdict { likelier: none, is_settled: is_explained and not have_rounds_run_out }
  }

  needed = model.score(own) + odds.ln()
  var best = @climber.climb(@flows_of(counts, 0.0), needed)
  standing = if best.score >= needed { copy best.flows } else { own }
  if not model.has_one_peak
      and not noise.explains(model.misfits(standing), @by_offset, model.circuit.free_flows()) {
    best = peaks.highest(@climber, @graph, best)
  }

  likelier: Guess? = if best.score >= needed {
    model.circuit.guess_from(@graph, best.flows, @period)
  } else {
    none
  }

  Verdict { likelier, is_settled: not best.is_cut_short }
}

fn Judge.flows_of(self, counts: Counts, extra_runs: F64) -> List<F64> {
  @climber.model.circuit.flows_of(@graph, counts, @period, extra_runs)
}
