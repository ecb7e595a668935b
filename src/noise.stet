// Tells whether the luck of sampling could explain how far some counts miss the samples.
import ./blocks { Graph }
import ./likelihood { misfit_of, odds }
import ./machine { Skid }

// Noise takes about a half from the score for each offset, and up to 0.6 where samples are few.
// This allows two standard deviations more.
fn most_noise(offsets: F64) -> F64 { odds.ln() + 0.6 * offsets + 2.0 * (offsets / 2.0).sqrt() }

// `misfits` has what each offset takes from the score. Each flow that was fitted takes away the
// noise of one offset. No one offset may miss by more than noise makes it in one function of a
// thousand.
pub fn explains(misfits: [F64], by_offset: [Size], fitted_flows: Int) -> Bool {
  // With no samples, the misfit is those that were expected. Cold code has next to no noise.
  var offsets = 0.0
  for at, misfit in misfits {
    offsets += if by_offset[at] > 0 { 1.0 } else { min(2.0 * misfit.sqrt(), 1.0) }
  }

  misfits.sum() <= most_noise(max(offsets - F64(fitted_flows), 0.0))
    and misfits.all(misfit => misfit <= (1000.0 * F64(misfits.size)).ln())
}

// Far enough into a block, all samples are its own, so no counts can change how they're spread.
// `expected` has the samples at each offset, by any counts in which all live code runs.
pub fn rules_out_the_skid(graph: Graph, by_offset: [Size], late_by: Skid, expected: [F64]) -> Bool {
  var misfit = 0.0, offsets = 0
  for block in graph.blocks {
    var inner = List<Int>()
    for at in block.start + late_by.most..block.end {
      if expected[at] > 0.0 { inner.push(at) }
    }

    landed = inner.sum(at => by_offset[at])
    if landed == 0 { continue }
    scale = F64(landed) / inner.map(at => expected[at]).sum()
    misfit += inner.map(at => misfit_of(F64(by_offset[at]), scale * expected[at])).sum()
    offsets += inner.size - 1
  }

  misfit > most_noise(F64(offsets))
}
