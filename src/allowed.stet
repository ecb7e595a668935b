// Searches for the lowest and highest chance that a function's samples allow for a way.
//
// The ends are rounded outward, so only whole percents are tried: an end is the first that isn't
// allowed. A chance is only taken as allowed once counts have been found that have it.
import parallel
import random
import ./circuit { Way }
import ./climb { Climber, Fit, Pin }
import ./likelihood { Likelihood, odds }

// Loops in a row share their entries, so the likeliest counts enter them only as often as the
// unluckiest loops allow. That gains up to 0.37 for each loop over the truth, which this covers.
const odds_for_each_other_loop = 1.5

// Late samples can fit several sets of counts that are far apart, so there's more than one climb.
// Drawn starts seldom suit every part of a large function at once, so only a small one gets them.
const small_function_ways = 64
const drawn_starts = 64
const restarts_per_end = 8

// A peak that's less than this above another is taken to be the same one.
const least_gain = 1.0e-4

pub type Percent = Int where 0 <= it <= 100
pub type Side = low | high

// `needed` is the least score that's allowed, and `peaks` all have it. `restarts` are where else to
// climb from before a chance is ruled out.
pub type Search { climber: Climber, needed: F64, peaks: List<Fit>, restarts: List<List<F64>> }

// There have to be some samples.
pub fn Search.new(take model: Likelihood) -> Search {
  climber = Climber(model)
  if climber.model.has_one_peak {
    only = climber.peak(climber.floor)
    return Search { climber, needed: least_allowed(only.score), peaks: [only], restarts: [] }
  }

  ways = climber.model.circuit.branch_ways()
  var rng = random.new(1)
  drawn = List.filled_by(
    if ways.size <= small_function_ways { drawn_starts } else { 0 },
    _ => climber.model.circuit.draw(edit rng),
  )

  var peaks = parallel.map(drawn, start => climber.peak(start))
  peaks.push(climber.peak(climber.floor))
  var best = peaks.max_by(peak => peak.score) else panic("one was just added")

  // Each part of a function can have peaks of its own, so gains are kept one way at a time.
  pushed = parallel.map(ways, way => peak_toward(climber, best, way))
  first_score = best.score
  for at, peak in pushed {
    if peak.score < first_score + least_gain { continue }
    both = peak_toward(climber, best, ways[at])
    if peak.score > best.score { best = peak }
    if both.score > best.score { best = both }
  }

  needed = least_allowed(best.score)
  peaks.append(pushed)
  peaks.push(best)
  peaks.retain(peak => peak.score >= needed)
  var restarts = highest_distinct(peaks)
  restarts.extend(drawn.first_items(restarts_per_end))
  Search { climber, needed, peaks, restarts }
}

fn least_allowed(best: F64) -> F64 { best - odds.ln() - climb.rounding(best) }

// The peak that's furthest out may be a low one, whose slopes end sooner than a higher one's.
fn highest_distinct(peaks: [Fit]) -> List<List<F64>> {
  var found = List<List<F64>>(), last = F64.infinity()
  for peak in peaks.sorted_by(each => -each.score) {
    if found.size < restarts_per_end and peak.score < last - least_gain {
      found.push(peak.flows)
      last = peak.score
    }
  }

  found
}

fn peak_toward(climber: Climber, from: Fit, way: Way) -> Fit {
  climber.peak(climber.model.circuit.pushed(from.flows, way))
}

// `other_loops` are those that this end has to allow for, by the odds above.
pub fn Search.end(self, way: Way, side: Side, other_loops: Size = 0) -> Percent {
  needed = @needed - F64(other_loops) * odds_for_each_other_loop.ln()
  heading = Heading { way, side, needed }
  var furthest = @peaks.max_by(peak => @progress(peak, heading)) else panic("the best is allowed")
  var next = (100.0 * @progress(furthest, heading)).floor().to_int_clamped(0, 99) + 1

  // A climb from far away could miss, so the last word goes to one from the percent before.
  while next < 100 {
    furthest = @reach(furthest.flows, heading, next) else @reach_anew(heading, next) else break
    var reached = next, stride = 1
    next = 100
    while reached + 1 < next {
      // Most ends are either near or all the way out, and a climb that fails costs the most.
      middle = if next == 100 { 99 } else { min(reached + stride, (reached + next) / 2) }
      stride *= 2
      if @reach(furthest.flows, heading, middle) is some(fit) {
        (furthest, reached) = (fit, middle)
      } else {
        next = middle
      }
    }
  }

  heading.percent(next)
}

// Progress is a way's chance when heading for its high end, and that of the others for its low end.
data Heading { way: Way, side: Side, needed: F64 }

fn Heading.percent(self, progress: Percent) -> Percent {
  if @side == :high { progress } else { 100 - progress }
}

fn Search.progress(self, fit: Fit, heading: Heading) -> F64 {
  chance = @climber.model.circuit.chance(fit.flows, heading.way)
  if heading.side == :high { chance } else { 1.0 - chance }
}

fn Search.reach(self, start: [F64], heading: Heading, progress: Percent) -> Fit? {
  @climber.climb(start, heading.needed, Pin {
    way: heading.way,
    chance: F64(heading.percent(progress)) / 100.0,
  })
}

fn Search.reach_anew(self, heading: Heading, progress: Percent) -> Fit? {
  for start in @restarts {
    if @reach(start, heading, progress) is some(fit) { return fit }
  }

  none
}
