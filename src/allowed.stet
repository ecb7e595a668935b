// Searches for the lowest and highest chance that a function's samples allow for a way.
//
// The ends are rounded outward, so only whole percents are tried: an end is the first that isn't
// allowed. A chance is only taken as allowed once counts have been found that have it.
import ./circuit { Way }
import ./climb { Climber, Fit, Pin }
import ./likelihood { Likelihood }

// Allowed counts make the samples at least a seventh as likely as the likeliest do.
const odds = 7.0

pub type Percent = Int where 0 <= it <= 100
pub type Side = low | high

// `needed` is the least score that's allowed.
pub type Search { climber: Climber, best: Fit, needed: F64 }

// There have to be some samples.
pub fn Search.new(take model: Likelihood) -> Search {
  climber = Climber(model)
  best = climber.peak(climber.floor)
  Search { climber, needed: best.score - odds.ln() - climb.rounding(best.score), best }
}

pub fn Search.end(self, way: Way, side: Side) -> Percent {
  heading = Heading { way, side }
  var furthest = @best
  var next = (100.0 * @progress(furthest, heading)).floor().to_int_clamped(0, 99) + 1

  // A climb from far away could miss, so the last word goes to one from the percent before.
  while next < 100 {
    furthest = @reach(furthest.flows, heading, next) else break
    var reached = next
    next = 100
    while reached + 1 < next {
      middle = (reached + next) / 2
      if @reach(furthest.flows, heading, middle) is some(fit) {
        (furthest, reached) = (fit, middle)
      } else {
        next = middle
      }
    }
  }

  heading.percent(next)
}

// Progress is a way's chance when heading for its high end, and that of the others for its low end.
data Heading { way: Way, side: Side }

fn Heading.percent(self, progress: Percent) -> Percent {
  if @side == :high { progress } else { 100 - progress }
}

fn Search.progress(self, fit: Fit, heading: Heading) -> F64 {
  chance = @climber.model.circuit.chance(fit.flows, heading.way)
  if heading.side == :high { chance } else { 1.0 - chance }
}

fn Search.reach(self, start: [F64], heading: Heading, progress: Percent) -> Fit? {
  @climber.climb(start, @needed, Pin {
    way: heading.way,
    chance: F64(heading.percent(progress)) / 100.0,
  })
}
