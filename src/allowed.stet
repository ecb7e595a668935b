// Searches for the lowest and highest chance that a function's samples allow for a way.
//
// The ends are rounded outward, so only whole percents are tried: an end is the first that isn't
// allowed. A chance is only taken as allowed once counts have been found that have it.
import ./circuit { Way }
import ./climb { Climber, Fit, Pin }
import ./likelihood { Likelihood }
import ./peaks { Survey }

// Loops in a row share their entries, so the likeliest counts enter them only as often as the
// unluckiest loops allow. That gains up to 0.37 for each loop over the truth, which this covers.
const odds_for_each_other_loop = 1.5

pub type Percent = Int where 0 <= it <= 100
pub type Side = low | high

pub type EndSearch { climber: Climber, survey: Survey }

// There have to be some samples.
pub fn EndSearch.new(take model: Likelihood) -> EndSearch {
  climber = Climber(model)
  survey = peaks.survey(climber)
  EndSearch { climber, survey }
}

// `other_loops` are those that this end has to allow for, by the odds above.
pub fn EndSearch.end(self, way: Way, side: Side, other_loops: Size = 0) -> Percent {
  needed = @survey.needed - F64(other_loops) * odds_for_each_other_loop.ln()
  heading = Heading { way, side, needed }
  var furthest =
    @survey.peaks.max_by(peak => @progress(peak, heading)) else panic("the best is allowed")
  var next = (100.0 * @progress(furthest, heading)).floor().to_int_clamped(0, 99) + 1

  // A climb from far away could miss, so the last word goes to one from the percent before.
  while next < 100 {
    furthest = @fit_at(furthest.flows, heading, next) else @fit_anew(heading, next) else break
    var reached = next, stride = 1
    next = 100
    while reached + 1 < next {
      // Most ends are either near or all the way out, and a climb that fails costs the most.
      middle = if next == 100 { 99 } else { min(reached + stride, (reached + next) / 2) }
      stride *= 2
      if @fit_at(furthest.flows, heading, middle) is some(fit) {
        (furthest, reached) = (fit, middle)
      } else {
        next = middle
      }
    }
  }

  heading.percent(next)
}

// Progress is a way's chance when heading for its high end, and that of the others for its low end.
data Heading { way: Way, side: Side, needed: F64 }

fn Heading.percent(self, progress: Percent) -> Percent {
  if @side == :high { progress } else { 100 - progress }
}

fn EndSearch.progress(self, fit: Fit, heading: Heading) -> F64 {
  chance = @climber.model.circuit.chance(fit.flows, heading.way)
  if heading.side == :high { chance } else { 1.0 - chance }
}

fn EndSearch.fit_at(self, start: [F64], heading: Heading, progress: Percent) -> Fit? {
  @climber.reach_score(start, heading.needed, Pin {
    way: heading.way,
    chance: F64(heading.percent(progress)) / 100.0,
  })
}

fn EndSearch.fit_anew(self, heading: Heading, progress: Percent) -> Fit? {
  for start in @survey.restarts {
    if @fit_at(start, heading, progress) is some(fit) { return fit }
  }

  none
}
