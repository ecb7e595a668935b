import random
import ./blocks { Graph }
import ./helpers { FewSteps, function_of, generated_function, no_skid }
import ./machine { Function, Skid }

fn climber_with_no_skid(function: Function, by_offset: [Size]) -> Climber {
  Climber(Likelihood(function, Graph(function), by_offset, no_skid))
}

test "two ways of equal cost are a coin toss" {
  climber = climber_with_no_skid(function_of("branch r, other\nret\nother:\nret"), [20, 10, 30])
  circuit = climber.model.circuit
  way = Way { block: 0, arc: circuit.arcs_of(0).ways[0] }
  best = climber.peak(climber.floor)
  expect circuit.chance(best.flows, way).is_near(0.25, 1.0e-5)

  chance = each(0.01, 0.2, 0.5, 0.99)
  score = best.score + 10.0 * (chance / 0.25).ln() + 30.0 * ((1.0 - chance) / 0.75).ln()
  pinned =
    climber.reach_score(best.flows, score - 1.0e-4, Pin { way, chance }) else panic("not reached")
  expect circuit.chance(pinned.flows, way).is_near(chance, 1.0e-9)
  expect climber.reach_score(best.flows, score + 1.0e-4, Pin { way, chance }) is none
}

// With no skid, the score is concave.
test "with no skid, every start climbs to the same score" (steps: FewSteps, seed: u32) {
  var rng = random.new(seed)
  function = generated_function(steps)
  var by_offset: List<Size> =
    function.instructions.map(_ => rng.below(2) * rng.below(10.pow(rng.below(10))))
  by_offset[0] += 1
  climber = climber_with_no_skid(function, by_offset)
  score = climber.peak(climber.model.circuit.draw(edit rng)).score
  expect score.is_near(climber.peak(climber.floor).score, 1.0e-3)
}
