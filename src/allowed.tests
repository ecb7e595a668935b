// Compares the search with a scan of every chance, in functions that have just two branches.
import random
import ./blocks { Graph }
import ./helpers { Input, Step, generated_function, next_offsets }
import ./likeliest { Hop }
import ./machine { Skid }

// Each branch falls through with one of the chances, in order.
fn score_of_chances(input: Input, graph: Graph, chances: [F64]) -> F64 {
  var hops = List<Hop>(), branch = 0
  for from in 0..input.by_offset.size {
    next = next_offsets(input.function, from)
    for to in next {
      chance = if next.size == 1 {
        1.0
      } else if to == from + 1 {
        chances[branch]
      } else {
        1.0 - chances[branch]
      }

      hops.push(Hop { from, to, chance })
    }

    if next.size > 1 { branch += 1 }
  }

  likeliest.score(input, graph, runs_per_call(input.by_offset.size, hops), hops)
}

// Solves the equations that say that each instruction runs as often as it's reached.
fn runs_per_call(size: Size, hops: [Hop]) -> List<F64> {
  var rows = List.filled(size, List.filled(size + 1, 0.0))
  rows[0][size] = 1.0
  for at in 0..size { rows[at][at] = 1.0 }
  for hop in hops { rows[hop.to][hop.from] -= hop.chance }
  for pivot in 0..size {
    for row in 0..size {
      times = rows[row][pivot] / rows[pivot][pivot]
      if row == pivot or times == 0.0 { continue }
      for column in pivot..=size { rows[row][column] -= times * rows[pivot][column] }
    }
  }

  List.filled_by(size, at => rows[at][size] / rows[at][at])
}

// Returns the highest score and its chance. It scans the log of the odds, and then closes in.
fn highest(score: fn(F64) -> F64) -> (F64, F64) {
  var best = (-F64.infinity(), 0.5), best_odds = 0.0, step = 1.0, reach = 14
  while step > 0.001 {
    middle = best_odds
    for away in -reach..=reach {
      log_odds = middle + step * F64(away)
      chance = 1.0 / (1.0 + (-log_odds).exp())
      tried = score(chance)
      if tried > best.0 { (best, best_odds) = ((tried, chance), log_odds) }
    }

    (step, reach) = (step / 2.0, 1)
  }

  best
}

fn two_branches(edit rng: random.Rng) -> Input {
  loop {
    function = generated_function(List.filled_by(6, _ => match rng.below(8) {
      0 | 1 => Step.add
      2 => Step.div
      3 => Step.call
      4 => Step.ret
      else => Step.branch(rng.below(7))
    }))

    blocks = Graph(function).blocks
    by_offset: List<Size> = function.instructions.map(_ => rng.below(3) * rng.below(12))
    most = rng.below(5)
    if blocks.all(block => block.is_reachable)
        and blocks.count(block => block.is_branch()) == 2
        and by_offset.sum() > 0 {
      return Input {
        function,
        by_offset,
        late_by: Skid { least: rng.below(most + 1), most },
        period: 1,
      }
    }
  }
}

test "the ends are those of a scan, rounded outward" {
  var rng = random.new(each(0..100))
  input = two_branches(edit rng)
  graph = Graph(input.function)
  model = Likelihood(input.function, graph, input.by_offset, input.late_by)
  block = graph.blocks.find_where(each => each.is_branch()) else panic("it has two")
  edge = graph.edges.find_where(each => each.from == block and each.to == block + 1)
    else panic("it falls through")
  way = Way { block, arc: model.circuit.arcs_of(block).ways[edge - graph.blocks[block].first_edge] }

  (top, likeliest_chance) =
    highest(own => highest(other => score_of_chances(input, graph, [own, other])).0)
  var low = (100.0 * likeliest_chance).floor(), high = (100.0 * likeliest_chance).ceil()
  for percent in 1..100 {
    score = highest(other => score_of_chances(input, graph, [F64(percent) / 100.0, other])).0
    if (top - score).exp() <= 7.0 {
      (low, high) = (min(low, F64(percent - 1)), max(high, F64(percent + 1)))
    }
  }

  search = EndSearch(model)
  expect (F64(search.end(way, :low)), F64(search.end(way, :high))) == (low, high)
}
