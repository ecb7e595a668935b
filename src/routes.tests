import random
import ./helpers { Step, function_of, generated_function }
import ./machine { Skid }
import ./profile { Profile }

test "a loop with a choice in it, worked by hand" {
  graph = Graph(function_of("mov\ntop:\nbranch r, skip\nadd\nskip:\nbranch r, top\nret"))
  counts = Counts {
    entries: 10,
    blocks: [10, 100, 20, 100, 10],
    edges: [10, 20, 80, 20, 90, 10],
    exits: [0, 0, 0, 0, 10],
  }

  routes = hottest(graph, counts, 2)
  expect routes.map(route => "{route.blocks} {route.runs.to_fixed(1)}")
    == ["[1, 3] 64.8", "[1, 2, 3] 16.2"]
  expect routes.all(route => route.back_to == 1)
  expect hottest(graph, counts, 100).size == 8 and hottest(graph, counts, 0).is_empty()
  expect hottest(graph, Counts.zero(graph), 3).is_empty()
}

test "all the routes add up to the counts, and fewer are the best of them" (
  steps: List<Step>,
  seed: u32,
) {
  var rng = random.new(seed)
  function = generated_function(steps.first_items(8))
  landed: List<Size> = function.instructions.map(_ => rng.below(2) * rng.below(50))
  Profile { graph, counts, .. } = Profile(function, landed, Skid { least: 0, most: 2 }, 100)
  all = hottest(graph, counts, 100)

  // A full list may have been cut short.
  if all.size < 100 {
    var edges = graph.edges.map(_ => 0.0), exits = graph.blocks.map(_ => 0.0)
    for route in all {
      var stops = copy route.blocks
      if route.back_to is some(top) {
        stops.push(top)
      } else {
        exits[stops[stops.size - 1]] += route.runs
      }

      for i in 1..stops.size {
        edge = graph.edges.find_where(edge => edge.from == stops[i - 1] and edge.to == stops[i])
          else panic("a route uses a missing edge")
        edges[edge] += route.runs
      }
    }

    for index, runs in edges { expect (runs - F64(counts.edges[index])).abs() < 0.001 }
    for index, runs in exits { expect (runs - F64(counts.exits[index])).abs() < 0.001 }
  }

  for i in 1..all.size { expect all[i - 1].runs >= all[i].runs }
  expect hottest(graph, counts, 2).map(route => route.runs)
    == all.first_items(2).map(route => route.runs)
}
