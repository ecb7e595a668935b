import random
import ./helpers { Step, function_of, generated_function, walked_counts, zero_counts }
import ./machine { Skid }
import ./profile { Profile }
import ./samples

test "a loop with a choice in it, worked by hand" {
  graph = Graph(function_of("mov\ntop:\nbranch r, skip\nadd\nskip:\nbranch r, top\nret"))
  counts = Counts {
    entries: 10,
    blocks: [10, 100, 20, 100, 10],
    edges: [10, 20, 80, 20, 90, 10],
    exits: [0, 0, 0, 0, 10],
  }

  routes = hottest(graph, counts, 2)
  expect routes.map(route => "{route.blocks} {route.runs.to_fixed(1)}")
    == ["[1, 3] 64.8", "[1, 2, 3] 16.2"]
  expect routes.all(route => route.back_to == 1)
  expect hottest(graph, counts, 100).size == 8 and hottest(graph, counts, 0).is_empty()
  expect hottest(graph, zero_counts(graph), 3).is_empty()
}

test "all the routes add up to the counts, and fewer are the best of them" (
  steps: List<Step>,
  seed: u32,
) {
  var rng = random.new(seed)
  function = generated_function(steps.first_items(8))
  by_offset: List<Size> = function.instructions.map(_ => rng.below(2) * rng.below(50))
  Profile { graph, counts, .. } = Profile(function, by_offset, Skid { least: 0, most: 2 }, 100)
  all = hottest(graph, counts, 100)

  // A full list may have been cut short.
  if all.size < 100 {
    var edges = graph.edges.map(_ => 0.0), exits = graph.blocks.map(_ => 0.0)
    for route in all {
      var stops = copy route.blocks
      if route.back_to is some(top) {
        stops.push(top)
      } else {
        exits[stops[stops.size - 1]] += route.runs
      }

      for i in 1..stops.size {
        edge = graph.edges.find_where(edge => edge.from == stops[i - 1] and edge.to == stops[i])
          else panic("a route uses a missing edge")
        edges[edge] += route.runs
      }
    }

    for index, runs in edges { expect (runs - F64(counts.edges[index])).abs() < 0.001 }
    for index, runs in exits { expect (runs - F64(counts.exits[index])).abs() < 0.001 }
  }

  for i in 1..all.size { expect all[i - 1].runs >= all[i].runs }
  expect hottest(graph, counts, 2).map(route => route.runs)
    == all.first_items(2).map(route => route.runs)
}

test "the routes that end in each way add up to its count, at the largest sizes" (
  steps: List<Step>,
  seed: u32,
) {
  var rng = random.new(seed)
  graph = Graph(generated_function(steps.first_items(8)))
  walked = walked_counts(graph, 1, edit rng)
  var cycles = 1
  for index, block in graph.blocks { cycles += walked.blocks[index] * block.cycles }
  factor = samples.max_cycles / cycles
  counts = Counts {
    entries: walked.entries * factor,
    blocks: walked.blocks.map(runs => runs * factor),
    edges: walked.edges.map(runs => runs * factor),
    exits: walked.exits.map(runs => runs * factor),
  }

  all = hottest(graph, counts, 100)
  if all.size == 100 { return }  // A full list may have been cut short.

  var endings = List<(Size, Size?, Size)>()
  for block, count in counts.exits { endings.push((block, none, count)) }
  for index, edge in graph.edges { endings.push((edge.from, edge.to, counts.edges[index])) }
  for (last, back_to, count) in endings {
    ending = all.filter(route => route.blocks.last() == last and route.back_to == back_to)
    if ending.is_empty() { continue }

    // Each route is printed to the nearest run.
    expect (ending.map(route => route.runs).sum() - F64(count)).abs() < 0.5 * F64(ending.size)
  }
}

test "the likeliest route is found even if its chance is too small for a float" {
  // Each of the 2,000 branches skips its add 3 times in 5.
  var body = "", counts = Counts { entries: 5, blocks: [5], edges: [], exits: [5] }
  for index in 0..2000 {
    body.add("branch r, s{index}\nadd\ns{index}:\n")
    counts.blocks.extend([2, 5])
    counts.edges.extend([2, 3, 2])
    counts.exits.extend([0, 0])
  }

  counts.exits.reverse()
  expect hottest(Graph(function_of("{body}ret")), counts, 2).map(route => route.blocks.size)
    == [2001, 2002]
}
