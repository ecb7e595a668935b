import random
import ./helpers { Step, function_of, generated_function, walked_counts }
import ./timing

// Adjusts samples that weren't late, given for each block.
pub fn adjusted(body: Str, landed: [Size], period: Period = 100) -> Counts {
  graph = Graph(function_of(body))
  shifted = Shifted { blocks: landed.map(count => F64(count)), edges: graph.edges.map(_ => 0.0) }
  counts = final_counts(graph, landed, shifted, period, Counts.zero(graph).blocks)
  expect counts.is_balanced(graph)
  counts
}

// Its blocks take 1, 21, 1 and 2 cycles.
const diamond = "branch r, cheap\ndiv\njump join\ncheap:\nadd\njoin:\nret"

test "costs are allowed for, and counts that agree are left alone" {
  expect adjusted(diamond, [10, 21, 9, 20]) == Counts {
    entries: 1000,
    blocks: [1000, 100, 900, 1000],
    edges: [100, 900, 100, 900],
    exits: [0, 0, 0, 1000],
  }
}

test "a block without samples gets the runs that its neighbors need" {
  // The head and the join have 3 of the 4 cycles on the cheap way, and 30 samples.
  expect adjusted(diamond, [10, 0, 0, 20]).blocks == [750, 0, 750, 750]
}

test "one sample is spread over the whole way through, and isn't dropped" {
  expect adjusted("add\na:\nadd\nb:\nadd\nc:\nret", [0, 1, 0, 0]).blocks == [20, 20, 20, 20]
  expect adjusted("div\na:\nadd\nb:\nret", [0, 1, 0], 1).blocks == [1, 1, 1]
}

test "an endless loop is entered once, and left unfinished" {
  counts = adjusted("mov\ntop:\nload\njump top", [0, 50])
  expect counts == Counts { entries: 1, blocks: [1, 1000], edges: [1, 999], exits: [0, 1] }
}

test "samples before an endless loop give no more unfinished runs than there are samples" {
  // 883 runs of these 10 cycles, with a sample for each, leave 1,170 cycles unaccounted for.
  body = "load\nload\nadd\ntop:\njump top"
  expect adjusted(body, [884, 0], 10_000).exits == [0, 884]
  expect adjusted("add\ntop:\njump top", [8, 0], 23).exits == [0, 8]

  // Each run accounts for 10,010 cycles, so 999,000 would be too few.
  expect adjusted(body, [1_000_000, 0], 10_000).exits == [0, 999_001]
}

test "several endless loops aren't all rounded down" {
  // Each way has 8 samples, which are 7.24 runs of its 84 cycles and a sample. With 7 runs each,
  // 1,696 cycles would be missing, and rounding only allows for 651.
  loops = ["a", "b", "c", "d", "e", "f", "g", "h"].map(
    name => "{name}:\ndiv\ndiv\ndiv\ndiv\n{name}2:\njump {name}2\n"
  )
  var landed: List<Size> = [0]
  for _ in loops { landed.extend([8, 0]) }
  counts = adjusted("switch r, a, b, c, d, e, f, g, h\n{loops.join("")}", landed, 800)
  expect counts.entries * (84 + 800) >= 64 * 800 - (3 + 8 * 81) and counts.entries <= 64
}

test "samples in dead code give it no runs" {
  expect adjusted("ret\ndead:\njump dead", [2, 50]).blocks == [100, 0]
  expect adjusted("ret\ndead:\njump dead", [0, 50]).blocks == [0, 0]
}

test "estimates that agree are the counts, however many samples crossed in their proportions" (
  steps: List<Step>,
  seed: u32,
) {
  var rng = random.new(seed)
  graph = Graph(generated_function(steps))
  for _ in 0..20 {
    period = 10.pow(rng.below(10))
    agreed = walked_counts(graph, period, edit rng)
    crossing_cycles = graph.blocks.map(_ => [0.0, 0.001, 1.0, 7.0, 300.0, 1.0e6][rng.below(6)])
    landed: List<Size> =
      List.filled_by(graph.blocks.size, i => agreed.blocks[i] * graph.blocks[i].cycles / period)
    var shifted = Shifted {
      blocks: landed.map(count => F64(count)),
      edges: graph.edges.map(_ => 0.0),
    }

    for index, edge in graph.edges {
      if graph.blocks[edge.from].is_branch() {
        shifted.edges[index] = F64(agreed.edges[index]) * crossing_cycles[edge.from] / F64(period)
      }
    }

    guess: List<Size> = agreed.blocks.map(runs => rng.below(2 * runs + 2))
    counts = final_counts(graph, landed, shifted, period, guess)
    expect counts.blocks == agreed.blocks
    for index, edge in graph.edges {
      if crossing_cycles[edge.from] > 0.0 { expect counts.edges[index] == agreed.edges[index] }
    }
  }
}

// The only samples fired in the first block, and crossed the edges as given.
fn ways_taken(body: Str, fired: Size, crossed: [F64], guess: [Size]) -> List<Size> {
  graph = Graph(function_of(body))
  var landed = Counts.zero(graph).blocks
  landed[0] = fired
  shifted = Shifted { blocks: landed.map(count => F64(count)), edges: crossed }
  final_counts(graph, landed, shifted, 100, guess).edges
}

test "crossing samples say which way a branch went, even if none fired in its block" {
  // Each way through these takes 24 cycles.
  after_a_label = "div\nhead:\nbranch r, b\nadd\nret\nb:\nadd\nret"
  expect ways_taken(after_a_label, 240, [0.0, 60.0, 180.0], [0, 0, 0, 0]) == [1000, 250, 750]

  after_a_branch = "div\nbranch r, c\nbranch r, b\nret\nb:\nret\nc:\nadd\nret"
  expect ways_taken(after_a_branch, 240, [96.0, 144.0, 24.0, 72.0], [0, 0, 0, 0, 0])
    == [400, 600, 100, 300]

  // This takes 25.
  after_a_join = "div\nbranch r, c\njump join\nc:\nadd\njoin:\nbranch r, b\nret\nb:\nret"
  expect ways_taken(
    after_a_join,
    250,
    [100.0, 150.0, 0.0, 0.0, 50.0, 200.0],
    [1000, 400, 600, 1000, 0, 0],
  ) == [400, 600, 400, 600, 200, 800]
}

test "a guess that's off adds or removes no time" {
  body = "div\nbranch r, c\njump join\nc:\nadd\njoin:\nbranch r, b\nret\nb:\nret"
  guess: List<Size> = [1000, 400, 600, each(500, 2000), 0, 0]
  taken = ways_taken(body, 250, [100.0, 150.0, 0.0, 0.0, 50.0, 200.0], guess)
  expect taken[0] + taken[1] == 1000
}

test "large counts stand for the sampled time, to the run" {
  counts = adjusted("add\na:\nmul\nb:\nret", [5_000_000, 400_000, 600_000], 1_000_000)
  expect counts.blocks == [1_000_000_000_000, 1_000_000_000_000, 1_000_000_000_000]
}

test "scaling to the sampled time keeps each branch's probabilities" (
  steps: List<Step>,
  seed: u32,
) {
  var rng = random.new(seed)
  graph = Graph(generated_function(steps))
  for _ in 0..5 {
    landed: List<Size> = graph.blocks.map(_ => 10_000 + rng.below(1_000_000))
    crossed = graph.edges.map(edge => if graph.blocks[edge.from].is_branch() {
      F64(rng.below(100_000))
    } else {
      0.0
    })

    shifted = Shifted { blocks: landed.map(count => F64(count)), edges: crossed }
    unknown = Counts.zero(graph).blocks
    arcs = weighted_arcs(graph, landed, shifted, 1000, unknown)
    before = closest_counts(graph, landed, shifted, 1000, unknown)

    // With a quarter to four times the samples that its estimates stand for, it has to be scaled,
    // unless unfinished runs account for the difference.
    quarters = [1, 2, 3, 5, 7, 16][rng.below(6)]
    after = timing.solve(graph, arcs, live_samples(graph, landed) * quarters / 4, 1000)
    expect after.is_balanced(graph)
    if graph.blocks.all(block => block.exit != :unfinished) {
      expect (F64(after.blocks.sum()) / F64(before.blocks.sum()) - F64(quarters) / 4.0).abs()
        < 0.001
    }

    for index, edge in graph.edges {
      if before.edges[index] == 0 {
        expect after.edges[index] == 0
        continue
      }

      // Rounding each block can move a run.
      chance = F64(before.edges[index]) / F64(before.blocks[edge.from])
      moved = F64(after.edges[index]) - chance * F64(after.blocks[edge.from])
      expect moved.abs() <= F64(graph.blocks.size)
    }
  }
}

test "scaling keeps the probabilities that the blocks' counts don't settle" {
  // Both a and b can go to c or to d.
  graph = Graph(function_of("branch r, b\nswitch r, c, d\nb:\nswitch r, c, d\nc:\nret\nd:\nret"))
  landed: List<Size> = [100, 120, 180, 80, 120]
  shifted = Shifted {
    blocks: landed.map(count => F64(count)),
    edges: [0.0, 0.0, 10.0, 30.0, 30.0, 30.0],
  }

  arcs = weighted_arcs(graph, landed, shifted, 10, Counts.zero(graph).blocks)
  expect timing.solve(graph, arcs, 600, 10).edges == [400, 600, 100, 300, 300, 300]
  expect timing.solve(graph, arcs, 1800, 10).edges == [1200, 1800, 300, 900, 900, 900]
  expect timing.solve(graph, arcs, 300, 10).edges == [200, 300, 50, 150, 150, 150]
}

test "a run isn't left unfinished in setup code that jumps back to its loop" {
  counts = adjusted("jump setup\nspin:\nadd\njump spin\nsetup:\ndiv\njump spin", [0, 0, 5], 10_000)
  expect counts.blocks == [5, 5, 5] and counts.exits == [0, 5, 0]
}
