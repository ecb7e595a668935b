import random
import server/scenarios
import ./helpers { Step, function_of, generated_function, walked_counts, zero_counts }
import ./main { expect_report, never_late }
import ./timing

// Adjusts samples that weren't late, given for each block.
pub fn adjusted(body: Str, landed: [Size], period: Period = 100) -> Counts {
  graph = Graph(function_of(body))
  shifted = Shifted { blocks: landed.map(count => F64(count)), edges: graph.edges.map(_ => 0.0) }
  counts = final_counts(graph, landed, shifted, period, zero_counts(graph).blocks)
  expect counts.is_balanced(graph)
  counts
}

// Its blocks take 1, 21, 1 and 2 cycles.
const diamond = "branch r, cheap\ndiv\njump join\ncheap:\nadd\njoin:\nret"

test "costs are allowed for, and counts that agree are left alone" {
  expect adjusted(diamond, [10, 21, 9, 20]) == Counts {
    entries: 1000,
    blocks: [1000, 100, 900, 1000],
    edges: [100, 900, 100, 900],
    exits: [0, 0, 0, 1000],
  }
}

test "a block without samples gets the runs that its neighbors need" {
  // The head and the join have 3 of the 4 cycles on the cheap way, and 30 samples.
  expect adjusted(diamond, [10, 0, 0, 20]).blocks == [750, 0, 750, 750]
}

test "one sample is spread over the whole way through, and isn't dropped" {
  expect adjusted("add\na:\nadd\nb:\nadd\nc:\nret", [0, 1, 0, 0]).blocks == [20, 20, 20, 20]
  expect adjusted("div\na:\nadd\nb:\nret", [0, 1, 0], 1).blocks == [1, 1, 1]
}

test "an endless loop is entered once, and left unfinished" {
  counts = adjusted("mov\ntop:\nload\njump top", [0, 50])
  expect counts == Counts { entries: 1, blocks: [1, 1000], edges: [1, 999], exits: [0, 1] }
}

test "a run that can never return is unfinished" with scenarios {
  expect_report(
    """
      fn serve
        mov
      top:
        load
        jump top
      """,
    "--period 100 {never_late} --routes 1",
    "1 40\n2 10\n",
    """
      50 samples, one every 100 cycles, landing 0 instructions late

      fn serve: 50 samples (100.0%), 1 entry
        block  cycles  landed  shifted  estimate  count  basis     goes to       times  chance
        @0          1       0      0.0         0      1  inferred  top               1
        top         5      50     50.0     1,000  1,000  sampled   top             999
                                                                   (unfinished)      1

        runs  cycles  likely route (? is inferred)
         998       5  top > (back to top)
      """,
  )
}

test "samples before an endless loop give no more unfinished runs than there are samples" {
  // 883 runs of these 10 cycles, with a sample for each, leave 1,170 cycles unaccounted for.
  body = "load\nload\nadd\ntop:\njump top"
  expect adjusted(body, [884, 0], 10_000).exits == [0, 884]
  expect adjusted("add\ntop:\njump top", [8, 0], 23).exits == [0, 8]

  // Each run accounts for 10,010 cycles, so 999,000 would be too few.
  expect adjusted(body, [1_000_000, 0], 10_000).exits == [0, 999_001]
}

test "several endless loops aren't all rounded down" {
  // Each way has 8 samples, which are 7.24 runs of its 84 cycles and a sample. With 7 runs each,
  // 1,696 cycles would be missing, and rounding only allows for 651.
  loops = ["a", "b", "c", "d", "e", "f", "g", "h"].map(
    name => "{name}:\ndiv\ndiv\ndiv\ndiv\n{name}2:\njump {name}2\n"
  )
  var landed: List<Size> = [0]
  for _ in loops { landed.extend([8, 0]) }
  counts = adjusted("switch r, a, b, c, d, e, f, g, h\n{loops.join("")}", landed, 800)
  expect counts.entries * (84 + 800) >= 64 * 800 - (3 + 8 * 81) and counts.entries <= 64
}

test "samples in dead code give it no runs" {
  expect adjusted("ret\ndead:\njump dead", [2, 50]).blocks == [100, 0]
  expect adjusted("ret\ndead:\njump dead", [0, 50]).blocks == [0, 0]
}

const copy_loop = """
  fn copy
  top:
    load
    add
    add
    add
    add
    add
    branch r, top
  done:
    add
    add
    add
    add
    ret
  """

test "a loop's estimates that agree are its counts" with scenarios {
  expect_report(
    copy_loop,
    "",
    "5 100\n11 6\n",
    """
      106 samples, one every 10,000 cycles, landing 1 to 3 instructions late

      fn copy: 106 samples (100.0%), 10,000 entries
        block  cycles  landed  shifted  estimate    count  basis    goes to    times  chance
        top        10     100    100.0   100,000  100,000  sampled  top       90,000   90.0%
                                                                    done      10,000   10.0%
        done        6       6      6.0    10,000   10,000  sampled  (return)  10,000

          runs  cycles  likely route (? is inferred)
        90,000      10  top > (back to top)
        10,000      16  top > done > (return)
      """,
  )
}

test "samples that crossed a loop's branch as its estimates do change nothing" with scenarios {
  expect_report(
    copy_loop,
    "",
    "0 36\n5 60\n7 4\n11 6\n",
    """
      106 samples, one every 10,000 cycles, landing 1 to 3 instructions late

      fn copy: 106 samples (100.0%), 10,000 entries
        block  cycles  landed  shifted  estimate    count  basis    goes to    times  chance
        top        10      96    100.0   100,000  100,000  sampled  top       90,000   90.0%
                                                                    done      10,000   10.0%
        done        6      10      6.0    10,000   10,000  sampled  (return)  10,000

          runs  cycles  likely route (? is inferred)
        90,000      10  top > (back to top)
        10,000      16  top > done > (return)
      """,
  )
}

const fork = """
  fn fork
    load
    load
    branch r, b
  a:
    load
    ret
  b:
    load
    ret
  """

test "a branch's estimates that agree are its counts" with scenarios {
  expect_report(
    fork,
    "--max-skid 1 --period 100",
    "1 35\n2 35\n3 14\n4 42\n5 6\n6 18\n",
    """
      150 samples, one every 100 cycles, landing 1 instruction late

      fn fork: 150 samples (100.0%), 1,000 entries
        block  cycles  landed  shifted  estimate  count  basis    goes to   times  chance
        @0          9      70     90.0     1,000  1,000  sampled  a           700   70.0%
                                                                  b           300   30.0%
        a           6      56     42.0       700    700  sampled  (return)    700
        b           6      24     18.0       300    300  sampled  (return)    300

        runs  cycles  likely route (? is inferred)
         700      15  @0 > a > (return)
         300      15  @0 > b > (return)
      """,
  )
}

test "fewer samples crossing a branch give the same counts" with scenarios {
  expect_report(
    fork,
    "--max-skid 1 --period 100",
    "1 40\n2 40\n3 7\n4 42\n5 3\n6 18\n",
    """
      150 samples, one every 100 cycles, landing 1 instruction late

      fn fork: 150 samples (100.0%), 1,000 entries
        block  cycles  landed  shifted  estimate  count  basis    goes to   times  chance
        @0          9      80     90.0     1,000  1,000  sampled  a           700   70.0%
                                                                  b           300   30.0%
        a           6      49     42.0       700    700  sampled  (return)    700
        b           6      21     18.0       300    300  sampled  (return)    300

        runs  cycles  likely route (? is inferred)
         700      15  @0 > a > (return)
         300      15  @0 > b > (return)
      """,
  )
}

test "estimates that disagree share the sampled time" with scenarios {
  expect_report(
    fork,
    "--max-skid 1 --period 100",
    "1 40\n2 40\n3 28\n4 42\n5 12\n6 18\n",
    """
      180 samples, one every 100 cycles, landing 1 instruction late

      fn fork: 180 samples (100.0%), 1,200 entries
        block  cycles  landed  shifted  estimate  count  basis    goes to   times  chance
        @0          9      80    120.0     1,333  1,200  sampled  a           840   70.0%
                                                                  b           360   30.0%
        a           6      70     42.0       700    840  sampled  (return)    840
        b           6      30     18.0       300    360  sampled  (return)    360

        runs  cycles  likely route (? is inferred)
         840      15  @0 > a > (return)
         360      15  @0 > b > (return)
      """,
  )
}

const pick = """
  fn pick
    load
    load
    add
    add
    switch r, low, mid, high
  low:
    load
    add
    add
    add
    ret
  mid:
    load
    add
    add
    add
    ret
  high:
    load
    add
    add
    add
    ret
  """

test "a switch's estimates that agree are its counts" with scenarios {
  expect_report(
    pick,
    "--period 1000",
    "3 120\n5 5\n9 45\n10 3\n14 27\n15 2\n19 18\n",
    """
      220 samples, one every 1,000 cycles, landing 1 to 3 instructions late

      fn pick: 220 samples (100.0%), 10,000 entries
        block  cycles  landed  shifted  estimate   count  basis    goes to   times  chance
        @0         13     120    130.0    10,000  10,000  sampled  low       5,000   50.0%
                                                                   mid       3,000   30.0%
                                                                   high      2,000   20.0%
        low         9      50     45.0     5,000   5,000  sampled  (return)  5,000
        mid         9      30     27.0     3,000   3,000  sampled  (return)  3,000
        high        9      20     18.0     2,000   2,000  sampled  (return)  2,000

         runs  cycles  likely route (? is inferred)
        5,000      22  @0 > low > (return)
        3,000      22  @0 > mid > (return)
        2,000      22  @0 > high > (return)
      """,
  )
}

test "estimates that agree are the counts, however many samples crossed in their proportions" (
  steps: List<Step>,
  seed: u32,
) {
  var rng = random.new(seed)
  graph = Graph(generated_function(steps))
  for _ in 0..20 {
    period = 10.pow(rng.below(10))
    agreed = walked_counts(graph, period, edit rng)
    crossing_cycles = graph.blocks.map(_ => [0.0, 0.001, 1.0, 7.0, 300.0, 1.0e6][rng.below(6)])
    landed: List<Size> =
      List.filled_by(graph.blocks.size, i => agreed.blocks[i] * graph.blocks[i].cycles / period)
    var shifted = Shifted {
      blocks: landed.map(count => F64(count)),
      edges: graph.edges.map(_ => 0.0),
    }

    for index, edge in graph.edges {
      if graph.blocks[edge.from].is_branch() {
        shifted.edges[index] = F64(agreed.edges[index]) * crossing_cycles[edge.from] / F64(period)
      }
    }

    guess: List<Size> = agreed.blocks.map(runs => rng.below(2 * runs + 2))
    counts = final_counts(graph, landed, shifted, period, guess)
    expect counts.blocks == agreed.blocks
    for index, edge in graph.edges {
      if crossing_cycles[edge.from] > 0.0 { expect counts.edges[index] == agreed.edges[index] }
    }
  }
}

const bare_branch = """
  fn test
    branch r, b
  a:
    add
    ret
  b:
    add
    ret
  """

test "samples that crossed a branch say which way it went, and add no time" with scenarios {
  expect_report(
    bare_branch,
    "--max-skid 1 --period 10",
    "1 10\n3 30\n",
    """
      40 samples, one every 10 cycles, landing 1 instruction late

      fn test: 40 samples (100.0%), 100 entries
        block  cycles  landed  shifted  estimate  count  basis     goes to   times  chance
        @0          1       0     40.0       400    100  inferred  a            25   25.0%
                                                                   b            75   75.0%
        a           3      10      0.0         0     25  sampled   (return)     25
        b           3      30      0.0         0     75  sampled   (return)     75

        runs  cycles  likely route (? is inferred)
          75       4  @0? > b > (return)
          25       4  @0? > a > (return)
      """,
  )
}

// The only samples fired in the first block, and crossed the edges as given.
fn ways_taken(body: Str, fired: Size, crossed: [F64], guess: [Size]) -> List<Size> {
  graph = Graph(function_of(body))
  var landed = zero_counts(graph).blocks
  landed[0] = fired
  shifted = Shifted { blocks: landed.map(count => F64(count)), edges: crossed }
  final_counts(graph, landed, shifted, 100, guess).edges
}

test "crossing samples say which way a branch went, even if none fired in its block" {
  // Each way through these takes 24 cycles.
  after_a_label = "div\nhead:\nbranch r, b\nadd\nret\nb:\nadd\nret"
  expect ways_taken(after_a_label, 240, [0.0, 60.0, 180.0], [0, 0, 0, 0]) == [1000, 250, 750]

  after_a_branch = "div\nbranch r, c\nbranch r, b\nret\nb:\nret\nc:\nadd\nret"
  expect ways_taken(after_a_branch, 240, [96.0, 144.0, 24.0, 72.0], [0, 0, 0, 0, 0])
    == [400, 600, 100, 300]

  // This takes 25.
  after_a_join = "div\nbranch r, c\njump join\nc:\nadd\njoin:\nbranch r, b\nret\nb:\nret"
  expect ways_taken(
    after_a_join,
    250,
    [100.0, 150.0, 0.0, 0.0, 50.0, 200.0],
    [1000, 400, 600, 1000, 0, 0],
  ) == [400, 600, 400, 600, 200, 800]
}

test "a guess that's off adds or removes no time" {
  body = "div\nbranch r, c\njump join\nc:\nadd\njoin:\nbranch r, b\nret\nb:\nret"
  guess: List<Size> = [1000, 400, 600, each(500, 2000), 0, 0]
  taken = ways_taken(body, 250, [100.0, 150.0, 0.0, 0.0, 50.0, 200.0], guess)
  expect taken[0] + taken[1] == 1000
}

test "large counts stand for the sampled time, to the run" {
  counts = adjusted("add\na:\nmul\nb:\nret", [5_000_000, 400_000, 600_000], 1_000_000)
  expect counts.blocks == [1_000_000_000_000, 1_000_000_000_000, 1_000_000_000_000]
}

test "scaling to the sampled time keeps each branch's probabilities" (
  steps: List<Step>,
  seed: u32,
) {
  var rng = random.new(seed)
  graph = Graph(generated_function(steps))
  for _ in 0..5 {
    landed: List<Size> = graph.blocks.map(_ => 10_000 + rng.below(1_000_000))
    crossed = graph.edges.map(edge => if graph.blocks[edge.from].is_branch() {
      F64(rng.below(100_000))
    } else {
      0.0
    })

    shifted = Shifted { blocks: landed.map(count => F64(count)), edges: crossed }
    unknown = zero_counts(graph).blocks
    arcs = weighted_arcs(graph, landed, shifted, 1000, unknown)
    before = closest_counts(graph, landed, shifted, 1000, unknown)

    // With a quarter to four times the samples that its estimates stand for, it has to be scaled,
    // unless unfinished runs account for the difference.
    quarters = [1, 2, 3, 5, 7, 16][rng.below(6)]
    after = timing.solve(graph, arcs, live_samples(graph, landed) * quarters / 4, 1000)
    expect after.is_balanced(graph)
    if graph.blocks.all(block => block.exit != :unfinished) {
      expect (F64(after.blocks.sum()) / F64(before.blocks.sum()) - F64(quarters) / 4.0).abs()
        < 0.001
    }

    for index, edge in graph.edges {
      if before.edges[index] == 0 {
        expect after.edges[index] == 0
        continue
      }

      // Rounding each block can move a run.
      chance = F64(before.edges[index]) / F64(before.blocks[edge.from])
      moved = F64(after.edges[index]) - chance * F64(after.blocks[edge.from])
      expect moved.abs() <= F64(graph.blocks.size)
    }
  }
}

test "scaling keeps the probabilities that the blocks' counts don't settle" {
  // Both a and b can go to c or to d.
  graph = Graph(function_of("branch r, b\nswitch r, c, d\nb:\nswitch r, c, d\nc:\nret\nd:\nret"))
  landed: List<Size> = [100, 120, 180, 80, 120]
  shifted = Shifted {
    blocks: landed.map(count => F64(count)),
    edges: [0.0, 0.0, 10.0, 30.0, 30.0, 30.0],
  }

  arcs = weighted_arcs(graph, landed, shifted, 10, zero_counts(graph).blocks)
  expect timing.solve(graph, arcs, 600, 10).edges == [400, 600, 100, 300, 300, 300]
  expect timing.solve(graph, arcs, 1800, 10).edges == [1200, 1800, 300, 900, 900, 900]
  expect timing.solve(graph, arcs, 300, 10).edges == [200, 300, 50, 150, 150, 150]
}

test "a run isn't left unfinished in setup code that jumps back to its loop" {
  counts = adjusted("jump setup\nspin:\nadd\njump spin\nsetup:\ndiv\njump spin", [0, 0, 5], 10_000)
  expect counts.blocks == [5, 5, 5] and counts.exits == [0, 5, 0]
}
