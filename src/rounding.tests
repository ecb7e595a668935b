import random
import server/scenarios
import ./helpers {
  Step, cached, drawn_input, drawn_multiple, four_functions, function_of, generated_function,
  returning_switch, walked_counts,
}
import ./main { expect_report, never_late }
import ./profile { Profile }

test "a half goes up" {
  expect [0, 499, 500, 1499, 1500, 514_014].map(runs => nearest(runs, 1000))
    == [0, 0, 1000, 1000, 2000, 514_000]
  expect [1, 2, 3, 4, 5].map(runs => nearest(runs, 3)) == [0, 3, 3, 3, 6]
}

// The first way goes straight to the join, and the second through a block of its own.
fn join_graph() -> Graph { Graph(function_of("branch r, join\nadd\njoin:\nret")) }

fn join_counts(direct: Size, around: Size) -> Counts {
  all = direct + around
  Counts {
    entries: all,
    blocks: [all, around, all],
    edges: [around, direct, around],
    exits: [0, 0, all],
  }
}

fn rounded_join(direct: Size, around: Size) -> Counts {
  round_counts(join_graph(), join_counts(direct, around), 1000)
}

test "counts that balance at their nearest multiples go there" {
  expect rounded_join(1500, 1400) == join_counts(2000, 1000)
  expect rounded_join(400, 0) == join_counts(0, 0)
}

test "otherwise they move as little as they can in total" {
  expect rounded_join(1400, 1400) == join_counts(2000, 1000)
  expect rounded_join(1200, 1450) == join_counts(1000, 2000)
  expect rounded_join(1260, 1260) == join_counts(1000, 1000)
}

test "as few halves as possible go down" {
  expect rounded_join(1500, 1500) == join_counts(1000, 2000)
}

fn listed(counts: Counts) -> List<Size> {
  counts.blocks + counts.edges + counts.exits + [counts.entries]
}

// Tries both multiples for each edge and exit, which settle the other counts.
fn every_rounding(graph: Graph, exact: Counts, multiple: Multiple) -> List<Counts> {
  var choices: List<List<Size>> = [[]]
  for runs in exact.edges + exact.exits {
    var sides: List<Size> = [runs - runs % multiple]
    if runs % multiple > 0 { sides.push(sides[0] + multiple) }
    choices = choices.flat_map(chosen => sides.map(side => chosen + [side]))
  }

  choices.filter_map(chosen => {
    var counts = Counts {
      entries: 0,
      blocks: [],
      edges: chosen[..graph.edges.size],
      exits: chosen[graph.edges.size..],
    }

    counts.entries = counts.exits.sum()
    for index, block in graph.blocks {
      counts.blocks.push(counts.exits[index] + counts.edges[block.first_edge..block.end_edge].sum())
    }

    if counts.is_balanced(graph) and moves(exact, counts).all(by => by.abs() < multiple) {
      counts
    } else {
      none
    }
  })
}

fn moves(exact: Counts, rounded: Counts) -> List<Int> {
  before = listed(exact)
  after = listed(rounded)
  List.filled_by(before.size, index => after[index] - before[index])
}

// The runs moved in total, and then the halves that went down.
fn distance(exact: Counts, rounded: Counts, multiple: Multiple) -> (Int, Int) {
  all = moves(exact, rounded)
  (all.sum(by => by.abs()), all.count(by => 2 * by == -multiple))
}

// Generated code seldom has many ways that ran, so this has a switch at each step but the last.
fn chain_of_switches(size: Size, edit rng: random.Rng) -> Graph {
  steps = List.filled_by(size, at => Step.switch(at + 1, rng.below(size + 1), rng.below(size + 1)))
  Graph(generated_function(steps))
}

test "no rounding that balances is nearer" (seed: u32) {
  var rng = random.new(seed)
  graph = chain_of_switches(1 + rng.below(4), edit rng)
  exact = walked_counts(graph, 1, edit rng)
  multiple = each(2, 10, drawn_multiple(edit rng))
  rounded = round_counts(graph, exact, multiple)
  allowed = every_rounding(graph, exact, multiple)
  expect allowed.has(rounded)
  expect distance(exact, rounded, multiple)
    == allowed.map(other => distance(exact, other, multiple)).min()
}

test "any function's counts round to nearby multiples that balance" (steps: List<Step>, seed: u32) {
  set_time_limit(120s)
  var rng = random.new(seed)
  input = drawn_input(steps, seed)
  found = Profile(input.function, input.by_offset, input.late_by, input.period)
  for multiple in [2, 1000, 1_000_000_000, drawn_multiple(edit rng)] {
    rounded = round_counts(found.graph, found.counts, multiple)
    expect rounded.is_balanced(found.graph) and listed(rounded).all(runs => runs % multiple == 0)
    expect moves(found.counts, rounded).all(by => by.abs() < multiple)
  }
}

test "a large switch's rare cases share the multiples that their total needs" {
  graph = Graph(function_of(returning_switch(300)))

  // They have from 1 to 300 million runs, and 45,150 million between them.
  ways: List<Size> = List.filled_by(300, index => (index + 1) * 1_000_000)
  all = ways.sum()
  exact = Counts { entries: all, blocks: [all] + ways, edges: ways, exits: [0] + ways }
  rounded = round_counts(graph, exact, 1_000_000_000)
  expect rounded.entries == 45_000_000_000
  expect rounded.edges == List.filled(255, 0) + List.filled(45, 1_000_000_000)
}

test "--round prints runs as their nearest multiples" with scenarios {
  expect_report(
    cached("lookup"),
    "--period 1237 {never_late} --round 1000",
    "0 50\n2 10\n4 50\n",
    """
      110 samples, one every 1,237 cycles, landing 0 instructions late
      rounded: runs to multiples of 1,000

      fn lookup: 110 samples (100.0%), 12,000 entries
        block  cycles  landed  shifted  estimate   count  basis    goes to    times  chance
        @0          5      50     50.0    12,000  12,000  sampled  miss       2,000   20.0%
                                                                   hit       10,000   80.0%
        miss        5      10     10.0     2,000   2,000  sampled  hit        2,000
        hit         5      50     50.0    12,000  12,000  sampled  (return)  12,000

          runs  cycles  likely route (? is inferred)
        10,000      10  @0 > hit > (return)
         2,000      15  @0 > miss > hit > (return)
      """,
  )
}

test "a half goes up, and runs that come down to 0 are less than the multiple" with scenarios {
  expect_report(
    four_functions,
    "--period 100 {never_late} --round 1000",
    "0 50\n1 10\n2 9\n40 31\n",
    """
      100 samples, one every 100 cycles, landing 0 instructions late
      left out: 31 samples outside the code
      rounded: runs to multiples of 1,000

      fn a: 50 samples (50.0%), 3,000 entries
        block  cycles  landed  shifted  estimate  count  basis    goes to   times  chance
        @0          2      50     50.0     3,000  3,000  sampled  (return)  3,000

         runs  cycles  likely route (? is inferred)
        3,000       2  @0 > (return)

      fn b: 10 samples (10.0%), 1,000 entries
        block  cycles  landed  shifted  estimate  count  basis    goes to   times  chance
        @1          2      10     10.0     1,000  1,000  sampled  (return)  1,000

         runs  cycles  likely route (? is inferred)
        1,000       2  @1 > (return)

      fn c: 9 samples (9.0%), <1,000 entries
        block  cycles  landed  shifted  estimate   count  basis    goes to    times  chance
        @2          2       9      9.0    <1,000  <1,000  sampled  (return)  <1,000

          runs  cycles  likely route (? is inferred)
        <1,000       2  @2 > (return)

      fn d: no samples
      """,
  )
}

test "a 0 stays 0 when it's rounded" with scenarios {
  expect_report(
    "{cached("check")}dead:\nret\n",
    "{never_late} --round 5000",
    "0 7\n4 7\n",
    """
      14 samples, one every 10,000 cycles, landing 0 instructions late
      rounded: runs to multiples of 5,000

      fn check: 14 samples (100.0%), 15,000 entries
        block  cycles  landed  shifted  estimate   count  basis        goes to    times  chance
        @0          5       7      7.0    15,000  15,000  sampled      miss           0    0.0%
                                                                       hit       15,000  100.0%
        miss        5       0      0.0         0       0  inferred     hit            0
        hit         5       7      7.0    15,000  15,000  sampled      (return)  15,000
        dead        2       0      0.0         0       0  unreachable  (return)       0

          runs  cycles  likely route (? is inferred)
        15,000      10  @0 > hit > (return)
      """,
  )
}

test "rounded counts balance where their nearest multiples wouldn't" with scenarios {
  expect_report(
    cached("lookup"),
    "--period 100 {never_late} --round 1000",
    "0 140\n2 70\n4 140\n",
    """
      350 samples, one every 100 cycles, landing 0 instructions late
      rounded: runs to multiples of 1,000

      fn lookup: 350 samples (100.0%), 3,000 entries
        block  cycles  landed  shifted  estimate  count  basis    goes to   times  chance
        @0          5     140    140.0     3,000  3,000  sampled  miss      1,000   50.0%
                                                                  hit       2,000   50.0%
        miss        5      70     70.0     1,000  1,000  sampled  hit       1,000
        hit         5     140    140.0     3,000  3,000  sampled  (return)  3,000

         runs  cycles  likely route (? is inferred)
        1,000      15  @0 > miss > hit > (return)
        1,000      10  @0 > hit > (return)
      """,
  )
}

test "a multiple of 1 only adds its line" with scenarios {
  expect_report(
    """
      fn once
        ret
      """,
    "--period 1 {never_late} --round 1",
    "0 2\n",
    """
      2 samples, one every 1 cycle, landing 0 instructions late
      rounded: runs to multiples of 1

      fn once: 2 samples (100.0%), 1 entry
        block  cycles  landed  shifted  estimate  count  basis    goes to   times  chance
        @0          2       2      2.0         1      1  sampled  (return)      1

        runs  cycles  likely route (? is inferred)
           1       2  @0 > (return)
      """,
  )
}

test "the largest multiple leaves the chances, ranges and marks" with scenarios {
  expect_report(
    cached("thin"),
    "--period 100 {never_late} --ranges --round 1000000000",
    "0 4\n2 1\n4 4\n",
    """
      9 samples, one every 100 cycles, landing 0 instructions late
      rounded: runs to multiples of 1,000,000,000

      fn thin: 9 samples (100.0%), <1,000,000,000 entries
        undecided: 1 of 1 branch
        block  cycles  landed  shifted        estimate           count  basis    goes to            times  chance   range
        @0          5       4      4.0  <1,000,000,000  <1,000,000,000  sampled  miss      <1,000,000,000   25.0%  1-100%
                                                                                 hit       <1,000,000,000   75.0%   0-99%
        miss        5       1      1.0  <1,000,000,000  <1,000,000,000  sampled  hit       <1,000,000,000
        hit         5       4      4.0  <1,000,000,000  <1,000,000,000  sampled  (return)  <1,000,000,000

                  runs  cycles  likely route (? is inferred, ~ is undecided)
        <1,000,000,000      10  @0 ~ hit > (return)
        <1,000,000,000      15  @0 ~ miss > hit > (return)
      """,
  )
}

test "--round works with --ranges and --top" with scenarios {
  expect_report(
    cached("thin") + cached("thick"),
    "--period 100 {never_late} --ranges --top 1 --round 500",
    "0 4\n2 1\n4 4\n6 320\n8 80\n10 320\n",
    """
      729 samples, one every 100 cycles, landing 0 instructions late
      rounded: runs to multiples of 500

      fn thick: 720 samples (98.8%), 6,500 entries
        block  cycles  landed  shifted  estimate  count  basis    goes to   times  chance   range
        @6          5     320    320.0     6,500  6,500  sampled  miss      1,500   25.0%  19-32%
                                                                  hit       5,000   75.0%  68-81%
        miss        5      80     80.0     1,500  1,500  sampled  hit       1,500
        hit         5     320    320.0     6,500  6,500  sampled  (return)  6,500

         runs  cycles  likely route (? is inferred, ~ is undecided)
        5,000      10  @6 > hit > (return)
        1,500      15  @6 > miss > hit > (return)

      not shown: 1 function with 9 samples
      """,
  )
}

test "--round rounds the counts that the search found" with scenarios {
  expect_report(
    """
      fn f
        load r
        branch r, done
      spin:
        sub r
        branch r, spin
      done:
        load r
        ret
      """,
    "--period 100 --routes 2 --round 10000",
    "1 400000\n2 160000\n3 165000\n4 490000\n5 2385000\n",
    """
      3,600,000 samples, one every 100 cycles, landing 1 to 3 instructions late
      rounded: runs to multiples of 10,000

      fn f: 3,600,000 samples (100.0%), 30,000,000 entries
        block  cycles     landed    shifted    estimate       count  basis    goes to        times  chance
        @0          5    400,000  1500000.0  30,000,000  30,000,000  sampled  spin       1,500,000    5.0%
                                                                              done      28,500,000   95.0%
        spin        2    325,000   300000.0  15,000,000  15,000,000  sampled  spin      13,500,000   90.0%
                                                                              done       1,500,000   10.0%
        done        6  2,875,000  1800000.0  30,000,000  30,000,000  sampled  (return)  30,000,000

              runs  cycles  likely route (? is inferred)
        28,500,000      11  @0 > done > (return)
        12,150,000       2  spin > (back to spin)
      """,
  )
}
