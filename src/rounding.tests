import random
import ./helpers {
  Step, drawn_input, drawn_multiple, function_of, generated_function, walked_counts,
}
import ./profile { Profile }

test "a half goes up" {
  expect [0, 499, 500, 1499, 1500, 514_014].map(runs => nearest(runs, 1000))
    == [0, 0, 1000, 1000, 2000, 514_000]
  expect [1, 2, 3, 4, 5].map(runs => nearest(runs, 3)) == [0, 3, 3, 3, 6]
}

// The first way goes straight to the join, and the second through a block of its own.
fn join_graph() -> Graph { Graph(function_of("branch r, join\nadd\njoin:\nret")) }

fn join_counts(direct: Size, around: Size) -> Counts {
  all = direct + around
  Counts {
    entries: all,
    blocks: [all, around, all],
    edges: [around, direct, around],
    exits: [0, 0, all],
  }
}

fn rounded_join(direct: Size, around: Size) -> Counts {
  round_counts(join_graph(), join_counts(direct, around), 1000)
}

test "counts that balance at their nearest multiples go there" {
  expect rounded_join(1500, 1400) == join_counts(2000, 1000)
  expect rounded_join(400, 0) == join_counts(0, 0)
}

test "otherwise they move as little as they can in total" {
  expect rounded_join(1400, 1400) == join_counts(2000, 1000)
  expect rounded_join(1200, 1450) == join_counts(1000, 2000)
  expect rounded_join(1260, 1260) == join_counts(1000, 1000)
}

test "as few halves as possible go down" {
  expect rounded_join(1500, 1500) == join_counts(1000, 2000)
}

fn listed(counts: Counts) -> List<Size> {
  counts.blocks + counts.edges + counts.exits + [counts.entries]
}

// Tries both multiples for each edge and exit, which settle the other counts.
fn every_rounding(graph: Graph, exact: Counts, multiple: Multiple) -> List<Counts> {
  var choices: List<List<Size>> = [[]]
  for runs in exact.edges + exact.exits {
    var sides: List<Size> = [runs - runs % multiple]
    if runs % multiple > 0 { sides.push(sides[0] + multiple) }
    choices = choices.flat_map(chosen => sides.map(side => chosen + [side]))
  }

  choices.filter_map(chosen => {
    var counts = Counts {
      entries: 0,
      blocks: [],
      edges: chosen[..graph.edges.size],
      exits: chosen[graph.edges.size..],
    }

    counts.entries = counts.exits.sum()
    for index, block in graph.blocks {
      counts.blocks.push(counts.exits[index] + counts.edges[block.first_edge..block.end_edge].sum())
    }

    if counts.is_balanced(graph) and moves(exact, counts).all(by => by.abs() < multiple) {
      counts
    } else {
      none
    }
  })
}

fn moves(exact: Counts, rounded: Counts) -> List<Int> {
  before = listed(exact)
  after = listed(rounded)
  List.filled_by(before.size, index => after[index] - before[index])
}

// The runs moved in total, and then the halves that went down.
fn distance(exact: Counts, rounded: Counts, multiple: Multiple) -> (Int, Int) {
  all = moves(exact, rounded)
  (all.sum(by => by.abs()), all.count(by => 2 * by == -multiple))
}

// Generated code seldom has many ways that ran, so this has a switch at each step but the last.
fn tangle(size: Size, edit rng: random.Rng) -> Graph {
  steps = List.filled_by(size, at => Step.switch(at + 1, rng.below(size + 1), rng.below(size + 1)))
  Graph(generated_function(steps))
}

test "no rounding that balances is nearer" (seed: u32) {
  var rng = random.new(seed)
  graph = tangle(1 + rng.below(4), edit rng)
  exact = walked_counts(graph, 1, edit rng)
  multiple = each(2, 10, drawn_multiple(edit rng))
  rounded = round_counts(graph, exact, multiple)
  allowed = every_rounding(graph, exact, multiple)
  expect allowed.has(rounded)
  expect distance(exact, rounded, multiple)
    == allowed.map(other => distance(exact, other, multiple)).min()
}

test "any function's counts round to nearby multiples that balance" (steps: List<Step>, seed: u32) {
  set_time_limit(120s)
  var rng = random.new(seed)
  input = drawn_input(steps, seed)
  found = Profile(input.function, input.by_offset, input.late_by, input.period)
  for multiple in [2, 1000, 1_000_000_000, drawn_multiple(edit rng)] {
    rounded = round_counts(found.graph, found.counts, multiple)
    expect rounded.is_balanced(found.graph) and listed(rounded).all(runs => runs % multiple == 0)
    expect moves(found.counts, rounded).all(by => by.abs() < multiple)
  }
}

test "a large switch's rare cases share the multiples that their total needs" {
  names = List.filled_by(300, index => "l{index}")
  cases = names.map(name => "{name}:\nret\n").join("")
  graph = Graph(function_of("switch r, {names.join(", ")}\n{cases}"))

  // They have from 1 to 300 million runs, and 45,150 million between them.
  ways: List<Size> = List.filled_by(300, index => (index + 1) * 1_000_000)
  all = ways.sum()
  exact = Counts { entries: all, blocks: [all] + ways, edges: ways, exits: [0] + ways }
  rounded = round_counts(graph, exact, 1_000_000_000)
  expect rounded.entries == 45_000_000_000
  expect rounded.edges == List.filled(255, 0) + List.filled(45, 1_000_000_000)
}
