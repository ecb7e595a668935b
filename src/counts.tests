import ./helpers { function_of, returning_switch }

// Its edges are from the entry to the loop, around the loop, and from the loop to the return.
fn loop_graph() -> Graph { Graph(function_of("mov\ntop:\nbranch r, top\nret")) }

fn good_counts() -> Counts {
  Counts { entries: 2, blocks: [2, 9, 2], edges: [2, 7, 2], exits: [0, 0, 2] }
}

test "a change to any one count unbalances them" {
  expect good_counts().is_balanced(loop_graph())
  var counts = good_counts()
  index = each(0..3)
  match each(0..4) {
    0 => counts.entries += 1
    1 => counts.blocks[index] += 1
    2 => counts.edges[index] += 1
    else => counts.exits[index] += 1
  }

  expect not counts.is_balanced(loop_graph())
}

test "a run can't end in a block that has no exit" {
  counts = Counts { entries: 1, blocks: [1, 0, 0], edges: [0, 0, 0], exits: [1, 0, 0] }
  expect not counts.is_balanced(loop_graph())
}

test "a loop that runs without being entered is stranded" {
  counts = Counts { entries: 0, blocks: [0, 7, 0], edges: [0, 7, 0], exits: [0, 0, 0] }
  expect counts.is_balanced(loop_graph()) and counts.stranded_blocks(loop_graph()) == [1]
  expect good_counts().stranded_blocks(loop_graph()).is_empty()
}

test "a sampled block has to have run, unless it's dead code" {
  graph = Graph(function_of("branch r, b\nret\nb:\nret\ndead:\nret"))
  counts = Counts { entries: 1, blocks: [1, 1, 0, 0], edges: [1, 0], exits: [0, 1, 0, 0] }
  expect counts.ran_where_sampled(graph, [0, 1, 0, 5])
  expect not counts.ran_where_sampled(graph, [0, 1, 1, 0])
}

test "the time can be off by one run of each block, and no more" {
  // The counts take 15 cycles, and one run of each block takes 4.
  sampled = each(0..30)
  expect good_counts().stand_for_time(loop_graph(), [0, sampled, 0], 1) == (11 <= sampled <= 19)
}

test "a forced run allows for more time, and dead code for none" {
  graph = Graph(function_of("div\ntop:\nbranch r, top\nret\ndead:\ndiv\nret"))
  laps = each(3..200)
  counts = Counts {
    entries: 1,
    blocks: [1, laps, 1, 0],
    edges: [1, laps - 1, 1],
    exits: [0, 0, 1, 0],
  }

  // One run of each block takes 23 cycles, and the one that's live and sampled may force twice
  // that.
  expect counts.stand_for_time(graph, [0, 5, 0, 99], 10) == (50 - 23 <= 22 + laps <= 50 + 3 * 23)
}

test "runs through blocks that have no samples don't pass for forced ones" {
  graph = Graph(function_of("div\n".repeat(100) + returning_switch(20)))

  // Each case runs once, which is forced only if a sample landed in it.
  once: List<Size> = List.filled(20, 1)
  var counts = Counts { entries: 20, blocks: once, edges: once, exits: once }
  counts.blocks.insert(0, 20)
  counts.exits.insert(0, 0)
  sampled_cases = each(1, 2, 20)
  landed: List<Size> = List.filled_by(21, block => Int(1 <= block <= sampled_cases))
  expect counts.stand_for_time(graph, landed, 100) == (sampled_cases == 20)
}

test "unfinished runs account for a sample each, and can't far outnumber them" {
  graph = Graph(function_of("add\ntop:\njump top"))
  runs = each(0, 883, 884, 886, 887, 1000)
  counts = Counts { entries: runs, blocks: [runs, runs], edges: [runs, 0], exits: [0, runs] }
  expect counts.stand_for_time(graph, [884, 0], 10_000) == (884 <= runs <= 886)
}
