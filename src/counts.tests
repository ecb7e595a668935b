import ./helpers { function_of }

// Its edges are from the entry to the loop, around the loop, and from the loop to the return.
fn loop_graph() -> Graph { Graph(function_of("mov\ntop:\nbranch r, top\nret")) }

fn good_counts() -> Counts {
  Counts { entries: 2, blocks: [2, 9, 2], edges: [2, 7, 2], exits: [0, 0, 2] }
}

test "a change to any one count unbalances them" {
  expect good_counts().is_balanced(loop_graph())
  var counts = good_counts()
  index = each(0..3)
  match each(0..4) {
    0 => counts.entries += 1
    1 => counts.blocks[index] += 1
    2 => counts.edges[index] += 1
    else => counts.exits[index] += 1
  }

  expect not counts.is_balanced(loop_graph())
}

test "a run can't end in a block that has no exit" {
  counts = Counts { entries: 1, blocks: [1, 0, 0], edges: [0, 0, 0], exits: [1, 0, 0] }
  expect not counts.is_balanced(loop_graph())
}

test "a loop that runs without being entered is stranded" {
  counts = Counts { entries: 0, blocks: [0, 7, 0], edges: [0, 7, 0], exits: [0, 0, 0] }
  expect counts.is_balanced(loop_graph()) and counts.stranded_blocks(loop_graph()) == [1]
  expect good_counts().stranded_blocks(loop_graph()).is_empty()
}
