import ./helpers { function_of }

// Adjusts samples that weren't late, given for each block.
fn adjusted(body: Str, landed: [Size], period: Period = 100) -> Counts {
  graph = Graph(function_of(body))
  shifted = Shifted {
    blocks: List.filled_by(landed.size, i => Evidence {
      samples: F64(landed[i]),
      cycles: F64(graph.blocks[i].cycles),
    }),
    edges: graph.edges.map(_ => Evidence {}),
  }

  counts = Network(graph, landed, shifted, period).solve_connected(graph)
  expect counts.is_balanced(graph)
  counts
}

// Its blocks take 1, 21, 1 and 2 cycles.
const diamond = "branch r, cheap\ndiv\njump join\ncheap:\nadd\njoin:\nret"

test "costs are allowed for, and counts that agree are left alone" {
  expect adjusted(diamond, [10, 21, 9, 20]) == Counts {
    entries: 1000,
    blocks: [1000, 100, 900, 1000],
    edges: [100, 900, 100, 900],
    exits: [0, 0, 0, 1000],
  }
}

test "a block without samples gets the runs that its neighbors need" {
  // The head and the join have 3 of the 4 cycles on the cheap way, and 30 samples.
  expect adjusted(diamond, [10, 0, 0, 20]).blocks == [750, 0, 750, 750]
}

test "one sample is spread over the whole way through, and isn't dropped" {
  expect adjusted("add\na:\nadd\nb:\nadd\nc:\nret", [0, 1, 0, 0]).blocks == [20, 20, 20, 20]
  expect adjusted("div\na:\nadd\nb:\nret", [0, 1, 0], 1).blocks == [1, 1, 1]
}

test "a sampled loop is entered once, by the cheaper way" {
  body = "branch r, cheap\ndiv\njump top\ncheap:\nadd\ntop:\nbranch r, top\nret"
  expect adjusted(body, [0, 0, 0, 50, 0]).blocks == [1, 0, 1, 5000, 1]
}

test "an endless loop is entered once, and left unfinished" {
  counts = adjusted("mov\ntop:\nload\njump top", [0, 50])
  expect counts == Counts { entries: 1, blocks: [1, 1000], edges: [1, 999], exits: [0, 1] }
}

test "samples in dead code give it no runs" {
  expect adjusted("ret\ndead:\njump dead", [2, 50]).blocks == [100, 0]
  expect adjusted("ret\ndead:\njump dead", [0, 50]).blocks == [0, 0]
}
