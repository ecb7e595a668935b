import ./helpers { Step, function_of, generated_function, next_offsets }

fn graph_of(body: Str) -> Graph { Graph(function_of(body)) }

test "a loop, worked by hand" {
  graph = graph_of("mov\ntop:\nagain:\nload\ncall g\nbranch r, again\nret")
  expect graph.blocks.map(block => block.name) == ["@0", "top", "@4"]
  expect graph.blocks.map(block => block.cycles) == [1, 7, 2]
  expect graph.edges.map(edge => (edge.from, edge.to)) == [(0, 1), (1, 1), (1, 2)]
  expect graph.blocks.map(block => block.exit) == [none, none, :returns]
}

test "two ways to the same block are one edge" {
  expect graph_of("branch r, x\nx:\nswitch r, y, y\ny:\nret").edges.size == 2
}

test "dead code is unreachable, and only an endless loop is left unfinished" {
  graph = graph_of("top:\nbranch r, top\nbranch r, out\nspin:\njump spin\nnop\nout:\nret")
  expect graph.blocks.map(block => block.is_reachable) == [true, true, true, false, true]
  expect graph.blocks.map(block => block.exit) == [none, none, :unfinished, none, :returns]
}

test "the entry is a way in, and so is an edge from dead code if that's asked for" {
  graph = graph_of("top:\nbranch r, top\nout:\nret\njump out")
  expect graph.ways_in(with_dead_code: false) == [2, 1, 0]
  expect graph.ways_in(with_dead_code: true) == [2, 2, 0]
}

test "the blocks cover the code, and the edges are exactly its ways on" (steps: List<Step>) {
  function = generated_function(steps)
  graph = Graph(function)
  var covered = 0
  for index, block in graph.blocks {
    expect block.start == covered and block.end > covered
    covered = block.end
    for offset in block.start..block.end - 1 {
      expect next_offsets(function, offset) == [offset + 1]
    }

    edges = graph.edges[block.first_edge..block.end_edge]
    expect edges == graph.edges.filter(edge => edge.from == index)
    expect edges.map(edge => Int(graph.blocks[edge.to].start))
      == next_offsets(function, block.end - 1)
  }

  expect covered == function.instructions.size
}

test "every block can reach an exit" (steps: List<Step>) {
  graph = Graph(generated_function(steps))
  var can_exit = graph.blocks.map(block => block.exit is not none)
  for _ in graph.blocks {
    for edge in graph.edges {
      if can_exit[edge.to] { can_exit[edge.from] = true }
    }
  }

  expect not can_exit.has(false)
}

// The offsets that can run at some time after this one.
fn later_offsets(function: Function, offset: Int) -> Set<Int> {
  var found = Set.of(next_offsets(function, offset))
  loop {
    before = found.size
    found.extend(found.keys().flat_map(at => next_offsets(function, at)))
    if found.size == before { return found }
  }
}

test "a run can only be unfinished in a loop that can never return" (steps: List<Step>) {
  function = generated_function(steps)
  for block in Graph(function).blocks {
    if block.exit != :unfinished { continue }
    later = later_offsets(function, block.end - 1)
    expect later.has(block.start)
    expect later.all(offset => function.instructions[offset].opcode != :ret)
  }
}
