// What it means for blocks and edges to be those of a function's instructions. Only claims use
// this.
import ./blocks { Block, Edge }
import ./machine { Function }

// The blocks have each instruction once and in order. A run can only enter a block at its start and
// leave it at its end, so it costs the cycles of all of its instructions.
pub spec fn are_blocks_of(function: Function, blocks: [Block]) -> Bool {
  cover(blocks, function.instructions.size)
    and (every block in blocks { is_straight(function, block.start, block.end, block.cycles) })
    and every label in function.labels {
      any block in blocks { block.start == label.offset }
    }
}

pub spec fn cover(blocks: [Block], size: Int) -> Bool {
  (if blocks.size == 0 {
    size == 0
  } else {
    blocks[0].start == 0 and blocks[blocks.size - 1].end == size
  })
    and (every block in blocks { block.start < block.end <= size })
    and (every index in 1..blocks.size { blocks[index - 1].end == blocks[index].start })
    and every later in 0..blocks.size {
      every earlier in 0..later { blocks[earlier].end <= blocks[later].start }
    }
}

pub spec fn is_straight(function: Function, start: Int, end: Int, cycles: Int) -> Bool {
  0 <= start < end <= function.instructions.size
    and cycles == function.instructions[start..end].sum(each => each.opcode.cycles)
    and every offset in start..end - 1 {
      function.instructions[offset].opcode is not :jump | :branch | :switch | :ret
    }
}

// Whether the instruction at one offset can run just after that at another.
pub spec fn can_follow(function: Function, from: Int, to: Int) -> Bool {
  instruction = function.instructions.get(from) else return false
  (to == from + 1 and instruction.opcode is not :jump | :switch | :ret)
    or any target in instruction.target_offsets { target == to }
}

// Each edge is a way that its block's last instruction can go.
pub spec fn has_only_real_edges(function: Function, blocks: [Block], edges: [Edge]) -> Bool {
  every edge in edges {
    edge.from < blocks.size
      and edge.to < blocks.size
      and can_follow(function, blocks[edge.from].end - 1, blocks[edge.to].start)
  }
}

// Each way that the first `size` blocks' last instructions can go is an edge.
pub spec fn has_every_edge(function: Function, blocks: [Block], edges: [Edge], size: Int) -> Bool {
  size <= blocks.size and every from in 0..size {
    every offset: Int {
      if can_follow(function, blocks[from].end - 1, offset) {
        any edge in edges {
          edge.from == from and edge.to < blocks.size and blocks[edge.to].start == offset
        }
      }
    }
  }
}

// No edge is repeated, since they're in strict order.
pub spec fn are_distinct(edges: [Edge]) -> Bool {
  every later in 0..edges.size {
    every earlier in 0..later {
      edges[earlier].from < edges[later].from
        or (edges[earlier].from == edges[later].from and edges[earlier].to < edges[later].to)
    }
  }
}

// The edges all leave the first `size` blocks, and each of those lists exactly its own.
pub spec fn list_their_edges(blocks: [Block], edges: [Edge], size: Int) -> Bool {
  size <= blocks.size
    and (every index, edge in edges {
      edge.from < size
        and edge.to < blocks.size
        and blocks[edge.from].first_edge <= index < blocks[edge.from].end_edge
    })
    and every from in 0..size {
      blocks[from].first_edge <= blocks[from].end_edge <= edges.size
        and every index in blocks[from].first_edge..blocks[from].end_edge {
          edges[index].from == from
        }
    }
}

pub spec fn ends_with_ret(function: Function, block: Block) -> Bool {
  function.instructions.get(block.end - 1) is some(last) and last.opcode is :ret
}

pub spec fn know_if_reachable(blocks: [Block], edges: [Edge]) -> Bool {
  every index, block in blocks {
    block.is_reachable == has_path(edges, edges.map(_ => true), index)
  }
}

// Whether some path of open edges leads from the entry to a block.
pub spec fn has_path(edges: [Edge], is_open: [Bool], block: Int) -> Bool {
  any steps: Steps { is_reached_in(edges, is_open, block, steps.count) }
}

pub spec data Steps { count: Int }

pub spec fn is_reached_in(edges: [Edge], is_open: [Bool], block: Int, steps: Int) -> Bool {
  if steps <= 0 { return block == 0 }
  any index, edge in edges {
    edge.to == block
      and is_open.get(index) == true
      and is_reached_in(edges, is_open, edge.from, steps - 1)
  }
}

// No open edge leads out of the marked blocks, which include the entry.
pub spec fn is_closed(edges: [Edge], is_open: [Bool], is_marked: [Bool]) -> Bool {
  is_marked.get(0) == true and every index, edge in edges {
    if is_open.get(index) == true and is_marked.get(edge.from) == true {
      is_marked.get(edge.to) == true
    }
  }
}

pub proof fn path_goes_on(edges: [Edge], is_open: [Bool], edge: Int) {
  require 0 <= edge < edges.size,
    is_open.get(edge) == true,
    has_path(edges, is_open, edges[edge].from)
  claim has_path(edges, is_open, edges[edge].to)

  prove every steps: Steps {
    if is_reached_in(edges, is_open, edges[edge].from, steps.count) {
      has_path(edges, is_open, edges[edge].to)
    }
  } by {
    path_of(edges, is_open, edges[edge].to, Steps { count: max(steps.count, 0) + 1 })
  }
}

proof fn path_of(edges: [Edge], is_open: [Bool], block: Int, steps: Steps) {
  require is_reached_in(edges, is_open, block, steps.count)
  claim has_path(edges, is_open, block)
}

pub proof fn paths_stay_inside(edges: [Edge], is_open: [Bool], is_marked: [Bool]) {
  require is_closed(edges, is_open, is_marked)
  claim every block in 0..is_marked.size {
    if has_path(edges, is_open, block) { is_marked[block] }
  }

  prove every steps: Steps {
    every block: Int {
      if is_reached_in(edges, is_open, block, steps.count) { is_marked.get(block) == true }
    }
  } by {
    steps_stay_inside(edges, is_open, is_marked, steps.count)
  }
}

proof fn steps_stay_inside(edges: [Edge], is_open: [Bool], is_marked: [Bool], steps: Int) {
  require is_closed(edges, is_open, is_marked)
  claim every block: Int {
    if is_reached_in(edges, is_open, block, steps) { is_marked.get(block) == true }
  }

  if steps > 0 { steps_stay_inside(edges, is_open, is_marked, steps - 1) }
}
