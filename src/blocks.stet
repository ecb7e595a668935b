// Splits a function into basic blocks, and finds the edges between them.
import ./machine { Function, Opcode }

// The ways that a run of the function can end in a block.
pub type Exit =
  | returns
  | unfinished  // The block closes an endless loop, which may be running when the sampling stops.

// It has the instructions at the offsets start..end, and is left by the edges first_edge..end_edge.
pub data Block {
  name: Text,
  start: Size,
  end: Size,
  cycles: Size,
  first_edge: Size = 0,
  end_edge: Size = 0,
  exit: Exit? = none,
  is_reachable: Bool = false,
}

pub data Edge { from: Size, to: Size }

// Block 0 is the entry. No two edges join the same blocks, and every block can reach an exit.
pub data Graph { blocks: List<Block>, edges: List<Edge> }

pub fn Block.is_branch(self) -> Bool { @end_edge - @first_edge > 1 }

pub fn Graph.new(function: Function) -> Graph {
  var graph = Graph { blocks: split(function), edges: [] }
  graph.add_edges(function)
  graph.mark_reachable()
  graph.mark_endless_loops()
  graph
}

// A block starts at the entry, at each label, and after each instruction that can go elsewhere.
// A call doesn't end one, since it comes back.
fn split(function: Function) -> List<Block> {
  var blocks = List<Block>(), next_label = 0, has_ended = true
  for offset, instruction in function.instructions {
    var name: Text? = none
    while function.labels.get(next_label) is some(label) and label.offset == offset {
      if name is none { name = label.name }
      next_label += 1
    }

    if has_ended or name is not none {
      address = function.address + offset
      blocks.push(Block { name: name else "@{address}", start: offset, end: offset, cycles: 0 })
    }

    edit block = blocks[blocks.size - 1]
    block.end += 1
    block.cycles += instruction.opcode.cycles
    has_ended = instruction.opcode.control is not :next | :call
  }

  blocks
}

fn Graph.add_edges(edit self, function: Function) {
  for from in 0..@blocks.size {
    last = function.instructions[@blocks[from].end - 1]
    var targets = last.target_offsets.map(offset => @blocks.partition_point(b => b.start < offset))
    if last.opcode.can_fall_through() { targets.push(from + 1) }
    targets.sort()
    targets.dedup()

    @blocks[from].first_edge = @edges.size
    for to in targets { @edges.push(Edge { from, to }) }
    @blocks[from].end_edge = @edges.size
    if last.opcode == Opcode.ret { @blocks[from].exit = :returns }
  }
}

fn Graph.mark_reachable(edit self) {
  for index, is_reached in @reached(_ => true) { @blocks[index].is_reachable = is_reached }
}

// Returns whether each block can be reached from the entry, along the edges that are open.
pub fn Graph.reached(self, is_open: fn(Int) -> Bool) -> List<Bool> {
  var is_reached = List.filled(@blocks.size, false), pending: List<Size> = [0]
  is_reached[0] = true
  while pending.pop() is some(from) {
    for edge in @blocks[from].first_edge..@blocks[from].end_edge {
      to = @edges[edge].to
      if not is_reached[to] and is_open(edge) {
        is_reached[to] = true
        pending.push(to)
      }
    }
  }

  is_reached
}

// Without an exit, nothing could flow into an endless loop. Every loop has an edge that goes
// backward in the code, so that's where the exits are put.
fn Graph.mark_endless_loops(edit self) {
  var sources = List.filled(@blocks.size, List<Size>())
  for edge in @edges { sources[edge.to].push(edge.from) }

  var can_return = @blocks.map(block => block.exit == :returns), pending = List<Size>()
  for index, returns in can_return {
    if returns { pending.push(index) }
  }

  while pending.pop() is some(to) {
    for from in sources[to] {
      if not can_return[from] {
        can_return[from] = true
        pending.push(from)
      }
    }
  }

  for edge in @edges {
    if edge.to <= edge.from and not can_return[edge.from] { @blocks[edge.from].exit = :unfinished }
  }
}
