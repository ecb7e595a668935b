// Splits a function into basic blocks, and finds the edges between them.
import graph as graphs
import ./machine { Function, Opcode }
import ./shape

// The ways that a run of the function can end in a block.
pub type Exit =
  | returns
  | unfinished  // The block closes an endless loop, which may be running when the sampling stops.

// It has the instructions at the offsets start..end, and is left by the edges first_edge..end_edge.
pub data Block {
  name: Text,
  start: Size,
  end: Size,
  cycles: Size,
  first_edge: Size = 0,
  end_edge: Size = 0,
  exit: Exit? = none,
  is_reachable: Bool = false,
}

pub data Edge { from: Size, to: Size }

// Block 0 is the entry. No two edges join the same blocks, and every block can reach an exit.
pub type Graph { pub readonly blocks: List<Block>, pub readonly edges: List<Edge> }
  claim @blocks.size > 0 and shape.list_their_edges(@blocks, @edges, @blocks.size)
  claim shape.are_distinct(@edges)
  claim every block in @blocks {
    (block.exit == :returns) == (block.first_edge == block.end_edge)
  }

pub fn Block.is_branch(self) -> Bool { @end_edge - @first_edge > 1 }

pub fn Graph.new(function: Function) -> Graph {
  claim shape.are_blocks_of(function, result.blocks)
  claim shape.has_only_real_edges(function, result.blocks, result.edges)
  claim shape.has_every_edge(function, result.blocks, result.edges, result.blocks.size)
  claim shape.know_if_reachable(result.blocks, result.edges)
  claim every block in result.blocks {
    (block.exit == :returns) == shape.ends_with_ret(function, block)
  }

  var graph = join(function, split(function))
  graph.mark_reachable()
  graph.mark_endless_loops()
  graph
}

// A block starts at the entry, at each label, and after each instruction that can go elsewhere.
// A call doesn't end one, since it comes back.
fn split(function: Function) -> List<Block> {
  claim shape.are_blocks_of(function, result) and every block in result { block.exit is none }

  var blocks = List<Block>(), next_label = 0, has_ended = true
  for offset, instruction in function.instructions {
    invariant shape.cover(blocks, offset)

    invariant has_ended
      or (offset > 0
        and function.instructions[offset - 1].opcode is not :jump | :branch | :switch | :ret)
    invariant 0 <= next_label <= function.labels.size
    invariant every at in 0..next_label {
      any each in blocks { each.start == function.labels[at].offset }
    }

    invariant every at in next_label..function.labels.size { function.labels[at].offset >= offset }

    spec first_label = next_label
    var name: Text? = none
    while function.labels.get(next_label) is some(label) and label.offset == offset {
      invariant first_label <= next_label <= function.labels.size
        and (name is none) == (next_label == first_label)

      if name is none { name = label.name }
      next_label += 1
    }

    if has_ended or name is not none {
      address = function.address + offset
      blocks.push(Block { name: name else "@{address}", start: offset, end: offset, cycles: 0 })
    }

    edit block = blocks[blocks.size - 1]
    block.end += 1
    block.cycles += instruction.opcode.cycles
    has_ended = instruction.opcode.control is not :next | :call
  }

  blocks
}

// Adds the edges, and the exits that return.
fn join(function: Function, unjoined: [Block]) -> Graph {
  proved require shape.are_blocks_of(function, unjoined)
  proved require every block in unjoined { block.exit is none }
  claim have_same_code(result.blocks, unjoined)
  claim shape.has_only_real_edges(function, unjoined, result.edges)
  claim shape.has_every_edge(function, unjoined, result.edges, unjoined.size)
  claim every block in result.blocks {
    (block.exit == :returns) == shape.ends_with_ret(function, block)
  }

  var blocks = copy unjoined, edges = List<Edge>()
  for from in 0..blocks.size {
    invariant shape.has_every_edge(function, unjoined, edges, from)

    blocks[from].first_edge = edges.size
    edges.append(next_blocks(function, unjoined, from).map(to => Edge { from, to }))
    blocks[from].end_edge = edges.size
    if function.instructions[blocks[from].end - 1].opcode == Opcode.ret {
      blocks[from].exit = :returns
    }
  }

  Graph { blocks, edges }
}

spec fn have_same_code(some_blocks: [Block], others: [Block]) -> Bool {
  some_blocks.size == others.size and every index, block in some_blocks {
    block.start == others[index].start
      and block.end == others[index].end
      and block.cycles == others[index].cycles
  }
}

// Returns the blocks that can run just after this one, in order.
fn next_blocks(function: Function, blocks: [Block], from: Size) -> List<Size> {
  proved require shape.are_blocks_of(function, blocks) and from < blocks.size
  claim result.is_empty() == shape.ends_with_ret(function, blocks[from])
  claim every later in 0..result.size {
    every earlier in 0..later { result[earlier] < result[later] }
  }

  claim every to in result {
    to < blocks.size and shape.can_follow(function, blocks[from].end - 1, blocks[to].start)
  }

  claim every offset: Int {
    if shape.can_follow(function, blocks[from].end - 1, offset) {
      any to in result { blocks[to].start == offset }
    }
  }

  last = function.instructions[blocks[from].end - 1]
  var targets = last.target_offsets.map(offset => block_at(blocks, offset))
  prove every offset in last.target_offsets {
    any block in blocks { block.start == offset }
  }

  prove every at, to in targets {
    to < blocks.size and blocks[to].start == last.target_offsets[at]
  }

  if last.opcode.can_fall_through() { targets.push(from + 1) }

  prove every offset: Int {
    if shape.can_follow(function, blocks[from].end - 1, offset) {
      any to in targets { blocks[to].start == offset }
    }
  }

  spec unsorted = targets
  targets.sort()
  targets.dedup()
  prove every to in targets { unsorted.has(to) }
  prove every to in unsorted { targets.has(to) }
  targets
}

fn block_at(blocks: [Block], offset: Size) -> Size {
  proved require blocks.size > 0 and shape.cover(blocks, blocks[blocks.size - 1].end)
  claim every index, block in blocks {
    if block.start == offset { result == index }
  }

  blocks.partition_point(block => block.start < offset)
}

fn Graph.mark_reachable(edit self) {
  claim @edges == old @edges and have_same_code(@blocks, old @blocks)
  claim every index, block in @blocks { block.exit == (old @blocks)[index].exit }
  claim shape.know_if_reachable(@blocks, @edges)

  for index, is_reached in @reached(@edges.map(_ => true)) {
    @blocks[index].is_reachable = is_reached
  }
}

// Returns whether each block can be reached from the entry, along the edges that are open.
pub fn Graph.reached(self, is_open: [Bool]) -> List<Bool> {
  require is_open.size == @edges.size
  claim result.size == @blocks.size
  claim every block, is_reached in result { is_reached == shape.has_path(@edges, is_open, block) }

  var is_reached = List.filled(@blocks.size, false), pending: List<Size> = [0]
  is_reached[0] = true
  while pending.pop() is some(from) {
    invariant is_reached[0]
      and every block in pending { block < @blocks.size and is_reached[block] }
    invariant every block, is_marked in is_reached {
      if is_marked { shape.has_path(@edges, is_open, block) }
    }

    // An open edge only leaves the reached blocks from one that's still pending.
    invariant every index, each in @edges {
      if is_open[index] and is_reached[each.from] { is_reached[each.to] or pending.has(each.from) }
    }

    for edge in @blocks[from].first_edge..@blocks[from].end_edge {
      invariant every index, each in @edges {
        if is_open[index] and is_reached[each.from] {
          is_reached[each.to] or pending.has(each.from) or (each.from == from and index >= edge)
        }
      }

      to = @edges[edge].to
      if not is_reached[to] and is_open[edge] {
        proof shape.path_goes_on(@edges, is_open, edge)
        is_reached[to] = true
        pending.push(to)
      }
    }
  }

  proof shape.paths_stay_inside(@edges, is_open, is_reached)
  is_reached
}

// Without an exit, nothing could flow into an endless loop. Every loop has an edge that goes
// backward in the code, so that's where the exits are put. Not every such edge is in a loop.
fn Graph.mark_endless_loops(edit self) {
  claim @edges == old @edges and have_same_code(@blocks, old @blocks)
  claim every index, block in @blocks {
    (block.exit == :returns) == ((old @blocks)[index].exit == :returns)
  }

  claim every index, block in @blocks { block.is_reachable == (old @blocks)[index].is_reachable }

  links = @links()
  can_return = links.ancestors(@blocks.map(block => block.exit == :returns))
  components = links.strongly_connected_components().labels
  for edge in @edges {
    closes_loop = edge.to <= edge.from and components[edge.to] == components[edge.from]
    if closes_loop and not can_return[edge.from] { @blocks[edge.from].exit = :unfinished }
  }
}

// Returns how many ways lead into each block. The function's entry is one of them.
pub fn Graph.ways_in(self, with_dead_code: Bool) -> List<Int> {
  var ways = List.filled(@blocks.size, 0)
  ways[0] = 1
  for edge in @edges {
    if with_dead_code or @blocks[edge.from].is_reachable { ways[edge.to] += 1 }
  }

  ways
}

// Returns just the edges, for the library's searches.
pub fn Graph.links(self) -> graphs.Graph {
  graphs.Graph.of(@blocks, (links, block) => {
    for edge in @edges[block.first_edge..block.end_edge] { links.add(edge.to) }
  })
}
