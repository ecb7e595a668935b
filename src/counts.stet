// A function's counts, and the rules that they have to follow.
import ./blocks { Edge, Graph }
import ./samples { Period }
import ./shape

// There's one count for each block and edge of the graph, so none can be on a missing branch.
// `exits` has the runs of the function that ended in each block.
pub data Counts { entries: Size, blocks: List<Size>, edges: List<Size>, exits: List<Size> }

pub fn Counts.cycles(self, graph: Graph) -> Int {
  var cycles = 0
  for index, block in graph.blocks { cycles += @blocks[index] * block.cycles }
  cycles
}

pub fn whole_runs(runs: F64) -> Size {
  runs.round().to_int(low: 0) else panic("the sampled time fits in an Int")
}

// A guess at the runs of each block and edge. It needn't balance.
pub data Guess { blocks: List<Size>, edges: List<Size> }

// With this guess, each way is as likely as the others.
pub fn Guess.zero(graph: Graph) -> Guess {
  Guess { blocks: List.filled(graph.blocks.size, 0), edges: List.filled(graph.edges.size, 0) }
}

pub fn Counts.into_guess(take self) -> Guess { Guess { blocks: take @blocks, edges: take @edges } }

// Each block's count is both what flows into it and what flows out, and runs only end at exits.
pub spec fn flow_is_conserved(graph: Graph, counts: Counts) -> Bool {
  counts.blocks.size == graph.blocks.size
    and counts.exits.size == graph.blocks.size
    and counts.edges.size == graph.edges.size
    and every block in 0..graph.blocks.size {
      counts.blocks[block]
          == (if block == 0 { counts.entries } else { 0 })
            + inflow(graph.edges, counts.edges, graph.edges.size, block)
        and counts.blocks[block]
          == counts.exits[block] + outflow(graph.edges, counts.edges, graph.edges.size, block)
        and (counts.exits[block] == 0 or graph.blocks[block].exit is not none)
    }
}

// These add up the first `size` edges.
pub spec fn inflow(edges: [Edge], counts: [Size], size: Int, block: Int) -> Int {
  if size <= 0 or size > edges.size or size > counts.size { return 0 }
  inflow(edges, counts, size - 1, block)
    + if edges[size - 1].to == block { counts[size - 1] } else { 0 }
}

pub spec fn outflow(edges: [Edge], counts: [Size], size: Int, block: Int) -> Int {
  if size <= 0 or size > edges.size or size > counts.size { return 0 }
  outflow(edges, counts, size - 1, block)
    + if edges[size - 1].from == block { counts[size - 1] } else { 0 }
}

pub fn Counts.is_balanced(self, graph: Graph) -> Bool {
  claim result == flow_is_conserved(graph, self)

  size = graph.blocks.size
  if @blocks.size != size or @exits.size != size or @edges.size != graph.edges.size { return false }

  var inflows = List.filled(size, 0), outflows = List.filled(size, 0)
  for index, edge in graph.edges {
    invariant every block in 0..size { inflows[block] == inflow(graph.edges, @edges, index, block) }
    invariant every block in 0..size {
      outflows[block] == outflow(graph.edges, @edges, index, block)
    }

    inflows[edge.to] += @edges[index]
    outflows[edge.from] += @edges[index]
  }

  for index, block in graph.blocks {
    if inflows[index] + (if index == 0 { @entries } else { 0 }) != @blocks[index] { return false }
    if outflows[index] + @exits[index] != @blocks[index] { return false }
    if @exits[index] > 0 and block.exit is none { return false }
  }

  true
}

// Each block that ran is reached from the entry, by edges that ran.
pub spec fn are_connected(graph: Graph, counts: Counts) -> Bool {
  every index, count in counts.blocks { count == 0 or is_entered(graph, counts, index) }
}

spec fn is_entered(graph: Graph, counts: Counts, block: Int) -> Bool {
  counts.entries > 0 and shape.has_path(graph.edges, counts.edges.map(runs => runs > 0), block)
}

// Runs of the function could have given these counts.
pub spec fn are_possible(graph: Graph, counts: Counts) -> Bool {
  flow_is_conserved(graph, counts) and are_connected(graph, counts)
}

// Returns the blocks that ran, but that no run from the entry leads to. A loop can balance that
// way.
pub fn Counts.stranded_blocks(self, graph: Graph) -> List<Size> {
  claim result.is_empty() == are_connected(graph, self)

  is_reached = graph.reached(@edges.map(runs => runs > 0))
  var stranded = List<Size>()
  for index, count in @blocks {
    if count > 0 and not (@entries > 0 and is_reached[index]) { stranded.push(index) }
  }

  stranded
}

// `landed` has the samples that landed in each block.
pub fn Counts.ran_where_sampled(self, graph: Graph, landed: [Size]) -> Bool {
  every index, block in graph.blocks {
    @blocks[index] > 0 or landed[index] == 0 or not block.is_reachable
  }
}

// Returns whether counts times cycles come to the samples' time, with the exceptions in NOTES.md's
// rule 7. It's generous to forced runs, since finding the fewest would take a search.
pub fn Counts.stand_for_time(self, graph: Graph, landed: [Size], period: Period) -> Bool {
  var live_blocks = 0, sampled_blocks = 0, one_run_of_each = 0
  var sampled = 0, counted = 0, unfinished = 0
  for index, block in graph.blocks {
    counted += @blocks[index] * block.cycles
    if block.exit == :unfinished { unfinished += @exits[index] }
    if block.is_reachable {
      live_blocks += 1
      one_run_of_each += block.cycles
      sampled += landed[index]
      if landed[index] > 0 { sampled_blocks += 1 }
    }
  }

  // Only a single run can be a forced one, and each sampled block forces one at most. It needs a
  // way in and a way out, which may overlap.
  single_runs = @blocks.count(runs => runs == 1) + @edges.count(runs => runs == 1)
  forced = min(single_runs, sampled_blocks) * 2 * one_run_of_each
  unfinished <= sampled + live_blocks
    and counted >= (sampled - unfinished) * period - one_run_of_each
    and counted <= sampled * period + one_run_of_each + forced
}
