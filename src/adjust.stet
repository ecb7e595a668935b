// Adjusts a function's estimates until they agree, by making them a flow network.
//
// Each block is an arc from its start to its end, and each edge is an arc from one block's end to
// another's start. One more node stands for the callers, and joins the exits back to the entry.
part proofs/adjust

import ./blocks { Block, Edge, Graph }
import ./counts { Counts, are_connected, flow_is_conserved, inflow, outflow }
import ./flow { Arc, net_flow }
import ./samples { Period }
import ./sharing { Sharing }
import ./skid { Shifted }
import ./timing
import ./ways

// The runs that a block's samples suggest, taken by themselves.
pub fn estimated_runs(block: Block, samples: F64, period: Period) -> F64 {
  samples * F64(period) / F64(block.cycles)
}

// Returns the counts to report. `guess` has each block's runs from the round before.
pub fn final_counts(
  graph: Graph,
  landed: [Size],
  shifted: Shifted,
  period: Period,
  guess: [Size],
) -> Counts {
  claim flow_is_conserved(graph, result)
  claim are_connected(graph, result)

  // The guess is only near the counts, so it would pull on estimates that need no adjusting.
  estimates: List<Size> = List.filled_by(graph.blocks.size, index => {
    if not graph.blocks[index].is_reachable { return 0 }
    runs = estimated_runs(graph.blocks[index], shifted.blocks[index], period)
    runs.round().to_int(low: 0) else panic("the sampled time fits in an Int")
  })

  do_agree = could_agree(graph, estimates)
    and Network(graph, landed, shifted, period, estimates).solve(graph).blocks == estimates
  best_guess = if do_agree { estimates[..] } else { guess }
  Network(graph, landed, shifted, period, best_guess).solve_connected(graph)
}

// No block can run more often than all those that lead to it. That's much quicker to test than to
// solve for, and noisy estimates seldom pass.
fn could_agree(graph: Graph, runs: [Size]) -> Bool {
  var most_in = List.filled(runs.size, 0)
  for edge in graph.edges { most_in[edge.to] += runs[edge.from] }
  for block in 1..runs.size {
    if runs[block] > most_in[block] { return false }
  }

  true
}

// The arcs are those of the blocks, then of the edges, then the entry, and then the exits.
pub type Network { arcs: List<Arc>, node_count: Size, samples: Size, period: Period }

// `landed` has the samples that landed in each block. Those in unreachable blocks are left out.
// `guess` has each block's runs, or 0 where they aren't known.
pub fn Network.new(
  graph: Graph,
  landed: [Size],
  shifted: Shifted,
  period: Period,
  guess: [Size],
) -> Network {
  require landed.size == graph.blocks.size, guess.size == graph.blocks.size
  require shifted.blocks.size == graph.blocks.size, shifted.edges.size == graph.edges.size
  claim is_network_of(graph, result.node_count, result.arcs)

  var arcs = List<Arc>(), live_samples: Size = 0
  for index, block in graph.blocks {
    has_run = block.is_reachable and landed[index] > 0
    if has_run { live_samples += landed[index] }
    samples = if block.is_reachable { shifted.blocks[index] } else { 0.0 }
    arcs.push(Arc {
      from: start_node(index),
      to: end_node(index),
      weight: F64(block.cycles),
      estimate: estimated_runs(block, samples, period),
      is_required: has_run,
    })
  }

  for index, edge in graph.edges {
    invariant arcs.size == graph.blocks.size + index
    invariant has_block_arcs(arcs, graph.blocks.size) and has_edge_arcs(graph, arcs, index)

    arcs.push(Arc { from: end_node(edge.from), to: start_node(edge.to) })
  }

  ways.weigh(edit arcs, graph, shifted.edges.map(samples => samples * F64(period)), guess)

  arcs.push(Arc { from: callers, to: start_node(0), is_required: live_samples > 0 })
  for index, block in graph.blocks {
    invariant has_caller_arcs(graph, arcs, index)

    exit = block.exit else continue

    // An unfinished run costs a whole sample, or it would be a cheap way to explain any noise.
    weight = match exit {
      :returns => 0.0
      :unfinished => F64(period)
    }

    arcs.push(Arc { from: end_node(index), to: callers, weight })
  }

  Network { arcs, node_count: 2 * graph.blocks.size + 1, samples: live_samples, period }
}

pub const callers = 0
pub fn start_node(block: Size) -> Size { 2 * block + 1 }
pub fn end_node(block: Size) -> Size { 2 * block + 2 }

// The callers' node is left out, since it's no part of a block.
pub spec fn balances_in_blocks(node_count: Int, arcs: [Arc], flows: [Size]) -> Bool {
  flows.size == arcs.size
    and every node in 1..node_count { net_flow(arcs, flows, arcs.size, node) == 0 }
}

pub spec fn exits_go_to_callers(graph: Graph, arcs: [Arc]) -> Bool {
  every at in graph.blocks.size + graph.edges.size + 1..arcs.size { arcs[at].to == callers }
}

// Returns the closest counts that balance. They may have a loop that's never entered.
pub fn Network.solve(self, graph: Graph) -> Counts {
  proved require is_network_of(graph, @node_count, @arcs)
  claim flow_is_conserved(graph, result)

  @counts_of(graph, flow.circulate(@node_count, @arcs))
}

// Does the same, and makes the counts stand for the sampled time, less a sample at most for each
// unfinished run.
fn Network.solve_in_time(self, graph: Graph) -> Counts {
  proved require is_network_of(graph, @node_count, @arcs)
  claim flow_is_conserved(graph, result)

  flows = flow.circulate(@node_count, @arcs)
  @counts_of(graph, timing.fit(graph, @node_count, @arcs, flows, @samples, @period))
}

fn Network.counts_of(self, graph: Graph, flows: [Size]) -> Counts {
  proved require is_network_of(graph, @node_count, @arcs)
  proved require balances_in_blocks(@node_count, @arcs, flows)
  claim flow_is_conserved(graph, result)

  entry_arc = graph.blocks.size + graph.edges.size
  var exits: List<Size> = List.filled(graph.blocks.size, 0), exit_arc = entry_arc + 1
  for index, block in graph.blocks {
    invariant exit_arc == exit_arc_of(graph, index)
    invariant every at, count in exits {
      count == if at < index { exit_flow(graph, flows, at) } else { 0 }
    }

    if block.exit is not none {
      exits[index] = flows[exit_arc]
      exit_arc += 1
    }
  }

  spec edges = flows[graph.blocks.size..entry_arc]
  prove every block in 0..graph.blocks.size {
    flows[block]
        == (if block == 0 { flows[entry_arc] } else { 0 })
          + inflow(graph.edges, edges, edges.size, block)
      and flows[block] == exits[block] + outflow(graph.edges, edges, edges.size, block)
  } by {
    flows_at_block(graph, @node_count, @arcs, flows, block)
  }

  Counts {
    entries: flows[entry_arc],
    blocks: flows[..graph.blocks.size],
    edges: flows[graph.blocks.size..entry_arc],
    exits,
  }
}

// A loop's samples don't say that it was entered, so it can come out stranded. If it has to run, a
// way in is required of it. If it only has shifted weight, its time goes to the rest of the
// function. Each later pass requires another edge, clears an estimate or drops a required edge that
// hasn't been dropped before, so there are at most a few passes for each arc.
fn Network.solve_connected(take self, graph: Graph) -> Counts {
  proved require is_network_of(graph, @node_count, @arcs)
  claim flow_is_conserved(graph, result)
  claim are_connected(graph, result)

  var network = self, sharing = Sharing(graph), is_first_pass = true, is_tangled = false
  var before_detours: Counts? = none
  loop {
    counts = network.solve_in_time(graph)
    stranded = counts.stranded_blocks(graph)
    if stranded.is_empty() {
      // The ways to the tops were chosen together, so by themselves they have no spare runs.
      if not is_tangled { return counts }
      if sharing.drop_spare(edit network.arcs, graph, counts, with_detours: false) { continue }

      // A run may pass by the sampled part of a loop. Going around to it has to save cycles.
      if before_detours is some(before)
          and timing.cycles_of(graph, before.blocks) <= timing.cycles_of(graph, counts.blocks) {
        return before
      }

      if not sharing.drop_spare(edit network.arcs, graph, counts, with_detours: true) {
        return counts
      }

      before_detours = counts
      continue
    }

    sharing.note_laps(graph, counts, stranded)
    if is_first_pass {
      for at in network.ways_to_tops(graph) { network.arcs[at].is_required = true }
      is_first_pass = false
      continue
    }

    needed = stranded.filter(block => arcs_of(graph, block).any(at => network.arcs[at].is_required))
    if needed.is_empty() {
      for at in stranded.flat_map(block => arcs_of(graph, block)) {
        network.arcs[at].estimate = 0.0
      }

      continue
    }

    // A loop that can be entered at several blocks has no one top, so it gets a way of its own.
    is_tangled = true
    var way_in = cheapest_ways_in(graph, counts, sharing.is_open)
    for start in needed {
      var block = start
      while way_in[block].take() is some(edge) {
        if counts.edges[edge] == 0 { network.arcs[graph.blocks.size + edge].is_required = true }
        block = graph.edges[edge].from
      }
    }
  }
}

// Returns the arc of an edge into each loop that the samples show was entered. A loop's top is the
// block that every way to the rest of it goes through. One flow chooses all of the ways, so that
// the loops share runs where they can.
fn Network.ways_to_tops(self, graph: Graph) -> List<Size> {
  dominators = graph.links().dominators(0)
  var has_run = graph.blocks.map(_ => false)
  for sampled in 0..graph.blocks.size {
    var next: Size? = if @arcs[sampled].is_required { sampled } else { none }
    while next is some(block) and not has_run[block] {
      has_run[block] = true
      next = dominators.immediate_dominator(block)
    }
  }

  // The edges to a top from outside its loop go through one more node, whose way on is required.
  // The function's entry is required already.
  var arcs = copy @arcs, doors = Map<Size, Size>()
  for Edge { from, to } in graph.edges {
    if to == 0 or not has_run[to] or not dominators.dominates(to, from) or doors.has(to) {
      continue
    }

    door = @node_count + doors.size
    doors[to] = door
    arcs.push(Arc { from: door, to: start_node(to), is_required: true })
  }

  var ways_in = List.filled(doors.size, List<Size>())
  for index, edge in graph.edges {
    door = doors.get(edge.to) else continue
    if dominators.dominates(edge.to, edge.from) { continue }
    arcs[graph.blocks.size + index].to = door
    ways_in[door - @node_count].push(graph.blocks.size + index)
  }

  flows = flow.circulate(@node_count + doors.size, arcs)
  ways_in.map(choices => choices.max_by(at => flows[at]) else panic("a top that ran has a way in"))
}

// Returns the arcs of a block and of the edges that leave it.
fn arcs_of(graph: Graph, block: Size) -> List<Size> {
  var arcs: List<Size> = [block]
  for edge in graph.blocks[block].first_edge..graph.blocks[block].end_edge {
    arcs.push(graph.blocks.size + edge)
  }

  arcs
}

// An edge that's already used is free, and wins a tie, so that a loop only gets one new way in.
data Way { is_closed: Bool, added_cycles: Int, is_new: Bool, edge: Size }

Way is Ordered

// Returns the last edge of the path to each block that adds the fewest cycles to the counts. Paths
// of open edges come first, or a loop would get back the way in that was just dropped.
fn cheapest_ways_in(graph: Graph, counts: Counts, is_open: [Bool]) -> List<Size?> {
  var way_in = List<Size?>.filled(graph.blocks.size, none), ways = Heap<Way>()
  var block: Size = 0, added_cycles = 0, is_closed = false
  loop {
    for edge in graph.blocks[block].first_edge..graph.blocks[block].end_edge {
      is_new = counts.edges[edge] == 0
      extra = if is_new { graph.blocks[graph.edges[edge].to].cycles } else { 0 }
      way = Way {
        is_closed: is_closed or not is_open[edge],
        added_cycles: added_cycles + extra,
        is_new,
        edge,
      }

      ways.push(way, (a, b) => a < b)
    }

    loop {
      way = ways.pop((a, b) => a < b) else return way_in
      block = graph.edges[way.edge].to
      if block != 0 and way_in[block] is none {
        way_in[block] = way.edge
        added_cycles = way.added_cycles
        is_closed = way.is_closed
        break
      }
    }
  }
}
