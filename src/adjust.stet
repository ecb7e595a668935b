// Adjusts a function's estimates until they agree, by putting them on the arcs of its network.
import ./blocks { Block, Edge, Graph }
import ./counts { Counts, are_connected, flow_is_conserved }
import ./flow { Arc }
import ./network { arcs_of, block_arc, edge_arc, is_network_of, start_node }
import ./samples { Period }
import ./sharing { Sharing }
import ./skid { Shifted }
import ./timing
import ./ways

// The runs that a block's samples suggest, taken by themselves.
pub fn estimated_runs(block: Block, samples: F64, period: Period) -> F64 {
  samples * F64(period) / F64(block.cycles)
}

// Returns the closest counts that balance. They may have a loop that's never entered. `landed` has
// the samples that landed in each block, and `guessed_runs` its runs, or 0 if they aren't known.
pub fn closest_counts(
  graph: Graph,
  landed: [Size],
  shifted: Shifted,
  period: Period,
  guessed_runs: [Size],
) -> Counts {
  claim flow_is_conserved(graph, result)

  arcs = weighted_arcs(graph, landed, shifted, period, guessed_runs)
  flows = flow.circulate(network.node_count(graph), arcs)
  proof network.balance_carries_over(graph, arcs, flows)
  network.counts_of(graph, flows)
}

// Returns the counts to report, which also enter each loop that ran and stand for the sampled time.
pub fn final_counts(
  graph: Graph,
  landed: [Size],
  shifted: Shifted,
  period: Period,
  guessed_runs: [Size],
) -> Counts {
  claim flow_is_conserved(graph, result)
  claim are_connected(graph, result)

  // The guess is only near the counts, so it would pull on estimates that need no adjusting.
  estimates: List<Size> = List.filled_by(graph.blocks.size, index => {
    if not graph.blocks[index].is_reachable { return 0 }
    runs = estimated_runs(graph.blocks[index], shifted.blocks[index], period)
    runs.round().to_int(low: 0) else panic("the sampled time fits in an Int")
  })

  do_agree = could_agree(graph, estimates)
    and closest_counts(graph, landed, shifted, period, estimates).blocks == estimates
  best_runs = if do_agree { estimates[..] } else { guessed_runs }
  arcs = weighted_arcs(graph, landed, shifted, period, best_runs)
  solve_connected(graph, arcs, live_samples(graph, landed), period)
}

// No block can run more often than all those that lead to it. That's much quicker to test than to
// solve for, and noisy estimates seldom pass.
fn could_agree(graph: Graph, runs: [Size]) -> Bool {
  var most_in = List.filled(runs.size, 0)
  for edge in graph.edges { most_in[edge.to] += runs[edge.from] }
  for block in 1..runs.size {
    if runs[block] > most_in[block] { return false }
  }

  true
}

// Samples in dead code are left out.
fn live_samples(graph: Graph, landed: [Size]) -> Size {
  var total: Size = 0
  for index, block in graph.blocks {
    if block.is_reachable { total += landed[index] }
  }

  total
}

fn weighted_arcs(
  graph: Graph,
  landed: [Size],
  shifted: Shifted,
  period: Period,
  guessed_runs: [Size],
) -> List<Arc> {
  require landed.size == graph.blocks.size, guessed_runs.size == graph.blocks.size
  require shifted.blocks.size == graph.blocks.size, shifted.edges.size == graph.edges.size
  claim is_network_of(graph, result)

  var arcs = network.bare_arcs(graph)
  for index, block in graph.blocks {
    edit arc = arcs[block_arc(index)]
    arc.weight = F64(block.cycles)
    if not block.is_reachable { continue }
    arc.estimate = estimated_runs(block, shifted.blocks[index], period)
    arc.is_required = landed[index] > 0
  }

  ways.weigh(edit arcs, graph, shifted.edges.map(samples => samples * F64(period)), guessed_runs)
  arcs[network.entry_arc(graph)].is_required = live_samples(graph, landed) > 0

  // An unfinished run costs a whole sample, or it would be a cheap way to explain any noise.
  for at in network.unfinished_arcs(graph) { arcs[at].weight = F64(period) }
  arcs
}

// A loop's samples don't say that it was entered, so it can come out stranded. If it has to run, a
// way in is required of it. If it only has shifted weight, its time goes to the rest of the
// function. Each later pass requires another edge, clears an estimate or drops a required edge that
// hasn't been dropped before, so there are at most a few passes for each arc.
fn solve_connected(
  graph: Graph,
  take weighted: List<Arc>,
  samples: Size,
  period: Period,
) -> Counts {
  proved require is_network_of(graph, weighted)
  claim flow_is_conserved(graph, result)
  claim are_connected(graph, result)

  var arcs = weighted, sharing = Sharing(graph), is_first_pass = true, is_tangled = false
  var before_detours: Counts? = none
  loop {
    counts = timing.solve(graph, arcs, samples, period)
    stranded = counts.stranded_blocks(graph)
    if stranded.is_empty() {
      // The ways to the tops were chosen together, so by themselves they have no spare runs.
      if not is_tangled { return counts }
      if sharing.drop_spare(edit arcs, graph, counts, with_detours: false) { continue }

      // A run may pass by the sampled part of a loop. Going around to it has to save cycles.
      if before_detours is some(before) and before.cycles(graph) <= counts.cycles(graph) {
        return before
      }

      if not sharing.drop_spare(edit arcs, graph, counts, with_detours: true) { return counts }

      before_detours = counts
      continue
    }

    sharing.note_laps(graph, counts, stranded)
    if is_first_pass {
      for at in ways_to_tops(graph, arcs) { arcs[at].is_required = true }
      is_first_pass = false
      continue
    }

    needed = stranded.filter(block => arcs_of(graph, block).any(at => arcs[at].is_required))
    if needed.is_empty() {
      for at in stranded.flat_map(block => arcs_of(graph, block)) { arcs[at].estimate = 0.0 }

      continue
    }

    // A loop that can be entered at several blocks has no one top, so it gets a way of its own.
    is_tangled = true
    var way_in = cheapest_ways_in(graph, counts, sharing.is_open)
    for start in needed {
      var block = start
      while way_in[block].take() is some(edge) {
        if counts.edges[edge] == 0 { arcs[edge_arc(graph, edge)].is_required = true }
        block = graph.edges[edge].from
      }
    }
  }
}

// Returns the arc of an edge into each loop that the samples show was entered. A loop's top is the
// block that every way to the rest of it goes through. One flow chooses all of the ways, so that
// the loops share runs where they can.
fn ways_to_tops(graph: Graph, weighted: [Arc]) -> List<Size> {
  node_count = network.node_count(graph)
  dominators = graph.links().dominators(0)
  var has_run = graph.blocks.map(_ => false)
  for sampled in 0..graph.blocks.size {
    var next: Size? = if weighted[block_arc(sampled)].is_required { sampled } else { none }
    while next is some(block) and not has_run[block] {
      has_run[block] = true
      next = dominators.immediate_dominator(block)
    }
  }

  // The edges to a top from outside its loop go through one more node, whose way on is required.
  // The function's entry is required already.
  var arcs = copy weighted, doors = Map<Size, Size>()
  for Edge { from, to } in graph.edges {
    if to == 0 or not has_run[to] or not dominators.dominates(to, from) or doors.has(to) {
      continue
    }

    door = node_count + doors.size
    doors[to] = door
    arcs.push(Arc { from: door, to: start_node(to), is_required: true })
  }

  var ways_in = List.filled(doors.size, List<Size>())
  for index, edge in graph.edges {
    door = doors.get(edge.to) else continue
    if dominators.dominates(edge.to, edge.from) { continue }
    arcs[edge_arc(graph, index)].to = door
    ways_in[door - node_count].push(edge_arc(graph, index))
  }

  flows = flow.circulate(node_count + doors.size, arcs)
  ways_in.map(choices => choices.max_by(at => flows[at]) else panic("a top that ran has a way in"))
}

// An edge that's already used is free, and wins a tie, so that a loop only gets one new way in.
data Way { is_closed: Bool, added_cycles: Int, is_new: Bool, edge: Size }

Way is Ordered

// Returns the last edge of the path to each block that adds the fewest cycles to the counts. Paths
// of open edges come first, or a loop would get back the way in that was just dropped.
fn cheapest_ways_in(graph: Graph, counts: Counts, is_open: [Bool]) -> List<Size?> {
  var way_in = List<Size?>.filled(graph.blocks.size, none), ways = Heap<Way>()
  var block: Size = 0, added_cycles = 0, is_closed = false
  loop {
    for edge in graph.blocks[block].first_edge..graph.blocks[block].end_edge {
      is_new = counts.edges[edge] == 0
      extra = if is_new { graph.blocks[graph.edges[edge].to].cycles } else { 0 }
      way = Way {
        is_closed: is_closed or not is_open[edge],
        added_cycles: added_cycles + extra,
        is_new,
        edge,
      }

      ways.push(way, (a, b) => a < b)
    }

    loop {
      way = ways.pop((a, b) => a < b) else return way_in
      block = graph.edges[way.edge].to
      if block != 0 and way_in[block] is none {
        way_in[block] = way.edge
        added_cycles = way.added_cycles
        is_closed = way.is_closed
        break
      }
    }
  }
}
