// Forces runs into the loops that have to run, and as few as it can.
//
// A loop's samples don't say that it was entered, so it can come out stranded. If it has to run, a
// way in is required of it, and the flow is solved again. Each later pass requires another edge,
// clears an estimate or drops a required edge that hasn't been dropped before. So this isn't a
// search, and there are at most a few passes for each arc.
import ./blocks { Edge, Graph }
import ./counts { Counts, are_connected, are_possible, flow_is_conserved }
import ./flow { Arc }
import ./network { arcs_of, block_arc, edge_arc, is_network_of, start_node }
import ./samples { Period }
import ./timing

// Returns the closest counts that stand for the samples' time, and that enter each loop that ran.
pub fn solve(graph: Graph, take arcs: List<Arc>, samples: Size, period: Period) -> Counts {
  proved require is_network_of(graph, arcs)
  claim flow_is_conserved(graph, result)
  claim are_connected(graph, result)

  var forcing = Forcing(graph, arcs, samples, period)
  unforced = forcing.solve()
  if unforced.stranded.is_empty() { return unforced.counts }

  // The ways to the tops are chosen together, so by themselves they have no spare runs.
  forcing.require_ways_to_tops()
  by_tops = forcing.solve_without_idle_loops()
  if by_tops.stranded.is_empty() { return by_tops.counts }

  // What's left are loops with several ways in. Each is first given a way in for itself alone,
  // since where a run goes after its loop isn't known until the flow is solved.
  forcing.share_runs(forcing.connect(by_tops))
}

// The last three lists have a flag for each edge.
type Forcing {
  graph: read Graph,
  arcs: List<Arc>,
  samples: Size,
  period: Period,
  is_lap: List<Bool>,  // A stranded loop went around by it, so a run that enters the loop can too.
  was_dropped: List<Bool>,
  is_open: List<Bool>,  // The latest drops left these to reach the sampled blocks.
}
  claim is_network_of(@graph, @arcs)

fn Forcing.new(graph: Graph, take arcs: List<Arc>, samples: Size, period: Period) -> Forcing {
  proved require is_network_of(graph, arcs)

  Forcing {
    graph,
    arcs,
    samples,
    period,
    is_lap: graph.edges.map(_ => false),
    was_dropped: graph.edges.map(_ => false),
    is_open: graph.edges.map(_ => true),
  }
}

// The counts that one pass found, and the blocks that they leave stranded.
data Pass { counts: Counts, stranded: List<Size> }

spec fn Pass.is_of(self, graph: Graph) -> Bool {
  flow_is_conserved(graph, @counts) and @stranded.is_empty() == are_connected(graph, @counts)
}

fn Forcing.solve(edit self) -> Pass {
  claim result.is_of(@graph)

  counts = timing.solve(@graph, @arcs, @samples, @period)
  stranded = counts.stranded_blocks(@graph)
  for block in stranded {
    for edge in @graph.blocks[block].first_edge..@graph.blocks[block].end_edge {
      if counts.edges[edge] > 0 { @is_lap[edge] = true }
    }
  }

  Pass { counts, stranded }
}

// A stranded loop is idle if it only has shifted weight, and its time goes to the rest of the
// function. If this leaves any blocks stranded, some of them have to run.
fn Forcing.solve_without_idle_loops(edit self) -> Pass {
  claim result.is_of(@graph)

  loop {
    pass = @solve()
    if pass.stranded.is_empty() or pass.stranded.any(block => @has_to_run(block)) { return pass }
    for at in pass.stranded.flat_map(block => arcs_of(@graph, block)) { @arcs[at].estimate = 0.0 }
  }
}

fn Forcing.has_to_run(self, block: Size) -> Bool {
  arcs_of(@graph, block).any(at => @arcs[at].is_required)
}

fn Forcing.require_ways_to_tops(edit self) {
  for at in ways_to_tops(@graph, @arcs) { @arcs[at].is_required = true }
}

// Requires ways in to the stranded loops, until there are none.
fn Forcing.connect(edit self, take first: Pass) -> Counts {
  proved require first.is_of(@graph)
  claim are_possible(@graph, result)

  var pass = first
  while not pass.stranded.is_empty() {
    @require_ways_in(pass)
    pass = @solve_without_idle_loops()
  }

  pass.counts
}

fn Forcing.require_ways_in(edit self, pass: Pass) {
  var way_in = cheapest_ways_in(@graph, pass.counts, @is_open)
  needed = pass.stranded.filter(block => @has_to_run(block))
  for start in needed {
    var block = start
    while way_in[block].take() is some(edge) {
      if pass.counts.edges[edge] == 0 { @arcs[edge_arc(@graph, edge)].is_required = true }
      block = @graph.edges[edge].from
    }
  }
}

// Drops the forced runs that no sampled block needs. A run may also pass by the sampled part of a
// loop, and a detour to that can replace another run, but only if it saves cycles.
fn Forcing.share_runs(edit self, take unshared: Counts) -> Counts {
  proved require are_possible(@graph, unshared)
  claim are_possible(@graph, result)

  is_detour = edges_in_tangles(@graph)
  var counts = @without_spare_runs(unshared)
  while @drop_spare(counts, is_detour) {
    with_detours = @without_spare_runs(@solve_connected())
    if with_detours.cycles(@graph) >= counts.cycles(@graph) { break }
    counts = with_detours
  }

  counts
}

fn Forcing.without_spare_runs(edit self, take first: Counts) -> Counts {
  proved require are_possible(@graph, first)
  claim are_possible(@graph, result)

  no_detours = @graph.edges.map(_ => false)
  var counts = first
  while @drop_spare(counts, no_detours) { counts = @solve_connected() }
  counts
}

fn Forcing.solve_connected(edit self) -> Counts {
  claim are_possible(@graph, result)

  @connect(@solve_without_idle_loops())
}

// Stops requiring the edges without which the other runs still reach every sampled block, and
// returns whether there were any. Those runs are free to take the edges that are detours.
fn Forcing.drop_spare(edit self, counts: Counts, is_detour: [Bool]) -> Bool {
  for edge, runs in counts.edges {
    @is_open[edge] = runs > 0 or @is_lap[edge] or is_detour[edge]
  }

  // They're tried one at a time, or two loops whose runs go through each other would both lose
  // their ways in.
  var has_dropped = false
  for edge in 0..@graph.edges.size {
    at = edge_arc(@graph, edge)
    if not @arcs[at].is_required or @was_dropped[edge] or is_detour[edge] { continue }

    @is_open[edge] = false
    is_needed = any block, is_reached in @graph.reached(@is_open) {
      not is_reached and @arcs[block_arc(block)].is_required
    }

    if is_needed {
      @is_open[edge] = true
    } else {
      @arcs[at].is_required = false
      @was_dropped[edge] = true
      has_dropped = true
    }
  }

  has_dropped
}

// Returns the arc of an edge into each loop that the samples show was entered. A loop's top is the
// block that every way to the rest of it goes through. One flow chooses all of the ways, so that
// the loops share runs where they can.
fn ways_to_tops(graph: Graph, weighted: [Arc]) -> List<Size> {
  node_count = network.node_count(graph)
  dominators = graph.links().dominators(0)
  var has_run = graph.blocks.map(_ => false)
  for sampled in 0..graph.blocks.size {
    var next: Size? = if weighted[block_arc(sampled)].is_required { sampled } else { none }
    while next is some(block) and not has_run[block] {
      has_run[block] = true
      next = dominators.immediate_dominator(block)
    }
  }

  // The edges to a top from outside its loop go through one more node, whose way on is required.
  // The function's entry is required already.
  var arcs = copy weighted, doors = Map<Size, Size>()
  for Edge { from, to } in graph.edges {
    if to == 0 or not has_run[to] or not dominators.dominates(to, from) or doors.has(to) {
      continue
    }

    door = node_count + doors.size
    doors[to] = door
    arcs.push(Arc { from: door, to: start_node(to), is_required: true })
  }

  var ways_in = List.filled(doors.size, List<Size>())
  for index, edge in graph.edges {
    door = doors.get(edge.to) else continue
    if dominators.dominates(edge.to, edge.from) { continue }
    arcs[edge_arc(graph, index)].to = door
    ways_in[door - node_count].push(edge_arc(graph, index))
  }

  flows = flow.circulate(node_count + doors.size, arcs)
  ways_in.map(choices => choices.max_by(at => flows[at]) else panic("a top that ran has a way in"))
}

// A path from the entry, and its last edge. An edge that's already used is free, and wins a tie, so
// that a loop only gets one new way in.
data Approach { is_closed: Bool, added_cycles: Int, is_new: Bool, edge: Size }

Approach is Ordered

// Returns the last edge of the path to each block that adds the fewest cycles to the counts. Paths
// of open edges come first, or a loop would get back the way in that was just dropped.
fn cheapest_ways_in(graph: Graph, counts: Counts, is_open: [Bool]) -> List<Size?> {
  var way_in = List<Size?>.filled(graph.blocks.size, none), approaches = Heap<Approach>()
  var block: Size = 0, added_cycles = 0, is_closed = false
  loop {
    for edge in graph.blocks[block].first_edge..graph.blocks[block].end_edge {
      is_new = counts.edges[edge] == 0
      extra = if is_new { graph.blocks[graph.edges[edge].to].cycles } else { 0 }
      approach = Approach {
        is_closed: is_closed or not is_open[edge],
        added_cycles: added_cycles + extra,
        is_new,
        edge,
      }

      approaches.push(approach, (a, b) => a < b)
    }

    loop {
      approach = approaches.pop((a, b) => a < b) else return way_in
      block = graph.edges[approach.edge].to
      if block != 0 and way_in[block] is none {
        way_in[block] = approach.edge
        added_cycles = approach.added_cycles
        is_closed = approach.is_closed
        break
      }
    }
  }
}

// Returns whether each edge is inside a loop with several ways in. Those are the loops that are
// left without the edges that go back to a top.
fn edges_in_tangles(graph: Graph) -> List<Bool> {
  links = graph.links()
  dominators = links.dominators(0)
  onward = links.filter_edges((from, edge) => not dominators.dominates(edge.target, from))
  loops = onward.strongly_connected_components().labels
  graph.edges.map(edge => loops[edge.from] == loops[edge.to])
}
