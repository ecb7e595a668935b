// The balanced counts that a function could have, whole or not.
//
// Its live blocks and edges are arcs, and one more node joins its exits back to its entry. So
// counts that balance are a sum of cycles, and adding or removing a cycle keeps them balanced. A
// list of `flows` has such a count for each arc, and all of them are above 0.
import graph as graphs
import random
import ./blocks { Graph }
import ./counts { Counts, Guess, whole_runs }
import ./samples { Period }
import ./sparse { Vector }

// `onward` has the runs that don't end in the block. The ways are its edges, and then any exit.
pub data BlockArcs { runs: Size, onward: Size, ways: List<Size> }

// A dead block has no arcs.
pub type Circuit {
  pub readonly blocks: List<BlockArcs?>,
  pub readonly arcs: List<(Int, Int)>,
  links: graphs.Network,
}

const callers = 0
fn start_node(block: Size) -> Size { 3 * block + 1 }

pub fn Circuit.new(graph: Graph) -> Circuit {
  var arcs: List<(Int, Int)> = [(callers, start_node(0))]
  var blocks = List<BlockArcs?>.filled(graph.blocks.size, none)
  for index, block in graph.blocks {
    if not block.is_reachable { continue }
    end = start_node(index) + 1
    var own = BlockArcs { runs: arcs.size, onward: arcs.size, ways: [] }, fork = end
    arcs.push((start_node(index), end))
    if block.exit == :unfinished {
      (own.onward, fork) = (arcs.size, end + 1)
      arcs.push((end, fork))
    }

    for edge in graph.edges[block.first_edge..block.end_edge] {
      own.ways.push(arcs.size)
      arcs.push((fork, start_node(edge.to)))
    }

    if block.exit is not none {
      own.ways.push(arcs.size)
      arcs.push((end, callers))
    }

    blocks[index] = own
  }

  links = graphs.Network.from_edges(start_node(graph.blocks.size), arcs)
    else panic("arcs join the blocks' nodes")
  Circuit { blocks, arcs, links }
}

pub fn Circuit.arcs_of(self, block: Size) -> read BlockArcs {
  @blocks[block] else panic("a dead block has no arcs")
}

// Returns some counts over the period, with some more runs on every arc.
pub fn Circuit.flows_of(
  self,
  graph: Graph,
  counts: Counts,
  period: Period,
  extra_runs: F64,
) -> List<F64> {
  var runs = List.filled(@arcs.size, 0)
  runs[0] = counts.entries
  for index, block in graph.blocks {
    own = @blocks[index] else continue
    edges = counts.edges[block.first_edge..block.end_edge]
    runs[own.onward] = edges.sum()
    runs[own.runs] = counts.blocks[index]
    for way, arc in own.ways { runs[arc] = edges.get(way) else counts.exits[index] }
  }

  runs.map(count => (F64(count) + extra_runs) / F64(period))
}

// Turns flows back into whole runs.
pub fn Circuit.guess_from(self, graph: Graph, flows: [F64], period: Period) -> Guess {
  runs: List<Size> = flows.map(flow => whole_runs(flow * F64(period)))
  var guess = Guess.zero(graph)
  for index, block in graph.blocks {
    own = @blocks[index] else continue
    guess.blocks[index] = runs[own.runs]
    for edge in block.first_edge..block.end_edge {
      guess.edges[edge] = runs[own.ways[edge - block.first_edge]]
    }
  }

  guess
}

// Sends one run through each arc, by the shortest paths from the entry and on to an exit.
pub fn Circuit.everywhere(self) -> List<F64> {
  var flows = List.filled(@arcs.size, 1.0)
  add_paths(edit flows, @links, @arcs.map(((from, _)) => from))
  add_paths(edit flows, @links.reversed(), @arcs.map(((_, to)) => to))
  flows
}

// Adds a run from the callers to each of the ends. The paths form a tree, so they're added up from
// its leaves.
fn add_paths(edit flows: [F64], links: graphs.Network, ends: [Int]) {
  // allow(slow-guard): there's only one start to check
  paths = links.shortest_paths([callers], List.filled(flows.size, u32(1)))
  var runs = List.filled(links.graph.node_count, 0.0)
  var order = List.filled_by(runs.size, node => node)
  for node in ends { runs[node] += 1.0 }
  order.retain(node => node != callers and paths.cost(node) is not none)
  order.sort_by_int(node => -(paths.cost(node) else panic("it was reached")))
  for node in order {
    (before, arc) = paths.last_step(node) else panic("only the callers have no way in")
    flows[arc] += runs[node]
    runs[before] += runs[node]
  }
}

// Returns flows in which some ways are far hotter than others.
pub fn Circuit.draw(self, edit rng: random.Rng) -> List<F64> {
  amounts = @arcs.map(_ => (3.0 * rng.normal()).exp())
  lengths = @arcs.map(_ => u32(1) << rng.below(16))
  var flows = List.filled(@arcs.size, 0.0)
  for arc, amount in amounts { @add_cycle(edit flows, arc, amount, lengths) }
  flows
}

// Sends an amount around the shortest cycle through an arc.
fn Circuit.add_cycle(self, edit flows: [F64], arc: Size, amount: F64, lengths: [u32]) {
  (from, to) = @arcs[arc]
  back = @links.shortest_path(to, from, lengths) else panic("a live block can reach an exit")
  flows[arc] += amount
  for other in back.edges { flows[other] += amount }
}

// A way out of a live block.
pub data Way { block: Size, arc: Size }

// The ways of each block that has several.
pub fn Circuit.branch_ways(self) -> List<Way> {
  var ways = List<Way>()
  for block, arcs in @blocks {
    if arcs is some(own) and own.ways.size > 1 {
      ways.append(own.ways.map(arc => Way { block, arc }))
    }
  }

  ways
}

// How many flows can be chosen freely. Those are the entries, and all but one way of each block.
pub fn Circuit.free_flows(self) -> Int {
  1 + @blocks.filter_map(own => own?.ways.size).sum(ways => ways - 1)
}

pub fn Circuit.chance(self, flows: [F64], way: Way) -> F64 {
  flows[way.arc] / flows[@arcs_of(way.block).runs]
}

// Adds runs to this way, or else to its block's other ways, until it has this chance.
pub fn Circuit.set_chance(self, edit flows: [F64], way: Way, chance: F64) {
  require 0.0 < chance < 1.0

  lengths = List.filled(@arcs.size, u32(1))
  others = @arcs_of(way.block).ways.filter(arc => arc != way.arc)
  elsewhere = others.map(arc => flows[arc]).sum()
  wanted = elsewhere * chance / (1.0 - chance)
  if wanted >= flows[way.arc] {
    @add_cycle(edit flows, way.arc, wanted - flows[way.arc], lengths)
  } else {
    growth = flows[way.arc] / wanted - 1.0
    for arc in others { @add_cycle(edit flows, arc, flows[arc] * growth, lengths) }
  }
}

// Returns flows that nearly always take this way.
pub fn Circuit.pushed(self, flows: [F64], way: Way) -> List<F64> {
  var more = copy flows
  @set_chance(edit more, way, 0.99)
  more
}

// Some flows, split among independent cycles, so that scaling those gives any other flows.
// `shares` has the part of each arc's flow that's from each cycle. It's negative where the cycle
// goes against the arc.
pub data Cycles { count: Size, shares: List<Vector> }

// Each arc outside a spanning tree closes one cycle. The tree has the largest flows, so no share is
// above 1, and a cold way's count is never the difference of two hot ones.
pub fn Circuit.split(self, flows: [F64]) -> Cycles {
  var order = List.filled_by(@arcs.size, arc => arc)

  // Positive floats are ordered as their bits are.
  order.sort_by_int(arc => -Int(flows[arc].bits()))
  var joined = graphs.UnionFind.new(), tree = List<Size>(), closing = List<Size>()
  for arc in order {
    if joined.union(@arcs[arc].0, @arcs[arc].1) { tree.push(arc) } else { closing.push(arc) }
  }

  // A long cycle comes after those that it passes, which keeps the rows of a matrix short.
  parents = @parents(tree)
  var cycles = closing.map(arc => @closed_by(arc, flows[arc], parents))
  cycles.sort_by_int(cycle => cycle.last_arc)

  var shares = List.filled(@arcs.size, Vector.zero())
  for index, cycle in cycles {
    for (arc, flow) in cycle.flows { shares[arc].add_at(index, flow / flows[arc]) }
  }

  Cycles { count: cycles.size, shares }
}

// A node's way toward the root of a tree. Its rank is lower than its parent's.
data Parent { node: Size, arc: Size, rank: Size }

// Takes the leaves off one by one. Once a node is a leaf, the sum of its arcs is the one that's
// left.
fn Circuit.parents(self, tree: [Size]) -> List<Parent> {
  size = @links.graph.node_count
  var degrees = List.filled(size, 0), sums = List.filled(size, 0)
  for arc in tree {
    for node in [@arcs[arc].0, @arcs[arc].1] {
      degrees[node] += 1
      sums[node] += arc
    }
  }

  var parents = List.filled(size, Parent { node: callers, arc: 0, rank: size }), rank = 0
  for start in 0..size {
    var leaf = start
    while leaf != callers and degrees[leaf] == 1 {
      arc = sums[leaf]
      node = @arcs[arc].0 + @arcs[arc].1 - leaf
      parents[leaf] = Parent { node, arc, rank }
      rank += 1
      degrees[leaf] = 0
      degrees[node] -= 1
      sums[node] -= arc
      leaf = node
    }
  }

  parents
}

data Cycle { flows: List<(Size, F64)>, last_arc: Size }

fn Circuit.closed_by(self, arc: Size, flow: F64, parents: [Parent]) -> Cycle {
  var cycle = Cycle { flows: [(arc, flow)], last_arc: arc }
  var behind = @arcs[arc].0, ahead = @arcs[arc].1
  while behind != ahead {
    is_ahead = parents[ahead].rank < parents[behind].rank
    edit node = if is_ahead { ahead } else { behind }
    parent = parents[node]
    is_along = (@arcs[parent.arc].0 == node) == is_ahead
    cycle.flows.push((parent.arc, if is_along { flow } else { -flow }))
    cycle.last_arc = max(cycle.last_arc, parent.arc)
    node = parent.node
  }

  cycle
}
