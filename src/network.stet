// A function as a flow network. Only this module knows the order of its nodes and arcs.
//
// Each block is an arc from its start to its end, and each edge is an arc from one block's end to
// another's start. One more node stands for the callers, and joins the exits back to the entry.
part proofs/network

import ./blocks { Graph }
import ./counts { Counts, flow_is_conserved, inflow, outflow }
import ./flow { Arc, net_flow }

pub const callers = 0
pub fn start_node(block: Size) -> Size { 2 * block + 1 }
fn end_node(block: Size) -> Size { 2 * block + 2 }
pub fn node_count(graph: Graph) -> Size { 2 * graph.blocks.size + 1 }

// The arcs are those of the blocks, then of the edges, then the entry, and then the exits.
pub fn block_arc(block: Size) -> Size { block }
pub fn edge_arc(graph: Graph, edge: Size) -> Size { graph.blocks.size + edge }
pub fn entry_arc(graph: Graph) -> Size { graph.blocks.size + graph.edges.size }

// Returns none if the arc isn't a block's.
pub fn block_of(graph: Graph, arc: Size) -> Size? {
  if arc < graph.blocks.size { arc } else { none }
}

// Returns the arcs of a block and of the edges that leave it.
pub fn arcs_of(graph: Graph, block: Size) -> List<Size> {
  var arcs: List<Size> = [block_arc(block)]
  for edge in graph.blocks[block].first_edge..graph.blocks[block].end_edge {
    arcs.push(edge_arc(graph, edge))
  }

  arcs
}

pub fn unfinished_arcs(graph: Graph) -> List<Size> {
  claim every arc in result { arc > entry_arc(graph) }

  var found = List<Size>(), exit_arc = entry_arc(graph) + 1
  for block in graph.blocks {
    if block.exit == :unfinished { found.push(exit_arc) }
    if block.exit is not none { exit_arc += 1 }
  }

  found
}

// Returns the arcs with no weights or estimates.
pub fn bare_arcs(graph: Graph) -> List<Arc> {
  claim is_network_of(graph, result)

  var arcs = List<Arc>()
  arcs.reserve(entry_arc(graph) + 1 + graph.blocks.count(block => block.exit is not none))
  for block in 0..graph.blocks.size {
    arcs.push(Arc { from: start_node(block), to: end_node(block) })
  }

  for index, edge in graph.edges {
    invariant has_block_arcs(arcs, graph.blocks.size) and has_edge_arcs(graph, arcs, index)

    arcs.push(Arc { from: end_node(edge.from), to: start_node(edge.to) })
  }

  arcs.push(Arc { from: callers, to: start_node(0) })
  for index, block in graph.blocks {
    invariant has_caller_arcs(graph, arcs, index)

    if block.exit is not none { arcs.push(Arc { from: end_node(index), to: callers }) }
  }

  arcs
}

// `flows` has the flow on each arc.
pub fn counts_of(graph: Graph, flows: [Size]) -> Counts {
  proved require flows.size == arc_count(graph)
  claim are_counts_of(graph, flows, result)

  var exits: List<Size> = List.filled(graph.blocks.size, 0), exit_arc = entry_arc(graph) + 1
  for index, block in graph.blocks {
    // Each block so far has the flow on its own exit's arc.
    invariant every at, count in exits {
      count == if at < index { exit_flow(graph, flows, at) } else { 0 }
    }

    invariant exit_arc == exit_arc_of(graph, index)

    if block.exit is not none {
      exits[index] = flows[exit_arc]
      exit_arc += 1
    }
  }

  Counts {
    entries: flows[entry_arc(graph)],
    blocks: flows[..graph.blocks.size],
    edges: flows[graph.blocks.size..entry_arc(graph)],
    exits,
  }
}

pub fn flows_of(graph: Graph, counts: Counts) -> List<Size> {
  proved require flow_is_conserved(graph, counts)
  claim result.size == arc_count(graph) and are_counts_of(graph, result, counts)

  var flows = counts.blocks + counts.edges + [counts.entries]
  for index, block in graph.blocks {
    if block.exit is not none { flows.push(counts.exits[index]) }
  }

  flows
}
