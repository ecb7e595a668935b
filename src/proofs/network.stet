// Why a flow that balances in the network gives counts that balance in the function.
part of network

pub spec fn is_network_of(graph: Graph, arcs: [Arc]) -> Bool {
  has_block_arcs(arcs, graph.blocks.size)
    and has_edge_arcs(graph, arcs, graph.edges.size)
    and has_caller_arcs(graph, arcs, graph.blocks.size)
}

pub spec fn arc_count(graph: Graph) -> Int { exit_arc_of(graph, graph.blocks.size) }

// The callers' node is left out, since it's no part of a block.
pub spec fn balances_in_blocks(graph: Graph, arcs: [Arc], flows: [Size]) -> Bool {
  flows.size == arcs.size
    and every node in 1..node_count(graph) { net_flow(arcs, flows, arcs.size, node) == 0 }
}

pub spec fn exits_go_to_callers(graph: Graph, arcs: [Arc]) -> Bool {
  every at in entry_arc(graph) + 1..arcs.size { arcs[at].to == callers }
}

pub spec fn are_counts_of(graph: Graph, flows: [Size], counts: Counts) -> Bool {
  entry_arc(graph) < flows.size
    and counts.entries == flows[entry_arc(graph)]
    and counts.blocks == flows[..graph.blocks.size]
    and counts.edges == flows[graph.blocks.size..entry_arc(graph)]
    and counts.exits.size == graph.blocks.size
    and every block, runs in counts.exits { runs == exit_flow(graph, flows, block) }
}

pub proof fn balance_carries_over(graph: Graph, arcs: [Arc], flows: [Size], counts: Counts) {
  require is_network_of(graph, arcs), balances_in_blocks(graph, arcs, flows)
  require are_counts_of(graph, flows, counts)
  claim flow_is_conserved(graph, counts)

  spec edges = flows[graph.blocks.size..entry_arc(graph)]
  prove every block in 0..graph.blocks.size {
    flows[block]
        == (if block == 0 { counts.entries } else { 0 })
          + inflow(graph.edges, edges, edges.size, block)
      and flows[block] == counts.exits[block] + outflow(graph.edges, edges, edges.size, block)
  } by {
    flows_at_block(graph, arcs, flows, block)
  }
}

// These three are about the first `size` blocks or edges.
spec fn has_block_arcs(arcs: [Arc], size: Int) -> Bool {
  size <= arcs.size and every block in 0..size {
    arcs[block].from == 2 * block + 1 and arcs[block].to == 2 * block + 2
  }
}

spec fn has_edge_arcs(graph: Graph, arcs: [Arc], size: Int) -> Bool {
  first = graph.blocks.size
  size <= graph.edges.size and first + size <= arcs.size and every at in first..first + size {
    arcs[at].from == 2 * graph.edges[at - first].from + 2
      and arcs[at].to == 2 * graph.edges[at - first].to + 1
  }
}

spec fn has_caller_arcs(graph: Graph, arcs: [Arc], size: Int) -> Bool {
  size <= graph.blocks.size
    and arcs.size == exit_arc_of(graph, size)
    and arcs[entry_arc(graph)].from == callers
    and arcs[entry_arc(graph)].to == 1
    and exits_go_to_callers(graph, arcs)
    and every block in 0..size {
      graph.blocks[block].exit is none
        or (exit_arc_of(graph, block) < arcs.size
          and arcs[exit_arc_of(graph, block)].from == 2 * block + 2)
    }
}

// The arc of the first exit from this block on.
spec fn exit_arc_of(graph: Graph, block: Int) -> Int {
  claim result > entry_arc(graph)

  if block <= 0 or block > graph.blocks.size { return entry_arc(graph) + 1 }
  exit_arc_of(graph, block - 1) + if graph.blocks[block - 1].exit is none { 0 } else { 1 }
}

spec fn exit_flow(graph: Graph, flows: [Size], block: Int) -> Int {
  require 0 <= block < graph.blocks.size

  if graph.blocks[block].exit is none { 0 } else { flows.get(exit_arc_of(graph, block)) else 0 }
}

// Adds up the arcs at a block's two nodes, one kind of arc at a time.
proof fn flows_at_block(graph: Graph, arcs: [Arc], flows: [Size], block: Int) {
  require is_network_of(graph, arcs), flows.size == arcs.size
  require 0 <= block < graph.blocks.size

  spec first = graph.blocks.size
  spec edges = flows[first..entry_arc(graph)]
  spec at_start = (if block == 0 { flows[entry_arc(graph)] } else { 0 })
    + inflow(graph.edges, edges, edges.size, block)
    - flows[block]
  spec at_end = flows[block] - outflow(graph.edges, edges, edges.size, block)
  claim net_flow(arcs, flows, arcs.size, 2 * block + 1) == at_start
  claim net_flow(arcs, flows, arcs.size, 2 * block + 2) == at_end - exit_flow(graph, flows, block)

  prove every size in first..entry_arc(graph) + 1 {
    net_flow(arcs, flows, size, 2 * block + 1)
        == inflow(graph.edges, edges, size - first, block) - flows[block]
      and net_flow(arcs, flows, size, 2 * block + 2)
        == flows[block] - outflow(graph.edges, edges, size - first, block)
  }

  prove every size in 0..first + 1 {
    end = exit_arc_of(graph, size)
    exited = if block < size { exit_flow(graph, flows, block) } else { 0 }
    if end <= arcs.size {
      net_flow(arcs, flows, end, 2 * block + 1) == at_start
        and net_flow(arcs, flows, end, 2 * block + 2) == at_end - exited
    }
  }
}
