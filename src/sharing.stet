// Lets loops with several ways in share their forced runs.
//
// Each such loop is first given a way in for itself alone, since where a run goes after its loop
// isn't known until the flow is solved. Then the forced edges that no sampled block needs are
// dropped, and it's solved again. An edge is only dropped once, so this isn't a search.
import ./blocks { Graph }
import ./counts { Counts }
import ./flow { Arc }
import ./network { block_arc, edge_arc }

// Each list has a flag for each edge.
pub type Sharing {
  is_lap: List<Bool>,  // A stranded loop went around by it, so a run that enters the loop can too.
  was_dropped: List<Bool>,
  pub readonly is_open: List<Bool>,  // The latest drops left these to reach the sampled blocks.
}

pub fn Sharing.new(graph: Graph) -> Sharing {
  no_edges = graph.edges.map(_ => false)
  Sharing { is_lap: no_edges, was_dropped: no_edges, is_open: graph.edges.map(_ => true) }
}

pub fn Sharing.note_laps(edit self, graph: Graph, counts: Counts, stranded: [Size]) {
  for block in stranded {
    for edge in graph.blocks[block].first_edge..graph.blocks[block].end_edge {
      if counts.edges[edge] > 0 { @is_lap[edge] = true }
    }
  }
}

// Stops requiring the edges without which the other runs still reach every sampled block, and
// returns whether there were any. With detours, a run through a loop can reach all of that loop.
pub fn Sharing.drop_spare(
  edit self,
  edit arcs: [Arc],
  graph: Graph,
  counts: Counts,
  with_detours: Bool,
) -> Bool {
  claim every at, arc in arcs {
    arc.from == (old arcs)[at].from and arc.to == (old arcs)[at].to
  }

  is_detour = if with_detours { edges_in_tangles(graph) } else { graph.edges.map(_ => false) }
  for edge, runs in counts.edges {
    @is_open[edge] = runs > 0 or @is_lap[edge] or is_detour[edge]
  }

  // They're tried one at a time, or two loops whose runs go through each other would both lose
  // their ways in.
  var has_dropped = false
  for edge in 0..graph.edges.size {
    at = edge_arc(graph, edge)
    if not arcs[at].is_required or @was_dropped[edge] or is_detour[edge] { continue }

    @is_open[edge] = false
    is_needed = any block, is_reached in graph.reached(@is_open) {
      not is_reached and arcs[block_arc(block)].is_required
    }

    if is_needed {
      @is_open[edge] = true
    } else {
      arcs[at].is_required = false
      @was_dropped[edge] = true
      has_dropped = true
    }
  }

  has_dropped
}

// Returns whether each edge is inside a loop with several ways in. Those are the loops that are
// left without the edges that go back to a top.
fn edges_in_tangles(graph: Graph) -> List<Bool> {
  links = graph.links()
  dominators = links.dominators(0)
  onward = links.filter_edges((from, edge) => not dominators.dominates(edge.target, from))
  loops = onward.strongly_connected_components().labels
  graph.edges.map(edge => loops[edge.from] == loops[edge.to])
}
