// Lets loops with several ways in share their forced runs.
//
// Each such loop is first given a way in for itself alone, since where a run goes after its loop
// isn't known until the flow is solved. Then the forced edges that no sampled block needs are
// dropped, and it's solved again. An edge is only dropped once, so this isn't a search.
import ./blocks { Graph }
import ./counts { Counts }

// Each list has a flag for each edge.
pub type Sharing {
  is_lap: List<Bool>,  // A stranded loop went around by it, so a run that enters the loop can too.
  was_dropped: List<Bool>,
  pub readonly is_relied_on: List<Bool>,  // These reach the sampled blocks, after the latest drops.
}

pub fn Sharing.new(graph: Graph) -> Sharing {
  no_edges = graph.edges.map(_ => false)
  Sharing { is_lap: no_edges, was_dropped: no_edges, is_relied_on: no_edges }
}

pub fn Sharing.note_laps(edit self, graph: Graph, counts: Counts, stranded: [Size]) {
  for block in stranded {
    for edge in graph.blocks[block].first_edge..graph.blocks[block].end_edge {
      if counts.edges[edge] > 0 { @is_lap[edge] = true }
    }
  }
}

// Returns forced edges without which the other runs still reach every sampled block. They're tried
// one at a time, or two loops whose runs go through each other would both lose their ways in.
pub fn Sharing.drop_spare(
  edit self,
  graph: Graph,
  counts: Counts,
  sampled: [Size],
  forced: [Size],
) -> List<Size> {
  var is_open = List.filled_by(graph.edges.size, edge => counts.edges[edge] > 0 or @is_lap[edge])
  var spare = List<Size>()
  for edge in forced {
    if @was_dropped[edge] { continue }
    is_open[edge] = false
    is_reached = graph.reached(is_open)
    if sampled.all(block => is_reached[block]) {
      @was_dropped[edge] = true
      spare.push(edge)
    } else {
      is_open[edge] = true
    }
  }

  @is_relied_on = is_open
  spare
}
