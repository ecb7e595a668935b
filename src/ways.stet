// Lets the samples that crossed a branch weigh on which way it went, but not on how often it ran.
//
// An arc's weight times its estimate is the sampled time that it stands for. A crossing sample's
// time is already on the arc of the block where it fired. So the ways get no new time. They take
// over time and weight from arcs whose flow is the sum of theirs, and divide that time as the
// crossing samples do. That leaves the cost of any flow in those proportions as it was.
import ./blocks { Graph }
import ./flow { Arc }
import ./network { block_arc, edge_arc }

// Less time than this is only a trace of a path that the guess had all but ruled out.
const least_time = 1.0e-9

// Only 16 instructions of 20 cycles can be near enough to a branch for their samples to cross it.
// More than that in each run means that the guess was too low.
const most_crossing_cycles = 320.0

// `crossed` has the time of the samples that crossed each edge, and `guessed_runs` is by block.
pub fn weigh(edit arcs: [Arc], graph: Graph, crossed: [F64], guessed_runs: [Size]) {
  claim every at, arc in arcs {
    arc.from == (old arcs)[at].from and arc.to == (old arcs)[at].to
  }

  arc_before = arcs_before(graph, arcs.size)
  for index, block in graph.blocks {
    wanted = crossed[block.first_edge..block.end_edge].sum()
    if wanted < least_time { continue }

    var weight = 0.0, time = 0.0, giver: Size? = block_arc(index)
    while giver is some(at) {
      edit arc = arcs[at]
      held = arc.weight * arc.estimate
      has_enough = time + held > wanted
      share = if has_enough { (wanted - time) / held } else { 1.0 }
      weight += share * arc.weight
      time += share * held
      arc.weight *= 1.0 - share
      giver = if has_enough { none } else { arc_before[at] }
    }

    // Where paths join, the rest of the time is on arcs with other flows. The ways get it anyway,
    // with a weight that offsets it if the branch runs as often as was guessed.
    if time < wanted and guessed_runs[index] > 0 {
      extra_weight = min((wanted - time) / F64(guessed_runs[index]), most_crossing_cycles)
      weight += extra_weight
      time += extra_weight * F64(guessed_runs[index])
    }

    for edge in block.first_edge..block.end_edge {
      edit way = arcs[edge_arc(graph, edge)]
      way.weight = weight
      way.estimate = time / weight * (crossed[edge] / wanted)
    }
  }
}

// For each arc, returns the one just before it, if the two always have the same flow.
fn arcs_before(graph: Graph, arc_count: Size) -> List<Size?> {
  ways_in = graph.ways_in(with_dead_code: true)
  var before = List<Size?>.filled(arc_count, none)
  for index, edge in graph.edges {
    source = graph.blocks[edge.from]
    arc = edge_arc(graph, index)
    if ways_in[edge.to] == 1 { before[block_arc(edge.to)] = arc }
    if not source.is_branch() and source.exit is none { before[arc] = block_arc(edge.from) }
  }

  before
}
