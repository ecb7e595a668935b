// Rounds a function's counts to multiples of a number, and keeps them in balance.
//
// At their nearest multiples they may not balance: 1,400 and 1,400 would make 3,000. Then some go
// to the multiple on their other side. Some such choice always balances, since a network that has a
// fractional flow between whole bounds has a whole one too. A minimum-cost flow finds the nearest.
import ./adjust { callers, end_node, start_node }
import ./blocks { Graph }
import ./counts { Counts }
import ./flow { Arc }

pub type Multiple = Int where 1 <= it <= 1_000_000_000, "has to be from 1 to 1,000,000,000"

// A function's counts as they're printed. With a multiple of 1, they're the exact ones.
pub data Rounded { multiple: Multiple, counts: Counts }

// A half goes up.
pub fn nearest(runs: Size, multiple: Multiple) -> Size {
  (runs + multiple / 2) / multiple * multiple
}

// The counts have to balance.
pub fn round_counts(graph: Graph, exact: Counts, multiple: Multiple) -> Counts {
  if multiple == 1 { return exact }
  closest = Counts {
    entries: nearest(exact.entries, multiple),
    blocks: exact.blocks.map(runs => nearest(runs, multiple)),
    edges: exact.edges.map(runs => nearest(runs, multiple)),
    exits: exact.exits.map(runs => nearest(runs, multiple)),
  }

  if closest.is_balanced(graph) { return closest }

  rounded = rebalanced(graph, exact, multiple)
  if not rounded.is_balanced(graph) { panic("the rounded counts don't balance") }
  rounded
}

fn rebalanced(graph: Graph, exact: Counts, multiple: Multiple) -> Counts {
  var figures = List<Figure>()
  for block, runs in exact.blocks {
    figures.push(Figure { from: start_node(block), to: end_node(block), runs })
  }

  for index, edge in graph.edges {
    figures.push(Figure {
      from: end_node(edge.from),
      to: start_node(edge.to),
      runs: exact.edges[index],
    })
  }

  entry = figures.size
  figures.push(Figure { from: callers, to: start_node(0), runs: exact.entries })
  for block, runs in exact.exits {
    figures.push(Figure { from: end_node(block), to: callers, runs })
  }

  rounded = round_figures(2 * graph.blocks.size + 1, figures, multiple)
  Counts {
    entries: rounded[entry],
    blocks: rounded[..exact.blocks.size],
    edges: rounded[exact.blocks.size..entry],
    exits: rounded[entry + 1..],
  }
}

// A count, as the runs that flow from one of a Network's nodes to another.
data Figure { from: Size, to: Size, runs: Size }

// The weight of moving a figure one run further. It's small so that prices stay in range along a
// path of millions of arcs, whatever the multiple.
const run_weight = 1.0 / 1024.0

// A half is as near either way, but goes up if it can. So going down counts as this many runs.
const half_down_runs = 1.0 / 1024.0

// Each figure starts at its nearest multiple, and has an arc that takes it to the other one.
fn round_figures(node_count: Size, figures: [Figure], multiple: Multiple) -> List<Size> {
  var rounded: List<Size> = figures.map(figure => nearest(figure.runs, multiple))
  var surplus = List.filled(node_count, 0), arcs = List<Arc>(), movable = List<Size>()
  for index, Figure { from, to, runs } in figures {
    error = rounded[index] - runs
    if error == 0 { continue }
    surplus[from] -= error
    surplus[to] += error

    weight = run_weight * max(F64(multiple - 2 * error.abs()), half_down_runs)
    (tail, head) = if error < 0 { (from, to) } else { (to, from) }
    arcs.push(Arc { from: tail, to: head, weight, misfit: :single })
    movable.push(index)
  }

  // One more node supplies each multiple that's left over, and takes each that's missing.
  for node, runs in surplus {
    (from, to) = if runs > 0 { (node_count, node) } else { (node, node_count) }
    arcs.grow_by(runs.abs() / multiple, Arc { from, to, is_required: true, misfit: :single })
  }

  moves = flow.circulate(node_count + 1, arcs)
  for arc, index in movable {
    rounded[index] += moves[arc] * multiple * (figures[index].runs - rounded[index]).sign()
  }

  rounded
}
