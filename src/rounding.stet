// Rounds a function's counts to multiples of a number, and keeps them in balance.
//
// At their nearest multiples they may not balance: 1,400 and 1,400 would make 3,000. Then some go
// to the multiple on their other side. Some such choice always balances, since a network that has a
// fractional flow between whole bounds has a whole one too. A minimum-cost flow finds the nearest.
import ./blocks { Graph }
import ./counts { Counts, flow_is_conserved }
import ./flow { Arc }
import ./network

pub type Multiple = Int where 1 <= it <= 1_000_000_000, "has to be from 1 to 1,000,000,000"

// A function's counts as they're printed. With a multiple of 1, they're the exact ones.
pub data Rounded { multiple: Multiple, counts: Counts }

// So a count that's a multiple already, such as 0, stays as it is.
pub spec fn is_near(exact: Int, rounded: Int, multiple: Multiple) -> Bool {
  rounded % multiple == 0 and exact - multiple < rounded < exact + multiple
}

spec fn are_near(exact: [Size], rounded: [Size], multiple: Multiple) -> Bool {
  rounded.size == exact.size and every at, runs in exact { is_near(runs, rounded[at], multiple) }
}

pub spec fn is_rounding_of(exact: Counts, rounded: Counts, multiple: Multiple) -> Bool {
  is_near(exact.entries, rounded.entries, multiple)
    and are_near(exact.blocks, rounded.blocks, multiple)
    and are_near(exact.edges, rounded.edges, multiple)
    and are_near(exact.exits, rounded.exits, multiple)
}

// A half goes up.
pub fn nearest(runs: Size, multiple: Multiple) -> Size {
  claim result % multiple == 0 and -multiple < 2 * (result - runs) <= multiple

  (runs + multiple / 2) / multiple * multiple
}

pub fn round_counts(graph: Graph, exact: Counts, multiple: Multiple) -> Counts {
  proved require flow_is_conserved(graph, exact)
  claim is_rounding_of(exact, result, multiple)
  claim if multiple == 1 { result == exact }
  claim flow_is_conserved(graph, result)  // This holds because it's checked on every call.

  if multiple == 1 { return exact }
  closest = Counts {
    entries: nearest(exact.entries, multiple),
    blocks: exact.blocks.map(runs => nearest(runs, multiple)),
    edges: exact.edges.map(runs => nearest(runs, multiple)),
    exits: exact.exits.map(runs => nearest(runs, multiple)),
  }

  if closest.is_balanced(graph) { return closest }

  rounded = rebalanced(graph, exact, multiple)
  if not rounded.is_balanced(graph) { panic("the rounded counts don't balance") }
  rounded
}

fn rebalanced(graph: Graph, exact: Counts, multiple: Multiple) -> Counts {
  proved require flow_is_conserved(graph, exact)
  claim is_rounding_of(exact, result, multiple)

  network.counts_of(graph, round_flows(graph, network.flows_of(graph, exact), multiple))
}

// The weight of moving a figure one run further. It's small so that prices stay in range along a
// path of millions of arcs, whatever the multiple.
const run_weight = 1.0 / 1024.0

// A half is as near either way, but goes up if it can. So going down counts as this many runs.
const half_down_runs = 1.0 / 1024.0

// Each figure starts at its nearest multiple, and has an arc that takes it to the other one.
fn round_flows(graph: Graph, exact: [Size], multiple: Multiple) -> List<Size> {
  claim are_near(exact, result, multiple)

  node_count = network.node_count(graph)
  var rounded: List<Size> = exact.map(runs => nearest(runs, multiple))
  var surplus = List.filled(node_count, 0), arcs = List<Arc>(), movable = List<Size>()
  for index, Arc { from, to, .. } in network.bare_arcs(graph) {
    error = rounded[index] - exact[index]
    if error == 0 { continue }
    surplus[from] -= error
    surplus[to] += error

    weight = run_weight * max(F64(multiple - 2 * error.abs()), half_down_runs)
    (tail, head) = if error < 0 { (from, to) } else { (to, from) }
    arcs.push(Arc { from: tail, to: head, weight, misfit: :single })
    movable.push(index)
  }

  // One more node supplies each multiple that's left over, and takes each that's missing.
  for node, runs in surplus {
    (from, to) = if runs > 0 { (node_count, node) } else { (node, node_count) }
    arcs.grow_by(runs.abs() / multiple, Arc { from, to, is_required: true, misfit: :single })
  }

  moves = flow.circulate(node_count + 1, arcs)
  for arc, index in movable {
    if moves[arc] > 0 {
      rounded[index] = other_side(exact[index], rounded[index], multiple)
    }
  }

  rounded
}

fn other_side(exact: Size, rounded: Size, multiple: Multiple) -> Size {
  claim if is_near(exact, rounded, multiple) { is_near(exact, result, multiple) }

  rounded + multiple * (exact - rounded).sign()
}
