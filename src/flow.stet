// Finds the whole-number circulation that's closest to an estimate for each arc.
//
// A flow x on an arc costs weight * (x - estimate * ln x). That's least at the estimate, and is the
// usual measure of misfit for a quantity that was sampled. It's convex, so this is a minimum-cost
// flow in which each unit on an arc has a higher price than the one before.
//
// The method is capacity scaling (Ahuja, Magnanti and Orlin, "Network Flows", section 14.5). Flow
// moves in steps of a power of two, which is halved until it's 1. Each node has a potential, and no
// step is ever left whose price is less than the rise in potential along it. So there's no cycle of
// steps that would lower the cost.
part proofs/flow

import random

// How the cost of an arc's flow grows with its distance from the estimate.
pub type Misfit =
  | sampling  // as above
  | squared   // for rounding, since it tells one unit from the next however large the flow is
  | single    // one unit at most, which costs the weight, in a network that has no estimates

pub data Arc {
  from: Size,
  to: Size,
  weight: F64 = 0.0,
  estimate: F64 = 0.0,
  is_required: Bool = false,  // Its flow has to be at least 1.
  misfit: Misfit = :sampling,
}

// Prices are whole numbers, so that sums of them are exact. This many make one unit of weight.
const price_scale = 1_048_576.0

// This is worth more than any cycle of arcs costs, so a lower price would change nothing.
const lowest_price = -(1 << 60)

// The price of a step that can't be taken.
const blocked = Int.max_value()

// Returns the price of each unit as the flow rises from `low` to `low + step`, which is the cost's
// slope in the middle. It's rounded away from zero, so that an estimate always wins a near tie.
pub fn Arc.price(self, low: Int, step: Int) -> Int {
  if @is_required and low + step == 1 { return lowest_price }
  middle = F64(low) + 0.5 * F64(step)
  slope = price_scale * @weight * match @misfit {
    :sampling => 1.0 - @estimate / middle
    :squared => (middle - @estimate) / F64(step)  // Measuring in steps keeps large ones in range.
    :single => if low == 0 { 1.0 } else { return blocked }
  }

  (if slope > 0.0 { slope.ceil() } else { slope.floor() }).to_int_clamped(low: lowest_price)
}

// What flows into a node along the first `size` arcs, less what flows out of it.
pub spec fn net_flow(arcs: [Arc], flows: [Size], size: Int, node: Int) -> Int {
  if size <= 0 or size > arcs.size or size > flows.size { return 0 }
  net_flow(arcs, flows, size - 1, node)
    + (if arcs[size - 1].to == node { flows[size - 1] } else { 0 })
    - (if arcs[size - 1].from == node { flows[size - 1] } else { 0 })
}

// Returns the flow on each arc. An arc that has an estimate or is required has to be on a cycle.
pub fn circulate(node_count: Size, arcs: [Arc]) -> List<Size> {
  claim result.size == arcs.size
  claim every node in 0..node_count { net_flow(arcs, result, arcs.size, node) == 0 }

  var circulation = Circulation(node_count, arcs), search = PathSearch(node_count, arcs)

  // Going through a long function in order would use up the shortages just ahead, and so make each
  // search longer than the last. The seed is fixed, so the result is always the same.
  var order: List<Size> = List.filled_by(node_count, node => node), rng = random.new(0)
  rng.shuffle(edit order)

  var step = first_step(arcs)
  while step >= 1 {
    // The flow balances before and after each size of step.
    invariant every surplus in circulation.surplus { surplus == 0 }

    for index in 0..arcs.size { settle(edit circulation, edit search, arcs, index, step) }

    // A search through a hub is slow, so the other nodes first leave their differences there, where
    // most of them cancel out.
    for node in order {
      while circulation.surplus[node] != 0 and not search.nodes[node].is_hub() {
        even_out(edit circulation, edit search, arcs, node, step, stops_at_hubs: true)
      }
    }

    for at, node in order {
      while circulation.surplus[node] != 0 {
        invariant is_tallied(arcs, circulation)
          and follows_arcs(arcs, search)
          and circulation.surplus.size == node_count
        invariant every done in order[..at] { circulation.surplus.get(done) == 0 }

        even_out(edit circulation, edit search, arcs, node, step, stops_at_hubs: false)
      }
    }

    step /= 2
  }

  if not is_cheapest(arcs, circulation.flows, search.nodes) { panic("a cheaper flow exists") }
  circulation.flows
}

fn first_step(arcs: [Arc]) -> Int {
  var largest = 1.0
  for arc in arcs { largest = max(largest, arc.estimate) }
  whole = largest.to_int(low: 1) else panic("an estimate fits in an Int")
  1 << (whole.bit_width() - 1)
}

// Prices an arc for a new size of step, and takes any step along it that has become worthwhile.
fn settle(
  edit circulation: Circulation,
  edit search: PathSearch,
  arcs: [Arc],
  index: Size,
  step: Int,
) {
  proved require is_tallied(arcs, circulation) and follows_arcs(arcs, search)
  claim is_tallied(arcs, circulation) and follows_arcs(arcs, search)
  claim circulation.surplus.size == old circulation.surplus.size

  arc = arcs[index]
  rise = search.nodes[arc.to].potential - search.nodes[arc.from].potential
  while arc.price(circulation.flows[index], step) < rise { circulation.add(arcs, index, step) }
  while circulation.flows[index] >= step
      and arc.price(circulation.flows[index] - step, step) > rise {
    circulation.add(arcs, index, -step)
  }

  search.set_prices(arc, index, circulation.flows[index], step)
}

// Sends away one step of a node's surplus, or fetches one that it lacks, along the cheapest path.
fn even_out(
  edit circulation: Circulation,
  edit search: PathSearch,
  arcs: [Arc],
  start: Size,
  step: Int,
  stops_at_hubs: Bool,
) {
  proved require is_tallied(arcs, circulation) and follows_arcs(arcs, search)
  claim is_tallied(arcs, circulation) and follows_arcs(arcs, search)
  claim circulation.surplus.size == old circulation.surplus.size

  // Only the two ends of the path change, so a node that's even stays even.
  claim every node, surplus in old circulation.surplus {
    if surplus == 0 and node != start and not stops_at_hubs { circulation.surplus[node] == 0 }
  }

  direction = circulation.surplus[start].sign()
  var node = search.nearest(start, direction, (index, candidate) => {
    circulation.surplus[index] * direction < 0 or (stops_at_hubs and candidate.is_hub())
  })

  spec goal = node
  while node != start {
    invariant stops_at_hubs or any each in arcs { each.from == node or each.to == node }
    invariant stops_at_hubs or every other, surplus in old circulation.surplus {
      circulation.surplus[other]
        == surplus
          + (if other == goal { direction * step } else { 0 })
          - (if other == node { direction * step } else { 0 })
    }

    index = Int(search.nodes[node].arrived_by)
    arc = arcs[index]
    is_forward = arc.to == node
    circulation.add(arcs, index, direction * (if is_forward { step } else { -step }))
    search.set_prices(arc, index, circulation.flows[index], step)
    node = if is_forward { arc.from } else { arc.to }
  }
}

// Any change to a circulation is a set of cycles, around which the potentials cancel out. So if no
// unit can be added or removed for less than the rise in potential, no change lowers the cost.
fn is_cheapest(arcs: [Arc], flows: [Size], nodes: [Node]) -> Bool {
  for index, arc in arcs {
    rise = nodes[arc.to].potential - nodes[arc.from].potential
    if arc.price(flows[index], 1) < rise { return false }
    if flows[index] > 0 and arc.price(flows[index] - 1, 1) > rise { return false }
  }

  true
}

// A node's surplus is what flows in, less what flows out.
data Circulation { flows: List<Size>, surplus: List<Int> }

fn Circulation.new(node_count: Size, arcs: [Arc]) -> Circulation {
  claim is_tallied(arcs, result) and result.surplus.size == node_count
  claim every surplus in result.surplus { surplus == 0 }

  Circulation { flows: List.filled(arcs.size, 0), surplus: List.filled(node_count, 0) }
}

fn Circulation.add(edit self, arcs: [Arc], index: Size, amount: Int) {
  claim if is_tallied(arcs, old self) { is_tallied(arcs, self) }

  @flows[index] += amount
  @surplus[arcs[index].from] -= amount
  @surplus[arcs[index].to] += amount
}

// An arc as one of its ends sees it, with the prices of a step to the other end and of one from it.
data Move { to: u32 = 0, arc: u32 = 0, price_there: Int = blocked, price_back: Int = blocked }

// Its moves are first_move..end_move. The last two fields belong to the search that's under way.
data Node {
  first_move: u32 = 0,
  end_move: u32 = 0,
  potential: Int = 0,
  distance: Int = blocked,
  arrived_by: u32 = 0,
}

// A hub has many arcs, as a large switch does.
fn Node.is_hub(self) -> Bool { @end_move - @first_move > 16 }

// The state of Dijkstra's search, which is kept so that a short search touches little memory.
data PathSearch {
  nodes: List<Node>,
  moves: List<Move>,
  moves_of_arc: List<(u32, u32)>,
  touched: List<u32> = [],
  level: List<u32> = [],  // These are as near as the nearest node, and so skip the heap.
  farther: Heap<(Int, u32)> = Heap(),
}

fn PathSearch.new(node_count: Size, arcs: [Arc]) -> PathSearch {
  claim follows_arcs(arcs, result)

  var degrees = List.filled(node_count, u32(0))
  for arc in arcs {
    degrees[arc.from] += 1
    degrees[arc.to] += 1
  }

  var nodes = List<Node>(), move_count = u32(0)
  for degree in degrees {
    nodes.push(Node { first_move: move_count, end_move: move_count })
    move_count += degree
  }

  var search = PathSearch { nodes, moves: List.filled(move_count, Move {}), moves_of_arc: [] }
  for index, arc in arcs {
    forward = search.add_move(arc.from, arc.to, index)
    backward = search.add_move(arc.to, arc.from, index)
    search.moves_of_arc.push((forward, backward))
  }

  search
}

fn PathSearch.add_move(edit self, from: Size, to: Size, arc: Size) -> u32 {
  at = @nodes[from].end_move
  @moves[at] = Move { to: u32(to), arc: u32(arc) }
  @nodes[from].end_move += 1
  @nodes[from].arrived_by = u32(arc)  // So it's one of the node's own arcs, even before a search.
  at
}

fn PathSearch.set_prices(edit self, arc: Arc, index: Size, flow: Size, step: Int) {
  claim every arcs: List<Arc> {
    if follows_arcs(arcs, old self) { follows_arcs(arcs, self) }
  }

  (forward, backward) = @moves_of_arc[index]
  up = arc.price(flow, step)
  down = if flow >= step { -arc.price(flow - step, step) } else { blocked }
  (@moves[forward].price_there, @moves[forward].price_back) = (up, down)
  (@moves[backward].price_there, @moves[backward].price_back) = (down, up)
}

// Returns the nearest goal, and leaves the path to it in `arrived_by`. The potentials then rise
// along that path by exactly its prices. The direction is 1 for a path from the start, and -1 for
// a path to it.
fn PathSearch.nearest(
  edit self,
  start: Size,
  direction: Int,
  is_goal: fn(Size, Node) -> Bool,
) -> Size {
  claim any found: Node { is_goal(result, found) }
  claim every arcs: List<Arc> {
    if follows_arcs(arcs, old self) { follows_arcs(arcs, self) }
  }

  @nodes[start].distance = 0
  @touched.push(u32(start))
  var node = start, distance = 0
  while not is_goal(node, @nodes[node]) {
    @reach_neighbors(node, distance, direction)
    (distance, node) = @next_nearest(distance)
  }

  for index in @touched {
    edit touched = @nodes[index]
    if touched.distance < distance {
      touched.potential -= direction * (distance - touched.distance)
    }

    touched.distance = blocked
  }

  @touched.clear()
  @level.clear()
  @farther.clear()
  node
}

fn PathSearch.reach_neighbors(edit self, from: Size, distance: Int, direction: Int) {
  claim every arcs: List<Arc> {
    if follows_arcs(arcs, old self) { follows_arcs(arcs, self) }
  }

  potential = @nodes[from].potential
  for at in @nodes[from].first_move..@nodes[from].end_move {
    move = @moves[at]
    price = if direction > 0 { move.price_there } else { move.price_back }
    if price == blocked { continue }
    edit neighbor = @nodes[move.to]
    through = distance + price - direction * (neighbor.potential - potential)
    if through >= neighbor.distance { continue }

    if neighbor.distance == blocked { @touched.push(move.to) }
    neighbor.distance = through
    neighbor.arrived_by = move.arc
    if through == distance {
      @level.push(move.to)
    } else {
      @farther.push((through, move.to), (a, b) => a.0 < b.0)
    }
  }
}

fn PathSearch.next_nearest(edit self, distance: Int) -> (Int, Size) {
  if @level.pop() is some(node) { return (distance, node) }
  loop {
    (queued, node) =
      @farther.pop((a, b) => a.0 < b.0) else panic("the steps that unbalanced a node can be undone")
    if queued == @nodes[node].distance { return (queued, node) }
  }
}
