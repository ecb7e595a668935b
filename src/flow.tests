import random

fn ring(weights: [F64], estimates: [F64]) -> List<Arc> {
  size = weights.size
  List.filled_by(size, i => Arc {
    from: i,
    to: (i + 1) % size,
    weight: weights[i],
    estimate: estimates[i],
  })
}

test "arcs in a row get the weighted mean of their estimates" {
  expect circulate(2, ring([1.0, 3.0], [200.0, 100.0])) == [125, 125]
  expect circulate(3, ring([1.0, 4.0, 5.0], [1000.0, 0.0, 0.0])) == [100, 100, 100]
}

test "estimates that agree are left alone" {
  count = each(0, 1, 7, 1_000_003, 999_999_999_999_999)
  expect circulate(2, ring([1.0, 20.0], [F64(count), F64(count)])) == [count, count]
}

test "a squared misfit gives the nearest whole flow, however large" {
  count = each(0, 7, 1_000_003, 99_999_999_999_999)
  arcs = ring([1.0, 3.0], [F64(count) + 5.0, F64(count) + 0.75])
  expect circulate(2, arcs.map(arc => Arc { ..arc, misfit: :squared })) == [count + 2, count + 2]
}

test "a required arc is used, however much that costs" {
  var arcs = ring([1.0, 1.0e9], [0.0, 0.0])
  arcs[0].is_required = true
  expect circulate(2, arcs) == [1, 1]
}

test "single arcs carry one unit at most, so the cheapest few are chosen" {
  required = Arc { from: 0, to: 1, is_required: true, misfit: :single }
  choices = [5.0, 1.0, 9.0, 2.0].map(weight => Arc { from: 1, to: 0, weight, misfit: :single })
  expect circulate(2, List.filled(2, required) + choices) == [1, 1, 0, 1, 0, 1]
}

// A ring makes the network connected, and the other arcs go anywhere.
fn random_network(edit rng: random.Rng, node_count: Size, extra: Size, largest: Int) -> List<Arc> {
  var arcs = List<Arc>()
  for index in 0..node_count + extra {
    from = index % node_count
    hop = if index < node_count { 1 } else { 1 + rng.below(node_count - 1) }
    arcs.push(Arc {
      from,
      to: (from + hop) % node_count,
      weight: F64(rng.below(6)),
      estimate: if rng.chance(0.3) { 0.0 } else { rng.float() * F64(largest) },
      is_required: rng.chance(0.1),
    })
  }

  arcs
}

fn is_allowed(node_count: Size, arcs: [Arc], flows: [Size]) -> Bool {
  var net = List.filled(node_count, 0)
  for index, arc in arcs {
    if arc.is_required and flows[index] == 0 { return false }
    net[arc.from] -= flows[index]
    net[arc.to] += flows[index]
  }

  net.all(amount => amount == 0)
}

fn plain_unit_cost(arc: Arc, unit: Int) -> F64 {
  arc.weight * (1.0 - arc.estimate / (F64(unit) - 0.5))
}

fn plain_cost(arcs: [Arc], flows: [Size]) -> F64 {
  var total = 0.0
  for index, arc in arcs {
    for unit in 1..=flows[index] { total += plain_unit_cost(arc, unit) }
  }

  total
}

test "no flow on a small network is cheaper" (seed: u32) {
  var rng = random.new(seed)
  arcs = random_network(edit rng, 3, 2, 3)
  flows = circulate(3, arcs)
  expect is_allowed(3, arcs, flows)
  for number in 0..5.pow(5) {
    other: List<Size> = List.filled_by(5, digit => number / 5.pow(digit) % 5)
    if is_allowed(3, arcs, other) {
      expect plain_cost(arcs, flows) <= plain_cost(arcs, other) + 0.0001  // Prices are rounded.
    }
  }
}

// This is Bellman and Ford's test for a cycle of negative cost.
test "no cycle of a larger network lowers the cost" (seed: u32) {
  var rng = random.new(seed)
  node_count = 2 + rng.below(30)
  var arcs = random_network(edit rng, node_count, rng.below(40), 10.pow(rng.below(13)))

  // Sometimes, more arcs make hubs of two nodes.
  for _ in 0..rng.below(2) * 20 {
    other = rng.below(node_count)
    estimate = arcs[rng.below(arcs.size)].estimate
    arcs.push(Arc { from: 0, to: other, weight: 2.0, estimate })
    arcs.push(Arc { from: other, to: 1, weight: 3.0, estimate: estimate * rng.float() })
  }

  flows = circulate(node_count, arcs)
  expect is_allowed(node_count, arcs, flows)

  var moves = List<(Size, Size, F64)>()
  for index, arc in arcs {
    moves.push((arc.from, arc.to, plain_unit_cost(arc, flows[index] + 1)))
    if flows[index] > Int(arc.is_required) {
      moves.push((arc.to, arc.from, -plain_unit_cost(arc, flows[index])))
    }
  }

  var distances = List.filled(node_count, 0.0), has_changed = false
  for _ in 0..=node_count {
    has_changed = false
    for (from, to, cost) in moves {
      through = distances[from] + cost + 2.0 / price_scale  // Prices are rounded.
      if through < distances[to] {
        distances[to] = through
        has_changed = true
      }
    }
  }

  expect not has_changed
}

test "the check refuses a flow that's too high or too low" {
  arcs = ring([1.0, 1.0], [5.0, 5.0])
  expect is_cheapest(arcs, [5, 5], [Node {}, Node {}])
  flow = each(0, 4, 6)
  expect not is_cheapest(arcs, [flow, flow], [Node {}, Node { potential: each(-9, 0, 9) }])
}
