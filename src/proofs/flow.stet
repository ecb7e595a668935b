// Why a circulation balances: the surpluses are true ones, and each path is made of whole arcs.
part of flow

spec fn is_tallied(arcs: [Arc], circulation: Circulation) -> Bool {
  circulation.flows.size == arcs.size and every node, surplus in circulation.surplus {
    surplus == net_flow(arcs, circulation.flows, arcs.size, node)
  }
}

spec fn follows_arcs(arcs: [Arc], search: Search) -> Bool {
  moves_follow_arcs(arcs, search) and arrivals_follow_arcs(arcs, search.nodes, arcs.size)
}

// A move that has a price, or can be given one, goes to an end of its arc.
spec fn moves_follow_arcs(arcs: [Arc], search: Search) -> Bool {
  (every move in search.moves {
    is_end_of(arcs, move.arc, move.to)
      or (move.price_there == blocked and move.price_back == blocked)
  })
    and every (forward, backward) in search.moves_of_arc {
      search.moves.get(forward) is some(there)
        and is_end_of(arcs, there.arc, there.to)
        and search.moves.get(backward) is some(back)
        and is_end_of(arcs, back.arc, back.to)
    }
}

// Each end of the first `size` arcs was arrived at by an arc of its own.
spec fn arrivals_follow_arcs(arcs: [Arc], nodes: [Node], size: Int) -> Bool {
  every index, node in nodes {
    every arc in 0..size {
      if is_end_of(arcs, arc, index) { is_end_of(arcs, node.arrived_by, index) }
    }
  }
}

spec fn is_end_of(arcs: [Arc], index: Int, node: Int) -> Bool {
  0 <= index < arcs.size and (arcs[index].from == node or arcs[index].to == node)
}

proof fn one_flow_changes(arcs: [Arc], before: [Size], after: [Size], index: Int, size: Int) {
  require 0 <= index < arcs.size, index < before.size, after.size == before.size
  require every at in 0..before.size { at == index or after[at] == before[at] }
  claim if size <= arcs.size and size <= before.size {
    every node: Int {
      change = if index < size { after[index] - before[index] } else { 0 }
      net_flow(arcs, after, size, node)
        == net_flow(arcs, before, size, node)
          + (if arcs[index].to == node { change } else { 0 })
          - (if arcs[index].from == node { change } else { 0 })
    }
  }

  if size > 0 { one_flow_changes(arcs, before, after, index, size - 1) }
}

proof fn lone_node_has_no_flow(arcs: [Arc], flows: [Size], size: Int, node: Int) {
  claim net_flow(arcs, flows, size, node) == 0
    or any arc in arcs { arc.from == node or arc.to == node }
}
