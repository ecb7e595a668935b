// Why a circulation balances: the surpluses are true ones, and each path is made of whole arcs.
part of flow

spec fn is_tallied(arcs: [Arc], circulation: Circulation) -> Bool {
  circulation.flows.size == arcs.size and every node, surplus in circulation.surplus {
    surplus == net_flow(arcs, circulation.flows, arcs.size, node)
  }
}

spec fn follows_arcs(arcs: [Arc], search: PathSearch) -> Bool {
  moves_follow_arcs(arcs, search) and arrivals_follow_arcs(arcs, search.nodes, arcs.size)
}

// A move that has a price, or can be given one, goes to an end of its arc.
spec fn moves_follow_arcs(arcs: [Arc], search: PathSearch) -> Bool {
  (every move in search.moves {
    is_end_of(arcs, move.arc, move.to)
      or (move.price_there == blocked and move.price_back == blocked)
  })
    and every (forward, backward) in search.moves_of_arc {
      search.moves.get(forward) is some(there)
        and is_end_of(arcs, there.arc, there.to)
        and search.moves.get(backward) is some(back)
        and is_end_of(arcs, back.arc, back.to)
    }
}

// Each end of the first `size` arcs was arrived at by an arc of its own.
spec fn arrivals_follow_arcs(arcs: [Arc], nodes: [Node], size: Int) -> Bool {
  every index, node in nodes {
    every arc in 0..size {
      if is_end_of(arcs, arc, index) { is_end_of(arcs, node.arrived_by, index) }
    }
  }
}

spec fn is_end_of(arcs: [Arc], index: Int, node: Int) -> Bool {
  0 <= index < arcs.size and (arcs[index].from == node or arcs[index].to == node)
}
