// Why rounding a flow on just the arcs that it uses leaves the whole network balanced.
part of timing

// `used` is in order, and has each of the first `size` arcs that has any flow.
spec fn lists_used_arcs(flows: [Size], used: [Size], size: Int) -> Bool {
  size <= flows.size
    and (every index in used { index < size })
    and (every later in 0..used.size {
      every earlier in 0..later { used[earlier] < used[later] }
    })
    and every index in 0..size {
      flows[index] == 0 or any each in used { each == index }
    }
}

// Each target joins the nodes that its arc does, except that an exit may go to the extra node.
spec fn have_same_ends(node_count: Int, arcs: [Arc], used: [Size], targets: [Arc]) -> Bool {
  used.size <= targets.size and every at, index in used {
    index < arcs.size
      and targets[at].from == arcs[index].from
      and (targets[at].to == arcs[index].to
        or (arcs[index].to == callers and targets[at].to == node_count))
  }
}

// `count` of the first `size` arcs are used.
proof fn unused_arcs_add_nothing(
  node_count: Int,
  arcs: [Arc],
  flows: [Size],
  used: [Size],
  targets: [Arc],
  rounded: [Size],
  size: Int,
  count: Int,
  node: Int,
) {
  require flows.size == arcs.size, rounded.size == targets.size, 0 < node < node_count
  require lists_used_arcs(flows, used, arcs.size), have_same_ends(node_count, arcs, used, targets)
  require 0 <= size <= arcs.size, 0 <= count <= used.size
  require every at, index in used {
    flows[index] == rounded[at] and (at < count) == (index < size)
  }

  claim net_flow(arcs, flows, size, node) == net_flow(targets, rounded, count, node)

  is_used = count > 0 and used[count - 1] == size - 1
  if size > 0 {
    fewer = if is_used { count - 1 } else { count }
    unused_arcs_add_nothing(node_count, arcs, flows, used, targets, rounded, size - 1, fewer, node)
  }
}
