// Finds the loops that run in a row, one after another.
import ./blocks { Graph }

// Every way to a loop goes through its top. So one with several ways in isn't a Loop.
data Loop { top: Size, has_block: List<Bool> }

// For each edge that leaves a loop, returns how many other loops are in a row with that one. Two
// are in a row if neither is inside the other, and every way to one goes through the other.
pub fn others_in_row(graph: Graph) -> List<Size> {
  links = graph.links()
  (dominators, backward) = (links.dominators(0), links.reversed())
  var loops = List<Loop>()
  for top in 0..graph.blocks.size {
    ends =
      backward.successors(top).map(end => Int(end)).filter(end => dominators.dominates(top, end))
    if ends.is_empty() { continue }
    loops.push(Loop { top, has_block: backward.reached_along(ends, (block, _) => block != top) })
  }

  var found: List<Size> = graph.edges.map(_ => 0)
  for own in loops {
    others = loops.count(other => {
      not own.has_block[other.top]
        and not other.has_block[own.top]
        and (dominators.dominates(own.top, other.top) or dominators.dominates(other.top, own.top))
    })

    for index, edge in graph.edges {
      if own.has_block[edge.from] and not own.has_block[edge.to] {
        found[index] = max(found[index], others)
      }
    }
  }

  found
}
