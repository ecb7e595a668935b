// Finds the likeliest routes through a function.
//
// A route starts at the entry or at the top of a loop, and ends at an exit or by going back to the
// top of a loop. Counts don't say which branches go together, so they're taken to be independent.
import ./blocks { Graph }
import ./counts { Counts }

pub type RouteCount = Int where 0 <= it <= 100, "has to be from 0 to 100"

// `back_to` is the top of the loop that it goes back to, or none if it leaves the function.
pub data Route { blocks: List<Size>, back_to: Size?, runs: F64 }

// The rest of a route from some block. `rank` says which of the next block's tails follows.
type Next = exit | back(to: Size) | onward(to: Size, rank: Size)

data Tail { chance: Wide, next: Next }

// A positive number, fraction * 2^exponent. A long route's chance is too small for a float, and a
// logarithm would lose the last digits of a large count.
data Wide { exponent: Int, fraction: F64 }

fn Wide.ratio(part: Size, whole: Size) -> Wide {
  (fraction, exponent) = (F64(part) / F64(whole)).frexp()
  Wide { exponent, fraction }
}

fn Wide.times(self, other: Wide) -> Wide {
  (fraction, carry) = (@fraction * other.fraction).frexp()
  Wide { exponent: @exponent + other.exponent + carry, fraction }
}

fn Wide.largest_first(self) -> (Int, F64) { (-@exponent, -@fraction) }
fn Wide.to_float(self) -> F64 { @fraction.ldexp(@exponent) }

// Returns the routes with the most runs, in order. The counts have to balance.
pub fn hottest(graph: Graph, counts: Counts, wanted: RouteCount) -> List<Route> {
  var tails = List.filled(graph.blocks.size, List<Tail>())
  var is_done = List.filled(graph.blocks.size, false), starts = List.filled(graph.blocks.size, 0)
  starts[0] = counts.entries

  // In this order, the only edges to a block that isn't done are those that close a loop.
  for from in post_order(graph, counts) {
    var found = List<Tail>()
    if counts.exits[from] > 0 {
      found.push(Tail { chance: Wide.ratio(counts.exits[from], counts.blocks[from]), next: :exit })
    }

    for edge in graph.blocks[from].first_edge..graph.blocks[from].end_edge {
      if counts.edges[edge] == 0 { continue }
      to = graph.edges[edge].to
      chance = Wide.ratio(counts.edges[edge], counts.blocks[from])
      if is_done[to] {
        for rank, tail in tails[to] {
          found.push(Tail { chance: chance.times(tail.chance), next: :onward(to, rank) })
        }
      } else {
        starts[to] += counts.edges[edge]
        found.push(Tail { chance, next: :back(to) })
      }
    }

    found.sort_by(tail => tail.chance.largest_first())
    found.truncate(wanted)
    tails[from] = found
    is_done[from] = true
  }

  var candidates = List<Candidate>()
  for start, count in starts {
    if count == 0 { continue }
    for rank, tail in tails[start] {
      candidates.push(Candidate { start, rank, runs: Wide.ratio(count, 1).times(tail.chance) })
    }
  }

  candidates.sort_by(candidate => candidate.runs.largest_first())
  candidates.first_items(wanted).map(candidate => follow(tails, candidate))
}

data Candidate { start: Size, rank: Size, runs: Wide }

fn follow(tails: [List<Tail>], candidate: Candidate) -> Route {
  var route = Route { blocks: [candidate.start], back_to: none, runs: candidate.runs.to_float() }
  var next = tails[candidate.start][candidate.rank].next
  while next is :onward(to, rank) {
    route.blocks.push(to)
    next = tails[to][rank].next
  }

  if next is :back(to) { route.back_to = to }
  route
}

// Returns the blocks that ran, in the order in which a depth-first search finishes with them.
fn post_order(graph: Graph, counts: Counts) -> List<Size> {
  var order = List<Size>(), path: List<Size> = [0], is_seen = List.filled(graph.blocks.size, false)
  var next_edge = graph.blocks.map(block => block.first_edge)
  is_seen[0] = true
  while path.last() is some(block) {
    edge = next_edge[block]
    if edge == graph.blocks[block].end_edge {
      order.push(block)
      _ = path.pop()
      continue
    }

    next_edge[block] += 1
    to = graph.edges[edge].to
    if counts.edges[edge] > 0 and not is_seen[to] {
      is_seen[to] = true
      path.push(to)
    }
  }

  order
}
