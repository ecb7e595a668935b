// Says how far each of a function's chances can be trusted.
import parallel
import ./allowed { Percent, EndSearch }
import ./circuit { Way }
import ./likelihood { Likelihood }
import ./loops
import ./machine { Function, Skid }
import ./profile { Profile }
import ./rows_shown

pub data Range { low: Percent, high: Percent }

pub fn Range.cell(self) -> Text { "{@low}-{@high}%" }

// A branch that ran has a range for each of its edges, and other blocks have none.
pub data Ranges { by_block: List<List<Range>> }

pub spec fn Range.holds(self, times: Int, count: Int) -> Bool {
  @low * count <= 100 * times <= @high * count
}

// Each edge that has a chance has a range that holds it, and nothing else has a range.
pub spec fn hold_chances(ways: [Range], found: Profile, index: Int) -> Bool {
  require rows_shown.has_every_count(found), 0 <= index < found.graph.blocks.size

  block = found.graph.blocks[index]
  count = found.counts.blocks[index]
  edges = block.end_edge - block.first_edge
  ways.size == (if edges > 1 and count > 0 { edges } else { 0 }) and every way, range in ways {
    range.holds(found.counts.edges[block.first_edge + way], count)
  }
}

pub spec fn Ranges.suit(self, found: Profile) -> Bool {
  require rows_shown.has_every_count(found)

  @by_block.size == found.graph.blocks.size
    and every index, ways in @by_block { hold_chances(ways, found, index) }
}

pub fn find(function: Function, by_offset: [Size], late_by: Skid, found: Profile) -> Ranges {
  proved require rows_shown.has_every_count(found)
  claim result.suit(found)

  size = found.graph.blocks.size
  var by_block = List.filled(size, List<Range>())
  if not any index in 0..size { has_chances(found, index) } { return Ranges { by_block } }

  model = Likelihood(function, found.graph, by_offset, late_by)
  search = EndSearch(model)
  in_row = loops.others_in_row(found.graph)
  ends = parallel.filled_by(size, index => {
    if not has_chances(found, index) { return List<Range>() }
    block = found.graph.blocks[index]
    allowed_ranges(
      search,
      in_row[block.first_edge..block.end_edge],
      model.circuit.arcs_of(index).ways.map(arc => Way { block: index, arc }),
    )
  })

  for index, block in found.graph.blocks {
    if not has_chances(found, index) { continue }
    by_block[index] = List.filled_by(block.end_edge - block.first_edge, way => {
      ends[index][way].widened(
        found.counts.edges[block.first_edge + way],
        found.counts.blocks[index],
      )
    })
  }

  Ranges { by_block }
}

fn has_chances(found: Profile, index: Size) -> Bool {
  found.graph.blocks[index].is_branch() and found.counts.blocks[index] > 0
}

// `ways` has the block's edges, and then any exit. `in_row` has, for each edge that leaves a loop,
// the other loops in its row. Those widen the ends at which the loop is left more often.
fn allowed_ranges(search: EndSearch, in_row: [Size], ways: [Way]) -> List<Range> {
  highs = parallel.filled_by(in_row.size, way => search.end(ways[way], :high, in_row[way]))

  parallel.filled_by(highs.size, way => {
    // Of just two ways, one is lowest where the other is highest. Of more, that's so if the other
    // can have all of the runs.
    low = if ways.size == 2 {
      100 - highs[1 - way]
    } else if any other, high in highs { other != way and high == 100 } {
      0
    } else {
      other_loops = max(in_row[..way].max() else 0, in_row[way + 1..].max() else 0)
      search.end(ways[way], :low, other_loops)
    }

    Range { low, high: highs[way] }
  })
}

// Whole or forced runs can leave the report's own chance outside what the samples allow.
fn Range.widened(self, times: Size, count: Size) -> Range {
  require times <= count, count > 0
  claim result.holds(times, count)

  // No chance is lost from the range, and an end only moves as far as it has to.
  claim result.low <= @low and result.high >= @high
  claim result.low == @low or (result.low + 1) * count > 100 * times
  claim result.high == @high or (result.high - 1) * count < 100 * times

  Range { low: min(@low, 100 * times / count), high: max(@high, (100 * times).ceil_div(count)) }
}

// A branch that ran is decided if one way's range starts above the end of each other way's.
pub fn is_undecided(ways: [Range]) -> Bool {
  not ways.is_empty() and not any leader, range in ways {
    every way, other in ways { way == leader or range.low > other.high }
  }
}

// A decided branch never favors a way that the report's own counts don't.
pub proof fn decided_has_a_hottest_way(ways: [Range], times: [Size], count: Size) {
  require ways.size == times.size, ways.size > 0, count > 0, not is_undecided(ways)
  require every way, range in ways { range.holds(times[way], count) }
  claim any leader, range in ways {
    every way, other in ways {
      way == leader or (range.low > other.high and times[leader] > times[way])
    }
  }
}
