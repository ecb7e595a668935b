// What the rows of a function's table have to show. Only claims use this.
import ./counts { Counts }
import ./profile { Profile }
import ./ranges { Ranges }
import ./rounding { Rounded }

pub spec fn has_every_count(found: Profile) -> Bool {
  found.landed.size == found.graph.blocks.size and has_one_for_each(found, found.counts)
}

pub spec fn has_one_for_each(found: Profile, counts: Counts) -> Bool {
  counts.blocks.size == found.graph.blocks.size
    and counts.exits.size == found.graph.blocks.size
    and counts.edges.size == found.graph.edges.size
}

// From `first` on, there's a row for each way out of the block, and so at least one.
pub spec fn show_block(
  rows: [List<Text>],
  first: Int,
  found: Profile,
  rounded: Rounded,
  index: Int,
) -> Bool {
  require has_every_count(found), has_one_for_each(found, rounded.counts)
  require 0 <= index < found.graph.blocks.size

  0 <= first < first + way_count(found, index) <= rows.size
    and every at in first..first + way_count(found, index) {
      is_row(rows[at], found, rounded, index, at - first)
    }
}

// Row 0 has the headings.
pub spec fn first_row(found: Profile, index: Int) -> Int {
  require has_every_count(found), index <= found.graph.blocks.size

  if index <= 0 { 1 } else { first_row(found, index - 1) + way_count(found, index - 1) }
}

// A block's ways are its edges, and then its exit, if it returns or a run was unfinished there.
pub spec fn way_count(found: Profile, index: Int) -> Int {
  require has_every_count(found), 0 <= index < found.graph.blocks.size

  block = found.graph.blocks[index]
  has_exit = block.exit == :returns or (block.exit == :unfinished and found.counts.exits[index] > 0)
  block.end_edge - block.first_edge + if has_exit { 1 } else { 0 }
}

pub spec fn is_row(row: [Text], found: Profile, rounded: Rounded, index: Int, way: Int) -> Bool {
  require has_every_count(found), has_one_for_each(found, rounded.counts)
  require 0 <= index < found.graph.blocks.size, way >= 0

  row.size >= 9
    and begins_row(row, found, rounded, index, way)
    and row[7] == destination(found, index, way)
    and shows_runs(
      row[8],
      times(found, found.counts, index, way),
      times(found, rounded.counts, index, way),
      rounded.multiple,
    )
}

// Runs that were rounded down to 0 are shown as less than the multiple.
pub spec fn shows_runs(cell: Str, exact: Int, rounded: Int, multiple: Int) -> Bool {
  if rounded == 0 and exact > 0 {
    cell == "<".bytes + decimal_with_commas(multiple)
  } else {
    cell == decimal_with_commas(rounded)
  }
}

// Only a block's first row has its name, samples, count and label.
pub spec fn begins_row(
  row: [Text],
  found: Profile,
  rounded: Rounded,
  index: Int,
  way: Int,
) -> Bool {
  require has_every_count(found), has_one_for_each(found, rounded.counts)
  require 0 <= index < found.graph.blocks.size

  if row.size < 7 { return false }
  if way > 0 {
    return every column in 0..7 { row[column] == "" }
  }

  block = found.graph.blocks[index]
  row[0] == block.name
    and row[2] == decimal_with_commas(found.landed[index])
    and shows_runs(
      row[5],
      found.counts.blocks[index],
      rounded.counts.blocks[index],
      rounded.multiple,
    )
    and if not block.is_reachable {
      row[6] == "unreachable"
    } else if found.landed[index] == 0 {
      row[6] == "inferred"
    } else {
      row[6] == "sampled"
    }
}

// If there are ranges, just the edges of a branch that ran have one, and it holds their share.
pub spec fn ends_row(
  row: [Text],
  found: Profile,
  chance_ranges: Ranges?,
  index: Int,
  way: Int,
) -> Bool {
  require has_every_count(found), 0 <= index < found.graph.blocks.size, way >= 0

  block = found.graph.blocks[index]
  count = found.counts.blocks[index]
  edges = block.end_edge - block.first_edge
  all = chance_ranges else return row.size <= 10
  if edges < 2 or count == 0 or way >= edges { return row.size <= 10 }

  range = all.by_block.get(index)?.get(way) else return false
  row.size == 11
    and row[10] == range.cell()
    and range.holds(times(found, found.counts, index, way), count)
}

pub spec fn destination(found: Profile, index: Int, way: Int) -> [u8] {
  require 0 <= index < found.graph.blocks.size, way >= 0

  block = found.graph.blocks[index]
  edge = block.first_edge + way
  if edge < block.end_edge {
    return found.graph.blocks[found.graph.edges[edge].to].name.bytes
  }

  if block.exit == :returns { "(return)".bytes } else { "(unfinished)".bytes }
}

pub spec fn times(found: Profile, counts: Counts, index: Int, way: Int) -> Int {
  require has_one_for_each(found, counts), 0 <= index < found.graph.blocks.size, way >= 0

  block = found.graph.blocks[index]
  edge = block.first_edge + way
  if edge < block.end_edge { counts.edges[edge] } else { counts.exits[index] }
}
