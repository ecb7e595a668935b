// Writes the report, with a section for each function.
import parallel
import unicode { Align }
import ./adjust
import ./blocks { Block }
import ./machine { Function, Skid }
import ./profile { Profile }
import ./samples { Period, Samples }

// Returns the report in pieces. The functions with the most samples come first.
pub fn write(functions: [Function], counted: Samples, late_by: Skid) -> List<Text> {
  var sections = parallel.map(functions, function => section(function, counted, late_by))
  sections.sort_by_int(each => -each.samples)

  var pieces: List<Text> = [summary(counted, late_by)]
  for each in take sections { pieces.push(take each.text) }
  pieces
}

fn summary(counted: Samples, late_by: Skid) -> Text {
  delay = if late_by.least == late_by.most {
    late_by.most.with_noun("instruction")
  } else {
    "{late_by.least} to {late_by.most} instructions"
  }

  var text = "{counted.total.with_noun("sample")}, one every {counted.period.with_noun("cycle")}"
  text.add(", landing {delay} late\n")
  if counted.outside_code > 0 {
    text.add("left out: {counted.outside_code.with_noun("sample")} outside the code\n")
  }

  text
}

data Section { samples: Size, text: Text }

fn section(function: Function, counted: Samples, late_by: Skid) -> Section {
  by_offset = counted.by_address[function.address..function.address + function.instructions.size]
  total = by_offset.sum()
  if total == 0 {
    return Section { samples: 0, text: "\nfn {function.name}: no samples\n" }
  }

  found = Profile(function, by_offset, late_by, counted.period)
  var text = "\nfn {function.name}: {total.with_noun("sample")} ({percent(total, counted.total)})"
  text.add(", {found.counts.entries.with_noun("entry", "entries")}\n")
  if found.shifted.unexplained > 0 {
    text.add(
      "  not shifted: {found.shifted.unexplained.with_noun("sample")} that no path leads to\n"
    )
  }

  add_table(edit text, block_rows(found, counted.period), block_alignments)
  Section { samples: total, text }
}

// What a block's count rests on.
type Basis = sampled | inferred | unreachable

fn basis(block: Block, landed: Size) -> Basis {
  claim (result == :inferred) == (block.is_reachable and landed == 0)
  claim (result == :sampled) == (block.is_reachable and landed > 0)

  if not block.is_reachable { :unreachable } else if landed == 0 { :inferred } else { :sampled }
}

const block_headings: List<Text> = [
  "block", "cycles", "landed", "shifted", "estimate", "count", "basis", "goes to", "times",
  "chance",
]

const block_alignments: List<Align> = [
  :left,
  :right,
  :right,
  :right,
  :right,
  :right,
  :left,
  :left,
  :right,
  :right,
]

// A block has a row for each way out of it.
fn block_rows(found: Profile, period: Period) -> List<List<Text>> {
  var rows: List<List<Text>> = [block_headings]
  for index, block in found.graph.blocks {
    evidence = found.shifted.blocks[index]
    estimate = adjust.estimated_runs(evidence, period).round().to_int()
      else panic("the sampled time fits in an Int")
    count = found.counts.blocks[index]
    var row: List<Text> = [
      block.name,
      block.cycles.with_commas(),
      found.landed[index].with_commas(),
      evidence.samples.to_fixed(1),
      estimate.with_commas(),
      count.with_commas(),
      basis(block, found.landed[index]).name,
    ]

    ways = ways_out(found, index)
    for (destination, times) in ways {
      blanks = List<Text>.filled(row.size, "")
      row.push(destination)
      row.push(times.with_commas())
      if block.is_branch() and count > 0 { row.push(percent(times, count)) }
      rows.push(replace(edit row, blanks))
    }
  }

  rows
}

fn ways_out(found: Profile, index: Size) -> List<(Str, Size)> {
  block = found.graph.blocks[index]
  var ways = List<(Str, Size)>()
  for edge in block.first_edge..block.end_edge {
    ways.push((found.graph.blocks[found.graph.edges[edge].to].name, found.counts.edges[edge]))
  }

  exits = found.counts.exits[index]
  if block.exit == :returns { ways.push(("(return)", exits)) }
  if block.exit == :unfinished and exits > 0 { ways.push(("(unfinished)", exits)) }
  ways
}

// Only none and all are shown as 0.0% and 100.0%.
fn percent(part: Size, whole: Size) -> Text {
  require part <= whole, whole > 0

  tenths = part.mul_div(1000, whole, :half_even) else panic("a share is at most 1,000 tenths")
  if tenths == 0 and part > 0 { return "<0.1%" }
  if tenths == 1000 and part < whole { return ">99.9%" }
  "{tenths / 10}.{tenths % 10}%"
}

fn add_table(edit text: Text, rows: [List<Text>], alignments: [Align]) {
  for line in unicode.format_table(rows, alignments).lines() { text.add("  {line}\n") }
}
