// Writes the report, with a section for each function.
import parallel
import unicode { Align }
import ./adjust
import ./blocks { Block, Exit, Graph }
import ./counts { flow_is_conserved, whole_runs }
import ./machine { Function, Skid }
import ./profile { Profile, have_landed }
import ./ranges { Ranges }
import ./rounding { Multiple, Rounded }
import ./rows_shown
import ./routes { Route, RouteCount }
import ./samples { Period, Samples }

pub type FunctionCount = Int where it >= 1, "has to be 1 or more"

// What the user asked to see. With no `top`, that's every function.
pub data Contents {
  routes: RouteCount,
  top: FunctionCount? = none,
  has_ranges: Bool = false,
  round: Multiple? = none,
}

// Returns the report in pieces. The functions with the most samples come first.
pub fn write(
  functions: [Function],
  counted: Samples,
  late_by: Skid,
  contents: Contents,
) -> List<Text> {
  totals = functions.map(function => samples_of(function, counted).sum())
  var shown = List.filled_by(functions.size, index => index)
  shown.sort_by_int(index => -totals[index])
  hidden = shown.split_off(min(contents.top else shown.size, shown.size))

  // They're solved by address. Side by side, the hottest would all go to one core.
  var sections = parallel.map(shown.sorted(), index => Section {
    samples: totals[index],
    text: section(functions[index], counted, late_by, contents),
  })

  sections.sort_by_int(each => -each.samples)

  var pieces: List<Text> = [summary(counted, late_by, contents.round)]
  for each in take sections { pieces.push(take each.text) }
  if not hidden.is_empty() {
    total = hidden.sum(index => totals[index])
    pieces.push(
      "\nnot shown: {hidden.size.with_noun("function")} with {total.with_noun("sample")}\n"
    )
  }

  pieces
}

fn samples_of(function: Function, counted: Samples) -> [Size] {
  counted.by_address[function.address..function.address + function.instructions.size]
}

fn summary(counted: Samples, late_by: Skid, round: Multiple?) -> Text {
  delay = if late_by.least == late_by.most {
    late_by.most.with_noun("instruction")
  } else {
    "{late_by.least} to {late_by.most} instructions"
  }

  var text = "{counted.total.with_noun("sample")}, one every {counted.period.with_noun("cycle")}"
  text.add(", landing {delay} late\n")
  if counted.outside_code > 0 {
    text.add("left out: {counted.outside_code.with_noun("sample")} outside the code\n")
  }

  if round is some(multiple) {
    text.add("rounded: runs to multiples of {multiple.with_commas()}\n")
  }

  text
}

data Section { samples: Size, text: Text }

fn section(function: Function, counted: Samples, late_by: Skid, contents: Contents) -> Text {
  // The table is made from this function's own code and samples, and from counts that balance.
  claim before block_rows(shown, _, _, _) {
    shown.graph == Graph(function)
      and have_landed(
        shown.graph,
        counted.by_address[function.address..function.address + function.instructions.size],
        shown.landed,
      )
      and flow_is_conserved(shown.graph, shown.counts)
  }

  // The contents have no say in the counts.
  claim before block_rows(shown, _, _, _) {
    identical(shown, Profile(function, samples_of(function, counted), late_by, counted.period))
  }

  // The counts that it prints balance too. They're exact, unless the user asked for a multiple.
  claim before block_rows(shown, printed, _, _) {
    printed.multiple == (contents.round else 1)
      and rounding.is_rounding_of(shown.counts, printed.counts, printed.multiple)
      and flow_is_conserved(shown.graph, printed.counts)
      and (contents.round is not none or printed.counts == shown.counts)
      and printed.counts == rounding.round_counts(shown.graph, shown.counts, printed.multiple)
  }

  by_offset = samples_of(function, counted)
  total = by_offset.sum()
  if total == 0 { return "\nfn {function.name}: no samples\n" }

  found = Profile(function, by_offset, late_by, counted.period)
  multiple = contents.round else 1
  rounded = Rounded { multiple, counts: rounding.round_counts(found.graph, found.counts, multiple) }
  var text = "\nfn {function.name}: {total.with_noun("sample")} ({percent(total, counted.total)})"
  entries = runs_cell(found.counts.entries, rounded.counts.entries, multiple)
  text.add(", {entries} {if entries == "1" { "entry" } else { "entries" }}\n")
  chance_ranges: Ranges? = if contents.has_ranges {
    ranges.find(function, by_offset, late_by, found)
  } else {
    none
  }

  text.add(warnings(found, chance_ranges))
  add_table(edit text, block_rows(found, rounded, counted.period, chance_ranges), block_alignments)
  hot = routes.hottest(found.graph, found.counts, contents.routes)
  if not hot.is_empty() {
    text.add("\n")
    add_table(edit text, route_rows(found, hot, chance_ranges, multiple), [:right, :right, :left])
  }

  text
}

// These lines go under the title.
fn warnings(found: Profile, chance_ranges: Ranges?) -> Text {
  var text = ""
  if found.shifted.unexplained > 0 {
    text.add(
      "  not shifted: {found.shifted.unexplained.with_noun("sample")} that no path leads to\n"
    )
  }

  if not found.is_settled { text.add("  not settled: these counts may be far off\n") }
  if chance_ranges is some(all) { text.add(undecided_line(all)) }
  text
}

fn undecided_line(chance_ranges: Ranges) -> Text {
  undecided = chance_ranges.by_block.count(ways => ranges.is_undecided(ways))
  if undecided == 0 { return "" }
  branches = chance_ranges.by_block.count(ways => not ways.is_empty())
  "  undecided: {undecided.with_commas()} of {branches.with_noun("branch", "branches")}\n"
}

// What a block's count rests on.
type Basis = sampled | inferred | unreachable

fn basis(block: Block, landed: Size) -> Basis {
  claim (result == :inferred) == (block.is_reachable and landed == 0)
  claim (result == :sampled) == (block.is_reachable and landed > 0)

  if not block.is_reachable { :unreachable } else if landed == 0 { :inferred } else { :sampled }
}

const block_headings: List<Text> = [
  "block", "cycles", "landed", "shifted", "estimate", "count", "basis", "goes to", "times",
  "chance",
]

const block_alignments: List<Align> = [
  :left,
  :right,
  :right,
  :right,
  :right,
  :right,
  :left,
  :left,
  :right,
  :right,
  :right,
]

// After the headings, there are just each block's rows, in order.
fn block_rows(
  found: Profile,
  rounded: Rounded,
  period: Period,
  chance_ranges: Ranges?,
) -> List<List<Text>> {
  proved require rows_shown.has_every_count(found)
  proved require rows_shown.has_one_for_each(found, rounded.counts)
  proved require if chance_ranges is some(all) { all.suit(found) }
  claim result.size == rows_shown.first_row(found, found.graph.blocks.size)
  claim every index in 0..found.graph.blocks.size {
    rows_shown.show_block(result, rows_shown.first_row(found, index), found, rounded, index)
  }

  var rows: List<List<Text>> = [block_headings]
  if chance_ranges is not none { rows[0].push("range") }
  for index in 0..found.graph.blocks.size {
    rows.append(rows_of_block(found, rounded, index, period, chance_ranges))
  }

  rows
}

// A block has a row for each way out of it.
fn rows_of_block(
  found: Profile,
  rounded: Rounded,
  index: Size,
  period: Period,
  chance_ranges: Ranges?,
) -> List<List<Text>> {
  proved require rows_shown.has_every_count(found) and index < found.graph.blocks.size
  proved require rows_shown.has_one_for_each(found, rounded.counts)
  proved require if chance_ranges is some(all) { all.suit(found) }
  claim result.size == rows_shown.way_count(found, index)
    and rows_shown.show_block(result, 0, found, rounded, index)
  claim every way, row in result { rows_shown.ends_row(row, found, chance_ranges, index, way) }

  block = found.graph.blocks[index]
  shifted = found.shifted.blocks[index]
  count = found.counts.blocks[index]
  var row: List<Text> = [
    block.name,
    block.cycles.with_commas(),
    found.landed[index].with_commas(),
    shifted.to_fixed(1),
    nearest_cell(adjust.estimated_runs(block, shifted, period), rounded.multiple),
    runs_cell(count, rounded.counts.blocks[index], rounded.multiple),
    basis(block, found.landed[index]).name,
  ]

  var rows = List<List<Text>>()
  for way, (destination, times, rounded_times) in ways_out(found, rounded, index) {
    invariant rows.size == way
      and row.size == 7
      and rows_shown.begins_row(row, found, rounded, index, way)
    invariant every done, each in rows { rows_shown.is_row(each, found, rounded, index, done) }

    blanks = List<Text>.filled(row.size, "")
    row.push(destination)
    row.push(runs_cell(times, rounded_times, rounded.multiple))
    if block.is_branch() and count > 0 { row.push(percent(times, count)) }
    if chance_ranges is some(all) and all.by_block[index].get(way) is some(range) {
      row.push(range.cell())
    }

    rows.push(replace(edit row, blanks))
  }

  rows
}

// Returns where each way goes, with its exact and its rounded runs.
fn ways_out(found: Profile, rounded: Rounded, index: Size) -> List<(Str, Size, Size)> {
  proved require rows_shown.has_every_count(found) and index < found.graph.blocks.size
  proved require rows_shown.has_one_for_each(found, rounded.counts)
  claim result.size == rows_shown.way_count(found, index)
  claim every way, (destination, times, rounded_times) in result {
    destination == rows_shown.destination(found, index, way)
      and times == rows_shown.times(found, found.counts, index, way)
      and rounded_times == rows_shown.times(found, rounded.counts, index, way)
  }

  block = found.graph.blocks[index]
  var ways = List<(Str, Size, Size)>()
  for edge in block.first_edge..block.end_edge {
    to = found.graph.blocks[found.graph.edges[edge].to]
    ways.push((to.name, found.counts.edges[edge], rounded.counts.edges[edge]))
  }

  exits = found.counts.exits[index]
  if block.exit is some(exit) and (exit == :returns or exits > 0) {
    ways.push((exit_name(exit), exits, rounded.counts.exits[index]))
  }

  ways
}

table exit_name(exit: Exit) -> Str {
  :returns    => "(return)"
  :unfinished => "(unfinished)"
}

fn route_rows(
  found: Profile,
  hot: [Route],
  chance_ranges: Ranges?,
  multiple: Multiple,
) -> List<List<Text>> {
  marks = if chance_ranges is none { "? is inferred" } else { "? is inferred, ~ is undecided" }
  var rows: List<List<Text>> = [["runs", "cycles", "likely route ({marks})"]]
  for route in hot {
    var stops = "", cycles = 0
    for index in route.blocks {
      block = found.graph.blocks[index]
      is_undecided = chance_ranges is some(all) and ranges.is_undecided(all.by_block[index])
      stops.add(block.name)
      if basis(block, found.landed[index]) == :inferred { stops.add("?") }
      stops.add(if is_undecided { " ~ " } else { " > " })
      cycles += block.cycles
    }

    if route.back_to is some(top) {
      stops.add("(back to {found.graph.blocks[top].name})")
    } else {
      last = found.graph.blocks[route.blocks[route.blocks.size - 1]]
      stops.add(exit_name(last.exit else panic("only an exit has a count of exits")))
    }

    rows.push([
      if route.runs < 0.5 { less_than(multiple) } else { nearest_cell(route.runs, multiple) },
      cycles.with_commas(),
      stops,
    ])
  }

  rows
}

// This is for runs that needn't balance. It's their whole number that's rounded to a multiple.
fn nearest_cell(runs: F64, multiple: Multiple) -> Text {
  whole = whole_runs(runs)
  runs_cell(whole, rounding.nearest(whole, multiple), multiple)
}

// Rarely isn't never, so only an exact 0 is shown as 0.
fn runs_cell(exact: Size, rounded: Size, multiple: Multiple) -> Text {
  if rounded == 0 and exact > 0 { less_than(multiple) } else { rounded.with_commas() }
}

fn less_than(multiple: Multiple) -> Text { "<{multiple.with_commas()}" }

// Only none and all are shown as 0.0% and 100.0%.
fn percent(part: Size, whole: Size) -> Text {
  require part <= whole, whole > 0

  tenths = part.mul_div(1000, whole, :half_even) else panic("a share is at most 1,000 tenths")
  if tenths == 0 and part > 0 { return "<0.1%" }
  if tenths == 1000 and part < whole { return ">99.9%" }
  "{tenths / 10}.{tenths % 10}%"
}

fn add_table(edit text: Text, rows: [List<Text>], alignments: [Align]) {
  for line in unicode.format_table(rows, alignments).lines() { text.add("  {line}\n") }
}
