import random
import server/scenarios
import ./assembly
import ./blocks { Graph }
import ./helpers {
  FewSteps, Input, Step, drawn_input, drawn_multiple, four_functions, function_of,
  generated_function, next_offsets, no_skid, walked_counts,
}
import ./main { expect_report, never_late }
import ./printed { number }

fn report_for(
  functions: [Function],
  lines: Str,
  late_by: Skid,
  period: Period = 100,
  contents: Contents = Contents { routes: 3 },
) -> Text {
  var counted = Samples(functions.sum(function => function.instructions.size), period)
  for line in lines.lines() { counted.add_line(line) }
  write(functions, counted, late_by, contents).join("")
}

const code = """
  fn idle
    ret
  fn pick
    branch r1, cheap
    div
    jump join
  cheap:
    add
  join:
    ret
  dead:
    ret
  """

test "a report, worked by hand" {
  // The 30 samples are 3,000 cycles, and the cheap way through takes 4.
  expect report_for(assembly.parse(code), "1 10\n5 20\n6 2\n99 8", no_skid) == """
    40 samples, one every 100 cycles, landing 0 instructions late
    left out: 8 samples outside the code

    fn pick: 32 samples (80.0%), 750 entries
      not shifted: 2 samples that no path leads to
      block  cycles  landed  shifted  estimate  count  basis        goes to   times  chance
      @1          1      10     10.0     1,000    750  sampled      @2            0    0.0%
                                                                    cheap       750  100.0%
      @2         21       0      0.0         0      0  inferred     join          0
      cheap       1       0      0.0         0    750  inferred     join        750
      join        2      20     20.0     1,000    750  sampled      (return)    750
      dead        2       2      2.0       100      0  unreachable  (return)      0

      runs  cycles  likely route (? is inferred)
       750       4  @1 > cheap? > join > (return)

    fn idle: no samples

    """
}

test "a share is only rounded to none or all if it is" {
  expect [0, 1, 1250, 9999, 10_000].map(part => percent(part, 10_000))
    == ["0.0%", "<0.1%", "12.5%", ">99.9%", "100.0%"]
}

test "a way that's nearly never or nearly always taken isn't shown as certain" with scenarios {
  expect_report(
    """
      fn guard
        load
        branch r, rare
      usual:
        ret
      rare:
        ret
      """,
    "--period 10 {never_late}",
    "0 50000\n2 19998\n3 2\n",
    """
      70,000 samples, one every 10 cycles, landing 0 instructions late

      fn guard: 70,000 samples (100.0%), 100,000 entries
        block  cycles  landed  shifted  estimate    count  basis    goes to    times  chance
        @0          5  50,000  50000.0   100,000  100,000  sampled  usual     99,990  >99.9%
                                                                    rare          10   <0.1%
        usual       2  19,998  19998.0    99,990   99,990  sampled  (return)  99,990
        rare        2       2      2.0        10       10  sampled  (return)      10

          runs  cycles  likely route (? is inferred)
        99,990       7  @0 > usual > (return)
            10       7  @0 > rare > (return)
      """,
  )
}

// This reads the printed text, and compares it with the instructions and samples themselves.
test "the printed counts balance, follow real branches and are labeled" (
  steps: List<Step>,
  seed: u32,
) {
  var rng = random.new(seed)
  function = generated_function(steps)
  size = function.instructions.size
  by_offset = List.filled_by(size, offset => Int(offset == size - 1) + rng.below(2) * rng.below(50))
  lines = sample_lines(by_offset)
  text = report_for([function], lines, Skid { least: rng.below(2), most: 1 + rng.below(4) })

  rows = text.lines().map(line => line.words().list())
  heading = rows.find_where(row => row.first() == "block") else panic("no table")
  below = rows[heading + 1..]
  table = below[..below.find_where(row => row.is_empty()) else below.size]
  starts = table.filter(row => row.size > 3).map(row => number(row[0][1..]))  // As in L7 or @7

  var can_run = Set.of([0])
  for _ in 0..size {
    can_run.extend(can_run.keys().flat_map(at => next_offsets(function, at)))
  }

  var inflows = List.filled(size, 0), outflows = List.filled(size, 0), counts = List.filled(size, 0)
  inflows[0] = number(rows[2][5])
  var start = 0, end = 0
  for row in table {
    if row.size > 3 {
      start = number(row[0][1..])
      end = starts.first_where(other => other > start) else size
      counts[start] = number(row[5])
      expect number(row[2]) == by_offset[start..end].sum()
      label = if number(row[2]) == 0 { "inferred" } else { "sampled" }
      expect row[6] == if can_run.has(start) { label } else { "unreachable" }
      expect can_run.has(start) or counts[start] == 0
    }

    way = if row.size > 3 { row[7..] } else { row[..] }
    outflows[start] += number(way[1])
    if way[0] == "(return)" {
      expect function.instructions[end - 1].opcode == :ret
    } else if way[0] != "(unfinished)" {
      expect next_offsets(function, end - 1).has(number(way[0][1..]))
      inflows[number(way[0][1..])] += number(way[1])
    }
  }

  expect inflows == counts and outflows == counts
}

fn sample_lines(by_address: [Int]) -> Text {
  List.filled_by(by_address.size, address => "{address} {by_address[address]}").join("\n")
}

// Each sample lands where only one block could have fired it, so that the estimates agree exactly.
test "late samples whose estimates agree are printed with those counts" (
  steps: List<Step>,
  seed: u32,
) {
  set_time_limit(120s)
  var rng = random.new(seed)
  most = [0, 1, 2, 3, 3, 5, 16][rng.below(7)]
  late_by = Skid { least: rng.below(most + 1), most }
  function = generated_function(steps, padding: most)
  graph = Graph(function)
  for _ in 0..4 {
    period = 10.pow(rng.below(10))
    agreed = walked_counts(graph, period, edit rng)
    var by_offset = function.instructions.map(_ => 0)
    for index, block in graph.blocks {
      can_cross = late_by.least > 0
        and function.instructions[block.end - 1].opcode != :call
        and every way in graph.edges[block.first_edge..block.end_edge] {
          graph.edges.count(edge => edge.to == way.to) == 1
        }

      crossing_cycles = if can_cross { rng.below(block.cycles + 1) } else { 0 }
      var left = agreed.blocks[index] * block.cycles / period
      for edge in block.first_edge..block.end_edge {
        crossing = agreed.edges[edge] * crossing_cycles / period
        by_offset[
          graph.blocks[graph.edges[edge].to].start + rng.below(max(late_by.least, 1))
        ] += crossing
        left -= crossing
      }

      by_offset[block.start + most] += left
    }

    // With no samples there's no table, and too many are refused.
    if not 0 < by_offset.sum() * period <= samples.max_cycles { continue }
    text = report_for([function], sample_lines(by_offset), late_by, period)
    rows = printed.sections(text)[0].rows
    expect rows.size == graph.blocks.size
    for index, row in rows {
      expect row.estimate == agreed.blocks[index] and row.count == agreed.blocks[index]

      // Its ways are settled too, if samples crossed them.
      block = graph.blocks[index]
      ways = graph.edges[block.first_edge..block.end_edge].map(edge => graph.blocks[edge.to].start)
      if ways.any(start => by_offset[start..start + late_by.least].sum() > 0) {
        expect row.ways.map(way => way.times)
          == agreed.edges[block.first_edge..block.end_edge].map(runs => Int(runs))
      }
    }
  }
}

fn expect_percent(shown: Str, part: Int, whole: Int) {
  exact = 100.0 * F64(part) / F64(whole)
  expect (shown == "0.0%") == (part == 0) and (shown == "100.0%") == (part == whole)
  stated = match shown {
    "<0.1%" => 0.0
    ">99.9%" => 100.0
    else => shown.strip_suffix("%")?.to_float() else panic("not a percentage: {shown}")
  }

  expect (stated - exact).abs() <= 0.05 + 1.0e-9
}

test "each function is printed once, by its samples and then by its address" (
  sampled: List<u8>,
  seed: u32,
) {
  // The totals are often equal, or 0.
  var rng = random.new(seed), source = "", by_address = List<Int>()
  totals = sampled.map(count => Int(count % 4) * [1, 1, 7, 1_000_000_000][rng.below(4)])
  names = List.filled_by(totals.size, index => "f{rng.below(10)}_{index}")
  for index, total in totals {
    source.add("fn {names[index]}\n{["add", "div"][rng.below(2)]}\nret\n")
    first = rng.below(total + 1)
    by_address.extend([first, total - first])
  }

  by_address.push(rng.below(3))  // These are outside the code.
  text = report_for(assembly.parse(source), sample_lines(by_address), Skid { least: 0, most: 1 })
  sections = printed.sections(text)
  expect sections.size == totals.size
  for index, total in totals {
    place = totals.count(other => other > total) + totals[..index].count(other => other == total)
    title = sections[place].title.words().list()
    expect title[0] == "{names[index]}:"
    if total == 0 {
      expect title[1] == "no" and sections[place].rows.is_empty()
    } else {
      expect number(title[1]) == total and sections[place].rows[0].landed == total
      expect_percent(title[3].trim_prefix("(").trim_suffix("),"), total, by_address.sum())
    }
  }
}

fn printed_section(input: Input) -> printed.Section {
  lines = sample_lines(input.by_offset.map(count => Int(count)))
  printed.sections(report_for([input.function], lines, input.late_by, input.period))[0]
}

test "a printed chance is its way's share of a branch that ran" (steps: List<Step>, seed: u32) {
  for row in printed_section(drawn_input(steps, seed)).rows {
    is_branch = row.ways.count(way => way.to != "(unfinished)") > 1
    for way in row.ways {
      expect (way.chance is not none) == (is_branch and row.count > 0)
      if way.chance is some(chance) { expect_percent(chance, way.times, row.count) }
    }
  }
}

test "a printed route follows ways that were taken, with their cycles and marks" (
  steps: List<Step>,
  seed: u32,
) {
  input = drawn_input(steps, seed)
  shown = printed_section(input)
  found = Profile(input.function, input.by_offset, input.late_by, input.period)
  hot = routes.hottest(found.graph, found.counts, 3)
  expect shown.routes.size == hot.size and hot.is_empty() == (found.counts.entries == 0)
  for rank, route in shown.routes {
    rows = hot[rank].blocks.map(index => shown.rows[index])
    expect route.stops.size == rows.size + 1 and route.cycles == rows.sum(row => row.cycles)
    for at, row in rows {
      expect route.stops[at] == "{row.name}{if row.landed == 0 { "?" } else { "" }}"
      next = route.stops[at + 1].trim_suffix("?")
      expect row.ways.any(way => way.times > 0 and (next == way.to or next == "(back to {way.to})"))
    }

    top = hot[rank].back_to.map(index => "{shown.rows[index].name})")
    expect route.stops[rows.size].strip_prefix("(back to ") == top
    expect (route.runs == "<1") == (hot[rank].runs < 0.5)
    if route.runs != "<1" {
      expect (F64(number(route.runs)) - hot[rank].runs).abs() <= 0.5
    }
  }
}

test "a loop's only route has as many runs as its way back, however many that is" {
  functions = assembly.parse("fn f\ntop:\njump top")
  text = report_for(functions, "0 98765432101", Skid { least: 1, most: 3 }, 10_000)
  shown = printed.sections(text)[0]
  expect shown.rows[0].ways[0].times == 987_654_321_009_999
  expect shown.routes[0].runs == "987,654,321,009,999"
}

test "--top prints the hottest functions, and says what's left" with scenarios {
  expect_report(
    four_functions,
    "--period 100 {never_late} --routes 0 --top 2",
    "0 1\n2 6\n3 1\n9 2\n",
    """
      10 samples, one every 100 cycles, landing 0 instructions late
      left out: 2 samples outside the code

      fn c: 6 samples (60.0%), 300 entries
        block  cycles  landed  shifted  estimate  count  basis    goes to   times  chance
        @2          2       6      6.0       300    300  sampled  (return)    300

      fn a: 1 sample (10.0%), 50 entries
        block  cycles  landed  shifted  estimate  count  basis    goes to   times  chance
        @0          2       1      1.0        50     50  sampled  (return)     50

      not shown: 2 functions with 1 sample
      """,
  )
}

test "the top functions are the start of the whole report, and the rest are added up" (
  sampled: List<u8>,
  wanted: u8,
) {
  totals = sampled.map(count => Int(count % 4))
  functions = assembly.parse(List.filled_by(totals.size, index => "fn f{index}\nret\n").join(""))
  lines = sample_lines(totals + [5])  // The last are outside the code.
  late_by = Skid { least: 1, most: 3 }
  top = 1 + Int(wanted) % (totals.size + 2)

  whole = report_for(functions, lines, late_by)
  var expected = whole.split_text("\nfn ").list().first_items(top + 1).join("\nfn ")
  if top < totals.size {
    rest = copy totals.sorted()[..totals.size - top]
    expected.add(
      "\nnot shown: {rest.size.with_noun("function")} with {rest.sum().with_noun("sample")}\n"
    )
  }

  expect report_for(functions, lines, late_by, contents: Contents { routes: 3, top }) == expected
}

fn looks_undecided(row: printed.Row) -> Bool {
  ends = row.ways.filter_map(way => way.range).sorted_by(range => -range.1)
  ends.size > 0 and ends[0].0 <= ends[1].1
}

test "ranges hold the printed chances, decide the marks, and change nothing else" (
  steps: FewSteps,
  seed: u32,
) {
  set_time_limit(120s)
  input = drawn_input(steps, seed)
  lines = sample_lines(input.by_offset.map(count => Int(count)))
  contents = Contents { routes: 3, top: 1, has_ranges: true }
  text = report_for([input.function], lines, input.late_by, input.period, contents)
  var shown = copy printed.sections(text)[0]

  undecided = shown.rows.filter(row => looks_undecided(row)).map(row => copy row.name)
  branches = shown.rows.count(row => row.ways[0].chance is not none).with_noun("branch", "branches")
  expect text.contains("undecided:") == (undecided.size > 0)
  expect text.contains("\n  undecided: {undecided.size} of {branches}\n  block ")
    == (undecided.size > 0)

  for edit row in shown.rows {
    for edit way in row.ways {
      expect (way.range is not none) == (way.chance is not none and way.to != "(unfinished)")
      (low, high) = way.range.take() else continue
      chance = match way.chance else "" {
        "<0.1%" => 0.05
        ">99.9%" => 99.95
        else => way.chance?.trim_suffix("%").to_float() else panic("not a percentage")
      }

      expect 0.0 <= F64(low) <= chance <= F64(high) <= 100.0 and low < high
    }
  }

  for edit route in shown.routes {
    for at, edit step in route.steps {
      expect (step == "~") == undecided.has(route.stops[at].trim_suffix("?"))
      step = ">"
    }
  }

  expect shown == printed_section(input)
}

// Compares a figure with the one that's printed without --round, and returns what it stands for.
fn expect_rounded(plain: Str, shown: Str, multiple: Int, is_nearest: Bool) -> Int {
  exact = if plain == "<1" { 0 } else { number(plain) }
  value = if shown == "<{multiple.with_commas()}" { 0 } else { number(shown) }
  expect (shown == "0") == (plain == "0") and (value == 0 or shown == value.with_commas())
  expect value % multiple == 0 and (value - exact).abs() < multiple
  if is_nearest { expect -multiple < 2 * (value - exact) <= multiple }
  value
}

// Reads one function's report with and without --round, a word at a time.
fn expect_only_rounded(input: Input, has_ranges: Bool, multiple: Multiple) {
  lines = sample_lines(input.by_offset.map(count => Int(count)))
  contents = Contents { routes: 100, has_ranges }
  plain = report_for([input.function], lines, input.late_by, input.period, contents)
  text = report_for([input.function], lines, input.late_by, input.period, Contents {
    ..contents,
    round: multiple,
  })

  var shown = text.lines().map(line => line.words().map(word => copy word))
  expect shown.remove(1).join(" ") == "rounded: runs to multiples of {multiple.with_commas()}"
  expect shown.size == plain.lines().size

  var counts = Map<Text, Int>(), inflows = Map<Text, Int>(), outflows = Map<Text, Int>()
  var entries = 0, block = "", table = ""
  for at, line in plain.lines() {
    words = line.words().list()
    var cells = copy shown[at]
    expect cells.size == words.size
    if words.first() is "block" | "runs" | none {
      table = words.first() else ""
    } else if words[0] == "fn" and words.size == 7 {
      entries = expect_rounded(words[5], replace(edit cells[5], words[5]), multiple, false)
      expect (replace(edit cells[6], words[6]) == "entry") == (entries == 1)
    } else if table == "runs" {
      _ = expect_rounded(words[0], replace(edit cells[0], words[0]), multiple, true)
    } else if table == "block" {
      way = if words.size > 4 { 7 } else { 0 }
      if way > 0 {
        block = words[0]
        inflows.get_or_insert(block, 0) += if counts.is_empty() { entries } else { 0 }
        _ = expect_rounded(words[4], replace(edit cells[4], words[4]), multiple, true)
        counts[block] = expect_rounded(words[5], replace(edit cells[5], words[5]), multiple, false)
      }

      times = expect_rounded(
        words[way + 1],
        replace(edit cells[way + 1], words[way + 1]),
        multiple,
        false,
      )
      outflows.get_or_insert(block, 0) += times
      if not words[way].starts_with("(") { inflows.get_or_insert(words[way], 0) += times }
    }

    expect cells.join(" ") == words.join(" ")
  }

  expect inflows == counts and outflows == counts
}

test "rounded runs are near the plain ones and balance, and nothing else changes" (
  steps: List<Step>,
  seed: u32,
) {
  set_time_limit(120s)
  var rng = random.new(seed)
  expect_only_rounded(drawn_input(steps, seed), false, drawn_multiple(edit rng))
}

test "rounding changes no range or undecided mark" (steps: FewSteps, seed: u32) {
  set_time_limit(120s)
  var rng = random.new(seed)
  expect_only_rounded(drawn_input(steps, seed), true, drawn_multiple(edit rng))
}

test "it's the printed whole number that's rounded" {
  expect [0.4, 0.5, 499.4, 499.5, 1499.5].map(runs => nearest_cell(runs, 1000))
    == ["0", "<1,000", "<1,000", "1,000", "2,000"]
}

test "a route with less than one run has less than the multiple" {
  // Two entries are spread over eight routes.
  function = function_of("branch r, a\nadd\na:\nbranch r, b\nadd\nb:\nbranch r, c\nadd\nc:\nret")
  input = Input { function, by_offset: [2, 1, 2, 1, 2, 1, 4], late_by: no_skid, period: 1 }

  expect printed_section(input).routes.map(route => copy route.runs) == ["<1", "<1", "<1"]
  expect_only_rounded(input, false, each(1, 2, 1000))
}

test "the line for counts that aren't settled goes between the other warnings" {
  function = function_of("branch r, other\nret\nother:\nret")
  by_offset: List<Size> = [1, 2, 2]
  late_by = Skid { least: 1, most: 3 }
  found = Profile(function, by_offset, late_by, 10_000)
  chance_ranges = ranges.find(function, by_offset, late_by, found)
  expect warnings(Profile { ..found, is_settled: false }, chance_ranges)
    == "  not shifted: 1 sample that no path leads to\n"
      + "  not settled: these counts may be far off\n"
      + "  undecided: 1 of 1 branch\n"
}
