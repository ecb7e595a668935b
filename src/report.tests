import random
import ./assembly
import ./helpers { Step, generated_function, next_offsets }

fn report_for(functions: [Function], lines: Str, late_by: Skid) -> Text {
  var counted = Samples(functions.sum(function => function.instructions.size), 100)
  for line in lines.lines() { counted.add_line(line) }
  write(functions, counted, late_by, 3).join("")
}

const code = """
  fn idle
    ret
  fn pick
    branch r1, cheap
    div
    jump join
  cheap:
    add
  join:
    ret
  dead:
    ret
  """

test "a report, worked by hand" {
  // The 30 samples are 3,000 cycles, and the cheap way through takes 4.
  expect report_for(assembly.parse(code), "1 10\n5 20\n6 2\n99 8", Skid { least: 0, most: 0 })
    == """
      40 samples, one every 100 cycles, landing 0 instructions late
      left out: 8 samples outside the code

      fn pick: 32 samples (80.0%), 750 entries
        not shifted: 2 samples that no path leads to
        block  cycles  landed  shifted  estimate  count  basis        goes to   times  chance
        @1          1      10     10.0     1,000    750  sampled      @2            0    0.0%
                                                                      cheap       750  100.0%
        @2         21       0      0.0         0      0  inferred     join          0
        cheap       1       0      0.0         0    750  inferred     join        750
        join        2      20     20.0     1,000    750  sampled      (return)    750
        dead        2       2      2.0       100      0  unreachable  (return)      0

        runs  cycles  likely route (? is inferred)
         750       4  @1 > cheap? > join > (return)

      fn idle: no samples

      """
}

test "a share is only rounded to none or all if it is" {
  expect [0, 1, 1250, 9999, 10_000].map(part => percent(part, 10_000))
    == ["0.0%", "<0.1%", "12.5%", ">99.9%", "100.0%"]
}

fn number(word: Str) -> Int {
  word.replace(",", "").parse_digits(10) else panic("not a count: {word}")
}

// This reads the printed text, and compares it with the instructions and samples themselves.
test "the printed counts balance, follow real branches and are labeled" (
  steps: List<Step>,
  seed: u32,
) {
  var rng = random.new(seed)
  function = generated_function(steps)
  size = function.instructions.size
  landed = List.filled_by(size, offset => Int(offset == size - 1) + rng.below(2) * rng.below(50))
  lines = List.filled_by(size, offset => "{offset} {landed[offset]}").join("\n")
  text = report_for([function], lines, Skid { least: rng.below(2), most: 1 + rng.below(4) })

  rows = text.lines().map(line => line.words().list())
  heading = rows.find_where(row => row.first() == "block") else panic("no table")
  below = rows[heading + 1..]
  table = below[..below.find_where(row => row.is_empty()) else below.size]
  starts = table.filter(row => row.size > 3).map(row => number(row[0][1..]))  // As in L7 or @7

  var inflows = List.filled(size, 0), outflows = List.filled(size, 0), counts = List.filled(size, 0)
  inflows[0] = number(rows[2][5])
  var start = 0, end = 0
  for row in table {
    if row.size > 3 {
      start = number(row[0][1..])
      end = starts.first_where(other => other > start) else size
      counts[start] = number(row[5])
      expect number(row[2]) == landed[start..end].sum()
      label = if number(row[2]) == 0 { "inferred" } else { "sampled" }
      expect row[6] == label or (row[6] == "unreachable" and counts[start] == 0)
    }

    way = if row.size > 3 { row[7..] } else { row[..] }
    outflows[start] += number(way[1])
    if way[0] == "(return)" {
      expect function.instructions[end - 1].opcode == :ret
    } else if way[0] != "(unfinished)" {
      expect next_offsets(function, end - 1).has(number(way[0][1..]))
      inflows[number(way[0][1..])] += number(way[1])
    }
  }

  expect inflows == counts and outflows == counts
}
