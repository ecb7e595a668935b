// These tests run the real main on a simulated machine.
import server/scenarios { CommandResult, run_command }
import ./demo
import ./printed

fn with_tool(scene: fn()) {
  files = [("code", "fn f\n  ret\n"), ("samples", "0 2\n7\n"), ("bad", "fn f\n  fly\n")]
  scenarios.run(main, autostart: false, files: files.map(x => (x.0, x.1.bytes)), scene)
}

fn refusal(exit_code: u8, message: Str) -> CommandResult {
  CommandResult { exit_code, stderr: "branchcounts: {message}\n" }
}

test "samples come from a file or from standard input" with scenarios {
  with_tool(() => {
    expect run_command("code samples").stdout.starts_with("3 samples")
    expect run_command("code -", input: "0 2\n7\n") == run_command("code samples")
  })
}

test "invalid input exits with 1, and says where" with scenarios {
  with_tool(() => {
    expect run_command("bad samples")
      == refusal(1, "bad: line 2: there's no instruction named 'fly'")
    expect run_command("code -", input: "0\n0 100000000000\n")
      == refusal(1, "-: line 2: the samples stand for more than 10^15 cycles")
    expect run_command("code -", input: "0 5\n0x1f 2\n") == refusal(
      1,
      "-: line 2: expected an address and an optional count, as whole decimal numbers",
    )
    expect run_command("code -", input: "0 100000000000\n0\n")
      == refusal(1, "-: line 2: the samples stand for more than 10^15 cycles")
  })
}

test "a missing file or a wrong option exits with 2" with scenarios {
  with_tool(() => {
    expect run_command("x samples") == refusal(2, "\"x\": no such file or folder")
    expect run_command("code x") == refusal(2, "\"x\": no such file or folder")
    expect run_command("code samples --period 0").exit_code == 2
    expect run_command("code samples --max-skid 17").exit_code == 2
    refused = run_command("code samples --min-skid 4")
    expect refused.exit_code == 2 and refused.stdout == ""
    expect refused.stderr.contains("--min-skid is above --max-skid")
  })
}

test "the options reach the report" with scenarios {
  with_tool(() => {
    printed = run_command("code samples --period 50 --min-skid 2 --max-skid 5").stdout
    expect printed.starts_with("3 samples, one every 50 cycles, landing 2 to 5 instructions late")
    expect printed.contains("fn f: 2 samples (66.7%), 50 entries")
    expect printed.contains("likely route")
    expect not run_command("code samples --routes 0").stdout.contains("likely route")
  })
}

test "having no samples isn't an error" with scenarios {
  with_tool(() => {
    expect run_command("code -", input: "").stdout.ends_with("\nfn f: no samples\n")
  })
}

// Runs the command on this code, with the samples on standard input.
pub fn run_on(code: Str, options: Str, lines: Str) -> CommandResult {
  var result = CommandResult {}
  scenarios.run(main, autostart: false, files: [("code", code.bytes)], () => {
    result = run_command("code - {options}".trim(), input: lines)
  })

  result
}

pub fn expect_report(code: Str, options: Str, lines: Str, expected: Str) {
  expect run_on(code, options, lines) == CommandResult { stdout: "{expected}\n" }
}

// Returns a function with this name, which does more work after a miss.
pub fn cached(name: Str) -> Text {
  "fn {name}\nload\nbranch r, hit\nmiss:\nload\nadd\nhit:\nmul\nret\n"
}

pub const four_functions = "fn a\nret\nfn b\nret\nfn c\nret\nfn d\nret\n"

test "either file can start with a byte-order mark" with scenarios {
  with_tool(() => {
    plain = run_command("code samples")
    path = each("code", "samples")
    scenarios.write_file(path, "\u{feff}{scenarios.read_file(path) else panic("no file")}")
    expect run_command("code samples") == plain
  })
}

pub fn expect_refusal(code: Str, lines: Str, message: Str) {
  expect run_on(code, "", lines) == refusal(1, "code: {message}")
}

pub const never_late = "--min-skid 0 --max-skid 0"

test "--top prints the hottest functions, and says what's left" with scenarios {
  expect_report(
    four_functions,
    "--period 100 {never_late} --routes 0 --top 2",
    "0 1\n2 6\n3 1\n9 2\n",
    """
      10 samples, one every 100 cycles, landing 0 instructions late
      left out: 2 samples outside the code

      fn c: 6 samples (60.0%), 300 entries
        block  cycles  landed  shifted  estimate  count  basis    goes to   times  chance
        @2          2       6      6.0       300    300  sampled  (return)    300

      fn a: 1 sample (10.0%), 50 entries
        block  cycles  landed  shifted  estimate  count  basis    goes to   times  chance
        @0          2       1      1.0        50     50  sampled  (return)     50

      not shown: 2 functions with 1 sample
      """,
  )
}

test "--top takes any whole number from 1 up" with scenarios {
  with_tool(() => {
    refused = run_command("code samples --top {each("0", "-1", "1.5", "all", "")}".trim())
    expect refused.exit_code == 2 and refused.stdout == "" and refused.stderr.contains("--top")
    expect run_command("code samples --top {each(1, Int.max_value())}")
      == run_command("code samples")
  })
}

test "the same chance is a finding with many samples, and a guess with few" with scenarios {
  expect_report(
    cached("thin") + cached("thick"),
    "--period 100 {never_late} --ranges",
    "0 4\n2 1\n4 4\n6 320\n8 80\n10 320\n",
    """
      729 samples, one every 100 cycles, landing 0 instructions late

      fn thick: 720 samples (98.8%), 6,400 entries
        block  cycles  landed  shifted  estimate  count  basis    goes to   times  chance   range
        @6          5     320    320.0     6,400  6,400  sampled  miss      1,600   25.0%  19-32%
                                                                  hit       4,800   75.0%  68-81%
        miss        5      80     80.0     1,600  1,600  sampled  hit       1,600
        hit         5     320    320.0     6,400  6,400  sampled  (return)  6,400

         runs  cycles  likely route (? is inferred, ~ is undecided)
        4,800      10  @6 > hit > (return)
        1,600      15  @6 > miss > hit > (return)

      fn thin: 9 samples (1.2%), 80 entries
        undecided: 1 of 1 branch
        block  cycles  landed  shifted  estimate  count  basis    goes to   times  chance   range
        @0          5       4      4.0        80     80  sampled  miss         20   25.0%  1-100%
                                                                  hit          60   75.0%   0-99%
        miss        5       1      1.0        20     20  sampled  hit          20
        hit         5       4      4.0        80     80  sampled  (return)     80

        runs  cycles  likely route (? is inferred, ~ is undecided)
          60      10  @0 ~ hit > (return)
          20      15  @0 ~ miss > hit > (return)
      """,
  )
}

test "a way that was never taken has a range, and a branch that never ran has none" with scenarios {
  expect_report(
    """
      fn send
        load
        branch r, done
      retry:
        cmp
        branch r, done
      log:
        store
      done:
        mul
        ret
      """,
    "--period 100 {never_late} --ranges",
    "0 8\n5 8\n",
    """
      16 samples, one every 100 cycles, landing 0 instructions late

      fn send: 16 samples (100.0%), 160 entries
        undecided: 1 of 1 branch
        block  cycles  landed  shifted  estimate  count  basis     goes to   times  chance    range
        @0          5       8      8.0       160    160  sampled   retry         0    0.0%    0-65%
                                                                   done        160  100.0%  35-100%
        retry       2       0      0.0         0      0  inferred  log           0
                                                                   done          0
        log         2       0      0.0         0      0  inferred  done          0
        done        5       8      8.0       160    160  sampled   (return)    160

        runs  cycles  likely route (? is inferred, ~ is undecided)
         160      10  @0 ~ done > (return)
      """,
  )
}

test "a switch whose two likeliest ways' ranges touch is undecided" with scenarios {
  body = """
      load
      switch r, low, medium, high
    low:
      mul
      ret
    medium:
      mul
      ret
    high:
      mul
      ret
    """

  expect_report(
    "fn close\n{body}\nfn clear\n{body}",
    "--period 100 {never_late} --routes 1 --ranges",
    "0 420\n2 42\n4 111\n6 147\n8 840\n10 66\n12 237\n14 297\n",
    """
      2,160 samples, one every 100 cycles, landing 0 instructions late

      fn clear: 1,440 samples (66.7%), 12,000 entries
        block   cycles  landed  shifted  estimate   count  basis    goes to   times  chance   range
        @8           7     840    840.0    12,000  12,000  sampled  low       1,320   11.0%   8-14%
                                                                    medium    4,740   39.5%  35-44%
                                                                    high      5,940   49.5%  45-54%
        low          5      66     66.0     1,320   1,320  sampled  (return)  1,320
        medium       5     237    237.0     4,740   4,740  sampled  (return)  4,740
        high         5     297    297.0     5,940   5,940  sampled  (return)  5,940

         runs  cycles  likely route (? is inferred, ~ is undecided)
        5,940      12  @8 > high > (return)

      fn close: 720 samples (33.3%), 6,000 entries
        undecided: 1 of 1 branch
        block   cycles  landed  shifted  estimate  count  basis    goes to   times  chance   range
        @0           7     420    420.0     6,000  6,000  sampled  low         840   14.0%  10-19%
                                                                   medium    2,220   37.0%  31-43%
                                                                   high      2,940   49.0%  43-55%
        low          5      42     42.0       840    840  sampled  (return)    840
        medium       5     111    111.0     2,220  2,220  sampled  (return)  2,220
        high         5     147    147.0     2,940  2,940  sampled  (return)  2,940

         runs  cycles  likely route (? is inferred, ~ is undecided)
        2,940      12  @0 ~ high > (return)
      """,
  )
}

test "ranges allow for the skid" with scenarios {
  expect_report(
    demo.code,
    "--ranges",
    "1 4\n2 4\n3 2\n4 7\n5 6\n6 13\n10 2\n11 45\n12 47\n13 51\n14 40\n15 23\n16 6\n20 7\n21 15\n22 21\n23 1\n24 1\n25 3\n27 13\n28 10\n29 44\n",
    """
      365 samples, one every 10,000 cycles, landing 1 to 3 instructions late

      fn send_chunk: 250 samples (68.5%), 24,713 entries
        block    cycles  landed  shifted  estimate    count  basis     goes to     times  chance    range
        @0            6       8     13.3    22,222   24,713  sampled   lookup     24,713  100.0%  89-100%
                                                                       expired         0    0.0%    0-11%
        lookup       10      28     30.0    30,036   24,713  sampled   miss            0    0.0%    0-13%
                                                                       hit        24,713  100.0%  87-100%
        miss          5       0      0.0         0        0  inferred  hit             0
        hit          20       2     50.6    25,284   24,713  sampled   packet     24,713
        packet        9     206    153.3   170,328  173,433  sampled   packet    148,720   85.8%   79-91%
                                                                       done       24,713   14.2%    9-21%
        done          2       6      2.8    13,846   24,713  sampled   (return)   24,713
        expired       4       0      0.0         0        0  inferred  (return)        0

           runs  cycles  likely route (? is inferred, ~ is undecided)
        127,528       9  packet > (back to packet)
         21,192      45  @0 > lookup > hit > packet > (back to packet)
         21,192      11  packet > done > (return)

      fn pick_bitrate: 115 samples (31.5%), 69,068 entries
        block   cycles  landed  shifted  estimate   count  basis    goes to    times  chance   range
        @19         11      43     73.8    67,056  69,068  sampled  low        1,863    2.7%    0-9%
                                                                    medium     7,655   11.1%   2-28%
                                                                    high      59,550   86.2%  69-96%
        low         21       2      3.4     1,622   1,863  sampled  chosen     1,863
        medium       2       3      1.3     6,254   7,655  sampled  chosen     7,655
        high         1      13      6.0    59,597  59,550  sampled  chosen    59,550
        chosen       4      54     30.6    76,555  69,068  sampled  (return)  69,068

          runs  cycles  likely route (? is inferred, ~ is undecided)
        59,550      16  @19 > high > chosen > (return)
         7,655      17  @19 > medium > chosen > (return)
         1,863      36  @19 > low > chosen > (return)

      fn close_session: no samples
      """,
  )
}

test "a range is widened to hold a forced run's chance" with scenarios {
  expect_report(
    """
      fn rare
        branch r, slow
        ret
      slow:
        div
        ret
      """,
    "--period 1 {never_late} --routes 0 --ranges",
    "0 10\n1 20\n2 1\n",
    """
      31 samples, one every 1 cycle, landing 0 instructions late

      fn rare: 31 samples (100.0%), 11 entries
        block  cycles  landed  shifted  estimate  count  basis    goes to   times  chance    range
        @0          1      10     10.0        10     11  sampled  @1           10   90.9%  90-100%
                                                                  slow          1    9.1%    0-10%
        @1          2      20     20.0        10     10  sampled  (return)     10
        slow       22       1      1.0         0      1  sampled  (return)      1
      """,
  )
}

test "ranges leave out samples in dead code and outside the code" with scenarios {
  expect_report(
    """
      fn copy
        mul
      again:
        load
        store
        branch r, again
      done:
        add
        ret
      dead:
        branch r, dead
        ret
      """,
    "--period 100 --min-skid 1 --max-skid 1 --ranges --top 1",
    "1 4\n2 8\n3 4\n4 1\n5 3\n7 50\n99 9\n",
    """
      79 samples, one every 100 cycles, landing 1 instruction late
      left out: 9 samples outside the code

      fn copy: 70 samples (88.6%), 101 entries
        not shifted: 50 samples that no path leads to
        undecided: 1 of 1 branch
        block  cycles  landed  shifted  estimate  count  basis        goes to   times  chance    range
        @0          3       0      3.1       102    101  inferred     again       101
        again       7      16     13.9       199    199  sampled      again        98   49.2%    0-86%
                                                                      done        101   50.8%  14-100%
        done        3       4      3.0       100    101  sampled      (return)    101
        dead        1       0      0.0         0      0  unreachable  dead          0
                                                                      @7            0
        @7          2      50     50.0     2,500      0  unreachable  (return)      0

        runs  cycles  likely route (? is inferred, ~ is undecided)
          51      13  @0? > again ~ done > (return)
          50      10  @0? > again ~ (back to again)
          50      10  again ~ done > (return)
      """,
  )
}

test "--round prints runs as their nearest multiples" with scenarios {
  expect_report(
    cached("lookup"),
    "--period 1237 {never_late} --round 1000",
    "0 50\n2 10\n4 50\n",
    """
      110 samples, one every 1,237 cycles, landing 0 instructions late
      rounded: runs to multiples of 1,000

      fn lookup: 110 samples (100.0%), 12,000 entries
        block  cycles  landed  shifted  estimate   count  basis    goes to    times  chance
        @0          5      50     50.0    12,000  12,000  sampled  miss       2,000   20.0%
                                                                   hit       10,000   80.0%
        miss        5      10     10.0     2,000   2,000  sampled  hit        2,000
        hit         5      50     50.0    12,000  12,000  sampled  (return)  12,000

          runs  cycles  likely route (? is inferred)
        10,000      10  @0 > hit > (return)
         2,000      15  @0 > miss > hit > (return)
      """,
  )
}

test "a half goes up, and runs that come down to 0 are less than the multiple" with scenarios {
  expect_report(
    four_functions,
    "--period 100 {never_late} --round 1000",
    "0 50\n1 10\n2 9\n40 31\n",
    """
      100 samples, one every 100 cycles, landing 0 instructions late
      left out: 31 samples outside the code
      rounded: runs to multiples of 1,000

      fn a: 50 samples (50.0%), 3,000 entries
        block  cycles  landed  shifted  estimate  count  basis    goes to   times  chance
        @0          2      50     50.0     3,000  3,000  sampled  (return)  3,000

         runs  cycles  likely route (? is inferred)
        3,000       2  @0 > (return)

      fn b: 10 samples (10.0%), 1,000 entries
        block  cycles  landed  shifted  estimate  count  basis    goes to   times  chance
        @1          2      10     10.0     1,000  1,000  sampled  (return)  1,000

         runs  cycles  likely route (? is inferred)
        1,000       2  @1 > (return)

      fn c: 9 samples (9.0%), <1,000 entries
        block  cycles  landed  shifted  estimate   count  basis    goes to    times  chance
        @2          2       9      9.0    <1,000  <1,000  sampled  (return)  <1,000

          runs  cycles  likely route (? is inferred)
        <1,000       2  @2 > (return)

      fn d: no samples
      """,
  )
}

test "a 0 stays 0 when it's rounded" with scenarios {
  expect_report(
    "{cached("check")}dead:\nret\n",
    "{never_late} --round 5000",
    "0 7\n4 7\n",
    """
      14 samples, one every 10,000 cycles, landing 0 instructions late
      rounded: runs to multiples of 5,000

      fn check: 14 samples (100.0%), 15,000 entries
        block  cycles  landed  shifted  estimate   count  basis        goes to    times  chance
        @0          5       7      7.0    15,000  15,000  sampled      miss           0    0.0%
                                                                       hit       15,000  100.0%
        miss        5       0      0.0         0       0  inferred     hit            0
        hit         5       7      7.0    15,000  15,000  sampled      (return)  15,000
        dead        2       0      0.0         0       0  unreachable  (return)       0

          runs  cycles  likely route (? is inferred)
        15,000      10  @0 > hit > (return)
      """,
  )
}

test "--round works with --ranges and --top" with scenarios {
  expect_report(
    cached("thin") + cached("thick"),
    "--period 100 {never_late} --ranges --top 1 --round 500",
    "0 4\n2 1\n4 4\n6 320\n8 80\n10 320\n",
    """
      729 samples, one every 100 cycles, landing 0 instructions late
      rounded: runs to multiples of 500

      fn thick: 720 samples (98.8%), 6,500 entries
        block  cycles  landed  shifted  estimate  count  basis    goes to   times  chance   range
        @6          5     320    320.0     6,500  6,500  sampled  miss      1,500   25.0%  19-32%
                                                                  hit       5,000   75.0%  68-81%
        miss        5      80     80.0     1,500  1,500  sampled  hit       1,500
        hit         5     320    320.0     6,500  6,500  sampled  (return)  6,500

         runs  cycles  likely route (? is inferred, ~ is undecided)
        5,000      10  @6 > hit > (return)
        1,500      15  @6 > miss > hit > (return)

      not shown: 1 function with 9 samples
      """,
  )
}

test "the largest multiple leaves the chances, ranges and marks" with scenarios {
  expect_report(
    cached("thin"),
    "--period 100 {never_late} --ranges --round 1000000000",
    "0 4\n2 1\n4 4\n",
    """
      9 samples, one every 100 cycles, landing 0 instructions late
      rounded: runs to multiples of 1,000,000,000

      fn thin: 9 samples (100.0%), <1,000,000,000 entries
        undecided: 1 of 1 branch
        block  cycles  landed  shifted        estimate           count  basis    goes to            times  chance   range
        @0          5       4      4.0  <1,000,000,000  <1,000,000,000  sampled  miss      <1,000,000,000   25.0%  1-100%
                                                                                 hit       <1,000,000,000   75.0%   0-99%
        miss        5       1      1.0  <1,000,000,000  <1,000,000,000  sampled  hit       <1,000,000,000
        hit         5       4      4.0  <1,000,000,000  <1,000,000,000  sampled  (return)  <1,000,000,000

                  runs  cycles  likely route (? is inferred, ~ is undecided)
        <1,000,000,000      10  @0 ~ hit > (return)
        <1,000,000,000      15  @0 ~ miss > hit > (return)
      """,
  )
}

test "a multiple of 1 only adds its line" with scenarios {
  expect_report(
    """
      fn once
        ret
      """,
    "--period 1 {never_late} --round 1",
    "0 2\n",
    """
      2 samples, one every 1 cycle, landing 0 instructions late
      rounded: runs to multiples of 1

      fn once: 2 samples (100.0%), 1 entry
        block  cycles  landed  shifted  estimate  count  basis    goes to   times  chance
        @0          2       2      2.0         1      1  sampled  (return)      1

        runs  cycles  likely route (? is inferred)
           1       2  @0 > (return)
      """,
  )
}

test "rounded counts balance where their nearest multiples wouldn't" with scenarios {
  expect_report(
    cached("lookup"),
    "--period 100 {never_late} --round 1000",
    "0 140\n2 70\n4 140\n",
    """
      350 samples, one every 100 cycles, landing 0 instructions late
      rounded: runs to multiples of 1,000

      fn lookup: 350 samples (100.0%), 3,000 entries
        block  cycles  landed  shifted  estimate  count  basis    goes to   times  chance
        @0          5     140    140.0     3,000  3,000  sampled  miss      1,000   50.0%
                                                                  hit       2,000   50.0%
        miss        5      70     70.0     1,000  1,000  sampled  hit       1,000
        hit         5     140    140.0     3,000  3,000  sampled  (return)  3,000

         runs  cycles  likely route (? is inferred)
        1,000      15  @0 > miss > hit > (return)
        1,000      10  @0 > hit > (return)
      """,
  )
}

test "--round takes only a whole number from 1 to a billion" with scenarios {
  with_tool(() => {
    wrong = each("0", "1000000001", "-1", "1.5", "1,000", "")
    refused = run_command("code samples --round {wrong}".trim())
    expect refused.exit_code == 2 and refused.stdout == "" and refused.stderr.contains("--round")
  })
}

test "the ranges of twenty short loops in a row hold their true chance" with scenarios {
  set_time_limit(120s)
  loops = List.filled_by(20, index => "l{index}:\nload r\nadd r\nbranch r, l{index}\n").join("")
  lines = "7 16 16 18 19 20 25 26 27 29 30 31 32 36 38 38 42 45 47 47 48 50 52 55 56 56 56 56 59 60"
  report = run_on("fn f\n{loops}ret\n", "--ranges", lines.replace(" ", "\n")).stdout
  expect report.contains("\n  undecided: 20 of 20 branches\n")
  for row in printed.sections(report)[0].rows[..20] {
    expect row.ways[0].range is some((low, high)) and low <= 20 <= high
  }
}

test "a function with one loop keeps the usual ranges" with scenarios {
  expect_report(
    "fn scan\ntop:\nload\nadd\nbranch r, top\ndone:\nload\nret\n",
    "--period 100 {never_late} --ranges",
    "0 12\n3 3\n",
    """
      15 samples, one every 100 cycles, landing 0 instructions late

      fn scan: 15 samples (100.0%), 50 entries
        undecided: 1 of 1 branch
        block  cycles  landed  shifted  estimate  count  basis    goes to   times  chance   range
        top         6      12     12.0       200    200  sampled  top         150   75.0%  20-95%
                                                                  done         50   25.0%   5-80%
        done        6       3      3.0        50     50  sampled  (return)     50

        runs  cycles  likely route (? is inferred, ~ is undecided)
         150       6  top ~ (back to top)
          50      12  top ~ done > (return)
      """,
  )
}

test "a way that's nearly never or nearly always taken isn't shown as certain" with scenarios {
  expect_report(
    """
      fn guard
        load
        branch r, rare
      usual:
        ret
      rare:
        ret
      """,
    "--period 10 {never_late}",
    "0 50000\n2 19998\n3 2\n",
    """
      70,000 samples, one every 10 cycles, landing 0 instructions late

      fn guard: 70,000 samples (100.0%), 100,000 entries
        block  cycles  landed  shifted  estimate    count  basis    goes to    times  chance
        @0          5  50,000  50000.0   100,000  100,000  sampled  usual     99,990  >99.9%
                                                                    rare          10   <0.1%
        usual       2  19,998  19998.0    99,990   99,990  sampled  (return)  99,990
        rare        2       2      2.0        10       10  sampled  (return)      10

          runs  cycles  likely route (? is inferred)
        99,990       7  @0 > usual > (return)
            10       7  @0 > rare > (return)
      """,
  )
}

test "loops in a row get wider ranges toward leaving them" with scenarios {
  expect_report(
    """
      fn scan
      a:
        load
        add
        branch r, a
      b:
        load
        add
        branch r, b
      c:
        load
        add
        branch r, c
      done:
        load
        ret
      """,
    "--period 300 {never_late} --routes 0 --ranges",
    "0 40\n3 100\n6 25\n9 20\n",
    """
      185 samples, one every 300 cycles, landing 0 instructions late

      fn scan: 185 samples (100.0%), 1,000 entries
        undecided: 2 of 3 branches
        block  cycles  landed  shifted  estimate  count  basis    goes to   times  chance    range
        a           6      40     40.0     2,000  2,000  sampled  a         1,000   50.0%    8-72%
                                                                  b         1,000   50.0%   28-92%
        b           6     100    100.0     5,000  5,000  sampled  b         4,000   80.0%   66-89%
                                                                  c         1,000   20.0%   11-34%
        c           6      25     25.0     1,250  1,250  sampled  c           250   20.0%    0-57%
                                                                  done      1,000   80.0%  43-100%
        done        6      20     20.0     1,000  1,000  sampled  (return)  1,000
      """,
  )
}

test "--round rounds the counts that the search found" with scenarios {
  expect_report(
    """
      fn f
        load r
        branch r, done
      spin:
        sub r
        branch r, spin
      done:
        load r
        ret
      """,
    "--period 100 --routes 2 --round 10000",
    "1 400000\n2 160000\n3 165000\n4 490000\n5 2385000\n",
    """
      3,600,000 samples, one every 100 cycles, landing 1 to 3 instructions late
      rounded: runs to multiples of 10,000

      fn f: 3,600,000 samples (100.0%), 30,000,000 entries
        block  cycles     landed    shifted    estimate       count  basis    goes to        times  chance
        @0          5    400,000  1500000.0  30,000,000  30,000,000  sampled  spin       1,500,000    5.0%
                                                                              done      28,500,000   95.0%
        spin        2    325,000   300000.0  15,000,000  15,000,000  sampled  spin      13,500,000   90.0%
                                                                              done       1,500,000   10.0%
        done        6  2,875,000  1800000.0  30,000,000  30,000,000  sampled  (return)  30,000,000

              runs  cycles  likely route (? is inferred)
        28,500,000      11  @0 > done > (return)
        12,150,000       2  spin > (back to spin)
      """,
  )
}
