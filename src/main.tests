// These tests run the real main on a simulated machine.
import server/scenarios { CommandResult, run_command }

fn with_tool(scene: fn()) {
  files = [("code", "fn f\n  ret\n"), ("samples", "0 2\n7\n"), ("bad", "fn f\n  fly\n")]
  scenarios.run(main, autostart: false, files: files.map(x => (x.0, x.1.bytes)), scene)
}

fn refusal(exit_code: u8, message: Str) -> CommandResult {
  CommandResult { exit_code, stderr: "branchcounts: {message}\n" }
}

test "samples come from a file or from standard input" with scenarios {
  with_tool(() => {
    expect run_command("code samples").stdout.starts_with("3 samples")
    expect run_command("code -", input: "0 2\n7\n") == run_command("code samples")
  })
}

test "invalid input exits with 1, and says where" with scenarios {
  with_tool(() => {
    expect run_command("bad samples")
      == refusal(1, "bad: line 2: there's no instruction named 'fly'")
    expect run_command("code -", input: "0\n0 100000000000\n")
      == refusal(1, "-: line 2: the samples stand for more than 10^15 cycles")
  })
}

test "a missing file or a wrong option exits with 2" with scenarios {
  with_tool(() => {
    expect run_command("x samples") == refusal(2, "\"x\": no such file or folder")
    expect run_command("code x") == refusal(2, "\"x\": no such file or folder")
    expect run_command("code samples --period 0").exit_code == 2
    expect run_command("code samples --max-skid 17").exit_code == 2
    expect run_command("code samples --min-skid 4").stderr.contains("is above --max-skid")
  })
}

test "the options reach the report" with scenarios {
  with_tool(() => {
    printed = run_command("code samples --period 50 --min-skid 2 --max-skid 5").stdout
    expect printed.starts_with("3 samples, one every 50 cycles, landing 2 to 5 instructions late")
    expect printed.contains("fn f: 2 samples (66.7%), 50 entries")
    expect printed.contains("likely route")
    expect not run_command("code samples --routes 0").stdout.contains("likely route")
  })
}

test "having no samples isn't an error" with scenarios {
  with_tool(() => {
    expect run_command("code -", input: "").stdout.ends_with("\nfn f: no samples\n")
  })
}

// Runs the command on this code, with the samples on standard input, and compares its whole report.
fn expect_report(code: Str, options: Str, lines: Str, expected: Str) {
  scenarios.run(main, autostart: false, files: [("code", code.bytes)], () => {
    expect run_command("code - {options}".trim(), input: lines)
      == CommandResult { stdout: "{expected}\n" }
  })
}

const copy_loop = """
  fn copy
  top:
    load
    add
    add
    add
    add
    add
    branch r, top
  done:
    add
    add
    add
    add
    ret
  """

const fork = """
  fn fork
    load
    load
    branch r, b
  a:
    load
    ret
  b:
    load
    ret
  """

const pick = """
  fn pick
    load
    load
    add
    add
    switch r, low, mid, high
  low:
    load
    add
    add
    add
    ret
  mid:
    load
    add
    add
    add
    ret
  high:
    load
    add
    add
    add
    ret
  """

const bare_branch = """
  fn test
    branch r, b
  a:
    add
    ret
  b:
    add
    ret
  """

test "a loop's estimates that agree are its counts" with scenarios {
  expect_report(
    copy_loop,
    "",
    "5 100\n11 6\n",
    """
      106 samples, one every 10,000 cycles, landing 1 to 3 instructions late

      fn copy: 106 samples (100.0%), 10,000 entries
        block  cycles  landed  shifted  estimate    count  basis    goes to    times  chance
        top        10     100    100.0   100,000  100,000  sampled  top       90,000   90.0%
                                                                    done      10,000   10.0%
        done        6       6      6.0    10,000   10,000  sampled  (return)  10,000

          runs  cycles  likely route (? is inferred)
        90,000      10  top > (back to top)
        10,000      16  top > done > (return)
      """,
  )
}

test "samples that crossed a loop's branch as its estimates do change nothing" with scenarios {
  expect_report(
    copy_loop,
    "",
    "0 36\n5 60\n7 4\n11 6\n",
    """
      106 samples, one every 10,000 cycles, landing 1 to 3 instructions late

      fn copy: 106 samples (100.0%), 10,000 entries
        block  cycles  landed  shifted  estimate    count  basis    goes to    times  chance
        top        10      96    100.0   100,000  100,000  sampled  top       90,000   90.0%
                                                                    done      10,000   10.0%
        done        6      10      6.0    10,000   10,000  sampled  (return)  10,000

          runs  cycles  likely route (? is inferred)
        90,000      10  top > (back to top)
        10,000      16  top > done > (return)
      """,
  )
}

test "a branch's estimates that agree are its counts" with scenarios {
  expect_report(
    fork,
    "--max-skid 1 --period 100",
    "1 35\n2 35\n3 14\n4 42\n5 6\n6 18\n",
    """
      150 samples, one every 100 cycles, landing 1 instruction late

      fn fork: 150 samples (100.0%), 1,000 entries
        block  cycles  landed  shifted  estimate  count  basis    goes to   times  chance
        @0          9      70     90.0     1,000  1,000  sampled  a           700   70.0%
                                                                  b           300   30.0%
        a           6      56     42.0       700    700  sampled  (return)    700
        b           6      24     18.0       300    300  sampled  (return)    300

        runs  cycles  likely route (? is inferred)
         700      15  @0 > a > (return)
         300      15  @0 > b > (return)
      """,
  )
}

test "a switch's estimates that agree are its counts" with scenarios {
  expect_report(
    pick,
    "--period 1000",
    "3 120\n5 5\n9 45\n10 3\n14 27\n15 2\n19 18\n",
    """
      220 samples, one every 1,000 cycles, landing 1 to 3 instructions late

      fn pick: 220 samples (100.0%), 10,000 entries
        block  cycles  landed  shifted  estimate   count  basis    goes to   times  chance
        @0         13     120    130.0    10,000  10,000  sampled  low       5,000   50.0%
                                                                   mid       3,000   30.0%
                                                                   high      2,000   20.0%
        low         9      50     45.0     5,000   5,000  sampled  (return)  5,000
        mid         9      30     27.0     3,000   3,000  sampled  (return)  3,000
        high        9      20     18.0     2,000   2,000  sampled  (return)  2,000

         runs  cycles  likely route (? is inferred)
        5,000      22  @0 > low > (return)
        3,000      22  @0 > mid > (return)
        2,000      22  @0 > high > (return)
      """,
  )
}

test "estimates that disagree share the sampled time" with scenarios {
  expect_report(
    fork,
    "--max-skid 1 --period 100",
    "1 40\n2 40\n3 28\n4 42\n5 12\n6 18\n",
    """
      180 samples, one every 100 cycles, landing 1 instruction late

      fn fork: 180 samples (100.0%), 1,200 entries
        block  cycles  landed  shifted  estimate  count  basis    goes to   times  chance
        @0          9      80    120.0     1,333  1,200  sampled  a           840   70.0%
                                                                  b           360   30.0%
        a           6      70     42.0       700    840  sampled  (return)    840
        b           6      30     18.0       300    360  sampled  (return)    360

        runs  cycles  likely route (? is inferred)
         840      15  @0 > a > (return)
         360      15  @0 > b > (return)
      """,
  )
}

test "samples that crossed a branch say which way it went, and add no time" with scenarios {
  expect_report(
    bare_branch,
    "--max-skid 1 --period 10",
    "1 10\n3 30\n",
    """
      40 samples, one every 10 cycles, landing 1 instruction late

      fn test: 40 samples (100.0%), 100 entries
        block  cycles  landed  shifted  estimate  count  basis     goes to   times  chance
        @0          1       0     40.0       400    100  inferred  a            25   25.0%
                                                                   b            75   75.0%
        a           3      10      0.0         0     25  sampled   (return)     25
        b           3      30      0.0         0     75  sampled   (return)     75

        runs  cycles  likely route (? is inferred)
          75       4  @0? > b > (return)
          25       4  @0? > a > (return)
      """,
  )
}

test "fewer samples crossing a branch give the same counts" with scenarios {
  expect_report(
    fork,
    "--max-skid 1 --period 100",
    "1 40\n2 40\n3 7\n4 42\n5 3\n6 18\n",
    """
      150 samples, one every 100 cycles, landing 1 instruction late

      fn fork: 150 samples (100.0%), 1,000 entries
        block  cycles  landed  shifted  estimate  count  basis    goes to   times  chance
        @0          9      80     90.0     1,000  1,000  sampled  a           700   70.0%
                                                                  b           300   30.0%
        a           6      49     42.0       700    700  sampled  (return)    700
        b           6      21     18.0       300    300  sampled  (return)    300

        runs  cycles  likely route (? is inferred)
         700      15  @0 > a > (return)
         300      15  @0 > b > (return)
      """,
  )
}

test "either file can start with a byte-order mark" with scenarios {
  with_tool(() => {
    plain = run_command("code samples")
    path = each("code", "samples")
    scenarios.write_file(path, "\u{feff}{scenarios.read_file(path) else panic("no file")}")
    expect run_command("code samples") == plain
  })
}

fn expect_refusal(code: Str, lines: Str, message: Str) {
  scenarios.run(main, autostart: false, files: [("code", code.bytes)], () => {
    expect run_command("code -", input: lines) == refusal(1, "code: {message}")
  })
}

test "a switch whose register was forgotten is refused" with scenarios {
  expect_refusal(
    "fn pick\nload\nswitch low, high\nlow:\nload\nadd\nadd\nret\nhigh:\nload\nadd\nadd\nret\n",
    "1 70\n4 80\n8 80\n",
    "line 3: 'low' is a label, but the first operand has to be a register",
  )
}

test "a branch whose register was forgotten is refused" with scenarios {
  (operands, message) = each(
    ("top, done", "line 4: 'top' is a label, but the first operand has to be a register"),
    ("top", "line 4: expected 'branch REGISTER, LABEL'"),
  )
  expect_refusal("fn scan\ntop:\nload\nbranch {operands}\nadd\ndone:\nret\n", "1 5\n", message)
}

const never_late = "--period 100 --min-skid 0 --max-skid 0 --routes 0"

test "a register can share its name with another function's label" with scenarios {
  expect_report(
    """
      fn pick
        load
        switch kind, low, high
      low:
        ret
      high:
        ret
      fn other
      kind:
        ret
      """,
    never_late,
    "0 4\n1 3\n2 1\n3 1\n",
    """
      9 samples, one every 100 cycles, landing 0 instructions late

      fn pick: 9 samples (100.0%), 100 entries
        block  cycles  landed  shifted  estimate  count  basis    goes to   times  chance
        @0          7       7      7.0       100    100  sampled  low          50   50.0%
                                                                  high         50   50.0%
        low         2       1      1.0        50     50  sampled  (return)     50
        high        2       1      1.0        50     50  sampled  (return)     50

      fn other: no samples
      """,
  )
}

test "loops with several ways in share a run that goes through both" with scenarios {
  expect_report(
    """
      fn resume
        div
        switch r, a, a2, b, b2, done
      a:
        add
      a2:
        add
        branch r, a
      b:
        add
      b2:
        add
        branch r, b
      done:
        ret
      """,
    never_late,
    "2 1\n3 2\n5 1\n6 2\n",
    """
      6 samples, one every 100 cycles, landing 0 instructions late

      fn resume: 6 samples (100.0%), 1 entry
        block  cycles  landed  shifted  estimate  count  basis     goes to   times  chance
        @0         23       0      0.0         0      1  inferred  a             1  100.0%
                                                                   a2            0    0.0%
                                                                   b             0    0.0%
                                                                   b2            0    0.0%
                                                                   done          0    0.0%
        a           1       1      1.0       100    100  sampled   a2          100
        a2          2       2      2.0       100    100  sampled   a            99   99.0%
                                                                   b             1    1.0%
        b           1       1      1.0       100    100  sampled   b2          100
        b2          2       2      2.0       100    100  sampled   b            99   99.0%
                                                                   done          1    1.0%
        done        2       0      0.0         0      1  inferred  (return)      1
      """,
  )
}

test "they share it in whatever order they stand in the code" with scenarios {
  expect_report(
    """
      fn resume
        div
        switch r, c, c2, a, a2, b, b2
      c:
        add
      c2:
        add
        branch r, c
      done:
        ret
      a:
        add
      a2:
        add
        branch r, a
      b:
        add
      b2:
        add
        branch r, b
      on:
        jump c
      """,
    never_late,
    "2 1\n3 2\n6 1\n7 2\n9 2\n10 4\n",
    """
      12 samples, one every 100 cycles, landing 0 instructions late

      fn resume: 12 samples (100.0%), 1 entry
        block  cycles  landed  shifted  estimate  count  basis     goes to   times  chance
        @0         23       0      0.0         0      1  inferred  c             0    0.0%
                                                                   c2            0    0.0%
                                                                   a             1  100.0%
                                                                   a2            0    0.0%
                                                                   b             0    0.0%
                                                                   b2            0    0.0%
        c           1       1      1.0       100    100  sampled   c2          100
        c2          2       2      2.0       100    100  sampled   c            99   99.0%
                                                                   done          1    1.0%
        done        2       0      0.0         0      1  inferred  (return)      1
        a           1       1      1.0       100    100  sampled   a2          100
        a2          2       2      2.0       100    100  sampled   a            99   99.0%
                                                                   b             1    1.0%
        b           1       2      2.0       200    200  sampled   b2          200
        b2          2       4      4.0       200    200  sampled   b           199   99.5%
                                                                   on            1    0.5%
        on          1       0      0.0         0      1  inferred  c             1
      """,
  )
}

test "loops that no one run can go through get a run each" with scenarios {
  expect_report(
    """
      fn resume
        div
        switch r, a, a2, b, b2
      a:
        add
      a2:
        add
        branch r, a
      out:
        ret
      b:
        add
      b2:
        add
        branch r, b
      done:
        ret
      """,
    never_late,
    "2 1\n3 2\n6 2\n7 4\n",
    """
      9 samples, one every 100 cycles, landing 0 instructions late

      fn resume: 9 samples (100.0%), 2 entries
        block  cycles  landed  shifted  estimate  count  basis     goes to   times  chance
        @0         23       0      0.0         0      2  inferred  a             1   50.0%
                                                                   a2            0    0.0%
                                                                   b             1   50.0%
                                                                   b2            0    0.0%
        a           1       1      1.0       100    100  sampled   a2          100
        a2          2       2      2.0       100    100  sampled   a            99   99.0%
                                                                   out           1    1.0%
        out         2       0      0.0         0      1  inferred  (return)      1
        b           1       2      2.0       200    200  sampled   b2          200
        b2          2       4      4.0       200    200  sampled   b           199   99.5%
                                                                   done          1    0.5%
        done        2       0      0.0         0      1  inferred  (return)      1
      """,
  )
}

test "--top prints the hottest functions, and says what's left" with scenarios {
  expect_report(
    """
      fn a
        ret
      fn b
        ret
      fn c
        ret
      fn d
        ret
      """,
    "--period 100 --min-skid 0 --max-skid 0 --routes 0 --top 2",
    "0 1\n2 6\n3 1\n9 2\n",
    """
      10 samples, one every 100 cycles, landing 0 instructions late
      left out: 2 samples outside the code

      fn c: 6 samples (60.0%), 300 entries
        block  cycles  landed  shifted  estimate  count  basis    goes to   times  chance
        @2          2       6      6.0       300    300  sampled  (return)    300

      fn a: 1 sample (10.0%), 50 entries
        block  cycles  landed  shifted  estimate  count  basis    goes to   times  chance
        @0          2       1      1.0        50     50  sampled  (return)     50

      not shown: 2 functions with 1 sample
      """,
  )
}

test "--top takes any whole number from 1 up" with scenarios {
  with_tool(() => {
    refused = run_command("code samples --top {each("0", "-1", "1.5", "all", "")}".trim())
    expect refused.exit_code == 2 and refused.stdout == "" and refused.stderr.contains("--top")
    expect run_command("code samples --top {each(1, Int.max_value())}")
      == run_command("code samples")
  })
}
