import random
import server/scenarios
import ./demo
import ./helpers { cached, function_of, no_skid, returning_switch }
import ./main { expect_report, never_late, run_on }
import ./printed

fn ranges_of(body: Str, by_offset: [Size], late_by: Skid, period: Int = 10_000) -> List<Range> {
  function = function_of(body)
  found = Profile(function, by_offset, late_by, period)
  find(function, by_offset, late_by, found).by_block.flat_map(ranges => ranges)
}

fn cells(ranges: [Range]) -> Text { ranges.map(range => range.cell()).join(" ") }

// The usual interval for a coin that came up heads this often, by halving.
fn coin_end(heads: F64, tosses: F64, toward: F64) -> F64 {
  best = heads / tosses
  var inside = best, outside = toward
  for _ in 0..60 {
    chance = (inside + outside) / 2.0
    var drop = 0.0
    if heads > 0.0 { drop += heads * (best / chance).ln() }
    if heads < tosses {
      drop += (tosses - heads) * ((1.0 - best) / (1.0 - chance)).ln()
    }

    if drop.exp() <= 7.0 { inside = chance } else { outside = chance }
  }

  100.0 * inside
}

test "ways of equal cost have the ranges of a coin" {
  var rng = random.new(each(0..60))
  ways: List<Size> = List.filled_by(2 + rng.below(3), _ => rng.below(10.pow(rng.below(6))))
  var by_offset = copy ways
  by_offset.insert(0, 1 + rng.below(100))
  for way, range in ranges_of(returning_switch(ways.size), by_offset, no_skid, 1_000_000) {
    expect F64(range.low) == coin_end(F64(ways[way]), F64(ways.sum()), 0.0).floor()
    expect F64(range.high) == coin_end(F64(ways[way]), F64(ways.sum()), 1.0).ceil()
  }
}

const fork = "branch r, other\nret\nother:\nret"

test "with no samples past a branch, any chance is allowed" {
  expect cells(ranges_of(fork, [50, 0, 0], no_skid)) == "0-100% 0-100%"
}

test "the most samples that are allowed still leave some doubt" {
  quarter = 125_000_000_000_000
  expect cells(ranges_of(fork, [4 * quarter, quarter, 3 * quarter], no_skid, 1)) == "24-26% 74-76%"
  expect cells(ranges_of(fork, [4 * quarter, 0, 4 * quarter], no_skid, 1)) == "0-1% 99-100%"
}

test "samples in dead code play no part" {
  expect ranges_of("{fork}\nret", [5, 3, 9, 500], no_skid) == ranges_of(fork, [5, 3, 9], no_skid)
  expect ranges_of("{fork}\nret", [0, 0, 0, 500], no_skid).is_empty()
}

test "a sample that no path leads to is time in its own block" {
  body = "branch r, other\ncall g\nadd\nret\nother:\ncall g\nadd\nret"
  expect ranges_of(body, [0, 0, 10, 0, 0, 30, 0], Skid { least: 1, most: 3 })
    == ranges_of(fork, [0, 10, 30], no_skid)
}

fn undecided(ends: [(Percent, Percent)]) -> Bool {
  is_undecided(ends.map(((low, high)) => Range { low, high }))
}

test "a branch is decided only if one way is clear of all the others" {
  expect not undecided([(0, 49), (51, 100)]) and undecided([(0, 50), (50, 100)])
  expect not undecided([(20, 35), (36, 60), (20, 35)])
  expect undecided([(0, 5), (40, 60), (35, 40)])
  expect not undecided([])
}

// One climb misses an end in each of these. A separate search from many starts found the same ends.
test "counts that are far from the likeliest can be allowed too" {
  loops = "load\na:\nswitch r, a, b\nb:\nadd\nbranch r, a\nret"
  expect cells(ranges_of(loops, [0, 1, 0, 1, 1], Skid { least: 3, most: 3 }))
    == "0-95% 5-100% 0-98% 2-100%"

  tangle = "mul\nadd\na:\nbranch r, a\nb:\nadd\nswitch r, a, b, c\nc:\nload\nret"
  expect cells(ranges_of(tangle, [2, 0, 1, 1, 0, 2, 24], Skid { least: 8, most: 8 }))
    == "0-82% 18-100% 0-60% 0-46% 40-100%"
}

test "a low peak doesn't hide the wider slopes of a higher one" {
  body = "load\nbranch r, a\nload\njump b\na:\nadd\nb:\nload\nbranch r, c\nadd\nc:\nstore\n"
    + "branch r, b\nbranch r, d\nload\njump f\nd:\nload\nbranch r, e\nstore\ne:\nadd\nf:\nadd\nret"
  by_offset: List<Size> = [0, 0, 0, 0, 0, 2, 0, 1, 2, 0, 0, 0, 1, 0, 0, 0, 0, 2, 2]
  expect cells(ranges_of(body, by_offset, Skid { least: 8, most: 8 }))
    == "0-100% 0-100% 29-100% 0-71% 35-89% 11-65% 45-100% 0-55% 0-100% 0-100%"
}

test "unfinished runs are as free as any others" {
  endless = "top:\nbranch r, top\njump top"
  expect cells(ranges_of(endless, [1000, 250], no_skid)) == "0-79% 21-29%"
  expect cells(ranges_of("div\n{endless}", [0, 1000, 250], no_skid)) == "71-79% 21-29%"
}

test "the same chance is a finding with many samples, and a guess with few" with scenarios {
  expect_report(
    cached("thin") + cached("thick"),
    "--period 100 {never_late} --ranges",
    "0 4\n2 1\n4 4\n6 320\n8 80\n10 320\n",
    """
      729 samples, one every 100 cycles, landing 0 instructions late

      fn thick: 720 samples (98.8%), 6,400 entries
        block  cycles  landed  shifted  estimate  count  basis    goes to   times  chance   range
        @6          5     320    320.0     6,400  6,400  sampled  miss      1,600   25.0%  19-32%
                                                                  hit       4,800   75.0%  68-81%
        miss        5      80     80.0     1,600  1,600  sampled  hit       1,600
        hit         5     320    320.0     6,400  6,400  sampled  (return)  6,400

         runs  cycles  likely route (? is inferred, ~ is undecided)
        4,800      10  @6 > hit > (return)
        1,600      15  @6 > miss > hit > (return)

      fn thin: 9 samples (1.2%), 80 entries
        undecided: 1 of 1 branch
        block  cycles  landed  shifted  estimate  count  basis    goes to   times  chance   range
        @0          5       4      4.0        80     80  sampled  miss         20   25.0%  1-100%
                                                                  hit          60   75.0%   0-99%
        miss        5       1      1.0        20     20  sampled  hit          20
        hit         5       4      4.0        80     80  sampled  (return)     80

        runs  cycles  likely route (? is inferred, ~ is undecided)
          60      10  @0 ~ hit > (return)
          20      15  @0 ~ miss > hit > (return)
      """,
  )
}

test "a way that was never taken has a range, and a branch that never ran has none" with scenarios {
  expect_report(
    """
      fn send
        load
        branch r, done
      retry:
        cmp
        branch r, done
      log:
        store
      done:
        mul
        ret
      """,
    "--period 100 {never_late} --ranges",
    "0 8\n5 8\n",
    """
      16 samples, one every 100 cycles, landing 0 instructions late

      fn send: 16 samples (100.0%), 160 entries
        undecided: 1 of 1 branch
        block  cycles  landed  shifted  estimate  count  basis     goes to   times  chance    range
        @0          5       8      8.0       160    160  sampled   retry         0    0.0%    0-65%
                                                                   done        160  100.0%  35-100%
        retry       2       0      0.0         0      0  inferred  log           0
                                                                   done          0
        log         2       0      0.0         0      0  inferred  done          0
        done        5       8      8.0       160    160  sampled   (return)    160

        runs  cycles  likely route (? is inferred, ~ is undecided)
         160      10  @0 ~ done > (return)
      """,
  )
}

test "a switch whose two likeliest ways' ranges touch is undecided" with scenarios {
  body = """
      load
      switch r, low, medium, high
    low:
      mul
      ret
    medium:
      mul
      ret
    high:
      mul
      ret
    """

  expect_report(
    "fn close\n{body}\nfn clear\n{body}",
    "--period 100 {never_late} --routes 1 --ranges",
    "0 420\n2 42\n4 111\n6 147\n8 840\n10 66\n12 237\n14 297\n",
    """
      2,160 samples, one every 100 cycles, landing 0 instructions late

      fn clear: 1,440 samples (66.7%), 12,000 entries
        block   cycles  landed  shifted  estimate   count  basis    goes to   times  chance   range
        @8           7     840    840.0    12,000  12,000  sampled  low       1,320   11.0%   8-14%
                                                                    medium    4,740   39.5%  35-44%
                                                                    high      5,940   49.5%  45-54%
        low          5      66     66.0     1,320   1,320  sampled  (return)  1,320
        medium       5     237    237.0     4,740   4,740  sampled  (return)  4,740
        high         5     297    297.0     5,940   5,940  sampled  (return)  5,940

         runs  cycles  likely route (? is inferred, ~ is undecided)
        5,940      12  @8 > high > (return)

      fn close: 720 samples (33.3%), 6,000 entries
        undecided: 1 of 1 branch
        block   cycles  landed  shifted  estimate  count  basis    goes to   times  chance   range
        @0           7     420    420.0     6,000  6,000  sampled  low         840   14.0%  10-19%
                                                                   medium    2,220   37.0%  31-43%
                                                                   high      2,940   49.0%  43-55%
        low          5      42     42.0       840    840  sampled  (return)    840
        medium       5     111    111.0     2,220  2,220  sampled  (return)  2,220
        high         5     147    147.0     2,940  2,940  sampled  (return)  2,940

         runs  cycles  likely route (? is inferred, ~ is undecided)
        2,940      12  @0 ~ high > (return)
      """,
  )
}

test "ranges allow for the skid" with scenarios {
  expect_report(
    demo.code,
    "--ranges",
    "1 4\n2 4\n3 2\n4 7\n5 6\n6 13\n10 2\n11 45\n12 47\n13 51\n14 40\n15 23\n16 6\n20 7\n21 15\n22 21\n23 1\n24 1\n25 3\n27 13\n28 10\n29 44\n",
    """
      365 samples, one every 10,000 cycles, landing 1 to 3 instructions late

      fn send_chunk: 250 samples (68.5%), 24,713 entries
        block    cycles  landed  shifted  estimate    count  basis     goes to     times  chance    range
        @0            6       8     13.3    22,222   24,713  sampled   lookup     24,713  100.0%  89-100%
                                                                       expired         0    0.0%    0-11%
        lookup       10      28     30.0    30,036   24,713  sampled   miss            0    0.0%    0-13%
                                                                       hit        24,713  100.0%  87-100%
        miss          5       0      0.0         0        0  inferred  hit             0
        hit          20       2     50.6    25,284   24,713  sampled   packet     24,713
        packet        9     206    153.3   170,328  173,433  sampled   packet    148,720   85.8%   79-91%
                                                                       done       24,713   14.2%    9-21%
        done          2       6      2.8    13,846   24,713  sampled   (return)   24,713
        expired       4       0      0.0         0        0  inferred  (return)        0

           runs  cycles  likely route (? is inferred, ~ is undecided)
        127,528       9  packet > (back to packet)
         21,192      45  @0 > lookup > hit > packet > (back to packet)
         21,192      11  packet > done > (return)

      fn pick_bitrate: 115 samples (31.5%), 69,068 entries
        block   cycles  landed  shifted  estimate   count  basis    goes to    times  chance   range
        @19         11      43     73.8    67,056  69,068  sampled  low        1,863    2.7%    0-9%
                                                                    medium     7,655   11.1%   2-28%
                                                                    high      59,550   86.2%  69-96%
        low         21       2      3.4     1,622   1,863  sampled  chosen     1,863
        medium       2       3      1.3     6,254   7,655  sampled  chosen     7,655
        high         1      13      6.0    59,597  59,550  sampled  chosen    59,550
        chosen       4      54     30.6    76,555  69,068  sampled  (return)  69,068

          runs  cycles  likely route (? is inferred, ~ is undecided)
        59,550      16  @19 > high > chosen > (return)
         7,655      17  @19 > medium > chosen > (return)
         1,863      36  @19 > low > chosen > (return)

      fn close_session: no samples
      """,
  )
}

test "a range is widened to hold a forced run's chance" with scenarios {
  expect_report(
    """
      fn rare
        branch r, slow
        ret
      slow:
        div
        ret
      """,
    "--period 1 {never_late} --routes 0 --ranges",
    "0 10\n1 20\n2 1\n",
    """
      31 samples, one every 1 cycle, landing 0 instructions late

      fn rare: 31 samples (100.0%), 11 entries
        block  cycles  landed  shifted  estimate  count  basis    goes to   times  chance    range
        @0          1      10     10.0        10     11  sampled  @1           10   90.9%  90-100%
                                                                  slow          1    9.1%    0-10%
        @1          2      20     20.0        10     10  sampled  (return)     10
        slow       22       1      1.0         0      1  sampled  (return)      1
      """,
  )
}

test "ranges leave out samples in dead code and outside the code" with scenarios {
  expect_report(
    """
      fn copy
        mul
      again:
        load
        store
        branch r, again
      done:
        add
        ret
      dead:
        branch r, dead
        ret
      """,
    "--period 100 --min-skid 1 --max-skid 1 --ranges --top 1",
    "1 4\n2 8\n3 4\n4 1\n5 3\n7 50\n99 9\n",
    """
      79 samples, one every 100 cycles, landing 1 instruction late
      left out: 9 samples outside the code

      fn copy: 70 samples (88.6%), 101 entries
        not shifted: 50 samples that no path leads to
        undecided: 1 of 1 branch
        block  cycles  landed  shifted  estimate  count  basis        goes to   times  chance    range
        @0          3       0      3.1       102    101  inferred     again       101
        again       7      16     13.9       199    199  sampled      again        98   49.2%    0-86%
                                                                      done        101   50.8%  14-100%
        done        3       4      3.0       100    101  sampled      (return)    101
        dead        1       0      0.0         0      0  unreachable  dead          0
                                                                      @7            0
        @7          2      50     50.0     2,500      0  unreachable  (return)      0

        runs  cycles  likely route (? is inferred, ~ is undecided)
          51      13  @0? > again ~ done > (return)
          50      10  @0? > again ~ (back to again)
          50      10  again ~ done > (return)
      """,
  )
}

test "a function with one loop keeps the usual ranges" with scenarios {
  expect_report(
    "fn scan\ntop:\nload\nadd\nbranch r, top\ndone:\nload\nret\n",
    "--period 100 {never_late} --ranges",
    "0 12\n3 3\n",
    """
      15 samples, one every 100 cycles, landing 0 instructions late

      fn scan: 15 samples (100.0%), 50 entries
        undecided: 1 of 1 branch
        block  cycles  landed  shifted  estimate  count  basis    goes to   times  chance   range
        top         6      12     12.0       200    200  sampled  top         150   75.0%  20-95%
                                                                  done         50   25.0%   5-80%
        done        6       3      3.0        50     50  sampled  (return)     50

        runs  cycles  likely route (? is inferred, ~ is undecided)
         150       6  top ~ (back to top)
          50      12  top ~ done > (return)
      """,
  )
}

test "loops in a row get wider ranges toward leaving them" with scenarios {
  expect_report(
    """
      fn scan
      a:
        load
        add
        branch r, a
      b:
        load
        add
        branch r, b
      c:
        load
        add
        branch r, c
      done:
        load
        ret
      """,
    "--period 300 {never_late} --routes 0 --ranges",
    "0 40\n3 100\n6 25\n9 20\n",
    """
      185 samples, one every 300 cycles, landing 0 instructions late

      fn scan: 185 samples (100.0%), 1,000 entries
        undecided: 2 of 3 branches
        block  cycles  landed  shifted  estimate  count  basis    goes to   times  chance    range
        a           6      40     40.0     2,000  2,000  sampled  a         1,000   50.0%    8-72%
                                                                  b         1,000   50.0%   28-92%
        b           6     100    100.0     5,000  5,000  sampled  b         4,000   80.0%   66-89%
                                                                  c         1,000   20.0%   11-34%
        c           6      25     25.0     1,250  1,250  sampled  c           250   20.0%    0-57%
                                                                  done      1,000   80.0%  43-100%
        done        6      20     20.0     1,000  1,000  sampled  (return)  1,000
      """,
  )
}

test "each other loop in a row makes a loop's low end half again as unlikely" {
  // The other loops go around for sure, so only the first one's samples and the ret's bear on its
  // chance. That's likeliest at 60%.
  others = each(0, 1, 5, 20)
  body = List.filled_by(others + 1, at => "l{at}:\nbranch r, l{at}\n").join("")
  var by_offset: List<Size> = List.filled(others + 1, 1000)
  by_offset[0] = 100
  by_offset.push(80)
  range = ranges_of("{body}ret", by_offset, no_skid)[0]

  // A chance p gives the first loop 1 / (1 - p) cycles for the ret's 2.
  var allowed = List<Int>()
  for percent in 1..100 {
    share = 1.0 / (1.0 + 2.0 * (1.0 - F64(percent) / 100.0))
    odds = (100.0 * (100.0 / 180.0 / share).ln() + 80.0 * (80.0 / 180.0 / (1.0 - share)).ln()).exp()
    if odds <= (if percent < 60 { 7.0 * 1.5.powi(others) } else { 7.0 }) { allowed.push(percent) }
  }

  expect range.low + 1 == allowed.first() and range.high - 1 == allowed.last()
}

test "the ranges of twenty short loops in a row hold their true chance" with scenarios {
  set_time_limit(120s)
  loops = List.filled_by(20, index => "l{index}:\nload r\nadd r\nbranch r, l{index}\n").join("")
  lines = "7 16 16 18 19 20 25 26 27 29 30 31 32 36 38 38 42 45 47 47 48 50 52 55 56 56 56 56 59 60"
  report = run_on("fn f\n{loops}ret\n", "--ranges", lines.replace(" ", "\n")).stdout
  expect report.contains("\n  undecided: 20 of 20 branches\n")
  for row in printed.sections(report)[0].rows[..20] {
    expect row.ways[0].range is some((low, high)) and low <= 20 <= high
  }
}
