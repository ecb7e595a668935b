import random
import ./helpers { function_of }

const never_late = Skid { least: 0, most: 0 }

fn ranges_of(body: Str, by_offset: [Size], late_by: Skid, period: Int = 10_000) -> List<Range> {
  function = function_of(body)
  found = Profile(function, by_offset, late_by, period)
  find(function, by_offset, late_by, found).by_block.flat_map(ranges => ranges)
}

fn cells(ranges: [Range]) -> Text { ranges.map(range => range.cell()).join(" ") }

// The usual interval for a coin that came up heads this often, by halving.
fn coin_end(heads: F64, tosses: F64, toward: F64) -> F64 {
  best = heads / tosses
  var inside = best, outside = toward
  for _ in 0..60 {
    chance = (inside + outside) / 2.0
    var drop = 0.0
    if heads > 0.0 { drop += heads * (best / chance).ln() }
    if heads < tosses {
      drop += (tosses - heads) * ((1.0 - best) / (1.0 - chance)).ln()
    }

    if drop.exp() <= 7.0 { inside = chance } else { outside = chance }
  }

  100.0 * inside
}

test "ways of equal cost have the ranges of a coin" {
  var rng = random.new(each(0..60))
  ways: List<Size> = List.filled_by(2 + rng.below(3), _ => rng.below(10.pow(rng.below(6))))
  var body = "switch r, {List.filled_by(ways.size, way => "w{way}").join(", ")}\n"
  for way in 0..ways.size { body.add("w{way}:\nret\n") }

  var by_offset = copy ways
  by_offset.insert(0, 1 + rng.below(100))
  for way, range in ranges_of(body, by_offset, never_late, 1_000_000) {
    expect F64(range.low) == coin_end(F64(ways[way]), F64(ways.sum()), 0.0).floor()
    expect F64(range.high) == coin_end(F64(ways[way]), F64(ways.sum()), 1.0).ceil()
  }
}

const fork = "branch r, other\nret\nother:\nret"

test "with no samples past a branch, any chance is allowed" {
  expect cells(ranges_of(fork, [50, 0, 0], never_late)) == "0-100% 0-100%"
}

test "the most samples that are allowed still leave some doubt" {
  quarter = 125_000_000_000_000
  expect cells(ranges_of(fork, [4 * quarter, quarter, 3 * quarter], never_late, 1))
    == "24-26% 74-76%"
  expect cells(ranges_of(fork, [4 * quarter, 0, 4 * quarter], never_late, 1)) == "0-1% 99-100%"
}

test "samples in dead code play no part" {
  expect ranges_of("{fork}\nret", [5, 3, 9, 500], never_late)
    == ranges_of(fork, [5, 3, 9], never_late)
  expect ranges_of("{fork}\nret", [0, 0, 0, 500], never_late).is_empty()
}

test "a sample that no path leads to is time in its own block" {
  body = "branch r, other\ncall g\nadd\nret\nother:\ncall g\nadd\nret"
  expect ranges_of(body, [0, 0, 10, 0, 0, 30, 0], Skid { least: 1, most: 3 })
    == ranges_of(fork, [0, 10, 30], never_late)
}

fn undecided(ends: [(Percent, Percent)]) -> Bool {
  is_undecided(ends.map(((low, high)) => Range { low, high }))
}

test "a branch is decided only if one way is clear of all the others" {
  expect not undecided([(0, 49), (51, 100)]) and undecided([(0, 50), (50, 100)])
  expect not undecided([(20, 35), (36, 60), (20, 35)])
  expect undecided([(0, 5), (40, 60), (35, 40)])
  expect not undecided([])
}

// One climb misses an end in each of these. A separate search from many starts found the same ends.
test "counts that are far from the likeliest can be allowed too" {
  loops = "load\na:\nswitch r, a, b\nb:\nadd\nbranch r, a\nret"
  expect cells(ranges_of(loops, [0, 1, 0, 1, 1], Skid { least: 3, most: 3 }))
    == "0-95% 5-100% 0-98% 2-100%"

  tangle = "mul\nadd\na:\nbranch r, a\nb:\nadd\nswitch r, a, b, c\nc:\nload\nret"
  expect cells(ranges_of(tangle, [2, 0, 1, 1, 0, 2, 24], Skid { least: 8, most: 8 }))
    == "0-82% 18-100% 0-60% 0-46% 40-100%"
}

test "a low peak doesn't hide the wider slopes of a higher one" {
  body = "load\nbranch r, a\nload\njump b\na:\nadd\nb:\nload\nbranch r, c\nadd\nc:\nstore\n"
    + "branch r, b\nbranch r, d\nload\njump f\nd:\nload\nbranch r, e\nstore\ne:\nadd\nf:\nadd\nret"
  by_offset: List<Size> = [0, 0, 0, 0, 0, 2, 0, 1, 2, 0, 0, 0, 1, 0, 0, 0, 0, 2, 2]
  expect cells(ranges_of(body, by_offset, Skid { least: 8, most: 8 }))
    == "0-100% 0-100% 29-100% 0-71% 35-89% 11-65% 45-100% 0-55% 0-100% 0-100%"
}

test "unfinished runs are as free as any others" {
  endless = "top:\nbranch r, top\njump top"
  expect cells(ranges_of(endless, [1000, 250], never_late)) == "0-79% 21-29%"
  expect cells(ranges_of("div\n{endless}", [0, 1000, 250], never_late)) == "71-79% 21-29%"
}

test "each other loop in a row makes a loop's low end half again as unlikely" {
  // The other loops go around for sure, so only the first one's samples and the ret's bear on its
  // chance. That's likeliest at 60%.
  others = each(0, 1, 5, 20)
  body = List.filled_by(others + 1, at => "l{at}:\nbranch r, l{at}\n").join("")
  var by_offset: List<Size> = List.filled(others + 1, 1000)
  by_offset[0] = 100
  by_offset.push(80)
  range = ranges_of("{body}ret", by_offset, never_late)[0]

  // A chance p gives the first loop 1 / (1 - p) cycles for the ret's 2.
  var allowed = List<Int>()
  for percent in 1..100 {
    share = 1.0 / (1.0 + 2.0 * (1.0 - F64(percent) / 100.0))
    odds = (100.0 * (100.0 / 180.0 / share).ln() + 80.0 * (80.0 / 180.0 / (1.0 - share)).ln()).exp()
    if odds <= (if percent < 60 { 7.0 * 1.5.powi(others) } else { 7.0 }) { allowed.push(percent) }
  }

  expect range.low + 1 == allowed.first() and range.high - 1 == allowed.last()
}
