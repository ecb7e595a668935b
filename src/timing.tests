import random
import ./helpers {
  Input, Step, drawn_input, function_of, next_offsets, no_skid, with_drawn_samples,
}
import ./machine { Function, Skid }
import ./profile { Profile }

// Returns the fewest cycles from the end of each block to the end of another, or to its own again.
pub fn cheapest_paths(graph: Graph) -> List<List<Int?>> {
  size = graph.blocks.size
  var paths = List.filled(size, List<Int?>.filled(size, none))
  for edge in graph.edges {
    paths[edge.from][edge.to] = Int(graph.blocks[edge.to].cycles)
  }

  for middle in 0..size {
    for from in 0..size {
      first = paths[from][middle] else continue
      for to in 0..size {
        through = first + (paths[middle][to] else continue)
        paths[from][to] = min(through, paths[from][to] else through)
      }
    }
  }

  paths
}

// Returns the offsets at which an interrupt could land, if it's waiting at one of these.
fn within_skid(input: Input, offsets: [Int]) -> List<Int> {
  var found = Set.of(offsets)
  for _ in 0..input.late_by.most {
    before = found.size
    found.extend(found.keys().flat_map(offset => next_offsets(input.function, offset)))
    if found.size == before { break }
  }

  found.keys()
}

// Each block that a sample landed in can force the cheapest run through it.
fn most_forced_cycles(input: Input, graph: Graph, paths: [List<Int?>]) -> Int {
  var cycles = 0
  for index, block in graph.blocks {
    if not block.is_reachable or input.by_offset[block.start..block.end].sum() == 0 { continue }

    // A run is only left unfinished if it can't return.
    var ways_out = List<(Bool, Int)>()
    for last, other in graph.blocks {
      exit = other.exit else continue
      way = if last == index { 0 } else { paths[index][last] else continue }
      ways_out.push((exit == :unfinished, way))
    }

    way_in = if index == 0 { 0 } else { paths[0][index] else panic("no way in") }
    cycles += graph.blocks[0].cycles + way_in + (ways_out.min() else panic("no way out")).1
  }

  cycles
}

// Returns the samples that may have fired in, or crossed, code that a run can neither repeat nor
// return from. Only more unfinished runs can explain those.
fn one_way_samples(input: Input, graph: Graph, paths: [List<Int?>]) -> Int {
  var offsets = List<Int>()
  for index, block in graph.blocks {
    can_return = any last, other in graph.blocks {
      other.exit == :returns and (last == index or paths[index][last] is not none)
    }

    if can_return or not block.is_reachable { continue }
    if paths[index][index] is none {
      for offset in block.start..block.end { offsets.push(offset) }
    } else if graph.edges.any(edge => edge.to == index and paths[index][edge.from] is none) {
      offsets.push(block.start)
    }
  }

  within_skid(input, offsets).sum(offset => input.by_offset[offset])
}

// Returns the input's counts, and expects them to stand for its time. No allowance depends on the
// counts, or a wrong answer could excuse itself.
pub fn counts_in_time(input: Input) -> Counts {
  Input { function, by_offset, late_by, period } = input
  graph = Graph(function)
  paths = cheapest_paths(graph)
  live = graph.blocks.filter(block => block.is_reachable)
  sampled = live.sum(block => by_offset[block.start..block.end].sum())
  rounding = live.sum(block => block.cycles)

  // An unfinished run costs a period. If that's twice the cost of a run for every block, any sample
  // that can be explained in another way will be.
  is_costly = period >= 2 * live.size * rounding
  most_unfinished = live.size
    + if is_costly { min(sampled, 2 * one_way_samples(input, graph, paths)) } else { sampled }

  counts = Profile(function, by_offset, late_by, period).counts
  var counted = 0, unfinished = 0
  for index, block in graph.blocks {
    counted += counts.blocks[index] * block.cycles
    if block.exit == :unfinished { unfinished += counts.exits[index] }
  }

  expect unfinished <= most_unfinished
  expect counted >= (sampled - unfinished) * period - rounding
  expect counted <= sampled * period + rounding + most_forced_cycles(input, graph, paths)

  // And only a single run can be a forced one. It needs a way in and a way out, which may overlap.
  var single_runs = counts.edges.count(runs => runs == 1)
  for index, block in graph.blocks {
    if counts.blocks[index] == 1 and by_offset[block.start..block.end].sum() > 0 {
      single_runs += 1
    }
  }

  expect counted <= sampled * period + rounding + single_runs * 2 * rounding
  counts
}

type Steps = List<Step> where it.size <= 64

test "the counts stand for the sampled time, whatever the samples" (steps: Steps, seed: u32) {
  set_time_limit(120s)
  for variation in 0..20 {
    _ = counts_in_time(drawn_input(steps, seed +% u32(variation)))
  }
}

// Returns steps of every kind. A Step can only name the first few places, which would leave most of
// a long function dead, so these can name any, and one that doesn't go on can be skipped.
fn long_function(size: Size, edit rng: random.Rng) -> Function {
  var body = ""
  for at in 0..size {
    near = "L{(at + rng.below(9) - 4).clamp(0, size)}"
    far = "L{rng.below(size + 1)}"
    skip = "branch r, L{at + 1}\n"
    step: Text = match rng.below(7) {
      0 => "add"
      1 => "div"
      2 => "call g"
      3 => "branch r, {near}"
      4 => "{skip}ret"
      5 => "{skip}jump {near}"
      else => "{skip}switch r, {near}, {far}"
    }

    body.add("L{at}:\n{step}\n")
  }

  function_of("{body}L{size}:\nret")
}

test "the counts stand for the sampled time in functions of several hundred steps" {
  set_time_limit(120s)
  size = each(300, 400, 475)
  var rng = random.new(size)
  function = long_function(size, edit rng)
  input = with_drawn_samples(function, u32(size))
  _ = counts_in_time(input)

  // The check on each run is weakest where many blocks are sampled and many counts are 1.
  by_offset: List<Size> = function.instructions.map(_ => Int(rng.chance(0.2)))
  _ = counts_in_time(Input { ..input, by_offset, period: 10 })
}

test "samples before an endless loop give the runs that account for them" (adds: u8, sampled: u16) {
  function = function_of("{"add\n".repeat(Int(adds) + 1)}top:\njump top")
  var by_offset: List<Size> = function.instructions.map(_ => 0)
  by_offset[0] = Int(sampled)
  for period in [1, 23, 10_000, 1_000_000_000] {
    input = Input { function, by_offset, late_by: no_skid, period }
    each_run = function.instructions.size + period
    expect (counts_in_time(input).entries * each_run - Int(sampled) * period).abs() < each_run
  }
}

test "rounding a scaled flow doesn't drop an unfinished run, and its sample's time" {
  function = function_of(
    "branch r, a\nb:\nswitch r, c, d, e\njump b\nf:\njump g\na:\njump h\nh:\nadd\ni:\nbranch r, f\n"
      + "j:\njump c\nc:\nbranch r, k\nd:\nswitch r, c, j, l\ne:\nadd\nl:\nswitch r, a, d, i\n"
      + "g:\ndiv\nbranch r, b\nk:\nswitch r, d, g, i\nbranch r, l\nret"
  )
  by_offset: List<Size> = [670, 0, 0, 0, 0, 0, 0, 79, 0, 0, 102, 0, 478, 0, 719, 0, 0]
  input = Input { function, by_offset, late_by: Skid { least: 0, most: 1 }, period: 10_000_000 }
  expect counts_in_time(input).exits.sum() == 670
}

test "a guess that's off gives no more unfinished runs than there are samples" {
  function = function_of(
    "branch r, a\nb:\ndiv\nc:\nbranch r, c\nd:\njump e\ne:\ndiv\nf:\nswitch r, f, e\ng:\njump h\n"
      + "branch r, g\ndiv\ndiv\nbranch r, e\njump d\nh:\nadd\na:\nbranch r, b\nret"
  )
  by_offset: List<Size> = List.filled_by(15, offset => if offset == 3 { 87 } else { 0 })
  input = Input { function, by_offset, late_by: Skid { least: 1, most: 3 }, period: 10_000 }
  expect counts_in_time(input).exits.sum() == 87
}
