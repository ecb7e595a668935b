import random
import server/scenarios
import ./adjust { adjusted }
import ./helpers { Input, function_of }
import ./machine { Function, Skid }
import ./main { expect_report, never_late }

test "a sampled loop is entered once, by the cheaper way" {
  body = "branch r, cheap\ndiv\njump top\ncheap:\nadd\ntop:\nbranch r, top\nret"
  expect adjusted(body, [0, 0, 0, 50, 0]).blocks == [1, 0, 1, 5000, 1]
}

test "forced runs aren't paid for by the loops that force them" {
  loops = ["a", "b", "c"].map(name => "{name}:\nbranch r, {name}\nret\n").join("")
  expect adjusted("div\nswitch r, a, b, c\n{loops}", [0, 1, 0, 2, 0, 3, 0]).blocks
    == [3, 100, 1, 200, 1, 300, 1]
}

test "sampled loops that one run can go through are entered by one run" {
  loops = ["a", "b", "c"].map(name => "{name}:\nbranch r, {name}\nadd\n").join("")
  expect adjusted("div\nswitch r, a, b, c\n{loops}ret", [0, 1, 0, 2, 0, 3, 0]).blocks
    == [1, 100, 1, 200, 1, 300, 1]
}

test "twenty loops in a row, each with two ways in, are entered by one run" {
  var ways = List<Text>(), loops = "", landed: List<Size> = [0]
  for index in 0..20 {
    ways.push("a{index}, b{index}")
    loops.add("a{index}:\nadd\nb{index}:\nadd\nbranch r, a{index}\n")
    landed.extend([1, 2])
  }

  landed.push(0)
  counts = adjusted("div\nswitch r, {ways.join(", ")}, done\n{loops}done:\nret", landed)
  expect counts.entries == 1 and counts.blocks[1..41].all(runs => runs == 100)
}

// The loop of a and a2 goes on to the tail of the other, which only gets to b by way of `again`.
fn entered_at_tail(entry: Str, again: Str) -> Counts {
  adjusted(
    "{entry}switch r, a, a2, b, b2\na:\nadd\na2:\nadd\nbranch r, a\njump tail\n"
      + "again:\n{again}b:\nadd\nb2:\nadd\nbranch r, b\ntail:\nbranch r, again\nret",
    [0, 1, 2, 0, 0, 1, 2, 0, 0],
  )
}

test "a run through a loop's unsampled part goes around to the sampled part" {
  expect entered_at_tail("div\n", "add\n").blocks == [1, 100, 100, 1, 1, 100, 100, 2, 1]
}

test "a run doesn't go around a loop if that adds more cycles than another run would" {
  expect entered_at_tail("add\n", "div\n").blocks == [2, 100, 100, 1, 0, 100, 100, 2, 2]
}

test "a loop whose samples stand for one lap is shared, inside a loop with two ways in" {
  // While b has a way in of its own, nothing goes back to it from b2.
  body = "branch r, done\ntop:\ndiv\nswitch r, a, a2, b\na:\nadd\na2:\nadd\nbranch r, a\n"
    + "{"div\n".repeat(6)}jump b2\nb:\n{"div\n".repeat(5)}b2:\nbranch r, b\n"
    + "done:\nbranch r, top\nret"
  expect adjusted(body, [0, 0, 1, 2, 0, 1, 0, 0, 0]).blocks == [1, 1, 100, 100, 1, 1, 2, 1, 1]
}

test "loops with several ways in share a run that goes through both" with scenarios {
  expect_report(
    """
      fn resume
        div
        switch r, a, a2, b, b2, done
      a:
        add
      a2:
        add
        branch r, a
      b:
        add
      b2:
        add
        branch r, b
      done:
        ret
      """,
    "--period 100 {never_late} --routes 0",
    "2 1\n3 2\n5 1\n6 2\n",
    """
      6 samples, one every 100 cycles, landing 0 instructions late

      fn resume: 6 samples (100.0%), 1 entry
        block  cycles  landed  shifted  estimate  count  basis     goes to   times  chance
        @0         23       0      0.0         0      1  inferred  a             1  100.0%
                                                                   a2            0    0.0%
                                                                   b             0    0.0%
                                                                   b2            0    0.0%
                                                                   done          0    0.0%
        a           1       1      1.0       100    100  sampled   a2          100
        a2          2       2      2.0       100    100  sampled   a            99   99.0%
                                                                   b             1    1.0%
        b           1       1      1.0       100    100  sampled   b2          100
        b2          2       2      2.0       100    100  sampled   b            99   99.0%
                                                                   done          1    1.0%
        done        2       0      0.0         0      1  inferred  (return)      1
      """,
  )
}

test "they share it in whatever order they stand in the code" with scenarios {
  expect_report(
    """
      fn resume
        div
        switch r, c, c2, a, a2, b, b2
      c:
        add
      c2:
        add
        branch r, c
      done:
        ret
      a:
        add
      a2:
        add
        branch r, a
      b:
        add
      b2:
        add
        branch r, b
      on:
        jump c
      """,
    "--period 100 {never_late} --routes 0",
    "2 1\n3 2\n6 1\n7 2\n9 2\n10 4\n",
    """
      12 samples, one every 100 cycles, landing 0 instructions late

      fn resume: 12 samples (100.0%), 1 entry
        block  cycles  landed  shifted  estimate  count  basis     goes to   times  chance
        @0         23       0      0.0         0      1  inferred  c             0    0.0%
                                                                   c2            0    0.0%
                                                                   a             1  100.0%
                                                                   a2            0    0.0%
                                                                   b             0    0.0%
                                                                   b2            0    0.0%
        c           1       1      1.0       100    100  sampled   c2          100
        c2          2       2      2.0       100    100  sampled   c            99   99.0%
                                                                   done          1    1.0%
        done        2       0      0.0         0      1  inferred  (return)      1
        a           1       1      1.0       100    100  sampled   a2          100
        a2          2       2      2.0       100    100  sampled   a            99   99.0%
                                                                   b             1    1.0%
        b           1       2      2.0       200    200  sampled   b2          200
        b2          2       4      4.0       200    200  sampled   b           199   99.5%
                                                                   on            1    0.5%
        on          1       0      0.0         0      1  inferred  c             1
      """,
  )
}

test "loops that no one run can go through get a run each" with scenarios {
  expect_report(
    """
      fn resume
        div
        switch r, a, a2, b, b2
      a:
        add
      a2:
        add
        branch r, a
      out:
        ret
      b:
        add
      b2:
        add
        branch r, b
      done:
        ret
      """,
    "--period 100 {never_late} --routes 0",
    "2 1\n3 2\n6 2\n7 4\n",
    """
      9 samples, one every 100 cycles, landing 0 instructions late

      fn resume: 9 samples (100.0%), 2 entries
        block  cycles  landed  shifted  estimate  count  basis     goes to   times  chance
        @0         23       0      0.0         0      2  inferred  a             1   50.0%
                                                                   a2            0    0.0%
                                                                   b             1   50.0%
                                                                   b2            0    0.0%
        a           1       1      1.0       100    100  sampled   a2          100
        a2          2       2      2.0       100    100  sampled   a            99   99.0%
                                                                   out           1    1.0%
        out         2       0      0.0         0      1  inferred  (return)      1
        b           1       2      2.0       200    200  sampled   b2          200
        b2          2       4      4.0       200    200  sampled   b           199   99.5%
                                                                   done          1    0.5%
        done        2       0      0.0         0      1  inferred  (return)      1
      """,
  )
}

test "a sample that could be from any of many loops doesn't force a run through each" {
  names = List.filled_by(20, index => "l{index}")
  loops = names.map(name => "{name}:\nbranch r, out\ndiv\njump {name}\n").join("")
  function = function_of(
    "{"div\n".repeat(100)}switch r, plain, {names.join(", ")}\n{loops}plain:\ncall g\nout:\nadd\nret"
  )

  // They land on the call and on the add, and stand for less time than one run takes.
  by_offset: List<Size> = List.filled_by(164, offset => Int(offset is 161 | 162))
  input = Input { function, by_offset, late_by: Skid { least: 1, most: 3 }, period: 1000 }
  expect timing.counts_in_time(input).entries == 1
}

// Returns loops that lead to one another in any way, each with one top. The code before them costs
// far more than any samples that they're given stand for, so every run is a forced one.
fn costly_loops(edit rng: random.Rng) -> Function {
  size = 1 + rng.below(6)
  var body = "div\n".repeat(200)
  for index in 0..=size {
    var ways: List<Text> = ["l{index + 1 + rng.below(size + 1 - index)}"]
    for later in index + 1..=size + 1 {
      if rng.chance(if index == 0 { 0.6 } else { 0.3 }) { ways.push("l{later}") }
    }

    onward = ways.join(", ")
    (top, inner) = ("l{index}", "inner{index}")
    body.add(match if index == 0 { 0 } else { rng.below(6) } {
      0 => "switch r, {onward}\n"
      1 => "call g\n"
      2 => "load\nswitch r, {top}, {onward}\n"
      3 => "switch r, {inner}, {onward}\n{inner}:\ndiv\njump {top}\n"
      4 => "branch r, {inner}\nmul\n{inner}:\nswitch r, {top}, {onward}\n"
      else => "switch r, {inner}, {onward}\n{inner}:\nload\nbranch r, {inner}\njump {top}\n"
    })

    body.add("l{index + 1}:\n")
  }

  function_of("{body}add\nret")
}

// Searches every walk for the fewest runs that, between them, go through all of these blocks.
fn fewest_runs(graph: Graph, sampled: [Int]) -> Int {
  var seen = Set<(Int, Int)>(), covered = Set.of([0]), runs = 0  // Each sampled block has a bit.
  while not covered.has((1 << sampled.size) - 1) {
    runs += 1
    var pending = covered.map(bits => (0, bits))
    while pending.pop() is some((index, before)) {
      bits = before | (sampled.find(index).map(at => 1 << at) else 0)
      if seen.has((index, bits)) { continue }
      seen.add((index, bits))
      block = graph.blocks[index]
      if block.exit is not none { covered.add(bits) }
      for edge in graph.edges[block.first_edge..block.end_edge] { pending.push((edge.to, bits)) }
    }
  }

  runs
}

// Gives a few samples to some of these blocks, and returns those too.
fn thinly_sampled(function: Function, choices: [Int], edit rng: random.Rng) -> (Input, List<Int>) {
  graph = Graph(function)
  var sampled = choices.filter(index => graph.blocks[index].is_reachable)
  rng.shuffle(edit sampled)
  sampled.truncate(1 + rng.below(5))

  var by_offset: List<Size> = function.instructions.map(_ => 0)
  for index in sampled { by_offset[graph.blocks[index].start] = 1 + rng.below(3) }
  most = rng.below(5)
  late_by = Skid { least: rng.below(most + 1), most }
  (Input { function, by_offset, late_by, period: 100 }, sampled)
}

fn expect_fewest_runs(function: Function, choices: [Int], edit rng: random.Rng) {
  (input, sampled) = thinly_sampled(function, choices, edit rng)
  expect timing.counts_in_time(input).entries == fewest_runs(Graph(function), sampled)
}

fn all_blocks(function: Function) -> List<Int> {
  List.filled_by(Graph(function).blocks.size, at => at)
}

test "loops with no samples force no runs, whatever weight is shifted to them" (seed: u32) {
  set_time_limit(120s)
  var rng = random.new(seed)
  for _ in 0..5 {
    function = costly_loops(edit rng)
    var outside_loops = List<Int>()
    for index, paths in timing.cheapest_paths(Graph(function)) {
      if paths[index] is none { outside_loops.push(index) }
    }

    expect_fewest_runs(function, outside_loops, edit rng)
  }
}

test "sampled blocks force only the fewest runs that go through them all" (seed: u32) {
  set_time_limit(120s)
  var rng = random.new(seed)
  for _ in 0..5 {
    function = costly_loops(edit rng)
    expect_fewest_runs(function, all_blocks(function), edit rng)
  }
}

// Where a run can go when it leaves one of the loops.
type Onward = one_later_place | any_places

// Returns loops in any order, which can be entered at any of their blocks and end up at `done`.
// Every run of `start` is a forced one, as in costly_loops. A block may cost so much that its
// samples stand for just one run, and a loop may have several ways back.
fn tangled_loops(onward: Onward, edit rng: random.Rng) -> Text {
  loops = List.filled_by(2 + rng.below(5), index => {
    List.filled_by(1 + rng.below(3), at => "l{index}.{at}")
  })

  places = loops.flat_map(names => copy names) + ["done"]
  var ways_in: List<Text> = [places[0]], pieces = List<Text>(), later = 0
  for names in loops {
    var piece = ""
    for at, name in names {
      last: Text = if rng.chance(0.3) { "branch r, {names[rng.below(at + 1)]}" } else { "add" }
      piece.add("{name}:\n{"div\n".repeat([0, 0, 1, 5][rng.below(4)])}{last}\n")
      if rng.chance(0.5) {
        ways_in.push(name)
      } else if rng.chance(0.5) {
        ways_in.push("to.{name}")
        pieces.push("to.{name}:\njump {name}\n")
      }
    }

    later += names.size
    ways_on: List<Text> = match onward {
      :one_later_place => [places[later + rng.below(places.size - later)]]
      :any_places => places.filter(place => place == "done" or rng.chance(0.15))
    }

    pieces.push("{piece}switch r, {names[0]}, {ways_on.join(", ")}\n")
  }

  rng.shuffle(edit pieces)
  "start:\n{"div\n".repeat(200)}switch r, {ways_in.join(", ")}\n{pieces.join("")}done:\n"
}

// With one way on from each loop, a run has no choice of the loops that it goes through. So if none
// of those gets a run of its own, the runs are the fewest.
test "no run is forced into a loop that another forced run has to go through" (seed: u32) {
  set_time_limit(120s)
  var rng = random.new(seed)
  for _ in 0..5 {
    body = tangled_loops(:one_later_place, edit rng)
    function = function_of("{body}nop\nret")
    (input, sampled) = thinly_sampled(function, all_blocks(function), edit rng)
    fewest = fewest_runs(Graph(function), sampled)
    expect timing.counts_in_time(input).entries == fewest

    // The same goes for the times around an outer loop.
    repeated = Input { ..input, function: function_of("{body}branch r, start\nret") }
    expect timing.counts_in_time(repeated).blocks[0] == fewest
  }
}

// Tries every way to take the rest of a run off these counts of the edges. Returns whether one of
// them leaves each sampled block reached.
fn can_drop_run(graph: Graph, edges: [Size], sampled: [Int], path: [Int]) -> Bool {
  block = graph.blocks[path[path.size - 1]]
  if block.exit is not none {
    is_reached = graph.reached(edges.map(runs => runs > 0))
    return sampled.all(index => is_reached[index])
  }

  for edge in block.first_edge..block.end_edge {
    to = Int(graph.edges[edge].to)
    if edges[edge] == 0 or path.has(to) { continue }
    var rest = copy edges
    rest[edge] -= 1
    if can_drop_run(graph, rest, sampled, (copy path) + [to]) { return true }
  }

  false
}

test "in any tangle of loops, some sampled block needs each forced run" (seed: u32) {
  set_time_limit(120s)
  var rng = random.new(seed)
  for _ in 0..5 {
    function = function_of("{tangled_loops(:any_places, edit rng)}ret")
    (input, sampled) = thinly_sampled(function, all_blocks(function), edit rng)
    counts = timing.counts_in_time(input)
    expect counts.entries == 1 or not can_drop_run(Graph(function), counts.edges, sampled, [0])
  }
}
