// Code for the other tests to work on.
import random
import ./assembly
import ./blocks { Graph }
import ./counts { Counts }
import ./machine { Function, Skid }
import ./rounding { Multiple }
import ./samples { Period }

pub fn function_of(body: Str) -> Function {
  functions = assembly.parse("fn f\n{body}") catch e { panic("{e}") }
  functions[0]
}

// Returns a switch with this many cases, each of which just returns.
pub fn returning_switch(cases: Size) -> Text {
  names = List.filled_by(cases, index => "c{index}")
  "switch r, {names.join(", ")}\n{names.map(name => "{name}:\nret\n").join("")}"
}

// Returns a function with this name, which does more work after a miss.
pub fn cached(name: Str) -> Text {
  "fn {name}\nload\nbranch r, hit\nmiss:\nload\nadd\nhit:\nmul\nret\n"
}

pub const four_functions = "fn a\nret\nfn b\nret\nfn c\nret\nfn d\nret\n"

pub const no_skid = Skid { least: 0, most: 0 }

pub type Place = Int where 0 <= it < 16

// An instruction of a generated function. A place wraps around to fit the function's size.
pub type Step = add | div | call | ret | jump(Place) | branch(Place) | switch(Place, Place, Place)

// Ranges take too long to find for hundreds of steps.
pub type FewSteps = List<Step> where it.size <= 16

// Any shape can come out, such as dead code, endless loops and loops with several ways in.
// `padding` is the number of nops before each step.
pub fn generated_function(steps: [Step], padding: Size = 0) -> Function {
  function_of(generated_body(steps, padding))
}

// It ends with a ret.
pub fn generated_body(steps: [Step], padding: Size = 0) -> Text {
  size = steps.size + 1
  places: List<Place> = steps.flat_map(step => places_of(step))
  var body = ""
  for offset, step in (copy steps) + [Step.ret] {
    if places.any(place => place % size == offset) { body.add("L{offset}:\n") }
    body.add("nop\n".repeat(padding))
    labels = places_of(step).map(place => "L{place % size}").join(", ")
    body.add(match step {
      :add => "add\n"
      :div => "div\n"
      :call => "call g\n"
      :ret => "ret\n"
      :jump(_) => "jump {labels}\n"
      :branch(_) => "branch r, {labels}\n"
      :switch(_, _, _) => "switch r, {labels}\n"
    })
  }

  body
}

fn places_of(step: Step) -> List<Place> {
  match step {
    :add | :div | :call | :ret => []
    :jump(place) | :branch(place) => [place]
    :switch(a, b, c) => [a, b, c]
  }
}

// The offsets that can run just after this one, worked out without any blocks.
pub fn next_offsets(function: Function, offset: Int) -> List<Int> {
  instruction = function.instructions[offset]
  var next = List<Int>()
  for target in instruction.target_offsets { next.push_unique(target) }
  if instruction.opcode is not :jump | :switch | :ret { next.push_unique(offset + 1) }
  next.sorted()
}

// All that one function's counts depend on.
pub data Input { function: Function, by_offset: List<Size>, late_by: Skid, period: Period }

pub fn drawn_input(steps: [Step], seed: u32) -> Input {
  with_drawn_samples(generated_function(steps), seed)
}

// Returns samples of any size that's allowed, with any period and skid.
pub fn with_drawn_samples(take function: Function, seed: u32) -> Input {
  var rng = random.new(seed)
  period = 10.pow(rng.below(10))
  largest = min(10.pow(rng.below(16)), samples.max_cycles / period / function.instructions.size)
  by_offset: List<Size> = function.instructions.map(_ => rng.below(2) * rng.below(largest + 1))
  most = rng.below(17)
  Input { function, by_offset, late_by: Skid { least: rng.below(most + 1), most }, period }
}

pub fn drawn_multiple(edit rng: random.Rng) -> Multiple { 1 + rng.below(10.pow(1 + rng.below(9))) }

pub fn zero_counts(graph: Graph) -> Counts {
  zeros: List<Size> = List.filled(graph.blocks.size, 0)
  Counts { entries: 0, blocks: zeros, edges: List.filled(graph.edges.size, 0), exits: zeros }
}

// Returns counts that agree, by walking through the function. A walk that doesn't return is
// dropped. They're multiples of the period, so that they stand for a whole number of samples.
pub fn walked_counts(graph: Graph, period: Period, edit rng: random.Rng) -> Counts {
  var counts = zero_counts(graph)
  largest = 10.pow(rng.below(12)).ceil_div(period)
  for _ in 0..8 {
    runs = period * (1 + rng.below(largest))
    var longer = counts, at = 0
    longer.entries += runs
    for _ in 0..50 {
      block = graph.blocks[at]
      longer.blocks[at] += runs
      if block.exit == :returns {
        longer.exits[at] += runs
        counts = longer
        break
      }

      edge = block.first_edge + rng.below(block.end_edge - block.first_edge)
      longer.edges[edge] += runs
      at = graph.edges[edge].to
    }
  }

  counts
}
