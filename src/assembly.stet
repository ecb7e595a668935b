// Reads the machine's code from its text form, which README.md describes. Only the labels among an
// instruction's operands are read, since registers and constants don't change where it can go.
import unicode
import ./machine {
  Function, Instruction, Label, Opcode, are_in_order, has_valid_targets, is_labeled,
}

pub type Problem =
  | not_utf8
  | outside_function
  | bad_name(Text)
  | duplicate_function(Text)
  | duplicate_label(Text)
  | unknown_opcode(Text)
  | unknown_label(Text)
  | bad_operands(usage: Text)
  | label_as_register(Text)
  | label_at_end(Text)
  | runs_off_end(function: Text)

pub data Invalid { line_number: Int, problem: Problem }

Invalid is Shown {
  fn text(self) -> Text {
    reason: Text = match @problem {
      :not_utf8 => "the text isn't UTF-8"
      :outside_function => "expected 'fn NAME' before any code"
      :bad_name(name) => "'{name}' isn't a name, which has only letters, digits, '_' and '.'"
      :duplicate_function(name) => "there's already a function named {name}"
      :duplicate_label(name) => "this function already has a label named {name}"
      :unknown_opcode(word) => "there's no instruction named '{word}'"
      :unknown_label(name) => "this function has no label named '{name}'"
      :bad_operands(usage) => "expected '{usage}'"
      :label_as_register(name) => "'{name}' is a label, but the first operand has to be a register"
      :label_at_end(name) => "no instruction follows the label {name}"
      :runs_off_end(name) => "{name} has to end with ret, jump or switch"
    }

    "line {@line_number}: {reason}"
  }
}

// A line without its comment and the space around it.
data Line { number: Int, text: Str }

const byte_order_mark = "\u{feff}"
const name_characters = ascii_set_where(c => c.is_letter() or c.is_digit() or c is '_' | '.')

// Returns the functions in order of their addresses.
pub fn parse(source: [u8]) -> List<Function> fails Invalid {
  // Each address is in just one function.
  claim if succeeds {
    every index, function in result {
      function.address == result[..index].sum(each => each.instructions.size)
    }
  }

  var functions = List<Function>(), names = Set<Text>(), address: Size = 0
  lines = nonblank_lines(source)
  var start = 0
  while start < lines.size {
    invariant address == functions.sum(each => each.instructions.size)

    header = lines[start]
    if not is_header(header) { fail header.invalid(:outside_function) }
    rest = lines[start + 1..]
    body = rest[..rest.find_where(line => is_header(line)) else rest.size]
    function = parse_function(header, body, address)
    if names.has(function.name) { fail header.invalid(:duplicate_function(function.name)) }

    names.add(function.name)
    address += function.instructions.size
    functions.push(function)
    start += 1 + body.size
  }

  functions
}

fn nonblank_lines(source: [u8]) -> List<Line> {
  var lines = List<Line>(), number = 0
  for bytes in (source.strip_prefix(byte_order_mark) else source).split('\n') {
    number += 1
    code = bytes.cut('#').0.utf8() else fail Invalid { line_number: number, problem: :not_utf8 }
    if not code.is_blank() { lines.push(Line { number, text: code.trim() }) }
  }

  lines
}

fn is_header(line: Line) -> Bool { first_word(line.text).0 == "fn" }

fn parse_function(header: Line, body: [Line], address: Size) -> Function {
  name = header.checked_name(first_word(header.text).1)

  // The labels come first, since a jump can name one that's further down.
  var labels = List<Label>(), offsets = Map<Text, Size>(), size: Size = 0
  for at, line in body {
    invariant are_in_order(labels) and every label in labels { label.offset <= size }
    invariant every _, offset in offsets { is_labeled(labels, offset) }
    invariant size == body[..at].count(each => not each.text.ends_with(":"))

    if line.text.strip_suffix(":") is some(word) {
      label = line.checked_name(word)
      if offsets.has(label) { fail line.invalid(:duplicate_label(label)) }
      offsets[label] = size
      labels.push(Label { name: label, offset: size })
    } else {
      size += 1
    }
  }

  var instructions = List<Instruction>()
  for at, line in body {
    invariant every instruction in instructions { has_valid_targets(instruction, labels) }
    invariant instructions.size == body[..at].count(each => not each.text.ends_with(":"))

    if not line.text.ends_with(":") { instructions.push(parse_instruction(line, offsets)) }
  }

  last_line = body.last() else header
  if labels.last() is some(label) and label.offset == size {
    fail last_line.invalid(:label_at_end(label.name))
  }

  if instructions.last()?.opcode.can_fall_through() else true {
    fail last_line.invalid(:runs_off_end(name))
  }

  // This comes last, since any other mistake in a line is reported before it.
  label_sizes = Set.of(labels.map(label => label.name.size)).keys().sorted()
  for line in body { check_register(line, offsets, label_sizes) }

  Function(name, address, instructions, labels)
}

fn parse_instruction(line: Line, offsets: Map<Text, Size>) -> Instruction {
  claim if succeeds {
    (result.target_offsets.size > 0) == (result.opcode is :jump | :branch | :switch)
  }

  claim if succeeds {
    every target in result.target_offsets {
      any _, offset in offsets { offset == target }
    }
  }

  (word, operands) = first_word(line.text)
  opcode = Opcode.from_name(word) else fail line.invalid(:unknown_opcode(word))
  after_register = operands.cut(',').1 else ""
  (labels, usage) = match opcode.control {
    :next | :call | :back_to_caller => return Instruction { opcode, target_offsets: [] }
    :jump => (operands, "jump LABEL")
    :branch => (after_register, "branch REGISTER, LABEL")
    :switch => (after_register, "switch REGISTER, LABEL, LABEL...")
  }

  if labels.is_blank() or (labels.has(',') and opcode != :switch) {
    fail line.invalid(:bad_operands(usage))
  }

  var target_offsets = List<Size>()
  for label in labels.split(',') {
    offset = offsets.get(label.trim()) else fail line.invalid(:unknown_label(label.trim()))
    target_offsets.push(offset)
  }

  Instruction { opcode, target_offsets }
}

// A label in the register's place would be dropped from the ways. It gets there if the register is
// left out, or the comma after it is missing or mistyped. `label_sizes` has the sizes of the
// labels' names, in order, so that a long operand needn't be tried at every size.
fn check_register(line: Line, offsets: Map<Text, Size>, label_sizes: [Int]) {
  (word, operands) = first_word(line.text)
  if word is not "branch" | "switch" { return }

  operand = operands.cut(',').0
  var is_touched = false
  for (start, character) in unicode.char_indices(operand) {
    if replace(edit is_touched, joins_a_name(character)) { continue }
    for size in reverse label_sizes {
      name = operand.slice(start, start + size) else continue
      stands_apart =
        not (operand.decode_char(start + size) is some((next, _)) and joins_a_name(next))
      if stands_apart and offsets.has(name) { fail line.invalid(:label_as_register(name)) }
    }
  }
}

// A label's name that one of these touches is just a part of a longer name, as a is in ra.
fn joins_a_name(character: Char) -> Bool {
  unicode.is_letter(character) or unicode.is_digit(character) or character == '_'
}

// Returns the first word, and the rest of the text.
fn first_word(text: Str) -> (Str, Str) {
  word = text.words().first() else ""
  (word, text.trim_prefix(word).trim())
}

fn Line.checked_name(self, name: Str) -> Text {
  if name.is_empty() or name.bytes.skip(0, name_characters) < name.size {
    fail @invalid(:bad_name(name))
  }

  name
}

fn Line.invalid(self, take problem: Problem) -> Invalid {
  Invalid { line_number: @number, problem }
}
