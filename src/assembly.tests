import server/scenarios
import ./main { expect_refusal, expect_report, never_late }

const source = """
  # A comment
  fn first
    load r1, [r2]  # another
  top:
  again:
    branch r1, out
    switch r2, top, out, top
  out:
    ret

  fn second
  top:
    jump top
  """

fn complaint(text: Str) -> Text {
  _ = parse(text) catch e { return "{e}" }
  "accepted"
}

test "functions get addresses, and labels get offsets in their own function" {
  [first, second] = parse(source) else panic("expected two functions")
  expect first.name == "first" and first.address == 0
  expect first.instructions.map(each => each.opcode) == [:load, :branch, :switch, :ret]
  expect first.instructions[1].target_offsets == [3]
  expect first.instructions[2].target_offsets == [1, 3, 1]
  expect first.labels.map(label => label.offset) == [1, 1, 3]
  expect second.address == 4 and second.instructions[0].target_offsets == [0]
}

test "tabs, CR LF and an empty file are accepted" {
  expect parse(source.replace("\n", "\r\n").replace(" ", "\t")) == parse(source)
  expect parse("").is_empty()
}

test "each mistake is reported with its line" {
  expect complaint("\nret") == "line 2: expected 'fn NAME' before any code"
  expect complaint("fn a b\nret").starts_with("line 1: 'a b' isn't a name")
  expect complaint("fn\nret").starts_with("line 1: '' isn't a name")
  expect complaint("fn a\nret\nfn a\nret") == "line 3: there's already a function named a"
  expect complaint("fn a\nx:\nx:\nret") == "line 3: this function already has a label named x"
  expect complaint("fn a\nfly\nret") == "line 2: there's no instruction named 'fly'"
  expect complaint("fn a\nx:\nret\nfn b\njump x") == "line 5: this function has no label named 'x'"
  expect complaint("fn a\njump") == "line 2: expected 'jump LABEL'"
  expect complaint("fn a\nx:\nbranch x\nret") == "line 3: expected 'branch REGISTER, LABEL'"
  expect complaint("fn a\nx:\nbranch r, x, x\nret") == "line 3: expected 'branch REGISTER, LABEL'"
  expect complaint("fn a\nret\nx:") == "line 3: no instruction follows the label x"
  expect complaint("fn a\nx:\nbranch r, x") == "line 3: a has to end with ret, jump or switch"
  expect complaint("fn a") == "line 1: a has to end with ret, jump or switch"
  expect parse([10, 255]) fails Invalid { line_number: 2, problem: :not_utf8 }
}

test "a label that's run together with the register is refused" {
  expect complaint("fn a\nswitch r x, y\nx:\nret\ny:\nret")
    == "line 2: 'x' is a label, but the first operand has to be a register"
}

test "a line's other mistakes are reported before a label in the register's place" {
  expect complaint("fn a\nx:\nbranch x, x, x\nret") == "line 3: expected 'branch REGISTER, LABEL'"
  expect complaint("fn a\nx:\nswitch x, y") == "line 3: this function has no label named 'y'"
  expect complaint("fn a\nx:\nbranch x, x") == "line 3: a has to end with ret, jump or switch"
}

test "other instructions' operands can have a label's name" {
  expect complaint("fn a\nx:\nadd x, x\ncall x\nret x") == "accepted"
}

test "damaged code is refused, or only goes to its own instructions" (at: u16, byte: u8?) {
  var damaged = copy source.bytes
  index = Int(at) % damaged.size
  if byte is some(new_byte) { damaged[index] = new_byte } else { damaged.truncate(index) }
  functions = parse(damaged) catch _ { return }
  for function in functions {
    size = function.instructions.size
    expect function.instructions.all(each => each.target_offsets.all(offset => offset < size))
    expect not function.instructions[size - 1].opcode.can_fall_through()
  }
}

type Word = r | above | here | below
type Gap = comma | spaced_comma | space | tab
type LaterWords = List<(Gap, Word)> where it.size <= 4

test "each label that's given to a branch or a switch is a target, or the code is refused" (
  first: Word,
  rest: LaterWords,
) {
  opcode = each("branch", "switch")
  var line = "{opcode} {first.name}", words: List<Word> = [first]
  for (gap, word) in rest {
    line.add(match gap {
      :comma => ","
      :spaced_comma => " , "
      :space => " "
      :tab => "\t"
    })

    line.add(word.name)
    words.push(word)
  }

  functions = parse("fn f\nabove:\nnop\nhere:\n{line}\nbelow:\nret\nfn g\nr:\nret") catch e {
    is_written_right = first == :r
      and (rest.size == 1 or (rest.size > 1 and opcode == "switch"))
      and rest.all(((gap, word)) => word != :r and gap is :comma | :spaced_comma)
    expect e.line_number == 5 and not is_written_right
    return
  }

  given: List<Size> = words.filter_map(word => [Word.above, Word.here, Word.below].find(word))
  expect functions[0].instructions[1].target_offsets == given
}

// Each piece is one character.
const joining: List<Text> = ["a", "b", "r", "1", "_", "é"]
const parting: List<Text> = [".", ".", " ", ";", "[", "+", "-", "→", "\u{a0}"]
const label_names: List<Text> = ["a", "b", "ab", "a.b", "a.1", "a.", ".b", ".", "1", "_a", "a..a"]

type Pieces = List<u8> where 1 <= it.size <= 8

// This tries every stretch of the operand, from the left and then from the longest.
fn first_standing_apart(pieces: [Text], labels: [Text]) -> Text? {
  for start in 0..pieces.size {
    for end in reverse start + 1..=pieces.size {
      touching = [start - 1, end].filter_map(at => pieces.get(at).map(piece => copy piece))
      name = pieces[start..end].join("")
      if labels.has(name) and touching.all(piece => parting.has(piece)) { return name }
    }
  }

  none
}

test "a first operand is refused just if a label stands apart in it" (drawn: Pieces, kept: u16) {
  labels = label_names.filter(name => (Int(kept) >> (label_names.find(name) else 0)) & 1 == 0)
  choices = joining + parting + ["a", "a", "b"]
  pieces = drawn.map(piece => copy choices[piece % choices.size])
  line = "{each("branch", "switch")} {pieces.join("")}, end"
  expect complaint("fn f\n{line}\n{labels.map(name => "{name}:\n").join("")}end:\nret")
    == if first_standing_apart(pieces, labels) is some(name) {
      "line 2: '{name}' is a label, but the first operand has to be a register"
    } else {
      "accepted"
    }
}

test "a switch whose register was forgotten is refused" with scenarios {
  expect_refusal(
    "fn pick\nload\nswitch low, high\nlow:\nload\nadd\nadd\nret\nhigh:\nload\nadd\nadd\nret\n",
    "1 70\n4 80\n8 80\n",
    "line 3: 'low' is a label, but the first operand has to be a register",
  )
}

test "a branch whose register was forgotten is refused" with scenarios {
  (operands, message) = each(
    ("top, done", "line 4: 'top' is a label, but the first operand has to be a register"),
    ("top", "line 4: expected 'branch REGISTER, LABEL'"),
  )
  expect_refusal("fn scan\ntop:\nload\nbranch {operands}\nadd\ndone:\nret\n", "1 5\n", message)
}

test "a label that's joined to the register by a typo is refused" with scenarios {
  (code, message) = each(
    ("fn pick\nload\nswitch r;a, b\na:\nret\nb:\nret\n", "line 3: 'a'"),
    ("fn pick\nload\nswitch r.low, high\nlow:\nret\nhigh:\nret\n", "line 3: 'low'"),
    ("fn scan\ntop.1:\nload\nbranch [top.1], done\ntop:\nadd\ndone:\nret\n", "line 4: 'top.1'"),
  )
  expect_refusal(
    code,
    "2 5\n3 5\n",
    "{message} is a label, but the first operand has to be a register",
  )
}

test "a register's name can have a label's inside it" with scenarios {
  expect_report(
    "fn pick\nload\nswitch [ra+b_1], a, b\na:\nret\nb:\nret\n",
    "--period 100 {never_late}",
    "0 14\n2 1\n3 3\n",
    """
      18 samples, one every 100 cycles, landing 0 instructions late

      fn pick: 18 samples (100.0%), 200 entries
        block  cycles  landed  shifted  estimate  count  basis    goes to   times  chance
        @0          7      14     14.0       200    200  sampled  a            50   25.0%
                                                                  b           150   75.0%
        a           2       1      1.0        50     50  sampled  (return)     50
        b           2       3      3.0       150    150  sampled  (return)    150

        runs  cycles  likely route (? is inferred)
         150       9  @0 > b > (return)
          50       9  @0 > a > (return)
      """,
  )
}

test "a register can share its name with another function's label" with scenarios {
  expect_report(
    """
      fn pick
        load
        switch kind, low, high
      low:
        ret
      high:
        ret
      fn other
      kind:
        ret
      """,
    "--period 100 {never_late} --routes 0",
    "0 4\n1 3\n2 1\n3 1\n",
    """
      9 samples, one every 100 cycles, landing 0 instructions late

      fn pick: 9 samples (100.0%), 100 entries
        block  cycles  landed  shifted  estimate  count  basis    goes to   times  chance
        @0          7       7      7.0       100    100  sampled  low          50   50.0%
                                                                  high         50   50.0%
        low         2       1      1.0        50     50  sampled  (return)     50
        high        2       1      1.0        50     50  sampled  (return)     50

      fn other: no samples
      """,
  )
}

test "several labels name one block, and several ways to it are one" with scenarios {
  expect_report(
    """
      fn pick  # one of two
        load
        switch r, small, tiny, large, small
      tiny:
      small:
        ret
      large:
        mul
        ret
      """,
    "--period 100 {never_late}",
    "# address count\n0 16\n1 12  # the switch\n\n2 5\n3 5\n2\n",
    """
      39 samples, one every 100 cycles, landing 0 instructions late

      fn pick: 39 samples (100.0%), 400 entries
        block  cycles  landed  shifted  estimate  count  basis    goes to   times  chance
        @0          7      28     28.0       400    400  sampled  tiny        300   75.0%
                                                                  large       100   25.0%
        tiny        2       6      6.0       300    300  sampled  (return)    300
        large       5       5      5.0       100    100  sampled  (return)    100

        runs  cycles  likely route (? is inferred)
         300       9  @0 > tiny > (return)
         100      12  @0 > large > (return)
      """,
  )
}
