// The invented machine. Each instruction has one address, and they count up from 0.

// Where the machine goes after an instruction.
pub type Control =
  | next    // to the next instruction
  | call    // to another function, and later to the next instruction
  | jump    // to its one label
  | branch  // to its one label, or to the next instruction
  | switch  // to any of its labels
  | back_to_caller

pub type Cycles = Int where 1 <= it <= 20

pub table Opcode | cycles: Cycles | control: Control {
  nop            | 1              | :next
  mov            | 1              | :next
  add            | 1              | :next
  sub            | 1              | :next
  xor            | 1              | :next
  mask           | 1              | :next
  shift          | 1              | :next
  cmp            | 1              | :next
  store          | 2              | :next
  mul            | 3              | :next
  load           | 4              | :next
  div            | 20             | :next
  jump           | 1              | :jump
  branch         | 1              | :branch
  switch         | 3              | :switch
  call           | 2              | :call
  ret            | 2              | :back_to_caller
}

// An offset is an instruction's position in its function.
pub data Instruction { opcode: Opcode, target_offsets: List<Size> }
pub data Label { name: Text, offset: Size }

pub type Function {
  pub readonly name: Text,
  pub readonly address: Size,
  pub readonly instructions: List<Instruction>,
  pub readonly labels: List<Label>,
}
  claim is_well_formed(@instructions, @labels)

// The labels are in order, and each is on an instruction. Only a jump, a branch or a switch has
// targets, which are all labels, and the last instruction can't run off the end.
pub spec fn is_well_formed(instructions: [Instruction], labels: [Label]) -> Bool {
  instructions.size > 0
    and not instructions[instructions.size - 1].opcode.can_fall_through()
    and are_in_order(labels)
    and (every label in labels { label.offset < instructions.size })
    and every instruction in instructions { has_valid_targets(instruction, labels) }
}

pub spec fn are_in_order(labels: [Label]) -> Bool {
  every later in 0..labels.size {
    every earlier in 0..later { labels[earlier].offset <= labels[later].offset }
  }
}

pub spec fn has_valid_targets(instruction: Instruction, labels: [Label]) -> Bool {
  (instruction.target_offsets.size > 0) == (instruction.opcode is :jump | :branch | :switch)
    and every offset in instruction.target_offsets { is_labeled(labels, offset) }
}

pub spec fn is_labeled(labels: [Label], offset: Int) -> Bool {
  any label in labels { label.offset == offset }
}

pub fn Function.new(
  take name: Text,
  address: Size,
  take instructions: List<Instruction>,
  take labels: List<Label>,
) -> Function {
  proved require is_well_formed(instructions, labels)

  Function { name, address, instructions, labels }
}

pub fn Opcode.can_fall_through(self) -> Bool {
  match @control {
    :next | :call | :branch => true
    :jump | :switch | :back_to_caller => false
  }
}

// An interrupt that's still waiting is taken here, so a sample never leaves its function.
pub fn Opcode.takes_interrupt(self) -> Bool { @control is :call | :back_to_caller }

pub type Delay = Int where 0 <= it <= 16, "has to be from 0 to 16"

// An interrupt lands this many instructions after the one in which the timer fired. Each delay in
// the range is as likely as the others.
pub data Skid { least: Delay, most: Delay } where least <= most
