// The invented machine. Each instruction has one address, and they count up from 0.

// Where the machine goes after an instruction.
pub type Control =
  | next    // to the next instruction
  | call    // to another function, and later to the next instruction
  | jump    // to its one label
  | branch  // to its one label, or to the next instruction
  | switch  // to any of its labels
  | back_to_caller

pub type Cycles = Int where 1 <= it <= 20

pub table Opcode | cycles: Cycles | control: Control {
  nop            | 1              | :next
  mov            | 1              | :next
  add            | 1              | :next
  sub            | 1              | :next
  xor            | 1              | :next
  mask           | 1              | :next
  shift          | 1              | :next
  cmp            | 1              | :next
  store          | 2              | :next
  mul            | 3              | :next
  load           | 4              | :next
  div            | 20             | :next
  jump           | 1              | :jump
  branch         | 1              | :branch
  switch         | 3              | :switch
  call           | 2              | :call
  ret            | 2              | :back_to_caller
}

// An offset is an instruction's position in its function.
pub data Instruction { opcode: Opcode, target_offsets: List<Size> }
pub data Label { name: Text, offset: Size }

// The labels are in order of their offsets.
pub data Function {
  name: Text,
  address: Size,
  instructions: List<Instruction>,
  labels: List<Label>,
}

pub fn Opcode.can_fall_through(self) -> Bool {
  match @control {
    :next | :call | :branch => true
    :jump | :switch | :back_to_caller => false
  }
}

// An interrupt that's still waiting is taken here, so a sample never leaves its function.
pub fn Opcode.takes_interrupt(self) -> Bool { @control is :call | :back_to_caller }

pub type Delay = Int where 0 <= it <= 16, "has to be from 0 to 16"

// An interrupt lands this many instructions after the one in which the timer fired. Each delay in
// the range is as likely as the others.
pub data Skid { least: Delay, most: Delay } where least <= most
