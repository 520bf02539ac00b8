// The micro-operation that both decoders produce, and that the core executes.
import ./flags { Condition }
import ./isa { CodeAddress, Isa }
import ./registers { Lane, Register, can_name }

// In these comments, `operand` is the register `right`, or the constant if there's no `right`.
pub type Action =
  | move        // to = operand, and no flag changes.
  | move_top    // The top half of `to` = the constant.
  | read_lane   // to = a lane of `left`.
  | write_lane  // A lane of `to` = the low byte of `left`.
  | add         // to = left + operand, and likewise down to `multiply`.
  | add_with_carry
  | subtract
  | subtract_with_borrow
  | bit_and
  | bit_or
  | bit_xor
  | shift_left
  | shift_right
  | shift_right_signed
  | multiply
  | compare      // Sets the flags for left - operand.
  | test_bits    // Sets the flags for left & operand.
  | load         // to = the word at left + constant.
  | load_byte    // to = the byte at left + constant.
  | load_lane    // A lane of `to` = the byte at left + constant.
  | store        // The word at left + constant = to.
  | store_lane   // The byte at left + constant = a lane of `to`.
  | push         // Pushes the operand.
  | pop          // Pops into `to`.
  | read_flags   // to = the status word.
  | write_flags  // The status word = operand.
  | jump         // Goes to the target in the operand, if the condition is met.
  | call         // Pushes the next instruction's target, and goes to the one in the operand.
  | return_from_call
  | raise_interrupt  // Raises the line in the constant's low three bits.
  | enable_interrupts
  | disable_interrupts
  | exit_interrupt
  | nothing
  | halt

// It's one flat record, so that running it takes a single dispatch. A register that an action
// doesn't use is left as r0, which both sets can name.
pub data Op {
  action: Action,
  to: Register = :r0,
  left: Register = :r0,
  right: Register? = none,
  lane: Lane = :low,
  sets_flags: Bool = false,
  condition: Condition = :always,
  constant: u32 = 0,
  next: CodeAddress,
}

pub fn Op.may_go_onward(self) -> Bool {
  match @action {
    :jump => @condition is not :always
    :call | :return_from_call | :exit_interrupt | :halt => false
    else => true
  }
}

pub spec fn Op.stays_in_view(self, isa: Isa) -> Bool {
  can_name(isa, @to) and can_name(isa, @left) and can_name(isa, @right else :r0)
}
