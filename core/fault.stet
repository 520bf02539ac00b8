// What can go wrong in the code that the processor runs.
import ./header { Line }
import ./isa { Target }

pub type Problem =
  | illegal_instruction
  | misaligned_code      // Word code has to be at a multiple of 4.
  | outside_memory(u32)  // This holds the address at which the access began.
  | no_handler(Line)
  | not_in_interrupt
  | outside_stack(u32)  // A push at this address wouldn't fit in the stack that the host gave.

// The instruction at `at` couldn't run, and changed nothing.
pub data Fault { at: Target, problem: Problem }

pub Problem is Shown {
  fn text(self) -> Text {
    match self {
      :illegal_instruction => "illegal instruction"
      :misaligned_code => "the address isn't a multiple of 4"
      :outside_memory(address) => "an access at 0x{address.hex(4)} goes past the end of memory"
      :no_handler(line) => "interrupt {line} has no handler"
      :not_in_interrupt => "there's no interrupt to exit from"
      :outside_stack(address) => "a push at 0x{address.hex(4)} doesn't fit in the call's stack"
    }
  }
}

pub Fault is Shown {
  fn text(self) -> Text { "{@at}: {@problem}" }
}
