// The two instruction sets, and the branch targets that choose between them.
import bytes { Bytes }

pub type Isa = byte | word

// The top bit of a branch target selects the decoder. The bottom bit couldn't, since byte code may
// start at an odd address.
const word_bit: u32 = 0x8000_0000

pub type CodeAddress = u32 where it < word_bit

// A place in memory, and the instruction set in which to read the code there.
pub data Target { isa: Isa, address: CodeAddress }

pub fn Target.from_bits(bits: u32) -> Target {
  claim result.bits() == bits

  Target { isa: if bits >= word_bit { :word } else { :byte }, address: bits & ~word_bit }
}

// The form that a target has in a register, on the stack or in the vector table.
pub fn Target.bits(self) -> u32 {
  match @isa {
    :byte => @address
    :word => @address | word_bit
  }
}

pub Target is Bytes  // A saved module holds targets.

pub Target is Shown {
  fn text(self) -> Text { "{@isa.name} code at 0x{@address.hex(4)}" }
}

pub proof fn a_saved_target_keeps_its_isa(target: Target) {
  claim Target.from_bits(target.bits()) == target
}

expect Target.from_bits(0x8000_0040) == Target { isa: :word, address: 0x40 }
expect Target.from_bits(0x7fff_ffff) == Target { isa: :byte, address: 0x7fff_ffff }
expect "{Target.from_bits(0x41)}" == "byte code at 0x0041"
