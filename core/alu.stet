// The arithmetic that both instruction sets share. Numbers are 32 bits wide, and wrap.
import ./flags { Flags }

pub data Outcome { value: u32, flags: Flags }

const sign_bit: u32 = 0x8000_0000

pub fn add(left: u32, right: u32, carry: Bool) -> Outcome {
  claim result.value + Int(result.flags.carry_or_borrow) * 0x1_0000_0000
    == left + right + Int(carry)

  exact = Int(left) + Int(right) + Int(carry)
  value = u32.wrap(exact)
  flags = Flags {
    zero: value == 0,
    negative: value >= sign_bit,
    overflow: ((left ^ value) & (right ^ value)) >= sign_bit,
    carry_or_borrow: exact > u32.max_value(),
  }

  Outcome { value, flags }
}

pub fn subtract(left: u32, right: u32, borrow: Bool) -> Outcome {
  claim result.value - Int(result.flags.carry_or_borrow) * 0x1_0000_0000
    == left - right - Int(borrow)

  exact = Int(left) - Int(right) - Int(borrow)
  value = u32.wrap(exact)
  flags = Flags {
    zero: value == 0,
    negative: value >= sign_bit,
    overflow: ((left ^ right) & (left ^ value)) >= sign_bit,
    carry_or_borrow: exact < 0,
    from_subtraction: true,
  }

  Outcome { value, flags }
}

// The outcome of a logical operation, a shift or a product, which clears carry and overflow.
pub fn logical(value: u32) -> Outcome {
  Outcome { value, flags: Flags { zero: value == 0, negative: value >= sign_bit } }
}

// A shift uses only the low five bits of its count.
pub fn shift_left(value: u32, count: u32) -> Outcome { logical(value <<% (count & 31)) }

pub fn shift_right(value: u32, count: u32) -> Outcome { logical(value >> (count & 31)) }

pub fn shift_right_signed(value: u32, count: u32) -> Outcome {
  logical(u32.wrap(i32.wrap(value) >> (count & 31)))
}
