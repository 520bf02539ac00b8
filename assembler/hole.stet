// Code whose one value is still to be filled in, and the fields that a value can go in.
import ../core/header { line_count }
import ../core/isa { Target }
import ../core/memory { MemorySize }
import ../sets/word_set { branch_word_bit }
import ./mistake { Mistake }

// A value as the source wrote it. A negative number is held in two's complement.
pub type Value = number(u32) | label(name: Text, is_negated: Bool)

// Returns none if `label_value` doesn't know its label.
pub fn Value.evaluate(self, label_value: fn(Str) -> u32?) -> u32? {
  match self {
    :number(number) => number
    :label(name, false) => label_value(name)
    :label(name, true) => 0 -% (try label_value(name))
  }
}

// What a message calls it.
pub fn Value.subject(self) -> Text {
  match self {
    :number(number) => "0x{number.hex(1)}"
    :label(name, _) => name
  }
}

// A kind of field, and how many bytes it spans. In both sets, a value only takes whole bytes.
pub table Slot  | size: Size {
  line          | 1
  signed_half   | 2
  unsigned_half | 2
  word_branch   | 3
  whole         | 4
  two_halves    | 6  // The low halves of an `li`'s two words.
}

pub data Hole { offset: u8, slot: Slot, value: Value }

// An instruction, or some data.
pub data Code { bytes: List<u8>, hole: Hole? = none }
  where hole is not some(gap) or gap.offset + gap.slot.size <= bytes.size

spec fn half_at(bytes: [u8], at: Int) -> Int {
  (bytes.get(at) else 0) + 0x100 * (bytes.get(at + 1) else 0)
}

// What the field at `at` means by ISA.md, in code that's placed at `address`.
spec fn Slot.meaning(self, bytes: [u8], at: Int, address: Int) -> Int {
  low = half_at(bytes, at)
  match self {
    :line => bytes.get(at) else 0
    :signed_half => if low < 0x8000 { low } else { low + 0xffff_0000 }
    :unsigned_half => low
    :word_branch => {
      top = bytes.get(at + 2) else 0
      distance = low + 0x1_0000 * (top % 0x40) - if top % 0x80 >= 0x40 { 0x40_0000 } else { 0 }
      address + distance + if top >= 0x80 { 0x8000_0000 } else { 0 }
    }
    :whole => low + 0x1_0000 * half_at(bytes, at + 2)
    :two_halves => low + 0x1_0000 * half_at(bytes, at + 4)
  }
}

spec fn Slot.can_hold(self, value: u32, address: Int) -> Bool {
  match self {
    :line => value < 8
    :signed_half => value < 0x8000 or value >= 0xffff_8000
    :unsigned_half => value < 0x1_0000
    :word_branch => -0x40_0000 <= value % 0x8000_0000 - address < 0x40_0000
    :whole | :two_halves => true
  }
}

// In `bytes`, the hole means `value`, and all the rest is this code's.
pub spec fn Code.is_filled_as(self, bytes: [u8], value: Int, address: Int) -> Bool {
  opaque

  hole = @hole else return bytes == @bytes
  bytes.size == @bytes.size
    and hole.slot.meaning(bytes, hole.offset, address) == value
    and every at in 0..bytes.size {
      hole.offset <= at < hole.offset + hole.slot.size or bytes[at] == @bytes[at]
    }
}

// Returns the bytes of this code, if it's placed at `address` and its hole is given `value`.
pub fn Code.filled(take self, value: u32, address: MemorySize) -> List<u8> fails Mistake {
  claim fails == (@hole is some(gap) and not gap.slot.can_hold(value, address))
  claim if succeeds {
    result.size == @bytes.size and @is_filled_as(result, value, address)
  }

  Code { bytes: unfilled, hole } = take self
  var bytes = unfilled
  Hole { offset, slot, .. } = hole else return bytes
  at = Int(offset)
  match slot {
    :line => {
      if value >= line_count { fail :out_of_range(0, line_count - 1) }
      bytes[at] = u8(value)
    }
    :signed_half => {
      half = i16.of(i32.wrap(value)) else fail :out_of_range(-0x8000, 0x7fff)
      bytes.store_le16(at, u16.wrap(half))
    }
    :unsigned_half => bytes.store_le16(at, u16.of(value) else fail :out_of_range(0, 0xffff))
    :word_branch => {
      field = branch_field(Target.from_bits(value), address)
      bytes.store_le16(at, u16.wrap(field))
      bytes[at + 2] = u8(field >> 16)
    }
    :whole => bytes.store_le32(at, value)
    :two_halves => {
      bytes.store_le16(at, u16.wrap(value))
      bytes.store_le16(at + 4, u16(value >> 16))
    }
  }

  bytes
}

fn branch_field(target: Target, address: MemorySize) -> u32 fails Mistake {
  distance = Int(target.address) - address
  reach = Int(branch_word_bit / 2)
  if distance < -reach or distance >= reach { fail :branch_too_far }
  low = u32.wrap(distance) & (branch_word_bit - 1)
  if target.isa is :word { low | branch_word_bit } else { low }
}
