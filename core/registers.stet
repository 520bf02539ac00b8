// The one register file, and the overlapping views that the instruction sets have of it.
import ./isa { Isa }

pub type Register =
  | r0
  | r1
  | r2
  | r3
  | r4
  | r5
  | r6
  | r7
  | r8
  | r9
  | r10
  | r11
  | r12
  | r13
  | r14
  | sp
  | x
  | y
  | z

pub table can_name(isa: Isa, register: Register) -> Bool {
  _     | :r0 or :r1 or :r2 or :r3 or :sp => true
  :byte | :x or :y or :z                  => true
  :byte | _                               => false
  :word | :x or :y or :z                  => false
  :word | _                               => true
}

// The byte set's names, in the order of their numbers in its instructions.
pub table ByteRegister | register: Register {
  a                    | :r0
  b                    | :r1
  c                    | :r2
  d                    | :r3
  x                    | :x
  y                    | :y
  z                    | :z
  sp                   | :sp
}

// The byte set can also name bits 0 to 7 and bits 8 to 15 of a, b, c and d.
pub type Lane = low | high

pub table ByteLane | register: Register | lane: Lane {
  al               | :r0                | :low
  bl               | :r1                | :low
  cl               | :r2                | :low
  dl               | :r3                | :low
  ah               | :r0                | :high
  bh               | :r1                | :high
  ch               | :r2                | :high
  dh               | :r3                | :high
}

const register_count = Register.all.size

pub type Registers { values: [u32; register_count] }

pub fn Registers.new() -> Registers { Registers { values: [0; register_count] } }

pub fn Registers.get(self, register: Register) -> u32 { @values[Int(register)] }

pub fn Registers.set(edit self, register: Register, value: u32) {
  claim @get(register) == value
  claim every other: Register { other == register or @get(other) == (old self).get(other) }

  @values[Int(register)] = value
}

// These take the host's arguments, and hold its results.
pub const argument_registers: [Register; 4] = [:r0, :r1, :r2, :r3]

pub fn Registers.set_arguments(edit self, arguments: [u32; 4]) {
  for index, register in argument_registers { @set(register, arguments[index]) }
}

pub fn Registers.get_lane(self, register: Register, lane: Lane) -> u8 {
  match lane {
    :low => u8.wrap(@get(register))
    :high => u8.wrap(@get(register) >> 8)
  }
}

pub fn Registers.set_lane(edit self, register: Register, lane: Lane, value: u8) {
  merged = match lane {
    :low => (@get(register) & 0xffff_ff00) | u32(value)
    :high => (@get(register) & 0xffff_00ff) | (u32(value) << 8)
  }

  @set(register, merged)
}
