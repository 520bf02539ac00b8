// The word set: each instruction is one aligned 32-bit word. ISA.md describes it.
import ../core/fault { Problem }
import ../core/flags { Condition }
import ../core/isa { CodeAddress, Target }
import ../core/memory { max_memory_size }
import ../core/op { Action, Op }
import ../core/registers { Register }

// Which of a word's fields an instruction uses.
pub type Form =
  | bare
  | line
  | one_register
  | move_register
  | move_constant
  | move_top
  | compare_register
  | compare_constant
  | three_registers
  | two_registers_constant
  | register_memory
  | branch

pub data Instruction {
  opcode: u8,
  mnemonic: Text,
  form: Form,
  action: Action,
  condition: Condition,
  sets_flags: Bool,
}

// The set's registers, in the order of their numbers.
pub const view: [Register; 16] = [
  :r0,
  :r1,
  :r2,
  :r3,
  :r4,
  :r5,
  :r6,
  :r7,
  :r8,
  :r9,
  :r10,
  :r11,
  :r12,
  :r13,
  :r14,
  :sp,
]

// A branch has this bit if its target is word code. The bits below it are a signed distance.
pub const branch_word_bit: u32 = 1 << 23

// This list and the next are in the order of their opcodes.
const arithmetic: List<(Text, Action)> = [
  ("and", :bit_and),
  ("eor", :bit_xor),
  ("orr", :bit_or),
  ("add", :add),
  ("adc", :add_with_carry),
  ("sub", :subtract),
  ("sbc", :subtract_with_borrow),
  ("mul", :multiply),
  ("lsl", :shift_left),
  ("lsr", :shift_right),
  ("asr", :shift_right_signed),
]

const branches: List<(Text, Condition)> = [
  ("beq", :equal),
  ("bne", :not_equal),
  ("bhs", :above_or_equal),
  ("blo", :below),
  ("bmi", :negative),
  ("bpl", :not_negative),
  ("bvs", :overflow),
  ("bvc", :no_overflow),
  ("bhi", :above),
  ("bls", :below_or_equal),
  ("bge", :greater_or_equal),
  ("blt", :less),
  ("bgt", :greater),
  ("ble", :less_or_equal),
  ("b", :always),
]

pub const instructions: List<Instruction> = list_instructions()

fn list_instructions() -> List<Instruction> {
  var all: List<Instruction> = [
    Instruction(0x10, "halt", :bare, :halt),
    Instruction(0x11, "nop", :bare, :nothing),
    Instruction(0x12, "ret", :bare, :return_from_call),
    Instruction(0x13, "rfe", :bare, :exit_interrupt),
    Instruction(0x14, "mask", :bare, :disable_interrupts),
    Instruction(0x15, "unmask", :bare, :enable_interrupts),
    Instruction(0x16, "swi", :line, :raise_interrupt),
    Instruction(0x20, "push", :one_register, :push),
    Instruction(0x21, "pop", :one_register, :pop),
    Instruction(0x22, "bx", :one_register, :jump),
    Instruction(0x23, "blx", :one_register, :call),
    Instruction(0x24, "mrs", :one_register, :read_flags),
    Instruction(0x25, "msr", :one_register, :write_flags),
    Instruction(0x30, "ldr", :register_memory, :load),
    Instruction(0x31, "str", :register_memory, :store),
    Instruction(0x32, "ldrb", :register_memory, :load_byte),
    Instruction(0x33, "strb", :register_memory, :store_lane),
    Instruction(0x38, "mov", :move_register, :move),
    Instruction(0x39, "mov", :move_constant, :move),
    Instruction(0x3a, "movt", :move_top, :move_top),
    Instruction(0x3c, "cmp", :compare_register, :compare),
    Instruction(0x3d, "cmp", :compare_constant, :compare),
    Instruction(0x3e, "tst", :compare_register, :test_bits),
    Instruction(0x3f, "tst", :compare_constant, :test_bits),
    Instruction(0x82, "bcs", :branch, :jump, :above_or_equal),  // Another name for bhs.
    Instruction(0x83, "bcc", :branch, :jump, :below),           // Another name for blo.
    Instruction(0x8f, "bl", :branch, :call),
  ]

  for number, (name, action) in arithmetic {
    for (first, form) in [(0x40, Form.three_registers), (0x60, Form.two_registers_constant)] {
      all.push(Instruction(u8(first + number), name, form, action))
      all.push(Instruction(u8(first + 0x10 + number), "{name}s", form, action, sets_flags: true))
    }
  }

  for number, (mnemonic, condition) in branches {
    all.push(Instruction(u8(0x80 + number), mnemonic, :branch, :jump, condition))
  }

  all
}

fn Instruction.new(
  opcode: u8,
  mnemonic: Str,
  form: Form,
  action: Action,
  condition: Condition = :always,
  sets_flags: Bool = false,
) -> Instruction {
  Instruction { opcode, mnemonic, form, action, condition, sets_flags }
}

const by_opcode: List<Instruction?> = List.filled_by(256, opcode => find_instruction(u8(opcode)))

fn find_instruction(opcode: u8) -> Instruction? {
  instructions.first_where(row => row.opcode == opcode)
}

pub fn decode(memory: [u8], address: CodeAddress) -> Op {
  require memory.size <= max_memory_size

  claim never panics
  claim if succeeds {
    result.stays_in_view(:word) and result.next == address + 4 <= memory.size
  }

  if address % 4 != 0 { fail Problem.misaligned_code }
  word = memory.le32(address) else fail Problem.outside_memory(address)
  instruction = by_opcode[word >> 24] else fail Problem.illegal_instruction
  op = Op {
    action: instruction.action,
    to: register(word >> 20),
    left: register(word >> 16),
    sets_flags: instruction.sets_flags,
    condition: instruction.condition,
    next: address + 4,
  }

  match instruction.form {
    :bare => op
    :one_register => Op { ..op, right: op.to }
    :move_register | :compare_register | :three_registers => Op { ..op, right: register(word) }
    :move_constant | :compare_constant | :two_registers_constant | :register_memory => Op {
      ..op,
      constant: u32.wrap(i16.wrap(word)),
    }
    :line | :move_top => Op { ..op, constant: word & 0xffff }
    :branch => Op { ..op, constant: branch_target(word, address).bits() }
  }
}

fn register(field: u32) -> Register { view[field & 15] }

// The address wraps within its 31 bits, so that no distance can change the target's set.
fn branch_target(word: u32, address: CodeAddress) -> Target {
  distance = u32.wrap(i32.wrap(word <<% 9) >> 9)
  Target {
    isa: if (word & branch_word_bit) != 0 { :word } else { :byte },
    address: (address +% distance) & 0x7fff_ffff,
  }
}
