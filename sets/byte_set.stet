// The byte set: an opcode of one byte, and up to five bytes of operands. ISA.md describes it.
import ../core/fault { Problem }
import ../core/flags { Condition }
import ../core/isa { CodeAddress }
import ../core/memory { max_memory_size }
import ../core/op { Action, Op }
import ../core/registers { ByteLane, ByteRegister, Register }

// How an instruction's operands are laid out, and its size in bytes.
pub table Form       | size: u32 {
  bare               | 1
  register_in_opcode | 1
  line               | 2
  register_register  | 2
  register_lane      | 2
  lane_register      | 2
  target             | 5
  register_constant  | 6
  register_memory    | 6
  lane_memory        | 6
}

pub data Instruction {
  opcode: u8,
  mnemonic: Text,
  form: Form,
  action: Action,
  condition: Condition,
}

// This list and the next are in the order of their opcodes.
const arithmetic: List<(Text, Action)> = [
  ("mov", :move),
  ("add", :add),
  ("adc", :add_with_carry),
  ("sub", :subtract),
  ("sbb", :subtract_with_borrow),
  ("cmp", :compare),
  ("and", :bit_and),
  ("or", :bit_or),
  ("xor", :bit_xor),
  ("test", :test_bits),
  ("shl", :shift_left),
  ("shr", :shift_right),
  ("sar", :shift_right_signed),
  ("mul", :multiply),
]

const jumps: List<(Text, Condition)> = [
  ("jmp", :always),
  ("jo", :overflow),
  ("jno", :no_overflow),
  ("jb", :below),
  ("jae", :above_or_equal),
  ("je", :equal),
  ("jne", :not_equal),
  ("jbe", :below_or_equal),
  ("ja", :above),
  ("js", :negative),
  ("jns", :not_negative),
  ("jl", :less),
  ("jge", :greater_or_equal),
  ("jle", :less_or_equal),
  ("jg", :greater),
]

pub const instructions: List<Instruction> = list_instructions()

fn list_instructions() -> List<Instruction> {
  var all: List<Instruction> = [
    Instruction(0x01, "hlt", :bare, :halt),
    Instruction(0x02, "nop", :bare, :nothing),
    Instruction(0x03, "ret", :bare, :return_from_call),
    Instruction(0x04, "call", :target, :call),
    Instruction(0x05, "int", :line, :raise_interrupt),
    Instruction(0x06, "iret", :bare, :exit_interrupt),
    Instruction(0x07, "ei", :bare, :enable_interrupts),
    Instruction(0x08, "di", :bare, :disable_interrupts),
    Instruction(0x10, "push", :register_in_opcode, :push),
    Instruction(0x18, "pop", :register_in_opcode, :pop),
    Instruction(0x20, "jmp", :register_in_opcode, :jump),
    Instruction(0x28, "call", :register_in_opcode, :call),
    Instruction(0x30, "getf", :register_in_opcode, :read_flags),
    Instruction(0x38, "setf", :register_in_opcode, :write_flags),
    Instruction(0x70, "ld", :register_memory, :load),
    Instruction(0x71, "st", :register_memory, :store),
    Instruction(0x72, "ld", :lane_memory, :load_lane),
    Instruction(0x73, "st", :lane_memory, :store_lane),
    Instruction(0x74, "mov", :register_lane, :read_lane),
    Instruction(0x75, "mov", :lane_register, :write_lane),
  ]

  for number, (mnemonic, condition) in jumps {
    all.push(Instruction(u8(0x40 + number), mnemonic, :target, :jump, condition))
  }

  for number, (mnemonic, action) in arithmetic {
    all.push(Instruction(u8(0x50 + number), mnemonic, :register_register, action))
    all.push(Instruction(u8(0x60 + number), mnemonic, :register_constant, action))
  }

  all
}

fn Instruction.new(
  opcode: u8,
  mnemonic: Str,
  form: Form,
  action: Action,
  condition: Condition = :always,
) -> Instruction {
  Instruction { opcode, mnemonic, form, action, condition }
}

const by_opcode: List<Instruction?> = List.filled_by(256, opcode => find_instruction(u8(opcode)))

fn find_instruction(opcode: u8) -> Instruction? {
  instructions.first_where(
    row => row.opcode == if row.form is :register_in_opcode { opcode & 0xf8 } else { opcode }
  )
}

// An instruction's size by ISA.md, or none if its opcode is illegal.
pub spec fn size_of(opcode: u8) -> Int? {
  match opcode {
    0x01..=0x03 | 0x06..=0x08 | 0x10..=0x3f => 1
    0x05 | 0x50..=0x5d | 0x74 | 0x75 => 2
    0x04 | 0x40..=0x4e => 5
    0x60..=0x6d | 0x70..=0x73 => 6
    else => none
  }
}

pub fn decode(memory: [u8], address: CodeAddress) -> Op {
  require memory.size <= max_memory_size

  spec size = size_of(memory.get(address) else 0)

  claim never panics
  claim succeeds == (size is some(n) and address + n <= memory.size)
  claim if succeeds {
    result.stays_in_view(:byte) and size == result.next - address
  }

  opcode = memory.get(address) else fail Problem.outside_memory(address)
  instruction = by_opcode[opcode] else fail Problem.illegal_instruction
  next = address + instruction.form.size
  code = memory.slice(address, next) else fail Problem.outside_memory(address)
  op = Op { action: instruction.action, condition: instruction.condition, sets_flags: true, next }
  match instruction.form {
    :bare => op
    :register_in_opcode => Op { ..op, to: register(opcode), right: register(opcode) }
    :line => Op { ..op, constant: code[1] }
    :target => Op { ..op, constant: code.load_le32(1) }
    :register_register => {
      to = register(code[1] >> 4)
      Op { ..op, to, left: to, right: register(code[1]) }
    }
    :register_constant => {
      to = register(code[1] >> 4)
      Op { ..op, to, left: to, constant: code.load_le32(2) }
    }
    :register_lane => {
      from = lane(code[1])
      Op { ..op, to: register(code[1] >> 4), left: from.register, lane: from.lane }
    }
    :lane_register => {
      to = lane(code[1] >> 4)
      Op { ..op, to: to.register, lane: to.lane, left: register(code[1]) }
    }
    :register_memory => Op {
      ..op,
      to: register(code[1] >> 4),
      left: register(code[1]),
      constant: code.load_le32(2),
    }
    :lane_memory => {
      to = lane(code[1] >> 4)
      constant = code.load_le32(2)
      Op { ..op, to: to.register, lane: to.lane, left: register(code[1]), constant }
    }
  }
}

fn register(field: u8) -> Register { ByteRegister.all[field & 7].register }

fn lane(field: u8) -> ByteLane { ByteLane.all[field & 7] }
