// Turns one instruction into bytes, from the same lists of instructions that the decoders use.
import ../core/header { line_count }
import ../core/isa { Target }
import ../sets/byte_set
import ../sets/word_set
import ./mistake { Mistake }
import ./operand { Field, Operand }

pub fn encode(mnemonic: Str, operands: [Operand], at: Target) -> List<u8> fails Mistake {
  match at.isa {
    :byte => encode_byte(mnemonic, operands)
    :word if mnemonic == "li" => load_immediate(operands, at)
    :word => encode_word(mnemonic, operands, at)
  }
}

// A value that this instruction always has room for. A word branch only reaches what's near it.
pub fn value_that_fits(mnemonic: Str, at: Target) -> u32 {
  is_word_branch = at.isa is :word
    and word_set.instructions.any(row => row.form is :branch and row.mnemonic == mnemonic)

  if is_word_branch { at.bits() } else { 0 }
}

fn encode_byte(mnemonic: Str, operands: [Operand]) -> List<u8> fails Mistake {
  candidates = byte_set.instructions.filter(row => row.mnemonic == mnemonic)
  if candidates.is_empty() { fail :unknown_instruction(mnemonic) }
  for candidate in candidates {
    if byte_code(candidate.opcode, candidate.form, operands) is some(code) { return code }
  }

  fail :wrong_operands(mnemonic)
}

// Returns none if the operands aren't of this form.
fn byte_code(opcode: u8, form: byte_set.Form, operands: [Operand]) -> List<u8>? fails Mistake {
  match (form, operands) {
    (:bare, []) => [opcode]
    (:line, [:value(line)]) => [opcode, line_field(line)]
    (:register_in_opcode, [:register(number)]) => [opcode | u8(number)]
    (:target, [:value(target)]) => concat([[opcode], target.le_bytes()])
    (:register_register, [:register(first), :register(second)])
      | (:register_lane, [:register(first), :lane(second)])
      | (:lane_register, [:lane(first), :register(second)]) => [opcode, pair(first, second)]
    (:register_constant, [:register(first), :value(constant)]) =>
      concat([[opcode, pair(first, 0)], constant.le_bytes()])
    (:register_memory, [:register(first), :memory(base, offset)])
      | (:lane_memory, [:lane(first), :memory(base, offset)]) =>
        concat([[opcode, pair(first, base)], offset.le_bytes()])
    else => none
  }
}

fn line_field(line: u32) -> u8 fails Mistake {
  if line >= line_count { fail :out_of_range(0, line_count - 1) }
  u8(line)
}

fn pair(first: Field, second: Field) -> u8 { u8(first * 16 + second) }

// `li` stands for the two words that load any 32-bit value.
fn load_immediate(operands: [Operand], at: Target) -> List<u8> fails Mistake {
  [:register(to), :value(value)] = operands else fail :wrong_operands("li")
  low = encode_word("mov", [:register(to), :value(u32.wrap(i16.wrap(value)))], at)
  low + encode_word("movt", [:register(to), :value(value >> 16)], at)
}

fn encode_word(mnemonic: Str, operands: [Operand], at: Target) -> List<u8> fails Mistake {
  candidates = word_set.instructions.filter(row => row.mnemonic == mnemonic)
  if candidates.is_empty() { fail :unknown_instruction(mnemonic) }
  for candidate in candidates {
    fields = word_fields(candidate.form, operands, at) else continue
    word = (u32(candidate.opcode) << 24) | fields
    return copy word.le_bytes()[..]
  }

  fail :wrong_operands(mnemonic)
}

// Returns the bits below the opcode, or none if the operands aren't of this form.
fn word_fields(form: word_set.Form, operands: [Operand], at: Target) -> u32? fails Mistake {
  match (form, operands) {
    (:bare, []) => 0
    (:line, [:value(line)]) => pack(0, 0, line_field(line))
    (:one_register, [:register(rd)]) => pack(rd, 0, 0)
    (:move_register, [:register(rd), :register(rm)]) => pack(rd, 0, u16(rm))
    (:move_constant, [:register(rd), :value(k)]) => pack(rd, 0, signed_half(k))
    (:move_top, [:register(rd), :value(k)]) =>
      pack(rd, 0, u16.of(k) else fail :out_of_range(0, 0xffff))
    (:compare_register, [:register(rn), :register(rm)]) => pack(0, rn, u16(rm))
    (:compare_constant, [:register(rn), :value(k)]) => pack(0, rn, signed_half(k))
    (:three_registers, [:register(rd), :register(rn), :register(rm)]) => pack(rd, rn, u16(rm))
    (:two_registers_constant, [:register(rd), :register(rn), :value(k)])
      | (:register_memory, [:register(rd), :memory(rn, k)]) => pack(rd, rn, signed_half(k))
    (:branch, [:value(target)]) => branch_fields(Target.from_bits(target), at)
    else => none
  }
}

fn pack(rd: Field, rn: Field, low: u16) -> u32 { (u32(rd) << 20) | (u32(rn) << 16) | u32(low) }

fn signed_half(value: u32) -> u16 fails Mistake {
  u16.wrap(i16.of(i32.wrap(value)) else fail :out_of_range(-0x8000, 0x7fff))
}

fn branch_fields(target: Target, at: Target) -> u32 fails Mistake {
  distance = Int(target.address) - Int(at.address)
  reach = Int(word_set.branch_word_bit / 2)
  if distance < -reach or distance >= reach { fail :branch_too_far }
  low = u32.wrap(distance) & (word_set.branch_word_bit - 1)
  if target.isa is :word { low | word_set.branch_word_bit } else { low }
}
