// Turns one instruction into bytes, from the same lists of instructions that the decoders use.
// Its value, if it has one, is left as a hole.
import ../core/isa { Isa }
import ../sets/byte_set
import ../sets/word_set
import ./hole { Code, Hole, Slot, Value }
import ./mistake { Mistake }
import ./operand { Field, Operand }

pub fn encode(mnemonic: Str, operands: [Operand], isa: Isa) -> Code fails Mistake {
  match isa {
    :byte => encode_byte(mnemonic, operands)
    :word if mnemonic == "li" => load_immediate(operands)
    :word => encode_word(mnemonic, operands)
  }
}

fn encode_byte(mnemonic: Str, operands: [Operand]) -> Code fails Mistake {
  candidates = byte_set.instructions.filter(row => row.mnemonic == mnemonic)
  if candidates.is_empty() { fail :unknown_instruction(mnemonic) }
  for candidate in candidates {
    if byte_code(candidate.opcode, candidate.form, operands) is some(code) { return code }
  }

  fail :wrong_operands(mnemonic)
}

// Returns none if the operands aren't of this form.
fn byte_code(opcode: u8, form: byte_set.Form, operands: [Operand]) -> Code? {
  match (form, operands) {
    (:bare, []) => Code { bytes: [opcode] }
    (:line, [:value(line)]) => with_hole([opcode, 0], 1, :line, line)
    (:register_in_opcode, [:register(number)]) => Code { bytes: [opcode | u8(number)] }
    (:target, [:value(target)]) => with_hole([opcode, 0, 0, 0, 0], 1, :whole, target)
    (:register_register, [:register(first), :register(second)])
      | (:register_lane, [:register(first), :lane(second)])
      | (:lane_register, [:lane(first), :register(second)]) => Code {
        bytes: [opcode, pair(first, second)],
      }
    (:register_constant, [:register(first), :value(constant)]) =>
      with_hole([opcode, pair(first, 0), 0, 0, 0, 0], 2, :whole, constant)
    (:register_memory, [:register(first), :memory(base, offset)])
      | (:lane_memory, [:lane(first), :memory(base, offset)]) =>
        with_hole([opcode, pair(first, base), 0, 0, 0, 0], 2, :whole, offset)
    else => none
  }
}

fn with_hole(take bytes: List<u8>, offset: u8, slot: Slot, take value: Value) -> Code {
  require offset + slot.size <= bytes.size

  Code { bytes, hole: Hole { offset, slot, value } }
}

fn pair(first: Field, second: Field) -> u8 { u8(first * 16 + second) }

// `li` stands for the two words that load any 32-bit value.
fn load_immediate(operands: [Operand]) -> Code fails Mistake {
  [:register(to), :value(value)] = operands else fail :wrong_operands("li")
  low = encode_word("mov", [:register(to), :value(:number(0))])
  high = encode_word("movt", [:register(to), :value(:number(0))])
  with_hole(low.bytes + high.bytes, 0, :two_halves, value)
}

fn encode_word(mnemonic: Str, operands: [Operand]) -> Code fails Mistake {
  claim if succeeds { result.bytes.size == 4 }

  candidates = word_set.instructions.filter(row => row.mnemonic == mnemonic)
  if candidates.is_empty() { fail :unknown_instruction(mnemonic) }
  for candidate in candidates {
    if word_code(candidate.opcode, candidate.form, operands) is some(code) { return code }
  }

  fail :wrong_operands(mnemonic)
}

// Returns none if the operands aren't of this form.
fn word_code(opcode: u8, form: word_set.Form, operands: [Operand]) -> Code? {
  match (form, operands) {
    (:bare, []) => Code { bytes: word(opcode) }
    (:line, [:value(line)]) => with_hole(word(opcode), 0, :line, line)
    (:one_register, [:register(rd)]) => Code { bytes: word(opcode, rd) }
    (:move_register, [:register(rd), :register(rm)]) => Code { bytes: word(opcode, rd, 0, rm) }
    (:move_constant, [:register(rd), :value(k)]) => with_hole(word(opcode, rd), 0, :signed_half, k)
    (:move_top, [:register(rd), :value(k)]) => with_hole(word(opcode, rd), 0, :unsigned_half, k)
    (:compare_register, [:register(rn), :register(rm)]) => Code { bytes: word(opcode, 0, rn, rm) }
    (:compare_constant, [:register(rn), :value(k)]) =>
      with_hole(word(opcode, 0, rn), 0, :signed_half, k)
    (:three_registers, [:register(rd), :register(rn), :register(rm)]) => Code {
      bytes: word(opcode, rd, rn, rm),
    }
    (:two_registers_constant, [:register(rd), :register(rn), :value(k)])
      | (:register_memory, [:register(rd), :memory(rn, k)]) =>
        with_hole(word(opcode, rd, rn), 0, :signed_half, k)
    (:branch, [:value(target)]) => with_hole(word(opcode), 0, :word_branch, target)
    else => none
  }
}

fn word(opcode: u8, rd: Field = 0, rn: Field = 0, rm: Field = 0) -> List<u8> {
  [u8(rm), 0, pair(rd, rn), opcode]
}
