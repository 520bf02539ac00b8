// Reads an instruction's operands.
import ../core/isa { Isa }
import ../core/registers { ByteLane, ByteRegister, Register }
import ../sets/word_set
import ./hole { Value }
import ./mistake { Mistake }

// A register's or a lane's number in its own set.
pub type Field = Int where 0 <= it < 16

pub type Operand = register(Field) | lane(Field) | value(Value) | memory(base: Field, offset: Value)

const name_characters = ascii_set_where(c => c is 'a'..='z' | 'A'..='Z' | '0'..='9' | '_')
const signs = ascii_set("+-")

pub fn parse_operand(text: Str, isa: Isa) -> Operand fails Mistake {
  if parse_register(text, isa) is some(register) { return register }
  opened = text.strip_prefix("[") else return :value(parse_value(text))
  inside = opened.strip_suffix("]") else fail :bad_operand(text)
  sign_at = inside.find_in(signs) else inside.size
  name = inside[..sign_at].trim()
  some(:register(base)) = parse_register(name, isa) else fail :bad_operand(text)
  if sign_at == inside.size { return :memory(base, :number(0)) }
  :memory(base, parse_value(inside[sign_at + 1..].trim(), is_negated: inside[sign_at] == '-'))
}

// Returns none if neither set has a register or a lane of this name.
fn parse_register(name: Str, isa: Isa) -> Operand? fails Mistake {
  register = register_named(name, isa)
  if register is none and is_register(name) { fail :foreign_register(name) }
  register
}

// Reads a label or a number.
pub fn parse_value(text: Str, is_negated: Bool = false) -> Value fails Mistake {
  if is_label(text) { return :label(text, is_negated) }
  if is_register(text) { fail :register_as_value(text) }
  number = parse_u32(text)
  :number(if is_negated { 0 -% number } else { number })
}

// Reads a number that fits in 32 bits with or without a sign.
pub fn parse_u32(text: Str) -> u32 fails Mistake {
  u32.wrap(parse_number(text, -0x8000_0000, 0xffff_ffff))
}

pub fn parse_number(text: Str, low: Int, high: Int) -> Int fails Mistake {
  claim if succeeds { low <= result <= high }

  digits = text.trim_prefix("-")
  parsed = if digits.strip_prefix("0x") is some(hex) {
    hex.parse_digits(16)
  } else {
    digits.parse_digits(10)
  }

  magnitude = parsed else fail :bad_operand(text)
  number = if text.starts_with("-") { -magnitude } else { magnitude }
  if number < low or number > high { fail :out_of_range(low, high) }
  number
}

// Both sets share the labels, so a label can't have the name of either one's register.
pub fn is_label(text: Str) -> Bool {
  text.size > 0
    and not text[0].is_digit()
    and text.skip(0, name_characters) == text.size
    and not is_register(text)
}

fn is_register(name: Str) -> Bool { Isa.all.any(isa => register_named(name, isa) is not none) }

fn register_named(name: Str, isa: Isa) -> Operand? {
  match isa {
    :byte => if ByteLane.from_name(name) is some(lane) {
      :lane(Int(lane))
    } else {
      :register(Int(try ByteRegister.from_name(name)))
    }
    :word => :register(try word_set.view.find(try Register.from_name(name)))
  }
}
