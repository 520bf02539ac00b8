// Makes random images, and values for them to work on.
import duocore { Isa, Stack }
import random { Rng }

// An image is a header and then stretches of code, which alternate between the sets. Memory is so
// small that many stores land on code.
const packed_size = 515
pub const code_start = 64
pub const stretch_size = 40
const stretch_count = 8

const word_bit: u32 = 0x8000_0000

// These opcodes are placed on purpose. Word code's is the last byte of its instruction.
const byte_jump: u8 = 0x40
const byte_return: u8 = 0x03
const byte_push_a: u8 = 0x10
const word_jump: u8 = 0x8e
const word_return: u8 = 0x12
const word_push: u8 = 0x20

const byte_opcodes = [
  (0x02, 0x08),
  (0x10, 0x1e),
  (0x20, 0x3f),
  (0x40, 0x4e),
  (0x50, 0x5d),
  (0x50, 0x5d),
  (0x60, 0x6d),
  (0x70, 0x75),
]

const word_opcodes = [
  (0x11, 0x16),
  (0x20, 0x25),
  (0x30, 0x33),
  (0x38, 0x3f),
  (0x40, 0x4a),
  (0x50, 0x5a),
  (0x60, 0x6a),
  (0x70, 0x7a),
  (0x80, 0x8f),
  (0x80, 0x8f),
]

// It leaves `gap` unused bytes between the stretches.
pub data Generator { rng: Rng, gap: Size }

pub fn Generator.new(seed: u64, gap: Size = 0) -> Generator {
  Generator { rng: random.new(seed), gap }
}

pub fn Generator.below(edit self, limit: Int) -> Int { @rng.below(limit) }

pub fn Generator.chance(edit self, probability: F64) -> Bool { @rng.chance(probability) }

pub fn Generator.any_bits(edit self) -> u32 { u32.wrap(@rng.next()) }

// Moves an address of the packed layout past the gaps that come before it.
fn Generator.spread(self, address: Int) -> Int {
  address + @gap * ((address - code_start) / stretch_size).clamp(0, stretch_count - 1)
}

pub fn Generator.memory_size(self) -> Int { @spread(packed_size) }

fn Generator.start_of(self, stretch: Int) -> Int { @spread(code_start + stretch * stretch_size) }

fn isa_of(stretch: Int) -> Isa {
  if stretch % 2 == 1 { :word } else { :byte }
}

pub fn target_at(isa: Isa, address: Int) -> u32 {
  if isa is :word { word_bit + u32(address) } else { u32(address) }
}

// It's the start of a stretch, and seldom in the wrong set.
pub fn Generator.any_target(edit self) -> u32 {
  stretch = @below(stretch_count)
  target = target_at(isa_of(stretch), @start_of(stretch))
  if @chance(0.03) { target ^ word_bit } else { target }
}

pub fn Generator.any_value(edit self) -> u32 {
  match @below(8) {
    0 => @any_bits()
    1 => u32.wrap(@below(2) * 0x8000_0000 + @below(3) - 1)  // Here arithmetic carries or overflows.
    2 | 3 | 4 => @any_target()
    else => {
      address = @below(packed_size)
      u32(@spread(address))
    }
  }
}

fn Generator.any_opcode(edit self, isa: Isa) -> u8 {
  ranges: [(Int, Int)] = if isa is :word { word_opcodes[..] } else { byte_opcodes[..] }
  (first, last) = if @chance(0.02) { (0, 255) } else { ranges[@below(ranges.size)] }
  u8(first + @below(last - first + 1))
}

// Gives the opcode random operands, for an instruction that's to go at `address`.
pub fn Generator.instruction(edit self, isa: Isa, opcode: u8, address: u32) -> List<u8> {
  if isa is :word { @word_instruction(opcode, address) } else { @byte_instruction(opcode) }
}

fn Generator.byte_instruction(edit self, opcode: u8) -> List<u8> {
  pair = u8.wrap(@any_bits())
  match opcode {
    0x04 | 0x40..=0x4e => concat([[opcode], @any_target().le_bytes()])
    0x05 | 0x50..=0x5d | 0x74 | 0x75 => [opcode, pair]
    0x60..=0x6d => concat([[opcode, pair], @any_value().le_bytes()])
    0x70..=0x73 => concat([[opcode, pair], u32.wrap(@any_offset()).le_bytes()])
    else => [opcode]
  }
}

fn Generator.word_instruction(edit self, opcode: u8, address: u32) -> List<u8> {
  var fields = u32(@below(1 << 24))
  if opcode is 0x80..=0x8f {
    target = @any_target()
    fields = ((target >> 31) << 23) | ((target -% address) & 0x7f_ffff)
  } else if @chance(0.8) {
    fields = (fields & 0xff_0000) | u32(u16.wrap(@any_offset()))
  }

  concat([fields.le_bytes()[..3], [opcode]])
}

fn Generator.any_offset(edit self) -> Int { @below(64) - 16 }

pub fn Generator.any_jump(edit self, isa: Isa, address: u32) -> List<u8> {
  @instruction(isa, if isa is :word { word_jump } else { byte_jump }, address)
}

pub fn Generator.any_image(edit self) -> List<u8> {
  var image = List<u8>()
  while image.size < code_start { image.put_le32(@any_target()) }
  for stretch in 0..stretch_count {
    image.grow_to(@start_of(stretch), 0)
    (end, isa) = (image.size + stretch_size, isa_of(stretch))

    // This leaves room for the longest instruction, and then the longest jump.
    while image.size + 6 + 5 <= end {
      opcode = @any_opcode(isa)
      image.extend(@instruction(isa, opcode, u32(image.size)))
    }

    image.extend(@any_jump(isa, u32(image.size)))
    image.grow_to(end, 0)
  }

  image
}

// Each stretch gets an early `ret`, or few calls would return. Some push r0 just before it.
pub fn Generator.any_image_of_routines(edit self) -> List<u8> {
  var image = @any_image()
  for stretch in 0..stretch_count {
    at = @start_of(stretch) + 4 * @below(6)
    patch = early_return(isa_of(stretch), image[at..at + 4], pushes_first: @chance(0.2))
    image[at..at + patch.size].copy_from(patch)
  }

  image
}

// Byte code's `ret` is repeated, since the first may land inside another instruction. Word code's
// keeps the random bits that it ignores.
fn early_return(isa: Isa, replaced: [u8], pushes_first: Bool) -> List<u8> {
  match (isa, pushes_first) {
    (:byte, false) => [byte_return, byte_return, byte_return, byte_return]
    (:byte, true) => [byte_push_a, byte_return, byte_return, byte_return]
    (:word, false) => concat([replaced[..3], [word_return]])
    (:word, true) => [0, 0, 0, word_push, 0, 0, 0, word_return]
  }
}

// These are so small that many calls overrun them. Some are reversed, or end outside memory.
pub fn Generator.any_stack(edit self) -> Stack? {
  if @chance(0.5) { return none }
  size = @memory_size()
  end = if @chance(0.5) { size - 8 + @below(12) } else { @below(size) }
  Stack { start: u32.wrap(end + 2 - @below(20)), end: u32(end) }
}
