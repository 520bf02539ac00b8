// Assembles a source that mixes both instruction sets into one image. ISA.md gives the syntax.
import ../core/header { entry_address, header_size, line_count }
import ../core/isa { Isa, Target }
import ../core/memory { MemorySize, max_memory_size }
import ./encode
import ./hole { Code, Value }
import ./mistake { Mistake }
import ./operand { is_label, parse_number, parse_operand, parse_value }

pub data BadSource { line: Int, mistake: Mistake }

pub BadSource is Shown {
  fn text(self) -> Text { "line {@line}: {@mistake}" }
}

// No size depends on a label, so one pass finds the labels and a second one uses them.
pub fn assemble(source: Str, max_image_size: MemorySize = max_memory_size) -> List<u8>
    fails BadSource {
  if max_image_size < header_size {
    fail BadSource { line: 1, mistake: :image_too_large(max_image_size) }
  }

  labels = find_labels(source, max_image_size)
  run_pass(source, max_image_size, labels).image
}

// This pass's image is freed on return, so that two are never held at once.
fn find_labels(source: Str, max_image_size: MemorySize) -> Map<Text, u32> fails BadSource {
  require max_image_size >= header_size

  run_pass(source, max_image_size, none).labels
}

type Pass {
  max_image_size: MemorySize,
  all_labels: Map<Text, u32>?,  // This is none in the first pass.
  labels: Map<Text, u32> = Map(),
  waiting_labels: Set<Text> = Set(),  // These get their value from whatever is placed next.
  image: List<u8> = List.filled(header_size, u8(0)),
  header: Map<Size, u32> = Map(),  // The targets that directives have set, by their addresses.
  isa: Isa? = none,
  first_instruction: Target? = none,
} where header_size <= image.size <= max_image_size
  claim every address, _ in @header { address + 4 <= header_size }

fn run_pass(source: Str, max_image_size: MemorySize, take all_labels: Map<Text, u32>?) -> Pass
    fails BadSource {
  require max_image_size >= header_size

  claim if succeeds { result.max_image_size == max_image_size }

  var pass = Pass { max_image_size, all_labels }
  lines = source.lines()
  for index, line in lines {
    pass.read_line(line) catch mistake { fail BadSource { line: index + 1, mistake } }
  }

  pass.finish() catch mistake { fail BadSource { line: lines.size + 1, mistake } }
  pass
}

fn Pass.read_line(edit self, line: Str) fails Mistake {
  (code, _) = line.cut(';')
  (before_colon, after_colon) = code.cut(':')
  if after_colon is not none { @add_label(before_colon.trim()) }
  words = (after_colon else code).words_n(2)
  name = words.first() else return
  operands: List<Str> = if words.get(1) is some(rest) {
    rest.split(',').map(text => text.trim())
  } else {
    []
  }

  if name.starts_with(".") { @directive(name, operands) } else { @instruction(name, operands) }
}

fn Pass.add_label(edit self, name: Str) fails Mistake {
  if not is_label(name) { fail :bad_label(name) }
  if @labels.has(name) or @waiting_labels.has(name) { fail :defined_twice(name) }
  @waiting_labels.add(name)
}

fn Pass.directive(edit self, name: Str, operands: [Str]) fails Mistake {
  match (name, operands) {
    (".isa", [text]) => @isa = some(Isa.from_name(text) else fail :bad_operand(text))
    (".entry", [target]) => @set_header(entry_address, @value(target), name)
    (".vector", [number, target]) => {
      line = parse_number(number, 0, line_count - 1)
      @set_header(header.vector_address(line), @value(target), ".vector {line}")
    }
    (".u8", [_, ..]) =>
      @place_data(Code { bytes: operands.map(text => u8.wrap(parse_number(text, -128, 255))) })
    (".u32", [_, ..]) => for text in operands {
      @place_data(encode.with_hole([0, 0, 0, 0], 0, :whole, parse_value(text)))
    }
    (".space", [text]) => {
      size = parse_number(text, 0, max_memory_size)
      @check_room(size)
      @bind_labels(u32(@image.size))
      @image.grow_by(size, 0)
    }
    (".isa" | ".entry" | ".vector" | ".u8" | ".u32" | ".space", _) => fail :wrong_operands(name)
    else => fail :unknown_directive(name)
  }
}

fn Pass.instruction(edit self, mnemonic: Str, texts: [Str]) fails Mistake {
  isa = @isa else fail :no_isa
  if isa is :word {
    @append(List.filled(@image.size.round_up(4) - @image.size, u8(0)))
  }

  at = Target { isa, address: u32(@image.size) }
  if @first_instruction is none { @first_instruction = at }
  @bind_labels(at.bits())
  @place(encode.encode(mnemonic, texts.map(text => parse_operand(text, isa)), isa))
}

fn Pass.place_data(edit self, take code: Code) fails Mistake {
  @bind_labels(u32(@image.size))
  @place(code)
}

fn Pass.place(edit self, take code: Code) fails Mistake {
  if code.hole is some(hole) and @evaluate(hole.value) is some(number) {
    @append(code.filled(number, @image.size))
  } else {
    @append(code.bytes)
  }
}

fn Pass.append(edit self, bytes: [u8]) fails Mistake {
  @check_room(bytes.size)
  @image.extend(bytes)
}

fn Pass.check_room(self, size: Size) fails Mistake {
  if @image.size + size > @max_image_size { fail :image_too_large(@max_image_size) }
}

fn Pass.bind_labels(edit self, value: u32) {
  for name in replace(edit @waiting_labels, Set()) { @labels[name] = value }
}

fn Pass.set_header(edit self, address: Size, target: u32, name: Str) fails Mistake {
  require address + 4 <= header_size

  if @header.has(address) { fail :defined_twice(name) }
  @header[address] = target
}

fn Pass.value(self, text: Str) -> u32 fails Mistake {
  @evaluate(parse_value(text)) else 0  // Only the second pass's header is used.
}

// The first pass returns none for a label that it hasn't met. It's left to the second to say
// whether that label exists, and whether it fits.
fn Pass.evaluate(self, value: Value) -> u32? fails Mistake {
  all = @all_labels else return value.evaluate(name => @labels.get(name))
  if value is :label(name, _) and not all.has(name) { fail :unknown_label(name) }
  value.evaluate(name => all.get(name))
}

fn Pass.finish(edit self) fails Mistake {
  @bind_labels(u32(@image.size))
  if not @header.has(entry_address) {
    @header[entry_address] = (@first_instruction else fail :no_entry).bits()
  }

  for address, target in @header { @image.store_le32(address, target) }
}
