// Reads a source line by line, and works out where each thing goes. What's made of those things is
// left to the caller's job. ISA.md gives the syntax.
import ../core/header { Line, entry_address, header_size, line_count }
import ../core/isa { Isa, Target }
import ../core/memory { MemorySize, max_memory_size }
import ./encode
import ./hole { Code, Hole, Value }
import ./mistake { BadSource, Mistake }
import ./operand { is_label, parse_number, parse_operand, parse_u32, parse_value }

// A job is told what a source asks for, in the source's order, and by default ignores it.
pub trait Job {
  note_export(edit self, _line: Int, _name: Str) {}
  note_import(edit self, _line: Int, _name: Str) fails Mistake {}
  set_header(edit self, _line: Int, _address: HeaderAddress, _value: Value) fails Mistake {}

  // Fills the hole in code that's about to go at `so_far.end`, if this job knows its value.
  fill(edit self, so_far: Outline, take code: Code) -> Code fails Mistake

  // These are only called once there's known to be room.
  put_code(edit self, _at: Place, take _code: Code) {}
  put_bytes(edit self, _at: Place, _bytes: [u8]) {}
  put_space(edit self, _at: Place, _size: MemorySize) {}

  // All that the job has put anywhere is below `end`.
  spec is_below(self, _end: Int) -> Bool { true }
}

// Where the header has room for a target.
pub type HeaderAddress = Int where 0 <= it <= header_size - 4

pub data Place { line: Int, address: MemorySize }

// What's known of a source once the lines before `line` have been read.
pub data Outline {
  line: Int = 1,
  end: MemorySize = header_size,  // Where the next byte goes.
  labels: Map<Text, Target> = Map(),
  entry: Value? = none,
  handlers: Map<Line, Value> = Map(),
  first_instruction: Target? = none,
}

type Reader<J: Job> {
  job: J,
  max_image_size: MemorySize,
  outline: Outline = Outline {},
  waiting_labels: Set<Text> = Set(),  // These get their value from whatever is placed next.
  isa: Isa? = none,
} where header_size <= outline.end <= max_image_size
  claim @job.is_below(@outline.end)
  claim every _, label in @outline.labels { header_size <= label.address <= @outline.end }
  claim if @outline.first_instruction is some(first) {
    header_size <= first.address <= @outline.end
  }

// Returns the finished job and the whole source's outline, or fails at the first mistake that the
// reader or the job finds.
pub fn read<J: Job>(source: Str, max_image_size: MemorySize, take job: J) -> (J, Outline)
    fails BadSource {
  proved require job.is_below(header_size)

  claim if succeeds {
    result.1.end <= max_image_size and result.0.is_below(result.1.end)
  }

  if max_image_size < header_size {
    fail BadSource { line: 1, mistake: :image_too_large(max_image_size) }
  }

  var reader = Reader { job, max_image_size }
  for index, line in source.lines() {
    reader.read_line(line) catch mistake { fail BadSource { line: reader.outline.line, mistake } }
    reader.outline.line = index + 2
  }

  reader.bind_labels()
  (reader.job, reader.outline)
}

fn Reader.read_line(edit self, line: Str) fails Mistake {
  (code, _) = line.cut(';')
  (before_colon, after_colon) = code.cut(':')
  if after_colon is not none { @add_label(before_colon.trim()) }
  words = (after_colon else code).words_n(2)
  name = words.first() else return
  operands: List<Str> = if words.get(1) is some(rest) {
    rest.split(',').map(text => text.trim())
  } else {
    []
  }

  if name.starts_with(".") { @directive(name, operands) } else { @instruction(name, operands) }
}

fn Reader.add_label(edit self, name: Str) fails Mistake {
  if not is_label(name) { fail :bad_label(name) }
  if @outline.labels.has(name) or @waiting_labels.has(name) { fail :defined_twice(name) }
  @waiting_labels.add(name)
}

fn Reader.directive(edit self, name: Str, operands: [Str]) fails Mistake {
  match (name, operands) {
    (".isa", [text]) => @isa = some(Isa.from_name(text) else fail :bad_operand(text))
    (".entry", [target]) => {
      value = parse_value(target)
      if @outline.entry is not none { fail :defined_twice(name) }
      @job.set_header(@outline.line, entry_address, value)
      @outline.entry = value
    }
    (".vector", [number, target]) => {
      line = parse_number(number, 0, line_count - 1)
      value = parse_value(target)
      if @outline.handlers.has(line) { fail :defined_twice(".vector {line}") }
      @job.set_header(@outline.line, header.vector_address(line), value)
      @outline.handlers[line] = value
    }
    (".export" | ".import", [label]) if not is_label(label) => fail :bad_label(label)
    (".export", [label]) => @job.note_export(@outline.line, label)
    (".import", [label]) => @job.note_import(@outline.line, label)
    (".u8", [_, ..]) => {
      @bind_labels()
      @place_bytes(operands.map(text => u8.wrap(parse_number(text, -128, 255))))
    }
    (".u32", [_, ..]) => {
      @bind_labels()
      for text in operands { @place_u32(parse_value(text)) }
    }
    (".inst", [_, ..]) => {
      @begin_instruction(:word)
      for text in operands { @place_bytes(parse_u32(text).le_bytes()) }
    }
    (".space", [text]) => {
      @bind_labels()
      size = parse_number(text, 0, max_memory_size)
      at = @advance(size)
      @job.put_space(at, size)
    }
    (
      ".isa" | ".entry" | ".vector" | ".export" | ".import" | ".u8" | ".u32" | ".inst" | ".space",
      _,
    ) => fail :wrong_operands(name)
    else => fail :unknown_directive(name)
  }
}

fn Reader.instruction(edit self, mnemonic: Str, texts: [Str]) fails Mistake {
  isa = @isa else fail :no_isa
  @begin_instruction(isa)
  @place_code(encode.encode(mnemonic, texts.map(text => parse_operand(text, isa)), isa))
}

fn Reader.begin_instruction(edit self, isa: Isa) fails Mistake {
  if isa is :word { _ = @advance(@outline.end.round_up(4) - @outline.end) }
  if @outline.first_instruction is none {
    @outline.first_instruction = Target { isa, address: u32(@outline.end) }
  }

  @bind_labels(isa)
}

fn Reader.place_u32(edit self, take value: Value) fails Mistake {
  if value is :number(number) {
    @place_bytes(number.le_bytes())
  } else {
    @place_code(Code { bytes: [0, 0, 0, 0], hole: Hole { offset: 0, slot: :whole, value } })
  }
}

// A value that doesn't fit is reported before an image that's too large.
fn Reader.place_code(edit self, take code: Code) fails Mistake {
  filled = @job.fill(@outline, code)
  at = @advance(filled.bytes.size)
  @job.put_code(at, filled)
}

fn Reader.place_bytes(edit self, bytes: [u8]) fails Mistake {
  at = @advance(bytes.size)
  @job.put_bytes(at, bytes)
}

// Returns the place of the bytes that it passed over.
fn Reader.advance(edit self, size: Size) -> Place fails Mistake {
  at = Place { line: @outline.line, address: @outline.end }
  if at.address + size > @max_image_size { fail :image_too_large(@max_image_size) }
  @outline.end += size
  at
}

// A label on data is a plain address, which has the bits of a target in byte code.
fn Reader.bind_labels(edit self, isa: Isa = :byte) {
  if @waiting_labels.is_empty() { return }  // This only saves time.
  for name in replace(edit @waiting_labels, Set()) {
    @outline.labels[name] = Target { isa, address: u32(@outline.end) }
  }
}
