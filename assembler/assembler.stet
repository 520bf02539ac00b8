// Assembles a source that mixes both instruction sets into an image or a module. ISA.md gives the
// syntax.
import ../core/header { Line, entry_address, header_size, line_count }
import ../core/isa { Isa, Target }
import ../core/memory { MemorySize, max_memory_size }
import ./encode
import ./hole { Code, Hole, Value }
import ./mistake { Mistake }
import ./module { Module, Piece }
import ./operand { is_label, parse_number, parse_operand, parse_u32, parse_value }

pub data BadSource { line: Int, mistake: Mistake }

pub BadSource is Shown {
  fn text(self) -> Text { "line {@line}: {@mistake}" }
}

// No size depends on a label, so one pass finds the labels and a second one uses them.
pub fn assemble(source: Str, max_image_size: MemorySize = max_memory_size) -> List<u8>
    fails BadSource {
  labels = find_labels(source, max_image_size)
  run_pass(source, max_image_size, :image(labels)).image
}

fn find_labels(source: Str, max_image_size: MemorySize) -> Map<Text, Target> fails BadSource {
  pass = run_pass(source, max_image_size, :labels)
  _ = pass.check_names()
  pass.labels
}

// A module's labels are left for the linker, so one pass is enough.
pub fn assemble_module(source: Str, max_image_size: MemorySize = max_memory_size) -> Module
    fails BadSource {
  pass = run_pass(source, max_image_size, :module)
  exports = pass.check_names()
  Pass { end, pieces, labels, imports, entry, handlers, first_instruction, .. } = take pass

  // allow(slow-guard): It's one quick pass over what has just been assembled.
  Module { end, pieces, labels, exports, imports, entry, handlers, first_instruction }
}

// What a pass is for.
type Goal = labels | image(all_labels: Map<Text, Target>) | module

// A name that can't be checked until the whole source has been read.
data Mention { line: Int, name: Text, role: Role }
type Role = exported | imported | used

type Pass {
  max_image_size: MemorySize,
  goal: Goal,
  line: Int = 1,
  end: MemorySize = header_size,                      // Where the next byte goes.
  image: List<u8> = List.filled(header_size, u8(0)),  // This only grows if it's the goal.
  pieces: List<Piece> = [],                           // These are only kept for a module.
  labels: Map<Text, Target> = Map(),
  waiting_labels: Set<Text> = Set(),  // These get their value from whatever is placed next.
  imports: Set<Text> = Set(),
  mentions: List<Mention> = [],
  entry: Value? = none,
  handlers: Map<Line, Value> = Map(),
  isa: Isa? = none,
  first_instruction: Target? = none,
} where header_size <= image.size <= end <= max_image_size
  claim every piece in @pieces { header_size <= piece.address and piece.end() <= @end }
  claim every index in 1..@pieces.size { @pieces[index - 1].end() <= @pieces[index].address }
  claim every _, label in @labels { header_size <= label.address <= @end }
  claim if @first_instruction is some(first) { header_size <= first.address <= @end }

fn run_pass(source: Str, max_image_size: MemorySize, take goal: Goal) -> Pass fails BadSource {
  claim if succeeds { result.max_image_size == max_image_size }

  if max_image_size < header_size {
    fail BadSource { line: 1, mistake: :image_too_large(max_image_size) }
  }

  var pass = Pass { max_image_size, goal }
  lines = source.lines()
  for index, line in lines {
    pass.line = index + 1
    pass.read_line(line) catch mistake { fail BadSource { line: pass.line, mistake } }
  }

  if pass.goal is not :module {
    pass.set_default_entry() catch mistake { fail BadSource { line: lines.size + 1, mistake } }
  }

  pass.bind_labels()
  pass
}

fn Pass.read_line(edit self, line: Str) fails Mistake {
  (code, _) = line.cut(';')
  (before_colon, after_colon) = code.cut(':')
  if after_colon is not none { @add_label(before_colon.trim()) }
  words = (after_colon else code).words_n(2)
  name = words.first() else return
  operands: List<Str> = if words.get(1) is some(rest) {
    rest.split(',').map(text => text.trim())
  } else {
    []
  }

  if name.starts_with(".") { @directive(name, operands) } else { @instruction(name, operands) }
}

fn Pass.add_label(edit self, name: Str) fails Mistake {
  if not is_label(name) { fail :bad_label(name) }
  if @labels.has(name) or @waiting_labels.has(name) { fail :defined_twice(name) }
  @waiting_labels.add(name)
}

fn Pass.directive(edit self, name: Str, operands: [Str]) fails Mistake {
  match (name, operands) {
    (".isa", [text]) => @isa = some(Isa.from_name(text) else fail :bad_operand(text))
    (".entry", [target]) => {
      value = parse_value(target)
      if @entry is not none { fail :defined_twice(name) }
      @set_header(entry_address, value)
      @entry = value
    }
    (".vector", [number, target]) => {
      line = parse_number(number, 0, line_count - 1)
      value = parse_value(target)
      if @handlers.has(line) { fail :defined_twice(".vector {line}") }
      @set_header(header.vector_address(line), value)
      @handlers[line] = value
    }
    (".export" | ".import", [label]) if not is_label(label) => fail :bad_label(label)
    (".export", [label]) => @mention(label, :exported)
    (".import", [label]) => {
      if @goal is not :module { fail :import_outside_module(label) }
      @imports.add(label)
      @mention(label, :imported)
    }
    (".u8", [_, ..]) => {
      @bind_labels()
      @append(operands.map(text => u8.wrap(parse_number(text, -128, 255))))
    }
    (".u32", [_, ..]) => {
      @bind_labels()
      for text in operands { @place_u32(parse_value(text)) }
    }
    (".inst", [_, ..]) => {
      @begin_instruction(:word)
      for text in operands { @append(parse_u32(text).le_bytes()) }
    }
    (".space", [text]) => {
      @bind_labels()
      @place_space(parse_number(text, 0, max_memory_size))
    }
    (
      ".isa" | ".entry" | ".vector" | ".export" | ".import" | ".u8" | ".u32" | ".inst" | ".space",
      _,
    ) => fail :wrong_operands(name)
    else => fail :unknown_directive(name)
  }
}

fn Pass.instruction(edit self, mnemonic: Str, texts: [Str]) fails Mistake {
  isa = @isa else fail :no_isa
  @begin_instruction(isa)
  @place_code(encode.encode(mnemonic, texts.map(text => parse_operand(text, isa)), isa))
}

fn Pass.begin_instruction(edit self, isa: Isa) fails Mistake {
  if isa is :word { @advance(@end.round_up(4) - @end) }
  if @first_instruction is none { @first_instruction = Target { isa, address: u32(@end) } }
  @bind_labels(isa)
}

fn Pass.place_code(edit self, take code: Code) fails Mistake {
  if code.hole is some(hole) and @number_for(hole) is some(number) {
    @append(code.filled(number, @end))
  } else {
    @append(code.bytes, code.hole)
  }
}

fn Pass.place_u32(edit self, take value: Value) fails Mistake {
  if @evaluate(value) is some(number) {
    @append(number.le_bytes())
  } else {
    @append([0, 0, 0, 0], Hole { offset: 0, slot: :whole, value })
  }
}

fn Pass.place_space(edit self, size: MemorySize) fails Mistake {
  address = @end
  @advance(size)
  match @goal {
    :labels => {}
    :image(_) => @image.grow_to(@end, 0)
    :module => @pieces.push(Piece { line: @line, address, contents: :space(size) })
  }
}

fn Pass.append(edit self, bytes: [u8], hole: Hole? = none) fails Mistake {
  require hole is not some(gap) or gap.offset + gap.slot.size <= bytes.size

  address = @end
  @advance(bytes.size)
  match @goal {
    :labels => {}
    :image(_) => {
      @image.grow_to(address, 0)  // This is the alignment of word code.
      @image.extend(bytes)
    }
    :module => @pieces.push(Piece { line: @line, address, contents: :code(Code { bytes, hole }) })
  }
}

fn Pass.advance(edit self, size: Size) fails Mistake {
  if @end + size > @max_image_size { fail :image_too_large(@max_image_size) }
  @end += size
}

// A label on data is a plain address, which has the bits of a target in byte code.
fn Pass.bind_labels(edit self, isa: Isa = :byte) {
  for name in replace(edit @waiting_labels, Set()) {
    @labels[name] = Target { isa, address: u32(@end) }
  }
}

fn Pass.set_header(edit self, address: Size, value: Value) fails Mistake {
  require address + 4 <= header_size

  if @evaluate(value) is some(target) { @image.store_le32(address, target) }
}

// Returns none if the hole can't be filled yet. A word branch holds a distance, so in a module even
// one to a number has to wait.
fn Pass.number_for(edit self, hole: Hole) -> u32? fails Mistake {
  number = @evaluate(hole.value)
  if @goal is :module and hole.slot is :word_branch { none } else { number }
}

// Returns none for a label whose value isn't known yet.
fn Pass.evaluate(edit self, value: Value) -> u32? fails Mistake {
  if value is :label(name, _) {
    match @goal {
      :labels => {}
      :image(all_labels) => if not all_labels.has(name) { fail :unknown_label(name) }
      :module => @mention(name, :used)
    }
  }

  value.evaluate(name => match @goal {
    :labels => @labels.get(name)?.bits()
    :image(all_labels) => all_labels.get(name)?.bits()
    :module => none
  })
}

fn Pass.mention(edit self, name: Str, role: Role) {
  @mentions.push(Mention { line: @line, name, role })
}

// Returns the names that are exported.
fn Pass.check_names(self) -> Set<Text> fails BadSource {
  claim if succeeds {
    every name in result { @labels.has(name) }
  }

  var exports = Set<Text>()
  for Mention { line, name, role } in @mentions {
    is_defined = @labels.has(name)
    match role {
      :exported if is_defined => exports.add(name)
      :exported => fail BadSource { line, mistake: :export_not_defined(name) }
      :imported => if is_defined { fail BadSource { line, mistake: :import_is_defined(name) } }
      :used => if not is_defined and not @imports.has(name) {
        fail BadSource { line, mistake: :unknown_label(name) }
      }
    }
  }

  exports
}

fn Pass.set_default_entry(edit self) fails Mistake {
  if @entry is none {
    @image.store_le32(entry_address, (@first_instruction else fail :no_entry).bits())
  }
}
