// Links modules into an image and its map. ISA.md gives the rules.
import ../core/header { Line, entry_address, header_size, line_count, vector_address }
import ../core/isa { Target }
import ../core/memory { MemorySize, max_memory_size }
import ./bad_link { BadLink }
import ./hole { Code, Value }
import ./link_map { LinkMap, Span }
import ./mistake { Mistake }
import ./module { Module }

// Neither set has an opcode 0, so code that runs off its module faults in these zeros.
const min_gap = 4

pub data Linked { image: List<u8>, map: LinkMap }

// A module that's `shift` bytes later than it would be alone.
type Placed { name: Str, module: read Module, shift: MemorySize }
  where module.end + shift <= max_memory_size

type Exports = Map<Text, u32>

pub fn link(modules: [(Text, Module)], entry: Str?, max_image_size: MemorySize) -> Linked
    fails BadLink {
  check_module_names(modules)
  (layout, size) = lay_out(modules, max_image_size)
  exports = find_exports(layout)
  check_imports(layout, exports)
  var image = make_header(layout, entry, exports)
  image.grow_to(size, 0)
  for placed in layout { placed.write(edit image, exports) }
  module_names: List<Text> = modules.map(((name, _)) => name)
  Linked { image, map: LinkMap { exports, module_names, spans: find_spans(layout) } }
}

fn check_module_names(modules: [(Text, Module)]) fails BadLink {
  var names = Set<Text>()
  for (name, _) in modules {
    if names.has(name) { fail :module_named_twice(name) }
    names.add(name)
  }
}

// Also returns the image's size.
fn lay_out(modules: [(Text, Module)], max_image_size: MemorySize) -> (List<Placed>, MemorySize)
    fails BadLink {
  claim if succeeds {
    header_size <= result.1 <= max_image_size
      and result.0.size == modules.size
      and every placed in result.0 { placed.module.end + placed.shift <= result.1 }
  }

  if max_image_size < header_size { fail :too_large(max_image_size) }
  var layout = List<Placed>(), end = header_size
  for index, (name, module) in modules {
    start = if index == 0 { end } else { (end + min_gap).round_up(4) }
    shift = start - header_size
    end = module.end + shift
    if end > max_image_size { fail :too_large(max_image_size) }
    layout.push(Placed { name, module, shift })
  }

  (layout, end)
}

fn find_exports(layout: [Placed]) -> Exports fails BadLink {
  var exports = Exports(), exporters = Map<Text, Str>()
  for placed in layout {
    for label in placed.module.exports {
      if exporters.get(label) is some(first) { fail :exported_twice(label, first, placed.name) }
      exporters[label] = placed.name
      exports[label] = placed.moved(placed.module.labels[label])
    }
  }

  exports
}

fn check_imports(layout: [Placed], exports: Exports) fails BadLink {
  for placed in layout {
    for label in placed.module.imports {
      if not exports.has(label) { fail :import_not_exported(label, placed.name) }
    }
  }
}

fn make_header(layout: [Placed], entry: Str?, exports: Exports) -> List<u8> fails BadLink {
  var bytes = List.filled(header_size, u8(0))
  bytes.store_le32(entry_address, find_entry(layout, entry, exports))
  for line in 0..line_count {
    bytes.store_le32(vector_address(line), find_handler(layout, line, exports))
  }

  bytes
}

fn find_entry(layout: [Placed], entry: Str?, exports: Exports) -> u32 fails BadLink {
  if entry is some(label) {
    return exports.get(label) else fail :entry_not_exported(label)
  }

  match layout.filter_map(placed => (placed, try placed.module.entry)) {
    [] => first_instruction(layout) else fail :nothing_to_start_at
    [(placed, value)] => placed.evaluate(value, exports)
    [(first, _), (second, _), ..] => fail :two_entries(first.name, second.name)
  }
}

fn first_instruction(layout: [Placed]) -> u32? {
  for placed in layout {
    if placed.module.first_instruction is some(first) { return placed.moved(first) }
  }

  none
}

// Returns 0 if the line has no handler.
fn find_handler(layout: [Placed], line: Line, exports: Exports) -> u32 fails BadLink {
  match layout.filter_map(placed => (placed, try placed.module.handlers.get(line))) {
    [] => 0
    [(placed, value)] => placed.evaluate(value, exports)
    [(first, _), (second, _), ..] => fail :two_handlers(line, first.name, second.name)
  }
}

fn find_spans(layout: [Placed]) -> List<Span> {
  claim every span in result { span.module < layout.size }

  var spans = List<Span>()
  for module, placed in layout {
    for piece in placed.module.pieces {
      start = piece.address + placed.shift
      spans.push(Span { start, end: piece.end() + placed.shift, module, line: piece.line })
    }
  }

  spans
}

fn Placed.moved(self, target: Target) -> u32 {
  require target.address <= @module.end

  Target { ..target, address: target.address + u32(@shift) }.bits()
}

// A module's own label hides another module's export of the same name.
fn Placed.label_value(self, name: Str, exports: Exports) -> u32? {
  if @module.labels.get(name) is some(own) { @moved(own) } else { exports.get(name) }
}

fn Placed.evaluate(self, value: Value, exports: Exports) -> u32 fails BadLink {
  value.evaluate(name => @label_value(name, exports))
    else fail :import_not_exported(value.subject(), @name)
}

fn Placed.write(self, edit image: List<u8>, exports: Exports) fails BadLink {
  require @module.end + @shift <= image.size

  for piece in @module.pieces {
    :code(code) = piece.contents else continue
    address = piece.address + @shift
    image[address..piece.end() + @shift].copy_from(@final_bytes(code, address, piece.line, exports))
  }
}

fn Placed.final_bytes(
  self,
  code: Code,
  address: MemorySize,
  line: Int,
  exports: Exports,
) -> List<u8> fails BadLink {
  hole = code.hole else return code.bytes
  (copy code).filled(@evaluate(hole.value, exports), address) catch Mistake(mistake) {
    if mistake is :branch_too_far { fail :out_of_reach(hole.value.subject(), @name, line) }
    fail :does_not_fit(hole.value.subject(), @name, line)
  }
}
