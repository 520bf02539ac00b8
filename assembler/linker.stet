// Links modules into an image and its map. ISA.md gives the rules.
import ../core/header { Line, entry_address, header_size, line_count, vector_address }
import ../core/isa { Target }
import ../core/memory { MemorySize, max_memory_size }
import ./bad_link { BadLink }
import ./hole { Code, Value }
import ./link_map { LinkMap, Span }
import ./link_rules as rules
import ./mistake { Mistake }
import ./module { Module, Piece }

// Neither set has an opcode 0, so code that runs off its module faults in these zeros.
const min_gap = 4

pub data Linked { image: List<u8>, map: LinkMap }

// A module that's `shift` bytes later than it would be alone.
type Placed { name: Str, module: read Module, shift: MemorySize }
  where module.end + shift <= max_memory_size

spec fn Placed.start(self) -> Int { header_size + @shift }

spec fn Placed.end(self) -> Int { @module.end + @shift }

type Exports = Map<Text, u32>

pub fn link(modules: [(Text, Module)], entry: Str?, max_image_size: MemorySize) -> Linked
    fails BadLink {
  claim if succeeds { result.image.size == rules.image_size(modules) }

  // Wherever a module lands, its exports and its uses of labels have their final values.
  claim if succeeds {
    every index, (_, module) in modules {
      shift = rules.shift_of(modules, index)
      values = result.map.exports
      rules.has_exports_of(values, module, shift)
        and rules.holds_module(result.image, module, shift, values)
        and rules.has_targets_of(result.image[..36], module, shift, values, entry is not none)
    }
  }

  // Nothing is written in a gap, in alignment or in a `.space`.
  claim if succeeds {
    every address in 36..result.image.size {
      result.image[address] == 0 or any index in 0..modules.size {
        rules.has_code_at(modules[index].1, rules.shift_of(modules, index), address)
      }
    }
  }

  // The host can find every export, and nobody can find a private label.
  claim if succeeds {
    every name: Text { result.map.value_of(name) == result.map.exports.get(name) }
  }

  claim if succeeds {
    every name, _ in result.map.exports {
      any index in 0..modules.size { modules[index].1.exports.has(name) }
    }
  }

  claim if succeeds and entry is some(name) {
    result.map.value_of(name) == result.image.load_le32(0)
  }

  check_module_names(modules)
  (layout, size) = lay_out(modules, max_image_size)
  exports = find_exports(layout)
  check_imports(layout, exports)
  image = make_image(make_header(layout, entry, exports), layout, size, exports)
  module_names: List<Text> = modules.map(((name, _)) => name)
  Linked { image, map: LinkMap { exports, module_names, spans: find_spans(layout) } }
}

fn check_module_names(modules: [(Text, Module)]) fails BadLink {
  var names = Set<Text>()
  for (name, _) in modules {
    if names.has(name) { fail :module_named_twice(name) }
    names.add(name)
  }
}

spec fn is_layout_of(layout: [Placed], modules: [(Text, Module)]) -> Bool {
  layout.size <= modules.size and every index, placed in layout {
    identical(placed.module, modules[index].1) and placed.shift == rules.shift_of(modules, index)
  }
}

spec fn is_in_order(layout: [Placed], size: Int) -> Bool {
  every index, placed in layout {
    placed.end() <= size and every earlier in 0..index { layout[earlier].end() <= placed.start() }
  }
}

// Also returns the image's size.
fn lay_out(modules: [(Text, Module)], max_image_size: MemorySize) -> (List<Placed>, MemorySize)
    fails BadLink {
  claim if succeeds {
    header_size <= result.1 <= max_image_size
      and result.0.size == modules.size
      and result.1 == rules.image_size(modules)
      and is_in_order(result.0, result.1)
      and is_layout_of(result.0, modules)
  }

  if max_image_size < header_size { fail :too_large(max_image_size) }
  var layout = List<Placed>(), end = header_size
  for index, (name, module) in modules {
    invariant layout.size == index and is_in_order(layout, end) and is_layout_of(layout, modules)
    invariant end
      == if index == 0 {
        36
      } else {
        modules[index - 1].1.end + rules.shift_of(modules, index - 1)
      }

    start = if index == 0 { end } else { (end + min_gap).round_up(4) }
    shift = start - header_size
    end = module.end + shift
    if end > max_image_size { fail :too_large(max_image_size) }
    layout.push(Placed { name, module, shift })
  }

  (layout, end)
}

fn find_exports(layout: [Placed]) -> Exports fails BadLink {
  claim if succeeds {
    every placed in layout { rules.has_exports_of(result, placed.module, placed.shift) }
  }

  claim if succeeds {
    every name, _ in result {
      any placed in layout { placed.module.exports.has(name) }
    }
  }

  var exports = Exports(), exporters = Map<Text, Str>()
  for index, placed in layout {
    invariant every name, _ in exports {
      exporters.has(name) and any each in layout { each.module.exports.has(name) }
    }

    invariant every done in 0..index {
      rules.has_exports_of(exports, layout[done].module, layout[done].shift)
    }

    for label in placed.module.exports {
      invariant every name, _ in exports {
        exporters.has(name) and any each in layout { each.module.exports.has(name) }
      }

      invariant every done in 0..index {
        rules.has_exports_of(exports, layout[done].module, layout[done].shift)
      }

      invariant every name in placed.module.exports {
        _rest.has(name)
          or (exports.get(name) is some(value)
            and value == rules.final_value(placed.module.labels[name], placed.shift))
      }

      if exporters.get(label) is some(first) { fail :exported_twice(label, first, placed.name) }
      exporters[label] = placed.name
      exports[label] = placed.moved(placed.module.labels[label])
    }
  }

  exports
}

fn check_imports(layout: [Placed], exports: Exports) fails BadLink {
  for placed in layout {
    for label in placed.module.imports {
      if not exports.has(label) { fail :import_not_exported(label, placed.name) }
    }
  }
}

fn make_header(layout: [Placed], entry: Str?, exports: Exports) -> List<u8> fails BadLink {
  claim if succeeds { result.size == header_size }
  claim if succeeds and entry is some(name) { exports.get(name) == result.load_le32(0) }
  claim if succeeds {
    every placed in layout {
      rules.has_targets_of(result, placed.module, placed.shift, exports, entry is not none)
    }
  }

  var bytes = List.filled(header_size, u8(0))
  bytes.store_le32(entry_address, find_entry(layout, entry, exports))
  for line in 0..line_count {
    bytes.store_le32(vector_address(line), find_handler(layout, line, exports))
  }

  bytes
}

fn find_entry(layout: [Placed], entry: Str?, exports: Exports) -> u32 fails BadLink {
  claim if succeeds and entry is none {
    every placed in layout { placed.agrees(placed.module.entry, result, exports) }
  }

  if entry is some(label) {
    return exports.get(label) else fail :entry_not_exported(label)
  }

  match layout.filter_map(placed => (placed, try placed.module.entry)) {
    [] => first_instruction(layout) else fail :nothing_to_start_at
    [(placed, value)] => placed.evaluate(value, exports)
    [(first, _), (second, _), ..] => fail :two_entries(first.name, second.name)
  }
}

fn first_instruction(layout: [Placed]) -> u32? {
  for placed in layout {
    if placed.module.first_instruction is some(first) { return placed.moved(first) }
  }

  none
}

// Returns 0 if the line has no handler.
fn find_handler(layout: [Placed], line: Line, exports: Exports) -> u32 fails BadLink {
  claim if succeeds {
    every placed in layout {
      placed.agrees(placed.module.handlers.get(line), result, exports)
    }
  }

  match layout.filter_map(placed => (placed, try placed.module.handlers.get(line))) {
    [] => 0
    [(placed, value)] => placed.evaluate(value, exports)
    [(first, _), (second, _), ..] => fail :two_handlers(line, first.name, second.name)
  }
}

spec fn Placed.agrees(self, wanted: Value?, target: u32, exports: Exports) -> Bool {
  wanted is not some(value) or rules.resolved(value, @module, @shift, exports) == Int(target)
}

fn make_image(
  take header: List<u8>,
  layout: [Placed],
  size: MemorySize,
  exports: Exports,
) -> List<u8> fails BadLink {
  proved require header.size == header_size <= size and is_in_order(layout, size)

  claim if succeeds {
    result.size == size and every placed in layout {
      rules.holds_module(result, placed.module, placed.shift, exports)
    }
  }

  claim if succeeds {
    result[..header_size] == header and is_otherwise_zero(result, layout)
  }

  var image = header
  image.grow_to(size, 0)
  for placed in layout { placed.write(edit image, exports) }
  image
}

spec fn is_otherwise_zero(image: [u8], layout: [Placed]) -> Bool {
  every address in header_size..image.size {
    image[address] == 0
      or any placed in layout { rules.has_code_at(placed.module, placed.shift, address) }
  }
}

fn find_spans(layout: [Placed]) -> List<Span> {
  claim every span in result { span.module < layout.size }

  var spans = List<Span>()
  for module, placed in layout {
    for piece in placed.module.pieces {
      start = piece.address + placed.shift
      spans.push(Span { start, end: piece.end() + placed.shift, module, line: piece.line })
    }
  }

  spans
}

fn Placed.moved(self, target: Target) -> u32 {
  require target.address <= @module.end

  claim result == rules.final_value(target, @shift)

  Target { ..target, address: target.address + u32(@shift) }.bits()
}

// A module's own label hides another module's export of the same name.
fn Placed.label_value(self, name: Str, exports: Exports) -> u32? {
  if @module.labels.get(name) is some(own) { @moved(own) } else { exports.get(name) }
}

fn Placed.evaluate(self, value: Value, exports: Exports) -> u32 fails BadLink {
  claim if succeeds {
    rules.resolved(value, @module, @shift, exports) == Int(result)
  }

  value.evaluate(name => @label_value(name, exports))
    else fail :import_not_exported(value.subject(), @name)
}

fn Placed.write(self, edit image: List<u8>, exports: Exports) fails BadLink {
  require @module.end + @shift <= image.size

  claim image.size == old image.size
  claim if succeeds { rules.holds_module(image, @module, @shift, exports) }
  claim if succeeds { @changed_only_its_code(old image, image) }

  spec var written = 0
  for index, piece in @module.pieces {
    invariant written == if index == 0 { 0 } else { @module.pieces[index - 1].end() }
    invariant every done in 0..index { @module.pieces[done].end() <= written }

    // The pieces that are done stay as they were linked, since each later one lies above them.
    invariant every done in 0..index { @holds_piece(image, @module.pieces[done], exports) }

    spec written = piece.end()
    :code(code) = piece.contents else continue
    image[piece.address + @shift..piece.end() + @shift].copy_from(
      @final_bytes(piece, code, exports)
    )
  }
}

spec fn Placed.bytes_of(self, image: [u8], piece: Piece) -> [u8] {
  image.slice(piece.address + @shift, piece.end() + @shift) else []
}

spec fn Placed.holds_piece(self, image: [u8], piece: Piece, exports: Exports) -> Bool {
  rules.is_linked_as(piece, @bytes_of(image, piece), @module, @shift, exports)
}

spec fn Placed.changed_only_its_code(self, before: [u8], after: [u8]) -> Bool {
  after.size == before.size and every address in 0..after.size {
    after[address] == before[address]
      or (address >= @start() and rules.has_code_at(@module, @shift, address))
  }
}

fn Placed.final_bytes(self, piece: Piece, code: Code, exports: Exports) -> List<u8> fails BadLink {
  proved require piece.contents == :code(code) and piece.address <= @module.end

  claim if succeeds {
    result.size == code.bytes.size and rules.is_linked_as(piece, result, @module, @shift, exports)
  }

  hole = code.hole else return code.bytes
  (copy code).filled(
    @evaluate(hole.value, exports),
    piece.address + @shift,
  ) catch Mistake(mistake) {
    if mistake is :branch_too_far { fail :out_of_reach(hole.value.subject(), @name, piece.line) }
    fail :does_not_fit(hole.value.subject(), @name, piece.line)
  }
}
