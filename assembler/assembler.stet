// Assembles a source that mixes both instruction sets into an image or a module. Each job below is
// one pass over the source. The tests judge the linker by `assemble`, so that mustn't be built on
// modules or on the linker.
import ../core/header { entry_address, header_size }
import ../core/isa { Target }
import ../core/memory { MemorySize, max_memory_size }
import ./hole { Code, Hole, Value }
import ./mistake { BadSource, Mistake }
import ./module { Module, Piece }
import ./reader { HeaderAddress, Job, Outline, Place, read }

type Labels = Map<Text, Target>

// No size depends on a label, so one pass finds the labels and a second one uses them.
pub fn assemble(source: Str, max_image_size: MemorySize = max_memory_size) -> List<u8>
    fails BadSource {
  make_image(source, max_image_size, find_labels(source, max_image_size))
}

// ---- Finding an image's labels ----

// This also reports every mistake that doesn't have to wait for a later label.
fn find_labels(source: Str, max_image_size: MemorySize) -> Labels fails BadSource {
  (finder, whole) = read(source, max_image_size, LabelFinder {})
  if whole.entry is none and whole.first_instruction is none {
    fail BadSource { line: whole.line, mistake: :no_entry }
  }

  for (line, name) in finder.exports {
    if not whole.labels.has(name) { fail BadSource { line, mistake: :export_not_defined(name) } }
  }

  whole.labels
}

type LabelFinder { exports: List<(Int, Text)> = [] }

LabelFinder is Job {
  fn note_export(edit self, line: Int, name: Str) { @exports.push((line, name)) }

  fn note_import(edit self, _line: Int, name: Str) fails Mistake {
    fail :import_outside_module(name)
  }

  // The bytes are thrown away, but a value that's known already has to fit.
  fn fill(edit self, so_far: Outline, take code: Code) -> Code fails Mistake {
    hole = code.hole else return code
    number = known_value(hole.value, so_far.labels) else return code
    Code { bytes: code.filled(number, so_far.end) }
  }
}

fn known_value(value: Value, labels: Labels) -> u32? {
  value.evaluate(name => labels.get(name)?.bits())
}

// ---- Making an image ----

fn make_image(source: Str, max_image_size: MemorySize, take labels: Labels) -> List<u8>
    fails BadSource {
  (maker, whole) = read(source, max_image_size, ImageMaker { labels })
  var image = take maker.image
  image.grow_to(whole.end, 0)  // The source may end with a `.space`.
  if whole.entry is none and whole.first_instruction is some(first) {
    image.store_le32(entry_address, first.bits())
  }

  image
}

type ImageMaker { labels: Labels, image: List<u8> = List.filled(header_size, u8(0)) }
  where header_size <= image.size

ImageMaker is Job {
  fn set_header(edit self, _line: Int, address: HeaderAddress, value: Value) fails Mistake {
    @image.store_le32(address, @evaluate(value))
  }

  fn fill(edit self, so_far: Outline, take code: Code) -> Code fails Mistake {
    hole = code.hole else return code
    number = @evaluate(hole.value)
    Code { bytes: code.filled(number, so_far.end) }
  }

  fn put_code(edit self, at: Place, take code: Code) { @put_bytes(at, code.bytes) }

  fn put_bytes(edit self, at: Place, bytes: [u8]) {
    @image.grow_to(at.address, 0)  // This is any `.space` or alignment before them.
    @image.extend(bytes)
  }

  spec fn is_below(self, end: Int) -> Bool { @image.size <= end }
}

fn ImageMaker.evaluate(self, value: Value) -> u32 fails Mistake {
  known_value(value, @labels) else fail :unknown_label(value.subject())
}

// ---- Making a module ----

// A module's labels are left for the linker, so one pass is enough.
pub fn assemble_module(source: Str, max_image_size: MemorySize = max_memory_size) -> Module
    fails BadSource {
  (maker, whole) = read(source, max_image_size, ModuleMaker {})
  maker.check_names(whole.labels)
  ModuleMaker { pieces, exports, imports, .. } = take maker
  Outline { end, labels, entry, handlers, first_instruction, .. } = take whole

  // allow(slow-guard): It's one quick pass over what has just been assembled.
  Module { end, pieces, labels, exports, imports, entry, handlers, first_instruction }
}

type ModuleMaker {
  pieces: List<Piece> = [],
  exports: Set<Text> = Set(),
  imports: Set<Text> = Set(),
  mentions: List<Mention> = [],
}
  claim every name in @exports {
    any mention in @mentions { mention.role is :exported and mention.name == name }
  }

// A name that can't be checked until the whole source has been read.
data Mention { line: Int, name: Text, role: Role }
type Role = exported | imported | used

ModuleMaker is Job {
  fn note_export(edit self, line: Int, name: Str) {
    @mentions.push(Mention { line, name, role: :exported })
    @exports.add(name)
  }

  fn note_import(edit self, line: Int, name: Str) fails Mistake {
    @mentions.push(Mention { line, name, role: :imported })
    @imports.add(name)
  }

  fn set_header(edit self, line: Int, _address: HeaderAddress, value: Value) fails Mistake {
    @note_use(line, value)
  }

  // A word branch holds a distance, so even one to a number has to wait for the linker.
  fn fill(edit self, so_far: Outline, take code: Code) -> Code fails Mistake {
    some(Hole { slot, value: :number(number), .. }) = code.hole else return code
    if slot is :word_branch { code } else { Code { bytes: code.filled(number, so_far.end) } }
  }

  fn put_code(edit self, at: Place, take code: Code) {
    if code.hole is some(hole) { @note_use(at.line, hole.value) }
    @pieces.push(Piece { line: at.line, address: at.address, contents: :code(code) })
  }

  fn put_bytes(edit self, at: Place, bytes: [u8]) { @put_code(at, Code { bytes }) }

  fn put_space(edit self, at: Place, size: MemorySize) {
    @pieces.push(Piece { line: at.line, address: at.address, contents: :space(size) })
  }

  spec fn is_below(self, end: Int) -> Bool {
    (every piece in @pieces { header_size <= piece.address and piece.end() <= end })
      and every index in 1..@pieces.size { @pieces[index - 1].end() <= @pieces[index].address }
  }
}

fn ModuleMaker.note_use(edit self, line: Int, value: Value) {
  if value is :label(name, _) { @mentions.push(Mention { line, name, role: :used }) }
}

fn ModuleMaker.check_names(self, labels: Labels) fails BadSource {
  claim if succeeds {
    every name in @exports { labels.has(name) }
  }

  for Mention { line, name, role } in @mentions {
    is_defined = labels.has(name)
    match role {
      :exported => if not is_defined { fail BadSource { line, mistake: :export_not_defined(name) } }
      :imported => if is_defined { fail BadSource { line, mistake: :import_is_defined(name) } }
      :used => if not is_defined and not @imports.has(name) {
        fail BadSource { line, mistake: :unknown_label(name) }
      }
    }
  }
}
