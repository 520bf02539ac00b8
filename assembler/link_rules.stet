// What a link has to produce, in ISA.md's terms. This file is only here for the linker's claims.
import ../core/isa { Target }
import ./hole { Value }
import ./module { Module, Piece }

// How much later than 36 the module at `index` starts.
pub spec fn shift_of(modules: [(Text, Module)], index: Int) -> Int {
  claim result >= 0 and result % 4 == 0  // So word code stays aligned.

  if index <= 0 or index > modules.size { return 0 }
  previous_end = modules[index - 1].1.end + shift_of(modules, index - 1)
  (previous_end + 4 + 3) / 4 * 4 - 36
}

pub spec fn image_size(modules: [(Text, Module)]) -> Int {
  (_, last) = modules.last() else return 36
  last.end + shift_of(modules, modules.size - 1)
}

pub spec fn final_value(label: Target, shift: Int) -> Int {
  label.address + shift + if label.isa is :word { 0x8000_0000 } else { 0 }
}

pub spec fn has_exports_of(exports: Map<Text, u32>, module: Module, shift: Int) -> Bool {
  every name in module.exports {
    exports.get(name) is some(value)
      and module.labels.get(name) is some(label)
      and value == final_value(label, shift)
  }
}

pub spec fn resolved(value: Value, module: Module, shift: Int, exports: Map<Text, u32>) -> Int? {
  match value {
    :number(number) => Int(number)
    :label(name, is_negated) => {
      bits = if module.labels.get(name) is some(own) {
        final_value(own, shift)
      } else {
        Int(try exports.get(name))
      }

      if is_negated and bits > 0 { 0x1_0000_0000 - bits } else { bits }
    }
  }
}

pub spec fn is_linked_as(
  piece: Piece,
  bytes: [u8],
  module: Module,
  shift: Int,
  exports: Map<Text, u32>,
) -> Bool {
  opaque

  :code(code) = piece.contents else return true  // `has_code_at` covers a `.space`.
  hole = code.hole else return bytes == code.bytes
  resolved(hole.value, module, shift, exports) is some(value)
    and code.is_filled_as(bytes, value, piece.address + shift)
}

// Each of the module's instructions and data is in its place, with its final value.
pub spec fn holds_module(image: [u8], module: Module, shift: Int, exports: Map<Text, u32>) -> Bool {
  opaque

  shift >= 0 and module.end + shift <= image.size and every piece in module.pieces {
    is_linked_as(piece, image[piece.address + shift..piece.end() + shift], module, shift, exports)
  }
}

// The header has the module's handlers, and its `.entry` unless the host named one.
pub spec fn has_targets_of(
  header: [u8],
  module: Module,
  shift: Int,
  exports: Map<Text, u32>,
  is_entry_named: Bool,
) -> Bool {
  header.size == 36
    and (is_entry_named
      or module.entry is not some(entry)
      or resolved(entry, module, shift, exports) == Int(header.load_le32(0)))
    and every line, handler in module.handlers {
      resolved(handler, module, shift, exports) == Int(header.load_le32(4 + 4 * line))
    }
}

// Past the header, every other byte has to be zero.
pub spec fn has_code_at(module: Module, shift: Int, address: Int) -> Bool {
  any piece in module.pieces {
    piece.contents is :code(_) and piece.address + shift <= address < piece.end() + shift
  }
}
