// An assembled source that's still to be linked.
import bytes { Bytes }
import ../core/header { Line, header_size }
import ../core/isa { Target }
import ../core/memory { MemorySize }
import ./hole { Code, Value }

// A `.space` takes no memory until it's linked.
pub type Contents = code(Code) | space(MemorySize)

pub fn Contents.size(self) -> Size {
  match self {
    :code(code) => code.bytes.size
    :space(size) => size
  }
}

// Something that a source line placed.
pub data Piece { line: Int, address: MemorySize, contents: Contents }

pub fn Piece.end(self) -> Int { @address + @contents.size() }

// Its addresses are those that it would have if it were linked alone, so they run from the header
// to `end`. What no piece covers is alignment. A plain address is held as a target in byte code,
// which has the same bits.
pub type Module {
  internal end: MemorySize,
  internal pieces: List<Piece>,
  internal labels: Map<Text, Target>,
  internal exports: Set<Text>,
  internal imports: Set<Text>,
  internal entry: Value?,
  internal handlers: Map<Line, Value>,
  internal first_instruction: Target?,
}
  where header_size <= end
    and (every piece in pieces { header_size <= piece.address and piece.end() <= end })
    and (every index in 1..pieces.size { pieces[index - 1].end() <= pieces[index].address })
    and (every _, label in labels { header_size <= label.address <= end })
    and (every name in exports { labels.has(name) })
    and (first_instruction is not some(first) or header_size <= first.address <= end)

// A reader tests every `where`, so the linker can rely on them whoever made the bytes.
Module is Bytes

pub data BadModule {}

pub BadModule is Shown {
  fn text(self) -> Text { "the bytes aren't exactly one whole module" }
}

pub fn Module.to_bytes(self) -> List<u8> {
  claim never panics
  claim terminates

  bytes.encode(self)
}

pub fn Module.from_bytes(saved: [u8]) -> Module fails BadModule {
  claim never panics
  claim terminates

  bytes.try_decode<Module>(saved) else fail BadModule {}
}
