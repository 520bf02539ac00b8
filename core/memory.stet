// The memory that holds both sets' code and data. It's little-endian, and data needn't be aligned.
import ./fault { Problem }

// Even the address just after the last instruction has to leave a branch target's top bit free.
pub const max_memory_size = 0x7fff_ffff

pub type MemorySize = Int where 0 <= it <= max_memory_size

pub type Memory {
  pub readonly bytes: List<u8>,
  code_marks: List<u8>,  // A bit for each byte that has been decoded, and some to spare.
  pub has_code_changed: Bool = false,  // Set by a store to a marked byte.
} where bytes.size <= max_memory_size and code_marks.size == bytes.size / 8 + 2

pub fn Memory.new(size: MemorySize) -> Memory {
  Memory { bytes: List.filled(size, u8(0)), code_marks: List.filled(size / 8 + 2, u8(0)) }
}

pub fn Memory.load8(self, address: u32) -> u8 {
  @bytes.get(address) else fail Problem.outside_memory(address)
}

pub fn Memory.load32(self, address: u32) -> u32 {
  @bytes.le32(address) else fail Problem.outside_memory(address)
}

pub spec fn Memory.without_marks(self) -> Memory {
  Memory { bytes: @bytes, code_marks: repeated_byte(0, @code_marks.size) }
}

pub spec fn Memory.is_marked(self, address: Int) -> Bool {
  0 <= address < @bytes.size and has_bit(@code_marks[address / 8], address % 8)
}

// What any number of stores leave true: a marked byte can't change unnoticed.
pub spec fn Memory.keeps_code_of(self, before: Memory) -> Bool {
  @bytes.size == before.bytes.size
    and (@has_code_changed
      or not before.has_code_changed and every address in 0..@bytes.size {
        not before.is_marked(address)
          or (@is_marked(address) and @bytes[address] == before.bytes[address])
      })
}

pub inline fn Memory.store(edit self, address: u32, contents: [u8]) {
  claim never panics
  claim terminates
  claim fails == (address + contents.size > old @bytes.size)
  claim if fails problem {
    problem == :outside_memory(address) and identical(self, old self)
  }

  claim if succeeds {
    @bytes == (old @bytes)[..address] + contents + (old @bytes)[address + contents.size..]
  }

  claim @keeps_code_of(old self)

  end = Int(address) + contents.size
  if end > @bytes.size { fail Problem.outside_memory(address) }
  @bytes[address..end].copy_from(contents)
  for offset in 0..contents.size by 8 {
    invariant @has_code_changed
      or every at in Int(address)..min(offset + address, end) { not @is_marked(at) }

    if @has_code(offset + address, min(8, contents.size - offset)) { @has_code_changed = true }
  }
}

inline fn Memory.has_code(self, address: Size, size: Size) -> Bool {
  require size <= 8, address + size <= @bytes.size

  claim result or every at in address..address + size { not @is_marked(at) }

  marks = Int(@code_marks.load_le16(address / 8)) >> (address % 8)
  (marks & ((1 << size) - 1)) != 0
}

pub fn Memory.mark_code(edit self, start: u32, end: u32) {
  require end <= @bytes.size

  claim every at in 0..@bytes.size {
    @is_marked(at) == ((old self).is_marked(at) or start <= at < end)
  }

  for address in start..end { @code_marks[address / 8] |= u8(1) << (address % 8) }
}

pub fn Memory.unmark_code(edit self, start: u32, end: u32) {
  require end <= @bytes.size

  for address in start..end { @code_marks[address / 8] &= ~(u8(1) << (address % 8)) }
}

test "an access has to fit in memory whole" {
  var memory = Memory.new(6)
  memory.store(2, [1, 2, 3, 4])
  expect memory.store(3, [9, 9, 9, 9]) fails :outside_memory(3)
  expect memory.load32(2) == 0x0403_0201 and memory.load8(5) == 4
  expect memory.load32(0xffff_ffff) fails :outside_memory(0xffff_ffff)
  expect memory.load8(6) fails :outside_memory(6)
}
