// Keeps runs of decoded instructions, so that a loop is only decoded once.
import ../core/isa { Target }
import ../core/memory { Memory }
import ../core/op { Op }
import ./decoder { decode }

// These only trade memory for speed. A full cache is emptied, and fills again.
const max_block_size = 32
const max_ops = 1 << 20
pub const recent_size = 1024

// The instructions from a target on, as a range of the cache's ops. The target includes its set,
// since the same bytes mean different things to the two decoders.
pub data Block { target: u32, first: u32, end: u32 }

pub type BlockCache {
  pub readonly ops: List<Op>,
  blocks: Map<u32, Block>,
  recent: [Block?; recent_size],  // A shortcut into `blocks`, by the low bits of the address.
}

pub fn BlockCache.new() -> BlockCache {
  BlockCache { ops: [], blocks: Map(), recent: [none; recent_size] }
}

// Returns at least one instruction, or fails if the first can't be decoded.
pub inline fn BlockCache.fetch(edit self, edit memory: Memory, at: Target) -> Block {
  if not memory.has_code_changed
      and @recent[at.address % recent_size] is some(block)
      and block.target == at.bits() {
    return block
  }

  @fetch_slowly(edit memory, at)
}

fn BlockCache.fetch_slowly(edit self, edit memory: Memory, at: Target) -> Block {
  if memory.has_code_changed or @ops.size >= max_ops { @clear(edit memory) }
  block = @blocks.get(at.bits()) else @decode_block(edit memory, at)
  @recent[at.address % recent_size] = block
  block
}

fn BlockCache.decode_block(edit self, edit memory: Memory, at: Target) -> Block {
  first = @ops.size
  var op = decode(memory.bytes, at)
  @ops.push(op)
  while op.may_go_onward() and @ops.size - first < max_block_size {
    // This is no fault unless the program gets there, and then it starts a block of its own.
    op = decode(memory.bytes, Target { isa: at.isa, address: op.next }) catch _ { break }
    @ops.push(op)
  }

  memory.mark_code(at.address, op.next)
  block = Block { target: at.bits(), first: u32(first), end: u32(@ops.size) }
  @blocks[block.target] = block
  block
}

// This takes time in proportion to what was decoded, and not to the size of memory.
fn BlockCache.clear(edit self, edit memory: Memory) {
  for target, block in @blocks {
    address = Target.from_bits(target).address
    @recent[address % recent_size] = none
    memory.unmark_code(address, @ops[block.end - 1].next)
  }

  @blocks.clear()
  @ops.clear()
  memory.has_code_changed = false
}
