// Keeps runs of decoded instructions, so that a loop is only decoded once.
import ../core/isa { Target }
import ../core/memory { Memory }
import ../core/op { Op }
import ./decoder { decode, only_its_bytes_matter }

// These only trade memory for speed. A full cache is emptied, and fills again.
const max_block_size = 32
const max_ops = 1 << 20
pub const recent_size = 1024

// The instructions from a target on, as a range of the cache's ops. The target includes its set,
// since the same bytes mean different things to the two decoders.
pub data Block { target: u32, first: u32, end: u32 } where first < end

pub type BlockCache {
  pub readonly ops: List<Op>,
  blocks: Map<u32, Block>,
  recent: [Block?; recent_size],  // A shortcut into `blocks`, by the low bits of the address.
}
  claim @ops.size < max_ops + max_block_size
  claim every target, block in @blocks { block.target == target and block.end <= @ops.size }
  claim every slot, shortcut in @recent {
    if shortcut is some(block) {
      @blocks.get(block.target) == block and slot == block.target % recent_size
    }
  }

// Where instruction number `index` is, if `ops` follow each other from `start`.
pub spec fn place_of(start: Target, ops: [Op], index: Int) -> Target {
  if 0 < index <= ops.size {
    Target { isa: start.isa, address: ops[index - 1].next }
  } else {
    start
  }
}

// The bytes at `at` decode to `op` now, and a store to any of them would be noticed.
pub spec fn is_current(memory: Memory, at: Target, op: Op) -> Bool {
  decode(memory.bytes, at) returns op
    and every address in at.address..op.next { memory.is_marked(address) }
}

pub spec fn are_current(memory: Memory, start: Target, ops: [Op]) -> Bool {
  every index, op in ops { is_current(memory, place_of(start, ops, index), op) }
}

// No block is stale, unless memory has noticed a store that will empty the cache.
pub spec fn BlockCache.agrees_with(self, memory: Memory) -> Bool {
  (every op in @ops { op.next <= memory.bytes.size })
    and (memory.has_code_changed or every target, block in @blocks {
      are_current(memory, Target.from_bits(target), @ops[block.first..block.end])
    })
}

pub proof fn code_stays_current(before: Memory, after: Memory, start: Target, ops: [Op]) {
  require after.keeps_code_of(before), not after.has_code_changed, are_current(before, start, ops)

  claim are_current(after, start, ops)

  prove every index, op in ops { is_current(after, place_of(start, ops, index), op) } by {
    only_its_bytes_matter(before.bytes, after.bytes, place_of(start, ops, index), op)
  }
}

pub proof fn cache_survives_stores(cache: BlockCache, before: Memory, after: Memory) {
  about cache.agrees_with(before), after.keeps_code_of(before)

  require cache.agrees_with(before), after.keeps_code_of(before)

  claim cache.agrees_with(after)

  if not after.has_code_changed {
    prove every target, block in cache.blocks {
      are_current(after, Target.from_bits(target), cache.ops[block.first..block.end])
    } by {
      code_stays_current(before, after, Target.from_bits(target), cache.ops[block.first..block.end])
    }
  }
}

// What `fetch` returns: some instructions that are the ones in memory at `at` now.
pub spec fn BlockCache.has_ready(self, memory: Memory, at: Target, block: Block) -> Bool {
  not memory.has_code_changed
    and block.end <= @ops.size
    and are_current(memory, at, @ops[block.first..block.end])
}

pub fn BlockCache.new() -> BlockCache {
  claim every memory: Memory { result.agrees_with(memory) }

  BlockCache { ops: [], blocks: Map(), recent: [none; recent_size] }
}

// Returns at least one instruction, or fails if the first can't be decoded.
pub inline fn BlockCache.fetch(edit self, edit memory: Memory, at: Target) -> Block {
  proved require @agrees_with(memory)

  claim @agrees_with(memory) and memory.bytes == old memory.bytes
  claim if succeeds { @has_ready(memory, at, result) }
  claim if fails problem { decode(memory.bytes, at) fails problem }

  if not memory.has_code_changed
      and @recent[at.address % recent_size] is some(block)
      and block.target == at.bits() {
    return block
  }

  @fetch_slowly(edit memory, at)
}

fn BlockCache.fetch_slowly(edit self, edit memory: Memory, at: Target) -> Block {
  proved require @agrees_with(memory)

  claim @agrees_with(memory) and memory.bytes == old memory.bytes
  claim if succeeds { @has_ready(memory, at, result) }
  claim if fails problem { decode(memory.bytes, at) fails problem }

  if memory.has_code_changed or @ops.size >= max_ops { @clear(edit memory) }
  block = @blocks.get(at.bits()) else @decode_block(edit memory, at)
  @recent[at.address % recent_size] = block
  block
}

fn BlockCache.decode_block(edit self, edit memory: Memory, at: Target) -> Block {
  require @ops.size < max_ops
  proved require @agrees_with(memory), not memory.has_code_changed, not @blocks.has(at.bits())

  claim @agrees_with(memory) and memory.bytes == old memory.bytes and not memory.has_code_changed
  claim if succeeds { @blocks.get(at.bits()) == result }
  claim if fails problem { decode(memory.bytes, at) fails problem }

  first = @ops.size
  var op = decode(memory.bytes, at)
  @ops.push(op)
  while op.may_go_onward() and @ops.size - first < max_block_size {
    invariant @ops[@ops.size - 1] == op and op.next <= memory.bytes.size
    invariant every index, each in @ops[first..] {
      decode(memory.bytes, place_of(at, @ops[first..], index)) returns each
        and at.address < each.next <= op.next
    }

    // This is no fault unless the program gets there, and then it starts a block of its own.
    op = decode(memory.bytes, Target { isa: at.isa, address: op.next }) catch _ { break }
    @ops.push(op)
  }

  spec unmarked = memory
  memory.mark_code(at.address, op.next)
  proof cache_survives_stores(old self, unmarked, memory)
  block = Block { target: at.bits(), first: u32(first), end: u32(@ops.size) }
  @blocks[block.target] = block
  block
}

// This takes time in proportion to what was decoded, and not to the size of memory.
fn BlockCache.clear(edit self, edit memory: Memory) {
  proved require @agrees_with(memory)

  claim @ops.is_empty() and @blocks.is_empty()
  claim memory.bytes == old memory.bytes and not memory.has_code_changed

  for target, block in @blocks {
    invariant every slot, shortcut in @recent {
      if shortcut is some(left) { _rest.has(left.target) and slot == left.target % recent_size }
    }

    address = Target.from_bits(target).address
    @recent[address % recent_size] = none
    memory.unmark_code(address, @ops[block.end - 1].next)
  }

  @blocks.clear()
  @ops.clear()
  memory.has_code_changed = false
}
