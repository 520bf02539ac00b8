// Reads one instruction, by the decoder that a target selects.
import ../core/fault { Problem }
import ../core/isa { Target }
import ../core/memory { max_memory_size }
import ../core/op { Op }
import ./byte_set
import ./word_set

pub fn decode(memory: [u8], at: Target) -> Op fails Problem {
  require memory.size <= max_memory_size

  claim never panics
  claim if succeeds {
    result.stays_in_view(at.isa) and at.address < result.next <= memory.size
  }

  match at.isa {
    :byte => byte_set.decode(memory, at.address)
    :word => word_set.decode(memory, at.address)
  }
}

// An instruction depends on its own bytes and no others.
pub proof fn only_its_bytes_matter(before: [u8], after: [u8], at: Target, op: Op) {
  require after.size == before.size <= max_memory_size, decode(before, at) returns op
  require every address in at.address..op.next { after[address] == before[address] }

  claim decode(after, at) returns op
}
