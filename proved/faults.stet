// Code only faults when ISA.md says that it does.
import ../core/cpu { Cpu }
import ../core/fault { Problem }
import ../core/op { Op }
import ../sets/decoder { decode }

spec fn is_word_opcode(opcode: u32) -> Bool {
  opcode is 0x10..=0x16 | 0x20..=0x25 | 0x30..=0x33 | 0x38..=0x3a | 0x3c..=0x3f | 0x80..=0x8f
    or (opcode is 0x40..=0x7f and opcode % 16 <= 0xa)
}

// The byte decoder says the same in its own claims. Here it doesn't slow the run loop's proofs.
pub fn word_code_is_only_refused_with_cause(state: Cpu) {
  require state.pc.isa is :word

  claim succeeds
    == (state.pc.address % 4 == 0
      and state.memory.bytes.le32(state.pc.address) is some(word)
      and is_word_opcode(word >> 24))

  _ = decode(state.memory.bytes, state.pc)
}

spec fn problem_with(state: Cpu, op: Op) -> Problem? {
  if op.action is :exit_interrupt and state.interrupts.frames.is_empty() {
    return :not_in_interrupt
  }

  sp = state.registers.get(:sp)
  (address, size) = match op.action {
    :load | :store => (state.registers.get(op.left) +% op.constant, 4)
    :load_byte | :load_lane | :store_lane => (state.registers.get(op.left) +% op.constant, 1)
    :push | :call => (sp -% 4, 4)
    :pop | :return_from_call => (sp, 4)
    else => return none
  }

  if op.action is :push | :call
      and state.host_call?.stack is some(stack)
      and not (stack.has(address) and stack.has(address + 3)) {
    return :outside_stack(address)
  }

  if address + size > state.memory.bytes.size { :outside_memory(address) } else { none }
}

// The other rules excuse an instruction that faults, so this one says when it may.
pub fn an_instruction_only_faults_with_cause(edit state: Cpu, op: Op) {
  spec expected = problem_with(old state, op)

  claim if fails problem { expected == problem } else { expected is none }

  _ = state.execute(op)
}
