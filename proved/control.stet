// Branches and interrupts arrive in the right set, and returns and exits resume in the right one.
import ../core/cpu { Cpu, Flow }
import ../core/header { Line }
import ../core/isa { Target }
import ../core/op { Op }
import ../core/registers { ByteRegister }
import ../sets/decoder { decode }
import ../sets/word_set
import ./terms { operand }

// ISA.md's reading of a target: bit 31 is the set, and the rest is the address.
spec fn is_at(pc: Target, target: Int) -> Bool {
  target == pc.address + Int(pc.isa is :word) * 0x8000_0000
}

fn top_of_stack(state: Cpu) -> u32? { state.memory.bytes.le32(state.registers.get(:sp)) }

// The target that ISA.md gives the bytes at pc, if they're a jump or a call.
spec fn written_target(state: Cpu) -> Int? {
  (memory, address) = (state.memory.bytes, state.pc.address)
  match state.pc.isa {
    :byte => match try memory.get(address) {
      0x04 | 0x40..=0x4e => try memory.le32(address + 1)
      0x20..=0x2f => state.registers.get(ByteRegister.all[memory[address] % 8].register)
      else => none
    }
    :word => {
      word = try memory.le32(address)
      distance = word % 0x40_0000 - (word & 0x40_0000)
      match word >> 24 {
        0x22 | 0x23 => state.registers.get(word_set.view[(word >> 20) % 16])
        0x80..=0x8f => (0x8000_0000 + address + distance) % 0x8000_0000 + (word & 0x80_0000) * 0x100
        else => none
      }
    }
  }
}

// The decoders find every jump and call, and nothing else, and give each its target.
pub proof fn a_branch_is_decoded_with_its_target(state: Cpu, op: Op) {
  require decode(state.memory.bytes, state.pc) returns op

  claim written_target(state)
      == if op.action is :jump | :call { some(Int(operand(state, op))) } else { none } by {
    cases state.pc.isa  // Taking the decoders one at a time spares the prover its longer search.
  }
}

// A call, or a jump that's taken, arrives at that target. A return goes to the one that it pops,
// which may be the host's. Apart from an exit and a halt, all else goes on to the next instruction,
// in the same set.
pub fn control_arrives_at_its_target(edit state: Cpu, op: Op) -> Flow {
  spec before = old state
  spec is_to_host = op.action is :return_from_call
    and before.host_call?.return_at == before.registers.get(:sp)
    and top_of_stack(before) == 0xffff_ffff

  claim is_to_host == (succeeds and result is :returned)
  claim if is_to_host { state.tally == before.tally }
  claim if succeeds and not is_to_host {
    match op.action {
      :call => is_at(state.pc, operand(before, op))
      :jump if before.flags.meet(op.condition, before.pc.isa) =>
        is_at(state.pc, operand(before, op))
      :return_from_call => top_of_stack(before) is some(target) and is_at(state.pc, target)
      :exit_interrupt => before.interrupts.frames.last()?.resume == state.pc
      :halt => state.pc == before.pc
      else => state.pc == Target { isa: before.pc.isa, address: op.next }
    }
  }

  state.execute(op)
}

// `callee` is any state at all, in either set, whose stack has the pushed word on top. The
// call is decoded from the caller's memory, and its size is the one that ISA.md gives.
pub fn a_return_resumes_just_after_its_call(take caller: Cpu, take callee: Cpu, back: Op) -> Bool {
  require back.action is :return_from_call

  claim succeeds and result

  at = caller.pc
  call = decode(caller.memory.bytes, at) catch _ { return true }
  if call.action is not :call { return true }
  size = if at.isa is :word { 4 } else if caller.memory.bytes[at.address] == 0x04 { 5 } else { 1 }
  _ = caller.execute(call) catch _ { return true }
  spec after_call = Target { isa: at.isa, address: call.next }
  prove call.next == size + at.address
  prove top_of_stack(caller) == after_call.bits()
  proof isa.a_saved_target_keeps_its_isa(after_call)
  if top_of_stack(callee) != top_of_stack(caller) { return true }
  _ = callee.execute(back)
  callee.pc.isa == at.isa and callee.pc.address == size + at.address
}

// It only faults if the line has no handler.
pub fn an_interrupt_arrives_at_its_handler(edit state: Cpu, line: Line) {
  proved require state.interrupts.can_nest(line)

  spec handler = (old state).memory.bytes.le32(4 + 4 * line) else 0

  claim if handler == 0 { fails } else { succeeds and is_at(state.pc, handler) }

  state.enter_interrupt(line)
}

// `handler` is any state at all, in either set, that's still in this interrupt.
pub fn an_exit_resumes_what_was_interrupted(
  take state: Cpu,
  line: Line,
  take handler: Cpu,
  exit: Op,
) -> Bool {
  require exit.action is :exit_interrupt
  proved require state.interrupts.can_nest(line)

  claim succeeds and result

  (pc, flags) = (state.pc, state.flags)
  state.enter_interrupt(line) catch _ { return true }
  if handler.interrupts.frames != state.interrupts.frames { return true }
  _ = handler.execute(exit)
  handler.pc == pc and handler.flags == flags and handler.interrupts.is_enabled
}
