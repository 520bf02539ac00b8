// The rules that hold over any number of plain steps, and so over any run and any host's call.
import ../core/cpu { Cpu }
import ../core/registers { Register, can_name }
import ./plain { SetCounts, State, after_due_interrupt, after_instruction, bare, run, step }
import ../sets/decoder { decode }

// Only a set that has completed an instruction can have changed its own registers.
spec fn keeps_idle_registers(before: State, after: State) -> Bool {
  after.counts.byte.instructions >= before.counts.byte.instructions
    and after.counts.word.instructions >= before.counts.word.instructions
    and every register: Register {
      after.cpu.registers.get(register) == before.cpu.registers.get(register)
        or (can_name(:byte, register)
          and after.counts.byte.instructions > before.counts.byte.instructions)
        or (can_name(:word, register)
          and after.counts.word.instructions > before.counts.word.instructions)
    }
}

spec fn instruction_count(state: State) -> Int {
  state.counts.byte.instructions + state.counts.word.instructions
}

// Crossings alternate in direction, so a lost or a doubled one would change this number.
spec fn crossing_balance(state: State) -> Int {
  crossings(state.counts.word) - crossings(state.counts.byte) - Int(state.cpu.pc.isa is :word)
}

spec fn crossings(into: SetCounts) -> Int {
  into.jumps + into.calls + into.returns + into.interrupts + into.exits
}

// A machine that halted or faulted is still at what stopped it, so another step changes nothing.
spec fn stays_stopped(state: State) -> Bool {
  state.status is :running | :returned or step(State { ..state, status: :running }) == state
}

// No step changes the host's call, and a return to the host has just popped what the host pushed.
spec fn keeps_to_its_call(before: State, after: State) -> Bool {
  after.cpu.host_call == before.cpu.host_call
    and (after.status is not :returned
      or (before.cpu.host_call?.return_at is some(at) and after.cpu.registers.get(:sp) == at + 4))
}

pub proof fn a_run_keeps_the_rules(start: State, steps: Int) {
  require start.status is :running, start.cpu == bare(start.cpu), steps >= 0
  decreases steps

  spec end = run(start, steps)
  spec completed = instruction_count(end) - instruction_count(start)

  claim keeps_idle_registers(start, end)
  claim keeps_to_its_call(start, end)
  claim crossing_balance(end) == crossing_balance(start)
  claim match end.status {
    :running => completed == steps
    :returned => completed <= steps
    :halted | :faulted(_) => completed < steps
  }

  claim stays_stopped(end)

  if steps > 0 {
    a_step_keeps_the_rules(start)
    if step(start).status is :running { a_run_keeps_the_rules(step(start), steps - 1) }
  }
}

proof fn a_step_keeps_the_rules(start: State) {
  require start.status is :running, start.cpu == bare(start.cpu)

  spec end = step(start)

  claim end.cpu == bare(end.cpu)
  claim keeps_idle_registers(start, end)
  claim keeps_to_its_call(start, end)
  claim crossing_balance(end) == crossing_balance(start)
  claim instruction_count(end) - instruction_count(start) == Int(end.status is :running | :returned)
  claim stays_stopped(end)

  ready = start.followed_by(after_due_interrupt(start.cpu))
  an_interrupt_keeps_the_rules(start)
  if ready.status is :running {
    an_instruction_keeps_the_rules(ready)
    plain.a_step_with_nothing_due(ready)
  }
}

proof fn an_interrupt_keeps_the_rules(start: State) {
  require start.status is :running, start.cpu == bare(start.cpu)

  spec end = start.followed_by(after_due_interrupt(start.cpu))

  claim end.cpu == bare(end.cpu) and end.cpu.registers == start.cpu.registers
  claim keeps_to_its_call(start, end) and end.status is not :returned
  claim crossing_balance(end) == crossing_balance(start)
  claim end.counts.byte.instructions == start.counts.byte.instructions
  claim end.counts.word.instructions == start.counts.word.instructions
  claim if end.status is :running {
    end.cpu.interrupts.due() is none
  } else {
    State { ..end, status: :running } == start
  }
}

proof fn an_instruction_keeps_the_rules(start: State) {
  require start.status is :running, start.cpu == bare(start.cpu)

  spec end = start.followed_by(after_instruction(start.cpu))

  claim end.cpu == bare(end.cpu)
  claim keeps_idle_registers(start, end)
  claim keeps_to_its_call(start, end)
  claim crossing_balance(end) == crossing_balance(start)
  claim instruction_count(end) - instruction_count(start) == Int(end.status is :running | :returned)
  claim end.status is :running | :returned or State { ..end, status: :running } == start
}

// One of these steps is an ordinary store to that address.
pub spec fn stores_to(address: Int, start: State, steps: Int) -> Bool {
  decreases steps

  steps > 0
    and start.status is :running
    and (is_at_store_to(address, after_due_interrupt(start.cpu).0)
      or stores_to(address, step(start), steps - 1))
}

spec fn is_at_store_to(address: Int, cpu: Cpu) -> Bool {
  if decode(cpu.memory.bytes, cpu.pc) returns op {
    offset = address - (cpu.registers.get(op.left) +% op.constant)
    (op.action is :store and 0 <= offset < 4) or (op.action is :store_lane and offset == 0)
  } else {
    false
  }
}

pub proof fn only_stores_write_outside_the_stack(address: Int, start: State, steps: Int) {
  require start.status is :running, start.cpu == bare(start.cpu)
  require start.cpu.host_call?.stack is some(stack) and not stack.has(address)
  decreases steps

  claim keeps_byte(address, start, run(start, steps)) or stores_to(address, start, steps)

  if steps > 0 {
    a_step_keeps_the_rules(start)
    a_step_only_stores_outside_the_stack(address, start)
    if step(start).status is :running {
      only_stores_write_outside_the_stack(address, step(start), steps - 1)
    }
  }
}

proof fn a_step_only_stores_outside_the_stack(address: Int, start: State) {
  require start.status is :running, start.cpu == bare(start.cpu)
  require start.cpu.host_call?.stack is some(stack) and not stack.has(address)

  claim keeps_byte(address, start, step(start))
    or is_at_store_to(address, after_due_interrupt(start.cpu).0)
}

spec fn keeps_byte(address: Int, before: State, after: State) -> Bool {
  after.cpu.memory.bytes.get(address) == before.cpu.memory.bytes.get(address)
}
