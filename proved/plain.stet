// What a run has to do: take one step at a time, with no cache and no blocks. This file is only
// here for the claims on Machine.run and Machine.call, so keep it apart from the code that it
// judges.
import ../core/cpu { Cpu, HostCall }
import ../core/fault { Problem }
import ../core/interrupts { Interrupts }
import ../core/isa { Isa, Target }
import ../core/stack { Stack }
import ../core/tally { Tally, count_instructions }
import ../sets/decoder { decode }

pub type Status = running | halted | returned | faulted(Problem)

// The tally is held beside the processor, in numbers that can't overflow.
pub spec data State { cpu: Cpu, status: Status, counts: Counts }

pub spec fn state_of(cpu: Cpu, status: Status) -> State {
  State { cpu: bare(cpu), status, counts: counts_of(cpu.tally) }
}

// Leaves out the tally, and the marks on decoded bytes, which nobody can see.
pub spec fn bare(cpu: Cpu) -> Cpu {
  Cpu { ..cpu, memory: cpu.memory.without_marks(), tally: tally.empty() }
}

pub spec fn run(state: State, steps: Int) -> State {
  decreases steps

  if steps <= 0 or state.status is not :running { state } else { run(step(state), steps - 1) }
}

pub spec fn step(state: State) -> State {
  opaque

  ready = state.followed_by(after_due_interrupt(state.cpu))
  if ready.status is :running { ready.followed_by(after_instruction(ready.cpu)) } else { ready }
}

pub proof fn a_step_with_nothing_due(state: State) {
  require state.status is :running, state.cpu == bare(state.cpu), state.cpu.interrupts.due() is none

  claim step(state) == state.followed_by(after_instruction(state.cpu))
}

pub spec fn State.followed_by(self, after: (Cpu, Status)) -> State {
  state_of(after.0, after.1).adding(@counts)
}

pub spec fn State.adding(self, counts: Counts) -> State {
  State { ..self, counts: @counts.plus(counts) }
}

// These two return a processor whose tally has only what they did.
pub fn after_due_interrupt(take cpu: Cpu) -> (Cpu, Status) {
  claim never panics

  cpu.tally = tally.empty()
  if cpu.interrupts.due() is some(line) {
    cpu.enter_interrupt(line) catch problem { return (cpu, :faulted(problem)) }
  }

  (cpu, :running)
}

pub fn after_instruction(take cpu: Cpu) -> (Cpu, Status) {
  claim never panics
  claim terminates

  cpu.tally = tally.empty()
  isa = cpu.pc.isa
  flow = cpu.execute(decode(cpu.memory.bytes, cpu.pc)) catch problem {
    return (cpu, :faulted(problem))
  }

  if flow is :halted { return (cpu, :halted) }
  count_instructions(edit cpu.tally, isa, 1)
  (cpu, if flow is :returned { :returned } else { :running })
}

// Where the host's call starts, or else why there's no room for its return address.
pub fn at_routine(take cpu: Cpu, target: u32, arguments: [u32; 4], stack: Stack?) -> Cpu
    fails Problem {
  claim never panics
  claim terminates

  sp = stack?.end else cpu.registers.get(:sp)
  top = sp -% 4
  if stack is some(own) and Int(own.end) - own.start < 4 { fail :outside_stack(top) }
  cpu.memory.store(top, [0xff; 4])
  cpu.registers.set(:sp, top)
  cpu.registers.set(:r0, arguments[0])
  cpu.registers.set(:r1, arguments[1])
  cpu.registers.set(:r2, arguments[2])
  cpu.registers.set(:r3, arguments[3])
  cpu.interrupts = Interrupts.new()
  cpu.host_call = HostCall { return_at: top, stack }
  Cpu { ..cpu, pc: Target.from_bits(target), tally: tally.empty() }
}

pub spec data Counts { byte: SetCounts, word: SetCounts, flag_translations: Int }

// A set's instructions, and the crossings into it by their cause.
pub spec data SetCounts {
  instructions: Int,
  jumps: Int = 0,
  calls: Int = 0,
  returns: Int = 0,
  interrupts: Int = 0,
  exits: Int = 0,
}

pub spec fn counts_of(counted: Tally) -> Counts {
  Counts {
    byte: set_counts_of(counted, :byte),
    word: set_counts_of(counted, :word),
    flag_translations: counted.flag_translations,
  }
}

spec fn set_counts_of(counted: Tally, isa: Isa) -> SetCounts {
  SetCounts {
    instructions: counted.instructions(isa),
    jumps: counted.crossings(isa, :jump),
    calls: counted.crossings(isa, :call),
    returns: counted.crossings(isa, :return_from_call),
    interrupts: counted.crossings(isa, :interrupt),
    exits: counted.crossings(isa, :interrupt_exit),
  }
}

pub spec fn instructions(isa: Isa, count: Int) -> Counts {
  Counts {
    byte: SetCounts { instructions: if isa is :byte { count } else { 0 } },
    word: SetCounts { instructions: if isa is :word { count } else { 0 } },
    flag_translations: 0,
  }
}

pub spec fn Counts.plus(self, other: Counts) -> Counts {
  Counts {
    byte: @byte.plus(other.byte),
    word: @word.plus(other.word),
    flag_translations: @flag_translations + other.flag_translations,
  }
}

spec fn SetCounts.plus(self, other: SetCounts) -> SetCounts {
  SetCounts {
    instructions: @instructions + other.instructions,
    jumps: @jumps + other.jumps,
    calls: @calls + other.calls,
    returns: @returns + other.returns,
    interrupts: @interrupts + other.interrupts,
    exits: @exits + other.exits,
  }
}
