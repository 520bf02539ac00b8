// Sets the program aside while the host calls a routine, and puts it back afterwards.
import ./cpu { Cpu, HostCall, host_return }
import ./fault { Problem }
import ./flags { Flags }
import ./interrupts { Interrupts }
import ./isa { Target }
import ./registers { Registers }
import ./stack { Stack }
import ./tally { Tally }

// What the program had when the call began.
pub type Suspended {
  registers: Registers,
  flags: Flags,
  pc: Target,
  interrupts: Interrupts,
  tally: Tally,
}

// Leaves the core at the routine's start, with interrupts and a tally for this call alone. The host
// belongs to neither set, so neither this nor `finish` is a crossing.
pub fn start(edit cpu: Cpu, target: Target, arguments: [u32; 4], stack: Stack?) -> Suspended
    fails Problem {
  program = Suspended {
    registers: cpu.registers,
    flags: cpu.flags,
    pc: cpu.pc,
    interrupts: cpu.interrupts,
    tally: cpu.tally,
  }

  cpu.push_below(stack?.end else cpu.registers.get(:sp), host_return, stack)
  cpu.registers.set_arguments(arguments)
  cpu.pc = target
  cpu.interrupts = Interrupts.new()
  cpu.tally = tally.empty()
  cpu.host_call = HostCall { return_at: cpu.registers.get(:sp), stack }
  program
}

pub fn finish(edit cpu: Cpu, take program: Suspended) {
  cpu.interrupts = program.interrupts
  cpu.registers = program.registers
  cpu.flags = program.flags
  cpu.pc = program.pc
  tally.add(edit cpu.tally, program.tally)
  cpu.host_call = none
}
