// Sets the program aside while the host calls a routine, and puts it back afterwards.
import ./cpu { Cpu, host_return }
import ./fault { Problem }
import ./flags { Flags }
import ./header { Line, line_count, vector_address }
import ./interrupts { Interrupts }
import ./isa { Target }
import ./registers { Registers }
import ./tally { Tally }

// What the program had when the call began.
pub type Suspended {
  registers: Registers,
  flags: Flags,
  pc: Target,
  interrupts: Interrupts,
  tally: Tally,
}

// Leaves the core at the routine's start, with a tally for this call alone. The host belongs to
// neither set, so neither this nor `finish` is a crossing.
pub fn start(edit cpu: Cpu, target: Target, arguments: [u32; 4]) -> Suspended fails Problem {
  program = Suspended {
    registers: cpu.registers,
    flags: cpu.flags,
    pc: cpu.pc,
    interrupts: cpu.interrupts,
    tally: cpu.tally,
  }

  cpu.push(host_return)
  cpu.registers.set_arguments(arguments)
  cpu.pc = target
  cpu.tally = tally.empty()
  cpu.is_in_host_call = true
  program
}

// A line is still pending if the routine left it so, unless it's new and has no handler.
pub spec fn keeps_pending_lines(before: Interrupts, routine: Cpu, after: Interrupts) -> Bool {
  every line: Line {
    after.is_pending(line)
      == (routine.interrupts.is_pending(line)
        and (before.is_pending(line) or routine.memory.bytes.le32(4 + 4 * line) != 0))
  }
}

pub fn finish(edit cpu: Cpu, take program: Suspended) {
  claim keeps_pending_lines(program.interrupts, old cpu, cpu.interrupts)

  // The program couldn't run on if the routine left it an interrupt that has no handler.
  for line in 0..line_count {
    if cpu.memory.bytes.le32(vector_address(line)) == 0 {
      cpu.interrupts.drop_if_new(line, program.interrupts)
    }
  }

  cpu.interrupts.restore(program.interrupts)
  cpu.registers = program.registers
  cpu.flags = program.flags
  cpu.pc = program.pc
  tally.add(edit cpu.tally, program.tally)
  cpu.is_in_host_call = false
}
