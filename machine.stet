// A whole processor: it loads an image, and feeds the core from whichever decoder is selected.
import ./core/cpu { Cpu }
import ./core/fault { Fault, Problem }
import ./core/flags { Flags }
import ./core/header { Line, entry_address, header_size }
import ./core/host_call
import ./core/isa { Isa, Target }
import ./core/memory { Memory, MemorySize }
import ./core/registers { Register, argument_registers, can_name }
import ./core/stack { Stack }
import ./core/tally { Prices, Tally }
import ./feed { run_blocks }
import ./proved/plain { State, state_of }
import ./proved/runs
import ./sets/block_cache { BlockCache }

pub const default_memory_size = 1 << 20

pub type BadImage = no_header | too_large(image_size: Size, memory_size: Size)

pub BadImage is Shown {
  fn text(self) -> Text {
    match self {
      :no_header => "the image is too short to have a header"
      :too_large(image_size, memory_size) =>
        "the image has {image_size} bytes, but memory_size is {memory_size}"
    }
  }
}

pub type Stop = halted | paused

pub data Report {
  results: [u32; 4],  // r0 to r3, as they were at the halt or the return.
  tally: Tally,
  crossing_cycles: i128,
}

// A call that didn't fault, but didn't return either.
pub type BadCall = halted(at: Target) | not_returned(max_instructions: Size)

pub BadCall is Shown {
  fn text(self) -> Text {
    match self {
      :halted(at) => "{at}: the routine halted instead of returning"
      :not_returned(limit) => "the routine didn't return within max_instructions ({limit})"
    }
  }
}

pub type Machine { cpu: Cpu, cache: BlockCache = BlockCache.new() }
  claim @cache.agrees_with(@cpu.memory)
  claim @cpu.host_call is none

pub spec fn plain_state(machine: Machine) -> State { state_of(machine.cpu, :running) }

// The claims about runs are about that state, so the methods that read a Machine have to show it.
pub proof fn the_host_sees_the_plain_state(machine: Machine, register: Register) {
  spec state = plain_state(machine)

  claim machine.pc() == state.cpu.pc and machine.flags() == state.cpu.flags
  claim machine.register(register) == state.cpu.registers.get(register)
  claim machine.memory() == state.cpu.memory.bytes
  claim plain.counts_of(machine.tally()) == state.counts
}

// Copies an image to address 0 of a zeroed memory, ready to start at the image's entry target.
pub fn Machine.new(image: [u8], memory_size: MemorySize = default_memory_size) -> Machine
    fails BadImage {
  claim succeeds == (header_size <= image.size <= memory_size)
  claim if succeeds {
    result.memory() == image + repeated_byte(0, memory_size - image.size)
      and image.le32(0) == result.pc().bits()
      and result.flags() == Flags {}
      and result.tally() == tally.empty()
      and every register: Register {
        result.register(register) == if register is :sp { memory_size } else { 0 }
      }
  }

  claim if succeeds {
    result.cpu.interrupts.is_enabled
      and result.cpu.interrupts.frames.is_empty()
      and every line: Line { not result.cpu.interrupts.is_pending(line) }
  }

  if image.size < header_size { fail :no_header }
  var memory = Memory.new(memory_size)
  memory.store(0, image) catch _ { fail :too_large(image.size, memory_size) }
  Machine { cpu: Cpu.new(memory, Target.from_bits(image.load_le32(entry_address))) }
}

// Runs until the program halts, or pauses after `max_instructions`. A halt or a fault leaves the
// machine at that instruction.
pub fn Machine.run(edit self, max_instructions: Size) -> Stop fails Fault {
  // It ends just as that many plain steps would, so the cache and the blocks never show.
  spec whole = plain.run(state_of(old @cpu, :running), max_instructions)

  claim never panics except [tally.increase]
  claim terminates
  claim if succeeds {
    whole == state_of(@cpu, if result is :halted { :halted } else { :running })
  }

  claim if fails fault {
    whole == state_of(@cpu, :faulted(fault.problem)) and fault.at == @cpu.pc
  }

  // A register can only change if a set that can name it has completed an instruction.
  claim every register: Register {
    @register(register) == (old self).register(register) or any isa: Isa {
      can_name(isa, register) and @tally().instructions(isa) > (old self).tally().instructions(isa)
    }
  }

  // A pause comes after exactly that many instructions, and any other end comes sooner.
  claim if succeeds and result is :paused {
    instruction_count(self) - instruction_count(old self) == max_instructions
  } else {
    instruction_count(self) - instruction_count(old self) < max_instructions
  }

  // The crossings in the two directions are in step with the set that's running.
  claim crossing_balance(self) == crossing_balance(old self)

  proof runs.a_run_keeps_the_rules(state_of(@cpu, :running), max_instructions)
  match run_blocks(edit @cpu, edit @cache, max_instructions) {
    :reached_limit => :paused
    :halted => :halted
    :faulted(fault) => fail fault
    :returned => never  // The host has no call in progress.
  }
}

spec fn instruction_count(machine: Machine) -> Int {
  machine.tally().instructions(:byte) + machine.tally().instructions(:word)
}

spec fn crossing_balance(machine: Machine) -> Int {
  machine.tally().crossings_into(:word)
    - machine.tally().crossings_into(:byte)
    - Int(machine.pc().isa is :word)
}

// Calls the routine at `target`, such as an export's value, with the arguments in r0 to r3. However
// the call ends, the program is put back where it stood. Memory and the tally keep the call's work.
// Without a `stack` of its own, it pushes wherever the program's sp points, and has no lower bound.
pub fn Machine.call(
  edit self,
  target: u32,
  max_instructions: Size,
  arguments: [u32; 4] = [0; 4],
  prices: Prices = Prices {},
  stack: Stack? = none,
) -> Report fails Fault | BadCall {
  spec before = old @cpu
  spec counted = plain.counts_of(before.tally)

  claim never panics except [tally.increase]
  claim terminates

  // It ends just as that many plain steps of the routine would, and keeps their work.
  claim if plain.at_routine(before, target, arguments, stack) returns start {
    end = plain.run(state_of(start, :running), max_instructions)
    @memory() == end.cpu.memory.bytes
      and plain.counts_of(@tally()) == counted.plus(end.counts)
      and match end.status {
        :returned => succeeds and is_report_of(result, end, prices)
        :faulted(problem) => fails Fault(fault) and fault == Fault { at: end.cpu.pc, problem }
        :halted => fails BadCall(bad) and bad == :halted(end.cpu.pc)
        :running => fails BadCall(bad) and bad == :not_returned(max_instructions)
      }
  }

  claim if plain.at_routine(before, target, arguments, stack) fails problem {
    identical(self, old self)
      and fails Fault(fault)
      and fault.at.bits() == target
      and fault.problem == problem
  }

  // It only succeeds with its stack unwound, so that sp is just above the host's return address.
  claim if succeeds and plain.at_routine(before, target, arguments, stack) returns start {
    end = plain.run(state_of(start, :running), max_instructions)
    end.cpu.registers.get(:sp) == start.registers.get(:sp) + 4
  }

  // However it ends, the program has all that it needs to run on.
  claim @pc() == before.pc and @cpu.registers == before.registers and @flags() == before.flags
  claim @cpu.interrupts == before.interrupts

  // The report's tally is what the machine's gained, and no call overruns its limit.
  claim if succeeds {
    plain.counts_of(@tally()) == counted.plus(plain.counts_of(result.tally))
  }

  claim instruction_count(self) - instruction_count(old self) <= max_instructions

  routine = Target.from_bits(target)
  program = host_call.start(edit @cpu, routine, arguments, stack) catch problem {
    fail Fault { at: routine, problem }
  }

  proof runs.a_run_keeps_the_rules(state_of(@cpu, :running), max_instructions)
  ending = run_blocks(edit @cpu, edit @cache, max_instructions)
  (report, stopped_at) = (Report.new(@cpu, prices), @cpu.pc)
  host_call.finish(edit @cpu, program)
  match ending {
    :returned => report
    :faulted(fault) => fail fault
    :halted => fail BadCall.halted(stopped_at)
    :reached_limit => fail BadCall.not_returned(max_instructions)
  }
}

pub spec fn is_report_of(report: Report, end: State, prices: Prices) -> Bool {
  plain.counts_of(report.tally) == end.counts
    and report.crossing_cycles == report.tally.crossing_cycles(prices)
    and every index, register in [Register.r0, :r1, :r2, :r3] {
      report.results[index] == end.cpu.registers.get(register)
    }
}

// These two are for `duocore.run`. They aren't methods, so that the package's users don't get them.
pub fn set_arguments(edit machine: Machine, arguments: [u32; 4]) {
  machine.cpu.registers.set_arguments(arguments)
}

// Reports on all that a machine has run.
pub fn report_of(machine: Machine, prices: Prices) -> Report { Report.new(machine.cpu, prices) }

fn Report.new(cpu: Cpu, prices: Prices) -> Report {
  var results = [u32(0); 4]
  for index, register in argument_registers { results[index] = cpu.registers.get(register) }
  Report { results, tally: cpu.tally, crossing_cycles: cpu.tally.crossing_cycles(prices) }
}

// Raises an interrupt, as a device would. It stays pending until the program can take it.
pub fn Machine.raise(edit self, line: Line) {
  spec before = old @cpu.interrupts

  claim every each: Line {
    @cpu.interrupts.is_pending(each) == (each == line or before.is_pending(each))
  }

  claim @cpu.interrupts.is_enabled == before.is_enabled and @cpu.interrupts.frames == before.frames
  claim identical(@cpu, Cpu { ..old @cpu, interrupts: @cpu.interrupts })

  @cpu.interrupts.raise(line)
}

// The next instruction's address and set.
pub fn Machine.pc(self) -> Target { @cpu.pc }

pub fn Machine.tally(self) -> Tally { @cpu.tally }

pub fn Machine.flags(self) -> Flags { @cpu.flags }

pub fn Machine.register(self, register: Register) -> u32 { @cpu.registers.get(register) }

pub fn Machine.set_register(edit self, register: Register, value: u32) {
  claim every each: Register {
    @register(each) == if each == register { value } else { (old self).register(each) }
  }

  claim identical(@cpu, Cpu { ..old @cpu, registers: @cpu.registers })

  @cpu.registers.set(register, value)
}

pub fn Machine.memory(self) -> [u8] { @cpu.memory.bytes }

// Writes data or code. It fails, and writes nothing, if the bytes don't all fit.
pub fn Machine.write(edit self, address: u32, bytes: [u8]) fails Problem {
  spec before = (old self).memory()

  claim succeeds == (address + bytes.size <= before.size)
  claim @memory()
    == if succeeds { before[..address] + bytes + before[address + bytes.size..] } else { before }

  @cpu.memory.store(address, bytes)
}
