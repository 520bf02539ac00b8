// A processor that runs two instruction sets over shared registers. ISA.md describes them.

pub module

// No image, source or routine may crash or hang its host.
must only panic explicitly
must terminate

import ./assembler/assembler
import ./assembler/bad_link
import ./assembler/link_map
import ./assembler/linker
import ./assembler/mistake
import ./assembler/module
import ./core/cpu { Cpu }
import ./core/fault
import ./core/flags
import ./core/header
import ./core/isa
import ./core/memory
import ./core/registers
import ./core/stack
import ./core/tally
import ./machine { default_memory_size, plain_state }
import ./proved/plain

pub type Machine = machine.Machine
pub type Stop = machine.Stop
pub type BadImage = machine.BadImage
pub type BadCall = machine.BadCall
pub type Report = machine.Report
pub type Stack = stack.Stack
pub type MemorySize = memory.MemorySize
pub type Isa = isa.Isa
pub type Target = isa.Target
pub type CodeAddress = isa.CodeAddress
pub type Register = registers.Register
pub type Flags = flags.Flags
pub type Condition = flags.Condition
pub type Line = header.Line
pub type Tally = tally.Tally
pub type Cause = tally.Cause
pub type Prices = tally.Prices
pub type Fault = fault.Fault
pub type Problem = fault.Problem
pub type BadSource = mistake.BadSource
pub type Mistake = mistake.Mistake
pub type Module = module.Module
pub type BadModule = module.BadModule
pub type Linked = linker.Linked
pub type LinkMap = link_map.LinkMap
pub type Origin = link_map.Origin
pub type BadLink = bad_link.BadLink

// An image starts with its entry target and its interrupt handlers, which take this many bytes.
pub const header_size = header.header_size

pub data Options {
  arguments: [u32; 4] = [0; 4],  // These start in r0 to r3, which byte code calls a to d.
  memory_size: MemorySize = default_memory_size,
  prices: Prices = Prices {},
}

pub data StillRunning { max_instructions: Size }

pub StillRunning is Shown {
  fn text(self) -> Text {
    "the program didn't halt within max_instructions ({@max_instructions})"
  }
}

// Runs an image until it halts. To call routines, raise interrupts or see memory, use a Machine.
pub fn run(image: [u8], max_instructions: Size, options: Options = Options {}) -> Report
    fails BadImage | Fault | StillRunning {
  claim never panics except [tally.increase]
  claim terminates
  claim (fails BadImage) == not (header_size <= image.size <= options.memory_size)
  claim if load(image, options) returns start {
    end = plain.run(plain_state(start), max_instructions)
    match end.status {
      :halted => succeeds and machine.is_report_of(result, end, options.prices)
      :faulted(problem) => fails Fault(fault) and fault == Fault { at: end.cpu.pc, problem }
      :running => fails StillRunning
      :returned => false
    }
  }

  var processor = load(image, options)
  if processor.run(max_instructions) is :paused { fail StillRunning { max_instructions } }
  machine.report_of(processor, options.prices)
}

fn load(image: [u8], options: Options) -> Machine fails BadImage {
  // It's a new machine, apart from the arguments.
  claim if Machine.new(image, options.memory_size) returns new {
    succeeds
      and identical(plain_state(result).cpu, Cpu {
        ..plain_state(new).cpu,
        registers: plain_state(result).cpu.registers,
      })
      and result.tally() == new.tally()
      and every register: Register {
        result.register(register)
          == if [Register.r0, :r1, :r2, :r3].find(register) is some(index) {
            options.arguments[index]
          } else {
            new.register(register)
          }
      }
  }

  var processor = Machine.new(image, options.memory_size)
  machine.set_arguments(edit processor, options.arguments)
  processor
}

// Makes an image from assembly that may mix both sets. One `.space` can ask for 2 GiB, so pass a
// `max_image_size` if you don't trust the source.
pub fn assemble(source: Str, max_image_size: MemorySize = memory.max_memory_size) -> List<u8>
    fails BadSource {
  claim never panics
  claim terminates
  claim if succeeds { header_size <= result.size <= max_image_size }

  assembler.assemble(source, max_image_size)
}

// Makes a module, to save or to link with others. `max_image_size` limits the image that it would
// make if it were linked alone.
pub fn assemble_module(source: Str, max_image_size: MemorySize = memory.max_memory_size) -> Module
    fails BadSource {
  claim never panics
  claim terminates

  assembler.assemble_module(source, max_image_size)
}

// Links modules in the order given, each under its name. `entry` names an export to start at, and
// overrides every `.entry`. A tiny module can ask for 2 GiB, so pass a `max_image_size` if you
// don't trust them all.
pub fn link(
  modules: [(Text, Module)],
  entry: Str? = none,
  max_image_size: MemorySize = memory.max_memory_size,
) -> Linked fails BadLink {
  claim never panics
  claim terminates
  claim if succeeds { header_size <= result.image.size <= max_image_size }

  linker.link(modules, entry, max_image_size)
}
