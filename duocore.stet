// A processor that runs two instruction sets over shared registers. ISA.md describes them.

pub module

import ./assembler/assembler
import ./assembler/mistake
import ./core/fault
import ./core/flags
import ./core/header
import ./core/isa
import ./core/memory
import ./core/registers
import ./machine

pub type Machine = machine.Machine
pub type Stop = machine.Stop
pub type BadImage = machine.BadImage
pub type MemorySize = memory.MemorySize
pub type Isa = isa.Isa
pub type Target = isa.Target
pub type CodeAddress = isa.CodeAddress
pub type Register = registers.Register
pub type Flags = flags.Flags
pub type Condition = flags.Condition
pub type Line = header.Line
pub type Fault = fault.Fault
pub type Problem = fault.Problem
pub type BadSource = assembler.BadSource
pub type Mistake = mistake.Mistake

// Makes an image from assembly that may mix both sets.
pub fn assemble(source: Str) -> List<u8> fails BadSource { assembler.assemble(source) }
