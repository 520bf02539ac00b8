import duocore { Isa, Machine, MemorySize }

pub fn load(source: Str, memory_size: MemorySize = 1024) -> Machine {
  Machine.new(duocore.assemble(source), memory_size)
}

pub fn run_to_halt(source: Str, memory_size: MemorySize = 1024) -> Machine {
  var machine = load(source, memory_size)
  expect machine.run(10_000) == :halted
  machine
}

// Switches to a set, and gives that set's version of some code.
pub fn code(isa: Isa, byte: Str, word: Str) -> Text {
  ".isa {isa.name}\n{if isa is :byte { byte } else { word }}"
}

// A short source can be written on one line, with a ` / ` between its lines.
pub fn source_of(lines: Str) -> Text { lines.replace(" / ", "\n") }
