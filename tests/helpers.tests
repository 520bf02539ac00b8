import duocore { Isa, Machine }

pub fn load(source: Str) -> Machine { Machine.new(duocore.assemble(source), 1024) }

pub fn run_to_halt(source: Str) -> Machine {
  var machine = load(source)
  expect machine.run(10_000) == :halted
  machine
}

// Switches to a set, and gives that set's version of some code.
pub fn code(isa: Isa, byte: Str, word: Str) -> Text {
  ".isa {isa.name}\n{if isa is :byte { byte } else { word }}"
}
