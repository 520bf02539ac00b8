import duocore { BadLink, Isa, Linked, Machine, MemorySize, Module, Options, Report }

pub fn load(source: Str, memory_size: MemorySize = 1024) -> Machine {
  Machine.new(duocore.assemble(source), memory_size)
}

pub fn run_to_halt(source: Str, memory_size: MemorySize = 1024) -> Machine {
  var machine = load(source, memory_size)
  expect machine.run(10_000) == :halted
  machine
}

// Switches to a set, and gives that set's version of some code.
pub fn code(isa: Isa, byte: Str, word: Str) -> Text {
  ".isa {isa.name}\n{if isa is :byte { byte } else { word }}"
}

// A short source can be written on one line, with a ` / ` between its lines.
pub fn source_of(lines: Str) -> Text { lines.replace(" / ", "\n") }

pub fn module_of(lines: Str) -> Module { duocore.assemble_module(source_of(lines)) }

// A module's name and its lines.
pub type Source = (Text, Text)

// A link has to end the same way if its modules are saved and read back first.
pub fn link(sources: [Source], entry: Str? = none, limit: MemorySize = 0x7fff_ffff) -> Linked {
  modules = sources.map(((name, source)) => (name, module_of(source)))
  read_back = modules.map(((name, module)) => (name, Module.from_bytes(module.to_bytes())))
  linked = duocore.link(modules, entry, limit) catch bad {
    expect duocore.link(read_back, entry, limit) fails BadLink(again) and again == bad
    fail bad
  }

  expect duocore.link(read_back, entry, limit) == linked
  linked
}

pub fn run(linked: Linked, first: u32 = 0, second: u32 = 0) -> Report {
  duocore.run(linked.image, 99, Options { arguments: [first, second, 0, 0] })
}

pub fn entry_of(linked: Linked) -> u32 { linked.image.load_le32(0) }
