// Runs code at the very end of the largest memory, where an address is closest to the bit that
// selects the decoder, and has the host call a routine and overrun a stack there. It also assembles
// and runs a source of 300,000 lines and a binary of a million words, and links the largest image
// and 100,000 modules.
import duocore { Fault, Machine, Module, Options, Origin, Stack, Target }

fn check(holds: Bool, what: Str) {
  if not holds { panic("failed: {what}") }
}

fn call_from_the_end_of_memory() {
  size = 0x7fff_ffff
  image = duocore.assemble(".isa word\nmov sp, 4096\nli r0, {size - 5}\nbx r0\nret")
  word_return = Target { isa: :word, address: u32(image.size - 4) }
  var machine = Machine.new(image, size)

  // A byte-code call.
  machine.write(u32(size - 5), concat([[0x04], word_return.bits().le_bytes()]))
  check(machine.run(6) is :paused, "the call and its return run")
  check(machine.pc() == Target { isa: :byte, address: u32(size) }, "the return is to byte code")
  _ = machine.run(1) catch fault {
    check(fault.problem == :outside_memory(u32(size)), "the next fetch is outside memory")
    return
  }

  panic("it ran past the end of memory")
}

fn call_a_routine_at_the_end_of_memory() {
  size = 0x7fff_ffff
  var machine = Machine.new(duocore.assemble(".isa word\nret"), size)
  (word_return, last) = (machine.pc().bits(), u32(size - 5))

  // This `ret` lies just under its own return address.
  machine.write(last, [0x03])
  check(machine.call(last, 1 << 56).tally.instructions(:byte) == 1, "the last routine returns")

  // This call pushes 0x7fff_ffff, which only differs from the host's return address in its set.
  machine.set_register(:sp, 4096)
  machine.write(last, concat([[0x04], word_return.le_bytes()]))
  _ = machine.call(last, 9) catch Fault(fault) {
    check(fault.problem == :outside_memory(u32(size)), "the inner return is outside memory")
    return
  }

  panic("an inner return ended the host's call")
}

fn overrun_a_stack_at_the_end_of_memory() {
  size = 0x7fff_ffff
  var machine = Machine.new(duocore.assemble(".isa word\nf: bl f"), size)
  stack = Stack { start: u32(size - 40_000_000), end: u32(size) }
  _ = machine.call(machine.pc().bits(), 1 << 56, stack: stack) catch Fault(fault) {
    check(fault.problem == :outside_stack(stack.start - 4), "the recursion stops at its bound")
    check(machine.tally().instructions(:word) == 9_999_999, "it fills the whole stack")
    check(machine.memory().le32(stack.start - 4) == 0, "the word under the stack is untouched")
    return
  }

  panic("an endless recursion returned")
}

fn run_a_long_source() {
  var source = ""
  for n in 0..50_000 {
    source.add(".isa byte\nbyte{n}: add a, 1\njmp word{n}\n")
    source.add(".isa word\nword{n}: add r0, r0, 2\nb byte{n + 1}\n")
  }

  image = duocore.assemble(source + ".isa byte\nbyte50000: hlt")
  report = duocore.run(image, 1_000_000, Options { memory_size: image.size })
  check(report.results[0] == 150_000, "every addition runs")
  check(report.crossing_cycles == 250_000, "every crossing is priced")
}

fn shipped(name: Str, source: Str) -> (Text, Module) {
  (name, Module.from_bytes(duocore.assemble_module(source).to_bytes()))
}

fn run_a_long_binary() {
  source = ".inst {"0x63000001, ".repeat(1_000_000)}0x10000000"  // These are `add r0, r0, 1`.
  image = duocore.link([shipped("binary", source)]).image
  report = duocore.run(image, 2_000_000, Options { memory_size: image.size })
  check(report.results[0] == 1_000_000, "every word runs")
}

fn link_the_largest_image() {
  linked = duocore.link([
    shipped("padding", ".space {0x7fff_fff0 - 40}"),
    shipped("last", ".export end\n.isa word\ntop: mov r0, top\nb top\n.u32 end\n.u8 1, 2, 3\nend:"),
  ])

  check(linked.image.size == 0x7fff_ffff, "the image fills the largest memory")
  check(linked.map.value_of("end") == 0x7fff_ffff, "its end is a plain address")
  words = linked.image[0x7fff_fff0..][..12].load_le32s(word => word)
  check(words == [0x3900_fff0, 0x8eff_fffc, 0x7fff_ffff], "its labels are filled in")
  check(linked.map.origin_of(0xffff_fffe) == Origin { module: "last", line: 6 }, "it's mapped")
}

fn link_many_modules() {
  count = 100_000
  var modules = List<(Text, Module)>()
  for n in 0..count {
    (isa, code) = if n % 2 == 0 { ("byte", "add a, 1\njmp") } else { ("word", "add r0, r0, 2\nb") }
    source = ".export f{n}\n.import f{n + 1}\n.isa {isa}\nf{n}: {code} f{n + 1}"
    modules.push(shipped("m{n}", source))
  }

  modules.push(shipped("last", ".export f{count}\n.isa byte\nf{count}: hlt"))
  modules.reverse()
  linked = duocore.link(modules, "f0")
  report = duocore.run(linked.image, 1_000_000, Options { memory_size: linked.image.size })
  check(report.results[0] == 150_000, "every module runs")
  for n in 0..count {
    target = linked.map.value_of("f{n}") else panic("an export is missing")
    check(linked.map.origin_of(target) == Origin { module: "m{n}", line: 4 }, "each is mapped")
  }
}

fn main() {
  call_from_the_end_of_memory()
  call_a_routine_at_the_end_of_memory()
  overrun_a_stack_at_the_end_of_memory()
  run_a_long_source()
  run_a_long_binary()
  link_the_largest_image()
  link_many_modules()
}
