// Runs code at the very end of the largest memory, where an address is closest to the bit that
// selects the decoder, and assembles and runs a source of 300,000 lines.
import duocore { Machine, Options, Target }

fn check(holds: Bool, what: Str) {
  if not holds { panic("failed: {what}") }
}

fn call_from_the_end_of_memory() {
  size = 0x7fff_ffff
  image = duocore.assemble(".isa word\nmov sp, 4096\nli r0, {size - 5}\nbx r0\nret")
  word_return = Target { isa: :word, address: u32(image.size - 4) }
  var machine = Machine.new(image, size)

  // A byte-code call.
  machine.write(u32(size - 5), concat([[0x04], word_return.bits().le_bytes()]))
  check(machine.run(6) is :paused, "the call and its return run")
  check(machine.pc() == Target { isa: :byte, address: u32(size) }, "the return is to byte code")
  _ = machine.run(1) catch fault {
    check(fault.problem == :outside_memory(u32(size)), "the next fetch is outside memory")
    return
  }

  panic("it ran past the end of memory")
}

fn run_a_long_source() {
  var source = ""
  for n in 0..50_000 {
    source.add(".isa byte\nbyte{n}: add a, 1\njmp word{n}\n")
    source.add(".isa word\nword{n}: add r0, r0, 2\nb byte{n + 1}\n")
  }

  image = duocore.assemble(source + ".isa byte\nbyte50000: hlt")
  report = duocore.run(image, 1_000_000, Options { memory_size: image.size })
  check(report.results[0] == 150_000, "every addition runs")
  check(report.crossing_cycles == 250_000, "every crossing is priced")
}

fn main() {
  call_from_the_end_of_memory()
  run_a_long_source()
}
