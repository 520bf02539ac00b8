// A machine with a routine to call, for the tests of the host's calls.
import duocore { LinkMap, Machine, Register, Stack }
import ./helpers { Source, link }

// No program in these tests uses this memory.
pub const spare = Stack { start: 4096, end: 8192 }

// The routine is at `f`, and `untouched` is the machine as it was before any call.
pub data Host { machine: Machine, untouched: Machine, map: LinkMap, f: u32 }

// The lines start as word code, and have the label `f`. They're linked after any `app`, as the
// module `lib`, and the program is run for `paused_after` instructions.
pub fn Host.new(lines: Str, paused_after: Size = 0, app: Str? = none) -> Host {
  var sources = List<Source>()
  if app is some(app_lines) { sources.push(("app", app_lines)) }
  sources.push(("lib", ".export f / .isa word / {lines}"))
  linked = link(sources)
  f = linked.map.value_of("f") else panic("`f` is exported")
  var machine = Machine.new(linked.image, 1 << 20)
  expect machine.run(paused_after) == :paused
  Host { machine, untouched: machine, map: linked.map, f }
}

// The program is paused with 5 in r0 and 6 in r4, which it's about to add.
pub fn Host.beside_sum(lines: Str) -> Host {
  Host(lines, paused_after: 2, app: ".isa word / mov r0, 5 / mov r4, 6 / add r0, r0, r4 / halt")
}

// The program is back where it was paused, and soon halts with the r0 that it would have had if
// there had been no call.
pub fn Host.expect_to_run_on(edit self) {
  expect @machine.pc() == @untouched.pc() and @machine.flags() == @untouched.flags()
  expect Register.all.all(register => @machine.register(register) == @untouched.register(register))
  expect @machine.run(9) == :halted and @untouched.run(9) == :halted
  expect @machine.register(:r0) == @untouched.register(:r0)
}

pub fn Host.expect_to_halt_with(edit self, register: Register, value: u32) {
  expect @machine.run(1000) == :halted and @machine.register(register) == value
}

test "with no call, the sum's program halts with 11" {
  var host = Host.beside_sum("f: ret")
  host.expect_to_halt_with(:r0, 11)
}
