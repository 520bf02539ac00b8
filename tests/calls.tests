// What the host's call is given, what it reports, and how it fails. The files beside this one test
// its interrupts, its stack and its return.
import duocore { BadCall, Fault, Isa, Origin, Prices, Register, Report, Target }
import ./helpers
import ./host { Host }

const adder = "f: add r0, r0, r1 / ret"

test "a routine gets its arguments, and its `ret` counts against the limit" {
  var host = Host.beside_sum(adder)
  expect host.f == 0x8000_0038
  report = host.machine.call(host.f, 2, [3, 8, 0, 0])
  expect report.results == [11, 8, 0, 0] and report.tally.instructions(:word) == 2
  expect Isa.all.all(isa => report.tally.crossings_into(isa) == 0)
  expect [Register.r0, :r1, :sp].map(register => host.machine.register(register)) == [5, 0, 1 << 20]
  limit = each(0, 1)
  expect host.machine.call(host.f, limit, [3, 8, 0, 0]) fails BadCall(bad)
    and bad == :not_returned(limit)
  host.expect_to_run_on()
}

test "a routine sees the machine's registers and flags, before, during and after its run" {
  var machine = helpers.load("""
    .entry main
    .isa word
      mov r1, r4
      mov r2, sp
      mrs r3
      cmp r4, r4
      ret
    main: subs r4, r4, 6
      bne done
      mov r4, 0
    done: halt
    """)

  expect machine.call(0x8000_0024, 9).results == [0, 0, 1020, 0]
  expect machine.run(1) == :paused
  for _ in 0..2 {
    expect machine.call(0x8000_0024, 9).results == [0, u32.wrap(-6), 1020, 0x8800_0000]
    expect machine.run(9) == :halted and machine.register(:r4) == u32.wrap(-6)
  }
}

test "each call reports its own work, and the machine's tally has it all" {
  var host = Host.beside_sum("f: bl twice / bl twice / ret / .isa byte / twice: add a, a / ret")
  report = host.machine.call(host.f, 1000, [5, 0, 0, 0])
  expect report is Report { results: [20, 0, 0, 0], crossing_cycles: 10, .. }
  expect report.tally.instructions(:word) == 3 and report.tally.instructions(:byte) == 4
  expect host.machine.call(host.f, 1000, [5, 0, 0, 0]) == report
  total = host.machine.tally()
  expect total.instructions(:word) == 8 and total.instructions(:byte) == 8
  expect total.crossing_cycles() == 20
  prices = Prices { into_byte: 100, into_word: 10 }
  expect host.machine.call(host.f, 1000, prices: prices).crossing_cycles == 220
  host.expect_to_run_on()
}

test "what a routine writes to memory stays" {
  var host = Host.beside_sum(
    "f: mov r4, count / ldr r0, [r4] / add r0, r0, 1 / str r0, [r4] / ret / count: .u32 0"
  )
  for count in 1..=3 { expect host.machine.call(host.f, 1000).results[0] == count }
  host.expect_to_run_on()
}

test "a routine's fault can be traced, and its work until then stays" {
  var host = Host.beside_sum("f: mov r4, 200 / str r0, [r4] / mov r4, -4 / ldr r0, [r4]")
  expect host.machine.call(host.f, 1000, [9, 0, 0, 0]) fails Fault { at, .. }
    and at == Target { isa: :word, address: 68 }
    and host.map.origin_of(at.bits()) == Origin { module: "lib", line: 6 }
  expect host.machine.memory().le32(200) == 9 and host.machine.tally().instructions(:word) == 5
  host.expect_to_run_on()
}

test "a bad target is a fault at that target" {
  var host = Host.beside_sum(adder)
  expect host.machine.call(0x8000_0026, 1000) fails Fault {
    at: Target { isa: :word, address: 0x26 },
    problem: :misaligned_code,
  }

  expect host.machine.call(0x8010_0000, 1000) fails Fault {
    at: Target { isa: :word, address: 0x10_0000 },
    problem: :outside_memory(0x10_0000),
  }

  expect host.machine.tally().instructions(:word) == 2
  host.expect_to_run_on()
}

test "a routine that spins is stopped at the limit" {
  var host = Host.beside_sum("f: b f")
  expect host.machine.call(host.f, 1000) fails BadCall(bad)
    and bad == :not_returned(1000)
    and "{bad}" == "the routine didn't return within max_instructions (1000)"
  expect host.machine.tally().instructions(:word) == 1002
  host.expect_to_run_on()
}

test "a routine's halt ends the call, and not the program" {
  var host = Host.beside_sum("f: mov r4, 0 / halt")
  expect host.machine.call(host.f, 1000) fails BadCall(bad)
    and bad == :halted(Target { isa: :word, address: 60 })
    and "{bad}" == "word code at 0x003c: the routine halted instead of returning"
  expect host.machine.tally().instructions(:word) == 3
  host.expect_to_run_on()
}
