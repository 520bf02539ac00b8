// A routine has interrupts of its own, and the program's are put back whole.
import duocore { Fault, Report, Target }
import ./helpers
import ./host { Host }

// Line 2's handler counts its runs, in the word at 200.
const counter =
  ".vector 2, tick / .isa byte / tick: mov x, 200 / ld y, [x] / add y, 1 / st y, [x] / iret"

fn ticks(host: Host) -> u32 { host.machine.memory().load_le32(200) }

// Line 0's handler counts its runs in r14.
const clocked = ".vector 0, tick / halt / tick: add r14, r14, 1 / rfe"

// This program has interrupts disabled after two instructions. Line 2's handler adds 1 to r0.
fn masking(routine: Str) -> Text {
  tick = ".vector 2, tick / .isa byte / tick: add a, 1 / iret"
  "mov r0, 5 / mask / unmask / halt / {routine} / {tick}"
}

// ---- A routine's own lines are taken in its call ----

test "a routine can be interrupted" {
  var host = Host.beside_sum("f: swi 2 / ret / .vector 2, tick / .isa byte / tick: add d, 1 / iret")
  expect host.machine.call(host.f, 1000) is Report { results: [0, 0, 0, 1], crossing_cycles: 5, .. }
  host.expect_to_run_on()
}

test "a routine's interrupt is taken in its call, wherever the program is paused" {
  var host = Host(masking("f: swi 2 / ret"), paused_after: each(1, 2))
  if each(false, true) {
    expect host.machine.call(host.f, 1) fails :not_returned(1)
  } else {
    report = host.machine.call(host.f, 1000)
    expect report.results[0] == 1 and report.crossing_cycles == 5
  }

  host.expect_to_halt_with(:r0, 5)
}

test "a routine's line with no handler faults, though the program has interrupts disabled" {
  var host = Host(masking("f: swi 3 / ret"), paused_after: 2)
  expect host.machine.call(host.f, 1000) fails Fault {
    at: Target { isa: :word, address: 56 },
    problem: :no_handler(3),
  }

  host.expect_to_halt_with(:r0, 5)
}

// ---- The program's pending lines wait for the program ----

test "a pending line waits for the program" {
  var host = Host("{clocked} / f: ret")
  host.machine.raise(0)
  expect host.machine.call(host.f, each(1000, 1)).tally.instructions(:word) == 1
  host.expect_to_halt_with(:r14, 1)
}

test "a pending interrupt is taken once, by the program, however a call ends" {
  var host = Host.beside_sum("f: {each("ret", "halt", "rfe", "b f")} / {counter}")
  host.machine.raise(2)
  _ = host.machine.call(host.f, each(0, 1, 6)) catch _ {}
  expect ticks(host) == 0
  host.expect_to_run_on()
  expect ticks(host) == 1
}

test "a line with no handler stays pending if it was before the call" {
  var host = Host.beside_sum("f: add r0, r0, r1 / ret")
  host.machine.raise(5)
  expect host.machine.call(host.f, 9) succeeds
  expect host.machine.run(9) fails Fault { problem: :no_handler(5), .. }
}

test "a routine can take a line of its own, though that line is also waiting for the program" {
  var host = Host("{clocked} / f: swi 0 / ret")
  host.machine.raise(0)
  expect host.machine.call(host.f, 1000).tally.instructions(:word) == 4
  host.expect_to_halt_with(:r14, 1)
}

test "a routine's `unmask` doesn't let a device into the program's critical section" {
  program = "mask / ldr r0, [r4+200] / add r0, r0, 1 / str r0, [r4+200] / unmask"
    + " / ldr r0, [r4+200] / halt"
  tick = ".vector 0, tick / tick: ldr r5, [r4+200] / add r5, r5, 1 / str r5, [r4+200] / rfe"
  var host = Host("{program} / {tick} / f: mask / unmask / ret", paused_after: 2)
  host.machine.raise(0)
  expect host.machine.call(host.f, 1000).tally.instructions(:word) == 3
  host.expect_to_halt_with(:r0, 2)
}

// ---- Nothing that a routine does to its interrupts outlasts its call ----

test "a routine can't leave interrupts disabled, or a line pending" {
  var host =
    Host.beside_sum("f: mask / swi 2 / last: {each("ret", "halt", "rfe", "b last")} / {counter}")
  _ = host.machine.call(host.f, 9) catch _ {}
  host.expect_to_run_on()
  expect ticks(host) == 0
  host.machine.raise(2)
  expect host.machine.run(9) == :halted and ticks(host) == 1
}

test "a routine can't leave interrupts enabled" {
  var machine = helpers.load(".entry main\n.isa byte\nei\nret\nmain: di\nint 1\nhlt")
  expect machine.run(1) == :paused
  expect machine.call(36, 2) succeeds
  expect machine.run(9) == :halted
}

test "a line that a routine has masked is taken by nobody" {
  var host = Host(masking("f: mask / swi 2 / ret"), paused_after: each(1, 2))
  expect host.machine.call(host.f, 1000).results[0] == 0
  host.expect_to_halt_with(:r0, 5)
}

test "a line with no handler doesn't outlast the call that raised it" {
  var host = Host.beside_sum("f: swi 5 / ret"), masked = Host.beside_sum("f: mask / swi 5 / ret")
  expect host.machine.call(host.f, 9) fails Fault { problem: :no_handler(5), .. }
  host.expect_to_run_on()
  expect masked.machine.call(masked.f, 9) succeeds
  masked.expect_to_run_on()
}

test "a call that ends inside a handler doesn't block that line" {
  var host = Host.beside_sum(
    "f: swi 2 / .vector 2, stuck / stuck: {each("ret", "halt", "bx sp", "b stuck")}"
  )
  _ = host.machine.call(host.f, 9) catch _ {}
  host.expect_to_run_on()
  host.machine.write(60, u32(0x1000_0000).le_bytes())  // The handler is now a `halt`.
  host.machine.raise(2)
  expect host.machine.run(1) == :halted and host.machine.pc().address == 60
}

// ---- A routine starts in no handler, even if the program is in one ----

test "a routine can enter the handler that the program is in, and clash with its stores" {
  handler = "h: ldr r5, [r4+200] / add r5, r5, 1 / str r5, [r4+200] / rfe"
  var host = Host(".vector 0, h / halt / {handler} / f: swi 0 / ret")
  host.machine.raise(0)
  expect host.machine.run(1) == :paused
  expect host.machine.call(host.f, 1000).tally.instructions(:word) == 6
  expect host.machine.run(1000) == :halted and ticks(host) == 1
}

test "a routine can't exit from the program's handler" {
  program = "ldr r0, [r4+200] / add r0, r0, 1 / str r0, [r4+200] / halt"
  var host = Host(".vector 0, tick / {program} / tick: nop / f: rfe")
  host.machine.raise(0)
  expect host.machine.run(1) == :paused
  expect host.machine.call(host.f, 1000) fails Fault {
    at: Target { isa: :word, address: 56 },
    problem: :not_in_interrupt,
  }

  host.expect_to_halt_with(:r0, 1)
}

test "a handler still exits to its own place and flags, though a routine has tried to exit" {
  var machine = helpers.load("""
    .entry main
    .vector 3, handler
    .isa byte
      iret
    main: cmp a, 1
      int 3
      hlt
    .isa word
    handler: adds r4, r4, 1
      rfe
    """)

  expect machine.run(2) == :paused
  (pc, flags) = (machine.pc(), machine.flags())
  expect machine.run(1) == :paused
  expect machine.call(36, 9) fails Fault {
    at: Target { isa: :byte, address: 36 },
    problem: :not_in_interrupt,
  }

  expect machine.run(1) == :paused and machine.pc() == pc and machine.flags() == flags
}
