import duocore {
  BadCall, Fault, Isa, LinkMap, Machine, Origin, Prices, Problem, Register, Report, Stack, Target,
}
import ./helpers { code }

const sum_of_two = ".isa word / mov r0, 5 / mov r4, 6 / add r0, r0, r4 / halt"
const adder = "f: add r0, r0, r1 / ret"

// A machine that has a routine at `f`.
data Host { machine: Machine, map: LinkMap, f: u32 }

// The machine is two instructions into `sum_of_two`. A ` / ` separates the lines.
fn Host.new(lines: Str) -> Host {
  Host.load([("app", sum_of_two), ("lib", ".export f / .isa word / {lines}")], paused_after: 2)
}

// The lines have the program too.
fn Host.alone(lines: Str, paused_after: Size = 0) -> Host {
  Host.load([("all", ".export f / .isa word / {lines}")], paused_after)
}

fn Host.load(sources: [(Text, Text)], paused_after: Size) -> Host {
  linked = duocore.link(sources.map(((name, source)) => { (name, helpers.module_of(source)) }))

  var machine = Machine.new(linked.image, 1 << 20)
  expect machine.run(paused_after) == :paused
  Host { machine, map: linked.map, f: linked.map.value_of("f") else panic("`f` is exported") }
}

fn Host.expect_to_run_on(edit self) {
  untouched = Host(adder).machine
  expect @machine.pc() == untouched.pc() and @machine.flags() == untouched.flags()
  expect Register.all.all(register => @machine.register(register) == untouched.register(register))
  expect @machine.run(9) == :halted and @machine.register(:r0) == 11
}

fn Host.expect_to_halt_with(edit self, register: Register, value: u32) {
  expect @machine.run(1000) == :halted and @machine.register(register) == value
}

test "a routine gets its arguments, and its `ret` counts against the limit" {
  var host = Host(adder)
  expect host.f == 0x8000_0038
  report = host.machine.call(host.f, 2, [3, 8, 0, 0])
  expect report.results == [11, 8, 0, 0] and report.tally.instructions(:word) == 2
  expect Isa.all.all(isa => report.tally.crossings_into(isa) == 0)
  expect [Register.r0, :r1, :sp].map(register => host.machine.register(register)) == [5, 0, 1 << 20]
  limit = each(0, 1)
  expect host.machine.call(host.f, limit, [3, 8, 0, 0]) fails BadCall(bad)
    and bad == :not_returned(limit)
  host.expect_to_run_on()
}

test "each call reports its own work, and the machine's tally has it all" {
  var host = Host("f: bl twice / bl twice / ret / .isa byte / twice: add a, a / ret")
  report = host.machine.call(host.f, 1000, [5, 0, 0, 0])
  expect report is Report { results: [20, 0, 0, 0], crossing_cycles: 10, .. }
  expect report.tally.instructions(:word) == 3 and report.tally.instructions(:byte) == 4
  expect host.machine.call(host.f, 1000, [5, 0, 0, 0]) == report
  total = host.machine.tally()
  expect total.instructions(:word) == 8 and total.instructions(:byte) == 8
  expect total.crossing_cycles() == 20
  prices = Prices { into_byte: 100, into_word: 10 }
  expect host.machine.call(host.f, 1000, prices: prices).crossing_cycles == 220
  host.expect_to_run_on()
}

test "what a routine writes to memory stays" {
  var host =
    Host("f: mov r4, count / ldr r0, [r4] / add r0, r0, 1 / str r0, [r4] / ret / count: .u32 0")
  for count in 1..=3 { expect host.machine.call(host.f, 1000).results[0] == count }
  host.expect_to_run_on()
}

test "a routine can be interrupted" {
  var host = Host("f: swi 2 / ret / .vector 2, tick / .isa byte / tick: add d, 1 / iret")
  expect host.machine.call(host.f, 1000) is Report { results: [0, 0, 0, 1], crossing_cycles: 5, .. }
  host.expect_to_run_on()
}

test "a routine's fault can be traced, and its work until then stays" {
  var host = Host("f: mov r4, 200 / str r0, [r4] / mov r4, -4 / ldr r0, [r4]")
  expect host.machine.call(host.f, 1000, [9, 0, 0, 0]) fails Fault { at, .. }
    and at == Target { isa: :word, address: 68 }
    and host.map.origin_of(at.bits()) == Origin { module: "lib", line: 6 }
  expect host.machine.memory().le32(200) == 9 and host.machine.tally().instructions(:word) == 5
  host.expect_to_run_on()
}

test "a routine that spins is stopped at the limit" {
  var host = Host("f: b f")
  expect host.machine.call(host.f, 1000) fails BadCall(bad)
    and bad == :not_returned(1000)
    and "{bad}" == "the routine didn't return within max_instructions (1000)"
  expect host.machine.tally().instructions(:word) == 1002
  host.expect_to_run_on()
}

test "a routine's halt ends the call, and not the program" {
  var host = Host("f: mov r4, 0 / halt")
  expect host.machine.call(host.f, 1000) fails BadCall(bad)
    and bad == :halted(Target { isa: :word, address: 60 })
    and "{bad}" == "word code at 0x003c: the routine halted instead of returning"
  expect host.machine.tally().instructions(:word) == 3
  host.expect_to_run_on()
}

test "a bad target and a stack with no room are faults at the target" {
  var host = Host(adder)
  expect host.machine.call(0x8000_0026, 1000) fails Fault {
    at: Target { isa: :word, address: 0x26 },
    problem: :misaligned_code,
  }

  expect host.machine.call(0x8010_0000, 1000) fails Fault {
    at: Target { isa: :word, address: 0x10_0000 },
    problem: :outside_memory(0x10_0000),
  }

  sp: u32 = each(0, 3, 0x10_0001)
  host.machine.set_register(:sp, sp)
  memory = copy host.machine.memory()
  expect host.machine.call(host.f, each(0, 1000), [1, 2, 3, 4]) fails Fault { at, problem }
    and at == Target { isa: :word, address: 56 }
    and problem == :outside_memory(sp -% 4)
  expect host.machine.register(:sp) == sp and host.machine.memory() == memory
  expect host.machine.tally().instructions(:word) == 2
  host.machine.set_register(:sp, 1 << 20)
  host.expect_to_run_on()
}

test "neither set crosses to reach the host, and no flags are translated for it" {
  isa = each(Isa.all)
  var host = Host(code(isa, "f: mov x, 1 / cmp a, x / ret", "f: mov r9, 1 / cmp r0, r9 / ret"))
  report = host.machine.call(host.f, 1000)
  expect report.tally.instructions(isa) == 3 and report.crossing_cycles == 0
  expect host.machine.tally().crossing_cycles() == 0
  host.expect_to_run_on()
}

test "only a `ret` returns to the host" {
  var host = Host(each("f: pop r4 / bx r4", "f: pop r4 / blx r4", ".isa byte / f: pop x / jmp x"))
  expect host.machine.call(each(host.f, 0xffff_ffff), 1000) fails Fault {
    at,
    problem: :misaligned_code,
  } and at.bits() == 0xffff_ffff

  host.expect_to_run_on()
}

test "a routine may return from the other set" {
  var host = Host("f: pop r4 / push r4 / b out / .isa byte / out: ret")
  expect host.machine.call(host.f, 4).crossing_cycles == 3
  host.expect_to_run_on()
}

test "a routine sees the machine's registers and flags, before, during and after its run" {
  var machine = helpers.load("""
    .entry main
    .isa word
      mov r1, r4
      mov r2, sp
      mrs r3
      cmp r4, r4
      ret
    main: subs r4, r4, 6
      bne done
      mov r4, 0
    done: halt
    """)

  expect machine.call(0x8000_0024, 9).results == [0, 0, 1020, 0]
  expect machine.run(1) == :paused
  for _ in 0..2 {
    expect machine.call(0x8000_0024, 9).results == [0, u32.wrap(-6), 1020, 0x8800_0000]
    expect machine.run(9) == :halted and machine.register(:r4) == u32.wrap(-6)
  }
}

// Line 2's handler counts its runs, in the word at 200.
const counter =
  ".vector 2, tick / .isa byte / tick: mov x, 200 / ld y, [x] / add y, 1 / st y, [x] / iret"

fn Host.ticks(self) -> u32 { @machine.memory().load_le32(200) }

test "a pending interrupt is taken once, by the program, however a call ends" {
  var host = Host("f: {each("ret", "halt", "rfe", "b f")} / {counter}")
  host.machine.raise(2)
  _ = host.machine.call(host.f, each(0, 1, 6)) catch _ {}
  expect host.ticks() == 0
  host.expect_to_run_on()
  expect host.ticks() == 1
}

test "a routine can't leave interrupts disabled, or a line pending" {
  var host = Host("f: mask / swi 2 / last: {each("ret", "halt", "rfe", "b last")} / {counter}")
  _ = host.machine.call(host.f, 9) catch _ {}
  host.expect_to_run_on()
  expect host.ticks() == 0
  host.machine.raise(2)
  expect host.machine.run(9) == :halted and host.ticks() == 1
}

test "a routine can't leave interrupts enabled" {
  var machine = helpers.load(".entry main\n.isa byte\nei\nret\nmain: di\nint 1\nhlt")
  expect machine.run(1) == :paused
  expect machine.call(36, 2) succeeds
  expect machine.run(9) == :halted
}

test "a call that ends inside a handler doesn't block that line" {
  var host = Host("f: swi 2 / .vector 2, stuck / stuck: {each("ret", "halt", "bx sp", "b stuck")}")
  _ = host.machine.call(host.f, 9) catch _ {}
  host.expect_to_run_on()
  host.machine.write(60, u32(0x1000_0000).le_bytes())  // The handler is now a `halt`.
  host.machine.raise(2)
  expect host.machine.run(1) == :halted and host.machine.pc().address == 60
}

test "a handler still exits to its own place and flags, though a routine has tried to exit" {
  var machine = helpers.load("""
    .entry main
    .vector 3, handler
    .isa byte
      iret
    main: cmp a, 1
      int 3
      hlt
    .isa word
    handler: adds r4, r4, 1
      rfe
    """)

  expect machine.run(2) == :paused
  (pc, flags) = (machine.pc(), machine.flags())
  expect machine.run(1) == :paused
  expect machine.call(36, 9) fails Fault {
    at: Target { isa: :byte, address: 36 },
    problem: :not_in_interrupt,
  }

  expect machine.run(1) == :paused and machine.pc() == pc and machine.flags() == flags
}

test "a line with no handler doesn't outlast the call that raised it" {
  var host = Host("f: swi 5 / ret"), masked = Host("f: mask / swi 5 / ret")
  expect host.machine.call(host.f, 9) fails Fault { problem: :no_handler(5), .. }
  host.expect_to_run_on()
  expect masked.machine.call(masked.f, 9) succeeds
  masked.expect_to_run_on()
}

test "a line with no handler stays pending if it was before the call" {
  var host = Host(adder)
  host.machine.raise(5)
  expect host.machine.call(host.f, 9) succeeds
  expect host.machine.run(9) fails Fault { problem: :no_handler(5), .. }
}

const clocked = ".vector 0, tick / halt / tick: add r14, r14, 1 / rfe"

test "a pending line waits for the program" {
  var host = Host.alone("{clocked} / f: ret")
  host.machine.raise(0)
  expect host.machine.call(host.f, each(1000, 1)).tally.instructions(:word) == 1
  host.expect_to_halt_with(:r14, 1)
}

test "a routine can take a line of its own, though that line is also waiting for the program" {
  var host = Host.alone("{clocked} / f: swi 0 / ret")
  host.machine.raise(0)
  expect host.machine.call(host.f, 1000).tally.instructions(:word) == 4
  host.expect_to_halt_with(:r14, 1)
}

test "a routine's `unmask` doesn't let a device into the program's critical section" {
  program = "mask / ldr r0, [r4+200] / add r0, r0, 1 / str r0, [r4+200] / unmask"
    + " / ldr r0, [r4+200] / halt"
  tick = ".vector 0, tick / tick: ldr r5, [r4+200] / add r5, r5, 1 / str r5, [r4+200] / rfe"
  var host = Host.alone("{program} / {tick} / f: mask / unmask / ret", paused_after: 2)
  host.machine.raise(0)
  expect host.machine.call(host.f, 1000).tally.instructions(:word) == 3
  host.expect_to_halt_with(:r0, 2)
}

// Its interrupts are disabled after two instructions. Line 2's handler adds 1 to r0.
fn Host.masking(routine: Str, paused_after: Size) -> Host {
  tick = ".vector 2, tick / .isa byte / tick: add a, 1 / iret"
  Host.alone("mov r0, 5 / mask / unmask / halt / {routine} / {tick}", paused_after)
}

test "a routine's interrupt is taken in its call, wherever the program is paused" {
  var host = Host.masking("f: swi 2 / ret", paused_after: each(1, 2))
  if each(false, true) {
    expect host.machine.call(host.f, 1) fails :not_returned(1)
  } else {
    report = host.machine.call(host.f, 1000)
    expect report.results[0] == 1 and report.crossing_cycles == 5
  }

  host.expect_to_halt_with(:r0, 5)
}

test "a line that a routine has masked is taken by nobody" {
  var host = Host.masking("f: mask / swi 2 / ret", paused_after: each(1, 2))
  expect host.machine.call(host.f, 1000).results[0] == 0
  host.expect_to_halt_with(:r0, 5)
}

test "a routine's line with no handler faults, though the program has interrupts disabled" {
  var host = Host.masking("f: swi 3 / ret", paused_after: 2)
  expect host.machine.call(host.f, 1000) fails Fault {
    at: Target { isa: :word, address: 56 },
    problem: :no_handler(3),
  }

  host.expect_to_halt_with(:r0, 5)
}

test "a routine can't exit from the program's handler" {
  program = "ldr r0, [r4+200] / add r0, r0, 1 / str r0, [r4+200] / halt"
  var host = Host.alone(".vector 0, tick / {program} / tick: nop / f: rfe")
  host.machine.raise(0)
  expect host.machine.run(1) == :paused
  expect host.machine.call(host.f, 1000) fails Fault {
    at: Target { isa: :word, address: 56 },
    problem: :not_in_interrupt,
  }

  host.expect_to_halt_with(:r0, 1)
}

const spare = Stack { start: 4096, end: 8192 }

// Between the halves of its `li`, sp is 64, which is just above its data.
fn Host.inside_li_sp() -> Host {
  lines = "mask / li sp, 0x10040 / unmask / ldr r0, [r4+60] / halt / .u32 7 / f: ret"
  Host.alone(lines, paused_after: 2)
}

test "a call with its own stack doesn't push where the program's sp points" {
  var host = Host.inside_li_sp()
  expect host.machine.call(host.f, 1000, stack: each(spare, Stack { ..spare, end: 4100 })) succeeds
  host.expect_to_halt_with(:r0, 7)
}

test "if the return address doesn't fit, the fault is at the target, and nothing changes" {
  (start, end, problem): (u32, u32, Problem) = each(
    (4096, 4099, :outside_stack(4095)),
    (8192, 4096, :outside_stack(4092)),
    (0, 3, :outside_stack(0xffff_ffff)),
    (0x20_0000, 0x20_0000, :outside_stack(0x1f_fffc)),
    (4096, 0x20_0000, :outside_memory(0x1f_fffc)),
    (0, 0xffff_ffff, :outside_memory(0xffff_fffb)),
  )

  var host = Host.inside_li_sp()
  before = copy host.machine
  expect host.machine.call(host.f, each(0, 1000), stack: Stack { start, end }) fails Fault(fault)
    and fault == Fault { at: Target { isa: :word, address: 64 }, problem }
  expect host.machine.memory() == before.memory() and host.machine.tally() == before.tally()
  expect host.machine.register(:sp) == 64
  host.expect_to_halt_with(:r0, 7)
}

test "a runaway recursion stops at the start of its stack" {
  var host = Host.alone(".entry m / f: bl f / m: halt")
  before = copy host.machine.memory()
  expect host.machine.call(host.f, 1_000_000, stack: spare) fails Fault(fault)
    and fault == Fault { at: Target { isa: :word, address: 36 }, problem: :outside_stack(4092) }
    and "{fault.problem}" == "a push at 0x0ffc doesn't fit in the call's stack"
  expect host.machine.tally().instructions(:word) == 1023
  expect host.machine.memory()[..4096] == before[..4096]
  expect host.machine.memory()[8192..] == before[8192..]
  host.expect_to_halt_with(:sp, 1 << 20)
}

test "pops and ordinary stores may leave a call's stack, and so may the program afterwards" {
  routine = "f: mov r1, sp / str r0, [r4+200] / mov sp, 200 / pop r2 / mov sp, r1 / ret"
  var host = Host.alone("push r0 / halt / {routine}")
  expect host.machine.call(host.f, 1000, [9, 0, 0, 0], stack: spare).results == [9, 8188, 9, 0]
  host.expect_to_halt_with(:sp, (1 << 20) - 4)
}

test "a `ret` that pops the host's return address from another place doesn't end the call" {
  (routine, count) = each(
    ("f: bl g / mov r0, 42 / ret / g: push r0 / ret", 3),
    ("f: pop r4 / push r0 / push r4 / ret", 4),
    ("f: sub sp, sp, 1 / str r0, [sp] / ret", 3),
    (".isa byte / f: push a / ret", 2),
  )

  var host = Host.alone("halt / {routine}")
  stack = each(none, some(spare))
  expect host.machine.call(host.f, 1000, [0xffff_ffff, 0, 0, 0], stack: stack) fails Fault {
    at: Target { isa: :word, address: 0x7fff_ffff },
    problem: :misaligned_code,
  }

  expect Isa.all.sum(isa => host.machine.tally().instructions(isa)) == count
  host.expect_to_halt_with(:r0, 0)
}

test "a routine may pop its return address and push it back" {
  var host = Host.alone("halt / f: pop r4 / push r4 / ret")
  expect host.machine.call(host.f, 1000, stack: each(none, some(spare))) succeeds
  host.expect_to_halt_with(:r4, 0)
}
