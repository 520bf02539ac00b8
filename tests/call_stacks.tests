// Where a call pushes: on the program's stack, or on one of its own.
import duocore { Fault, Problem, Stack, Target }
import ./host { Host, spare }

// After two instructions, this is between the halves of its `li`. Then sp is 64, which is just
// above its data.
const li_sp = "mask / li sp, 0x10040 / unmask / ldr r0, [r4+60] / halt / .u32 7 / f: ret"

test "a program's stack with no room is a fault at the target, and nothing changes" {
  var host = Host.beside_sum("f: add r0, r0, r1 / ret")
  sp: u32 = each(0, 3, 0x10_0001)
  host.machine.set_register(:sp, sp)
  memory = copy host.machine.memory()
  expect host.machine.call(host.f, each(0, 1000), [1, 2, 3, 4]) fails Fault { at, problem }
    and at == Target { isa: :word, address: 56 }
    and problem == :outside_memory(sp -% 4)
  expect host.machine.register(:sp) == sp and host.machine.memory() == memory
  expect host.machine.tally().instructions(:word) == 2
  host.machine.set_register(:sp, 1 << 20)
  host.expect_to_run_on()
}

test "if the return address doesn't fit, the fault is at the target, and nothing changes" {
  (start, end, problem): (u32, u32, Problem) = each(
    (4096, 4099, :outside_stack(4095)),
    (8192, 4096, :outside_stack(4092)),
    (0, 3, :outside_stack(0xffff_ffff)),
    (0x20_0000, 0x20_0000, :outside_stack(0x1f_fffc)),
    (4096, 0x20_0000, :outside_memory(0x1f_fffc)),
    (0, 0xffff_ffff, :outside_memory(0xffff_fffb)),
  )

  var host = Host(li_sp, paused_after: 2)
  before = copy host.machine
  expect host.machine.call(host.f, each(0, 1000), stack: Stack { start, end }) fails Fault(fault)
    and fault == Fault { at: Target { isa: :word, address: 64 }, problem }
  expect host.machine.memory() == before.memory() and host.machine.tally() == before.tally()
  expect host.machine.register(:sp) == 64
  host.expect_to_halt_with(:r0, 7)
}

test "a call with its own stack doesn't push where the program's sp points" {
  var host = Host(li_sp, paused_after: 2)
  expect host.machine.call(host.f, 1000, stack: each(spare, Stack { ..spare, end: 4100 })) succeeds
  host.expect_to_halt_with(:r0, 7)
}

test "a runaway recursion stops at the start of its stack" {
  var host = Host(".entry m / f: bl f / m: halt")
  before = copy host.machine.memory()
  expect host.machine.call(host.f, 1_000_000, stack: spare) fails Fault(fault)
    and fault == Fault { at: Target { isa: :word, address: 36 }, problem: :outside_stack(4092) }
    and "{fault.problem}" == "a push at 0x0ffc doesn't fit in the call's stack"
  expect host.machine.tally().instructions(:word) == 1023
  expect host.machine.memory()[..4096] == before[..4096]
  expect host.machine.memory()[8192..] == before[8192..]
  host.expect_to_halt_with(:sp, 1 << 20)
}

const pushing_handler =
  "halt / f: swi 1 / ret / .vector 1, h / .isa byte / h: push a / pop b / iret"

test "a call's stack needn't be aligned, and its handlers push there too" {
  var host = Host(pushing_handler)
  report = host.machine.call(host.f, 1000, [9, 0, 0, 0], stack: Stack { start: 4097, end: 4105 })
  expect report.results == [9, 9, 0, 0] and report.crossing_cycles == 5
  expect report.tally.instructions(:word) == 2 and report.tally.instructions(:byte) == 3
}

test "a handler's push can't leave the call's stack by even a byte" {
  var host = Host(pushing_handler)
  stack = Stack { start: 4098, end: 4105 }
  expect host.machine.call(host.f, 1000, [9, 0, 0, 0], stack: stack) fails Fault(fault)
    and fault == Fault { at: Target { isa: :byte, address: 48 }, problem: :outside_stack(4097) }
  expect host.machine.memory().le32(4097) == 0
}

test "the return address is pushed even with a limit of 0" {
  var host = Host(pushing_handler)
  stack = Stack { start: 4097, end: 4105 }
  expect host.machine.call(host.f, 0, [9, 0, 0, 0], stack: stack) fails :not_returned(0)
  expect host.machine.memory().le32(4101) == 0xffff_ffff
}

test "pops and ordinary stores may leave a call's stack, and so may the program afterwards" {
  routine = "f: mov r1, sp / str r0, [r4+200] / mov sp, 200 / pop r2 / mov sp, r1 / ret"
  var host = Host("push r0 / halt / {routine}")
  expect host.machine.call(host.f, 1000, [9, 0, 0, 0], stack: spare).results == [9, 8188, 9, 0]
  host.expect_to_halt_with(:sp, (1 << 20) - 4)
}
