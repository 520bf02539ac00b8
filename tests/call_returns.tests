// A call ends when a `ret` pops the host's return address from the place where it was pushed.
import duocore { Fault, Isa, Target }
import ./helpers { code }
import ./host { Host, spare }

test "neither set crosses to reach the host, and no flags are translated for it" {
  isa = each(Isa.all)
  var host =
    Host.beside_sum(code(isa, "f: mov x, 1 / cmp a, x / ret", "f: mov r9, 1 / cmp r0, r9 / ret"))
  report = host.machine.call(host.f, 1000)
  expect report.tally.instructions(isa) == 3 and report.crossing_cycles == 0
  expect host.machine.tally().crossing_cycles() == 0
  host.expect_to_run_on()
}

test "a routine may return from the other set" {
  var host = Host.beside_sum("f: pop r4 / push r4 / b out / .isa byte / out: ret")
  expect host.machine.call(host.f, 4).crossing_cycles == 3
  host.expect_to_run_on()
}

test "a routine may return from its handler" {
  var host =
    Host("halt / f: swi 1 / mov r0, 1 / ret / .vector 1, h / .isa byte / h: mov a, 7 / ret")
  report = host.machine.call(host.f, 1000)
  expect report.results[0] == 7 and report.crossing_cycles == 3
  expect report.tally.instructions(:word) == 1 and report.tally.instructions(:byte) == 2
  host.expect_to_halt_with(:r0, 0)
}

test "a routine may pop its return address and push it back" {
  var host = Host("halt / f: pop r4 / push r4 / ret")
  expect host.machine.call(host.f, 1000, stack: each(none, some(spare))) succeeds
  host.expect_to_halt_with(:r4, 0)
}

test "only a `ret` returns to the host" {
  var host =
    Host.beside_sum(each("f: pop r4 / bx r4", "f: pop r4 / blx r4", ".isa byte / f: pop x / jmp x"))
  expect host.machine.call(each(host.f, 0xffff_ffff), 1000) fails Fault {
    at,
    problem: :misaligned_code,
  } and at.bits() == 0xffff_ffff

  host.expect_to_run_on()
}

test "a `ret` that pops the host's return address from another place doesn't end the call" {
  (routine, count) = each(
    ("f: bl g / mov r0, 42 / ret / g: push r0 / ret", 3),
    ("f: pop r4 / push r0 / push r4 / ret", 4),
    ("f: sub sp, sp, 1 / str r0, [sp] / ret", 3),
    (".isa byte / f: push a / ret", 2),
  )

  var host = Host("halt / {routine}")
  stack = each(none, some(spare))
  expect host.machine.call(host.f, 1000, [0xffff_ffff, 0, 0, 0], stack: stack) fails Fault {
    at: Target { isa: :word, address: 0x7fff_ffff },
    problem: :misaligned_code,
  }

  expect Isa.all.sum(isa => host.machine.tally().instructions(isa)) == count
  host.expect_to_halt_with(:r0, 0)
}
