import duocore { Fault, Isa }
import ./helpers { code, load, run_to_halt }

test "an interrupt at any instruction goes unnoticed, whichever set handles it" {
  source = """
    .vector 3, handler
    .isa byte
      mov a, 1
      cmp a, 2
      call choose
      sbb b, 0
      hlt
    .isa word
    choose: blo lower
      halt
    lower: sbc r2, r0, 7
      ret
    handler:
    {code(each(Isa.all), "add z, 1\ndi\niret", "adds r9, r9, 1\nmask\nrfe")}
    """

  var machine = load(source)
  for _ in 0..each(1..=8) {
    (pc, flags) = (machine.pc(), machine.flags())
    machine.raise(3)
    expect machine.run(3) == :paused and machine.pc() == pc and machine.flags() == flags
    _ = machine.run(1)
  }

  expect machine.run(99) == :halted and machine.pc() == run_to_halt(source).pc()
  expect machine.register(:r1) == u32.wrap(-1) and machine.register(:r2) == u32.wrap(-7)
}

// Each step appends a hex digit to r0, which shows the order in which they ran.
test "only a more urgent line interrupts a handler" {
  machine = run_to_halt("""
    .vector 1, urgent
    .vector 4, middle
    .vector 6, idle
    .isa byte
      int 4
      shl a, 4
      hlt
    urgent: shl a, 4
      or a, 1
      iret
    idle: shl a, 4
      or a, 6
      iret
    .isa word
    middle: swi 6
      swi 1
      lsl r0, r0, 4
      orr r0, r0, 4
      rfe
    """)

  expect machine.register(:r0) == 0x1460
}

test "a line waits while interrupts are disabled, and is then taken once" {
  machine = run_to_halt("""
    .vector 0, handler
    .isa byte
      di
      int 0
      int 0
      mov b, 5
      jmp other
    handler: add a, b
      iret
    .isa word
    other: unmask
      mov r1, 0
      halt
    """)

  expect machine.register(:r0) == 5
}

test "a halted machine still handles interrupts" {
  var machine = run_to_halt(".vector 7, tick\n.isa word\nhalt\n.isa byte\ntick: add a, 1\niret")
  machine.raise(7)
  expect machine.run(9) == :halted and machine.register(:r0) == 1 and machine.pc().isa == :word
}

test "a missing handler and a stray exit are faults" {
  var unhandled = load(".isa word\nswi 2\nhalt"), stray = load(".isa byte\niret")
  expect unhandled.run(9) fails Fault { problem: :no_handler(2), .. }
  expect stray.run(9) fails Fault { problem: :not_in_interrupt, .. }
}

test "all eight lines can nest, in alternating sets, and each exit restores its own flags" {
  var source = ".isa byte\nint 7\nhlt\n"
  for line in 0..8 {
    // Line 0 raises nothing. Each handler adds its own comparison's verdict to the total in r0.
    (byte_raise, word_raise) = if line > 0 {
      ("int {line - 1}", "swi {line - 1}")
    } else {
      ("", "")
    }

    handler = code(
      Isa.all[line % 2],
      "cmp b, {line}\n{byte_raise}\njae done{line}\nadd a, {1 << line}\ndone{line}: iret",
      "cmp r1, {line}\n{word_raise}\nbhs done{line}\nadd r0, r0, {1 << line}\ndone{line}: rfe",
    )

    source.add(".vector {line}, line{line}\nline{line}: {handler}\n")
  }

  var machine = load(source)
  machine.set_register(:r1, 3)
  expect machine.run(99) == :halted and machine.register(:r0) == 0xf0
  expect machine.tally().crossings_into(:word) == 8 and machine.tally().crossings_into(:byte) == 8
}
