test "the numbers are sorted wherever the ticks fall" {
  period = each(3..40)  // The handler takes two instructions.
  var machine = Machine.new(duocore.assemble(source), 1024)
  expected = numbers(machine).sorted()
  while machine.run(period) is :paused { machine.raise(clock_line) }
  expect numbers(machine) == expected and machine.register(:r4) == 1987
}
