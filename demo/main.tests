test "the numbers are sorted wherever the ticks fall" {
  period = each(3..40)  // The handler takes two instructions.
  var machine = Machine.new(duocore.assemble(source), 1024)
  expected = numbers(machine).sorted()
  while machine.run(period) is :paused { machine.raise(clock_line) }
  expect numbers(machine) == expected and machine.register(:r4) == 1987
}

test "the program counts every tick, though the host calls `compare` after each" {
  linked = duocore.link([("demo", duocore.assemble_module(".export compare\n{source}"))])
  compare = linked.map.value_of("compare") else panic("it's exported")
  var machine = Machine.new(linked.image, 1024), ticks = 0
  while machine.run(instructions_per_tick) is :paused {
    machine.raise(clock_line)
    ticks += 1
    expect machine.call(compare, 1000) succeeds
  }

  expect ticks > 0 and machine.register(:r14) == ticks
}
