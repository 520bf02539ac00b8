// Runs merger.asm under a ticking clock, and prints its results and what its crossings cost.
import duocore { Cause, Machine }

const source: Str = embed "merger.asm"
const clock_line = 0
const instructions_per_tick = 25

// They're the first thing in the image after its header.
fn numbers(machine: Machine) -> List<u32> {
  machine.memory()[duocore.header_size..][..32].load_le32s(number => number)
}

fn print_row(title: Str, byte: Str, word: Str) {
  Console.print("{title.pad_end(28)}{byte.pad_start(6)}{word.pad_start(6)}")
}

fn main() {
  var machine = Machine.new(duocore.assemble(source))
  Console.print("before: {numbers(machine)}")
  while machine.run(instructions_per_tick) is :paused { machine.raise(clock_line) }
  Console.print("after:  {numbers(machine)}")
  Console.print("r4 is still {machine.register(:r4)}, after {machine.register(:r14)} clock ticks\n")

  tally = machine.tally()
  print_row("", "byte", "word")
  print_row("instructions", "{tally.instructions(:byte)}", "{tally.instructions(:word)}")
  for cause in Cause.all {
    title = "entered by {cause.name.replace("_", " ")}"
    print_row(title, "{tally.crossings(:byte, cause)}", "{tally.crossings(:word, cause)}")
  }

  Console.print("\n{tally.flag_translations} crossings inverted the carry")
  Console.print("crossings cost {tally.crossing_cycles()} cycles in all")
}
