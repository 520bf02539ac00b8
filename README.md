# duocore

A Stet package that emulates one processor with two instruction sets. The *byte set* has byte-sized opcodes, and its carry means "borrowed". The *word set* has fixed 32-bit words, and its carry means "didn't borrow". The top bit of every branch target selects the decoder, so jumps, calls, returns and interrupts cross in either direction. Both sets work on one register file, which a crossing never copies.

The package assembles and runs mixed images, and reports their results and what their crossings cost. [ISA.md](ISA.md) describes both sets and their assembly language.

## Using it

    stet add path/to/this/folder local/duocore

```stet
import local/duocore { Options }

const larger_of_two = """
  .isa byte
    cmp a, b        ; Byte code compares. Its a and b are the word set's r0 and r1.
    call pick
    hlt
  .isa word
  pick: bhs done    ; Word code acts on the comparison.
    mov r0, r1
  done: ret
  """

fn main() {
  image = duocore.assemble(larger_of_two)
  report = duocore.run(image, max_instructions: 1000, options: Options { arguments: [3, 8, 0, 0] })
  Console.print("{report.results[0]}, with {report.crossing_cycles} cycles spent on crossings")
}
```

That prints `8, with 7 cycles spent on crossings`. By default it costs 2 cycles to enter word code, 3 to enter byte code, and 1 more if the carry has to be inverted. `Options` can set other `prices`, and a `memory_size` other than 1 MiB.

| Call | What it does |
|-|-|
| `assemble(source)` | Returns an image, or fails with the line and its mistake |
| `run(image, max_instructions, options)` | Runs to the halt, and returns r0 to r3, a tally and the crossings' cycles. It fails on a bad image, on a fault, or if the program doesn't halt in time |
| `Machine.new(image, memory_size)` | Loads an image for you to drive |
| `machine.run(max_instructions)` | Returns `:halted` or `:paused`, or fails with a fault |
| `machine.raise(line)` | Raises an interrupt |
| `machine.register(r)`, `memory()`, `pc()`, `flags()`, `tally()` | Read the state |
| `machine.set_register(r, value)`, `write(address, bytes)` | Change it |
| `tally.crossings(into, cause)`, `instructions(isa)`, `flag_translations`, `crossing_cycles(prices)` | Break down a run's work and costs |

demo/main.stet drives a Machine: a byte-code sort calls a word-code comparison while a clock interrupts them both.

    stet build demo/main.stet -o tmp/demo && tmp/demo

## What's proved
These are proved of the decoders and of the core's single instructions, for every state.
- After a comparison, the tests for equality and for signed and unsigned order give the true answer in either set. A conditional jump goes the same way if a jump, call or return has crossed in between. A sum's carry and a difference's borrow read the same in both sets, and saving and restoring the flags loses nothing.
- A return resumes just after its call, in the caller's set, if the word that the call pushed is on top of the stack.
- An interrupt's exit restores the set, the address and the flags that were interrupted. No other instruction can change what was saved.
- No instruction that one set's decoder produces changes a register that only the other set can name.
- A crossing changes no register, apart from the 4 by which a call or a return moves sp. It's counted once, under its direction and cause, and nothing else is.
- An instruction that faults changes nothing. No bytes make a decoder panic, and no instruction makes the core panic, short of 2^63 crossings.

## What's only tested
That each opcode means what ISA.md says is only tested. So are the loop that feeds the core, its cache of decoded instructions, when interrupts are taken, the counts of instructions and flag translations, the prices and the assembler. Indexes and conversions in the cache and the assembler are checked at run time.

The main test runs random images, which fault, overwrite their own code and take interrupts, beside a plain model that has two separate processors and copies its registers at each crossing.

## Speed
On one server core, bench/main.stet measures 400 to 500 million instructions a second in either set, and 200 to 300 million in code that crosses every few instructions. Overwriting code that has been decoded empties the cache, so a short loop that does so on every pass runs at about 25 million.

    stet build bench/main.stet -o tmp/bench && tmp/bench
