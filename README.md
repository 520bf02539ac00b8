# duocore

Two imaginary firms have merged, and their old binaries need to call each other on one processor. This Stet package emulates that processor. It assembles, links and runs programs that mix the two firms' code, and reports their results and what it cost to cross between the two.

One firm wrote for the *byte set*, which has byte-sized opcodes, and whose carry means "borrowed". The other wrote for the *word set*, which has fixed 32-bit words, and whose carry means "didn't borrow". The top bit of every branch target selects the decoder, so jumps, calls, returns and interrupts can all cross in either direction. Both sets work on one register file, which a crossing never copies.

[ISA.md](ISA.md) defines both sets, their assembly language and the rules of linking and calling. [NOTES.md](NOTES.md) has the rules that must always hold, and the finer points. The *host* in these pages is your program, which imports the package.

## Running a program
Make a project, and add the package to it.

    stet new larger tool empty
    cd larger
    stet add path/to/this/folder local/duocore

Put this in src/main.stet, and run it with `stet run src/main.stet`.

```stet
import local/duocore { Options }

const larger_of_two = """
  .isa byte
    cmp a, b        ; Byte code compares. Its a and b are the word set's r0 and r1.
    call pick
    hlt
  .isa word
  pick: bhs done    ; Word code acts on the comparison.
    mov r0, r1
  done: ret
  """

fn main() {
  image = duocore.assemble(larger_of_two)
  report = duocore.run(image, max_instructions: 1000, options: Options { arguments: [3, 8, 0, 0] })
  Console.print("{report.results[0]}, with {report.crossing_cycles} cycles spent on crossings")
}
```

That prints `8, with 7 cycles spent on crossings`. By default it costs 2 cycles to enter word code, and 3 to enter byte code. A crossing costs 1 more if the flags came from a subtraction, since the carry has to be inverted, whether or not the other side reads it. An interrupt's exit never pays that, as it restores the resumed set's own flags. `Options` can set other `prices`, and a `memory_size` other than 1 MiB.

| Call | What it does |
|-|-|
| `assemble(source, max_image_size)` | Returns an image, or fails with the line and its mistake. Pass the limit if you don't trust the source, since without it one `.space` can ask for 2 GiB |
| `run(image, max_instructions, options)` | Runs to the halt, and returns r0 to r3, a tally and the crossings' cycles. It fails on an image that's shorter than its header or larger than memory, on a fault, or if the program doesn't halt in time |
| `Machine.new(image, memory_size)` | Loads an image for you to drive |
| `machine.run(max_instructions)` | Returns `:halted`, or `:paused` after exactly that many instructions, or fails with a fault |
| `machine.call(target, max_instructions, arguments, prices, stack)` | Calls a routine, and returns a report like `run`'s. The last three are optional. See [Calling a routine](#calling-a-routine) |
| `machine.raise(line)` | Raises an interrupt |
| `machine.register(r)`, `memory()`, `pc()`, `flags()`, `tally()` | Read the state |
| `machine.set_register(r, value)`, `write(address, bytes)` | Change it. A `write` stores all of its bytes or none |
| `tally.crossings(into, cause)`, `instructions(isa)`, `flag_translations`, `crossing_cycles(prices)` | Break down a run's work and costs |

demo/main.stet drives a Machine: a byte-code sort calls a word-code comparison while a clock interrupts them both. Run it from this folder.

    stet build demo/main.stet -o tmp/demo && tmp/demo

## Linking
Each firm can assemble its source alone, and ship the module as bytes. A host links them, finds routines by name, and traces an address back to its source line.

```stet
import local/duocore { Module, Options }

const app_source = """
  .import pick
  .export main
  .isa byte
  main: cmp a, b
    call pick
  done: hlt
  """

const lib_source = """
  .export pick
  .isa word
  pick: bhs done    ; This `done` is private, so it doesn't clash with the app's.
    mov r0, r1
  done: ret
  """

fn main() {
  shipped = duocore.assemble_module(lib_source).to_bytes()  // The other firm does this.

  lib = Module.from_bytes(shipped)
  app = duocore.assemble_module(app_source)
  linked = duocore.link([("lib", lib), ("app", app)], entry: "main", max_image_size: 4096)
  report = duocore.run(linked.image, 1000, Options { arguments: [3, 8, 0, 0] })
  Console.print("the larger is {report.results[0]}")
  if linked.map.value_of("pick") is some(pick) and linked.map.origin_of(pick) is some(origin) {
    Console.print("pick is 0x{pick.hex(8)}, from {origin}")
  }
}
```

That prints

    the larger is 8
    pick is 0x80000024, from line 3 of `lib`

| Call | What it does |
|-|-|
| `assemble_module(source, max_image_size)` | Returns a Module, or fails with the line and its mistake. The optional limit is on the image that it would make if linked alone |
| `module.to_bytes()` | Saves it. The bytes hold its labels' names and its line numbers, but not its source |
| `Module.from_bytes(saved)` | Reads it back, or fails with `BadModule` unless the bytes are exactly one whole module. It takes memory in proportion to the bytes |
| `link(modules, entry, max_image_size)` | Returns an `image` and a `map`, or fails with a case of `BadLink`. The last two arguments are optional. Pass the limit if you don't trust every module, since a tiny one can ask for 2 GiB |
| `map.value_of(name)` | Returns an export's value, or none |
| `map.origin_of(place)` | Returns the `module` and the `line` that placed the byte at an address or a target, or none. To trace a fault, pass `fault.at.bits()` |

### Old binaries
Either firm's binary can go in a module, under a label that's exported like any other.

    .export three
    .export four
    three: .inst 0x39000003, 0x12000000   ; Word code: mov r0, 3 and ret
    four: .u8 0x60, 0, 4, 0, 0, 0, 0x03   ; Byte code: mov a, 4 and ret

- **Word code** goes in `.inst`, as little-endian words. That aligns it, and gives its label the word set's bit. Don't use `.u32` or `.u8`: a label on data is a plain address, so the routine would be called as byte code, and might not even fault.
- **Byte code** goes in `.u8`, since a plain address is also a target in byte code. It doesn't count as the image's first instruction, so to start there, name it as the entry.

The linker doesn't change these numbers. Word code's branches hold distances, so those within one binary work wherever it lands. But a binary that holds its own addresses, as byte code's jumps and calls do, has to land where it was built to run. Link its module first, and put a `.space` before it: that module starts at address 36.

## Calling a routine
A host can call a routine of either set on a loaded machine, whether or not that has run yet.

```stet
import local/duocore { Machine, Stack }

const lib_source = """
  .export sum
  .isa word
  sum: add r0, r0, r1
    ret
  """

fn main() {
  linked = duocore.link([("lib", duocore.assemble_module(lib_source))])
  sum = linked.map.value_of("sum") else panic("lib exports it")
  var machine = Machine.new(linked.image)
  spare = Stack { start: 4096, end: 8192 }  // This program doesn't use that memory.
  report = machine.call(sum, max_instructions: 1000, arguments: [3, 8, 0, 0], stack: spare)
  Console.print("{report.results[0]}, from {report.tally.instructions(:word)} instructions")
}
```

That prints `11, from 2 instructions`. The report has r0 to r3 at the return, and the tally and crossing cycles of this call alone. The host belongs to neither set, so its call and the return to it aren't crossings.

**Give a call a `stack` of its own,** in memory that the program doesn't use. sp starts at its `end`, and a push that would store any byte outside it is a fault, with the problem `outside_stack`. Pops and ordinary stores aren't checked. Given no stack, the call pushes wherever the program's sp points, with no lower bound. Then even a call that succeeds can overwrite the program's data, as when the program is paused inside `li sp`, and a runaway recursion can overwrite its code.

A call ends when a `ret` pops the host's return address from the place where the call pushed it. So a routine that moves its return address faults, as misaligned word code at 0x7FFFFFFF.

| If the routine | The call fails with |
|-|-|
| Faults, or the stack has no room for its return address | A `Fault`, which `map.origin_of(fault.at.bits())` traces |
| Halts | `BadCall.halted(at)` |
| Hasn't returned within the limit | `BadCall.not_returned(max_instructions)` |

A routine has interrupts of its own. It starts with them enabled, with nothing pending and in no handler, and any line that it leaves pending is dropped. A line that a device raised waits for the program.

However the call ends, the machine is back where it stood, with its registers, flags and interrupts, ready to run on. What the routine wrote to memory stays, and the machine's tally includes its work. So a call can still harm the program, since a routine and its handlers can store anywhere.

## What's proved
### The three promises
SPEC.md makes three promises. Each is proved for every state of the processor, of instructions once they've been decoded.

1. **A comparison keeps its meaning when the other set tests its flags.** Until other arithmetic, a write of the status word or a handler's exit replaces those flags, the tests for equality and for signed and unsigned order give the true answer in either set. That holds even if an interrupt is taken and exited in between. Either set can also finish a 64-bit sum or difference that the other began. A status word is only promised to give the flags back to the set that read it. The claims are in [proved/comparisons.stet](proved/comparisons.stet).
2. **Returns and interrupt exits resume in the right set.** A return resumes just after its call, if the word that the call pushed is on top of the stack. An exit restores the set, the address and the flags that were interrupted. Jumps, calls and interrupts arrive in the set that their target selects. The claims are in [proved/control.stet](proved/control.stet).
3. **Registers that only one side can name survive the other side's code.** No instruction that one set's decoder produces changes a register that only the other set can name. The claims are on `decode` in [sets/decoder.stet](sets/decoder.stet) and `Cpu.execute` in [core/cpu.stet](core/cpu.stet), and for a whole run on `Machine.run` in [machine.stet](machine.stet).

Those rules hold at every step of a real run, because `run`, `Machine.run` and `Machine.call` are proved to end exactly as a *plain processor* would. That one, in [proved/plain.stet](proved/plain.stet), has no cache. At each step it takes any interrupt that's due, and then decodes and executes the instruction that's in memory now.

### The other proved rules
| Subject | What's proved | Where the claims are |
|-|-|-|
| Crossings | A crossing changes no register, apart from a call's or a return's move of sp. It's counted once and costs its price, and nothing else is counted as one. | proved/crossings.stet |
| Faults | A decoded instruction faults just when ISA.md says that it does, and then it changes nothing. | proved/faults.stet, `Cpu.execute` |
| Interrupts | The line that's due is the most urgent pending one, if interrupts are enabled and it's more urgent than every running handler. | core/interrupts.stet |
| The host's calls | A call's report has just that call's work, and the program gets back its place, registers, flags and interrupts. The call doesn't depend on the program's interrupts, and only succeeds with its stack unwound. If it has a stack of its own, no push writes outside that. | `Machine.call`, proved/host_calls.stet |
| Linking | If a link succeeds, each module is where ISA.md puts it. Each use of a label, each export and each `.vector` has its final value, and so does the host's entry, or else the `.entry`. The gaps are zero, and the map has no private name. The rest of a module's bytes are unchanged, with an exception for `li` that's given below. | `link` in assembler/linker.stet |
| Saved modules | A module that's saved and read back is the same module. | proved/saved_modules.stet |
| Bad input | Nothing can make assembling, saving, reading, linking, running or calling panic or loop forever, unless a count in the tally reaches 2^63 or the host runs out of memory. No image is larger than `max_image_size`. | duocore.stet, machine.stet, assembler/module.stet |

`stet prove --list-claims` prints every claim in full.

## What's only tested
The plain processor uses the package's own decoders and core. So it's only tested that each opcode stands for the operation, registers and condition that ISA.md gives it: that `rfe` is an exit, say, or that `bhi` tests for unsigned order. Apart from the rules above, so is what each operation computes, and which fault is reported for code that can't be decoded. So are the default prices.

The bytes and the messages that the assembler produces are only tested, including those of `.inst`. Linking is proved of modules once they're assembled, so it's only tested that a module has the bytes, labels and open fields that its source asks for. It's also only tested that a linked `li` of a label keeps its first word's opcode and register. So are which links are refused and why, the entry when nothing names one, the zero for a line with no handler, the map's source lines, and which bytes `from_bytes` refuses. The memory that reading and refusing take was only measured by hand.

The main tests use two independent *models*. Random images, which fault, overwrite their own code, take interrupts and are called by the host, run beside a model that has two separate processors and copies its registers at each crossing. Random modules are linked beside a model that lays them out by itself, and pastes them into one source with numbers for labels.

## Where things are
- duocore.stet is all that a host imports. machine.stet loads, runs and calls a program, and feed.stet is its run loop.
- core/ has the one core, and sets/ has the two decoders and their cache.
- assembler/ has the assembler and the linker.
- proved/, proved.stet and assembler/link_rules.stet only serve proofs, and never run. Stet itself writes proofs/ and saved/.
- tests/ has the tests that use the package as a host would, and a module's own tests are beside it. test/ runs the largest inputs, and demo/ and bench/ are programs.

To check a change, run `stet prove --thorough`, and then `stet test --thorough --scripts`.

## Speed
On one server core, bench/main.stet measures 400 to 500 million instructions a second in either set, and 200 to 300 million in code that crosses every few instructions. The host's call of a short routine takes about 35 ns.

Large loops are slower, and there's a limit past which speed collapses. The cache holds about a million decoded instructions, and each place that a branch goes to can take up to 32 of them. A loop that needs more than that is decoded again on every pass.

| A loop of | Million instructions a second |
|-|-|
| 320 KB, with 20,000 unconditional branches | 200 |
| 320 KB, with 20,000 taken conditional branches | 89 |
| 528 KB, with 33,000 taken conditional branches, which overfills the cache | 6 |
| A few instructions that overwrite their own code on every pass, which empties the cache | 25 |

    stet build bench/main.stet -o tmp/bench && tmp/bench
