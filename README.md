# duocore

A Stet package that emulates one processor with two instruction sets. The *byte set* has byte-sized opcodes, and its carry means "borrowed". The *word set* has fixed 32-bit words, and its carry means "didn't borrow". The top bit of every branch target selects the decoder, so jumps, calls, returns and interrupts cross in either direction. Both sets work on one register file, which a crossing never copies.

The package assembles, links and runs mixed images, calls their routines, and reports their results and what their crossings cost. [ISA.md](ISA.md) describes both sets, their assembly language and the rules of linking and calling.

## Using it

    stet add path/to/this/folder local/duocore

```stet
import local/duocore { Options }

const larger_of_two = """
  .isa byte
    cmp a, b        ; Byte code compares. Its a and b are the word set's r0 and r1.
    call pick
    hlt
  .isa word
  pick: bhs done    ; Word code acts on the comparison.
    mov r0, r1
  done: ret
  """

fn main() {
  image = duocore.assemble(larger_of_two)
  report = duocore.run(image, max_instructions: 1000, options: Options { arguments: [3, 8, 0, 0] })
  Console.print("{report.results[0]}, with {report.crossing_cycles} cycles spent on crossings")
}
```

That prints `8, with 7 cycles spent on crossings`. By default it costs 2 cycles to enter word code, 3 to enter byte code, and 1 more if the carry has to be inverted. `Options` can set other `prices`, and a `memory_size` other than 1 MiB.

| Call | What it does |
|-|-|
| `assemble(source, max_image_size)` | Returns an image, or fails with the line and its mistake. Pass the limit if you don't trust the source, since without it one `.space` can ask for 2 GiB |
| `run(image, max_instructions, options)` | Runs to the halt, and returns r0 to r3, a tally and the crossings' cycles. It fails on a bad image, on a fault, or if the program doesn't halt in time |
| `Machine.new(image, memory_size)` | Loads an image for you to drive |
| `machine.run(max_instructions)` | Returns `:halted` or `:paused`, or fails with a fault |
| `machine.call(target, max_instructions, arguments, prices, stack)` | Calls a routine, and returns a report like `run`'s. The last three are optional. See [Calling a routine](#calling-a-routine) |
| `machine.raise(line)` | Raises an interrupt |
| `machine.register(r)`, `memory()`, `pc()`, `flags()`, `tally()` | Read the state |
| `machine.set_register(r, value)`, `write(address, bytes)` | Change it |
| `tally.crossings(into, cause)`, `instructions(isa)`, `flag_translations`, `crossing_cycles(prices)` | Break down a run's work and costs |

demo/main.stet drives a Machine: a byte-code sort calls a word-code comparison while a clock interrupts them both.

    stet build demo/main.stet -o tmp/demo && tmp/demo

## Linking
Each firm can assemble its source alone, and ship the module as bytes. A host links them, finds routines by name, and traces an address back to its source line.

```stet
import local/duocore { Module, Options }

const app_source = """
  .import pick
  .export main
  .isa byte
  main: cmp a, b
    call pick
  done: hlt
  """

const lib_source = """
  .export pick
  .isa word
  pick: bhs done    ; This `done` is private, so it doesn't clash with the app's.
    mov r0, r1
  done: ret
  """

fn main() {
  shipped = duocore.assemble_module(lib_source).to_bytes()  // The other firm does this.

  lib = Module.from_bytes(shipped)
  app = duocore.assemble_module(app_source)
  linked = duocore.link([("lib", lib), ("app", app)], entry: "main", max_image_size: 4096)
  report = duocore.run(linked.image, 1000, Options { arguments: [3, 8, 0, 0] })
  Console.print("the larger is {report.results[0]}")
  if linked.map.value_of("pick") is some(pick) and linked.map.origin_of(pick) is some(origin) {
    Console.print("pick is 0x{pick.hex(8)}, from {origin}")
  }
}
```

That prints

    the larger is 8
    pick is 0x80000024, from line 3 of `lib`

| Call | What it does |
|-|-|
| `assemble_module(source, max_image_size)` | Returns a Module, or fails with the line and its mistake. The optional limit is on the image that it would make if linked alone |
| `module.to_bytes()` | Saves it. The bytes hold its labels' names and its line numbers, but not its source |
| `Module.from_bytes(saved)` | Reads it back, or fails with `BadModule` unless the bytes are exactly one whole module. It takes memory in proportion to the bytes |
| `link(modules, entry, max_image_size)` | Returns an `image` and a `map`, or fails with a case of `BadLink`. The last two arguments are optional. Pass the limit if you don't trust every module, since a tiny one can ask for 2 GiB |
| `map.value_of(name)` | Returns an export's value, or none |
| `map.origin_of(place)` | Returns the `module` and the `line` that placed the byte at an address or a target, or none. To trace a fault, pass `fault.at.bits()` |

### Old binaries
Either firm's binary can go in a module, under a label that's exported like any other.

    .export three
    .export four
    three: .inst 0x39000003, 0x12000000   ; Word code: mov r0, 3 and ret
    four: .u8 0x60, 0, 4, 0, 0, 0, 0x03   ; Byte code: mov a, 4 and ret

- **Word code** goes in `.inst`, as little-endian words. That aligns it, and gives its label the word set's bit. Don't use `.u32` or `.u8`: a label on data is a plain address, so the routine would be called as byte code, and might not even fault.
- **Byte code** goes in `.u8`, since a plain address is also a target in byte code. It doesn't count as the image's first instruction, so to start there, name it as the entry.

The linker doesn't change these numbers. Word code's branches hold distances, so those within one binary work wherever it lands. But a binary that holds its own addresses, as byte code's jumps and calls do, has to land where it was built to run. Link its module first, and put a `.space` before it: that module starts at address 36.

## Calling a routine
A host can call a routine of either set on a loaded machine, whether or not that has run yet.

```stet
import local/duocore { Machine, Stack }

const lib_source = """
  .export sum
  .isa word
  sum: add r0, r0, r1
    ret
  """

fn main() {
  linked = duocore.link([("lib", duocore.assemble_module(lib_source))])
  sum = linked.map.value_of("sum") else panic("lib exports it")
  var machine = Machine.new(linked.image)
  spare = Stack { start: 4096, end: 8192 }  // This program doesn't use that memory.
  report = machine.call(sum, max_instructions: 1000, arguments: [3, 8, 0, 0], stack: spare)
  Console.print("{report.results[0]}, from {report.tally.instructions(:word)} instructions")
}
```

That prints `11, from 2 instructions`. The report has r0 to r3 at the return, and the tally and crossing cycles of this call alone. The host belongs to neither set, so its call and the return to it aren't crossings.

**Give a call a `stack` of its own,** in memory that the program doesn't use. sp starts at its `end`, and a push that would store any byte outside it is a fault, with the problem `outside_stack`. Pops and ordinary stores aren't checked. Given no stack, the call pushes wherever the program's sp points, with no lower bound. Then even a call that succeeds can overwrite the program's data, as when the program is paused inside `li sp`, and a runaway recursion can overwrite its code.

A call ends when a `ret` pops the host's return address from the place where the call pushed it. So a routine that moves its return address faults, as misaligned word code at 0x7FFFFFFF.

| If the routine | The call fails with |
|-|-|
| Faults, or the stack has no room for its return address | A `Fault`, which `map.origin_of(fault.at.bits())` traces |
| Halts | `BadCall.halted(at)` |
| Hasn't returned within the limit | `BadCall.not_returned(max_instructions)` |

A routine has interrupts of its own. It starts with them enabled, with nothing pending and in no handler, and any line that it leaves pending is dropped. A line that a device raised waits for the program.

However the call ends, the machine is back where it stood, with its registers, flags and interrupts, ready to run on. What the routine wrote to memory stays, and the machine's tally includes its work. A call can still harm the program, as [What's proved](#whats-proved) explains.

## What's proved
Runs and calls are proved against a *plain processor* (proved/plain.stet), which has no cache. At each step it takes any interrupt that's due, and then decodes and executes the one instruction that's in memory now.

The rules against panics have two exceptions: a count in the tally that reaches 2^63, which is the package's only panic, and the host running out of memory.

**Of whole runs,** for every image, and whatever the host has done to the machine:
- `Machine.run` ends exactly as the plain processor would. That covers the registers, flags, memory, pending interrupts, tally and any fault. So the cache never shows, and the rules for single instructions below hold at every step of a run.
- `run` returns that processor's r0 to r3 and its tally, priced as the caller asked, or else its fault or `StillRunning`. It refuses an image only if it's shorter than a header or larger than memory.
- A register only changes during a run if a set that can name it completes an instruction.
- A pause comes after exactly `max_instructions`, by the tally.
- A run's crossings into the two sets are equal in number, apart from one more into the set that it ends in, if it began in the other.
- `Machine.new` starts with the image, the entry, the registers, the flags and the state of interrupts that ISA.md gives. `write` stores all of its bytes or none. `raise` and `set_register` change just what they name.
- No image and no source can make `run`, `Machine.run` or `assemble` panic or loop forever.
- `assemble` never makes an image that's larger than `max_image_size`.

**Of calling a routine,** for every machine, target, limit, arguments and stack:
- `Machine.call` ends exactly as the plain processor would, started at the target with the arguments and a pushed return address, with interrupts enabled, nothing pending and no handler running. It returns that processor's r0 to r3 and its tally, priced as the caller asked, or else its fault, its halt or `not_returned`. The machine keeps that processor's memory and gains its tally. A stack with no room is a fault at the target, and nothing changes.
- A report's tally is exactly what the machine's tally gained, and no call completes more than `max_instructions`.
- However a call ends, the machine has the instruction, registers, flags, pending lines and running handlers that it had, and interrupts are enabled just if they were.
- A call ends the same way, with the same report, memory and tally, whatever lines the program has pending, whatever handlers it's in, and whether or not it has interrupts enabled.
- If a call has its own stack, a byte outside it only changes if an ordinary store writes to that byte. So no push does, including the return address's.
- A routine returns to the host just when a `ret` pops 0xFFFFFFFF from the place where the call pushed it. So a call only succeeds with sp back where it was before that push. That return isn't counted as a crossing.
- No target or routine can make `Machine.call` panic or loop forever.

Those rules don't promise that the program is unharmed. A routine and its handlers can store anywhere. A call's pushes can overwrite the program too, unless it's given a stack that the program doesn't use.

**Of linking,** for every list of modules, in any order (assembler/link_rules.stet has the terms):
- If a link succeeds, each module is where ISA.md puts it. Every use of a label gets that label's final value, with its set's bit, and a branch to a number goes to that number.
- The rest of a module's bytes are unchanged. For an `li` of a label, it's only tested that its first word keeps its opcode and register.
- After the header, every byte that isn't a module's code or data is zero.
- The header has the final value of each `.vector`, and of the host's entry or else the `.entry`.
- The map gives every export's final value, and nothing for any other name.
- A module that's saved and read back is the same module, so it links to the same image and map.
- No source, bytes or list of modules can make `assemble_module`, `to_bytes`, `from_bytes` or `link` panic or loop forever. `link` never makes an image that's larger than `max_image_size`.

**Of single instructions and interrupts,** for every state (most of these are in proved/):
- After a comparison, or a subtraction that sets the flags (other than `sbb` and `sbcs`), the tests for equality and for signed and unsigned order give the true answer in either set. A conditional jump goes the same way if control has crossed in between, or an interrupt has been taken and exited. Only arithmetic, a write of the status word or an exit changes the flags.
- Either set can finish a 64-bit sum or difference that the other began. A set that reads its status word and later writes it back gets the same flags.
- Each instruction is decoded with the size that ISA.md gives it, and each jump and call with its target. A taken jump, a call, a return and an interrupt arrive at their target, in the set that its top bit selects, except that a return to the host ends its call.
- A return resumes just after its call, in the caller's set, if the word that the call pushed is on top of the stack.
- The interrupt that's due is the most urgent pending one, if interrupts are enabled and it's more urgent than every running handler. Its exit restores the set, the address and the flags that were interrupted, and enables interrupts. No other instruction can change what was saved.
- No instruction that one set's decoder produces changes a register that only the other set can name.
- A crossing changes no register, apart from the 4 by which a call or a return moves sp. It's counted once, under its direction and cause, and nothing else is. It costs its direction's price, and a flag translation's too if the carry reads differently on the other side, except at an interrupt's exit.
- An instruction faults just if it's illegal or misaligned, reaches outside memory, pushes outside a call's own stack, or exits when no handler is running. It then changes nothing.

## What's only tested
The rules above are proved of instructions once they're decoded, and the plain processor uses the package's own decoders and core. So it's only tested that each opcode stands for the operation, registers and condition that ISA.md gives it: that `rfe` is an exit, say, or that `bhi` tests for unsigned order. Apart from those rules, so is what each operation computes, and which fault is reported for code that can't be decoded. So are the default prices, and the bytes and messages that the assembler produces.

Linking is proved of modules once they're assembled. So it's only tested that a module has the bytes, labels and open fields that its source asks for, including those of `.inst`. So are which links are refused and with what reason, the entry when nothing names one, the zero for a line with no handler, the map's source lines, and which bytes `from_bytes` refuses. Random modules are linked beside a model that lays them out by itself, and pastes them into one source with numbers for labels. The memory that reading and refusing take was only measured by hand.

The processor's main test runs random images, which fault, overwrite their own code and take interrupts, beside an independent model that has two separate processors and copies its registers at each crossing. It runs them both packed into a small memory and spread out so that their addresses collide in the cache. Another test mixes the host's calls in with those runs, with and without stacks of their own.

## Speed
On one server core, bench/main.stet measures 400 to 500 million instructions a second in either set, and 200 to 300 million in code that crosses every few instructions. The host's call of a short routine takes about 35 ns.

Large loops are slower, and there's a limit past which speed collapses. The cache holds about a million decoded instructions, and each place that a branch goes to can take up to 32 of them. A loop that needs more than that is decoded again on every pass.

| A loop of | Million instructions a second |
|-|-|
| 320 KB, with 20,000 unconditional branches | 200 |
| 320 KB, with 20,000 taken conditional branches | 89 |
| 528 KB, with 33,000 taken conditional branches, which overfills the cache | 6 |
| A few instructions that overwrite their own code on every pass, which empties the cache | 25 |

    stet build bench/main.stet -o tmp/bench && tmp/bench
