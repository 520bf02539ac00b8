# Notes

## Open questions
None.

## Rules that must always hold
1. A comparison keeps its meaning when the other instruction set tests its flags.
2. Returns and interrupt exits always resume in the right instruction set, at the right place.
3. Registers that only one side can name survive the other side's code untouched.
4. What one side leaves in a shared register is what the other side finds there: a crossing changes no register.
5. Every crossing is counted once, and nothing else is counted as one.
6. The processor runs the bytes that are in memory now, by the decoder that the branch target selects.
7. A bad image can't crash the program that runs it. It gets a fault, and the instruction that faults changes nothing.
8. In any order of modules, every use of a label gets that label's final value, in the right instruction set, or the link is refused. Linking changes nothing else that a module says.
9. A module that's saved and read back links to the same image and map.
10. No source, bytes or list of modules can crash or hang the host.
11. A call's tally is exactly what the machine's tally gained by it.
12. No target or routine that the host calls can crash or hang it.
13. However a call ends, the program has exactly the pending lines that it had.
14. Nothing that a call does depends on the program's pending lines, running handlers, or whether it has interrupts enabled.
15. No push in a call with its own stack writes outside that stack.

## Other rules
- ISA.md is the definition of both sets, of interrupts and faults, of the assembly syntax, of modules and linking, and of the host's calls.
- Both sets push a return address on the shared stack.
- Only a subtraction's carry is inverted by a crossing. An addition's crosses as it is.
- `test` and `tst` aren't comparisons. Their carry crosses as it is, so after `test a, a` with a nonzero, `ja` jumps and `bhi` doesn't.
- There's no default limit on an image's size, other than the largest memory. A host that doesn't pass `max_image_size` to `assemble` or `link` can be made to allocate 2 GiB by one line.
- Crossings are counted exactly, and the caller sets their prices.
- A halt takes one of `max_instructions` to reach, but isn't counted in the tally. The machine stays at it, so a later run handles any interrupts and halts again.
- Taking an interrupt isn't an instruction. If the handler's first instruction faults, the interrupt has still been taken.
- A fault can't be handled by the program. The host may mend the cause and run on. An interrupt with no handler stays pending until then.
- A crossing is charged for a flag translation whenever the flags came from a subtraction, whether or not the other side reads them. An interrupt's exit never is, since it restores the resumed set's own flags.
- A program that overwrites its return address returns to what it wrote, in the set that its top bit selects.
- Memory can have up to 2^31 - 1 bytes, since a target's top bit isn't part of the address.
- A label belongs to whatever is placed next, even on a later line. So one that's meant to mark the end of a table gets the alignment and the top bit of any word code that follows. `end: .space 0` keeps it a plain address.
- An interrupt can come between the two halves of an `li`. So `li sp, …` needs interrupts disabled, if a handler uses the stack. The host's call can come there too, whatever is disabled, so it needs a stack of its own.
- The assembler refuses a word branch that would only reach its target by wrapping round the 31 bits of an address, though the processor runs one.
- `assemble` accepts just the sources that would link alone, and gives the same image. So it checks an `.export` and otherwise ignores it, and it refuses an `.import`.
- A name that's both imported and defined is reported at its first `.import`. A module's mistakes in names are only reported if it has no others, and then the earliest is.
- An empty module is placed like any other, with a gap before it unless it's first. An empty list of modules has nothing to start at.
- Two `.entry`s, or two handlers for a line, clash even if they have the same value. Two in one source are a mistake in that source, which a host's entry doesn't override.
- A link gives one reason for its refusal, and a clash names the first two modules in it.
- The map counts a `.space`'s bytes as placed by its line. It ignores the top bit of what it's asked about, even if that's the wrong set's.
- A saved module keeps its private labels' names, since a refused link has to name the label that doesn't fit. No other module and no map can reach them, but whoever has the bytes can read them.
- A saved module has no checksum. Damage that leaves a well-formed module, such as a changed opcode, isn't noticed.
- Since the host belongs to neither set, starting its call, returning to it and putting the program back are never crossings. So over many calls, the counts of crossings in the two directions can drift apart.
- The host's return address is 0xFFFFFFFF, which no instruction's call can push. A `ret` that pops it from the place where the call pushed it ends the call, even in a handler, and even if the routine has written that value there again.
- A routine's own interrupt is part of its call. The limit can cut its handler short, and what the handler did to the registers is undone with the rest.
- A routine's own interrupts aren't held back by the program's critical section, or by a handler that the program is in. So a handler that both use can be entered again, and can change memory that the program is in the middle of updating.
- A call pushes its return address before it looks at the limit or the target. So that word stays in memory even with a limit of 0, and a stack with no room is the fault that's reported first.
- A call's own stack is only judged by the pushes that are made on it. It needn't be aligned, and nothing stops it from overlapping the image or the program's stack.
- In a call with its own stack, a push that wraps below address 0 is outside the stack, and so is one by a handler, or by a routine that has pointed sp elsewhere.
