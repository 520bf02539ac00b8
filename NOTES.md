# Notes

## Open questions
None.

## Rules that must always hold
1. A comparison keeps its meaning when the other instruction set tests its flags.
2. Returns and interrupt exits always resume in the right instruction set, at the right place.
3. Registers that only one side can name survive the other side's code untouched.
4. What one side leaves in a shared register is what the other side finds there: a crossing changes no register.
5. Every crossing is counted once, and nothing else is counted as one.
6. The processor runs the bytes that are in memory now, by the decoder that the branch target selects.
7. No source, saved bytes, list of modules, image or called target can crash or hang the host. Bad code gets a fault, and the instruction that faults changes nothing.
8. In any order of modules, every use of a label gets that label's final value, in the right instruction set, or the link is refused. Linking changes nothing else that a module says.
9. A module that's saved and read back links to the same image and map.
10. A call's tally is exactly what the machine's tally gained by it.
11. Nothing that a call does depends on the program's pending lines, running handlers, or whether it has interrupts enabled. However the call ends, the program has exactly the pending lines that it had.
12. No push in a call with its own stack writes outside that stack, even one that wraps below address 0, is a handler's, or comes after the routine has pointed sp elsewhere.

## Other rules
These are the ones that SPEC.md, README.md and ISA.md don't give.

### Running
- `test` and `tst` aren't comparisons. Their carry crosses as it is, so after `test a, a` with a nonzero, `ja` jumps and `bhi` doesn't.
- A program that overwrites its return address returns to what it wrote, in the set that its top bit selects.
- A halt takes one of `max_instructions` to reach, but isn't counted in the tally. The machine stays at it, so a later run handles any interrupts and halts again.
- Taking an interrupt isn't an instruction. If the handler's first instruction faults, the interrupt has still been taken.
- A fault can't be handled by the program. The host may mend the cause and run on. An interrupt with no handler stays pending until then.
- An interrupt can come between the two halves of an `li`. So `li sp, …` needs interrupts disabled, if a handler uses the stack. That doesn't keep out the host's call.
- Memory can have up to 2^31 - 1 bytes, since a target's top bit isn't part of the address.

### Assembling
- A label belongs to whatever is placed next, even on a later line. So one that's meant to mark the end of a table gets the alignment and the top bit of any word code that follows. `end: .space 0` keeps it a plain address.
- The assembler refuses a word branch that would only reach its target by wrapping round the 31 bits of an address, though the processor runs one.
- `assemble` accepts just the sources that would link alone, and gives the same image. So it checks an `.export` and otherwise ignores it, and it refuses an `.import`.
- A name that's both imported and defined is reported at its first `.import`. A module's mistakes in names are only reported if it has no others, and then the earliest is.

### Linking
- An empty module is placed like any other, with a gap before it unless it's first.
- Two `.entry`s, or two handlers for a line, clash even if they have the same value. Two in one source are a mistake in that source, which a host's entry doesn't override.
- A link gives one reason for its refusal, and a clash names the first two modules in it.
- The map counts a `.space`'s bytes as placed by its line. It ignores the top bit of what it's asked about, even if that's the wrong set's.
- Whoever has a saved module can read its private labels' names, which it keeps so that a refused link can name the one that doesn't fit. It has no checksum, so damage that leaves it well formed, such as a changed opcode, isn't noticed.

### Calls from the host
- Putting the program back after a call is no crossing, so over many calls the counts of crossings in the two directions can drift apart.
- The `ret` that ends a call may be in a handler, and the routine may have written its return address again.
- A routine's own interrupts are part of its call, so the limit can cut a handler short. The program's critical sections and running handlers don't hold them back. So a handler that both use can be entered again, and can change memory that the program is in the middle of updating.
- A call's stack is only judged by the pushes that are made on it. It needn't be aligned, and it may overlap the image or the program's stack. The return address is pushed before the limit or the target is looked at, so that word stays in memory even with a limit of 0, and a stack with no room is the fault that's reported first.
