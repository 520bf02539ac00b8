# Notes

## Open questions
SPEC.md names no real instruction sets, so both are invented here. These choices are the ones that its owner might make differently.
- **Where does a return address go?** Both sets push it on the shared stack. With a link register in the word set, a call from byte code would have to overwrite a register that it can't name, and a tail call from one set to the other would lose its way back.
- **Is the carry inverted after an addition too?** No. The two sets only disagree about subtraction, so an addition's carry crosses as it is.
- **Is `test` or `tst` a comparison?** No. Like an addition, it leaves a carry that crosses as it is, so the unsigned tests disagree after it: after `test a, a` with a nonzero, `ja` jumps and `bhi` doesn't. Treating it as a subtraction that didn't borrow would make them agree, but word code would then see Carry set after its own `tst`.
- **Should `assemble` limit an image by default?** It doesn't, so that any image that fits a memory assembles. A host that doesn't pass `max_image_size` can be made to allocate 2 GiB by one line.
- **What does a crossing cost?** The spec gives no numbers. Crossings are counted exactly, and priced in cycles that the caller can set.

## Rules that must always hold
1. A comparison keeps its meaning when the other instruction set tests its flags.
2. Returns and interrupt exits always resume in the right instruction set, at the right place.
3. Registers that only one side can name survive the other side's code untouched.
4. What one side leaves in a shared register is what the other side finds there: a crossing changes no register.
5. Every crossing is counted once, and nothing else is counted as one.
6. The processor runs the bytes that are in memory now, by the decoder that the branch target selects.
7. A bad image can't crash the program that runs it. It gets a fault, and the instruction that faults changes nothing.

## Other rules
- ISA.md is the definition of both sets, of interrupts and faults, and of the assembly syntax.
- A halt takes one of `max_instructions` to reach, but isn't counted in the tally. The machine stays at it, so a later run handles any interrupts and halts again.
- Taking an interrupt isn't an instruction. If the handler's first instruction faults, the interrupt has still been taken.
- A fault can't be handled by the program. The host may mend the cause and run on. An interrupt with no handler stays pending until then.
- A crossing is charged for a flag translation whenever the flags came from a subtraction, whether or not the other side reads them. An interrupt's exit never is, since it restores the resumed set's own flags.
- A program that overwrites its return address returns to what it wrote, in the set that its top bit selects.
- Memory can have up to 2^31 - 1 bytes, since a target's top bit isn't part of the address.
- A label belongs to whatever is placed next, even on a later line. So one that's meant to mark the end of a table gets the alignment and the top bit of any word code that follows. `end: .space 0` keeps it a plain address.
- An interrupt can come between the two halves of an `li`. So `li sp, …` needs interrupts disabled, if a handler uses the stack.
- The assembler refuses a word branch that would only reach its target by wrapping round the 31 bits of an address, though the processor runs one.
