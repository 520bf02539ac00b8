# Notes

## Open questions
SPEC.md names no real instruction sets, so both are invented here. These choices are the ones that its owner might make differently.
- **Where does a return address go?** Both sets push it on the shared stack. With a link register in the word set, a call from byte code would have to overwrite a register that it can't name, and a tail call from one set to the other would lose its way back.
- **Is the carry inverted after an addition too?** No. The two sets only disagree about subtraction, so an addition's carry crosses as it is.
- **What does a crossing cost?** The spec gives no numbers. Crossings are counted exactly, and priced in cycles that the caller can set.

## Rules that must always hold
1. A comparison keeps its meaning when the other instruction set tests its flags.
2. Returns and interrupt exits always resume in the right instruction set, at the right place.
3. Registers that only one side can name survive the other side's code untouched.
4. What one side leaves in a shared register is what the other side finds there: a crossing changes no register.
5. Every crossing is counted once, and nothing else is counted as one.
6. The processor runs the bytes that are in memory now, by the decoder that the branch target selects.
7. A bad image can't crash the program that runs it. It gets a fault, and the instruction that faults changes nothing.
