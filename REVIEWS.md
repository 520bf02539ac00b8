# Reviews

## 2027-01-08, of 9b4568e
**No bug found.** The package was tried from a fresh project that imports it.
- 30,000 random programs of one to four modules were saved, read back, linked and driven by runs, interrupts, writes and some 300,000 host's calls. Every image, map line, register, flag, tally, price and fault agreed with a separate assembler, linker and processor, written in Python to ISA.md's rules.
- 50 odd sources (a byte-order mark, lone CRs, doubled signs, huge numbers, the edges of fields and branches) were either assembled rightly or refused. `assemble` and a link of one module agreed on each.
- A saved module was refused when cut at any byte, doubled or padded. 100,000 damaged ones crashed neither reading nor linking.
- Sources of 400,000 labels, exports, `li`s or `.space`s take about a second at most, and four times the input takes four to six times as long. Calls are no slower in the largest memory. The slowest code found, a loop that overwrites its own 32-instruction block, runs 2 million instructions a second.
- README.md's three examples print what it says.

### For the owner to decide
Each of these follows the rules in NOTES.md or ISA.md, so none is counted as a bug, but each could hurt a user. The worst is first. A ` / ` separates lines, a source starts with `.isa word` unless it says otherwise, and the host calls `f` in 1 MiB.

1. **A call that succeeds can overwrite the program's data, if the program is paused inside `li sp`.** Disabling interrupts, as NOTES.md advises, doesn't help, and the host gets no warning. `mask / li sp, 0x10040 / unmask / ldr r0, [r4+60] / halt / .u32 7 / f: ret` halts with 7 in r0. With a call after two instructions, it halts with 0xFFFFFFFF. Should a host be able to give a call a stack of its own?
2. **A call that succeeds can swallow an interrupt.** In `.vector 0, tick / halt / tick: add r14, r14, 1 / rfe / f: ret`, raising line 0 and running gives 1 in r14. With a call in between, the handler runs inside the call and r14 ends as 0. The demo counts its clock's ticks in just this way. Should a line that was pending before the call wait for the program?
3. **A call's limit can abandon a handler halfway, for good.** Take `.vector 0, tick / w: ldr r0, [r4+200] / cmp r0, 0 / bne w / halt / tick: mov r5, 1 / str r5, [r4+200] / str r4, [r4+200] / rfe / f: ret`, whose handler takes a lock and frees it. Raise line 0, and call with a limit of 2. The failure is only `not_returned`, and the program then spins forever, where without the call it halts. Should the failure say that a handler was cut short?
4. **The program can't always run on, since the stack has no lower bound.** After a call of `.entry m / f: bl f / m: halt` with a limit of a million, the stack has overwritten the code, and the program faults. In 48 bytes of memory, which `b e / f: ret / e: halt` fills, the call succeeds and its return address replaces the `halt`. Should that count as a stack with no room?
5. **A routine that leaves -1 on the stack seems to have returned.** With the argument -1, `halt / f: bl g / mov r0, 42 / ret / g: push r0 / ret` succeeds with -1 in r0, though `f` never finished. With -2 it faults. -1 is a common value. Should a return to the host also need sp to be where the call left it?
6. **A routine's exit from a handler makes the program do its work twice.** Take `.vector 0, tick / ldr r0, [r4+200] / add r0, r0, 1 / str r0, [r4+200] / halt / tick: nop / f: rfe`. Raise line 0, run one instruction and call. The program runs to its halt inside the call, and then again, so it counts 2. Should such an exit be a fault?
7. **A line is lost if a routine raises it before the program has set its handler.** In `mask / li r1, tick / str r1, [r4+12] / unmask / halt / tick: mov r0, 1 / rfe / f: swi 2 / ret`, call after one instruction. The call succeeds, and `tick` never runs. This is the open question in NOTES.md.
8. **`test` doesn't keep its meaning across the sets.** After byte code's `mov a, 1 / test a, a`, `ja` jumps but word code's `bhi` doesn't. Does SPEC.md's "comparison" include it?
9. **By default, one line of source can take 2 GiB.** `.space 2147483000 / .entry 0` took that much, and 2 seconds. Should `max_image_size` have a smaller default?

### What's called proved
One sentence said more than its claims: that a link leaves the rest of a module's bytes unchanged. The claims leave out the opcode and register of the first word of an `li` of a label. In a scratch copy, code that zeroed that register passed `stet prove`, and failed five tests. The committed code is right, and README.md is corrected in the next commit.
