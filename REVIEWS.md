# Reviews

## 2027-01-08, of 9b4568e
**No bug found.** The package was tried from a fresh project that imports it.
- 30,000 random programs of one to four modules were saved, read back, linked and driven by runs, interrupts, writes and some 300,000 host's calls. Every image, map line, register, flag, tally, price and fault agreed with a separate assembler, linker and processor, written in Python to ISA.md's rules.
- 50 odd sources (a byte-order mark, lone CRs, doubled signs, huge numbers, the edges of fields and branches) were either assembled rightly or refused. `assemble` and a link of one module agreed on each.
- A saved module was refused when cut at any byte, doubled or padded. 100,000 damaged ones crashed neither reading nor linking.
- Sources of 400,000 labels, exports, `li`s or `.space`s take about a second at most, and four times the input takes four to six times as long. Calls are no slower in the largest memory. The slowest code found, a loop that overwrites its own 32-instruction block, runs 2 million instructions a second.
- README.md's three examples print what it says.

### For the owner to decide
Each of these follows the rules in NOTES.md or ISA.md, so none is counted as a bug, but each could hurt a user. The worst is first. A ` / ` separates lines, a source starts with `.isa word` unless it says otherwise, and the host calls `f` in 1 MiB.

1. **A call that succeeds can overwrite the program's data, if the program is paused inside `li sp`.** Disabling interrupts, as NOTES.md advises, doesn't help, and the host gets no warning. `mask / li sp, 0x10040 / unmask / ldr r0, [r4+60] / halt / .u32 7 / f: ret` halts with 7 in r0. With a call after two instructions, it halts with 0xFFFFFFFF. Should a host be able to give a call a stack of its own?
2. **A call that succeeds can swallow an interrupt.** In `.vector 0, tick / halt / tick: add r14, r14, 1 / rfe / f: ret`, raising line 0 and running gives 1 in r14. With a call in between, the handler runs inside the call and r14 ends as 0. The demo counts its clock's ticks in just this way. Should a line that was pending before the call wait for the program?
3. **A call's limit can abandon a handler halfway, for good.** Take `.vector 0, tick / w: ldr r0, [r4+200] / cmp r0, 0 / bne w / halt / tick: mov r5, 1 / str r5, [r4+200] / str r4, [r4+200] / rfe / f: ret`, whose handler takes a lock and frees it. Raise line 0, and call with a limit of 2. The failure is only `not_returned`, and the program then spins forever, where without the call it halts. Should the failure say that a handler was cut short?
4. **The program can't always run on, since the stack has no lower bound.** After a call of `.entry m / f: bl f / m: halt` with a limit of a million, the stack has overwritten the code, and the program faults. In 48 bytes of memory, which `b e / f: ret / e: halt` fills, the call succeeds and its return address replaces the `halt`. Should that count as a stack with no room?
5. **A routine that leaves -1 on the stack seems to have returned.** With the argument -1, `halt / f: bl g / mov r0, 42 / ret / g: push r0 / ret` succeeds with -1 in r0, though `f` never finished. With -2 it faults. -1 is a common value. Should a return to the host also need sp to be where the call left it?
6. **A routine's exit from a handler makes the program do its work twice.** Take `.vector 0, tick / ldr r0, [r4+200] / add r0, r0, 1 / str r0, [r4+200] / halt / tick: nop / f: rfe`. Raise line 0, run one instruction and call. The program runs to its halt inside the call, and then again, so it counts 2. Should such an exit be a fault?
7. **A line is lost if a routine raises it before the program has set its handler.** In `mask / li r1, tick / str r1, [r4+12] / unmask / halt / tick: mov r0, 1 / rfe / f: swi 2 / ret`, call after one instruction. The call succeeds, and `tick` never runs. This is the open question in NOTES.md.
8. **`test` doesn't keep its meaning across the sets.** After byte code's `mov a, 1 / test a, a`, `ja` jumps but word code's `bhi` doesn't. Does SPEC.md's "comparison" include it?
9. **By default, one line of source can take 2 GiB.** `.space 2147483000 / .entry 0` took that much, and 2 seconds. Should `max_image_size` have a smaller default?

### What's called proved
One sentence said more than its claims: that a link leaves the rest of a module's bytes unchanged. The claims leave out the opcode and register of the first word of an `li` of a label. In a scratch copy, code that zeroed that register passed `stet prove`, and failed five tests. The committed code is right, and README.md is corrected in the next commit.

## 2027-01-08, of 5d7c270
**No bug found.** This second review looked where the first didn't, again from a fresh project that imports the package.
- 41,472 comparisons of edge values were made in one set and tested in the other, with eight nested interrupts and a host's call along the way. Each branch agreed with plain arithmetic.
- Eight copies of one machine, each in its own task, made 100,000 calls of a routine that patches itself. Every answer was right, and no copy affected another.
- 400,000 modules, each calling the next in the other set, linked in about a second, with the right results, map and cycles at the largest crossing prices. One line of a million `.u32`s or `.u8`s, and a label of a million letters, took under a second.
- One module linked twice, a saved module held as another's data, and an image given as a module or the reverse were all handled rightly.
- bench/main.stet is no slower than before the host's calls were added, by the best of 25 noisy runs of each. `stet release` passes.

### For the owner to decide
These add to the list above, and are written the same way. None is counted as a bug, since each follows NOTES.md or ISA.md, apart from 13, which is about speed. The worst is first.

10. **A routine's own interrupt can run after its call, and change the program's registers.** Take `mov r0, 5 / mask / unmask / halt / f: swi 2 / ret / .vector 2, tick / .isa byte / tick: add a, 1 / iret`. Called after one instruction, `f` returns 1 and the program halts with 5. Called after two, it succeeds with 0, and the program halts with 6, so both answers change with no warning. It's the same if the program is paused in a more urgent handler. A limit that ends the call just after the `swi` also leaves the handler to run in the program. Should a call fail, or drop the line, if its routine leaves one pending?
11. **A routine's `unmask` breaks into the program's critical section.** Take `.vector 0, tick / mask / ldr r0, [r4+200] / add r0, r0, 1 / str r0, [r4+200] / unmask / ldr r0, [r4+200] / halt / tick: ldr r5, [r4+200] / add r5, r5, 1 / str r5, [r4+200] / rfe / f: mask / unmask / ret`. Run two instructions and raise line 0, and it halts with 2. With a successful call at that point, it halts with 1, so an update in memory is lost. Neither the host nor a routine can read whether interrupts are enabled, or a handler is running, to avoid this or 10. Should they be able to?
12. **Word code that's placed as data is called as byte code, and may not fault.** `.u32` and `.u8` are the only ways to put one of SPEC.md's old binaries in a module, and a label on them has no word bit. `bl f / halt / f: mov r0, 3 / ret` gives 3. With the same routine as `f: .u32 0x39000003, 0x12000000`, it halts normally with 0. Should a source be able to mark data as word code?
13. **Speed collapses on some large loops.** After `top:`, write `add r1, r1, 1 / cmp r0, 0 / beq lN / add r2, r2, 1 / lN:` for 33,000 values of N, and then `b top`. That's 528 KB, and a billion instructions of it took 208 seconds. They took 9 with `b` for `beq`, which goes the same way, and 13 with 20,000 values. Pausing costs too: a billion instructions of a loop of 40,000 `add`s took 2 seconds in one run, and 26 in runs of 1,000. The first loop was built to overfill the cache, so it isn't counted as a real user's input. More ordinary generated code, of calls and unpredictable branches, ran 42 million instructions a second at 340 KB, and 22 million at 510 KB. README.md's one figure for a large loop is 200 million. Do programs of this size matter?
14. **A status word that's handed to the other set loses its comparison.** `.isa byte / mov a, 1 / cmp a, 1 / getf c / jmp w / .isa word / w: msr r2 / mov r0, 1 / beq e / mov r0, 0 / e: halt` gives 0, as if 1 and 1 differed. README.md only promises the flags back to the set that read them. Does SPEC.md's "translating flags" include a saved status word?
15. **The map can't trace a routine that runs off its module.** A call of an `f: nop` that ends a module faults just after it, where `origin_of` gives none. A forgotten `ret` is a likely mistake, and the ticket says that a host can trace a fault. Should the map name the module there?
